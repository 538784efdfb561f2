import test_tabs { BrowserTab, css, wait }
import ../helpers { click_all, open_with, parched, usual }
import ../rules/samples { amended }

with test_tabs

test "the slip is copied as text" {
  tab = open_with(usual)
  tab.click("Copy")
  expect tab.copied() == """
    Canal water order
    Example · 40-acre field
    Start: Sun, Mar 7 at 6:00 AM
    Flow: 10 cfs
    Duration: 25 hours
    Order by: Fri, Mar 5 at 6:00 AM
    Reaches the field: Sun, Mar 7 at 12:00 PM
    Ends at the field: Mon, Mar 8 at 1:00 PM
    Water used: 20.67 acre-feet
    Allotment after: 39.33 acre-feet
    Dry days: 0
    """
}

test "the calendar file has the deadline and the run" {
  tab = open_with(amended(usual, it => it.own.name = "Peña; east, top"), zone: "America/Phoenix")
  tab.click("Calendar")
  file = tab.downloads()[0].text()
  lines = file.lines()
  expect lines.filter(line => line.starts_with("DTSTART") or line.starts_with("DURATION"))
    == ["DTSTART:20270305T130000Z", "DURATION:PT0H", "DTSTART:20270307T190000Z", "DURATION:PT25H"]
  expect lines.all(line => line.size <= 75)
  expect file.replace("\r\n ", "")
    .contains(`\nPeña\; east\, top · 40-acre field\nStart: Sun\, Mar 7`)
}

test "a printout has the slip and the chart, without the controls" {
  tab = open_with(usual)
  expect tab.is_visible("Print") and tab.is_visible("Start day")
  tab.set_printing(true)
  expect tab.is_visible(css(".slip")) and tab.is_visible(css(".chart"))
  expect not tab.is_visible("Print") and not tab.is_visible("Start day")
}

// The titles of the events in a calendar file that's downloaded now.
fn events(tab: BrowserTab) -> List<Text> {
  tab.click("Calendar")
  file = tab.downloads().last()?.text() else ""
  file.lines().filter_map(line => line.strip_prefix("SUMMARY:").map(title => "{title}"))
}

test "the calendar file of a placed order has only the run" {
  tab = open_with(usual)
  expect events(tab) == ["Last chance to order water", "Canal water at the field"]
  tab.click("I've placed this order")
  expect events(tab) == ["Canal water at the field"]
}

test "the file says to order just while no order is placed, whichever slip was kept" {
  tab = open_with(parched)
  wait(2m)
  tab.click("Did you place an earlier slip?")
  tab.click(each("I've placed this order", "Wed, Mar 3 at 9:00 AM, 15 cfs for 24 hours"))
  if each(false, true) { tab.reload() }
  expect events(tab) == ["Canal water at the field"]
  click_all(tab, ["Drop this order", "Drop it"])
  expect events(tab) == ["Last chance to order water", "Canal water at the field"]
}
