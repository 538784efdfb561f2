// What the page shows of an order that was saved as moved.
import test_tabs { css }
import ../helpers {
  click_all, come_back, move_to, on_slip, open_placed, saved_farm, unheard_by, usual,
}

with test_tabs

test "the headline, the slip, the chart, the copy and the calendar file have the new start" {
  tab = open_placed(usual)
  move_to(tab, "Tue, Mar 9", "8:00 AM")
  tab.reload()
  expect tab.texts(css("h2")) == ["Water is due Tue, Mar 9 at 2:00 PM"]
  expect on_slip(tab, "Moved from") == "Sun, Mar 7 at 6:00 AM" and not tab.is_visible("Order by")

  // The chart begins on February 22.
  expect tab.attribute(css("rect.dry"), "x") == "14" and tab.count(css("rect.dry")) == 1
  expect tab.attribute(css(".run"), "x")?.starts_with("15.583") == true

  tab.click("Copy")
  expect tab.copied() == """
    Canal water order
    Example · 40-acre field
    Start: Tue, Mar 9 at 8:00 AM
    Flow: 10 cfs
    Duration: 25 hours
    Moved from: Sun, Mar 7 at 6:00 AM
    Reaches the field: Tue, Mar 9 at 2:00 PM
    Ends at the field: Wed, Mar 10 at 3:00 PM
    Water used: 20.67 acre-feet
    Allotment after: 39.33 acre-feet
    Dry days: 1
    """

  tab.click("Calendar")
  expect tab.downloads()[0].text().lines().filter(line => line.starts_with("DTSTART"))
    == ["DTSTART:20270309T140000Z"]
}

test "a delivery is judged by the forecast for the new start" {
  var tab = open_placed(usual)
  move_to(tab, "Fri, Mar 12", "6:00 AM")
  expect on_slip(tab, "Dry days") == "4"
  tab = come_back(tab, 24h * 11 + 12h)
  tab.type("Hours that ran", "8")
  tab.click("Record these hours")
  expect saved_farm(tab).shared.allotment == 53.38
  click_all(tab, ["No rain", "Next"])
  expect tab.texts(css("h2")) == ["Go and squeeze the soil"]
  expect tab.has_text(css("main"), "Your last watering ended on Fri, Mar 12, but")
}

test "a tab that hasn't heard of a move doesn't record the run at its old times" {
  tab = come_back(open_placed(usual), 200h)
  unheard_by(tab, other => move_to(other, "Fri, Mar 12", "6:00 AM"))
  tab.click("Yes, the water ran")
  expect tab.has_text(
    css(".toasts"),
    "That wasn't recorded, since another tab has moved the order.",
  )
  expect tab.is_visible("Water is due Fri, Mar 12 at 12:00 PM")
    and saved_farm(tab).shared.allotment == 60
}
