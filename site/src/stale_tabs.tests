// What a tab saves when it hasn't heard of another's changes.
import test_tabs { BrowserTab, css, open_tab }
import ./helpers {
  click_all, come_back, farm_of, on_slip, open_farm, open_with, request, saved_farm, unheard_by,
  usual,
}

with test_tabs

fn says_not_saved(tab: BrowserTab) -> Bool { tab.has_text(css(".toasts"), "since another tab has") }

test "changing the travel time doesn't put back an allotment that another tab has lowered" {
  tab = open_with(usual, step: "canal")
  unheard_by(tab, other => {
    other.click("Canal")
    other.type("Allotment left", "10")
  })

  tab.type("Canal travel time", "7")
  expect (tab.value("Allotment left"), tab.value("Canal travel time")) == ("10.00", "7")
  tab.click("Write my order")
  expect request(tab).ends_with("15 cfs, 8 hours")
    and on_slip(tab, "Water used") == "9.92 acre-feet"
}

test "an allotment that's refused doesn't undo what another tab's delivery took off" {
  var tab = open_farm(farm_of(usual, ["North"]))
  tab.click("I've placed this order")
  tab.type("Start day", "Mon, Mar 1")
  tab.click("Move the order")
  tab = come_back(tab, 30h)
  tab.visit("/?field=2&step=canal")
  unheard_by(tab, other => other.click("Yes, the water ran"))
  tab.type("Allotment left", "5")
  expect saved_farm(tab).shared.allotment == 39.33 and tab.value("Allotment left") == "39.33"
  expect says_not_saved(tab)
}

test "the example doesn't replace a farm that another tab has begun" {
  tab = open_tab("/")
  unheard_by(tab, other => click_all(other, ["See an example", "15 cfs", "Add a field"]))
  saved = (tab.stored(:local, "answers"), tab.stored(:local, "slips"))
  tab.click("See an example")
  expect (tab.stored(:local, "answers"), tab.stored(:local, "slips")) == saved
  expect says_not_saved(tab) and tab.is_visible("Start over")
}
