// A placed order, while it waits for its water.
import test_tabs { css, open_tab, role, wait }
import ../helpers { click_all, come_back, on_slip, open_with, parched, usual }

with test_tabs

test "a placed order stays as it was, and then becomes the last watering" {
  var tab = open_with(usual)
  tab.click("15 cfs")
  line = tab.attribute(css(".likely"), "points")
  tab.click("I've placed this order")

  tab = come_back(tab, 120h)
  expect tab.is_visible("Water is due Sun, Mar 7 at 12:00 PM")
    and not tab.is_visible("Yes, the water ran")
  expect tab.texts(css(".request dd")) == ["Sun, Mar 7 at 6:00 AM", "15 cfs", "17 hours"]
  expect tab.attribute(css(".likely"), "points") == line
  tab = come_back(tab, 30h)
  expect tab.is_visible("Water runs until Mon, Mar 8 at 5:00 AM")

  tab = come_back(tab, 48h)
  tab.click("Yes, the water ran")
  expect tab.value("The watering ended on") == "2027-03-08"
  click_all(tab, ["Soaked", "Next", "No rain", "Canal"])
  expect tab.value("Allotment left") == "38.92"
  tab.click("Write my order")
  expect on_slip(tab, "Start") == "Fri, Mar 19 at 6:00 AM"
}

test "dropping an order costs no allotment, and has to be confirmed" {
  tab = open_with(usual)
  click_all(tab, ["I've placed this order", "Drop this order", "Keep it"])
  expect not tab.is_visible(role(:button, "Canal"))
  click_all(tab, ["Drop this order", "Drop it", "Canal"])
  expect tab.value("Allotment left") == "60.00"
}

test "another tab can't change the answers under a placed order" {
  tab = open_with(parched)
  other = open_tab("/?step=canal")
  expect other.is_visible("Allotment left")
  tab.click("I've placed this order")
  wait(1s)
  expect not other.is_visible("Allotment left") and on_slip(other, "Dry days") == "2"
}
