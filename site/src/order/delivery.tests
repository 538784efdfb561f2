// What a delivery does to the rain.
import test_tabs { BrowserTab, css }
import ../helpers {
  click_all, come_back, fullness, move_to, on_slip, open_placed, show_field, usual,
}

with test_tabs

// Example's run ended at one on March 2, and it's three.
fn after_an_early_run() -> BrowserTab {
  tab = open_placed(usual, others: ["North"])
  move_to(tab, "Mon, Mar 1", "6:00 AM")
  later = come_back(tab, 30h)
  show_field(later, "North")
  later
}

fn record_from_north(tab: BrowserTab) {
  show_field(tab, "Example")
  tab.click("Yes, the water ran")
  show_field(tab, "North")
}

test "rain outlasts a delivery, for a field that then takes its squeeze back" {
  tab = after_an_early_run()
  click_all(tab, ["Check it by hand", "50–75% full"])
  record_from_north(tab)
  click_all(tab, ["Squeeze", "Go on without a squeeze", "Order"])
  expect fullness(tab) == 75 and on_slip(tab, "Order by") == "Fri, Mar 5 at 6:00 AM"
}

test "rain outlasts a delivery, for a field whose watering is then corrected" {
  tab = after_an_early_run()
  tab.click("Watering")
  tab.type("The watering ended on", "2027-02-28")
  record_from_north(tab)
  tab.click("Watering")
  tab.type("The watering ended on", "2027-02-22")
  expect fullness(tab) == 75
}

test "rain that fell after a run counts for the field that was watered" {
  tab = come_back(open_placed(usual, others: ["North"]), 240h)
  show_field(tab, "North")
  click_all(tab, ["Rain", "Add a rain"])
  tab.type("Inches of rain 2", "1")
  click_all(tab, ["Squeeze", "50–75% full"])
  show_field(tab, "Example")
  click_all(tab, ["Yes, the water ran", "Soaked", "Next"])
  expect tab.texts(css("h2")) == ["Has it rained since?"] and tab.count(css(".rain")) == 2
  expect (tab.value("Day of rain 2"), tab.value("Inches of rain 2")) == ("2027-03-10", "1.00")
  click_all(tab, ["Next", "Order"])
  expect fullness(tab) == 96
}
