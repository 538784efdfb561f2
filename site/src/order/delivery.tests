// Recording a delivery: what it costs, what is asked after it, and what it does to the rain.
import test_tabs { BrowserTab, css, open_blank_tab, role, wait }
import ../helpers {
  allotment_left, click_all, come_back, fullness, largest, move_to, on_slip, open_placed, open_with,
  parched, record_hours, request, saved_farm, show_field, usual,
}
import ../rules/canal { AcreFeet, Flow }
import ../rules/samples { amended }

with test_tabs

// The example's order is 10 cfs for 25 hours, and reaches the field on Sunday, March 7 at noon.
const until_arrival = 147h

test "a run that's cut off costs the hours that ran, once they're over" {
  tab = come_back(open_placed(usual), until_arrival + 10h + 30m)
  saved = tab.stored(:local, "answers")
  for (hours, why) in [
    ("0", "Enter at least 1 hour. If no water came, drop the order."),
    ("2.5", "Enter a whole number of hours, from 1 to 25."),
    ("11", "A run of 11 hours wouldn't be over until Sun, Mar 7 at 11:00 PM."),
  ] {
    record_hours(tab, hours)
    expect tab.texts(role(:alert)) == [why] and tab.stored(:local, "answers") == saved
  }

  record_hours(tab, "10")
  expect tab.value("The watering ended on") == "2027-03-07"
  expect tab.is_visible("How well did it soak in?") and allotment_left(tab) == "51.73"
}

test "after the run was due to end, all of it or a part can be recorded, but no more" {
  tab = come_back(open_placed(usual), until_arrival + 26h)
  record_hours(tab, "26")
  expect tab.texts(role(:alert)) == ["The order was only for 25 hours."]

  (hours, left) = each(("all", "39.33"), ("20", "43.47"))
  if hours == "all" { tab.click("Yes, the water ran") } else { record_hours(tab, hours) }
  expect tab.value("The watering ended on") == "2027-03-08" and allotment_left(tab) == left
}

type Few = Int where 0 <= it <= 12

test "hours are taken just if they were ordered and are over, and cost just their water" (
  ordered: Few,
  passed: Few,
  entered: Few,
  tenths: Few,
) {
  set_time_limit(120s)

  // None of these flows fills the soil, so each gets the longest run.
  flow = Flow.units(70 + tenths * 10)
  answers = amended(usual, it => {
    it.terms.flows = [flow]
    it.terms.longest_run = ordered + 1
  })

  tab = come_back(open_placed(answers), until_arrival + 1h * passed + 59m)
  record_hours(tab, "{entered}")

  is_possible = 1 <= entered <= min(ordered + 1, passed)
  expect tab.is_visible("Drop this order") != is_possible
  cubic_feet = if is_possible { flow.units * 36 * entered } else { 0 }
  left = AcreFeet.units(6000 - (cubic_feet * 100).ceil_div(43_560))
  expect saved_farm(tab).shared.allotment == left
}

test "hours can't be given before the water is due, or as anything but a whole number" {
  tab = come_back(open_placed(usual), until_arrival - 1m)
  expect not tab.is_visible("Hours that ran")
  wait(2h)
  record_hours(tab, each("", "one", "1 1", "-1", "1e0", "99999999999999999999"))
  expect tab.count(role(:alert)) == 1 and tab.is_visible("Drop this order")
}

test "the hours that ran are true hours when the clocks change under them" {
  // The water reaches the field at noon on March 13, and the 14th has 23 hours.
  answers = amended(usual, it => {
    it.sky.coming_weather = :cool
    it.terms.flows = [5]
  })

  var tab = open_with(answers, zone: "America/Los_Angeles")
  tab.type("Start day", "Sat, Mar 13")
  tab.click("I've placed this order")
  tab.close()
  wait(24h * 15)
  tab = open_blank_tab()
  tab.set_time_zone("America/Los_Angeles")
  tab.visit("/")
  (hours, ended_on) = each(("34", "2027-03-14"), ("35", "2027-03-15"))
  record_hours(tab, hours)
  expect tab.value("The watering ended on") == ended_on
}

test "a delivery that was forecast to leave the soil dry is followed by a squeeze" {
  tab = come_back(
    open_placed(amended(parched, it => {
      it.terms.flows = [5]
      it.terms.longest_run = 2
    })),
    57h,
  )
  tab.click("Yes, the water ran")
  expect not tab.is_visible("How well did it soak in?")
  click_all(tab, ["No rain", "Next"])
  expect tab.texts(css("h2")) == ["Go and squeeze the soil"] and tab.is_disabled("Order")
  expect not tab.is_visible("Go on without a squeeze")
  tab.click("25–50% full")
  expect tab.is_visible("About 37% full today")
  tab.click("Order")
  expect on_slip(tab, "Dry days") == "At least 4"
}

test "it's the forecast for the hours that ran that counts, and not the whole order's" {
  // Sunday begins with 3.9 of 7.2 inches, and each hour brings 0.149. That's 56%, 58% and 60%.
  (hours, is_asked, left) = each(("1", false, "59.17"), ("2", false, "58.34"), ("3", true, "57.52"))
  tab = come_back(open_placed(usual), until_arrival + 26h)
  record_hours(tab, hours)
  expect tab.is_visible("How well did it soak in?") == is_asked
  expect tab.is_disabled("Order") and allotment_left(tab) == left
}

test "a delivery that the page has no forecast for is followed by a squeeze" {
  tab = open_with(parched)
  wait(2m)
  click_all(tab, ["Field", "Level basins", "Order", "Did you place an earlier slip?"])

  tab.click("Wed, Mar 3 at 9:00 AM, 15 cfs for 24 hours")
  expect tab.count(css(".chart")) == 0
  later = come_back(tab, 96h)
  later.click("Yes, the water ran")
  expect not later.is_visible("How well did it soak in?")
  click_all(later, ["No rain", "Next"])
  expect later.texts(css("h2")) == ["Go and squeeze the soil"] and later.is_disabled("Order")
}

test "how it soaked in only makes an order after a run that the page said would reach 60%" {
  tab = open_with(amended(parched, it => {
    it.terms.flows = [15]
    it.terms.longest_run = each(1, 8, 9, 10, 11, 20)
  }))

  forecast = tab.texts(css(".choice small"))[0].cut_text("Fills to ").1?.cut('%').0 else ""
  tab.click("I've placed this order")
  later = come_back(tab, 75h)
  click_all(later, ["Yes, the water ran", "Watering", each("Soaked", "Lightly"), "Next"])

  if later.is_visible("No rain") { later.click("No rain") }
  expect later.is_enabled("Order") == ((forecast.to_int() else panic("no forecast")) >= 60)
}

test "after a short delivery the page says why it needs a squeeze, and takes a watering by hand" {
  tab = come_back(
    open_placed(amended(parched, it => {
      it.terms.flows = [5]
      it.terms.longest_run = 2
    })),
    81h,
  )
  click_all(tab, ["Yes, the water ran", "No rain", "Next"])
  why = "Your last watering ended on Wed, Mar 3, but there's no forecast that it got the root zone 60% full. So the balance starts from a squeeze, unless you enter a watering yourself."
  expect tab.is_visible(why)
  click_all(tab, ["Watering", "Lightly"])
  expect tab.is_visible(why) and tab.is_disabled("Order")
  tab.type("The watering ended on", "2027-03-04")
  expect not tab.is_visible(why)
    and tab.is_visible("About 60% full today")
    and tab.is_enabled("Order")
}

test "the longest run on the largest terms can be cut off in its last hour" {
  // That's 239 hours of 500 cfs, or 9,876.04 acre-feet.
  tab = come_back(open_placed(largest), 24h * 31)
  record_hours(tab, "239")
  expect tab.value("The watering ended on") == "2027-03-31"
  expect saved_farm(tab).shared.allotment == 90_123.96
}

test "a delivery is judged by the forecast that it was placed with" {
  // Two hours were forecast to reach 58%, and the storm would make that 100%.
  var tab = open_placed(usual, others: ["North"])
  show_field(tab, "North")
  tab.click("Rain")
  tab.type("Inches of rain 1", "5")
  tab = come_back(tab, 200h)
  tab.type("Hours that ran", "2")
  tab.click("Record these hours")
  expect saved_farm(tab).answers(1).own.soak == :forgotten
}

test "a delivery is judged by the forecast for the new start" {
  var tab = open_placed(usual)
  move_to(tab, "Fri, Mar 12", "6:00 AM")
  expect on_slip(tab, "Dry days") == "4"
  tab = come_back(tab, 24h * 11 + 12h)
  tab.type("Hours that ran", "8")
  tab.click("Record these hours")
  expect saved_farm(tab).shared.allotment == 53.38
  click_all(tab, ["No rain", "Next"])
  expect tab.texts(css("h2")) == ["Go and squeeze the soil"]
  expect tab.has_text(css("main"), "Your last watering ended on Fri, Mar 12, but")
}

test "a placed order keeps its slip and chart, and its delivery leaves the rain to other fields" {
  var tab = open_placed(usual, others: ["North"])
  placed =
    (tab.texts(css(".slip")), tab.attribute(css(".range"), "points"), tab.texts(css(".chart")))
  show_field(tab, "North")
  click_all(tab, ["Rain", "Add a rain"])
  tab.type("Day of rain 2", "2027-03-01")
  tab.type("Inches of rain 2", "1")
  tab.click("Order")
  expect request(tab) == "Wed, Mar 10 at 6:00 AM, 15 cfs, 16 hours"
  expect on_slip(tab, "Allotment after") == "19.49 acre-feet"
  show_field(tab, "Example")
  expect (tab.texts(css(".slip")), tab.attribute(css(".range"), "points"), tab.texts(css(".chart")))
    == placed

  tab = come_back(tab, 24h * 7 + 5h)
  tab.click("Yes, the water ran")
  expect tab.is_visible("How well did it soak in?")
  click_all(tab, ["Soaked", "Next"])
  expect tab.texts(css("h2")) == ["Has it rained since?"] and tab.is_disabled("Weather")

  // Fourteen days have used 4.2 of its 7.2 inches, and the rains put back 1.6.
  show_field(tab, "North")
  tab.click("Rain")
  expect tab.count(css(".rain")) == 2 and tab.is_visible("About 64% full today")
}

// Example's run ended at one on March 2, and it's three.
fn after_an_early_run() -> BrowserTab {
  tab = open_placed(usual, others: ["North"])
  move_to(tab, "Mon, Mar 1", "6:00 AM")
  later = come_back(tab, 30h)
  show_field(later, "North")
  later
}

fn record_from_north(tab: BrowserTab) {
  show_field(tab, "Example")
  tab.click("Yes, the water ran")
  show_field(tab, "North")
}

test "rain outlasts a delivery, for a field that then takes its squeeze back" {
  tab = after_an_early_run()
  click_all(tab, ["Check it by hand", "50–75% full"])
  record_from_north(tab)
  click_all(tab, ["Squeeze", "Go on without a squeeze", "Order"])
  expect fullness(tab) == 75 and on_slip(tab, "Order by") == "Fri, Mar 5 at 6:00 AM"
}

test "rain outlasts a delivery, for a field whose watering is then corrected" {
  tab = after_an_early_run()
  tab.click("Watering")
  tab.type("The watering ended on", "2027-02-28")
  record_from_north(tab)
  tab.click("Watering")
  tab.type("The watering ended on", "2027-02-22")
  expect fullness(tab) == 75
}

test "rain that fell after a run counts for the field that was watered" {
  tab = come_back(open_placed(usual, others: ["North"]), 240h)
  show_field(tab, "North")
  click_all(tab, ["Rain", "Add a rain"])
  tab.type("Inches of rain 2", "1")
  click_all(tab, ["Squeeze", "50–75% full"])
  show_field(tab, "Example")
  click_all(tab, ["Yes, the water ran", "Soaked", "Next"])
  expect tab.texts(css("h2")) == ["Has it rained since?"] and tab.count(css(".rain")) == 2
  expect (tab.value("Day of rain 2"), tab.value("Inches of rain 2")) == ("2027-03-10", "1.00")
  click_all(tab, ["Next", "Order"])
  expect fullness(tab) == 96
}
