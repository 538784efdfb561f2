import test_tabs { BrowserTab, css, open_blank_tab, open_tab, role, wait }
import ../helpers {
  click_all, come_back, february, largest, on_slip, open_placed, open_with, parched, saved_farm,
  usual,
}
import ../rules/answers { Answers, Placed }
import ../rules/canal { AcreFeet, Flow }

with test_tabs

test "a placed order stays as it was, and then becomes the last watering" {
  var tab = open_with(usual)
  tab.click("15 cfs")
  line = tab.attribute(css(".likely"), "points")
  tab.click("I've placed this order")

  tab = come_back(tab, 120h)
  expect tab.is_visible("Water is due Sun, Mar 7 at 12:00 PM")
    and not tab.is_visible("Yes, the water ran")
  expect tab.texts(css(".request dd")) == ["Sun, Mar 7 at 6:00 AM", "15 cfs", "17 hours"]
  expect tab.attribute(css(".likely"), "points") == line
  tab = come_back(tab, 30h)
  expect tab.is_visible("Water runs until Mon, Mar 8 at 5:00 AM")

  tab = come_back(tab, 48h)
  tab.click("Yes, the water ran")
  expect tab.value("The watering ended on") == "2027-03-08"
  click_all(tab, ["Soaked", "Next", "No rain", "Canal"])
  expect tab.value("Allotment left") == "38.92"
  tab.click("Write my order")
  expect on_slip(tab, "Start") == "Fri, Mar 19 at 6:00 AM"
}

test "dropping an order costs no allotment, and has to be confirmed" {
  tab = open_with(usual)
  click_all(tab, ["I've placed this order", "Drop this order", "Keep it"])
  expect not tab.is_visible(role(:button, "Canal"))
  click_all(tab, ["Drop this order", "Drop it", "Canal"])
  expect tab.value("Allotment left") == "60.00"
}

test "another tab can't change the answers under a placed order" {
  tab = open_with(parched)
  other = open_tab("/?step=canal")
  expect other.is_visible("Allotment left")
  tab.click("I've placed this order")
  wait(1s)
  expect not other.is_visible("Allotment left") and on_slip(other, "Dry days") == "2"
}

test "two tabs that are open on a delivery take it off the allotment once" {
  var tab = open_placed(usual)
  tab = come_back(tab, 200h)
  other = open_tab("/")
  expect other.is_visible("Yes, the water ran")

  // The other tab's question is still open when the delivery is recorded.
  other.click("Drop this order")
  tab.click("Yes, the water ran")
  other.click("Drop it")
  click_all(other, ["Soaked", "Next", "No rain", "Canal"])
  expect other.value("Allotment left") == "39.33"
}

test "a tab that was asked to drop one order doesn't drop the next" {
  tab = open_placed(usual)
  other = open_tab("/")
  other.click("Drop this order")
  click_all(tab, ["Drop this order", "Drop it", "15 cfs", "I've placed this order"])

  if other.is_visible("Drop it") { other.click("Drop it") }
  wait(1s)
  expect tab.is_visible("Drop this order") and on_slip(tab, "Flow") == "15 cfs"
}

test "an order that was phoned in just before its deadline can be kept just after" {
  tab = open_with(parched)
  expect not tab.is_visible("Did you place an earlier slip?")
  wait(8h + 58m)
  expect tab.texts(css(".request dd")) == ["Wed, Mar 3 at 6:00 PM", "15 cfs", "24 hours"]
  wait(5m)
  expect tab.texts(css(".request dd")) == ["Thu, Mar 4 at 6:00 AM", "15 cfs", "25 hours"]
  tab.click("Did you place an earlier slip?")
  tab.click("Wed, Mar 3 at 6:00 PM, 15 cfs for 24 hours")
  expect tab.is_visible("Water is due Thu, Mar 4 at 12:00 AM")
  expect on_slip(tab, "Water used") == "29.76 acre-feet"
}

test "a slip that was shown can be kept as it was, however the clock has changed it" {
  later = each(2m, 3h, 16h)
  tab = open_with(parched)
  if each(false, true) { tab.click("5 cfs") }
  slip = tab.texts(css(".slip dd"))
  wait(later)
  expect tab.texts(css(".slip dd")) != slip
  click_all(tab, ["Field", "Order", "Did you place an earlier slip?"])
  tab.click("{slip[0]}, {slip[1]} for {slip[2]}")
  tab.reload()
  expect tab.is_visible("Drop this order") and tab.texts(css(".slip dd")) == slip
}

test "a slip doesn't change overnight while there's still time to give notice" {
  tab = open_with(Answers { ..usual, watered_on: february(26), rain: [], past_weather: :hot })
  if each(false, true) { tab.click("5 cfs") }
  slip = tab.texts(css(".slip dd"))
  wait(16h)
  expect tab.is_visible("Update rain and weather") and tab.texts(css(".slip dd")) == slip
}

test "an earlier slip isn't offered once the allotment has changed under it" {
  tab = open_with(parched)
  wait(2m)
  expect tab.is_visible("Did you place an earlier slip?")
  tab.click("Canal")
  tab.type("Allotment left", "5")
  tab.click("Order")
  expect not tab.is_visible("Did you place an earlier slip?")
}

// The example's order is 10 cfs for 25 hours, and reaches the field on Sunday, March 7 at noon.
const until_arrival = 147h

fn record_hours(tab: BrowserTab, hours: Str) {
  tab.type("Hours that ran", hours)
  tab.click("Record these hours")
}

// Gives the answers that a delivery leaves open, and reads the allotment.
fn allotment_left(tab: BrowserTab) -> Text {
  if tab.is_visible("Soaked") { click_all(tab, ["Soaked", "Next"]) }

  click_all(tab, ["No rain", "Next"])
  if tab.is_visible("50–75% full") { tab.click("50–75% full") }
  tab.click("Canal")
  tab.value("Allotment left")
}

test "a run that's cut off costs the hours that ran, once they're over" {
  tab = come_back(open_placed(usual), until_arrival + 10h + 30m)
  saved = tab.stored(:local, "answers")
  for (hours, why) in [
    ("0", "Enter at least 1 hour. If no water came, drop the order."),
    ("2.5", "Enter a whole number of hours, from 1 to 25."),
    ("11", "A run of 11 hours wouldn't be over until Sun, Mar 7 at 11:00 PM."),
  ] {
    record_hours(tab, hours)
    expect tab.texts(role(:alert)) == [why] and tab.stored(:local, "answers") == saved
  }

  record_hours(tab, "10")
  expect tab.value("The watering ended on") == "2027-03-07"
  expect tab.is_visible("How well did it soak in?") and allotment_left(tab) == "51.73"
}

test "after the run was due to end, all of it or a part can be recorded, but no more" {
  tab = come_back(open_placed(usual), until_arrival + 26h)
  record_hours(tab, "26")
  expect tab.texts(role(:alert)) == ["The order was only for 25 hours."]

  (hours, left) = each(("all", "39.33"), ("20", "43.47"))
  if hours == "all" { tab.click("Yes, the water ran") } else { record_hours(tab, hours) }
  expect tab.value("The watering ended on") == "2027-03-08" and allotment_left(tab) == left
}

type Few = Int where 0 <= it <= 12

test "hours are taken just if they were ordered and are over, and cost just their water" (
  ordered: Few,
  passed: Few,
  entered: Few,
  tenths: Few,
) {
  set_time_limit(120s)

  // None of these flows fills the soil, so each gets the longest run.
  flow = Flow.units(70 + tenths * 10)
  answers = Answers { ..usual, flows: [flow], longest_run: ordered + 1 }
  tab = come_back(open_placed(answers), until_arrival + 1h * passed + 59m)
  record_hours(tab, "{entered}")

  is_possible = 1 <= entered <= min(ordered + 1, passed)
  expect tab.is_visible("Drop this order") != is_possible
  cubic_feet = if is_possible { flow.units * 36 * entered } else { 0 }
  left = AcreFeet.units(6000 - (cubic_feet * 100).ceil_div(43_560))
  expect saved_farm(tab).shared.allotment == left
}

test "hours can't be given before the water is due, or as anything but a whole number" {
  tab = come_back(open_placed(usual), until_arrival - 1m)
  expect not tab.is_visible("Hours that ran")
  wait(2h)
  record_hours(tab, each("", "one", "1 1", "-1", "1e0", "99999999999999999999"))
  expect tab.count(role(:alert)) == 1 and tab.is_visible("Drop this order")
}

test "two tabs that both give the hours take them off once" {
  tab = come_back(open_placed(usual), 200h)
  other = open_tab("/")
  saved = tab.stored(:local, "answers")
  record_hours(tab, "10")

  // The other tab has yet to hear of that when its button is pressed.
  recorded = tab.stored(:local, "answers")
  tab.close()
  other.store(:local, "answers", saved)
  other.store(:local, "answers", recorded, is_heard: false)
  record_hours(other, "20")
  expect allotment_left(other) == "51.73"
}

test "the hours that ran are true hours when the clocks change under them" {
  // The water reaches the field at noon on March 13, and the 14th has 23 hours.
  answers = Answers { ..usual, coming_weather: :cool, flows: [5] }
  var tab = open_with(answers, zone: "America/Los_Angeles")
  tab.type("Start day", "Sat, Mar 13")
  tab.click("I've placed this order")
  tab.close()
  wait(24h * 15)
  tab = open_blank_tab()
  tab.set_time_zone("America/Los_Angeles")
  tab.visit("/")
  (hours, ended_on) = each(("34", "2027-03-14"), ("35", "2027-03-15"))
  record_hours(tab, hours)
  expect tab.value("The watering ended on") == ended_on
}

test "a delivery that was forecast to leave the soil dry is followed by a squeeze" {
  tab = come_back(open_placed(Answers { ..parched, flows: [5], longest_run: 2 }), 57h)
  tab.click("Yes, the water ran")
  expect not tab.is_visible("How well did it soak in?")
  click_all(tab, ["No rain", "Next"])
  expect tab.texts(css("h2")) == ["Go and squeeze the soil"] and tab.is_disabled("Order")
  expect not tab.is_visible("Go on without a squeeze")
  tab.click("25–50% full")
  expect tab.is_visible("About 37% full today")
  tab.click("Order")
  expect on_slip(tab, "Dry days") == "At least 4"
}

test "it's the forecast for the hours that ran that counts, and not the whole order's" {
  // Sunday begins with 3.9 of 7.2 inches, and each hour brings 0.149. That's 56%, 58% and 60%.
  (hours, is_asked, left) = each(("1", false, "59.17"), ("2", false, "58.34"), ("3", true, "57.52"))
  tab = come_back(open_placed(usual), until_arrival + 26h)
  record_hours(tab, hours)
  expect tab.is_visible("How well did it soak in?") == is_asked
  expect tab.is_disabled("Order") and allotment_left(tab) == left
}

test "a delivery that the page has no forecast for is followed by a squeeze" {
  tab = open_with(parched)
  wait(2m)
  click_all(tab, ["Field", "Level basins", "Order", "Did you place an earlier slip?"])

  tab.click("Wed, Mar 3 at 9:00 AM, 15 cfs for 24 hours")
  expect tab.count(css(".chart")) == 0
  later = come_back(tab, 96h)
  later.click("Yes, the water ran")
  expect not later.is_visible("How well did it soak in?")
  click_all(later, ["No rain", "Next"])
  expect later.texts(css("h2")) == ["Go and squeeze the soil"] and later.is_disabled("Order")
}

test "how it soaked in only makes an order after a run that the page said would reach 60%" {
  tab = open_with(Answers { ..parched, flows: [15], longest_run: each(1, 8, 9, 10, 11, 20) })
  forecast = tab.texts(css(".choice small"))[0].cut_text("Fills to ").1?.cut('%').0 else ""
  tab.click("I've placed this order")
  later = come_back(tab, 75h)
  click_all(later, ["Yes, the water ran", "Watering", each("Soaked", "Lightly"), "Next"])

  if later.is_visible("No rain") { later.click("No rain") }
  expect later.is_enabled("Order") == ((forecast.to_int() else panic("no forecast")) >= 60)
}

test "after a short delivery the page says why it needs a squeeze, and takes a watering by hand" {
  tab = come_back(open_placed(Answers { ..parched, flows: [5], longest_run: 2 }), 81h)
  click_all(tab, ["Yes, the water ran", "No rain", "Next"])
  why = "Your last watering ended on Wed, Mar 3, but there's no forecast that it got the root zone 60% full. So the balance starts from a squeeze, unless you enter a watering yourself."
  expect tab.is_visible(why)
  click_all(tab, ["Watering", "Lightly"])
  expect tab.is_visible(why) and tab.is_disabled("Order")
  tab.type("The watering ended on", "2027-03-04")
  expect not tab.is_visible(why)
    and tab.is_visible("About 60% full today")
    and tab.is_enabled("Order")
}

test "an order that an older page placed at a skipped hour still opens, as it was given" {
  answers = Answers { ..usual, coming_weather: :cool, first_start: 2, last_start: 2 }
  order = answers.district()?.order(13 * 24 + 2, 15, 16) else panic("no order")
  placed = Placed { day: helpers.today, order, dry_days: 0 }
  tab = open_with(Answers { ..answers, placed }, zone: "America/Los_Angeles")
  expect on_slip(tab, "Start") == "Sun, Mar 14 at 3:00 AM" and tab.is_visible(css(".chart"))
}

test "the longest run on the largest terms can be cut off in its last hour" {
  // That's 239 hours of 500 cfs, or 9,876.04 acre-feet.
  tab = come_back(open_placed(largest), 24h * 31)
  record_hours(tab, "239")
  expect tab.value("The watering ended on") == "2027-03-31"
  expect saved_farm(tab).shared.allotment == 90_123.96
}
