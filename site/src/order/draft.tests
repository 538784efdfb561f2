// How the slip follows the clock, and which earlier slips stay on offer.
import json
import test_tabs { BrowserTab, css, open_tab, wait }
import ../helpers {
  click_all, come_back, farm_of, february, on_slip, open_farm, open_with, parched, show_field,
  usual,
}
import ../rules/answers { Answers }
import ../rules/canal { AcreFeet }
import ../rules/samples { amended }
import ../rules/shown_slips { ShownSlips }

with test_tabs

const offer = "Did you place an earlier slip?"
const first_slip = "Wed, Mar 3 at 9:00 AM, 15 cfs for 24 hours"

test "a slip that was phoned in can be kept after the page is closed" {
  tab = come_back(open_with(parched), 5m)
  expect on_slip(tab, "Start") == "Wed, Mar 3 at 10:00 AM"
  click_all(tab, [offer, first_slip])
  expect tab.is_visible("Water is due Wed, Mar 3 at 3:00 PM")
}

test "an order that was phoned in just before its deadline can be kept just after" {
  tab = open_with(parched)
  expect not tab.is_visible("Did you place an earlier slip?")
  wait(8h + 58m)
  expect tab.texts(css(".request dd")) == ["Wed, Mar 3 at 6:00 PM", "15 cfs", "24 hours"]
  wait(5m)
  expect tab.texts(css(".request dd")) == ["Thu, Mar 4 at 6:00 AM", "15 cfs", "25 hours"]
  tab.click("Did you place an earlier slip?")
  tab.click("Wed, Mar 3 at 6:00 PM, 15 cfs for 24 hours")
  expect tab.is_visible("Water is due Thu, Mar 4 at 12:00 AM")
  expect on_slip(tab, "Water used") == "29.76 acre-feet"
}

test "a slip that was shown can be kept as it was, however the clock has changed it" {
  later = each(2m, 3h, 16h)
  tab = open_with(parched)
  if each(false, true) { tab.click("5 cfs") }
  slip = tab.texts(css(".slip dd"))
  wait(later)
  expect tab.texts(css(".slip dd")) != slip
  click_all(tab, ["Field", "Order", "Did you place an earlier slip?"])
  tab.click("{slip[0]}, {slip[1]} for {slip[2]}")
  tab.reload()
  expect tab.is_visible("Drop this order") and tab.texts(css(".slip dd")) == slip
}

test "a slip doesn't change overnight while there's still time to give notice" {
  tab = open_with(amended(usual, it => {
    it.own.watered_on.value.counted = february(26)
    it.sky.rain = []
    it.sky.past_weather = :hot
  }))

  if each(false, true) { tab.click("5 cfs") }
  slip = tab.texts(css(".slip dd"))
  wait(16h)
  expect tab.is_visible("Update rain and weather") and tab.texts(css(".slip dd")) == slip
}

test "an earlier slip isn't offered once the allotment has changed under it" {
  tab = open_with(parched)
  wait(2m)
  expect tab.is_visible("Did you place an earlier slip?")
  tab.click("Canal")
  tab.type("Allotment left", "5")
  tab.click("Order")
  expect not tab.is_visible("Did you place an earlier slip?")
}

// The earlier slips on the last screen. After some days away, it takes a squeeze to get there.
fn offered(tab: BrowserTab) -> List<Text> {
  if tab.is_visible("25–50% full") { tab.click("25–50% full") }
  tab.click("Order")
  if not tab.is_visible(offer) { return [] }
  if tab.count(css(".earlier[open]")) == 0 { tab.click(offer) }
  tab.texts(css(".earlier button"))
}

test "a slip is on offer until 14 days after it was last shown, however long it was up" {
  // The example's slip is the same all day.
  tab = open_with(usual)
  wait(each(0m, 40m))
  (away, is_offered) = each((96h, true), (24h * 14 - 2m, true), (24h * 14 + 2m, false))
  later = come_back(tab, away)
  expect offered(later).has("Sun, Mar 7 at 6:00 AM, 10 cfs for 25 hours") == is_offered
}

test "time on another step doesn't count as showing a slip" {
  tab = open_with(parched)
  tab.click("Field")
  wait(40m)
  expect not offered(come_back(tab, 24h * 14 - 20m)).has(first_slip)
}

test "a slip is on offer even when the page has no order to propose" {
  tab = come_back(open_with(parched), 5m)
  click_all(tab, ["Squeeze", "75–100% full", "Crop", "Dented", "Weather"])
  tab.click(css("[name=coming][aria-label=Cool]"))
  expect offered(tab).has(first_slip) and tab.is_visible("No need to order yet")
}

test "a slip is on offer just while the terms are those that it was written on" {
  tab = open_with(parched)
  tab.click("Canal")
  tab.type("Allotment left", "50")
  tab.click("Order")
  later = come_back(tab, 5m)
  for (allotment, slips) in [("50", 1), ("40", 0), ("60", 1)] {
    later.click("Canal")
    later.type("Allotment left", allotment)
    expect offered(later).count(slip => slip == first_slip) == slips
  }
}

test "yesterday's slip stays on offer, once, though it's shown again before an answer changes it" {
  var tab = come_back(open_with(usual), 24h)
  slip = "Sun, Mar 7 at 6:00 AM, 10 cfs for 25 hours"
  expect on_slip(tab, "Duration") == "25 hours" and offered(tab).is_empty()
  click_all(tab, ["Field", "Level basins"])
  expect offered(tab) == [slip]
  tab = come_back(tab, 24h)
  expect offered(tab).count(other => other == slip) == 1
}

test "two tabs keep each other's slips" {
  tab = open_with(amended(parched, it => it.terms.notice = 47))
  other = open_tab("/")
  wait(2m)
  other.click("5 cfs")
  wait(1h)
  other.close()
  expect offered(come_back(tab, 1m)) == [
    "Wed, Mar 3 at 9:00 AM, 5 cfs for 48 hours",
    first_slip,
    "Wed, Mar 3 at 8:00 AM, 15 cfs for 24 hours",
  ]
}

type Ending = delivery | start_over | example

test "a delivery, starting over and opening the example each forget the slips" {
  var tab = come_back(open_with(parched), 5m)
  expect offered(tab) == [first_slip]
  match each(Ending.all) {
    :delivery => {
      tab.click(first_slip)
      tab = come_back(tab, 96h)
      tab.click("Yes, the water ran")
    }
    :start_over => click_all(tab, ["Start over", "Erase"])
    :example => {
      tab.store(:local, "answers", none)
      tab.click("See an example")
    }
  }

  // The same terms are given again.
  tab.store(:local, "answers", json.encode(farm_of(parched, [])))
  tab.reload()
  expect offered(tab).is_empty()
}

// North's slip was shown at nine, and it's five past.
fn after_north_was_shown(answers: Answers) -> BrowserTab {
  tab = open_farm(farm_of(answers, ["North"]))
  show_field(tab, "North")
  wait(5m)
  expect offered(tab) == [first_slip]
  show_field(tab, "Example")
  tab
}

test "an earlier slip is off offer just while another field's run overlaps it" {
  tab = after_north_was_shown(parched)
  expect on_slip(tab, "Start") == "Wed, Mar 3 at 10:00 AM"
  tab.click("I've placed this order")
  show_field(tab, "North")
  expect offered(tab).is_empty()
  show_field(tab, "Example")
  click_all(tab, ["Drop this order", "Drop it"])
  show_field(tab, "North")
  expect offered(tab) == [first_slip]
}

test "an earlier slip that's clear of another field's run is on offer just if it's covered" {
  // North's slip takes 29.76 acre-feet, and so does Example's from Thursday.
  (allotment, is_offered): (AcreFeet, Bool) = each((59.52, true), (59.51, false))
  tab = after_north_was_shown(amended(parched, it => {
    it.allotment = allotment
    it.terms.flows = [15]
    it.terms.longest_run = 24
  }))

  tab.type("Start day", "Thu, Mar 4")
  tab.click("I've placed this order")
  show_field(tab, "North")
  expect offered(tab).has(first_slip) == is_offered
  if not is_offered { return }
  tab.click(first_slip)
  expect on_slip(tab, "Allotment after") == "0.00 acre-feet" and tab.is_visible(css(".chart"))
}

test "a delivery forgets its own field's slips, and leaves another's on offer" {
  var tab = after_north_was_shown(parched)
  tab.click("I've placed this order")
  tab = come_back(tab, 96h)
  tab.click("Yes, the water ran")
  expect json.decode<ShownSlips>(tab.stored(:local, "slips") else "").shown
    .all(slip => slip.field == 2)
  show_field(tab, "North")
  expect offered(tab).has(first_slip)
}
