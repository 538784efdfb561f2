import test_tabs { BrowserTab, css, role }
import ../helpers {
  click_all, come_back, farm_of, north_beside_placed, on_slip, open_farm, open_with, parched,
  request, saved_farm, show_field, unheard_by, usual,
}
import ../rules/answers { Answers }

with test_tabs

fn open_placed(answers: Answers, zone: Str = "UTC") -> BrowserTab {
  tab = open_with(answers, zone: zone)
  tab.click("I've placed this order")
  tab
}

fn move_to(tab: BrowserTab, day: Str, hour: Str) {
  tab.type("Start day", day)
  tab.type("Start hour", hour)
  tab.click("Move the order")
}

fn options(tab: BrowserTab, list: Str) -> List<Text> {
  tab.texts(css("[aria-label='{list}'] option"))
}

// All that the slip and the chart show.
fn paper(tab: BrowserTab) -> (List<Text>, List<Text?>, Int) {
  drawn = [(".likely", "points"), (".range", "points"), (".unwatered", "points"), (".run", "x")]
  (
    tab.texts(css(".slip, .chart")),
    drawn.map(it => tab.attribute(css(it.0), it.1)),
    tab.count(css("rect.dry")),
  )
}

test "a moved order has its new times and dry days, and the same water, even after a reload" {
  tab = open_placed(usual)
  move_to(tab, "Tue, Mar 9", "8:00 AM")
  expect request(tab) == "Tue, Mar 9 at 8:00 AM, 10 cfs, 25 hours"
  expect tab.texts(css(".stub dd")) == [
    "Sun, Mar 7 at 6:00 AM", "Tue, Mar 9 at 2:00 PM", "Wed, Mar 10 at 3:00 PM",
    "20.67 acre-feet", "39.33 acre-feet", "1",
  ]

  moved = paper(tab)
  tab.reload()
  expect paper(tab) == moved and (tab.value("Start day"), tab.value("Start hour")) == ("8", "8")
}

test "any start hour of 31 days can be chosen, and moving back gives the slip that was placed" {
  tab = open_placed(usual)
  (first, saved) = (paper(tab), tab.stored(:local, "answers"))
  (days, hours) = (options(tab, "Start day"), options(tab, "Start hour"))
  expect (days.size, days[0], days[30]) == (31, "Mon, Mar 1", "Wed, Mar 31")
  expect (hours.size, hours[0], hours[12]) == (13, "6:00 AM", "6:00 PM")
  tab.type("Start day", "Tue, Mar 2")
  tab.type("Start hour", "7:00 AM")
  expect paper(tab) == first and tab.stored(:local, "answers") == saved

  move_to(tab, "Tue, Mar 2", "6:00 AM")
  expect on_slip(tab, "Start") == "Tue, Mar 2 at 6:00 AM" and on_slip(tab, "Dry days") == "0"
  move_to(tab, "Wed, Mar 31", "6:00 PM")
  expect on_slip(tab, "Dry days") == "At least 25"
  expect on_slip(tab, "Moved from") == "Sun, Mar 7 at 6:00 AM"
  move_to(tab, "Sun, Mar 7", "6:00 AM")
  expect paper(tab) == first and on_slip(tab, "Order by") == "Fri, Mar 5 at 6:00 AM"
  expect tab.stored(:local, "answers") == saved
}

test "an order can be moved into the past, and its hours then count from there" {
  tab = come_back(open_placed(usual), 24h * 7 + 5h)
  expect tab.is_visible("Did the water run?") and tab.is_visible("Yes, the water ran")
  expect options(tab, "Start day")[0] == "Mon, Mar 1"
  move_to(tab, "Mon, Mar 8", "6:00 AM")
  expect tab.is_visible("Water runs until Tue, Mar 9 at 1:00 PM")
  expect not tab.is_visible("Yes, the water ran")
  tab.type("Hours that ran", "3")
  tab.click("Record these hours")
  expect tab.texts(role(:alert))
    == ["A run of 3 hours wouldn't be over until Mon, Mar 8 at 3:00 PM."]

  // That's no longer true of another start.
  for hour in ["7:00 AM", "6:00 AM"] { move_to(tab, "Mon, Mar 8", hour) }
  expect tab.count(role(:alert)) == 0
  tab.type("Hours that ran", "2")
  tab.click("Record these hours")
  expect saved_farm(tab).shared.allotment == 58.34
}

test "a crop that's already short has fewer dry days from a sooner start, and more from a later" {
  tab = open_placed(parched)
  expect request(tab) == "Wed, Mar 3 at 9:00 AM, 15 cfs, 24 hours"
    and on_slip(tab, "Dry days") == "2"
  for (day, dry_days) in [("Tue, Mar 2", 1), ("Sat, Mar 6", 5)] {
    move_to(tab, day, "6:00 AM")
    expect on_slip(tab, "Dry days") == "{dry_days}" and tab.count(css("rect.dry")) == dry_days
  }
}

test "a move goes by the answers that the order was placed with, and the farm list follows" {
  tab = north_beside_placed(usual)
  click_all(tab, ["Rain", "Add a rain"])
  tab.type("Day of rain 2", "2027-03-01")
  tab.type("Inches of rain 2", "1")
  expect saved_farm(tab).shared.rain.sum(rain => rain.inches?.units else 0) == 160
  show_field(tab, "Example")
  move_to(tab, "Fri, Mar 12", "6:00 AM")
  expect on_slip(tab, "Dry days") == "4"
  tab.click("Farm list")
  expect tab.is_visible("Placed for Fri, Mar 12 at 6:00 AM, 10 cfs for 25 hours")
  expect tab.texts(css(".stats dd:not(.muted)")) == ["60.00", "20.67", "39.33"]
}

test "a tab that hasn't heard that the order is dropped says that it wasn't moved" {
  tab = open_placed(usual)
  unheard_by(tab, other => click_all(other, ["Drop this order", "Drop it"]))
  move_to(tab, "Tue, Mar 9", "8:00 AM")
  expect tab.has_text(css(".toasts"), "The order wasn't moved to Tue, Mar 9 at 8:00 AM.")
  expect saved_farm(tab).bookings.is_empty() and tab.is_visible("I've placed this order")
}

test "a move onto another field's run is refused, even if the tab hasn't heard of that run" {
  tab = open_farm(farm_of(usual, ["North"]))
  tab.click("I've placed this order")

  // North's run is from Saturday at three until Example's starts.
  unheard_by(tab, other => {
    show_field(other, "North")
    other.click("I've placed this order")
  })

  saved = tab.stored(:local, "answers")
  move_to(tab, "Fri, Mar 5", "3:00 PM")
  expect tab.texts(role(:alert))
    == ["The order wasn't moved to Fri, Mar 5 at 3:00 PM. It would run into North's order."]
  expect tab.stored(:local, "answers") == saved and on_slip(tab, "Start") == "Sun, Mar 7 at 6:00 AM"
  move_to(tab, "Fri, Mar 5", "2:00 PM")
  expect tab.count(role(:alert)) == 0 and on_slip(tab, "Start") == "Fri, Mar 5 at 2:00 PM"
}
