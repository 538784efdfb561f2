import test_tabs { BrowserTab, css, role }
import ../helpers {
  click_all, come_back, largest, move_to, on_slip, open_placed, open_with, paper, parched, request,
  saved_farm, show_field, usual,
}
import ../rules/samples { amended }

with test_tabs

fn options(tab: BrowserTab, list: Str) -> List<Text> {
  tab.texts(css("[aria-label='{list}'] option"))
}

test "a moved order has its new times and dry days, and the same water, even after a reload" {
  tab = open_placed(usual)
  move_to(tab, "Tue, Mar 9", "8:00 AM")
  expect request(tab) == "Tue, Mar 9 at 8:00 AM, 10 cfs, 25 hours"
  expect tab.texts(css(".stub dd")) == [
    "Sun, Mar 7 at 6:00 AM", "Tue, Mar 9 at 2:00 PM", "Wed, Mar 10 at 3:00 PM",
    "20.67 acre-feet", "39.33 acre-feet", "1",
  ]

  moved = paper(tab)
  tab.reload()
  expect paper(tab) == moved and (tab.value("Start day"), tab.value("Start hour")) == ("8", "8")
}

test "the headline, the slip, the chart, the copy and the calendar file have the new start" {
  tab = open_placed(usual)
  move_to(tab, "Tue, Mar 9", "8:00 AM")
  tab.reload()
  expect tab.texts(css("h2")) == ["Water is due Tue, Mar 9 at 2:00 PM"]
  expect on_slip(tab, "Moved from") == "Sun, Mar 7 at 6:00 AM" and not tab.is_visible("Order by")

  // The chart begins on February 22.
  expect tab.attribute(css("rect.dry"), "x") == "14" and tab.count(css("rect.dry")) == 1
  expect tab.attribute(css(".run"), "x")?.starts_with("15.583") == true

  tab.click("Copy")
  expect tab.copied() == """
    Canal water order
    Example · 40-acre field
    Start: Tue, Mar 9 at 8:00 AM
    Flow: 10 cfs
    Duration: 25 hours
    Moved from: Sun, Mar 7 at 6:00 AM
    Reaches the field: Tue, Mar 9 at 2:00 PM
    Ends at the field: Wed, Mar 10 at 3:00 PM
    Water used: 20.67 acre-feet
    Allotment after: 39.33 acre-feet
    Dry days: 1
    """

  tab.click("Calendar")
  expect tab.downloads()[0].text().lines().filter(line => line.starts_with("DTSTART"))
    == ["DTSTART:20270309T140000Z"]
}

test "any start hour of 31 days can be chosen, and moving back gives the slip that was placed" {
  tab = open_placed(usual)
  (first, saved) = (paper(tab), tab.stored(:local, "answers"))
  (days, hours) = (options(tab, "Start day"), options(tab, "Start hour"))
  expect (days.size, days[0], days[30]) == (31, "Mon, Mar 1", "Wed, Mar 31")
  expect (hours.size, hours[0], hours[12]) == (13, "6:00 AM", "6:00 PM")
  tab.type("Start day", "Tue, Mar 2")
  tab.type("Start hour", "7:00 AM")
  expect paper(tab) == first and tab.stored(:local, "answers") == saved

  move_to(tab, "Tue, Mar 2", "6:00 AM")
  expect on_slip(tab, "Start") == "Tue, Mar 2 at 6:00 AM" and on_slip(tab, "Dry days") == "0"
  move_to(tab, "Wed, Mar 31", "6:00 PM")
  expect on_slip(tab, "Dry days") == "At least 25"
  expect on_slip(tab, "Moved from") == "Sun, Mar 7 at 6:00 AM"
  move_to(tab, "Sun, Mar 7", "6:00 AM")
  expect paper(tab) == first and on_slip(tab, "Order by") == "Fri, Mar 5 at 6:00 AM"
  expect tab.stored(:local, "answers") == saved
}

test "an order can be moved into the past, and its hours then count from there" {
  tab = come_back(open_placed(usual), 24h * 7 + 5h)
  expect tab.is_visible("Did the water run?") and tab.is_visible("Yes, the water ran")
  expect options(tab, "Start day")[0] == "Mon, Mar 1"
  move_to(tab, "Mon, Mar 8", "6:00 AM")
  expect tab.is_visible("Water runs until Tue, Mar 9 at 1:00 PM")
  expect not tab.is_visible("Yes, the water ran")
  tab.type("Hours that ran", "3")
  tab.click("Record these hours")
  expect tab.texts(role(:alert))
    == ["A run of 3 hours wouldn't be over until Mon, Mar 8 at 3:00 PM."]

  // That's no longer true of another start.
  for hour in ["7:00 AM", "6:00 AM"] { move_to(tab, "Mon, Mar 8", hour) }
  expect tab.count(role(:alert)) == 0
  tab.type("Hours that ran", "2")
  tab.click("Record these hours")
  expect saved_farm(tab).shared.allotment == 58.34
}

test "a crop that's already short has fewer dry days from a sooner start, and more from a later" {
  tab = open_placed(parched)
  expect request(tab) == "Wed, Mar 3 at 9:00 AM, 15 cfs, 24 hours"
    and on_slip(tab, "Dry days") == "2"
  for (day, dry_days) in [("Tue, Mar 2", 1), ("Sat, Mar 6", 5)] {
    move_to(tab, day, "6:00 AM")
    expect on_slip(tab, "Dry days") == "{dry_days}" and tab.count(css("rect.dry")) == dry_days
  }
}

test "a move goes by the answers that the order was placed with, and the farm list follows" {
  tab = open_placed(usual, others: ["North"])
  show_field(tab, "North")
  click_all(tab, ["Rain", "Add a rain"])
  tab.type("Day of rain 2", "2027-03-01")
  tab.type("Inches of rain 2", "1")
  expect saved_farm(tab).shared.sky.rain.sum(rain => rain.inches?.units else 0) == 160
  show_field(tab, "Example")
  move_to(tab, "Fri, Mar 12", "6:00 AM")
  expect on_slip(tab, "Dry days") == "4"
  tab.click("Farm list")
  expect tab.is_visible("Placed for Fri, Mar 12 at 6:00 AM, 10 cfs for 25 hours")
  expect tab.texts(css(".stats dd:not(.muted)")) == ["60.00", "20.67", "39.33"]
}

test "other fields plan around the start that an order has now" {
  tab = open_placed(usual, others: ["North"])
  show_field(tab, "North")
  expect on_slip(tab, "Start") == "Sat, Mar 6 at 3:00 PM"
  show_field(tab, "Example")
  move_to(tab, "Tue, Mar 9", "8:00 AM")
  show_field(tab, "North")
  expect request(tab) == "Sun, Mar 7 at 6:00 AM, 10 cfs, 25 hours"
  tab.type("Start day", "Tue, Mar 9")
  expect on_slip(tab, "Start") == "Wed, Mar 10 at 9:00 AM"

  // Once North has Example's first start, Example can't go back to it.
  click_all(tab, ["Go back to the suggested order", "I've placed this order"])
  show_field(tab, "Example")
  move_to(tab, "Sun, Mar 7", "6:00 AM")
  expect tab.has_text(role(:alert), "It would run into North's order.")
  expect on_slip(tab, "Start") == "Tue, Mar 9 at 8:00 AM"
}

test "an order with no forecast has dry days that aren't known, until it's moved back" {
  // It's placed a day after its slip was written, on other answers.
  tab = come_back(open_with(parched), 24h)
  click_all(tab, ["Field", "Level basins", "Order", "Did you place an earlier slip?"])
  tab.click("Wed, Mar 3 at 9:00 AM, 15 cfs for 24 hours")
  first = tab.texts(css(".slip"))
  expect on_slip(tab, "Dry days") == "2" and options(tab, "Start day")[0] == "Mon, Mar 1"
  move_to(tab, "Thu, Mar 4", "6:00 AM")
  expect on_slip(tab, "Dry days") == "Not known" and tab.count(css(".chart")) == 0
  move_to(tab, "Wed, Mar 3", "9:00 AM")
  expect tab.texts(css(".slip")) == first
}

test "an hour that the clocks skip isn't offered, and a run across it lasts true hours" {
  tab = open_placed(
    amended(usual, it => {
      it.terms.first_start = 1
      it.terms.last_start = 3
    }),
    zone: "America/Los_Angeles",
  )
  expect on_slip(tab, "Duration") == "15 hours"
  tab.type("Start hour", "2:00 AM")
  tab.type("Start day", "Sun, Mar 14")
  expect options(tab, "Start hour") == ["1:00 AM", "3:00 AM"] and tab.value("Start hour") == "3"
  move_to(tab, "Sun, Mar 14", "1:00 AM")
  expect on_slip(tab, "Ends at the field") == "Sun, Mar 14 at 11:00 PM"
  run = saved_farm(tab).placed_orders[1].run
  expect run.until - run.from == 16
}

test "the longest run on the largest terms can be moved to the last start, and recorded" {
  var tab = open_placed(amended(largest, it => {
    it.terms.first_start = 0
    it.terms.last_start = 23
  }))

  move_to(tab, "Wed, Mar 31", "11:00 PM")
  expect on_slip(tab, "Ends at the field") == "Tue, Apr 20 at 11:00 PM"
  tab = come_back(tab, 24h * 51)
  tab.click("Yes, the water ran")
  expect saved_farm(tab).shared.allotment == 90_082.64
}

test "on a phone, the form and the slip's start are on the first screen, and it isn't printed" {
  tab = open_placed(usual)
  tab.resize(360, 740)
  move_to(tab, "Wed, Mar 31", "10:00 AM")
  expect not tab.overflows_horizontally(css("html"))
  expect tab.bounding_box(css(".request")).y < 600.0
  for control in ["Start day", "Start hour", "Move the order"] {
    expect tab.bounding_box(control).height >= 44.0
  }

  tab.set_printing(true)
  expect tab.is_visible("Moved from") and not tab.is_visible("Move the order")
}
