import test_tabs { BrowserTab, css, open_tab, wait }
import ./helpers {
  click_all, come_back, farm_of, february, largest, on_slip, open_farm, open_placed, open_with,
  parched, show_field, usual,
}
import ./rules/answers { Answers }
import ./rules/canal { AcreFeet }
import ./rules/farm { Farm }
import ./rules/samples { amended, rain_on }
import ./rules/slip { Slip }

with test_tabs

// The allotment left, held and free.
fn figures(tab: BrowserTab) -> List<Text> { tab.texts(css(".stats dd:not(.muted)")) }

fn lines(tab: BrowserTab) -> List<Text> {
  tab.texts(css(".farm li :is(button, p)")).chunks(2).map(parts => parts.join(": "))
}

fn warnings(tab: BrowserTab) -> List<Text> { tab.texts(css(".farm .warning")) }

test "one field has no list" {
  tab = open_with(usual)
  tab.visit("/?list=farm")
  expect tab.is_visible(css(".slip")) and not tab.is_visible("Farm list")
}

test "a farm that's barely begun has no allotment, and each field names its open step" {
  tab = open_tab("/")
  click_all(tab, ["Loam", "Add a field", "Farm list"])
  expect tab.is_visible("There's no allotment yet. It's entered on the Canal step.")
  expect lines(tab) == [
    "Field 1: No slip until the Crop step is done",
    "Field 2: No slip until the Soil step is done",
  ]
}

test "slips that overlap hold nothing, and are warned of" {
  var farm = farm_of(usual, ["North"])
  is_later = each(false, true)
  if is_later {
    farm.answer(2, amended(farm.answers(2), it => it.own.watered_on.value.counted = february(28)))
  }

  tab = open_farm(farm)
  tab.click("Farm list")
  expect figures(tab) == ["60.00", "0.00", "60.00"]
  expect lines(tab) == [
    "Example: Order by Fri, Mar 5 at 6:00 AM, with 0 dry days",
    "North: Order by {if is_later { "Tue, Mar 9" } else { "Fri, Mar 5" }} at 6:00 AM, with 0 dry days",
  ]

  overlaps: List<Text> = [
    "The slips for Example and North overlap on the ditch. A slip holds nothing until it's placed, so place one before you order the next.",
    "It overlaps North.",
    "It overlaps Example.",
  ]
  expect warnings(tab) == if is_later { [] } else { overlaps }
}

test "slips that only touch don't overlap, and are warned of just if they need more than is free" {
  // Example's takes 20.67 acre-feet, and North's takes 22.32 from the hour that it ends.
  (allotment, is_short): (AcreFeet, Bool) = each((42.99, false), (42.98, true))
  tab = open_farm(farm_of(Answers { ..usual, allotment }, ["North"]))
  show_field(tab, "North")
  tab.type("Start day", "Mon, Mar 8")
  tab.type("Start hour", "7:00 AM")
  tab.click("Farm list")
  shortage: List<Text> = ["Together the slips need 42.99 acre-feet, and only 42.98 are free."]
  expect warnings(tab) == if is_short { shortage } else { [] }
}

test "slips come first, by soonest deadline, and every other field says why it has none" {
  var farm = farm_of(usual, ["Late", "Easy", "Usual", "Parched"])
  farm.answer(2, amended(farm.answers(2), it => it.own.watered_on.value.counted = february(28)))
  farm.answer(3, amended(farm.answers(3), it => {
    it.own.stage = :late
    it.own.soil = :clay
    it.own.crop = :grain
  }))

  farm.answer(5, amended(parched, it => {
    it.own.name = "Parched"
    it.own.acres = 400
  }))

  _ = farm.add_field()
  tab = open_farm(farm)
  click_all(tab, ["I've placed this order", "Farm list"])
  expect lines(tab) == [
    "Parched: Order by Mon, Mar 1 at 9:00 AM, with at least 4 dry days",
    "Usual: Order by Thu, Mar 4 at 3:00 PM, with 0 dry days",
    "Late: Order by Tue, Mar 9 at 6:00 AM, with 0 dry days",
    "Field 6: No slip until the Soil step is done",
    "Example: Placed for Sun, Mar 7 at 6:00 AM, 10 cfs for 25 hours",
    "Easy: No need to order yet",
  ]

  click_all(tab, ["Usual", "Canal"])
  tab.type("Allotment left", "21")
  tab.click("Farm list")
  expect lines(tab).has("Usual: 23 dry days in the next 30")
  expect tab.has_text(
    css(".farm"),
    "Example's order holds 20.67 acre-feet, which leaves 0.33 free.",
  )
}

test "each order holds its water until it's recorded" {
  var tab = open_placed(usual, others: ["North"])
  show_field(tab, "North")
  tab.click("I've placed this order")
  expect tab.is_disabled("Remove this field")
  tab.click("Farm list")
  expect figures(tab) == ["60.00", "39.27", "20.73"] and warnings(tab).is_empty()
  tab.click("Example")
  expect tab.is_disabled("Remove this field")

  tab = come_back(tab, 24h * 6 + 13h + 30m)
  tab.type("Hours that ran", "10")
  click_all(tab, ["Record these hours", "Farm list"])
  expect figures(tab) == ["51.73", "18.60", "33.13"]
  click_all(tab, ["North", "Yes, the water ran", "Farm list"])
  expect figures(tab) == ["33.13", "0.00", "33.13"]
}

test "time on the list doesn't count as showing a slip" {
  tab = open_farm(farm_of(parched, ["North"]))
  tab.click("Farm list")
  shown = tab.stored(:local, "slips")
  wait(2h)
  expect tab.stored(:local, "slips") == shown
}

test "the list is one press from any step, and fits a phone with 12 long names" {
  set_time_limit(120s)
  long = List.filled_by(11, number => "{"W".repeat(58)}{number}")
  tab = open_farm(farm_of(Answers { ..usual, allotment: 100_000 }, long.map(name => name[..])))
  tab.resize(360, 740)
  show_field(tab, long[0])
  tab.click("I've placed this order")
  show_field(tab, long[1])
  for step in ["Order", "Canal"] {
    tab.click(step)
    expect not tab.overflows_horizontally(css("html")) and tab.bounding_box("Farm list").y < 200.0
    tab.click("Farm list")
    expect not tab.overflows_horizontally(css("html")) and lines(tab).size == 12
    tab.click("Back to {long[1]}")
  }
}

// Nothing fills so large a field, so each needs the ditch for ten days, which no gap here has.
fn largest_farm(placed: Int) -> Farm {
  answers = amended(largest, it => {
    it.own.watered_on.value.counted = helpers.today.plus_days(-60)
    it.own.squeeze_skipped_on = helpers.today
    it.sky.rain = List.filled_by(20, id => rain_on(february(id + 1), 0.1, id: id))
    it.terms.flows = [0.01, 1, 2, 3, 4, 5, 6, 8, 10, 12, 15, 50]
    it.terms.notice = 0
    it.terms.first_start = 0
    it.terms.last_start = 23
  })

  var farm = farm_of(answers, [""; 11])
  for number in 1..=placed {
    order = answers.district()?.order(number * 186, 1, 1) else panic("no order")
    farm.place(number, Slip { day: helpers.today, order, dry_days: 0 })
  }

  farm
}

test "the largest farm is listed, even if every start has to be tried for most of its fields" {
  set_time_limit(120s)
  (placed, line) = each(
    (0, "Field 12: Order by Mon, Mar 1 at 9:00 AM, with at least 21 dry days"),
    (4, "Field 12: 30 dry days in the next 30"),
  )
  tab = open_farm(largest_farm(placed))
  tab.click("Farm list")
  expect lines(tab).has(line)
}

test "the list and a slip follow another tab, even as it removes a field that they name" {
  tab = open_placed(usual, others: ["North"])
  show_field(tab, "North")
  listing = open_tab("/?list=farm")
  other = open_tab("/")
  click_all(other, ["Add a field", "Farm list", "Example", "Drop this order", "Drop it"])
  click_all(other, ["Remove this field", "Remove"])
  wait(1s)
  expect on_slip(tab, "Start") == "Sun, Mar 7 at 6:00 AM"
    and figures(listing) == ["60.00", "0.00", "60.00"]
  expect lines(listing).map(line => line[..5]) == ["North", "Field"]
}

test "clicking and typing at random on a farm breaks nothing" {
  set_time_limit(120s)
  tab = open_placed(parched, others: ["North", ""])
  tab.visit(each("/?field=2", "/?field=3&step=canal", "/?list=farm"))
  expect tab.run_random_steps(60) succeeds
}
