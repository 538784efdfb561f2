import test_tabs { css, wait }
import time { Date }
import ../helpers { click_all, night_starts, on_slip, open_with, parched, usual }
import ../rules/answers { Start, Wishes }
import ../rules/canal { ClockHour }
import ../rules/samples { amended }

with test_tabs

test "each flow is compared, and choosing one rewrites the slip" {
  tab = open_with(usual)
  expect tab.texts(css(".choice small")) == [
    "48 hours and 19.84 acre-feet. Fills to 95%.",
    "25 hours and 20.67 acre-feet. Fills to 100%.",
    "17 hours and 21.08 acre-feet. Fills to 100%.",
  ]
  expect tab.is_checked("10 cfs, best fit")
  tab.click("5 cfs")
  tab.reload()
  expect tab.texts(css(".request dd")) == ["Sun, Mar 7 at 6:00 AM", "5 cfs", "48 hours"]
  expect tab.has_text(css(".afterward"), "longest run only gets the root zone 95% full.")
}

test "on a wide screen, the start is under the slip and the flows are under the chart" {
  tab = open_with(usual)
  tab.resize(1280, 800)
  expect tab.bounding_box("Start day").x == tab.bounding_box(css(".slip")).x
  expect tab.bounding_box(css(".choices")).x == tab.bounding_box(css(".chart")).x
}

test "a later start costs dry days, which aren't blamed on the canal" {
  tab = open_with(usual)
  tab.type("Start day", "Wed, Mar 10")
  tab.type("Start hour", "8:00 AM")
  expect on_slip(tab, "Start") == "Wed, Mar 10 at 8:00 AM" and on_slip(tab, "Dry days") == "2"
  expect tab.has_text(css(".verdict"), "With the start that you chose")
  tab.click("Go back to the suggested order")
  expect on_slip(tab, "Start") == "Sun, Mar 7 at 6:00 AM"
}

test "a chosen start is dropped when an answer changes" {
  tab = open_with(usual)
  tab.type("Start day", "Wed, Mar 10")
  click_all(tab, ["Field", "Level basins", "Order"])
  expect on_slip(tab, "Start") == "Sun, Mar 7 at 6:00 AM"
}

test "a chosen start moves on once it's too late to give notice" {
  tab = open_with(usual)
  tab.type("Start day", "Wed, Mar 3")
  expect on_slip(tab, "Start") == "Wed, Mar 3 at 9:00 AM"
  wait(2m)
  expect on_slip(tab, "Start") == "Wed, Mar 3 at 10:00 AM" and tab.value("Start hour") == "10"
}

test "a trickle that can't keep up with the crop has dry days too" {
  tab = open_with(amended(usual, it => it.terms.flows = [0.1]))
  expect tab.has_text(
    css(".verdict"),
    "too little to keep up. There will be 2 dry days while it runs.",
  )
}

test "a flow that ends the shortage is suggested over one that stops sooner and doesn't" {
  // An hour of 15 cfs leaves the crop short from Wednesday on. The trickle ends that on Friday.
  tab = open_with(amended(parched, it => {
    it.own.acres = 6
    it.allotment = 2.4
    it.terms.flows = [0.5, 15]
  }))

  expect tab.texts(css(".choice small")) == [
    "48 hours and 1.99 acre-feet. Fills to 57%, with 4 dry days.",
    "1 hour and 1.24 acre-feet. Fills to 52%, with at least 3 dry days.",
  ]
  expect on_slip(tab, "Flow") == "0.5 cfs"
}

test "if no flow ends the shortage, one isn't suggested just because its count stops sooner" {
  tab = open_with(amended(parched, it => {
    it.own.acres = 10
    it.allotment = 2.4
    it.terms.flows = [1, 15]
  }))

  expect tab.texts(css(".choice small")) == [
    "29 hours and 2.40 acre-feet. Fills to 52%, with at least 4 dry days.",
    "1 hour and 1.24 acre-feet. Fills to 43%, with at least 3 dry days.",
  ]
  expect on_slip(tab, "Flow") == "1 cfs"
}

test "a start that the clocks skip is neither suggested nor offered" {
  tab = open_with(night_starts, zone: "America/Los_Angeles")
  expect tab.has_text(css(".verdict"), "runs short on Mon, Mar 15.")
  expect on_slip(tab, "Start") == "Sat, Mar 13 at 2:00 AM"
  days = tab.texts(css("[aria-label='Start day'] option"))
  expect days.has("Sat, Mar 13") and not days.has("Sun, Mar 14") and days.has("Mon, Mar 15")
}

test "the other hours of that night can be chosen, and the start stays on the day that's chosen" {
  (first_start, last_start, hours, start): (ClockHour, ClockHour, List<Text>, Text) = each(
    (1, 2, ["1:00 AM"], "1:00 AM"),
    (2, 3, ["3:00 AM"], "3:00 AM"),
    (1, 3, ["1:00 AM", "3:00 AM"], "3:00 AM"),
  )

  tab = open_with(
    amended(night_starts, it => {
      it.terms.first_start = first_start
      it.terms.last_start = last_start
    }),
    zone: "America/Los_Angeles",
  )
  tab.type("Start day", "Sat, Mar 13")
  tab.type("Start hour", "2:00 AM")
  tab.type("Start day", "Sun, Mar 14")
  expect on_slip(tab, "Start") == "Sun, Mar 14 at {start}"
  expect tab.texts(css("[aria-label='Start hour'] option")) == hours
}

test "a skipped start that was chosen on an earlier visit moves to the next that's allowed" {
  start = Start { date: Date { year: 2027, month: 3, day: 14 }, hour: 2 }
  tab = open_with(
    amended(night_starts, it => it.own.wishes = Wishes { start }),
    zone: "America/Los_Angeles",
  )
  expect on_slip(tab, "Start") == "Mon, Mar 15 at 2:00 AM"
}

test "every start that can be chosen is at the district's hour, wherever the clocks skip it" {
  (zone, hour, time, skipped): (Text, ClockHour, Text, Text) = each(
    ("America/Havana", 0, "12:00 AM", "Sun, Mar 14"),
    ("Europe/London", 1, "1:00 AM", "Sun, Mar 28"),
    ("America/Nuuk", 23, "11:00 PM", "Sat, Mar 27"),
  )

  tab = open_with(
    amended(usual, it => {
      it.terms.first_start = hour
      it.terms.last_start = hour
    }),
    zone: zone,
  )
  days = tab.texts(css("[aria-label='Start day'] option"))
  expect days.size >= 27 and not days.has(skipped)
  for day in days {
    tab.type("Start day", day)
    expect on_slip(tab, "Start") == "{day} at {time}"
  }
}
