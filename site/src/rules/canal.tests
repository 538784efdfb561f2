import ./samples { district }

fn with_allotment(allotment: AcreFeet) -> District { District { ..district(), allotment } }

test "an order is cut to the whole hours that the allotment pays for" {
  // Ten acre-feet last 12.1 hours at 10 cfs.
  order = with_allotment(10).order(6, 10, 20) else panic("no order")
  expect order.hours == 12
  expect order.volume() == 9.92 and order.allotment_left() == 0.08
}

test "an order is cut to the district's longest run" {
  expect district().order(6, 5, 100)?.hours == 48
}

test "there's no order unless the allotment covers a whole hour" {
  expect with_allotment(0.41).order(6, 5, 20) is none
  expect with_allotment(0.42).order(6, 5, 20)?.hours == 1
}

test "a run starts only within the district's hours" {
  expect [0, 6, 13, 18, 19].map(hour => district().next_start(hour, Clocks {}))
    == [6, 6, 13, 18, 30]
}

test "when that morning is too soon for the district, the run starts as soon as it can" {
  expect district().start_by(66, 58, Clocks {}) == 58
  expect district().start_by(-6, 68, Clocks {}) == 78
}

test "the suggested start is the last day's first that's in time, whichever hour is skipped" {
  for (first_start, last_start) in [(0, 0), (0, 2), (2, 2), (2, 3), (23, 23), (0, 23)] {
    terms = District { ..district(), first_start, last_start }
    for skipped in [24, 26, 47, 48, 50] {
      clocks = Clocks { changed_at: skipped + 1, shift: 1 }
      allowed = List
        .filled_by(120, hour => hour)
        .filter(hour => first_start <= hour % 24 <= last_start and hour != skipped)
      for soonest in 22..52 {
        starts = allowed.filter(hour => hour >= soonest)
        for latest in 20..76 {
          day = starts.last_where(hour => hour <= latest).map(hour => hour / 24) else 0
          expect terms.start_by(latest, soonest, clocks)
            == starts.first_where(hour => hour / 24 >= day)
        }
      }
    }
  }
}

test "a saved order that's over its allotment can't be loaded" {
  saved = json.encode(with_allotment(10).order(6, 10, 12) else panic("no order"))
  expect json.try_decode<Order>(saved) is not none
  expect json.try_decode<Order>(saved.replace(`"hours":12`, `"hours":13`)) is none
}
