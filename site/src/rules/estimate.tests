import ./samples { soaked }

fn reserves(estimate: Estimate) -> List<Depth> { Case.all.map(case => estimate.reserve(case)) }

test "the doubt grows by the day, until it's worth a squeeze" {
  expect reserves(soaked(0)) == [6480, 7200, 7200]
  expect reserves(soaked(5)) == [4680, 5700, 6000]
  expect not soaked(9).is_too_uncertain()
  expect soaked(10).is_too_uncertain()
}

test "the days ahead have their own weather" {
  hotter = Estimate { ..soaked(5), coming_demand: 400 }
  expect hotter.ahead(:likely, [0, 1000]).map(day => day.evening) == [5300, 5900]
}

test "rain that was guessed at leaves more doubt than rain in a gauge" {
  guessed = Estimate { ..soaked(5), rain: [Rainfall { days_ago: 1, depth: 500 }] }
  expect reserves(guessed) == [4930, 6200, 6750]
  expect reserves(Estimate { ..guessed, is_rain_gauged: true }) == [5130, 6200, 6550]
}

test "a downpour removes the doubt, and counts for no more than the soil held" {
  rain = Rainfall { days_ago: 2, depth: each(9000, 20_000) }
  expect reserves(Estimate { ..soaked(10), rain: [rain] }) == [6480, 6600, 6720]
}

test "today's rain counts, and so do two showers on one day" {
  shower = Rainfall { days_ago: 0, depth: 200 }
  expect Estimate { ..soaked(5), rain: [shower, shower] }.reserve(:likely) == 6100
}

test "an old estimate isn't trusted, even when all three cases agree that the field is dry" {
  expect not soaked(60).is_too_wide() and soaked(60).is_too_uncertain()
}

test "the likely reserve lies between the other two" (
  days_ago: DaysAgo,
  falls: List<(DaysAgo, u8)>,
) {
  rain = falls.map(fall => Rainfall { days_ago: fall.0, depth: Int(fall.1) * 10 })
  found = reserves(Estimate { ..soaked(days_ago), rain })
  expect found[0] <= found[1] <= found[2] <= 7200
}
