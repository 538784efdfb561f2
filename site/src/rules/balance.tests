const zone = RootZone { capacity: 4000, stress_line: 2000 }

test "a storm fills the soil, and the rest of it is gone for good" {
  days = zone.run(3000, [Forcing { rain: 5000, demand: 300 }, Forcing { demand: 300 }])
  expect days.map(day => (day.spilled, day.evening)) == [(4000, 3700), (0, 3400)]
}

test "a crop that's short of water uses less" {
  expect zone.run_day(2000, Forcing { demand: 300 }).used == 300
  expect zone.run_day(1000, Forcing { demand: 300 }).used == 150
  expect zone.run_day(0, Forcing { demand: 300 }).used == 0
}

test "a day is dry only if it ends below the line" {
  expect not zone.is_dry(zone.run_day(2300, Forcing { demand: 300 }))
  expect zone.is_dry(zone.run_day(2299, Forcing { demand: 300 }))
}
