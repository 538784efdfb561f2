import ./samples { rain_on, today, usual }

test "rain that's dated tomorrow doesn't put off the shortage" {
  var given = usual
  given.sky.rain.push(rain_on(today.plus_days(1), 2, id: 2))
  expect given.job(today, 0)?.short_day() == 7
}
