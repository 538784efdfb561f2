import ./samples { today, usual }

test "rain that's dated tomorrow doesn't put off the shortage" {
  var given = usual
  given.rain.push(Rain { id: 2, date: today.plus_days(1), inches: 2 })
  expect given.job(today, 0)?.short_day() == 7
}
