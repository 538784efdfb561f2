import ./example { example }

const today = Date { year: 2027, month: 7, day: 15 }
const usual = example(today)

// An hour of 10 cfs is 0.826 acre-feet.
fn order_of(hours: RunHours) -> Placed {
  order = usual.district()?.order(54, 10, hours) else panic("no order")
  Placed { day: today, order, dry_days: 0 }
}

test "a delivery comes off the allotment once, and leaves what the slip said" {
  var given = usual
  given.place(order_of(25))
  expect given.allotment == 60
  given.record_delivery(order_of(25), 25, today)
  given.record_delivery(order_of(25), 25, today)
  expect given.allotment == 39.33 and order_of(25).order.allotment_left() == 39.33
}

test "a delivery doesn't bring back an allotment that was lowered under it" {
  (lowered, left): (AcreFeet, AcreFeet) = each((30, 9.33), (5, 0))
  var given = Answers { ..usual, allotment: lowered, placed: order_of(25) }
  given.record_delivery(order_of(25), 25, today)
  expect given.allotment == left
}

test "a tab that's out of date doesn't charge its hours to another order" {
  var given = Answers { ..usual, placed: order_of(20) }
  given.record_delivery(order_of(25), 10, today)
  expect given == Answers { ..usual, placed: order_of(20) }
}

test "an order isn't kept over another, or once the terms have changed" {
  var given = Answers { ..usual, placed: order_of(25) }
  given.place(order_of(3))
  expect given.placed == order_of(25)

  given = Answers { ..usual, allotment: 5 }
  given.place(order_of(25))
  expect given.placed is none
}

test "rain that's dated tomorrow doesn't put off the shortage" {
  var given = usual
  given.rain.push(Rain { id: 2, date: today.plus_days(1), inches: 2 })
  expect given.job(today, 0)?.short_day() == 7
}
