import ./canal { RunHours }
import ./example { example }

const today = Date { year: 2027, month: 7, day: 15 }
const usual = example(today)

// An hour of 10 cfs is 0.826 acre-feet.
fn order_of(hours: RunHours) -> Placed {
  order = usual.district()?.order(54, 10, hours) else panic("no order")
  Placed { day: today, order, dry_days: 0 }
}

test "a delivery comes off the allotment once, and leaves what the slip said" {
  var farm = Farm(usual)
  farm.place(1, order_of(25))
  expect farm.shared.allotment == 60
  farm.record_delivery(1, order_of(25), 25, today)
  farm.record_delivery(1, order_of(25), 25, today)
  expect farm.shared.allotment == 39.33 and order_of(25).order.allotment_left() == 39.33
}

test "a delivery doesn't bring back an allotment that was lowered under it" {
  (lowered, left): (AcreFeet, AcreFeet) = each((30, 9.33), (5, 0))
  var farm = Farm(Answers { ..usual, allotment: lowered, placed: order_of(25) })
  farm.record_delivery(1, order_of(25), 25, today)
  expect farm.shared.allotment == left
}

test "a tab that's out of date doesn't charge its hours to another order" {
  var farm = Farm(Answers { ..usual, placed: order_of(20) })
  farm.record_delivery(1, order_of(25), 10, today)
  expect farm == Farm(Answers { ..usual, placed: order_of(20) })
}

test "an order isn't kept over another, or once the terms have changed" {
  var farm = Farm(Answers { ..usual, placed: order_of(25) })
  farm.place(1, order_of(3))
  expect farm.bookings[1].placed == order_of(25)

  farm = Farm(Answers { ..usual, allotment: 5 })
  farm.place(1, order_of(25))
  expect farm.bookings.is_empty()
}

test "any answers that the one-field page saved are read strictly, and saved as a farm" (
  given: Answers,
) {
  expect json.try_decode<Farm>(json.encode(given)) is none
  expect json.decode_strict<Answers>(json.encode(given)) == given
  farm = Farm(Answers { ..given, placed: none })
  expect json.try_decode<Farm>(json.encode(farm))?.answers(1) == Answers { ..given, placed: none }
}
