import ./answers { Squeeze }
import ./canal { Hour, RunHours }
import ./samples { amended, july, rain_on, slip_of, today, usual }

fn farm_with(slip: Slip) -> Farm {
  var farm = Farm(usual)
  expect farm.place(1, slip) is none
  farm
}

test "a delivery comes off the allotment once, and leaves what the slip said" {
  var farm = farm_with(slip_of(25))
  expect farm.shared.allotment == 60
  farm.record_delivery(1, Delivery { slip: slip_of(25), hours: 25, ended_on: today }, today)
  farm.record_delivery(1, Delivery { slip: slip_of(25), hours: 25, ended_on: today }, today)
  expect farm.shared.allotment == 39.33 and slip_of(25).order.allotment_left() == 39.33
}

test "one order's hours aren't charged to another" {
  var farm = farm_with(slip_of(20))
  farm.record_delivery(1, Delivery { slip: slip_of(25), hours: 10, ended_on: today }, today)
  expect farm == farm_with(slip_of(20))
}

test "an order isn't kept over another, or once the terms have changed" {
  var farm = farm_with(slip_of(25))
  farm.place(1, slip_of(3))
  expect farm.placed_orders[1].slip == slip_of(25)

  farm = Farm(Answers { ..usual, allotment: 5 })
  farm.place(1, slip_of(25))
  expect farm.placed_orders.is_empty()
}

fn two_fields(second: Answers = usual) -> Farm {
  var farm = Farm(usual)
  farm.answer(farm.add_field() else panic("no room"), second)
  farm
}

test "a farm has up to 12 fields, whose numbers aren't used again" {
  var farm = Farm(amended(usual, it => it.own.name = " "))
  expect farm.name(1) == "" and not farm.remove_field(1)
  for number in 2..=12 { expect farm.add_field() == number }
  expect farm.add_field() is none and farm.name(1) == "Field 1"
  expect farm.remove_field(12) and farm.remove_field(1) and farm.add_field() == 13
  expect farm.numbers() == [2, 3, 4, 5, 6, 7, 8, 9, 10, 11, 13]
}

test "a run may start as another ends, and not an hour sooner, whichever day it was written on" {
  var farm = two_fields()
  farm.place(1, slip_of(4, start: 58))
  for (day, start, hours, fits) in [
    (15, 54, 4, true), (15, 54, 5, false), (15, 54, 12, false), (15, 61, 1, false),
    (15, 62, 1, true), (16, 37, 1, false), (16, 38, 1, true), (14, 82, 1, false),
  ] {
    slip = Slip { ..slip_of(RunHours(hours), start: Hour(start)), day: july(day) }
    expect farm.refusal(2, slip, Clocks {}) == if fits { none } else { some(:ditch_taken([1])) }
  }
}

test "an order is only kept if what's free covers it" {
  var farm = two_fields()
  farm.place(1, slip_of(48))
  expect (farm.held(), farm.free()) == (39.67, 20.33)
  expect farm.place(2, slip_of(25, start: 102)) == :too_little_free
  expect farm.place(2, slip_of(24, start: 102)) is none and farm.placed_orders[2].free_after == 0.49
}

test "a placed order locks the terms and its own field, and the allotment has to cover it" {
  var farm = two_fields()
  farm.place(1, slip_of(25))
  expect not farm.answer(1, amended(usual, it => it.own.acres = 2)) and not farm.remove_field(1)
  expect not farm.answer(2, amended(usual, it => it.terms.travel = 7))
  expect not farm.answer(2, Answers { ..usual, allotment: 20.66 })
  expect not farm.answer(2, Answers { ..usual, allotment: none })
  expect farm.answer(2, amended(usual, it => {
    it.allotment = 20.67
    it.own.acres = 2
  })) and farm.free() == 0
}

test "a slip outlasts another field's delivery, but not its own" {
  var farm = two_fields()
  farm.place(1, slip_of(25))
  farm.record_delivery(1, Delivery { slip: slip_of(25), hours: 10, ended_on: july(17) }, july(17))
  expect farm.place(1, slip_of(25)) == :terms_changed
  expect farm.place(2, slip_of(25)) is none and farm.placed_orders[2].free_after == 31.06
}

test "among several fields, a delivery erases just the rain that's over 60 days old" {
  rain = [61, 60, 8, 6, 0].map(ago => rain_on(july(20).plus_days(-ago), 1, id: ago))
  squeeze = Squeeze { date: july(12), soil: :loam, feel: :wet }
  var farm = two_fields(
    second: each(
      amended(usual, it => {
        it.sky.rain = rain
        it.own.watered_on.value.counted = july(11)
      }),
      amended(usual, it => {
        it.sky.rain = rain
        it.own.squeeze = squeeze
      }),
      amended(usual, it => {
        it.sky.rain = rain
        it.own.soak = :forgotten
      }),
    )
  )

  farm.place(1, slip_of(25))
  farm.record_delivery(1, Delivery { slip: slip_of(25), hours: 25, ended_on: july(18) }, july(20))
  expect farm.shared.sky.rain == rain[1..]
  expect farm.answers(1).sky.rain_checked_on is none
    and farm.answers(2).sky.rain_checked_on == today
}

test "with one field, it erases just the rain from before the day that the run ended" {
  rain = [17, 18, 19].map(day => rain_on(july(day), 1, id: day))
  var farm = Farm(amended(usual, it => it.sky.rain = rain))
  farm.place(1, slip_of(25))
  farm.record_delivery(1, Delivery { slip: slip_of(25), hours: 25, ended_on: july(18) }, july(20))
  expect farm.shared.sky.rain == rain[1..]
}

test "a chosen flow is dropped by a shared answer, and not by another field's own" {
  var farm = two_fields()
  farm.wish(2, Wishes { flow: 5 })
  farm.answer(1, amended(usual, it => {
    it.own.acres = 2
    it.sky.rain_checked_on = july(16)
  }))

  farm.place(1, slip_of(25))
  farm.drop_order(1, slip_of(25))
  expect farm.answers(2).own.wishes.flow == 5
  farm.answer(1, amended(usual, it => it.sky.coming_weather = :hot))
  expect farm.answers(2).own.wishes.flow is none
}

test "an order moves to the district's hours, from its slip's day to 30 days after that" {
  var farm = farm_with(slip_of(25))
  placed = copy farm
  for start in [5, 19, 30 * 24 + 19, 31 * 24 + 6] {
    expect farm.move_order(1, slip_of(25), start) == :start_not_allowed and farm == placed
  }

  for start in [6, 55, 30 * 24 + 18] {
    expect farm.move_order(1, slip_of(25), start) is none and farm.held() == 20.67
    expect farm.placed_orders[1].order() == slip_of(25, start: start).order
  }

  expect farm.move_order(1, slip_of(25), 54) is none and farm == placed
}

test "a move keeps clear of other fields' runs, and frees the hours that it had" {
  var farm = two_fields()
  farm.place(1, slip_of(4, start: 58))
  yesterday = Slip { ..slip_of(4, start: 30), day: july(14) }
  farm.place(2, yesterday)
  for (start, fits) in [(78, true), (79, false), (85, false), (86, true)] {
    expect farm.move_order(2, yesterday, start) == if fits { none } else { some(:ditch_taken([1])) }
  }

  expect farm.move_order(1, slip_of(4, start: 58), 6) is none
  expect farm.move_order(2, yesterday, 30) == :ditch_taken([1])
    and farm.placed_orders[2].moved_to == 86
}

test "a moved run has the ditch for true hours, and can't start in one that's skipped" {
  (shift, until) = each((1, 59), (-1, 57))
  clocks = Clocks { changed_at: 56, shift }
  var farm = Farm(usual)
  farm.place(1, slip_of(4, start: 6), clocks: clocks)
  expect (farm.move_order(1, slip_of(4, start: 6), 55, clocks: clocks) is none) == (shift == -1)
  farm.move_order(1, slip_of(4, start: 6), 54, clocks: clocks)
  expect farm.placed_orders[1].run == Run { from: 54, until }.shifted(today.day_number())
}

test "a move of an order that's gone doesn't move another" {
  var farm = each(Farm(usual), farm_with(slip_of(20)))
  before = copy farm
  expect farm.move_order(1, slip_of(25), 78) == :order_gone and farm == before
}

test "a saved move is only read if the terms allow it, and the ditch agrees" {
  midnight = today.day_number() * 24
  saved = json.encode(farm_with(slip_of(25)))
  for (start, from, is_read) in [
    (55, 55, true), (55, 54, false), (53, 53, false), (750, 750, false),
  ] {
    text = saved
      .replace(`"free_after"`, "\"moved_to\":{start},\"free_after\"")
      .replace("\"from\":{midnight + 54}", "\"from\":{midnight + from}")
    expect json.try_decode<Farm>(text)?.placed_orders[1].order().start
      == if is_read { some(start) } else { none }
  }
}

test "a moved order can be dropped by its slip, but not recorded at its old times" {
  var farm = farm_with(slip_of(25))
  farm.move_order(1, slip_of(25), 78)
  expect not farm.record_delivery(
    1,
    Delivery { slip: slip_of(25), moved_to: each(none, some(79)), hours: 25, ended_on: today },
    today,
  )
  farm.drop_order(1, slip_of(25))
  expect farm.placed_orders.is_empty() and farm.shared.allotment == 60
}

test "an order with no forecast gains none by moving to a start that its hours would suit" {
  // Two days from now, 25 hours are more than it takes, and in six they're just right.
  var farm = farm_with(slip_of(25))
  expect slip_of(25, start: 150).forecast(usual, Clocks {}) is not none
  farm.move_order(1, slip_of(25), 150)
  expect farm.placed_orders[1].forecast(Clocks {}) is none
    and farm.placed_orders[1].dry_days(Clocks {}) is none
}
