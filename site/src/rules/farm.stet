// The farm as it's saved: its fields, the answers that they share, and the orders that are placed.
import json { Json }
import time { Date, days_between }
import ./answers { Answers, DryDays, Rain, Slip, Wishes, judge_date }
import ./canal { AcreFeet, ClockHour, District, Hour, Hundredths, Order }
import ./clocks { Clocks }
import ./ditch { Run }
import ./estimate { max_days_known }
import ./field { Field, Shared, Terms }
import ./plan { Job, Plan }
import ./starts { end_of_horizon }

part older_saves/upgrade

pub const first_field = 1
pub const max_fields = 12

// A placed order. Its slip, chart and forecast are drawn from this alone. `given` has the answers
// as they stood, with the name that was on the slip. `slip` keeps the first start, and `moved_to`
// is none while the order is there.
pub data PlacedOrder {
  slip: Slip,
  run: Run,
  given: Answers,
  free_after: AcreFeet,
  moved_to: Hour? = none,
} where moved_to is none or (moved_to is some(start) and is_sound_move(slip, start, run))

// Why a slip can't be placed. `ditch_taken` has the fields whose runs it overlaps.
pub type Refusal =
  | field_removed
  | already_placed
  | terms_changed
  | ditch_taken(fields: List<Int>)
  | too_little_free

// Why a placed order can't be moved.
pub type MoveRefusal = order_gone | start_not_allowed | ditch_taken(fields: List<Int>)

// Both maps are by the field's number. No number is used twice, so that a tab that's out of date
// can't take one field for another.
pub type Farm {
  pub readonly fields: Map<Int, Field>,
  pub readonly shared: Shared,
  pub readonly placed_orders: Map<Int, PlacedOrder>,
  last_number: Int,
}
  claim 1 <= @fields.size <= 12
  claim every number, _ in @fields { number <= @last_number }
  claim every number, _ in @placed_orders { @fields.has(number) }

  // No two placed runs ever share an hour of the ditch.
  // allow(slow-guard): there are at most 12.
  claim every one, a in @placed_orders {
    every other, b in @placed_orders {
      one == other or a.run.until <= b.run.from or b.run.until <= a.run.from
    }
  }

  // Placed orders together never hold more than the allotment left.
  claim @placed_orders.values().sum(volume) <= (@shared.allotment?.units else 0)

  // A placed order stays as it was placed, and the terms are locked, whatever else changes.
  claim every pub method except [drop_order, record_delivery, move_order] {
    every number, placed in old @placed_orders { @placed_orders.get(number) == placed }
  }
  claim every pub method {
    old @placed_orders.is_empty() or @shared.terms == old @shared.terms
  }

pub PlacedOrder is Json { slip as "placed" }
pub Farm is Json { placed_orders as "bookings" }

// In hundredths of an acre-foot.
fn volume(placed: PlacedOrder) -> Int { placed.slip.order.volume().units }

fn PlacedOrder.new(given: Answers, slip: Slip, free: AcreFeet, clocks: Clocks) -> PlacedOrder {
  PlacedOrder {
    slip,
    run: slip.run(clocks),
    given: Answers { ..given, allotment: slip.order.district.allotment },
    free_after: free - slip.order.volume(),
  }
}

// A move is to another of the district's start hours within the horizon, and takes the run with it.
fn is_sound_move(slip: Slip, start: Hour, run: Run) -> Bool {
  terms = slip.order.district
  start != slip.order.start
    and (start < end_of_horizon and terms.first_start <= start % 24 <= terms.last_start)
    and run.from == slip.day.day_number() * 24 + start
}

// The order as it stands.
pub fn PlacedOrder.order(self) -> Order {
  claim result.start == (@moved_to else @slip.order.start)

  // A move never changes an order's flow, its hours or the water that it holds.
  claim result.flow == @slip.order.flow and result.hours == @slip.order.hours
  claim result.district == @slip.order.district and result.volume().units == volume(self)

  @slip.order.moved_to(@moved_to else @slip.order.start)
}

// The forecast for the start that it has now, from the answers that it was placed with. Here and
// below, `clocks` counts from the slip's day.
pub fn PlacedOrder.forecast(self, clocks: Clocks) -> (Job, Plan)? {
  // A move neither gains a forecast nor loses one, and at its first start it has the one it had.
  spec first = @given.forecast(@slip, clocks)
  claim (result is none) == (first is none)
  claim if @moved_to is none { result == first }

  claim if result is some((job, plan)) {
    first is some((first_job, _))
      and job == first_job
      and plan.order == @order()
      and job.is_forecast_for(@order(), plan.days)
      and plan.dry_days() == job.count_dry(plan.days)
  }

  (job, plan) = try @given.forecast(@slip, clocks)
  if @moved_to is none { (job, plan) } else { (job, job.plan_for(@order(), plan.stop)) }
}

// What its slip states. It's none if that isn't known.
pub fn PlacedOrder.dry_days(self, clocks: Clocks) -> DryDays? {
  // An order with a forecast states the dry days of the start that it has now.
  claim if @forecast(clocks) is some((job, plan)) {
    result is some(stated)
      and stated.count == plan.days.count(day => day.evening < job.estimate.zone.stress_line)
  }

  claim if @moved_to is none {
    result == @slip.stated()
  } else if @forecast(clocks) is some((job, plan)) {
    plan.days.last() is some(last)
      and result?.is_at_least == (last.evening < job.estimate.zone.stress_line)
  } else {
    result is none
  }

  if @moved_to is none { return @slip.stated() }
  (job, plan) = try @forecast(clocks)
  Slip(job, plan, @slip.day).stated()
}

// It can always go back to its first start, which an older page may have put at a skipped hour.
fn PlacedOrder.can_start_at(self, start: Hour, clocks: Clocks) -> Bool {
  start == @slip.order.start
    or (start < end_of_horizon and @slip.order.district.allows(start, clocks))
}

// The hours of that day that it can be moved to, if the ditch is clear.
pub fn PlacedOrder.start_hours(self, day: Size, clocks: Clocks) -> List<ClockHour> {
  var hours = List<ClockHour>()
  for hour in 0..24 {
    if @can_start_at(day * 24 + hour, clocks) { hours.push(hour) }
  }

  hours
}

// A farm of one field.
pub fn Farm.new(given: Answers) -> Farm {
  var fields = Map<Int, Field>()
  fields[first_field] = Field(given)
  Farm { fields, shared: Shared(given), placed_orders: Map(), last_number: first_field }
}

// Whether there are no answers to lose.
pub fn Farm.is_blank(self) -> Bool {
  @fields.size == 1 and @placed_orders.is_empty() and @answers(@numbers()[0]) == Answers {}
}

// In the order that the fields were added.
pub fn Farm.numbers(self) -> List<Int> { @fields.keys().sorted() }

pub fn Farm.answers(self, number: Int) -> Answers { @fields[number].answers(@shared) }

// Among several fields, one with no name goes by its number.
pub fn Farm.name(self, number: Int) -> Text {
  name = @fields[number].name.trim()
  if name.is_empty() and @fields.size > 1 { "Field {number}" } else { name }
}

// What a slip is written from.
pub fn Farm.named_answers(self, number: Int) -> Answers {
  Answers { ..@answers(number), name: @name(number) }
}

pub fn Farm.held(self) -> AcreFeet { AcreFeet.units(@placed_orders.values().sum(volume)) }

pub fn Farm.free(self) -> AcreFeet {
  claim result.units + @placed_orders.values().sum(volume) == (@shared.allotment?.units else 0)

  (@shared.allotment else 0) - @held()
}

// The fields whose placed runs overlap this one.
pub fn Farm.in_the_way_of(self, run: Run) -> List<Int> {
  @placed_orders.filter((_, placed) => placed.run.overlaps(run)).keys()
}

// Returns the new field's number, or none if the farm has all that it can.
pub fn Farm.add_field(edit self) -> Int? {
  claim (result is none) == (old @fields.size == 12)
  claim if result is some(number) {
    not old @fields.has(number) and @fields.get(number) == Field {}
  }

  claim every number, field in old @fields { @fields.get(number) == field }

  if @fields.size == max_fields { return none }
  @last_number += 1
  @fields[@last_number] = Field {}
  @last_number
}

pub fn Farm.can_remove(self, number: Int) -> Bool {
  @fields.size > 1 and not @placed_orders.has(number)
}

// Returns whether the field is gone.
pub fn Farm.remove_field(edit self, number: Int) -> ignorable Bool {
  claim @fields.has(number)
    == (old @fields.has(number) and (old @fields.size == 1 or old @placed_orders.has(number)))
  claim every other, field in old @fields { other == number or @fields.get(other) == field }

  if @can_remove(number) { @fields.swap_remove(number) }
  not @fields.has(number)
}

// Whether this can be saved as the allotment.
pub fn Farm.is_covered_by(self, allotment: AcreFeet?) -> Bool {
  @placed_orders.is_empty() or (allotment is some(left) and left >= @held())
}

// Saves a field's answers, and returns false if it may not.
pub fn Farm.answer(edit self, number: Int, changed: Answers) -> ignorable Bool {
  spec keeps_terms = Terms(changed) == old @shared.terms
    and changed.allotment is some(left)
    and left.units >= old @placed_orders.values().sum(volume)
  spec is_open = old @fields.has(number) and not old @placed_orders.has(number)
  claim result == (is_open and (old @placed_orders.is_empty() or keeps_terms))
  claim if result { @shared.allotment == changed.allotment } else { identical(self, old self) }

  if not @fields.has(number) or @placed_orders.has(number) { return false }
  if not @placed_orders.is_empty() and Terms(changed) != @shared.terms { return false }
  if not @is_covered_by(changed.allotment) { return false }
  if changed == @answers(number) { return true }

  // An answer that the fields share drops what was chosen for any of them.
  shared = Shared { ..Shared(changed), rain_checked_on: @shared.rain_checked_on }
  if shared != @shared {
    for _, edit field in @fields { field.wishes = Wishes {} }
  }

  @fields[number].take_in(changed)
  @shared = Shared {
    ..shared,
    rain_checked_on: changed.rain_checked_on else shared.rain_checked_on,
  }

  true
}

pub fn Farm.wish(edit self, number: Int, wishes: Wishes) {
  if edit @fields.get(number) is some(field) { field.wishes = wishes }
}

// How much of the allotment that was last entered isn't this field's to order, since other fields
// hold it or have used it.
pub fn Farm.spoken_for(self, number: Int) -> Hundredths { @fields[number].used_elsewhere + @held() }

// Whether the terms are those that a slip was written on, apart from what other fields have done.
fn Farm.has_terms_of(self, number: Int, slip: Slip) -> Bool {
  spec now = @shared.terms
  spec then = slip.order.district
  claim result
    == (@shared.allotment is some(left)
      and left.units + @fields[number].used_elsewhere.units
        == then.allotment.units + slip.spoken_for.units
      and (now.flows == then.flows and now.notice == then.notice and now.travel == then.travel)
      and now.longest_run == then.longest_run
      and (now.first_start, now.last_start) == (then.first_start, then.last_start))

  terms = @answers(number).district() else return false
  written_on = slip.order.district
  terms == District { ..written_on, allotment: terms.allotment }
    and @free() + @spoken_for(number) == written_on.allotment + slip.spoken_for
}

// It's none if the slip still fits. `clocks` counts from the slip's day.
pub fn Farm.refusal(self, number: Int, slip: Slip, clocks: Clocks) -> Refusal? {
  spec run = slip.run(clocks)
  spec is_clear = every _, other in @placed_orders {
    run.until <= other.run.from or other.run.until <= run.from
  }

  claim (result is none)
    == (@fields.has(number)
      and not @placed_orders.has(number)
      and @has_terms_of(number, slip)
      and is_clear
      and slip.order.volume() <= @free())

  if not @fields.has(number) { return :field_removed }
  if @placed_orders.has(number) { return :already_placed }
  if not @has_terms_of(number, slip) { return :terms_changed }
  in_the_way = @in_the_way_of(slip.run(clocks))
  if not in_the_way.is_empty() { return :ditch_taken(in_the_way) }
  if slip.order.volume() > @free() { :too_little_free } else { none }
}

// Saves a slip as placed, or else says why it can't.
pub fn Farm.place(
  edit self,
  number: Int,
  slip: Slip,
  clocks: Clocks = Clocks {},
) -> ignorable Refusal? {
  claim (result is none) == (old @refusal(number, slip, clocks) is none)
  claim if result is none {
    @placed_orders.get(number) is some(placed)
      and (placed.slip == slip
        and placed.run == slip.run(clocks)
        and placed.free_after == old @free() - slip.order.volume())
      and @shared == old @shared
  } else {
    identical(self, old self)
  }

  if @refusal(number, slip, clocks) is some(refusal) { return refusal }
  @wish(number, Wishes {})
  @placed_orders[number] = PlacedOrder(@named_answers(number), slip, @free(), clocks)
  none
}

// Nothing changes if another tab has placed a different order since.
pub fn Farm.drop_order(edit self, number: Int, slip: Slip) {
  claim every other, placed in old @placed_orders {
    @placed_orders.get(other)
      == if other == number and placed.slip == slip { none } else { some(placed) }
  }

  claim @shared == old @shared

  if @placed_orders.get(number)?.slip == slip { @placed_orders.swap_remove(number) }
}

// Gives a placed order another start, or else says why it can't. `clocks` counts from the order's
// day.
pub fn Farm.move_order(
  edit self,
  number: Int,
  slip: Slip,
  start: Hour,
  clocks: Clocks = Clocks {},
) -> ignorable MoveRefusal? {
  spec midnight = slip.day.day_number() * 24
  spec is_allowed =
    start == slip.order.start or (start < 31 * 24 and slip.order.district.allows(start, clocks))
  spec until = midnight + clocks.wall_hour(clocks.reached_at(start) + slip.order.hours - 1) + 1
  spec is_clear = every other, placed in old @placed_orders {
    other == number or until <= placed.run.from or placed.run.until <= midnight + start
  }

  claim (result is none)
    == (old @placed_orders.get(number)?.slip == slip and is_allowed and is_clear)

  // Just that order's times change, and a move that's refused changes nothing.
  claim if result is none {
    old @placed_orders.get(number) is some(before)
      and @placed_orders.get(number) is some(after)
      and (after.slip == slip
        and after.given == before.given
        and after.free_after == before.free_after)
      and after.order().start == start
      and (after.run.from == midnight + start and after.run.until == until)
  } else {
    identical(self, old self)
  }

  // Back at its first start, it's saved as one that never moved, so it's drawn as it was placed.
  claim if result is none and start == slip.order.start {
    @placed_orders.get(number) is some(back)
      and back.moved_to is none
      and back.run == slip.run(clocks)
  }

  claim every other: Int {
    other == number or @placed_orders.get(other) == old @placed_orders.get(other)
  }

  claim @fields == old @fields and @shared == old @shared and @held() == old @held()

  placed = @placed_orders.get(number) else return :order_gone
  if placed.slip != slip { return :order_gone }
  if not placed.can_start_at(start, clocks) { return :start_not_allowed }
  run = Run(slip.order.moved_to(start), clocks).shifted(slip.day.day_number())
  in_the_way = @in_the_way_of(run).filter(other => other != number)
  if not in_the_way.is_empty() { return :ditch_taken(in_the_way) }
  moved_to = if start == slip.order.start { none } else { some(start) }
  @placed_orders[number] = PlacedOrder { ..copy placed, run, moved_to }
  none
}

// Whether a delivery erases this rain.
fn Farm.is_done_with(self, rain: Rain, ended_on: Date, today: Date) -> Bool {
  date = rain.date else return false
  if @fields.size > 1 { days_between(date, today) > max_days_known } else { date < ended_on }
}

// So many hours of the placed order have run, so they come off the allotment and become the last
// watering. Nothing changes if another tab has recorded, dropped or moved that order, since the
// hours were judged by its times. `clocks` counts from the order's day.
pub fn Farm.record_delivery(
  edit self,
  number: Int,
  slip: Slip,
  hours: Int,
  ended_on: Date,
  today: Date,
  moved_to: Hour? = none,
  clocks: Clocks = Clocks {},
) -> ignorable Bool {
  spec is_taken = old @placed_orders.get(number) is some(placed)
    and (placed.slip == slip and placed.moved_to == moved_to)
    and 1 <= hours <= slip.order.hours
  claim result == is_taken

  // An order comes off the allotment just once.
  claim if is_taken { not @placed_orders.has(number) } else { identical(self, old self) }
  claim every other, placed in old @placed_orders {
    other == number or @placed_orders.get(other) == placed
  }

  // Just the water that ran comes off, rounded up.
  spec used = (slip.order.flow.units * 3600 * hours + 43_559) / 43_560
  claim if is_taken and old @shared.allotment is some(had) {
    @shared.allotment is some(left) and left.units == had.units - used
  }

  // Whatever the hours, it never adds to the allotment, or costs more than the slip said.
  claim if old @shared.allotment is some(had) {
    @shared.allotment is some(left) and 0 <= had.units - left.units <= slip.order.volume().units
  }

  // Unless those hours, from the start that it has now, were forecast to get the soil 60% full,
  // nothing is left to estimate from.
  spec is_enough = old @placed_orders.get(number) is some(placed)
    and placed.given.forecast(slip, clocks) is some((job, _))
    and placed.order().cut_to(hours) is some(part)
    and job.filled_by(part) * 100 >= job.estimate.zone.capacity * 60
  claim if is_taken {
    @fields.get(number) is some(field)
      and (field.squeeze is none and field.replaced_squeeze is none and not field.has_checked_rain)
      and if is_enough {
        field.watered_on == ended_on and field.soak is none
      } else {
        field.watered_on is none and field.soak == :forgotten
      }
  }

  // No rain is lost that could still count. Another field's answers may yet be put back as far as
  // 60 days, and a lone field starts again from the day that its run ended.
  claim every rain in old @shared.rain {
    @shared.rain.has(rain)
      or (rain.date is some(date)
        and if @fields.size > 1 { days_between(date, today) > 60 } else { date < ended_on })
  }

  // The rest is erased, and what's kept stays as it was.
  claim if is_taken {
    @shared.rain == old @shared.rain.filter(rain => not @is_done_with(rain, ended_on, today))
  }

  placed = @placed_orders.get(number) else return false
  if placed.slip != slip or placed.moved_to != moved_to { return false }
  ran = placed.order().cut_to(hours) else return false
  @shared.rain = @shared.rain.filter(rain => not @is_done_with(rain, ended_on, today))
  for other, edit field in @fields {
    if other != number { field.used_elsewhere += ran.volume() }
  }

  var given = @answers(number)
  given.count_as_watering(ended_on, placed.given.is_soak_worth_asking(slip, ran, clocks))
  @fields[number].take_in(given)
  @placed_orders.swap_remove(number)
  @shared.allotment = @shared.allotment.map(left => left - ran.volume())
  true
}
