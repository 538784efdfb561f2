// An order that the grower has placed, from then until it's recorded or dropped.
import json { Json }
import ./answers { Answers, least_soak_percent }
import ./canal { AcreFeet, ClockHour, Hour, Order }
import ./clocks { Clocks }
import ./ditch { Run }
import ./plan { Job, Plan }
import ./slip { DryDays, Slip }
import ./starts { end_of_horizon }

// Its paper, chart and forecast are drawn from this alone. `given` has the answers as they stood,
// with the name that was on the slip. `slip` keeps the first start, and `moved_to` is none while
// the order is there.
pub data PlacedOrder {
  slip: Slip,
  run: Run,
  given: Answers,
  free_after: AcreFeet,
  moved_to: Hour? = none,
} where moved_to is none or (moved_to is some(start) and is_sound_move(slip, start, run))

pub PlacedOrder is Json { slip as "placed" }

// In hundredths of an acre-foot.
pub fn volume(placed: PlacedOrder) -> Int { placed.slip.order.volume().units }

pub fn PlacedOrder.new(given: Answers, slip: Slip, free: AcreFeet, clocks: Clocks) -> PlacedOrder {
  PlacedOrder {
    slip,
    run: slip.run(clocks),
    given: Answers { ..given, allotment: slip.order.district.allotment },
    free_after: free - slip.order.volume(),
  }
}

// A move is to another of the district's start hours within the horizon, and takes the run with it.
fn is_sound_move(slip: Slip, start: Hour, run: Run) -> Bool {
  terms = slip.order.district
  start != slip.order.start
    and (start < end_of_horizon and terms.first_start <= start % 24 <= terms.last_start)
    and run.from == slip.day.day_number() * 24 + start
}

// The order as it stands.
pub fn PlacedOrder.order(self) -> Order {
  claim result.start == (@moved_to else @slip.order.start)

  // A move never changes an order's flow, its hours or the water that it holds.
  claim result.flow == @slip.order.flow and result.hours == @slip.order.hours
  claim result.district == @slip.order.district and result.volume().units == volume(self)

  @slip.order.moved_to(@moved_to else @slip.order.start)
}

// The forecast for the start that it has now, from the answers that it was placed with. Here and
// below, `clocks` counts from the slip's day.
pub fn PlacedOrder.forecast(self, clocks: Clocks) -> (Job, Plan)? {
  // A move neither gains a forecast nor loses one, and at its first start it has the one it had.
  spec first = @slip.forecast(@given, clocks)
  claim (result is none) == (first is none)
  claim if @moved_to is none { result == first }

  claim if result is some((job, plan)) {
    first is some((first_job, _))
      and job == first_job
      and plan.order == @order()
      and job.is_forecast_for(@order(), plan.days)
      and plan.dry_days() == job.count_dry(plan.days)
  }

  (job, plan) = try @slip.forecast(@given, clocks)
  if @moved_to is none { (job, plan) } else { (job, job.plan_for(@order(), plan.stop)) }
}

// What its slip states. It's none if that isn't known.
pub fn PlacedOrder.dry_days(self, clocks: Clocks) -> DryDays? {
  // An order with a forecast states the dry days of the start that it has now.
  claim if @forecast(clocks) is some((job, plan)) {
    result is some(stated)
      and stated.count == plan.days.count(day => day.evening < job.estimate.zone.stress_line)
  }

  claim if @moved_to is none {
    result == @slip.stated()
  } else if @forecast(clocks) is some((job, plan)) {
    plan.days.last() is some(last)
      and result?.is_at_least == (last.evening < job.estimate.zone.stress_line)
  } else {
    result is none
  }

  if @moved_to is none { return @slip.stated() }
  (job, plan) = try @forecast(clocks)
  DryDays(job, plan)
}

// It can always go back to its first start, which an older page may have put at a skipped hour.
pub fn PlacedOrder.can_start_at(self, start: Hour, clocks: Clocks) -> Bool {
  start == @slip.order.start
    or (start < end_of_horizon and @slip.order.district.allows(start, clocks))
}

// The hours of that day that it can be moved to, if the ditch is clear.
pub fn PlacedOrder.start_hours(self, day: Size, clocks: Clocks) -> List<ClockHour> {
  var hours = List<ClockHour>()
  for hour in 0..24 {
    if @can_start_at(day * 24 + hour, clocks) { hours.push(hour) }
  }

  hours
}

// Whether the part that ran was forecast to leave the soil as full as "Lightly" would say.
pub fn PlacedOrder.is_soak_worth_asking(self, ran: Order, clocks: Clocks) -> Bool {
  (job, _) = @slip.forecast(@given, clocks) else return false
  job.filled_by(ran) * 100 >= job.estimate.zone.capacity * least_soak_percent
}
