// A slip is an order as it's written for the district, whether or not anyone places it.
import json { Json }
import time { Date }
import ./answers { Answers }
import ./canal { Flow, Hundredths, Order, RunHours }
import ./clocks { Clocks }
import ./ditch { Run }
import ./plan { Job, Plan }

// Its hours count from the start of `day`. If the crop `stays_short` when the run ends, more dry
// days follow those that are counted. The order's allotment is what was free when it was written,
// and other fields had `spoken_for` the rest.
pub data Slip {
  day: Date,
  order: Order,
  dry_days: Int,
  stays_short: Bool = false,
  spoken_for: Hundredths = 0,
}

// The dry days that a slip states. More follow them if it `is_at_least`.
pub data DryDays { count: Int, is_at_least: Bool }

pub Slip is Json

pub fn DryDays.new(job: Job, plan: Plan) -> DryDays {
  DryDays { count: plan.dry_days(), is_at_least: job.stays_short(plan) }
}

pub fn Slip.new(job: Job, plan: Plan, today: Date) -> Slip {
  claim result.order == plan.order and result.dry_days == plan.dry_waiting + plan.dry_filling
  claim plan.days.last() is some(last)
    and result.stays_short == (last.evening < job.estimate.zone.stress_line)

  dry = DryDays(job, plan)
  Slip { day: today, order: plan.order, dry_days: dry.count, stays_short: dry.is_at_least }
}

pub fn Slip.stated(self) -> DryDays { DryDays { count: @dry_days, is_at_least: @stays_short } }

// What the district is asked for: the start, in hours from a fixed day, the flow and the duration.
pub fn Slip.request(self) -> (Int, Flow, RunHours) {
  (@day.day_number() * 24 + @order.start, @order.flow, @order.hours)
}

// When it has the ditch, in hours from that same day. `clocks` counts from the order's own.
pub fn Slip.run(self, clocks: Clocks) -> Run { Run(@order, clocks).shifted(@day.day_number()) }

// The answers that a slip was written on still give the same forecast. An earlier slip may be
// placed on other answers, and then it has none.
pub fn Slip.forecast(self, given: Answers, clocks: Clocks) -> (Job, Plan)? {
  job = try given.job(@day, @order.start, clocks: clocks)
  plans = job.plans(@order.start)
  plan = try plans.first_where(it => it.order == @order and it.dry_days() == @dry_days)
  (job, copy plan)
}
