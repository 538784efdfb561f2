// How other fields' orders have changed what a field can order. Each list of Ints has the numbers
// of the fields that are the cause.
import time { Date }
import ./canal { District, Flow, Hour }
import ./ditch { Run }
import ./farm { Farm }
import ./outlook { Outlook }
import ./plan { Job }
import ./starts

pub data Clash { key flow: Flow, fields: List<Int> }

// `wanted` is the start that a free ditch would give. `held_up_by` is why water comes no sooner,
// unless the grower chose to wait. The flows that are `cut_short` or `unpaid` would get more hours
// if no water were held.
pub data Hindrances {
  wanted: Hour,
  moved_by: List<Int>,
  held_up_by: List<Int>,
  clashes: List<Clash>,
  cut_short: List<Flow>,
  unpaid: List<Flow>,
}

// Each flow's run from this start, whether or not it's clear.
fn whole_runs(job: Job, start: Hour) -> List<(Flow, Run)> {
  plans = Job { ..job, taken: [] }.plans(start)
  plans.map(plan => (plan.order.flow, Run(plan.order, job.clocks))).sorted_by(it => it.0)
}

// The fields whose runs meet one from the start that's wanted, or lie between it and the one that's
// had.
fn in_the_way(farm: Farm, job: Job, today: Date, wanted: Hour, start: Hour) -> List<Int> {
  if start == wanted { return [] }
  until = whole_runs(job, wanted).map(it => it.1.until).max() else start
  farm.in_the_way_of(
    Run { from: min(wanted, start), until: max(until, start) }.shifted(today.day_number())
  )
}

// The fields that have the ditch at any time that a run from this hour on could need it.
pub fn closed_by(farm: Farm, job: Job, today: Date, from: Int) -> List<Int> {
  until = starts.end_of_horizon + job.district.longest_run
  farm.in_the_way_of(Run { from: max(from, job.soonest), until }.shifted(today.day_number()))
}

// It's none if there's no order, or no other field has one placed.
pub fn Hindrances.of(farm: Farm, ahead: Outlook, today: Date) -> Hindrances? {
  if farm.placed_orders.is_empty() { return none }
  (job, short_day, start) = (ahead.job, try ahead.short_day, try ahead.slip?.order.start)
  wanted = job.start(short_day, ahead.wished)
  moved_by = in_the_way(farm, job, today, wanted, start)
  held_up_by: List<Int> = if starts.next_open(job, 0) == start {
    in_the_way(farm, job, today, job.district.next_start(job.soonest, job.clocks), start)
  } else if wanted <= job.latest_start(short_day) {
    moved_by
  } else {
    []
  }

  clashes = whole_runs(job, start).map(((flow, run)) => Clash {
    flow,
    fields: farm.in_the_way_of(run.shifted(today.day_number())),
  })

  unheld = District { ..job.district, allotment: try farm.shared.allotment }
  limited =
    job.district.flows.filter(flow => job.district.most_hours(flow) < unheld.most_hours(flow))
  Hindrances {
    wanted,
    moved_by,
    held_up_by,
    clashes: clashes.filter(clash => not clash.fields.is_empty()),
    cut_short: limited.filter(
      flow => ahead.plans.any(it => it.order.flow == flow and it.stop == :allotment)
    ),
    unpaid: limited.filter(flow => job.district.most_hours(flow) == 0),
  }
}
