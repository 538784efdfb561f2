// Says in words what a plan means for the crop.
import time { Date }
import ../rules/canal { Order }
import ../rules/farm { Farm }
import ../rules/hindrances
import ../rules/plan { Job, Plan, horizon_days }
import ../rules/slip { DryDays }
import ../wall_clock { date_after }
import ../words
import ./neighbors
import ./paper { Paper }

pub data Verdict { headline: Text, detail: Text, is_bad: Bool = false }

pub fn without_order(farm: Farm, job: Job, today: Date) -> Verdict {
  short_day = job.short_day() else {
    detail = "In this weather the reserve lasts at least {horizon_days} days. Look again when it warms up, or the crop moves on."
    return Verdict { headline: "No need to order yet", detail }
  }

  Verdict {
    headline: "{words.dry_days(job.count_dry(job.unwatered()))} in the next {horizon_days}",
    detail: "{shortage(today, short_day)} {obstacle(farm, job, today)}",
    is_bad: true,
  }
}

// Why a crop that runs short has no order.
pub fn obstacle(farm: Farm, job: Job, today: Date) -> Text {
  if job.district.can_pay_for_an_hour() {
    orders = words.orders_of(farm, hindrances.closed_by(farm, job, today, 0))
    return "Nothing can be ordered, since no start in the next {horizon_days} days is clear of {orders}."
  }

  lack = "Nothing can be ordered, since {job.district.allotment} acre-feet won't cover an hour of the smallest flow."
  if farm.placed_orders.is_empty() { lack } else { "{neighbors.holding(farm)} {lack}" }
}

// `held_up_by` names the other orders, if it's they that keep the water from coming sooner.
pub fn with_order(
  job: Job,
  short_day: Size,
  plan: Plan,
  paper: Paper,
  held_up_by: Text?,
) -> Verdict {
  opening = shortage(paper.day, short_day)
  (deadline, arrival) = (words.day_and_time(paper.deadline()), words.day_and_time(paper.arrival()))
  if plan.dry_days() == 0 {
    return Verdict {
      headline: "Order by {deadline}",
      detail: "{opening} This order reaches it on {arrival}.",
    }
  }

  Verdict {
    headline: "{words.capitalized(words.stated_days(DryDays(job, plan)))}. Order by {deadline}",
    detail: "{opening} {lateness(job, short_day, plan.order, arrival, held_up_by)} {dry_spell(plan)}",
    is_bad: true,
  }
}

fn shortage(today: Date, short_day: Size) -> Text {
  if short_day == 0 { return "The crop is short of water today." }
  "Without water, the crop runs short on {words.day(date_after(today, short_day))}."
}

fn lateness(job: Job, short_day: Size, order: Order, arrival: Str, held_up_by: Text?) -> Text {
  if job.arrival(order.start) <= job.clocks.midnight(short_day) {
    return "This order reaches it on {arrival}, but is too little to keep up."
  }

  if order.start == job.district.next_start(job.soonest, job.clocks) {
    return "Water can't reach it until {arrival}."
  }

  if held_up_by is some(orders) {
    return "Because of {orders}, water doesn't reach it until {arrival}."
  }

  "With the start that you chose, water doesn't reach it until {arrival}."
}

fn dry_spell(plan: Plan) -> Text {
  match (plan.dry_waiting, plan.dry_filling) {
    (waiting, 0) => "That leaves {words.dry_days(waiting)}."
    (0, filling) => "There will be {words.dry_days(filling)} while it runs."
    (waiting, filling) =>
      "That leaves {words.dry_days(waiting)} before it comes, and {filling} more while it runs."
  }
}

// How sure today's estimate is, and how much sooner trouble could come.
pub fn confidence(job: Job, today: Date) -> Text {
  known = job.estimate
  range = "The root zone is about {known.percent(:likely)}% full today, and could be {known.percent(:driest)}–{known.percent(:wettest)}%."
  worst = job.worst_short_day() else return range
  if worst == job.short_day() { return range }
  "{range} At the dry end, the crop would run short on {words.day(date_after(today, worst))}."
}

// How full the run leaves the soil, and how long that lasts.
pub fn afterward(job: Job, plan: Plan, today: Date) -> Text {
  percent = job.estimate.zone.percent(plan.filled_to())
  filling = match plan.stop {
    :soil_full => "The run fills the root zone."
    :allotment if not job.taken.is_empty() =>
      "The water that's free only gets the root zone {percent}% full."
    :allotment => "Your allotment cuts the run short, with the root zone {percent}% full."
    :longest_run => "The district's longest run only gets the root zone {percent}% full."
  }

  if job.stays_short(plan) {
    return "{filling} The crop is still short when it ends, so more dry days follow."
  }

  next = job.next_short_day(plan) else return "{filling} That lasts at least {horizon_days} days."
  "{filling} The crop next runs short on {words.day(date_after(today, next))}."
}
