// What one field can order, given what the rest of the farm has placed.
import time { Date }
import ./answers { Answers }
import ./canal { Hour }
import ./clocks { Clocks }
import ./farm { Farm }
import ./plan { Job, Plan }
import ./slip { Slip }
import ./starts

// `wished` is the start that the grower chose, unless none is open from then on. `chosen` is the
// one of `plans` that's on the slip.
pub data Outlook {
  job: Job,
  short_day: Size?,
  wished: Int? = none,
  plans: List<Plan> = [],
  chosen: Plan? = none,
  slip: Slip? = none,
}

// It's none while an answer is missing.
pub fn Outlook.of(farm: Farm, number: Int, today: Date, soonest: Hour, clocks: Clocks) -> Outlook? {
  // No slip is proposed that takes water or ditch from an order that's placed.
  claim if result is some(ahead) and ahead.slip is some(slip) { slip.order.volume() <= farm.free() }
  claim if result is some(ahead) and ahead.slip is some(slip) {
    every _, placed in farm.placed_orders { not placed.run.overlaps(slip.run(clocks)) }
  }

  given = Answers {
    ..farm.answers(number),
    allotment: try farm.shared.allotment.map(_ => farm.free()),
  }

  taken = farm.placed_orders.map((_, placed) => placed.run.shifted(-today.day_number()))
  job = Job { ..try given.job(today, soonest, clocks: clocks), taken }
  short_day = job.short_day() else return Outlook { job, short_day: none }

  wished = given.own.wishes.start.map(it => it.hour_from(today))
  moved_to = if wished is some(hour) { starts.next_open(job, hour) } else { none }
  start = moved_to else starts.suggested(job, short_day) else return Outlook { job, short_day }
  plans = job.plans(start)
  chosen = plans[plans.find_where(plan => plan.order.flow == given.own.wishes.flow) else 0]
  Outlook {
    job,
    short_day,
    wished: if moved_to is none { none } else { wished },
    plans,
    chosen,
    slip: Slip { ..Slip(job, chosen, today), spoken_for: farm.spoken_for(number) },
  }
}
