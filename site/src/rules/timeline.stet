// The stretch of days that the chart and the ledger show.
import ./balance { Day, Depth, RootZone }
import ./estimate { Case }
import ./plan { Job, Plan, horizon_days }

const days_of_history = 14

// Each list has the same days, and `today` is an index into them.
pub data Timeline {
  zone: RootZone,
  today: Size,
  likely: List<Day>,
  driest: List<Day>,
  wettest: List<Day>,
  unwatered: List<Day>,
}

// With a plan, it ends where the next order takes over.
pub fn Timeline.new(job: Job, plan: Plan?) -> Timeline {
  canal: List<Depth> = match plan {
    some(ordered) =>
      ordered.canal(job.next_short_day(ordered) else (ordered.days.size + horizon_days))
    none => List.filled(horizon_days, 0)
  }

  Timeline {
    zone: job.estimate.zone,
    today: min(job.estimate.days_ago, days_of_history),
    likely: days_for(job, :likely, canal),
    driest: days_for(job, :driest, canal),
    wettest: days_for(job, :wettest, canal),
    unwatered: days_for(job, :likely, List.filled(canal.size, 0)),
  }
}

fn days_for(job: Job, case: Case, canal: [Depth]) -> List<Day> {
  past = job.estimate.past(case)
  past[max(0, past.size - days_of_history)..] + job.estimate.ahead(case, canal)
}

// Days that are over aren't counted as dry, since no order can help them.
pub fn Timeline.is_dry(self, index: Size) -> Bool {
  index >= @today and @zone.is_dry(@likely[index])
}
