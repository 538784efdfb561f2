import ./canal { WaitHours }
import ./estimate { DaysAgo }
import ./samples { district, job }

fn plans_for(work: Job) -> List<Plan> {
  work.plans(work.start(work.short_day() else panic("never short"), none))
}

test "water arrives the day before the crop runs short, and runs until the soil is full" {
  // The reserve is 5.7 inches, so seven days take it to the line, and the eighth is dry.
  expect job(5).short_day() == 7

  // It's 3.3 inches down on day 6, and 15 cfs brings 0.223 an hour. That runs past midnight, which
  // makes it 3.6 inches, or 16.1 hours.
  plans = plans_for(job(5))
  expect plans.map(it => (it.order.start, it.order.flow, it.order.hours, it.stop)) == [
    (150, 10, 25, :soil_full),
    (150, 15, 17, :soil_full),
    (150, 5, 48, :longest_run),
  ]
  expect plans[0].dry_days() == 0
  expect job(5).next_short_day(plans[0]) == 19
}

test "the days before late water arrives are dry" {
  best = plans_for(job(12))[0]
  expect (best.order.start, best.dry_waiting, best.dry_filling) == (57, 2, 0)
}

test "a day is still dry if the water comes too late in it to help" {
  best = plans_for(Job { ..job(12), district: District { ..district(), travel: 14 } })[0]
  expect (best.dry_waiting, best.dry_filling) == (2, 1)
}

test "a small allotment cuts the run short, and rules out the large flows" {
  plans = plans_for(Job { ..job(5), district: District { ..district(), allotment: 0.5 } })
  expect plans.map(it => (it.order.flow, it.order.hours, it.stop)) == [(5, 1, :allotment)]
}

test "a garden gets one hour of the smallest flow" {
  best = plans_for(Job { ..job(5), acres: 0.1 })[0]
  expect (best.order.flow, best.order.hours) == (5, 1)
}

test "a longer canal means an earlier start" {
  (travel, start) = each((18, 102), (19, 78))
  expect Job { ..job(5), district: District { ..district(), travel } }.start(5, none) == start
}

test "a chosen start is never sooner than the notice allows" {
  expect [-72, 48, 72].map(hour => job(5).start(7, hour)) == [57, 57, 78]
}

test "a crop that uses little needs no order yet" {
  slow = Job { ..job(0), estimate: Estimate { ..job(0).estimate, coming_demand: 120 } }
  expect slow.short_day() is none
}

test "a run wastes under an hour of water, and is only late if it must be" (
  days_ago: DaysAgo,
  acres: Acres,
  flow: Flow,
  travel: WaitHours,
) {
  terms = District { ..district(), flows: [flow], travel }
  work = Job { ..job(days_ago), acres, district: terms }
  short_day = work.short_day() else panic("never short")
  best = plans_for(work)[0]

  an_hour = F64(flow) * 3600.0 / (F64(acres) * 43_560.0) * 12_000.0 * 0.6
  brought = F64(best.days.sum(day => Int(day.canal)))
  expect (brought - an_hour * F64(best.order.hours)).abs() <= 1.0
  expect F64(best.days.sum(day => day.spilled)) <= an_hour + 1.0
  expect best.dry_waiting == max(0, (57 + travel) / 24 - short_day)
}
