import ./canal { District }
import ./clocks { Clocks }
import ./ditch { Run }
import ./samples { district, job }

// This crop runs short on day 7, and usually gets 10 cfs from hour 150 to hour 175.
fn beside(taken: List<Run>) -> Job { Job { ..job(5), taken } }

test "a start that's taken gives way to the latest that's in time, or else to the first there is" {
  expect suggested(beside([]), 7) == 150
  expect suggested(beside([Run { from: 150, until: 175 }]), 7) == 135
  expect suggested(beside([Run { from: 150, until: 152 }]), 7) == 162
  expect suggested(beside([Run { from: 60, until: 175 }]), 7) == 175
}

test "the last start that's looked for is 30 days ahead" {
  expect suggested(beside([Run { from: -5, until: 30 * 24 + 18 }]), 7) == 30 * 24 + 18
  expect suggested(beside([Run { from: -5, until: 30 * 24 + 19 }]), 7) is none
}

test "a flow is said to be offered just if it has a plan, however the clocks change" {
  set_time_limit(120s)
  clocks = Clocks { changed_at: each(123, 147), shift: each(-1, 0, 1) }
  terms = District { ..district(), allotment: each(0.9, 9.33, 60), first_start: 0, last_start: 23 }
  work = Job {
    ..beside([Run { from: 150, until: 155 }]),
    acres: each(3, 40),
    district: terms,
    clocks,
  }

  for start in 98..160 {
    if not terms.allows(start, clocks) { continue }
    expect terms.flows.filter(flow => work.offers(start, flow))
      == work.plans(start).map(plan => plan.order.flow).sorted()
  }
}
