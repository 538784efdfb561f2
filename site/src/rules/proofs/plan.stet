// Follows a storm's excess from the forecast to the order.
part of plan

// Whether the jobs differ only in the rain of one day, which filled the soil in both.
spec fn differ_in_excess_rain(wet: Job, wetter: Job, storm: DaysAgo) -> Bool {
  wetter == Job { ..wet, estimate: wetter.estimate }
    and has_more_rain(wet.estimate, wetter.estimate, storm)
    and wet.estimate.was_filled(:likely, storm)
}

// The crop runs short on the same day, which is all that the start takes from the rain.
pub proof fn excess_rain_never_moves_the_shortage(wet: Job, wetter: Job, storm: DaysAgo) {
  require wet.short_day() returns _ and wetter.short_day() returns _
  require differ_in_excess_rain(wet, wetter, storm)
  claim wetter.short_day() == wet.short_day()

  forecasts_agree(wet, wetter, storm, List.filled(horizon_days, 0))
}

proof fn forecasts_agree(wet: Job, wetter: Job, storm: DaysAgo, canal: [Depth]) {
  require wet.estimate.ahead(:likely, canal) returns _
    and wetter.estimate.ahead(:likely, canal) returns _
  require differ_in_excess_rain(wet, wetter, storm)
  claim have_same_reserves(
    wet.estimate.ahead(:likely, canal),
    wetter.estimate.ahead(:likely, canal),
  )

  (less, more) = (wet.estimate.ahead(:likely, canal), wetter.estimate.ahead(:likely, canal))
  prove every day in 0..canal.size {
    less[day].evening == more[day].evening and less[day].used == more[day].used
  } by {
    excess_rain_is_never_forecast(wet.estimate, wetter.estimate, :likely, storm, canal, day)
  }
}

spec fn have_same_reserves(a: [Day], b: [Day]) -> Bool {
  a.size == b.size and every day in 0..a.size {
    a[day].evening == b[day].evening and a[day].used == b[day].used
  }
}

proof fn runs_fill_alike(
  wet: Job,
  wetter: Job,
  storm: DaysAgo,
  arrival: Hour,
  flow: Flow,
  hours: RunHours,
) {
  require wet.fills(arrival, flow, hours) returns _ and wetter.fills(arrival, flow, hours) returns _
  require differ_in_excess_rain(wet, wetter, storm)
  claim wet.fills(arrival, flow, hours) == wetter.fills(arrival, flow, hours)

  runs_agree(wet, wetter, storm, arrival, flow, hours)
}

proof fn runs_agree(
  wet: Job,
  wetter: Job,
  storm: DaysAgo,
  arrival: Hour,
  flow: Flow,
  hours: RunHours,
) {
  require wet.watered(arrival, flow, hours) returns _
    and wetter.watered(arrival, flow, hours) returns _
  require differ_in_excess_rain(wet, wetter, storm)
  claim have_same_reserves(wet.watered(arrival, flow, hours), wetter.watered(arrival, flow, hours))

  prove wet.deliveries(arrival, flow, hours) == wetter.deliveries(arrival, flow, hours)

  forecasts_agree(wet, wetter, storm, wet.deliveries(arrival, flow, hours))
}

proof fn hours_agree(wet: Job, wetter: Job, storm: DaysAgo, arrival: Hour, flow: Flow) {
  require wet.hours_to_fill(arrival, flow) returns _
    and wetter.hours_to_fill(arrival, flow) returns _
  require differ_in_excess_rain(wet, wetter, storm)
  claim wet.hours_to_fill(arrival, flow) == wetter.hours_to_fill(arrival, flow)

  (less, more) = (wet.hours_to_fill(arrival, flow), wetter.hours_to_fill(arrival, flow))
  longest = wet.district.longest_run
  runs_fill_alike(wet, wetter, storm, arrival, flow, min(less else longest, more else longest))
}

// At any start and flow, the order is the same, and so are its dry days and how full it leaves the
// soil.
pub proof fn excess_rain_never_changes_an_order(
  wet: Job,
  wetter: Job,
  storm: DaysAgo,
  start: Hour,
  flow: Flow,
) {
  require wet.plan(start, flow) returns _ and wetter.plan(start, flow) returns _
  require differ_in_excess_rain(wet, wetter, storm)
  claim if wet.plan(start, flow) is some(less) {
    wetter.plan(start, flow) is some(more)
      and more.order == less.order
      and more.dry_days() == less.dry_days()
      and more.filled_to() == less.filled_to()
  }

  arrival = wet.arrival(start)
  hours_agree(wet, wetter, storm, arrival, flow)
  if wet.plan(start, flow) is some(less) {
    runs_agree(wet, wetter, storm, arrival, flow, less.order.hours)
    if wetter.plan(start, flow) is some(more) {
      prove more.order == less.order
      prove have_same_reserves(less.days, more.days)
    }
  }
}
