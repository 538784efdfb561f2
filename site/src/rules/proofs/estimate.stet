// Follows a storm's excess across the join between the past and the days ahead.
part of estimate

// Whether the two differ only in that `wetter` had more rain on one day, or just as much.
pub spec fn has_more_rain(wet: Estimate, wetter: Estimate, days_ago: Int) -> Bool {
  wetter == Estimate { ..wet, rain: wetter.rain }
    and wetter.rain_on(days_ago) >= wet.rain_on(days_ago)
    and every other: Int {
      other == days_ago or wetter.rain_on(other) == wet.rain_on(other)
    }
}

// Whether that day's rain filled the soil.
pub spec fn Estimate.was_filled(self, case: Case, days_ago: Int) -> Bool {
  if not (0 <= days_ago <= @days_ago) { return false }
  if days_ago == 0 {
    return @this_morning(case) + @forcing(case, 0).rain >= @zone.capacity
  }

  day = @past(case)[@days_ago - days_ago]
  day.morning + day.rain >= @zone.capacity
}

spec fn is_same_but_for_storm(less: Forcing, more: Forcing, is_storm: Bool) -> Bool {
  more == Forcing { ..less, rain: more.rain }
    and more.rain >= less.rain
    and (is_storm or more == less)
}

proof fn only_the_storm_differs(
  wet: Estimate,
  wetter: Estimate,
  case: Case,
  storm: DaysAgo,
  day: Int,
  canal: Depth,
) {
  require has_more_rain(wet, wetter, storm) and day >= -max_days_known
  require wet.forcing(case, day, canal: canal) returns _
    and wetter.forcing(case, day, canal: canal) returns _
  claim is_same_but_for_storm(
    wet.forcing(case, day, canal: canal),
    wetter.forcing(case, day, canal: canal),
    day == -storm,
  )
}

proof fn excess_rain_is_gone_by_morning(
  wet: Estimate,
  wetter: Estimate,
  case: Case,
  storm: DaysAgo,
) {
  require has_more_rain(wet, wetter, storm)
  require wet.past(case) returns _ and wetter.past(case) returns _
  require wet.was_filled(case, storm)
  claim wetter.this_morning(case) == wet.this_morning(case)

  (less, more) = (wet.past_forcings(case), wetter.past_forcings(case))
  prove every i in 0..wet.days_ago {
    is_same_but_for_storm(less[i], more[i], wet.days_ago - i == storm)
  } by {
    only_the_storm_differs(wet, wetter, case, storm, i - wet.days_ago, 0)
  }

  if storm > 0 {
    balance.excess_rain_is_never_counted(
      wet.zone,
      wet.start(case),
      less,
      more,
      wet.days_ago - storm,
      wet.days_ago - 1,
    )
  }
}

// Once a day's rain has filled the soil, any more makes no difference to a day that's ahead,
// whatever the canal brings.
pub proof fn excess_rain_is_never_forecast(
  wet: Estimate,
  wetter: Estimate,
  case: Case,
  storm: DaysAgo,
  canal: [Depth],
  day: Size,
) {
  require has_more_rain(wet, wetter, storm) and day < canal.size
  require wet.ahead(case, canal) returns _ and wetter.ahead(case, canal) returns _
  require wet.was_filled(case, storm)
  claim wetter.ahead(case, canal)[day].evening == wet.ahead(case, canal)[day].evening
  claim wetter.ahead(case, canal)[day].used == wet.ahead(case, canal)[day].used

  if day == 0 {
    excess_rain_is_gone_by_morning(wet, wetter, case, storm)
  } else {
    excess_rain_is_never_forecast(wet, wetter, case, storm, canal, day - 1)
  }
}
