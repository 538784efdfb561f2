// Turns the answers into what the rules plan with: an estimate, the district's terms and a job.
part of answers

// It's none while an answer is missing, or if nothing recent is known about the soil.
pub fn Answers.estimate(self, today: Date) -> Estimate? {
  // Rain that's yet to fall is never counted.
  claim if result is some(known) {
    every fall in known.rain { fall.days_ago >= 0 }
  }

  // Each day has its own weather and stage, whichever day it's seen from.
  claim if result is some(known) {
    every day: DayNumber {
      if day >= today.day_number() - known.days_ago {
        known.demand(day - today.day_number()) == @demand_on(day, today)
      }
    }
  }

  (crop, stage, _) = (try @own.crop, try @own.stage, try @sky.past_weather)
  coming_demand = daily_demand(crop, stage, try @sky.coming_weather)
  (known_on, band) = try @own.last_known()
  days_ago = try DaysAgo.of(days_between(known_on, today))
  zone = root_zone(try @own.soil, crop, stage)

  // An earlier slip's forecast is seen from its own day, and the answers may have changed since.
  last_replaced = @own.earlier_stages.map(it => it.until).max() else today
  last_change = max(today, max(@sky.weather_given_on else today, last_replaced))
  demands = List.filled_by(
    days_between(known_on, last_change),
    i => @demand_on(known_on.day_number() + i, today) else panic("the weather is given"),
  )

  Estimate {
    zone,
    band: Band { ..band, wettest: min(100, band.wettest + zone.percent(@doubtful_rain(today))) },
    days_ago,
    rain: @sky.rain.filter_map(rain => @rainfall(rain, today)),
    is_rain_gauged: @sky.is_rain_gauged,
    demands,
    coming_demand,
  }
}

pub fn Answers.district(self) -> District? {
  if @terms.flows.is_empty() or @terms.first_start > @terms.last_start { return none }
  District {
    flows: @terms.flows,
    allotment: try @allotment,
    notice: try @terms.notice,
    travel: try @terms.travel,
    longest_run: try @terms.longest_run,
    first_start: @terms.first_start,
    last_start: @terms.last_start,
  }
}

pub fn Answers.job(self, today: Date, soonest: Hour, clocks: Clocks = Clocks {}) -> Job? {
  // The flows and the allotment that an order is held to are the ones that the grower gave.
  claim if result is some(job) {
    job.district.flows == @terms.flows and job.district.allotment == @allotment
  }

  // So are the district's other terms.
  claim if result is some(job) {
    (job.district.travel == @terms.travel
        and job.district.notice == @terms.notice
        and job.district.longest_run == @terms.longest_run)
      and (job.district.first_start, job.district.last_start)
        == (@terms.first_start, @terms.last_start)
  }

  claim if result is some(job) {
    job.estimate == @estimate(today)
      and job.acres == @own.acres
      and (job.soonest, job.clocks) == (soonest, clocks)
  }

  // There's no order without a squeeze or a watering's date, whatever else is answered or skipped.
  claim if @own.squeeze is none and @own.watered_on.value.counted is none { result is none }

  Job {
    estimate: try @estimate(today),
    acres: try @own.acres,
    efficiency: (try @own.method).efficiency,
    district: try @district(),
    soonest,
    clocks,
  }
}
