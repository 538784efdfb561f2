// What the grower has told us about a field, and the estimate and the job that follow from it.
// Answers have real dates, so they still mean the same thing on a later visit.
import json { Json }
import time { Date, DayNumber, days_between }
import ./agronomy { Crop, Method, Soil, Stage, Weather, daily_demand, root_zone }
import ./balance { Depth }
import ./canal { AcreFeet, ClockHour, District, Flow, Hour, Hundredths, Order, RunHours, WaitHours }
import ./clocks { Clocks }
import ./ditch { Run }
import ./estimate { Band, DaysAgo, Estimate, Rainfall }
import ./plan { Acres, Job, Plan }

part stages, weather, proofs/answers

pub type Inches = Decimal(2) where 0 <= it <= 50, "Enter from 0 to 50 inches."

// How full "Lightly" takes the root zone to be, which is the least that a grower can answer.
pub const least_soak_percent = 60

// How well the last watering filled the root zone.
pub type Soak = soaked | mostly | light | forgotten

// How a handful of soil behaves when it's squeezed.
pub type Feel = dry | damp | moist | wet

// The date and the amount are blank while a row is being filled in. A date that hadn't come when it
// was typed is no answer, and is only kept in `refused_date` to say so.
pub data Rain { key id: Int, date: Date?, inches: Inches? = none, refused_date: Date? = none }

// `is_watering_newer` says that the watering's date was entered after the squeeze was.
pub data Squeeze { date: Date, soil: Soil, feel: Feel, is_watering_newer: Bool = false }

pub data Start { date: Date, hour: ClockHour }

// Where the grower wants something other than what's suggested.
pub data Wishes { flow: Flow? = none, start: Start? = none }

// An order as it's written for the district, whether or not anyone places it. Its hours count from
// the start of `day`. If the crop `stays_short` when the run ends, more dry days follow those that
// are counted. The order's allotment is what was free when it was written, and other fields had
// `spoken_for` the rest.
pub data Slip {
  day: Date,
  order: Order,
  dry_days: Int,
  stays_short: Bool = false,
  spoken_for: Hundredths = 0,
}

// The dry days that a slip states.
pub data DryDays { count: Int, is_at_least: Bool }

pub data Answers {
  soil: Soil? = none,
  crop: Crop? = none,
  stage: Stage? = none,
  stage_chosen_on: Date? = none,
  earlier_stages: List<EarlierStage> = [],
  soak: Soak? = none,
  watered_on: Date? = none,
  // What was typed for it, if that day hadn't come.
  refused_watering: Date? = none,
  // The day that the grower said that the last watering wasn't known.
  forgotten_on: Date? = none,
  // The day that the last watering ended, if it was a delivery that can't be counted from.
  doubtful_run_on: Date? = none,
  rain: List<Rain> = [],
  is_rain_gauged: Bool = false,
  rain_checked_on: Date? = none,
  past_weather: Weather? = none,
  coming_weather: Weather? = none,
  weather_given_on: Date? = none,
  earlier_weather: List<Spell> = [],
  squeeze: Squeeze? = none,
  // The one from an earlier day that it replaced, in case it's taken back.
  replaced_squeeze: Squeeze? = none,
  squeeze_skipped_on: Date? = none,
  name: Text = "",
  acres: Acres? = none,
  method: Method? = none,
  flows: List<Flow> = [],
  allotment: AcreFeet? = none,
  travel: WaitHours? = none,
  notice: WaitHours? = 48,
  longest_run: RunHours? = 48,
  first_start: ClockHour = 6,
  last_start: ClockHour = 18,
  wishes: Wishes = Wishes {},
}

pub Soak is Json
pub Feel is Json
pub Rain is Json
pub Squeeze is Json
pub Start is Json
pub Wishes is Json
pub Slip is Json

// See older_saves/ for the order that was once saved here.
pub Answers is Json { removed = ["placed"] }

pub fn Start.hour_from(self, today: Date) -> Int { days_between(today, @date) * 24 + @hour }

pub fn Slip.new(job: Job, plan: Plan, today: Date) -> Slip {
  claim result.order == plan.order and result.dry_days == plan.dry_waiting + plan.dry_filling
  claim plan.days.last() is some(last)
    and result.stays_short == (last.evening < job.estimate.zone.stress_line)

  Slip {
    day: today,
    order: plan.order,
    dry_days: plan.dry_days(),
    stays_short: job.stays_short(plan),
  }
}

pub fn Slip.stated(self) -> DryDays { DryDays { count: @dry_days, is_at_least: @stays_short } }

// What the district is asked for: the start, in hours from a fixed day, the flow and the duration.
pub fn Slip.request(self) -> (Int, Flow, RunHours) {
  (@day.day_number() * 24 + @order.start, @order.flow, @order.hours)
}

// When it has the ditch, in hours from that same day. `clocks` counts from the order's own.
pub fn Slip.run(self, clocks: Clocks) -> Run { Run(@order, clocks).shifted(@day.day_number()) }

table soak_band(soak: Soak) -> Band? {
  :soaked    => Band { driest: 90, likely: 100, wettest: 100 }
  :mostly    => Band { driest: 70, likely: 80, wettest: 90 }
  :light     => Band { driest: 50, likely: least_soak_percent, wettest: 70 }
  :forgotten => none
}

pub table feel_band(feel: Feel) -> Band {
  :dry   => Band { driest: 0, likely: 12, wettest: 25 }
  :damp  => Band { driest: 25, likely: 37, wettest: 50 }
  :moist => Band { driest: 50, likely: 62, wettest: 75 }
  :wet   => Band { driest: 75, likely: 87, wettest: 100 }
}

pub fn Answers.last_watered(self) -> Date? {
  if @soak == :forgotten { none } else { @watered_on }
}

// Of a watering and a squeeze on the same day, the one that's entered last is taken as the later.
fn Squeeze.is_before(self, watered_on: Date) -> Bool {
  @date < watered_on or (@date == watered_on and @is_watering_newer)
}

// A squeeze counts until the field is watered, and a watering that isn't known may have been as
// late as the day that was said. Each soil has its own signs, so a squeeze that was read against
// another soil's doesn't count either.
pub fn Answers.standing_squeeze(self) -> Squeeze? {
  squeeze = try @squeeze
  watered_by = if @soak == :forgotten { @forgotten_on } else { @watered_on }
  if watered_by is some(date) and squeeze.is_before(date) { return none }
  if @soil == squeeze.soil { squeeze } else { none }
}

// Sorts a date that's typed today into one that counts and one that's refused.
pub fn judge_date(typed: Date?, today: Date) -> (Date?, Date?) {
  if typed is some(date) and date > today { (none, typed) } else { (typed, none) }
}

// What a date's field holds. A refused one is cleared when its day comes, to be entered again.
fn showing(counted: Date?, refused: Date?, today: Date) -> Date? {
  if counted is none and refused is some(date) and date > today { refused } else { counted }
}

pub fn Answers.typed_watering(self, today: Date) -> Date? {
  showing(@watered_on, @refused_watering, today)
}

pub fn Rain.typed_date(self, today: Date) -> Date? { showing(@date, @refused_date, today) }

pub fn Answers.set_watered_on(edit self, typed: Date?, today: Date) {
  // It's the last watering just if its day has come, and otherwise there's none.
  claim @watered_on == if typed is some(date) and date <= today { typed } else { none }

  (@watered_on, @refused_watering) = judge_date(typed, today)
  @doubtful_run_on = none
  if edit @squeeze is some(squeeze) { squeeze.is_watering_newer = true }
  if edit @replaced_squeeze is some(squeeze) { squeeze.is_watering_newer = true }
}

pub fn Answers.set_soak(edit self, soak: Soak, today: Date) {
  // The estimate never starts from a squeeze that the watering could have followed.
  claim if @standing_squeeze() is some(squeeze) {
    if soak == :forgotten {
      squeeze.date >= today
    } else if @watered_on is some(date) {
      squeeze.date >= date
    }
  }

  @soak = soak
  if soak == :forgotten { @forgotten_on = today }
}

pub fn Answers.record_squeeze(edit self, squeeze: Squeeze) {
  if @squeeze?.date != squeeze.date { @replaced_squeeze = @squeeze }
  @squeeze = squeeze
}

// Going without a squeeze also takes back one that was given today.
pub fn Answers.skip_squeeze(edit self, today: Date) {
  if @squeeze?.date == today { @squeeze = @replaced_squeeze.take() }
  @squeeze_skipped_on = today
}

// The last day on which the soil's state was known, and what it was.
fn Answers.last_known(self) -> (Date, Band)? {
  if @standing_squeeze() is some(squeeze) { return (squeeze.date, feel_band(squeeze.feel)) }
  (try @watered_on, try soak_band(try @soak))
}

// A squeeze is taken to have felt the rain of its own day, but rain adds to that day's watering.
pub fn Answers.counts_rain_on(self, date: Date) -> Bool {
  if @standing_squeeze() is some(squeeze) { return date > squeeze.date }
  @last_watered() is some(watered) and date >= watered
}

// The rain that may have fallen just after the squeeze, on the same day. One that was taken today
// has the last word, since it can be taken again.
fn Answers.doubtful_rain(self, today: Date) -> Depth {
  squeeze = @standing_squeeze() else return 0
  if squeeze.date == today { return 0 }
  @rain.filter(rain => rain.date == squeeze.date).sum(rain => (rain.inches?.units else 0) * 10)
}

fn Answers.rainfall(self, rain: Rain, today: Date) -> Rainfall? {
  // Rain whose date was refused has none, so it's left out on every day.
  claim if rain.date is none { result is none }

  (date, inches) = (try rain.date, try rain.inches)
  days_ago = days_between(date, today)
  if days_ago < 0 or not @counts_rain_on(date) { return none }
  Rainfall { days_ago, depth: inches.units * 10 }
}

pub fn Answers.add_rain(edit self, date: Date?) {
  id = (@rain.map(rain => rain.id).max() else 0) + 1
  @rain.push(Rain { id, date })
}

pub fn Rain.set_date(edit self, typed: Date?, today: Date) {
  // It has a day just if that has come.
  claim @date == if typed is some(date) and date <= today { typed } else { none }
  claim @inches == old @inches

  (@date, @refused_date) = judge_date(typed, today)
}

// The answers that an order was placed with still give the same forecast.
// An earlier slip may have been written on other answers, and then it has none.
pub fn Answers.forecast(self, slip: Slip, clocks: Clocks) -> (Job, Plan)? {
  job = try @job(slip.day, slip.order.start, clocks: clocks)
  plans = job.plans(slip.order.start)
  plan = try plans.first_where(it => it.order == slip.order and it.dry_days() == slip.dry_days)
  (job, copy plan)
}

// Whether the part that ran was forecast to leave the soil as full as "Lightly" would say.
pub fn Answers.is_soak_worth_asking(self, slip: Slip, ran: Order, clocks: Clocks) -> Bool {
  (job, _) = @forecast(slip, clocks) else return false
  job.filled_by(ran) * 100 >= job.estimate.zone.capacity * least_soak_percent
}

// A delivery becomes the last watering, and the grower is asked how it went.
pub fn Answers.count_as_watering(edit self, ended_on: Date, is_soak_worth_asking: Bool) {
  if is_soak_worth_asking {
    @set_watered_on(ended_on, ended_on)
    @soak = none
  } else {
    // With no date, a press on "Lightly" can't count this run. It takes a watering that's entered.
    @set_watered_on(none, ended_on)
    @set_soak(:forgotten, ended_on)
    @doubtful_run_on = ended_on
  }

  @squeeze = none
  @replaced_squeeze = none
  @rain_checked_on = none
}

// It's none while an answer is missing, or if nothing recent is known about the soil.
pub fn Answers.estimate(self, today: Date) -> Estimate? {
  // Rain that's yet to fall is never counted.
  claim if result is some(known) {
    every fall in known.rain { fall.days_ago >= 0 }
  }

  // Each day has its own weather and stage, whichever day it's seen from.
  claim if result is some(known) {
    every day: DayNumber {
      if day >= today.day_number() - known.days_ago {
        known.demand(day - today.day_number()) == @demand_on(day, today)
      }
    }
  }

  (crop, stage, _) = (try @crop, try @stage, try @past_weather)
  coming_demand = daily_demand(crop, stage, try @coming_weather)
  (known_on, band) = try @last_known()
  days_ago = try DaysAgo.of(days_between(known_on, today))
  zone = root_zone(try @soil, crop, stage)

  // An earlier slip's forecast is seen from its own day, and the answers may have changed since.
  last_replaced = @earlier_stages.map(it => it.until).max() else today
  last_change = max(today, max(@weather_given_on else today, last_replaced))
  demands = List.filled_by(
    days_between(known_on, last_change),
    i => @demand_on(known_on.day_number() + i, today) else panic("the weather is given"),
  )

  Estimate {
    zone,
    band: Band { ..band, wettest: min(100, band.wettest + zone.percent(@doubtful_rain(today))) },
    days_ago,
    rain: @rain.filter_map(rain => @rainfall(rain, today)),
    is_rain_gauged: @is_rain_gauged,
    demands,
    coming_demand,
  }
}

pub fn Answers.district(self) -> District? {
  if @flows.is_empty() or @first_start > @last_start { return none }
  District {
    flows: @flows,
    allotment: try @allotment,
    notice: try @notice,
    travel: try @travel,
    longest_run: try @longest_run,
    first_start: @first_start,
    last_start: @last_start,
  }
}

pub fn Answers.job(self, today: Date, soonest: Hour, clocks: Clocks = Clocks {}) -> Job? {
  // The flows and the allotment that an order is held to are the ones that the grower gave.
  claim if result is some(job) {
    job.district.flows == @flows and job.district.allotment == @allotment
  }

  // So are the district's other terms.
  claim if result is some(job) {
    (job.district.travel == @travel
        and job.district.notice == @notice
        and job.district.longest_run == @longest_run)
      and (job.district.first_start, job.district.last_start) == (@first_start, @last_start)
  }

  claim if result is some(job) {
    job.estimate == @estimate(today)
      and job.acres == @acres
      and (job.soonest, job.clocks) == (soonest, clocks)
  }

  // There's no order without a squeeze or a watering's date, whatever else is answered or skipped.
  claim if @squeeze is none and @watered_on is none { result is none }

  Job {
    estimate: try @estimate(today),
    acres: try @acres,
    efficiency: (try @method).efficiency,
    district: try @district(),
    soonest,
    clocks,
  }
}
