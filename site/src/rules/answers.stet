// What the grower has told us about a field. Answers have real dates, so they still mean the same
// thing on a later visit.
import format { Flat }
import json { Json }
import time { Date, DayNumber, days_between }
import ./agronomy { Crop, Method, Soil, Stage, Weather, daily_demand, root_zone }
import ./balance { Depth }
import ./canal { AcreFeet, ClockHour, District, Flow, Hour, Hundredths, RunHours, WaitHours }
import ./clocks { Clocks }
import ./estimate { Band, DaysAgo, Estimate, Rainfall }
import ./plan { Acres, Job }

part answers/job, answers/rain, answers/stages, answers/watering, answers/weather
part answers/entered_date, answers/field, answers/saved_form, proofs/answers

// A new answer goes in one of the three records below, with a default, and is then saved.
pub data Answers {
  own: OwnAnswers = OwnAnswers {},
  sky: Sky = Sky {},
  terms: Terms = Terms {},
  allotment: AcreFeet? = none,
}

// What's asked of each field. The rest of its answers are the whole farm's.
pub data OwnAnswers {
  soil: Soil? = none,
  crop: Crop? = none,
  stage: Stage? = none,
  stage_chosen_on: Date? = none,
  earlier_stages: List<EarlierStage> = [],
  soak: Soak? = none,
  watered_on: Flat<EnteredDate> = Flat(EnteredDate {}),
  // The day that the grower said that the last watering wasn't known.
  forgotten_on: Date? = none,
  // The day that the last watering ended, if it was a delivery that can't be counted from.
  doubtful_run_on: Date? = none,
  squeeze: Squeeze? = none,
  // The one from an earlier day that it replaced, in case it's taken back.
  replaced_squeeze: Squeeze? = none,
  squeeze_skipped_on: Date? = none,
  name: Text = "",
  acres: Acres? = none,
  method: Method? = none,
  wishes: Wishes = Wishes {},
}

// The rain and the weather.
pub data Sky {
  rain: List<Rain> = [],
  is_rain_gauged: Bool = false,
  rain_checked_on: Date? = none,
  past_weather: Weather? = none,
  coming_weather: Weather? = none,
  weather_given_on: Date? = none,
  earlier_weather: List<Spell> = [],
}

// The district's terms, apart from the allotment.
pub data Terms {
  flows: List<Flow> = [],
  travel: WaitHours? = none,
  notice: WaitHours? = 48,
  longest_run: RunHours? = 48,
  first_start: ClockHour = 6,
  last_start: ClockHour = 18,
}

pub data Start { date: Date, hour: ClockHour }

// Where the grower wants something other than what's suggested.
pub data Wishes { flow: Flow? = none, start: Start? = none }

pub Start is Json
pub Wishes is Json

pub fn Start.hour_from(self, today: Date) -> Int { days_between(today, @date) * 24 + @hour }
