// What the grower has told us about a field. Answers have real dates, so they still mean the same
// thing on a later visit.
import json { Json }
import time { Date, DayNumber, days_between }
import ./agronomy { Crop, Method, Soil, Stage, Weather, daily_demand, root_zone }
import ./balance { Depth }
import ./canal { AcreFeet, ClockHour, District, Flow, Hour, RunHours, WaitHours }
import ./clocks { Clocks }
import ./estimate { Band, DaysAgo, Estimate, Rainfall }
import ./plan { Acres, Job }

part answers/job, answers/rain, answers/stages, answers/watering, answers/weather, proofs/answers

pub data Start { date: Date, hour: ClockHour }

// Where the grower wants something other than what's suggested.
pub data Wishes { flow: Flow? = none, start: Start? = none }

pub data Answers {
  soil: Soil? = none,
  crop: Crop? = none,
  stage: Stage? = none,
  stage_chosen_on: Date? = none,
  earlier_stages: List<EarlierStage> = [],
  soak: Soak? = none,
  watered_on: Date? = none,
  // What was typed for it, if that day hadn't come.
  refused_watering: Date? = none,
  // The day that the grower said that the last watering wasn't known.
  forgotten_on: Date? = none,
  // The day that the last watering ended, if it was a delivery that can't be counted from.
  doubtful_run_on: Date? = none,
  rain: List<Rain> = [],
  is_rain_gauged: Bool = false,
  rain_checked_on: Date? = none,
  past_weather: Weather? = none,
  coming_weather: Weather? = none,
  weather_given_on: Date? = none,
  earlier_weather: List<Spell> = [],
  squeeze: Squeeze? = none,
  // The one from an earlier day that it replaced, in case it's taken back.
  replaced_squeeze: Squeeze? = none,
  squeeze_skipped_on: Date? = none,
  name: Text = "",
  acres: Acres? = none,
  method: Method? = none,
  flows: List<Flow> = [],
  allotment: AcreFeet? = none,
  travel: WaitHours? = none,
  notice: WaitHours? = 48,
  longest_run: RunHours? = 48,
  first_start: ClockHour = 6,
  last_start: ClockHour = 18,
  wishes: Wishes = Wishes {},
}

pub Start is Json
pub Wishes is Json

// See older_saves/ for the order that was once saved here.
pub Answers is Json { removed = ["placed"] }

pub fn Start.hour_from(self, today: Date) -> Int { days_between(today, @date) * 24 + @hour }

// Sorts a date that's typed today into one that counts and one that's refused.
pub fn judge_date(typed: Date?, today: Date) -> (Date?, Date?) {
  if typed is some(date) and date > today { (none, typed) } else { (typed, none) }
}

// What a date's field holds. A refused one is cleared when its day comes, to be entered again.
fn showing(counted: Date?, refused: Date?, today: Date) -> Date? {
  if counted is none and refused is some(date) and date > today { refused } else { counted }
}
