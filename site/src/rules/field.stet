// A field's answers come in two parts: its own, and those that the whole farm shares.
import json { Json }
import time { Date }
import ./agronomy { Crop, Method, Soil, Stage, Weather }
import ./answers { Answers, EarlierStage, Rain, Soak, Spell, Squeeze, Wishes }
import ./canal { AcreFeet, ClockHour, Flow, Hundredths, RunHours, WaitHours }
import ./plan { Acres }

pub data Field {
  soil: Soil? = none,
  crop: Crop? = none,
  stage: Stage? = none,
  stage_chosen_on: Date? = none,
  earlier_stages: List<EarlierStage> = [],
  soak: Soak? = none,
  watered_on: Date? = none,
  refused_watering: Date? = none,
  forgotten_on: Date? = none,
  doubtful_run_on: Date? = none,
  // The rain is the farm's, but each field is asked about it when it's new or has just been
  // watered.
  has_checked_rain: Bool = false,
  squeeze: Squeeze? = none,
  replaced_squeeze: Squeeze? = none,
  squeeze_skipped_on: Date? = none,
  name: Text = "",
  acres: Acres? = none,
  method: Method? = none,
  wishes: Wishes = Wishes {},
  // The acre-feet that other fields' deliveries have taken off the allotment.
  used_elsewhere: Hundredths = 0,
}

// The district's terms, apart from the allotment.
pub data Terms {
  flows: List<Flow> = [],
  travel: WaitHours? = none,
  notice: WaitHours? = 48,
  longest_run: RunHours? = 48,
  first_start: ClockHour = 6,
  last_start: ClockHour = 18,
}

pub data Shared {
  rain: List<Rain> = [],
  is_rain_gauged: Bool = false,
  rain_checked_on: Date? = none,
  past_weather: Weather? = none,
  coming_weather: Weather? = none,
  weather_given_on: Date? = none,
  earlier_weather: List<Spell> = [],
  terms: Terms = Terms {},
  allotment: AcreFeet? = none,
}

pub Field is Json
pub Terms is Json
pub Shared is Json

pub fn Field.new(given: Answers) -> Field {
  Field {
    soil: given.soil,
    crop: given.crop,
    stage: given.stage,
    stage_chosen_on: given.stage_chosen_on,
    earlier_stages: given.earlier_stages,
    soak: given.soak,
    watered_on: given.watered_on,
    refused_watering: given.refused_watering,
    forgotten_on: given.forgotten_on,
    doubtful_run_on: given.doubtful_run_on,
    has_checked_rain: given.rain_checked_on is not none,
    squeeze: given.squeeze,
    replaced_squeeze: given.replaced_squeeze,
    squeeze_skipped_on: given.squeeze_skipped_on,
    name: given.name,
    acres: given.acres,
    method: given.method,
    wishes: given.wishes,
  }
}

// A start or a flow that was chosen for the old answers may be a bad one for the new.
pub fn Field.take_in(edit self, changed: Answers) {
  self = Field { ..Field(changed), wishes: Wishes {}, used_elsewhere: @used_elsewhere }
}

pub fn Terms.new(given: Answers) -> Terms {
  Terms {
    flows: given.flows,
    travel: given.travel,
    notice: given.notice,
    longest_run: given.longest_run,
    first_start: given.first_start,
    last_start: given.last_start,
  }
}

pub fn Shared.new(given: Answers) -> Shared {
  Shared {
    rain: given.rain,
    is_rain_gauged: given.is_rain_gauged,
    rain_checked_on: given.rain_checked_on,
    past_weather: given.past_weather,
    coming_weather: given.coming_weather,
    weather_given_on: given.weather_given_on,
    earlier_weather: given.earlier_weather,
    terms: Terms(given),
    allotment: given.allotment,
  }
}

pub fn Field.answers(self, shared: Shared) -> Answers {
  Answers {
    soil: @soil,
    crop: @crop,
    stage: @stage,
    stage_chosen_on: @stage_chosen_on,
    earlier_stages: @earlier_stages,
    soak: @soak,
    watered_on: @watered_on,
    refused_watering: @refused_watering,
    forgotten_on: @forgotten_on,
    doubtful_run_on: @doubtful_run_on,
    rain: shared.rain,
    is_rain_gauged: shared.is_rain_gauged,
    rain_checked_on: if @has_checked_rain { shared.rain_checked_on } else { none },
    past_weather: shared.past_weather,
    coming_weather: shared.coming_weather,
    weather_given_on: shared.weather_given_on,
    earlier_weather: shared.earlier_weather,
    squeeze: @squeeze,
    replaced_squeeze: @replaced_squeeze,
    squeeze_skipped_on: @squeeze_skipped_on,
    name: @name,
    acres: @acres,
    method: @method,
    flows: shared.terms.flows,
    allotment: shared.allotment,
    travel: shared.terms.travel,
    notice: shared.terms.notice,
    longest_run: shared.terms.longest_run,
    first_start: shared.terms.first_start,
    last_start: shared.terms.last_start,
    wishes: @wishes,
  }
}

// No answer is lost in being parted and put back together.
pub proof fn the_parts_make_the_whole(given: Answers) {
  claim Field(given).answers(Shared(given)) == given
}
