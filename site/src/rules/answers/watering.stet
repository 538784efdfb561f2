// The last thing that's known of the soil, which is a watering or a squeeze.
part of answers

// How full "Lightly" takes the root zone to be, which is the least that a grower can answer.
pub const least_soak_percent = 60

// How well the last watering filled the root zone.
pub type Soak = soaked | mostly | light | forgotten

// How a handful of soil behaves when it's squeezed.
pub type Feel = dry | damp | moist | wet

// `is_watering_newer` says that the watering's date was entered after the squeeze was.
pub data Squeeze { date: Date, soil: Soil, feel: Feel, is_watering_newer: Bool = false }

pub Soak is Json
pub Feel is Json
pub Squeeze is Json

table soak_band(soak: Soak) -> Band? {
  :soaked    => Band { driest: 90, likely: 100, wettest: 100 }
  :mostly    => Band { driest: 70, likely: 80, wettest: 90 }
  :light     => Band { driest: 50, likely: least_soak_percent, wettest: 70 }
  :forgotten => none
}

pub table feel_band(feel: Feel) -> Band {
  :dry   => Band { driest: 0, likely: 12, wettest: 25 }
  :damp  => Band { driest: 25, likely: 37, wettest: 50 }
  :moist => Band { driest: 50, likely: 62, wettest: 75 }
  :wet   => Band { driest: 75, likely: 87, wettest: 100 }
}

pub fn OwnAnswers.last_watered(self) -> Date? {
  if @soak == :forgotten { none } else { @watered_on.value.counted }
}

// Of a watering and a squeeze on the same day, the one that's entered last is taken as the later.
fn Squeeze.is_before(self, watered_on: Date) -> Bool {
  @date < watered_on or (@date == watered_on and @is_watering_newer)
}

// A squeeze counts until the field is watered, and a watering that isn't known may have been as
// late as the day that was said. Each soil has its own signs, so a squeeze that was read against
// another soil's doesn't count either.
pub fn OwnAnswers.standing_squeeze(self) -> Squeeze? {
  squeeze = try @squeeze
  watered_by = if @soak == :forgotten { @forgotten_on } else { @watered_on.value.counted }
  if watered_by is some(date) and squeeze.is_before(date) { return none }
  if @soil == squeeze.soil { squeeze } else { none }
}

pub fn OwnAnswers.set_watered_on(edit self, typed: Date?, today: Date) {
  // It's the last watering just if its day has come, and otherwise there's none.
  claim @watered_on.value.counted
    == if typed is some(date) and date <= today { typed } else { none }

  @watered_on.value = EnteredDate(typed, today)
  @doubtful_run_on = none
  if edit @squeeze is some(squeeze) { squeeze.is_watering_newer = true }
  if edit @replaced_squeeze is some(squeeze) { squeeze.is_watering_newer = true }
}

pub fn OwnAnswers.set_soak(edit self, soak: Soak, today: Date) {
  // The estimate never starts from a squeeze that the watering could have followed.
  claim if @standing_squeeze() is some(squeeze) {
    if soak == :forgotten {
      squeeze.date >= today
    } else if @watered_on.value.counted is some(date) {
      squeeze.date >= date
    }
  }

  @soak = soak
  if soak == :forgotten { @forgotten_on = today }
}

pub fn OwnAnswers.record_squeeze(edit self, squeeze: Squeeze) {
  if @squeeze?.date != squeeze.date { @replaced_squeeze = @squeeze }
  @squeeze = squeeze
}

// Going without a squeeze also takes back one that was given today.
pub fn OwnAnswers.skip_squeeze(edit self, today: Date) {
  if @squeeze?.date == today { @squeeze = @replaced_squeeze.take() }
  @squeeze_skipped_on = today
}

// A delivery becomes the last watering, and the grower is asked how it went.
pub fn Answers.count_as_watering(edit self, ended_on: Date, is_soak_worth_asking: Bool) {
  if is_soak_worth_asking {
    @own.set_watered_on(ended_on, ended_on)
    @own.soak = none
  } else {
    // With no date, a press on "Lightly" can't count this run. It takes a watering that's entered.
    @own.set_watered_on(none, ended_on)
    @own.set_soak(:forgotten, ended_on)
    @own.doubtful_run_on = ended_on
  }

  @own.squeeze = none
  @own.replaced_squeeze = none
  @sky.rain_checked_on = none
}

// The last day on which the soil's state was known, and what it was.
fn OwnAnswers.last_known(self) -> (Date, Band)? {
  if @standing_squeeze() is some(squeeze) { return (squeeze.date, feel_band(squeeze.feel)) }
  (try @watered_on.value.counted, try soak_band(try @soak))
}
