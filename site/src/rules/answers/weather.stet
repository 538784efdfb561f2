// Which weather each day has. The forecast counts from the day that the weather was last changed,
// `past_weather` is for the days just before that, and the spells are for those before them.
part of answers

// The weather of the days before `until`, back to the spell before it.
pub data Spell { until: Date, weather: Weather }

pub Spell is Json

// Here `day` is a day's number. An order that an older page placed doesn't say when its weather was
// given, and takes that to be its own day.
fn Sky.weather_on(self, day: Int, today: Date) -> Weather? {
  if day >= (@weather_given_on else today).day_number() { return @coming_weather }
  spell = @earlier_weather.first_where(it => day < it.until.day_number()) else return @past_weather
  spell.weather
}

// Says the same of each day that's over, but with the forecast counted from today.
fn Sky.carry_weather_to(edit self, today: Date) {
  // The clock may have been set back since.
  until = min(@weather_given_on else today, today)
  if @earlier_weather.find_where(spell => spell.until >= until) is some(index) {
    @past_weather = @earlier_weather[index].weather
    @earlier_weather.truncate(index)
  }

  if until < today and @past_weather is some(weather) {
    @earlier_weather.push(Spell { until, weather })
    @past_weather = @coming_weather
  }

  @weather_given_on = today
}

// The days up to yesterday that "Lately" is about, which are all of them if there's no `since`.
pub data Lately { since: Date?, weather: Weather? }

pub fn Sky.lately(self, today: Date) -> Lately {
  var carried = copy self
  carried.carry_weather_to(today)
  Lately { since: carried.earlier_weather.last()?.until, weather: carried.past_weather }
}

pub fn Sky.set_lately(edit self, weather: Weather, today: Date) {
  // Just the days that were asked about change.
  spec since = (old self).lately(today).since
  claim every day: Int {
    if day >= today.day_number() {
      @weather_on(day, today) == old @coming_weather
    } else if since is some(first) and day < first.day_number() {
      @weather_on(day, today) == (old self).weather_on(day, today)
    }
  }

  claim @lately(today) == Lately { since, weather }

  @carry_weather_to(today)
  @past_weather = weather
}

pub fn Sky.set_forecast(edit self, weather: Weather, today: Date) {
  // It counts from today, and never changes the weather of a day that's over.
  claim every day: Int {
    if day >= today.day_number() {
      @weather_on(day, today) == weather
    } else if old @past_weather is not none {
      @weather_on(day, today) == (old self).weather_on(day, today)
    }
  }

  claim @weather_given_on == today

  @carry_weather_to(today)
  @coming_weather = weather
}
