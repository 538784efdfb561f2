// The questions about what has gone into the soil, and what has come out.
import icons { Icon }
import time { Date }
import ../rules/agronomy { Weather }
import ../rules/answers { EnteredDate, Inches, Rain, Soak, least_soak_percent }
import ../session
import ../words
import ./parts { Choice, Choices, Follow, Question }

table soak_words(soak: Soak) -> (Str, Str) {
  :soaked    => ("Soaked", "A full set. It was wet to the bottom of the roots.")
  :mostly    => ("Mostly", "Cut off early, or the far end came up short.")
  :light     => ("Lightly", "A quick pass that wet the top half.")
  :forgotten => ("I don't know", "You'll squeeze the soil instead.")
}

table weather_hint(weather: Weather) -> Str {
  :cool => "Highs under 70°F"
  :mild => "Highs in the 70s"
  :warm => "Highs of 80 to 95°F"
  :hot  => "Over 95°F, or windy"
}

pub view WateringQuestion() {
  fn save(date: Date?) {
    today = session.read_today()
    session.answer(it => it.own.set_watered_on(date, today))
  }

  fn choose(soak: Soak) {
    today = session.today
    session.answer(it => it.own.set_soak(soak, today))
  }

  <Question title="When did you last water?" lead="The moisture balance starts from that day.">
    <DoubtfulRun/>
    if session.given.own.soak != :forgotten {
      <label class="date">
        "The watering ended on"
        <DateInput saved={session.given.own.watered_on.value} on.enter={save(value)}/>
      </label>
      <RefusedDate refused={session.given.own.watered_on.value.refused}/>
    }
    <Choices legend="How well did it soak in?">
      for soak in Soak.all {
        (label, hint) = soak_words(soak)
        <Choice
          group="soak"
          label={label}
          hint={hint}
          is_chosen={session.given.own.soak == soak}
          on.choose={choose(soak)}
        />
      }
    </Choices>
  </Question>
}

view DateInput(saved: EnteredDate, on.enter: Date?, ...input) {
  live showing = saved.showing(session.today)
  var typed = @showing

  <Follow saved={@showing} typed={edit @typed}/>
  <input type="date" max="{session.today}" value={edit @typed} on.input={on.enter(@typed)} .../>
}

view RefusedDate(refused: Date?) {
  date = refused else return

  <small class="danger">
    if date > session.today {
      "{words.day(date)} hasn't come yet, so it doesn't count."
    } else {
      "{words.day(date)} hadn't come when you entered it, so it doesn't count until you enter it again."
    }
  </small>
}

pub view DoubtfulRun() {
  date = session.given.own.doubtful_run_on else return

  <p class="alert warning">
    "Your last watering ended on {words.day(date)}, but there's no forecast that it got the root zone {least_soak_percent}% full. So the balance starts from a squeeze, unless you enter a watering yourself."
  </p>
}

pub view RainQuestion() {
  fn confirm() {
    today = session.today
    session.answer(it => it.sky.rain_checked_on = today)
  }

  fn add() {
    yesterday = session.today.plus_days(-1)
    session.answer(it => it.sky.add_rain(yesterday))
  }

  <Question
    title="Has it rained since?"
    lead="Give each day's rain by itself. What the soil couldn't hold that day is gone, and isn't counted later."
    next_label={if session.given.sky.rain.is_empty() { "No rain" } else { "Next" }}
    on.confirm={confirm()}
  >
    if session.has_several {
      <p class="muted">
        "This list is for the whole farm, so give any rain that isn't on it yet. Each field counts it from its own watering or squeeze."
      </p>
    }
    <div class="rains" tabindex="-1">
      for index, rain in session.given.sky.rain { <RainRow rain={rain} number={index + 1}/> }
      <button type="button" on.click={add()}><Icon name={icons.cloud_rain}/>"Add a rain"</button>
    </div>
    if not session.given.sky.rain.is_empty() {
      <label>
        <input
          type="checkbox"
          checked={session.given.sky.is_rain_gauged}
          on.change={session.answer(it => it.sky.is_rain_gauged = checked)}
        />
        "I read this from a rain gauge"
      </label>
    }
  </Question>
}

view RainRow(rain: Rain, number: Int) {
  var typed_inches = rain.inches

  fn save_date(date: Date?) {
    today = session.read_today()
    save((it, row) => it[row].set_date(date, today))
  }

  fn save_inches(inches: Inches?) { save((it, row) => it[row].inches = inches) }

  fn remove() { save((it, row) => _ = it.remove(row)) }

  // Another tab may have removed this rain, and given its id to a new one.
  fn save(change: pure fn(edit List<Rain>, Size)) {
    id = rain.id
    session.answer_on(
      (farm, _) => farm.shared.sky.rain.filter(other => other.id == id),
      it => if it.sky.rain.find_where(other => other.id == id) is some(row) {
        change(edit it.sky.rain, row)
      },
    )
  }

  <Follow saved={rain.inches} typed={edit @typed_inches}/>
  <div class="rain">
    <DateInput aria-label="Day of rain {number}" saved={rain.date} on.enter={save_date(value)}/>
    <span class="input">
      <input
        inputmode="decimal"
        aria-label="Inches of rain {number}"
        autofocus={rain.inches is none}
        value={edit @typed_inches}
        on.input={save_inches(@typed_inches)}
      />
      <span class="muted">"in"</span>
    </span>
    <button type="button" class="ghost icon" aria-label="Remove rain {number}" on.click={remove()}>
      <Icon name={icons.x}/>
    </button>
    <RefusedDate refused={rain.date.refused}/>
    if rain.date.counted is some(date) and not session.given.own.counts_rain_on(date) {
      <small class="muted">
        if session.given.own.standing_squeeze()?.date == date {
          "That day's squeeze is taken to have felt this. If it fell afterward, squeeze again."
        } else if session.has_several {
          "This isn't added here, since this field starts from a later watering or squeeze."
        } else {
          "This isn't added, since the balance starts from a later watering or squeeze."
        }
      </small>
    }
  </div>
}

pub view WeatherQuestion() {
  live lately = session.given.sky.lately(session.today)

  fn set_lately(weather: Weather) {
    today = session.read_today()
    session.answer_on(
      (farm, field) => farm.answers(field).sky.lately(today).since,
      it => it.sky.set_lately(weather, today),
    )
  }

  fn set_forecast(weather: Weather) {
    today = session.read_today()
    session.answer(it => it.sky.set_forecast(weather, today))
  }

  <Question
    title="How has the weather been?"
    lead="A crop drinks nearly three times as much on a hot day as on a cool one."
  >
    <WeatherChoices
      group="past"
      legend={@lately.since.map(since => "Lately, since {words.day(since)}") else "Lately"}
      chosen={@lately.weather}
      on.choose={set_lately(value)}
    />
    <WeatherChoices
      group="coming"
      legend="In the forecast"
      chosen={session.given.sky.coming_weather}
      on.choose={set_forecast(value)}
    />
  </Question>
}

view WeatherChoices(group: Literal, legend: Str, chosen: Weather?, on.choose: Weather) {
  <Choices legend={legend}>
    for weather in Weather.all {
      <Choice
        group={group}
        label={weather.label}
        hint={weather_hint(weather)}
        is_chosen={chosen == weather}
        on.choose={on.choose(weather)}
      >
        <span class="weather weather-{weather.name}">
          match weather {
            :cool => <Icon name={icons.cloud}/>
            :mild => <Icon name={icons.cloud_sun}/>
            :warm => <Icon name={icons.sun}/>
            :hot => <Icon name={icons.thermometer_sun}/>
          }
        </span>
      </Choice>
    }
  </Choices>
}
