// A field to look at before describing your own.
import time { Date }
import ./answers { Answers, Rain }

pub fn example(today: Date) -> Answers {
  Answers {
    soil: :loam,
    crop: :corn,
    stage: :peak,
    stage_chosen_on: today,
    soak: :soaked,
    watered_on: today.plus_days(-7),
    rain: [Rain { id: 1, date: today.plus_days(-3), inches: 0.6 }],
    is_rain_gauged: true,
    rain_checked_on: today,
    past_weather: :warm,
    coming_weather: :warm,
    weather_given_on: today,
    name: "Example",
    acres: 40,
    method: :furrows,
    flows: [5, 10, 15],
    allotment: 60,
    travel: 6,
  }
}
