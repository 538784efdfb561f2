// A field to look at before describing your own.
import format { Flat }
import time { Date }
import ./answers { Answers, EnteredDate, OwnAnswers, Rain, Sky, Terms }

pub fn example(today: Date) -> Answers {
  Answers {
    own: OwnAnswers {
      soil: :loam,
      crop: :corn,
      stage: :peak,
      stage_chosen_on: today,
      soak: :soaked,
      watered_on: Flat(EnteredDate(today.plus_days(-7), today)),
      name: "Example",
      acres: 40,
      method: :furrows,
    },
    sky: Sky {
      rain: [Rain { id: 1, date: EnteredDate(today.plus_days(-3), today), inches: 0.6 }],
      is_rain_gauged: true,
      rain_checked_on: today,
      past_weather: :warm,
      coming_weather: :warm,
      weather_given_on: today,
    },
    terms: Terms { flows: [5, 10, 15], travel: 6 },
    allotment: 60,
  }
}
