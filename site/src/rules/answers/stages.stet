// How thirsty the crop is on each day. The page can't know when a stage changed, so each day takes
// the thirstiest of the stage that it had and those that were chosen later.
part of answers

// A stage that was chosen on one day, and replaced on the day `until`.
pub data EarlierStage { until: Date, stage: Stage }

pub EarlierStage is Json

// What the crop wants on the day with this number.
fn Answers.demand_on(self, day: Int, today: Date) -> Depth? {
  (crop, weather) = (try @own.crop, try @sky.weather_on(day, today))
  earlier = @own.earlier_stages
    .filter(it => day < it.until.day_number())
    .map(it => daily_demand(crop, it.stage, weather))
  max(daily_demand(crop, try @own.stage, weather), earlier.max() else 0)
}

// Another crop starts afresh, at the stage that's showing.
pub fn Answers.set_crop(edit self, crop: Crop, today: Date) {
  claim @own.crop == crop and @own.stage == old @own.stage
  claim if old @own.crop == crop {
    self == old self
  } else {
    @own.earlier_stages.is_empty() and @own.stage_chosen_on == today
  }

  if @own.crop == crop { return }
  @own.crop = crop
  @own.stage_chosen_on = today
  @own.earlier_stages = []
}

pub fn Answers.set_stage(edit self, stage: Stage, today: Date) {
  claim @own.stage == stage and @own.stage_chosen_on == today

  // Only the last choice on a day counts.
  claim if old @own.stage_chosen_on == today {
    self == Answers { ..old self, own: OwnAnswers { ..old @own, stage } }
  }

  // Replacing a stage from another day never makes a day that's over less thirsty. That day takes
  // the new stage just if it's thirstier.
  claim if old @own.stage_chosen_on != today and @own.crop is some(crop) {
    every day: DayNumber {
      if day < today.day_number()
          and (old self).demand_on(day, today) is some(before)
          and @sky.weather_on(day, today) is some(weather) {
        @demand_on(day, today) == max(before, daily_demand(crop, stage, weather))
      }
    }
  }

  if @own.stage_chosen_on != today and @own.stage is some(replaced) {
    @own.earlier_stages.push(EarlierStage { until: today, stage: replaced })
  }

  @own.stage = stage
  @own.stage_chosen_on = today
}
