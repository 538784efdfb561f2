// Which questions are asked, and what each still needs before the grower can go on.
import time { Date }
import ./answers { Answers }
import ./canal { Hour }
import ./clocks { Clocks }

pub table Step | label: Str {
  soil         | "Soil"
  crop         | "Crop"
  watering     | "Watering"
  rain         | "Rain"
  weather      | "Weather"
  squeeze      | "Squeeze"
  field        | "Field"
  canal        | "Canal"
  order        | "Order"
}

pub fn needs_squeeze(answers: Answers, today: Date) -> Bool {
  answers.estimate(today)?.is_too_uncertain() else true
}

// What to tell a grower who tries to leave a step too soon, or none if the step is done.
pub fn missing(answers: Answers, step: Step, today: Date) -> Text? {
  match step {
    :soil if answers.own.soil is none => "Choose a soil."
    :crop if answers.own.crop is none => "Choose a crop."
    :crop if answers.own.stage is none => "Choose how far along it is."
    :watering => missing_watering(answers, today)
    :rain => missing_rain(answers, today)
    :weather if answers.sky.past_weather is none => "Choose the weather that you've had."
    :weather if answers.sky.coming_weather is none => "Choose the weather that's coming."
    :squeeze if is_squeeze_due(answers, today) => "Choose the handful that's most like yours."
    :field if answers.own.acres is none => "Enter the size of the field."
    :field if answers.own.method is none => "Choose how you water it."
    :canal => missing_canal(answers)
    else => none
  }
}

fn missing_watering(answers: Answers, today: Date) -> Text? {
  if answers.own.soak is none { return "Choose how well it soaked in." }
  if answers.own.soak == :forgotten { return none }
  date =
    answers.own.watered_on.value.showing(today) else return "Enter the day that the watering ended."
  if date > today { "That day hasn't come yet." } else { none }
}

fn missing_rain(answers: Answers, today: Date) -> Text? {
  for rain in answers.sky.rain {
    (some(date), some(_)) = (rain.date.showing(today), rain.inches)
      else return "Give each rain a day and an amount, or remove it."
    if date > today { return "Only count rain that has already fallen." }
  }

  if answers.sky.rain_checked_on is none { "Say whether it has rained." } else { none }
}

// A squeeze can be put off for the day, as long as there's some estimate to go on.
fn is_squeeze_due(answers: Answers, today: Date) -> Bool {
  is_skipped = answers.own.squeeze_skipped_on == today and answers.estimate(today) is not none
  needs_squeeze(answers, today) and not is_skipped
}

fn missing_canal(answers: Answers) -> Text? {
  if answers.terms.flows.is_empty() { return "Add at least one flow." }
  if answers.terms.first_start > answers.terms.last_start {
    return "The latest start is before the earliest."
  }

  if answers.district() is none { "Fill in each of the district's numbers." } else { none }
}

// The furthest step that the answers allow.
pub fn first_open(answers: Answers, today: Date) -> Step {
  claim result == :order or missing(answers, result, today) is not none
  claim every step: Step {
    if Int(step) < Int(result) { missing(answers, step, today) is none }
  }

  Step.all.first_where(step => missing(answers, step, today) is not none) else :order
}

// The last screen is never blank: answers that leave no step open are enough to plan with.
pub proof fn finished_answers_make_a_job(
  answers: Answers,
  today: Date,
  soonest: Hour,
  clocks: Clocks,
) {
  require first_open(answers, today) == :order
  claim if answers.job(today, soonest, clocks: clocks) returns job { job is not none }
}

// The steps to list. The squeeze is among them only once it's been asked for or taken.
pub fn steps(answers: Answers, today: Date, current: Step) -> List<Step> {
  is_asked = Int(first_open(answers, today)) >= Int(Step.squeeze) and needs_squeeze(answers, today)
  has_squeeze = is_asked or current == :squeeze or answers.own.standing_squeeze() is not none
  Step.all.filter(step => step != :squeeze or has_squeeze)
}
