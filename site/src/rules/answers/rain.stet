// The rain that was entered, and which of it a field counts.
part of answers

pub type Inches = Decimal(2) where 0 <= it <= 50, "Enter from 0 to 50 inches."

// The date and the amount are blank while a row is being filled in.
pub data Rain { key id: Int, date: EnteredDate, inches: Inches? = none }

pub fn Rain.set_date(edit self, typed: Date?, today: Date) {
  // It has a day just if that has come.
  claim @date.counted == if typed is some(date) and date <= today { typed } else { none }
  claim @inches == old @inches

  @date = EnteredDate(typed, today)
}

pub fn Sky.add_rain(edit self, date: Date?) {
  id = (@rain.map(rain => rain.id).max() else 0) + 1
  @rain.push(Rain { id, date: EnteredDate { counted: date } })
}

// A squeeze is taken to have felt the rain of its own day, but rain adds to that day's watering.
pub fn OwnAnswers.counts_rain_on(self, date: Date) -> Bool {
  if @standing_squeeze() is some(squeeze) { return date > squeeze.date }
  @last_watered() is some(watered) and date >= watered
}

// The rain that may have fallen just after the squeeze, on the same day. One that was taken today
// has the last word, since it can be taken again.
fn Answers.doubtful_rain(self, today: Date) -> Depth {
  squeeze = @own.standing_squeeze() else return 0
  if squeeze.date == today { return 0 }
  @sky.rain
    .filter(rain => rain.date.counted == squeeze.date)
    .sum(rain => (rain.inches?.units else 0) * 10)
}

fn Answers.rainfall(self, rain: Rain, today: Date) -> Rainfall? {
  // Rain whose date was refused has none, so it's left out on every day.
  claim if rain.date.counted is none { result is none }

  (date, inches) = (try rain.date.counted, try rain.inches)
  days_ago = days_between(date, today)
  if days_ago < 0 or not @own.counts_rain_on(date) { return none }
  Rainfall { days_ago, depth: inches.units * 10 }
}
