// A date for something that has happened, such as rain or a watering.
part of answers

// One that hadn't come when it was typed is no answer, and is only kept as `refused` to say so.
pub data EnteredDate { counted: Date? = none, refused: Date? = none }

pub fn EnteredDate.new(typed: Date?, today: Date) -> EnteredDate {
  if typed is some(date) and date > today { return EnteredDate { refused: typed } }
  EnteredDate { counted: typed }
}

// What its input holds. A refused one is cleared when its day comes, to be entered again.
pub fn EnteredDate.showing(self, today: Date) -> Date? {
  if @counted is none and @refused is some(date) and date > today { @refused } else { @counted }
}
