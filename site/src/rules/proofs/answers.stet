// An answer that's corrected or taken back leaves no trace, and nor does time passing.
part of answers

// A date is saved at each key, so it passes through other days on the way to the one that's meant.
pub proof fn only_the_last_date_typed_counts(
  given: Answers,
  on_the_way: Date?,
  meant: Date?,
  today: Date,
) {
  claim watered(watered(given, on_the_way, today), meant, today) == watered(given, meant, today)
}

// Going without a squeeze comes to the same, whether or not one was tried first.
pub proof fn a_squeeze_can_be_taken_back(given: Answers, tried: Squeeze) {
  claim skipped(squeezed(given, tried), tried.date).own.squeeze
    == skipped(given, tried.date).own.squeeze
}

// With no answer changed, a day wants the same water whichever day it's seen from.
pub proof fn time_passing_changes_no_day(given: Answers, today: Date, later: Date, day: DayNumber) {
  require given.sky.weather_given_on is not none

  spec (from_today, from_later) = (day - today.day_number(), day - later.day_number())
  claim if given.estimate(today) is some(first) and given.estimate(later) is some(second) {
    from_today < -first.days_ago or first.demand(from_today) == second.demand(from_later)
  }
}

spec fn watered(given: Answers, date: Date?, today: Date) -> Answers {
  var changed = given
  changed.own.set_watered_on(date, today)
  changed
}

spec fn squeezed(given: Answers, squeeze: Squeeze) -> Answers {
  var changed = given
  changed.own.record_squeeze(squeeze)
  changed
}

spec fn skipped(given: Answers, today: Date) -> Answers {
  var changed = given
  changed.own.skip_squeeze(today)
  changed
}
