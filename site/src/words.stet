// How quantities and times are written.
import locale
import time { Date, TimeOfDay }
import ./rules/canal { ClockHour, Hundredths }
import ./rules/farm { Farm }
import ./rules/slip { DryDays }
import ./wall_clock

// A number without the zeros at its end, so that 2.50 is "2.5".
pub fn trimmed(number: Hundredths) -> Text {
  text = number.text()
  text.strip_suffix(".00") else text.strip_suffix("0") else text
}

pub fn o_clock(hour: ClockHour) -> Text {
  locale.time(TimeOfDay { hour, minute: 0, second: 0, ms: 0 })
}

pub fn cfs(flow: Hundredths) -> Text { "{trimmed(flow)} cfs" }

pub fn hours(count: Int) -> Text { count.with_noun("hour", "hours") }

pub fn dry_days(count: Int) -> Text { count.with_noun("dry day", "dry days") }

fn caveat(dry: DryDays) -> Str {
  if dry.is_at_least { "at least " } else { "" }
}

// As in "at least 3 dry days", and "at least 3".
pub fn stated_days(dry: DryDays) -> Text { "{caveat(dry)}{dry_days(dry.count)}" }
pub fn stated_count(dry: DryDays) -> Text { "{caveat(dry)}{dry.count}" }

pub fn capitalized(phrase: Str) -> Text { phrase[..1].upper_ascii() + phrase[1..] }

// Thousandths of an inch, to the nearest hundredth.
pub fn inches(depth: Int) -> Hundredths { Hundredths.units((depth + 5) / 10) }

pub fn day(date: Date) -> Text {
  "{locale.date(date, :short_weekday)}, {locale.date(date, :month_and_day)}"
}

pub fn day_and_time(at: Moment) -> Text {
  "{day(wall_clock.date_of(at))} at {locale.moment_time(at)}"
}

// As in "A, B and C".
pub fn listed(items: [Text]) -> Text {
  if items.size < 2 { return items.join("") }
  "{items[..items.size - 1].join(", ")} and {items[items.size - 1]}"
}

// As in "North's order", or "North's and West's orders".
pub fn orders_of(farm: Farm, numbers: [Int]) -> Text {
  owners = listed(numbers.sorted().map(number => "{farm.name(number)}'s"))
  if numbers.size == 1 { "{owners} order" } else { "{owners} orders" }
}
