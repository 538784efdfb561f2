// The rules count wall-clock hours from a day's midnight. This relates them to real moments, so
// that notice and travel time are their true length on the days when the clocks change.
import locale
import time { Date, TimeOfDay }
import ./rules/canal { Hour, WaitHours }
import ./rules/clocks { Clocks }

// No run ends later than this, even with the last start, the longest canal and the longest run.
const days_planned = 52

pub fn date_of(at: Moment) -> Date {
  locale.local_date(at) else panic("the device has no time zone")
}

pub fn date_after(today: Date, days: Int) -> Date {
  Date.from_day_number(today.day_number() + days)
}

pub fn moment(today: Date, hour: Hour) -> Moment {
  of_day = TimeOfDay { hour: hour % 24, minute: 0, second: 0, ms: 0 }
  locale.moment_at(date_after(today, hour / 24), of_day) else panic("the device has no time zone")
}

// How many hours the wall clock has gained since today began.
fn gain(today: Date, hour: Hour) -> Int {
  hour - (moment(today, hour) - moment(today, 0)).ms() / 1h.ms()
}

// The next change of clocks, if it's soon enough for an order to meet it. It's taken as one hour,
// and a change of less than that isn't noticed.
pub fn clocks(today: Date) -> Clocks {
  for day in 0..days_planned {
    if gain(today, day * 24 + 24) == 0 { continue }
    for hour in day * 24 + 1..=day * 24 + 24 {
      shift = gain(today, hour)
      if shift != 0 {
        return Clocks { changed_at: hour, shift: shift.clamp(-1, 1) }
      }
    }
  }

  Clocks {}
}

// The first whole hour for which there's still time to give notice, to the minute.
pub fn soonest(today: Date, now: Moment, notice: WaitHours) -> Hour {
  var hour = max(0, notice - 1)
  while moment(today, hour) + 1m <= now + 1h * notice { hour += 1 }
  hour
}
