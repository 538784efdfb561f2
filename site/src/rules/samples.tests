// Values that several of the rules' tests start from, and ways to vary them.
import time { Date }
import ./answers { Answers, EnteredDate, Inches, Rain }
import ./balance { RootZone }
import ./canal { District, Hour, RunHours }
import ./estimate { Band, DaysAgo, Estimate }
import ./example { example }
import ./plan { Job }
import ./slip { Slip }

pub fn july(day: Int) -> Date { Date { year: 2027, month: 7, day } }

pub const today = july(15)
pub const usual = example(today)

// The same answers, but for a change.
pub fn amended(given: Answers, change: fn(edit Answers)) -> Answers {
  var changed = copy given
  change(edit changed)
  changed
}

// Its date counts, even if that day is still to come.
pub fn rain_on(date: Date?, inches: Inches?, id: Int = 1) -> Rain {
  Rain { id, date: EnteredDate { counted: date }, inches }
}

// The example's terms.
pub fn district() -> District {
  District {
    flows: [5, 10, 15],
    allotment: 60,
    notice: 48,
    travel: 6,
    longest_run: 48,
    first_start: 6,
    last_start: 18,
  }
}

// An hour of 10 cfs is 0.826 acre-feet.
pub fn slip_of(hours: RunHours, start: Hour = 54) -> Slip {
  order = district().order(start, 10, hours) else panic("no order")
  Slip { day: today, order, dry_days: 0 }
}

// Corn on loam, which was soaked some days ago and has used 0.3 inches a day since.
pub fn soaked(days_ago: DaysAgo) -> Estimate {
  Estimate {
    zone: RootZone { capacity: 7200, stress_line: 3600 },
    band: Band { driest: 90, likely: 100, wettest: 100 },
    days_ago,
    demands: List.filled(days_ago, 300),
    coming_demand: 300,
  }
}

// Forty acres of it in furrows, at nine in the morning.
pub fn job(days_ago: DaysAgo) -> Job {
  Job { estimate: soaked(days_ago), acres: 40, efficiency: 60, district: district(), soonest: 57 }
}
