// Values that several of the rules' tests start from.
import ./balance { RootZone }
import ./canal { District }
import ./estimate { Band, DaysAgo, Estimate }
import ./plan { Job }

pub fn district() -> District {
  District {
    flows: [5, 10, 15],
    allotment: 60,
    notice: 48,
    travel: 6,
    longest_run: 48,
    first_start: 6,
    last_start: 18,
  }
}

// Corn on loam, which was soaked some days ago and has used 0.3 inches a day since.
pub fn soaked(days_ago: DaysAgo) -> Estimate {
  Estimate {
    zone: RootZone { capacity: 7200, stress_line: 3600 },
    band: Band { driest: 90, likely: 100, wettest: 100 },
    days_ago,
    demands: List.filled(days_ago, 300),
    coming_demand: 300,
  }
}

// Forty acres of it in furrows, at nine in the morning.
pub fn job(days_ago: DaysAgo) -> Job {
  Job { estimate: soaked(days_ago), acres: 40, efficiency: 60, district: district(), soonest: 57 }
}
