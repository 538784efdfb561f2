// Values that several of the rules' tests start from.
import ./canal { District }

pub fn district() -> District {
  District {
    flows: [5, 10, 15],
    allotment: 60,
    notice: 48,
    travel: 6,
    longest_run: 48,
    first_start: 6,
    last_start: 18,
  }
}
