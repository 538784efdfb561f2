// Finds a start that the other fields' runs leave open.
import ./canal { Hour }
import ./plan { Job, horizon_days }

// A run can start on any day up to the horizon.
pub const end_of_horizon = (horizon_days + 1) * 24

pub fn is_open(job: Job, start: Hour) -> Bool {
  start >= job.soonest
    and job.district.allows(start, job.clocks)
    and job.district.flows.any(flow => job.offers(start, flow))
}

// The first open start from that hour on.
pub fn next_open(job: Job, from: Int) -> Hour? {
  claim if result is some(start) { start >= from and is_open(job, start) }
  claim every hour in max(from, 0)..(result else (31 * 24)) { not is_open(job, hour) }

  for hour in max(from, 0)..end_of_horizon {
    if is_open(job, hour) { return hour }
  }

  none
}

pub fn suggested(job: Job, short_day: Size) -> Hour? {
  claim if result is some(start) { is_open(job, start) }
  claim if result is none {
    every hour in 0..31 * 24 { not is_open(job, hour) }
  }

  spec usual = job.start(short_day, none)
  spec last_in_time = job.latest_start(short_day)
  claim if is_open(job, usual) { result == usual }

  // Any other is the latest that's in time, or else the first there is.
  claim if result is some(start) and not is_open(job, usual) {
    if start <= last_in_time {
      every hour in start + 1..=last_in_time { not is_open(job, hour) }
    } else {
      every hour in 0..start { not is_open(job, hour) }
    }
  }

  // Water is only late if no open start could have got it there any sooner.
  claim if result is some(start)
      and job.clocks.reached_at(start) + job.district.travel
        > job.clocks.reached_at(short_day * 24) {
    every hour in 0..start { not is_open(job, hour) }
  }

  (first_choice, latest) = (job.start(short_day, none), job.latest_start(short_day))
  if is_open(job, first_choice) { return first_choice }
  for hour in reverse 0..=latest {
    if is_open(job, hour) { return hour }
  }

  next_open(job, latest + 1)
}
