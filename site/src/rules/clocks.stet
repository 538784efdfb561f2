// A start is a time on the wall clock, but travel and a run last true hours. Both kinds of hour are
// counted from the midnight that began today, and they part when the clocks change.
import ./canal { Hour }

pub type Shift = Int where -1 <= it <= 1

// From `changed_at` on, the wall clock is `shift` hours ahead of the true count.
pub data Clocks { changed_at: Hour = 1, shift: Shift = 0 } where changed_at >= 1

// The true hour at which the wall clock reaches this one. An hour that's repeated is taken the
// first time, and one that's skipped moves forward.
pub spec fn Clocks.reached_at(self, on_wall: Int) -> Int {
  on_wall - (if on_wall < @changed_at { 0 } else { @shift })
}

pub fn Clocks.true_hour(self, on_wall: Int) -> Int {
  claim result == @reached_at(on_wall)

  if on_wall >= @changed_at { on_wall - @shift } else { on_wall }
}

// The last whole hour that the wall clock has reached by then.
pub fn Clocks.wall_hour(self, true_hour: Int) -> Int {
  claim @reached_at(result) <= true_hour < @reached_at(result + 1)

  if true_hour + @shift >= @changed_at {
    true_hour + @shift
  } else {
    min(true_hour, @changed_at - 1)
  }
}

// Whether the clocks jump over this hour.
pub fn Clocks.skips(self, on_wall: Int) -> Bool {
  claim result == (@reached_at(on_wall) == @reached_at(on_wall + 1))

  @shift == 1 and on_wall == @changed_at - 1
}

pub fn Clocks.midnight(self, day: Int) -> Int { @true_hour(day * 24) }

pub fn Clocks.day_of(self, true_hour: Hour) -> Int {
  claim result >= 0 and @reached_at(result * 24) <= true_hour < @reached_at(result * 24 + 24)

  @wall_hour(true_hour) / 24
}
