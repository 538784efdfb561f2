// The daily moisture balance. The root zone is a bucket, which rain and the canal fill and the crop
// empties. What's in the bucket is called the reserve.

// A depth of water, in thousandths of an inch. Whole numbers keep the books exact. The limit is far
// beyond any storm or delivery, and lets the prover see that no sum or product overflows.
pub type Depth = Int where 0 <= it <= 1_000_000_000

// The crop is short of water whenever the reserve is below `stress_line`.
pub data RootZone { capacity: Depth, stress_line: Depth } where 0 < stress_line < capacity

// What one day brings. `demand` is what the crop would use if it had plenty.
pub data Forcing { rain: Depth = 0, canal: Depth = 0, demand: Depth }

// One day's line in the books. `spilled` ran off, or sank below the roots.
pub data Day {
  morning: Depth,
  rain: Depth,
  canal: Depth,
  spilled: Int,
  used: Depth,
  evening: Depth,
}

// The reserve once the day's water is in, and before the crop has used any.
pub fn Day.peak(self) -> Depth { @evening + @used }

pub fn RootZone.is_dry(self, day: Day) -> Bool { day.evening < @stress_line }

// How full the root zone is, to the nearest percent.
pub fn RootZone.percent(self, reserve: Depth) -> Int { (reserve * 100 + @capacity / 2) / @capacity }

// A crop that's short of water uses less, in proportion to what's left.
fn RootZone.uptake(self, reserve: Depth, demand: Depth) -> Depth {
  min(reserve, if reserve >= @stress_line { demand } else { demand * reserve / @stress_line })
}

pub fn RootZone.run_day(self, morning: Depth, forcing: Forcing) -> Day {
  // All of the water is accounted for, and just what the soil can't hold is spilled.
  claim morning + forcing.rain + forcing.canal == result.evening + result.used + result.spilled
  claim result.spilled == max(0, morning + forcing.rain + forcing.canal - @capacity)
  claim result.evening <= @capacity and result.used <= forcing.demand

  offered = morning + forcing.rain + forcing.canal
  held = min(offered, @capacity)
  used = @uptake(held, forcing.demand)
  Day {
    morning,
    rain: forcing.rain,
    canal: forcing.canal,
    spilled: offered - held,
    used,
    evening: held - used,
  }
}

// Each day begins with what the day before it left.
pub fn RootZone.run(self, start: Depth, forcings: [Forcing]) -> List<Day> {
  claim result.size == forcings.size
  claim every i in 0..result.size {
    result[i] == @run_day(if i == 0 { start } else { result[i - 1].evening }, forcings[i])
  }

  var days = List<Day>()
  for forcing in forcings {
    days.push(@run_day(days.last()?.evening else start, forcing))
  }

  days
}

// Take two runs that differ only in one day's rain, which fills the soil in both. However much more
// fell in one of them, they have the same reserve on every day.
pub proof fn excess_rain_is_never_counted(
  zone: RootZone,
  start: Depth,
  wet: [Forcing],
  wetter: [Forcing],
  storm: Size,
  day: Size,
) {
  require wet.size == wetter.size and storm < wet.size and day < wet.size
  require every i in 0..wet.size { i == storm or wet[i] == wetter[i] }
  require wetter[storm].canal == wet[storm].canal and wetter[storm].demand == wet[storm].demand
  require wetter[storm].rain >= wet[storm].rain
  require zone.run(start, wet)[storm].morning + wet[storm].rain >= zone.capacity
  claim zone.run(start, wetter)[day].evening == zone.run(start, wet)[day].evening

  if day > 0 {
    excess_rain_is_never_counted(zone, start, wet, wetter, storm, day - 1)
  }
}

// What comes later can't change a day that's over.
pub proof fn runs_begin_alike(
  zone: RootZone,
  start: Depth,
  a: [Forcing],
  b: [Forcing],
  count: Size,
) {
  require count <= a.size and count <= b.size
  require every i in 0..count { a[i] == b[i] }
  claim every i in 0..count { zone.run(start, a)[i] == zone.run(start, b)[i] }

  if count > 0 { runs_begin_alike(zone, start, a, b, count - 1) }
}
