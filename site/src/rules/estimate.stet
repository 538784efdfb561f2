// What's in the soil now, and how sure of that we can be. The balance is run three times from the
// last thing that was known about the field: as it likely went, and with every doubt on the dry
// side, and on the wet.
import ./agronomy { Percent }
import ./balance { Day, Depth, Forcing, RootZone }

part proofs/estimate

// A watering or a squeeze that's older than this says nothing about today.
pub const max_days_known = 60

// Past this, the crop and the weather have changed too much to go by the books alone.
pub const max_days_trusted = 21

// A squeeze places the soil within a quarter of its capacity, so it can improve any wider range.
pub const max_spread_percent = 25

pub type DaysAgo = Int where 0 <= it <= max_days_known

// Each is a percentage of the stated figure.
pub table Case | demand: Int | gauged_rain: Int | guessed_rain: Int {
  driest       | 120         | 90               | 50
  likely       | 100         | 100              | 100
  wettest      | 80          | 110              | 150
}

// How full the root zone is in each case.
pub data Band { driest: Percent, likely: Percent, wettest: Percent }

pub data Rainfall { days_ago: Int, depth: Depth }

// The root zone was within `band` on the day that's `days_ago`. `demands` has what the crop wants
// on each day from that one on, and after those it wants `coming_demand`.
pub data Estimate {
  zone: RootZone,
  band: Band,
  days_ago: DaysAgo,
  rain: List<Rainfall> = [],
  is_rain_gauged: Bool = false,
  demands: List<Depth>,
  coming_demand: Depth,
}

fn Estimate.start(self, case: Case) -> Depth {
  percent = match case {
    :driest => @band.driest
    :likely => @band.likely
    :wettest => @band.wettest
  }

  @zone.capacity * percent / 100
}

pub spec fn Estimate.rain_on(self, days_ago: Int) -> Int {
  @rain.filter(fall => fall.days_ago == days_ago).sum(fall => Int(fall.depth))
}

// Days are counted from today, so yesterday is -1.
pub fn Estimate.demand(self, day: Int) -> Depth {
  @demands.get(@days_ago + day) else @coming_demand
}

fn Estimate.forcing(self, case: Case, day: Int, canal: Depth = 0) -> Forcing {
  claim result.rain
    == @rain_on(-day) * (if @is_rain_gauged { case.gauged_rain } else { case.guessed_rain }) / 100

  rain = @rain.filter(fall => fall.days_ago == -day).sum(fall => Int(fall.depth))
  rain_percent = if @is_rain_gauged { case.gauged_rain } else { case.guessed_rain }
  Forcing { rain: rain * rain_percent / 100, canal, demand: @demand(day) * case.demand / 100 }
}

fn Estimate.past_forcings(self, case: Case) -> List<Forcing> {
  List.filled_by(@days_ago, i => @forcing(case, i - @days_ago))
}

// The days up to and including yesterday.
pub fn Estimate.past(self, case: Case) -> List<Day> {
  @zone.run(@start(case), @past_forcings(case))
}

fn Estimate.this_morning(self, case: Case) -> Depth {
  @past(case).last()?.evening else @start(case)
}

fn Estimate.forcings_ahead(self, case: Case, canal: [Depth]) -> List<Forcing> {
  List.filled_by(canal.size, day => @forcing(case, day, canal: canal[day]))
}

// Whether `days` are what the balance gives from this morning on, with the canal water that they
// list.
pub spec fn Estimate.foresees(self, case: Case, days: [Day]) -> Bool {
  every i in 0..days.size {
    days[i] == @zone.run_day(
      if i == 0 { @this_morning(case) } else { days[i - 1].evening },
      @forcing(case, i, canal: days[i].canal),
    )
  }
}

// The days from today on, if the canal brings `canal[i]` on day i.
pub fn Estimate.ahead(self, case: Case, canal: [Depth]) -> List<Day> {
  claim result.size == canal.size
  claim every i in 0..result.size { result[i].canal == canal[i] }
  claim @foresees(case, result)

  @zone.run(@this_morning(case), @forcings_ahead(case, canal))
}

// Two forecasts agree for as long as their canal water does.
pub proof fn forecasts_begin_alike(estimate: Estimate, a: [Depth], b: [Depth], count: Size) {
  require count <= a.size and count <= b.size
  require every i in 0..count { a[i] == b[i] }
  claim if estimate.ahead(:likely, a) returns after_a {
    if estimate.ahead(:likely, b) returns after_b { after_a[..count] == after_b[..count] }
  }

  (with_a, with_b) = (estimate.forcings_ahead(:likely, a), estimate.forcings_ahead(:likely, b))
  balance.runs_begin_alike(estimate.zone, estimate.this_morning(:likely), with_a, with_b, count)
}

// The reserve today, with today's rain in it.
pub fn Estimate.reserve(self, case: Case) -> Depth {
  @zone.run_day(@this_morning(case), @forcing(case, 0)).peak()
}

pub fn Estimate.percent(self, case: Case) -> Int { @zone.percent(@reserve(case)) }

pub fn Estimate.is_too_wide(self) -> Bool {
  @percent(:wettest) - @percent(:driest) > max_spread_percent
}

pub fn Estimate.is_too_uncertain(self) -> Bool { @is_too_wide() or @days_ago > max_days_trusted }
