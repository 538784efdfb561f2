// Turns an estimate into an order: when the water is needed, and how long each flow has to run.
// Days are counted from today.
import ./agronomy { Efficiency }
import ./balance { Day, Depth }
import ./canal { ClockHour, District, Flow, Hour, Hundredths, Order, RunHours }
import ./clocks { Clocks }
import ./ditch { Run }
import ./estimate {
  DaysAgo, Estimate, excess_rain_is_never_forecast, forecasts_begin_alike, has_more_rain,
}

part proofs/plan

// How far ahead a shortage is looked for. It's longer than any notice and travel time together.
pub const horizon_days = 30

pub type Acres = Hundredths where 0.1 <= it <= 10_000, "Enter from 0.1 to 10,000 acres."

// All that an order depends on. `soonest` is the hour at which notice that's given now runs out.
// The district's allotment is what's free, and the ditch is `taken` by other fields' runs.
pub data Job {
  estimate: Estimate,
  acres: Acres,
  efficiency: Efficiency,
  district: District,
  soonest: Hour,
  clocks: Clocks = Clocks {},
  taken: List<Run> = [],
}

// Why a run stops when it does.
pub type Stop = soil_full | longest_run | allotment

// An order and what comes of it. `days` goes from today to the last day that water comes. Of the
// dry ones, `dry_waiting` are before the day that it arrives, and `dry_filling` are the rest.
pub data Plan { order: Order, stop: Stop, days: List<Day>, dry_waiting: Int, dry_filling: Int }

pub fn Plan.dry_days(self) -> Int { @dry_waiting + @dry_filling }

// The days ahead if no water is ordered.
pub fn Job.unwatered(self, count: Size = horizon_days) -> List<Day> {
  claim result.size == count and @estimate.foresees(:likely, result)
  claim every day in result { day.canal == 0 }

  @estimate.ahead(:likely, List.filled(count, 0))
}

pub fn Job.count_dry(self, days: [Day]) -> Int {
  claim result == days.count(day => day.evening < @estimate.zone.stress_line)

  days.count(day => @estimate.zone.is_dry(day))
}

// The first day that would be dry with no order.
pub fn Job.short_day(self) -> Size? {
  claim if @unwatered() returns days {
    every day in 0..(result else days.size) { days[day].evening >= @estimate.zone.stress_line }
  }

  claim if @unwatered() returns days {
    if result is some(day) { days[day].evening < @estimate.zone.stress_line }
  }

  @unwatered().find_where(day => @estimate.zone.is_dry(day))
}

// The same, with every doubt on the dry side.
pub fn Job.worst_short_day(self) -> Size? {
  days = @estimate.ahead(:driest, List.filled(horizon_days, 0))
  days.find_where(day => @estimate.zone.is_dry(day))
}

// The true hour at which water that's let go at `start` reaches the field.
pub fn Job.arrival(self, start: Hour) -> Hour { @clocks.true_hour(start) + @district.travel }

// The depth that reaches the roots in so many hours. An inch on an acre is 3,630 cubic feet.
fn Job.depth_after(self, flow: Flow, hours: Size) -> Int {
  claim result == flow.units * 3600 * hours * @efficiency * 12_000 / (@acres.units * 43_560 * 100)

  flow.units * 3600 * hours * @efficiency * 1000 / (@acres.units * 3630 * 100)
}

// The depth that a run has brought to the roots by the start of `day`. It's the cubic feet that
// have come, less what's lost, over the field's square feet. A foot is a Depth of 12,000.
spec fn Job.brought_by(self, day: Int, arrival: Int, flow: Flow, hours: Int) -> Int {
  so_far = max(0, min(@clocks.reached_at(day * 24), arrival + hours) - arrival)
  flow.units * 3600 * so_far * @efficiency * 12_000 / (@acres.units * 43_560 * 100)
}

// Whether the last hour of a run that stops at `end` is on `day`.
spec fn Job.ends_on(self, day: Int, end: Int) -> Bool {
  @clocks.reached_at(day * 24) < end <= @clocks.reached_at(day * 24 + 24)
}

// What a run brings on each day. Subtracting running totals keeps the rounding from adding up.
fn Job.deliveries(self, arrival: Hour, flow: Flow, hours: RunHours) -> List<Depth> {
  claim @ends_on(result.size - 1, arrival + hours)
  claim every day in 0..@clocks.day_of(arrival) { result[day] == 0 }
  claim every day in 0..result.size {
    result[day]
      == @brought_by(day + 1, arrival, flow, hours) - @brought_by(day, arrival, flow, hours)
  }

  List.filled_by(@clocks.day_of(arrival + hours - 1) + 1, day => {
    by_morning = (@clocks.midnight(day) - arrival).clamp(0, hours)
    by_evening = (@clocks.midnight(day + 1) - arrival).clamp(0, hours)
    @depth_after(flow, by_evening) - @depth_after(flow, by_morning)
  })
}

fn Job.watered(self, arrival: Hour, flow: Flow, hours: RunHours) -> List<Day> {
  @estimate.ahead(:likely, @deliveries(arrival, flow, hours))
}

fn Job.fills(self, arrival: Hour, flow: Flow, hours: RunHours) -> Bool {
  claim if @watered(arrival, flow, hours) returns days {
    days.last() is some(day)
      and result == (day.morning + day.rain + day.canal >= @estimate.zone.capacity)
  }

  @watered(arrival, flow, hours).last()?.peak() == @estimate.zone.capacity
}

// The fewest hours that fill the root zone, or none if the district's longest run wouldn't.
fn Job.hours_to_fill(self, arrival: Hour, flow: Flow) -> RunHours? {
  claim if result is some(hours) {
    hours <= @district.longest_run and @fills(arrival, flow, hours)
  }

  claim every fewer in 1..(result else (@district.longest_run + 1)) {
    not @fills(arrival, flow, fewer)
  }

  claim every tried in 1..=(result else @district.longest_run) {
    @fills(arrival, flow, tried) returns _
  }

  for hours in 1..=@district.longest_run {
    if @fills(arrival, flow, hours) { return hours }
  }

  none
}

// The last hour at which water can be let go and be there by the beginning of that day.
pub fn Job.latest_start(self, day: Size) -> Int {
  @clocks.wall_hour(@clocks.midnight(day) - @district.travel)
}

// The start if the ditch were free. A grower may choose the hour. Otherwise the water is timed to
// arrive before the first dry day.
pub fn Job.start(self, short_day: Size, chosen: Int?) -> Hour {
  claim result >= @soonest and @district.first_start <= result % 24 <= @district.last_start

  // The wall clock does show that hour when the run starts, and has yet to reach the next.
  claim @clocks.reached_at(result) < @clocks.reached_at(result + 1)

  claim if chosen is none
      and @clocks.reached_at(result) + @district.travel > @clocks.reached_at(short_day * 24) {
    result == @district.next_start(@soonest, @clocks)
  }

  latest = @latest_start(short_day)
  hour = chosen else return @district.start_by(latest, @soonest, @clocks)
  @district.next_start(max(hour, @soonest), @clocks)
}

// The hours of that day at which a run can still start.
pub fn Job.start_hours(self, day: Size) -> List<ClockHour> {
  var hours = List<ClockHour>()
  for hour in 0..24 {
    start = day * 24 + hour
    if start >= @soonest and @district.allows(start, @clocks) { hours.push(hour) }
  }

  hours
}

// Whether `days` go to the end of this order's run, and are the forecast with just its water.
pub spec fn Job.is_forecast_for(self, order: Order, days: [Day]) -> Bool {
  (arrival, flow, hours) =
    (@clocks.reached_at(order.start) + @district.travel, order.flow, order.hours)
  @ends_on(days.size - 1, arrival + hours)
    and @estimate.foresees(:likely, days)
    and every day in 0..days.size {
      days[day].canal
        == @brought_by(day + 1, arrival, flow, hours) - @brought_by(day, arrival, flow, hours)
    }
}

// Whether the run stops as soon as the soil is full, and only sooner if another hour can't be had.
spec fn Job.runs_just_long_enough(self, order: Order) -> Bool {
  (arrival, flow, hours) = (@arrival(order.start), order.flow, order.hours)
  is_at_limit = hours == @district.longest_run
    or flow.units * 3600 * (hours + 1) > @district.allotment.units * 43_560
  (is_at_limit or @fills(arrival, flow, hours))
    and every fewer in 1..hours { not @fills(arrival, flow, fewer) }
}

// It's none if the allotment doesn't cover an hour of this flow.
fn Job.plan(self, start: Hour, flow: Flow) -> Plan? {
  claim (result is none) == (flow.units * 3600 > @district.allotment.units * 43_560)
  claim if result is some(plan) {
    plan.order.district == @district and plan.order.start == start and plan.order.flow == flow
  }

  // No day is left out on which the crop would be short while it waits for the water.
  claim if result is some(plan) {
    if @unwatered(count: @clocks.day_of(@arrival(start))) returns wait {
      plan.dry_waiting == @count_dry(wait)
    }
  }

  claim if result is some(plan) { plan.dry_days() == @count_dry(plan.days) }
  claim if result is some(plan) { @is_forecast_for(plan.order, plan.days) }
  claim if result is some(plan) { @runs_just_long_enough(plan.order) }

  needed = @hours_to_fill(@arrival(start), flow)
  order = try @district.order(start, flow, needed else @district.longest_run)
  @plan_for(order, why_it_stops(order, needed))
}

// What comes of an order whose hours are settled, whether or not they suit its start.
pub fn Job.plan_for(self, order: Order, stop: Stop) -> Plan {
  claim result.order == order and @is_forecast_for(order, result.days)
  claim result.dry_days() == @count_dry(result.days)

  arrival = @arrival(order.start)
  days = @watered(arrival, order.flow, order.hours)
  waiting = @clocks.day_of(arrival)
  spec canal = @deliveries(arrival, order.flow, order.hours)
  proof forecasts_begin_alike(@estimate, canal, List.filled(waiting, 0), waiting)
  Plan {
    order,
    stop,
    days,
    dry_waiting: @count_dry(days[..waiting]),
    dry_filling: @count_dry(days[waiting..]),
  }
}

fn why_it_stops(order: Order, needed: RunHours?) -> Stop {
  if needed == order.hours { return :soil_full }
  if order.hours == order.district.longest_run { :longest_run } else { :allotment }
}

// The reserve when the run ends.
pub fn Plan.filled_to(self) -> Depth { @days[@days.size - 1].peak() }

// The same for any order, such as the part of one that ran.
pub fn Job.filled_by(self, order: Order) -> Depth {
  claim if @watered(@arrival(order.start), order.flow, order.hours) returns days {
    @is_forecast_for(order, days) and result == days[days.size - 1].peak()
  }

  days = @watered(@arrival(order.start), order.flow, order.hours)
  days[days.size - 1].peak()
}

// Whether the run ends with the crop still short, so that more dry days follow those it counts.
pub fn Job.stays_short(self, plan: Plan) -> Bool {
  @estimate.zone.is_dry(plan.days[plan.days.size - 1])
}

// Lower is better. A count that stops with the crop still short favors a run that ends soon, so
// such runs come last, and are compared by the days on which the crop has enough.
fn Job.hardship(self, plan: Plan) -> (Bool, Int) {
  if @stays_short(plan) {
    (true, plan.dry_days() - plan.days.size)
  } else {
    (false, plan.dry_days())
  }
}

pub fn Job.is_clear(self, order: Order) -> Bool {
  run = Run(order, @clocks)
  not @taken.any(other => other.overlaps(run))
}

// Whether `plans` would have this flow. A search may try hundreds of starts, so this runs just one
// forecast, for the hours until the ditch is next taken, and sees if the soil fills on the way.
pub fn Job.offers(self, start: Hour, flow: Flow) -> Bool {
  most = @district.most_hours(flow)
  next = @taken.filter(run => run.until > start).map(run => run.from).min() else return most >= 1
  room = @clocks.true_hour(next) - @clocks.true_hour(start)
  if min(most, room) < 1 { return false }
  if most <= room { return true }
  arrival = @arrival(start)
  days = @watered(arrival, flow, room)
  days[@clocks.day_of(arrival)..].any(day => day.peak() == @estimate.zone.capacity)
}

// A plan for each flow that can be had. The best is first: it brings the least hardship, then
// leaves the soil fullest, then takes the least water, and then the least time.
pub fn Job.plans(self, start: Hour) -> List<Plan> {
  claim every plan in result {
    plan.order.district == @district and plan.order.start == start
  }

  claim every plan in result { @is_clear(plan.order) }

  // A flow is only refused if the allotment won't cover an hour of it, or its run meets another.
  claim every flow in @district.flows {
    flow.units * 3600 > @district.allotment.units * 43_560
      or (@plan(start, flow) is some(whole) and not @is_clear(whole.order))
      or any plan in result { plan.order.flow == flow }
  }

  claim every plan in result { @runs_just_long_enough(plan.order) }

  // The dry days are counted in the forecast for the plan's own order, to the end of its run.
  claim every plan in result { @is_forecast_for(plan.order, plan.days) }
  claim every plan in result { plan.dry_days() == @count_dry(plan.days) }

  // No day is left out on which the crop would be short while it waits for the water.
  claim every plan in result {
    if @unwatered(count: @clocks.day_of(@arrival(start))) returns wait {
      plan.dry_waiting == @count_dry(wait)
    }
  }

  // The suggested flow only leaves the crop short if every flow would.
  claim every plan in result { @stays_short(plan) or not @stays_short(result[0]) }

  // No other flow ends the shortage with fewer dry days.
  claim every plan in result {
    @stays_short(plan) or result[0].dry_days() <= plan.dry_days()
  }

  // If none ends it, no other flow gives the crop more days with enough water.
  claim every plan in result {
    if @stays_short(result[0]) {
      result[0].days.size - result[0].dry_days() >= plan.days.size - plan.dry_days()
    }
  }

  // Of the flows that do as well as that, none leaves the soil fuller, or as full with less water.
  claim every plan in result {
    if @hardship(plan) == @hardship(result[0]) {
      plan.filled_to() < result[0].filled_to()
        or (plan.filled_to() == result[0].filled_to()
          and plan.order.volume() >= result[0].order.volume())
    }
  }

  plans = @district.flows.filter_map(flow => @plan(start, flow)).filter(it => @is_clear(it.order))
  plans.sorted_by(it => (@hardship(it), -it.filled_to(), it.order.volume(), it.order.hours))
}

// The canal water on each of `count` days, which may go on past the end of the run.
pub fn Plan.canal(self, count: Size) -> List<Depth> {
  List.filled_by(count, day => @days.get(day)?.canal else 0)
}

// The first dry day after the run, if there's one within the horizon.
pub fn Job.next_short_day(self, plan: Plan) -> Size? {
  days = @estimate.ahead(:likely, plan.canal(plan.days.size + horizon_days))
  plan.days.size + (try days[plan.days.size..].find_where(day => @estimate.zone.is_dry(day)))
}
