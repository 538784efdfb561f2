// What the district will deliver, and when. Hours are counted on the wall clock from the midnight
// that began today, so hour 30 is six tomorrow morning.
import json { Json }
import ./clocks { Clocks }

pub type Hundredths = Decimal(2)

// A flow is in cubic feet a second. The upper limits only catch slips of the finger.
pub type Flow = Hundredths where 0 < it <= 500, "Enter a flow from 0.01 to 500 cfs."
pub type AcreFeet = Hundredths where 0 <= it <= 100_000, "Enter from 0 to 100,000 acre-feet."
pub type WaitHours = Int where 0 <= it <= 240, "Enter whole hours, from 0 to 240."
pub type RunHours = Int where 1 <= it <= 240, "Enter whole hours, from 1 to 240."
pub type ClockHour = Int where 0 <= it <= 23
pub type Hour = Int where it >= 0

// A run can start at any whole hour from `first_start` to `last_start`.
pub data District {
  flows: List<Flow>,
  allotment: AcreFeet,
  notice: WaitHours,
  travel: WaitHours,
  longest_run: RunHours,
  first_start: ClockHour,
  last_start: ClockHour,
} where first_start <= last_start

// No code can make or load an order that the district would refuse.
pub type Order {
  pub readonly district: District,
  pub readonly start: Hour,
  pub readonly flow: Flow,
  pub readonly hours: RunHours,
}
  claim @district.flows.has(@flow)
  claim @hours <= @district.longest_run
  claim @district.first_start <= @start % 24 <= @district.last_start
  // Both sides are in hundredths of a cubic foot, and an acre-foot is 43,560 cubic feet.
  claim @flow.units * 3600 * @hours <= @district.allotment.units * 43_560

pub District is Json
pub Order is Json

// The longest run at this flow. An acre-foot is exactly 12.1 hours of one cubic foot a second.
pub fn District.most_hours(self, flow: Flow) -> Int {
  min(@longest_run, @allotment.units * 121 / (flow.units * 10))
}

pub fn District.can_pay_for_an_hour(self) -> Bool { @flows.any(flow => @most_hours(flow) > 0) }

// Orders the hours that are wanted, or else as many of them as can be had.
pub fn District.order(self, start: Hour, flow: Flow, wanted: RunHours) -> Order? {
  require @flows.has(flow) and @first_start <= start % 24 <= @last_start
  claim (result is none) == (flow.units * 3600 > @allotment.units * 43_560)
  claim if result is some(order) {
    order.district == self and order.start == start and order.flow == flow and order.hours <= wanted
  }

  claim if result is some(order) and order.hours < min(wanted, @longest_run) {
    flow.units * 3600 * (order.hours + 1) > @allotment.units * 43_560
  }

  hours = min(wanted, @most_hours(flow))
  if hours < 1 { return none }
  Order { district: self, start, flow, hours }
}

// Whether a run can start at this hour. It can't at one that the clocks skip.
pub fn District.allows(self, hour: Hour, clocks: Clocks) -> Bool {
  claim result
    == (@first_start <= hour % 24 <= @last_start
      and clocks.reached_at(hour) < clocks.reached_at(hour + 1))

  @first_start <= hour % 24 <= @last_start and not clocks.skips(hour)
}

// The first hour, from `hour` on, at which a run can start.
pub fn District.next_start(self, hour: Hour, clocks: Clocks) -> Hour {
  claim result >= hour and @allows(result, clocks)
  claim every other in hour..result { not @allows(other, clocks) }

  start = @next_in_hours(hour)
  if clocks.skips(start) { @next_in_hours(start + 1) } else { start }
}

fn District.next_in_hours(self, hour: Hour) -> Hour {
  midnight = hour - hour % 24
  if hour % 24 > @last_start { return midnight + 24 + @first_start }
  max(hour, midnight + @first_start)
}

// The last morning's start that's no later than `latest`, or else the first start there is.
pub fn District.start_by(self, latest: Int, soonest: Hour, clocks: Clocks) -> Hour {
  claim result >= soonest and @allows(result, clocks)

  // Water is only late if no start could have got it there any sooner.
  claim result <= latest or result == @next_start(soonest, clocks)

  // If the clocks skip that morning's start, the day may have no other that's in time.
  morning = (latest - @first_start).floor_div(24) * 24 + @first_start
  start = @next_start(max(morning, soonest), clocks)
  if start <= latest { start } else { @next_start(max(morning - 24, soonest), clocks) }
}

// What the order takes from the allotment, rounded up to a hundredth.
pub fn Order.volume(self) -> AcreFeet {
  claim result <= @district.allotment
  claim 0 <= result.units * 43_560 - @flow.units * 3600 * @hours < 43_560

  AcreFeet.units((@flow.units * @hours * 10).ceil_div(121))
}

// The part of the order that ran, if it was shut off after so many hours.
pub fn Order.cut_to(self, hours: Int) -> Order? {
  if not (1 <= hours <= @hours) { return none }
  Order { ..self, hours }
}

// The same run from another start.
pub fn Order.moved_to(self, start: Hour) -> Order {
  require @district.first_start <= start % 24 <= @district.last_start

  Order { ..self, start }
}

pub fn Order.allotment_left(self) -> AcreFeet { @district.allotment - @volume() }
