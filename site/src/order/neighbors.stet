// Says in words what other fields' orders have done to this one.
import time { Date }
import ../rules/canal { Flow }
import ../rules/farm { Farm, Refusal }
import ../rules/hindrances { Hindrances }
import ../wall_clock
import ../words

fn flows(named: [Flow]) -> Text { "{words.listed(named.map(flow => words.trimmed(flow)))} cfs" }

pub fn holding(farm: Farm) -> Text {
  verb = if farm.placed_orders.size == 1 { "holds" } else { "hold" }
  "{words.orders_of(farm, farm.placed_orders.keys())} {verb} {farm.held()} acre-feet, which leaves {farm.free()} free."
}

pub fn notes(farm: Farm, found: Hindrances, today: Date) -> List<Text> {
  var said = List<Text>()
  if not found.moved_by.is_empty() {
    wanted = words.day_and_time(wall_clock.moment(today, found.wanted))
    said.push(
      "The start has moved from {wanted}, to keep clear of {words.orders_of(farm, found.moved_by)}."
    )
  }

  if not found.clashes.is_empty() {
    fields = Set.of(found.clashes.flat_map(clash => clash.fields)).keys()
    said.push(
      "From this start, {flows(found.clashes.map(clash => clash.flow))} would run into {words.orders_of(farm, fields)}."
    )
  }

  var limits = List<Text>()
  if not found.cut_short.is_empty() {
    limits.push("cuts short the run at {flows(found.cut_short)}")
  }

  if not found.unpaid.is_empty() { limits.push("won't cover an hour of {flows(found.unpaid)}") }
  if not limits.is_empty() { said.push("{holding(farm)} That {limits.join(", and ")}.") }
  said
}

pub fn why_not_placed(farm: Farm, refusal: Refusal) -> Text {
  match refusal {
    :field_removed => "Its field has been removed."
    :already_placed => "This field already has an order placed."
    :terms_changed => "The allotment or the district's terms have changed since it was written."
    :ditch_taken(fields) => "It would run into {words.orders_of(farm, fields)}."
    :too_little_free if farm.placed_orders.is_empty() => "Only {farm.free()} acre-feet are left."
    :too_little_free => "It needs more water than is free. {holding(farm)}"
  }
}
