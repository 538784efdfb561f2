// Moving a placed order to the start that the district gave.
part of farm

// Why a placed order can't be moved.
pub type MoveRefusal = order_gone | start_not_allowed | ditch_taken(fields: List<Int>)

// Gives a placed order another start, or else says why it can't. `clocks` counts from the order's
// day.
pub fn Farm.move_order(
  edit self,
  number: Int,
  slip: Slip,
  start: Hour,
  clocks: Clocks = Clocks {},
) -> ignorable MoveRefusal? {
  spec midnight = slip.day.day_number() * 24
  spec is_allowed =
    start == slip.order.start or (start < 31 * 24 and slip.order.district.allows(start, clocks))
  spec until = midnight + clocks.wall_hour(clocks.reached_at(start) + slip.order.hours - 1) + 1
  spec is_clear = every other, placed in old @placed_orders {
    other == number or until <= placed.run.from or placed.run.until <= midnight + start
  }

  claim (result is none)
    == (old @placed_orders.get(number)?.slip == slip and is_allowed and is_clear)

  // Just that order's times change, and a move that's refused changes nothing.
  claim if result is none {
    old @placed_orders.get(number) is some(before)
      and @placed_orders.get(number) is some(after)
      and (after.slip == slip
        and after.given == before.given
        and after.free_after == before.free_after)
      and after.order().start == start
      and (after.run.from == midnight + start and after.run.until == until)
  } else {
    identical(self, old self)
  }

  // Back at its first start, it's saved as one that never moved, so it's drawn as it was placed.
  claim if result is none and start == slip.order.start {
    @placed_orders.get(number) is some(back)
      and back.moved_to is none
      and back.run == slip.run(clocks)
  }

  claim every other: Int {
    other == number or @placed_orders.get(other) == old @placed_orders.get(other)
  }

  claim @fields == old @fields and @shared == old @shared and @held() == old @held()

  placed = @placed_orders.get(number) else return :order_gone
  if placed.slip != slip { return :order_gone }
  if not placed.can_start_at(start, clocks) { return :start_not_allowed }
  run = Run(slip.order.moved_to(start), clocks).shifted(slip.day.day_number())
  in_the_way = @in_the_way_of(run).filter(other => other != number)
  if not in_the_way.is_empty() { return :ditch_taken(in_the_way) }
  moved_to = if start == slip.order.start { none } else { some(start) }
  @placed_orders[number] = PlacedOrder { ..copy placed, run, moved_to }
  none
}
