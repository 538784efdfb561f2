// Placing a slip, and dropping the order again.
part of farm

// Why a slip can't be placed. `ditch_taken` has the fields whose runs it overlaps.
pub type Refusal =
  | field_removed
  | already_placed
  | terms_changed
  | ditch_taken(fields: List<Int>)
  | too_little_free

// How much of the allotment that was last entered isn't this field's to order, since other fields
// hold it or have used it.
pub fn Farm.spoken_for(self, number: Int) -> Hundredths { @fields[number].used_elsewhere + @held() }

// Whether the terms are those that a slip was written on, apart from what other fields have done.
fn Farm.has_terms_of(self, number: Int, slip: Slip) -> Bool {
  spec now = @shared.terms
  spec then = slip.order.district
  claim result
    == (@shared.allotment is some(left)
      and left.units + @fields[number].used_elsewhere.units
        == then.allotment.units + slip.spoken_for.units
      and (now.flows == then.flows and now.notice == then.notice and now.travel == then.travel)
      and now.longest_run == then.longest_run
      and (now.first_start, now.last_start) == (then.first_start, then.last_start))

  terms = @answers(number).district() else return false
  written_on = slip.order.district
  terms == District { ..written_on, allotment: terms.allotment }
    and @free() + @spoken_for(number) == written_on.allotment + slip.spoken_for
}

// It's none if the slip still fits. `clocks` counts from the slip's day.
pub fn Farm.refusal(self, number: Int, slip: Slip, clocks: Clocks) -> Refusal? {
  spec run = slip.run(clocks)
  spec is_clear = every _, other in @placed_orders {
    run.until <= other.run.from or other.run.until <= run.from
  }

  claim (result is none)
    == (@fields.has(number)
      and not @placed_orders.has(number)
      and @has_terms_of(number, slip)
      and is_clear
      and slip.order.volume() <= @free())

  if not @fields.has(number) { return :field_removed }
  if @placed_orders.has(number) { return :already_placed }
  if not @has_terms_of(number, slip) { return :terms_changed }
  in_the_way = @in_the_way_of(slip.run(clocks))
  if not in_the_way.is_empty() { return :ditch_taken(in_the_way) }
  if slip.order.volume() > @free() { :too_little_free } else { none }
}

// Saves a slip as placed, or else says why it can't.
pub fn Farm.place(
  edit self,
  number: Int,
  slip: Slip,
  clocks: Clocks = Clocks {},
) -> ignorable Refusal? {
  claim (result is none) == (old @refusal(number, slip, clocks) is none)
  claim if result is none {
    @placed_orders.get(number) is some(placed)
      and (placed.slip == slip
        and placed.run == slip.run(clocks)
        and placed.free_after == old @free() - slip.order.volume())
      and @shared == old @shared
  } else {
    identical(self, old self)
  }

  if @refusal(number, slip, clocks) is some(refusal) { return refusal }
  @wish(number, Wishes {})
  @placed_orders[number] = PlacedOrder(@named_answers(number), slip, @free(), clocks)
  none
}

// Nothing changes if another tab has placed a different order since.
pub fn Farm.drop_order(edit self, number: Int, slip: Slip) {
  claim every other, placed in old @placed_orders {
    @placed_orders.get(other)
      == if other == number and placed.slip == slip { none } else { some(placed) }
  }

  claim @shared == old @shared

  if @placed_orders.get(number)?.slip == slip { @placed_orders.swap_remove(number) }
}
