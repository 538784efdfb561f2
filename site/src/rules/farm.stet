// The farm as it's saved: its fields, the answers that they share, and the orders that are placed.
import json { Json }
import time { Date, days_between }
import ./answers { Answers, EnteredDate, Field, OwnAnswers, Rain, Shared, Sky, Wishes }
import ./canal { AcreFeet, District, Hour, Hundredths }
import ./clocks { Clocks }
import ./ditch { Run }
import ./estimate { max_days_known }
import ./placed_order { PlacedOrder, volume }
import ./slip { Slip }

part farm/delivery, farm/moving, farm/placing, older_saves/upgrade

pub const first_field = 1
pub const max_fields = 12

// Both maps are by the field's number. No number is used twice, so that a tab that's out of date
// can't take one field for another.
pub type Farm {
  pub readonly fields: Map<Int, Field>,
  pub readonly shared: Shared,
  pub readonly placed_orders: Map<Int, PlacedOrder>,
  last_number: Int,
}
  claim 1 <= @fields.size <= 12
  claim every number, _ in @fields { number <= @last_number }
  claim every number, _ in @placed_orders { @fields.has(number) }

  // No two placed runs ever share an hour of the ditch.
  // allow(slow-guard): there are at most 12.
  claim every one, a in @placed_orders {
    every other, b in @placed_orders {
      one == other or a.run.until <= b.run.from or b.run.until <= a.run.from
    }
  }

  // Placed orders together never hold more than the allotment left.
  claim @placed_orders.values().sum(volume) <= (@shared.allotment?.units else 0)

  // A placed order stays as it was placed, and the terms are locked, whatever else changes.
  claim every pub method except [drop_order, record_delivery, move_order] {
    every number, placed in old @placed_orders { @placed_orders.get(number) == placed }
  }
  claim every pub method {
    old @placed_orders.is_empty() or @shared.terms == old @shared.terms
  }

pub Farm is Json { placed_orders as "bookings" }

// A farm of one field.
pub fn Farm.new(given: Answers) -> Farm {
  var fields = Map<Int, Field>()
  fields[first_field] = Field(given)
  Farm { fields, shared: Shared(given), placed_orders: Map(), last_number: first_field }
}

// Whether there are no answers to lose.
pub fn Farm.is_blank(self) -> Bool {
  @fields.size == 1 and @placed_orders.is_empty() and @answers(@numbers()[0]) == Answers {}
}

// In the order that the fields were added.
pub fn Farm.numbers(self) -> List<Int> { @fields.keys().sorted() }

pub fn Farm.answers(self, number: Int) -> Answers { @fields[number].answers(@shared) }

// Among several fields, one with no name goes by its number.
pub fn Farm.name(self, number: Int) -> Text {
  name = @fields[number].own.name.trim()
  if name.is_empty() and @fields.size > 1 { "Field {number}" } else { name }
}

// What a slip is written from.
pub fn Farm.named_answers(self, number: Int) -> Answers {
  var named = @answers(number)
  named.own.name = @name(number)
  named
}

pub fn Farm.held(self) -> AcreFeet { AcreFeet.units(@placed_orders.values().sum(volume)) }

pub fn Farm.free(self) -> AcreFeet {
  claim result.units + @placed_orders.values().sum(volume) == (@shared.allotment?.units else 0)

  (@shared.allotment else 0) - @held()
}

// The fields whose placed runs overlap this one.
pub fn Farm.in_the_way_of(self, run: Run) -> List<Int> {
  @placed_orders.filter((_, placed) => placed.run.overlaps(run)).keys()
}

// Returns the new field's number, or none if the farm has all that it can.
pub fn Farm.add_field(edit self) -> Int? {
  claim (result is none) == (old @fields.size == 12)
  claim if result is some(number) {
    not old @fields.has(number) and @fields.get(number) == Field {}
  }

  claim every number, field in old @fields { @fields.get(number) == field }

  if @fields.size == max_fields { return none }
  @last_number += 1
  @fields[@last_number] = Field {}
  @last_number
}

pub fn Farm.can_remove(self, number: Int) -> Bool {
  @fields.size > 1 and not @placed_orders.has(number)
}

// Returns whether the field is gone.
pub fn Farm.remove_field(edit self, number: Int) -> ignorable Bool {
  claim @fields.has(number)
    == (old @fields.has(number) and (old @fields.size == 1 or old @placed_orders.has(number)))
  claim every other, field in old @fields { other == number or @fields.get(other) == field }

  if @can_remove(number) { @fields.swap_remove(number) }
  not @fields.has(number)
}

// Whether this can be saved as the allotment.
pub fn Farm.is_covered_by(self, allotment: AcreFeet?) -> Bool {
  @placed_orders.is_empty() or (allotment is some(left) and left >= @held())
}

// Saves a field's answers, and returns false if it may not.
pub fn Farm.answer(edit self, number: Int, changed: Answers) -> ignorable Bool {
  spec keeps_terms = changed.terms == old @shared.terms
    and changed.allotment is some(left)
    and left.units >= old @placed_orders.values().sum(volume)
  spec is_open = old @fields.has(number) and not old @placed_orders.has(number)
  claim result == (is_open and (old @placed_orders.is_empty() or keeps_terms))
  claim if result { @shared.allotment == changed.allotment } else { identical(self, old self) }

  if not @fields.has(number) or @placed_orders.has(number) { return false }
  if not @placed_orders.is_empty() and changed.terms != @shared.terms { return false }
  if not @is_covered_by(changed.allotment) { return false }
  if changed == @answers(number) { return true }

  // An answer that the fields share drops what was chosen for any of them.
  var shared = Shared(changed)
  shared.sky.rain_checked_on = @shared.sky.rain_checked_on
  if shared != @shared {
    for _, edit field in @fields { field.own.wishes = Wishes {} }
  }

  @fields[number].take_in(changed)
  if changed.sky.rain_checked_on is some(date) { shared.sky.rain_checked_on = date }
  @shared = shared
  true
}

pub fn Farm.wish(edit self, number: Int, wishes: Wishes) {
  if edit @fields.get(number) is some(field) { field.own.wishes = wishes }
}
