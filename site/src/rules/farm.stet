// The farm as it's saved: its fields, the answers that they share, and the orders that are placed.
import json { Json }
import time { Date }
import ./answers { Answers, Placed, Wishes }
import ./canal { AcreFeet }
import ./clocks { Clocks }
import ./ditch { Run }
import ./field { Field, Shared }

pub const first_field = 1

// A placed order. `given` has the answers as they stood, which its slip, chart and forecast are
// drawn from, whatever changes on the farm later.
pub data Booking { placed: Placed, run: Run, given: Answers }

// Both maps are by the field's number.
pub type Farm {
  pub readonly fields: Map<Int, Field>,
  pub readonly shared: Shared,
  pub readonly bookings: Map<Int, Booking>,
}
  claim @fields.size >= 1
  claim every number, _ in @bookings { @fields.has(number) }

  // Placed orders together never hold more than the allotment left.
  claim @bookings.values().sum(volume) <= (@shared.allotment?.units else 0)

pub Booking is Json
pub Farm is Json

// In hundredths of an acre-foot.
fn volume(booking: Booking) -> Int { booking.placed.order.volume().units }

fn Booking.new(given: Answers, placed: Placed, clocks: Clocks) -> Booking {
  allotment = placed.order.district.allotment
  Booking { placed, run: placed.run(clocks), given: Answers { ..given, allotment, placed: none } }
}

// A farm of one field. `clocks` counts from the day of its order, if that's placed.
pub fn Farm.new(given: Answers, clocks: Clocks = Clocks {}) -> Farm {
  var shared = Shared(given), bookings = Map<Int, Booking>()
  if given.placed is some(placed) {
    bookings[first_field] = Booking(given, placed, clocks)

    // A tab that was out of date could lower the allotment under an order, which has to be covered.
    shared.allotment = max(given.allotment else 0, placed.order.volume())
  }

  var fields = Map<Int, Field>()
  fields[first_field] = Field(given)
  Farm { fields, shared, bookings }
}

pub fn Farm.answers(self, number: Int) -> Answers { @fields[number].answers(@shared) }

// Saves a field's answers, unless its questions are closed.
pub fn Farm.answer(edit self, number: Int, changed: Answers) -> ignorable Bool {
  if not @fields.has(number) or not @bookings.is_empty() { return false }
  if changed == @answers(number) { return true }

  // A start or a flow that was chosen for the old answers may be a bad one for the new.
  @fields[number] = Field { ..Field(changed), wishes: Wishes {} }
  @shared = Shared(changed)
  true
}

pub fn Farm.wish(edit self, number: Int, wishes: Wishes) {
  if edit @fields.get(number) is some(field) { field.wishes = wishes }
}

// Keeps an order, unless another tab has placed one or changed the terms since it was written.
// `clocks` counts from the order's day.
pub fn Farm.place(edit self, number: Int, placed: Placed, clocks: Clocks = Clocks {}) {
  spec is_current = old @fields.has(number)
    and old @bookings.is_empty()
    and old @answers(number).district() == placed.order.district
  claim if is_current { @bookings.get(number)?.placed == placed } else { identical(self, old self) }

  if not @fields.has(number) or not @bookings.is_empty() { return }
  if @answers(number).district() != placed.order.district { return }
  @wish(number, Wishes {})
  @bookings[number] = Booking(@answers(number), placed, clocks)
}

// Nothing changes if another tab has placed a different order since.
pub fn Farm.drop_order(edit self, number: Int, placed: Placed) {
  if @bookings.get(number)?.placed == placed { @bookings.swap_remove(number) }
}

// So many hours of the placed order have run, so they come off the allotment and become the last
// watering. Nothing changes if another tab has recorded or dropped that order. `clocks` counts from
// the order's day.
pub fn Farm.record_delivery(
  edit self,
  number: Int,
  placed: Placed,
  hours: Int,
  ended_on: Date,
  clocks: Clocks = Clocks {},
) -> ignorable Bool {
  spec is_taken = old @bookings.get(number)?.placed == placed and 1 <= hours <= placed.order.hours
  claim result == is_taken

  // An order comes off the allotment just once.
  claim if is_taken { not @bookings.has(number) } else { identical(self, old self) }

  // Just the water that ran comes off, rounded up.
  spec used = (placed.order.flow.units * 3600 * hours + 43_559) / 43_560
  claim if is_taken and old @shared.allotment is some(had) {
    @shared.allotment is some(left) and left.units == had.units - used
  }

  // Whatever the hours, it never adds to the allotment, or costs more than the slip said.
  claim if old @shared.allotment is some(had) {
    @shared.allotment is some(left) and 0 <= had.units - left.units <= placed.order.volume().units
  }

  // Unless those hours were forecast to get the soil 60% full, nothing is left to estimate from.
  spec is_enough = old @bookings.get(number) is some(booking)
    and booking.given.forecast(placed, clocks) is some((job, _))
    and placed.order.cut_to(hours) is some(part)
    and job.filled_by(part) * 100 >= job.estimate.zone.capacity * 60
  claim if is_taken {
    @fields.get(number) is some(field)
      and (field.squeeze is none and field.replaced_squeeze is none and not field.has_checked_rain)
      and if is_enough {
        field.watered_on == ended_on and field.soak is none
      } else {
        field.watered_on is none and field.soak == :forgotten
      }
  }

  booking = @bookings.get(number) else return false
  if booking.placed != placed { return false }
  ran = placed.order.cut_to(hours) else return false
  var given = copy booking.given
  given.count_as_watering(placed, ran, ended_on, clocks)
  @fields[number] = Field(given)
  @bookings.swap_remove(number)
  @shared.allotment = @shared.allotment.map(left => left - ran.volume())
  @shared.rain = []
  true
}
