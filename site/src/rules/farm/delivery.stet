// Recording that a placed order's water has run.
part of farm

// The grower's word that so many hours of an order ran. `slip` and `moved_to` are the order as it
// was on the screen, since the hours and the day that they ended were judged by its times.
pub data Delivery { slip: Slip, moved_to: Hour? = none, hours: Int, ended_on: Date }

// Whether a delivery erases this rain.
fn Farm.is_done_with(self, rain: Rain, ended_on: Date, today: Date) -> Bool {
  date = rain.date.counted else return false
  if @fields.size > 1 { days_between(date, today) > max_days_known } else { date < ended_on }
}

// The hours come off the allotment and become the last watering. Nothing changes if another tab has
// recorded, dropped or moved that order. `clocks` counts from the order's day.
pub fn Farm.record_delivery(
  edit self,
  number: Int,
  delivery: Delivery,
  today: Date,
  clocks: Clocks = Clocks {},
) -> ignorable Bool {
  spec is_taken = old @placed_orders.get(number) is some(placed)
    and (placed.slip == delivery.slip and placed.moved_to == delivery.moved_to)
    and 1 <= delivery.hours <= delivery.slip.order.hours
  claim result == is_taken

  // An order comes off the allotment just once.
  claim if is_taken { not @placed_orders.has(number) } else { identical(self, old self) }
  claim every other, placed in old @placed_orders {
    other == number or @placed_orders.get(other) == placed
  }

  // Just the water that ran comes off, rounded up.
  spec used = (delivery.slip.order.flow.units * 3600 * delivery.hours + 43_559) / 43_560
  claim if is_taken and old @shared.allotment is some(had) {
    @shared.allotment is some(left) and left.units == had.units - used
  }

  // Whatever the hours, it never adds to the allotment, or costs more than the slip said.
  claim if old @shared.allotment is some(had) {
    @shared.allotment is some(left)
      and 0 <= had.units - left.units <= delivery.slip.order.volume().units
  }

  // Unless those hours, from the start that it has now, were forecast to get the soil 60% full,
  // nothing is left to estimate from.
  spec is_enough = old @placed_orders.get(number) is some(placed)
    and delivery.slip.forecast(placed.given, clocks) is some((job, _))
    and placed.order().cut_to(delivery.hours) is some(part)
    and job.filled_by(part) * 100 >= job.estimate.zone.capacity * 60
  claim if is_taken {
    @fields.get(number) is some(field)
      and (field.own.squeeze is none
        and field.own.replaced_squeeze is none
        and not field.has_checked_rain)
      and if is_enough {
        field.own.watered_on.value.counted == delivery.ended_on and field.own.soak is none
      } else {
        field.own.watered_on.value.counted is none and field.own.soak == :forgotten
      }
  }

  // No rain is lost that could still count. Another field's answers may yet be put back as far as
  // 60 days, and a lone field starts again from the day that its run ended.
  claim every rain in old @shared.sky.rain {
    @shared.sky.rain.has(rain)
      or (rain.date.counted is some(date)
        and if @fields.size > 1 {
          days_between(date, today) > 60
        } else {
          date < delivery.ended_on
        })
  }

  // The rest is erased, and what's kept stays as it was.
  claim if is_taken {
    @shared.sky.rain
      == old @shared.sky.rain.filter(rain => not @is_done_with(rain, delivery.ended_on, today))
  }

  placed = @placed_orders.get(number) else return false
  if placed.slip != delivery.slip or placed.moved_to != delivery.moved_to { return false }
  ran = placed.order().cut_to(delivery.hours) else return false
  @shared.sky.rain =
    @shared.sky.rain.filter(rain => not @is_done_with(rain, delivery.ended_on, today))
  for other, edit field in @fields {
    if other != number { field.used_elsewhere += ran.volume() }
  }

  var given = @answers(number)
  given.count_as_watering(delivery.ended_on, placed.is_soak_worth_asking(ran, clocks))
  @fields[number].take_in(given)
  @placed_orders.swap_remove(number)
  @shared.allotment = @shared.allotment.map(left => left - ran.volume())
  true
}
