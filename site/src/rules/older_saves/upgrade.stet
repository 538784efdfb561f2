// What older pages saved, and how it becomes a farm of today's. Nothing outside this folder needs
// to know of it.
part of farm

// The one-field page's answers and placed order, which stands whether or not it fits them. `clocks`
// counts from that order's day.
pub fn Farm.from_one_field_page(given: Answers, slip: Slip, clocks: Clocks) -> Farm {
  var farm = Farm(given)

  // A tab that was out of date could lower the allotment under an order, which has to be covered.
  farm.shared.allotment = max(given.allotment else 0, slip.order.volume())
  farm.placed_orders[first_field] = PlacedOrder(given, slip, slip.order.district.allotment, clocks)
  farm
}

fn has_undated_stage(own: OwnAnswers) -> Bool {
  own.stage is not none and own.stage_chosen_on is none
}

fn has_undated_weather(sky: Sky) -> Bool {
  (sky.past_weather is not none or sky.coming_weather is not none) and sky.weather_given_on is none
}

// An older page didn't save when the weather or a stage was given. They're taken as given when the
// rain was last checked, or today if it never was. That page also saved the dates that it refused,
// so those that still haven't come are refused for good.
pub fn Farm.upgrade(edit self, today: Date) {
  if not has_undated_weather(@shared.sky)
      and not @fields.any((_, it) => has_undated_stage(it.own)) {
    return
  }

  given_on = @shared.sky.rain_checked_on else today
  if has_undated_weather(@shared.sky) { @shared.sky.weather_given_on = given_on }
  for edit rain in @shared.sky.rain {
    if rain.date.counted is some(date) { rain.set_date(date, today) }
  }

  for _, edit field in @fields {
    if has_undated_stage(field.own) { field.own.stage_chosen_on = given_on }
    if field.own.watered_on.value.counted is some(date) {
      field.own.watered_on.value = EnteredDate(date, today)
    }
  }
}
