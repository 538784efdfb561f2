// Moves a placed order to the start that the district gave.
import widgets/toasts
import ../rules/canal { ClockHour, Hour }
import ../rules/placed_order { PlacedOrder }
import ../rules/plan { horizon_days }
import ../session
import ../wall_clock { date_after }
import ../words

pub view MoveForm(placed: PlacedOrder) {
  // The lists follow the order until something else is chosen in them.
  var chosen: Hour? = none
  var problem: Text? = none
  live start = @chosen else placed.order().start
  live clocks = wall_clock.clocks(placed.slip.day)

  fn choose(day: Int, hour: ClockHour) {
    // The clocks may skip that hour on another day.
    hours = placed.start_hours(day, @clocks)
    @chosen = day * 24 + (hours.first_where(it => it >= hour) else hours[hours.size - 1])
    @problem = none
  }

  fn submit() {
    (slip, to, change, is_chosen) = (placed.slip, @start, @clocks, @chosen is not none)
    refusal = session.change_farm((it, field) => {
      // With nothing chosen, it stays where it is, even if another tab has moved it.
      latest = it.placed_orders.get(field)?.order().start else to
      it.move_order(field, slip, if is_chosen { to } else { latest }, clocks: change)
    }) else {
      (@chosen, @problem) = (none, none)
      return
    }

    refused = "The order wasn't moved to {words.day_and_time(wall_clock.moment(slip.day, to))}."
    match refusal {
      // This form goes with the order, so it can't be the one to say so.
      :order_gone =>
        toasts.show("{refused} Another tab has dropped or recorded it.", kind: :error, duration: 0s)
      :start_not_allowed => @problem = "{refused} The district doesn't start a run then."
      :ditch_taken(fields) =>
        @problem = "{refused} It would run into {words.orders_of(session.farm, fields)}."
    }
  }

  (day, hour) = (@start / 24, @start % 24)

  // Whatever start it was first placed for has to be on the list.
  last_day = max(horizon_days, placed.slip.order.start / 24)

  <form class="move screen-only" on.submit={submit()}>
    <fieldset>
      <legend>"Did the district give you another start?"</legend>
      <select aria-label="Start day" value={day} on.change={choose(value, hour)}>
        for other in 0..=last_day if not placed.start_hours(other, @clocks).is_empty() {
          <option value="{other}">{words.day(date_after(placed.slip.day, other))}</option>
        }
      </select>
      <select aria-label="Start hour" value={hour} on.change={choose(day, value)}>
        for other in placed.start_hours(day, @clocks) {
          <option value="{other}">{words.o_clock(other)}</option>
        }
      </select>
      <button>"Move the order"</button>
    </fieldset>
    if @problem is some(problem) { <p class="alert danger" role="alert">{problem}</p> }
  </form>
}
