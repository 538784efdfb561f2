// Records that a placed order's water has run, or the part of it that did.
import widgets/toasts
import ../questions/parts { Measure }
import ../rules/farm { Delivery }
import ../rules/placed_order { PlacedOrder }
import ../session
import ../wall_clock
import ../words
import ./paper { Paper }

pub fn record_delivery(placed: PlacedOrder, hours: Int) {
  ended_on = wall_clock.date_of(Paper.of_placed(placed).after(hours))
  delivery = Delivery { slip: placed.slip, moved_to: placed.moved_to, hours, ended_on }
  (clocks, today) = (wall_clock.clocks(placed.slip.day), session.today)
  is_recorded =
    session.change_farm((it, field) => it.record_delivery(field, delivery, today, clocks: clocks))

  if is_recorded {
    session.forget_slips(session.number)
  } else if session.placed_order?.slip == placed.slip {
    toasts.show(
      "That wasn't recorded, since another tab has moved the order.",
      kind: :error,
      duration: 10s,
    )
  }
}

// Why so many hours can't have run, or none if they can.
fn objection(paper: Paper, hours: Int, now: Moment) -> Text? {
  if hours < 1 {
    return "Enter at least 1 hour. If no water came, drop the order."
  }

  if hours > paper.order.hours {
    return "The order was only for {words.hours(paper.order.hours)}."
  }

  if paper.after(hours) <= now { return none }
  "A run of {words.hours(hours)} wouldn't be over until {words.day_and_time(paper.after(hours))}."
}

pub view CutOff(placed: PlacedOrder) {
  var typed = ""
  var problem: Text? = none

  fn submit() {
    hours = @typed.trim().to_int() else {
      @problem = "Enter a whole number of hours, from 1 to {placed.slip.order.hours}."
      return
    }

    @problem = objection(Paper.of_placed(placed), hours, session.now)
    if @problem is none { record_delivery(placed, hours) }
  }

  <form class="cut-off screen-only" on.submit={submit()}>
    <p class="muted">
      "If the water was shut off early, only the hours that ran come off your allotment."
    </p>
    <div class="row">
      <Measure label="Hours that ran" unit="of {placed.slip.order.hours}">
        <input
          aria-label="Hours that ran"
          inputmode="numeric"
          value={edit @typed}
          on.input={@problem = none}
        />
      </Measure>
      <button>"Record these hours"</button>
    </div>
    if @problem is some(problem) { <p class="alert danger" role="alert">{problem}</p> }
  </form>
}
