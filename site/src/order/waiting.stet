// The screen for an order that's been placed. Unless it's moved, it stays as it was until the water
// has run.
import widgets/dialog
import widgets/toasts
import ../questions/parts { Measure }
import ../rules/answers { Placed }
import ../rules/farm { Booking }
import ../rules/timeline { Timeline }
import ../session
import ../wall_clock
import ../words
import ./chart { Chart }
import ./move { MoveForm }
import ./outcome { Headline, Spread }
import ./slip { Slip }
import ./verdict { Verdict }

fn status(slip: Slip, now: Moment) -> Verdict {
  (arrival, finish) = (words.day_and_time(slip.arrival()), words.day_and_time(slip.finish()))
  afterward = "Come back once it has run, to record it and plan the next order."
  if now < slip.arrival() {
    return Verdict { headline: "Water is due {arrival}", detail: afterward }
  }

  if now < slip.finish() {
    return Verdict { headline: "Water runs until {finish}", detail: afterward }
  }

  Verdict {
    headline: "Did the water run?",
    detail: "It was due to end on {finish}. If it did, {slip.order.volume()} acre-feet come off your allotment.",
  }
}

fn forecast(booking: Booking) -> Timeline? {
  (job, plan) = try booking.forecast(wall_clock.clocks(booking.placed.day))
  Timeline(job, plan)
}

action cancel(placed: Placed) {
  skip if running

  detail = "This page can't reach your district, so tell them yourself."
  if await dialog.confirm(
    "Drop this order?",
    detail: detail,
    accept: "Drop it",
    decline: "Keep it",
    is_destructive: true,
  ) {
    session.change_farm((it, field) => it.drop_order(field, placed))
  }
}

fn record_delivery(booking: Booking, hours: Int) {
  (placed, moved_to) = (booking.placed, booking.moved_to)
  ended_on = wall_clock.date_of(Slip.kept(booking).after(hours))
  (clocks, today) = (wall_clock.clocks(placed.day), session.today)
  is_recorded = session.change_farm(
    (it, field) => it.record_delivery(
      field,
      placed,
      hours,
      ended_on,
      today,
      moved_to: moved_to,
      clocks: clocks,
    )
  )

  if is_recorded {
    session.forget_slips(session.number)
  } else if session.booking?.placed == placed {
    toasts.show(
      "That wasn't recorded, since another tab has moved the order.",
      kind: :error,
      duration: 10s,
    )
  }
}

// Why so many hours can't have run, or none if they can.
fn objection(slip: Slip, hours: Int, now: Moment) -> Text? {
  if hours < 1 {
    return "Enter at least 1 hour. If no water came, drop the order."
  }

  if hours > slip.order.hours {
    return "The order was only for {words.hours(slip.order.hours)}."
  }

  if slip.after(hours) <= now { return none }
  "A run of {words.hours(hours)} wouldn't be over until {words.day_and_time(slip.after(hours))}."
}

pub view Waiting(booking: Booking) {
  live written = Slip.kept(booking)

  placed = booking.placed

  <Headline said={status(@written, session.now)}/>
  <div class="row screen-only">
    if session.now >= @written.finish() {
      <button class="primary" on.click={record_delivery(booking, placed.order.hours)}>
        "Yes, the water ran"
      </button>
    }
    <button on.click={cancel(placed)}>"Drop this order"</button>
  </div>
  if session.now >= @written.arrival() {
    // Hours that were typed or refused for one start say nothing of another.
    <CutOff key={booking.run.from} booking={booking}/>
  }
  <MoveForm key={placed} booking={booking}/>
  <Spread slip={@written}>
    if forecast(booking) is some(shown) {
      <Chart shown={shown} order={booking.order()} today={placed.day} today_label="Ordered"/>
    }
  </Spread>
}

view CutOff(booking: Booking) {
  var typed = ""
  var problem: Text? = none

  fn submit() {
    hours = @typed.trim().to_int() else {
      @problem = "Enter a whole number of hours, from 1 to {booking.placed.order.hours}."
      return
    }

    @problem = objection(Slip.kept(booking), hours, session.now)
    if @problem is none { record_delivery(booking, hours) }
  }

  <form class="cut-off screen-only" on.submit={submit()}>
    <p class="muted">
      "If the water was shut off early, only the hours that ran come off your allotment."
    </p>
    <div class="row">
      <Measure label="Hours that ran" unit="of {booking.placed.order.hours}">
        <input
          aria-label="Hours that ran"
          inputmode="numeric"
          value={edit @typed}
          on.input={@problem = none}
        />
      </Measure>
      <button>"Record these hours"</button>
    </div>
    if @problem is some(problem) { <p class="alert danger" role="alert">{problem}</p> }
  </form>
}
