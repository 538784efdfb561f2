// The screen for an order that's been placed. Unless it's moved, it stays as it was until the water
// has run.
import widgets/dialog
import widgets/toasts
import ../questions/parts { Measure }
import ../rules/farm { Delivery }
import ../rules/placed_order { PlacedOrder }
import ../rules/slip { Slip }
import ../rules/timeline { Timeline }
import ../session
import ../wall_clock
import ../words
import ./chart { Chart }
import ./move { MoveForm }
import ./outcome { Headline, Spread }
import ./paper { Paper }
import ./verdict { Verdict }

fn status(paper: Paper, now: Moment) -> Verdict {
  (arrival, finish) = (words.day_and_time(paper.arrival()), words.day_and_time(paper.finish()))
  afterward = "Come back once it has run, to record it and plan the next order."
  if now < paper.arrival() {
    return Verdict { headline: "Water is due {arrival}", detail: afterward }
  }

  if now < paper.finish() {
    return Verdict { headline: "Water runs until {finish}", detail: afterward }
  }

  Verdict {
    headline: "Did the water run?",
    detail: "It was due to end on {finish}. If it did, {paper.order.volume()} acre-feet come off your allotment.",
  }
}

fn forecast(placed: PlacedOrder) -> Timeline? {
  (job, plan) = try placed.forecast(wall_clock.clocks(placed.slip.day))
  Timeline(job, plan)
}

action cancel(slip: Slip) {
  skip if running

  detail = "This page can't reach your district, so tell them yourself."
  if await dialog.confirm(
    "Drop this order?",
    detail: detail,
    accept: "Drop it",
    decline: "Keep it",
    is_destructive: true,
  ) {
    session.change_farm((it, field) => it.drop_order(field, slip))
  }
}

fn record_delivery(placed: PlacedOrder, hours: Int) {
  ended_on = wall_clock.date_of(Paper.of_placed(placed).after(hours))
  delivery = Delivery { slip: placed.slip, moved_to: placed.moved_to, hours, ended_on }
  (clocks, today) = (wall_clock.clocks(placed.slip.day), session.today)
  is_recorded =
    session.change_farm((it, field) => it.record_delivery(field, delivery, today, clocks: clocks))

  if is_recorded {
    session.forget_slips(session.number)
  } else if session.placed_order?.slip == placed.slip {
    toasts.show(
      "That wasn't recorded, since another tab has moved the order.",
      kind: :error,
      duration: 10s,
    )
  }
}

// Why so many hours can't have run, or none if they can.
fn objection(paper: Paper, hours: Int, now: Moment) -> Text? {
  if hours < 1 {
    return "Enter at least 1 hour. If no water came, drop the order."
  }

  if hours > paper.order.hours {
    return "The order was only for {words.hours(paper.order.hours)}."
  }

  if paper.after(hours) <= now { return none }
  "A run of {words.hours(hours)} wouldn't be over until {words.day_and_time(paper.after(hours))}."
}

pub view Waiting(placed: PlacedOrder) {
  live paper = Paper.of_placed(placed)

  slip = placed.slip

  <Headline said={status(@paper, session.now)}/>
  <div class="row screen-only">
    if session.now >= @paper.finish() {
      <button class="primary" on.click={record_delivery(placed, slip.order.hours)}>
        "Yes, the water ran"
      </button>
    }
    <button on.click={cancel(slip)}>"Drop this order"</button>
  </div>
  if session.now >= @paper.arrival() {
    // Hours that were typed or refused for one start say nothing of another.
    <CutOff key={placed.run.from} placed={placed}/>
  }
  <MoveForm key={slip} placed={placed}/>
  <Spread paper={@paper}>
    if forecast(placed) is some(shown) {
      <Chart shown={shown} order={placed.order()} today={slip.day} today_label="Ordered"/>
    }
  </Spread>
}

view CutOff(placed: PlacedOrder) {
  var typed = ""
  var problem: Text? = none

  fn submit() {
    hours = @typed.trim().to_int() else {
      @problem = "Enter a whole number of hours, from 1 to {placed.slip.order.hours}."
      return
    }

    @problem = objection(Paper.of_placed(placed), hours, session.now)
    if @problem is none { record_delivery(placed, hours) }
  }

  <form class="cut-off screen-only" on.submit={submit()}>
    <p class="muted">
      "If the water was shut off early, only the hours that ran come off your allotment."
    </p>
    <div class="row">
      <Measure label="Hours that ran" unit="of {placed.slip.order.hours}">
        <input
          aria-label="Hours that ran"
          inputmode="numeric"
          value={edit @typed}
          on.input={@problem = none}
        />
      </Measure>
      <button>"Record these hours"</button>
    </div>
    if @problem is some(problem) { <p class="alert danger" role="alert">{problem}</p> }
  </form>
}
