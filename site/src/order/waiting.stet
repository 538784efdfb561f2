// The screen for an order that's been placed. Unless it's moved, it stays as it was until the water
// has run.
import widgets/dialog
import ../rules/placed_order { PlacedOrder }
import ../rules/slip { Slip }
import ../rules/timeline { Timeline }
import ../session
import ../wall_clock
import ../words
import ./chart { Chart }
import ./delivery { CutOff, record_delivery }
import ./layout { Headline, Spread }
import ./move { MoveForm }
import ./paper { Paper }
import ./verdict { Verdict }

fn status(paper: Paper, now: Moment) -> Verdict {
  (arrival, finish) = (words.day_and_time(paper.arrival()), words.day_and_time(paper.finish()))
  afterward = "Come back once it has run, to record it and plan the next order."
  if now < paper.arrival() {
    return Verdict { headline: "Water is due {arrival}", detail: afterward }
  }

  if now < paper.finish() {
    return Verdict { headline: "Water runs until {finish}", detail: afterward }
  }

  Verdict {
    headline: "Did the water run?",
    detail: "It was due to end on {finish}. If it did, {paper.order.volume()} acre-feet come off your allotment.",
  }
}

fn forecast(placed: PlacedOrder) -> Timeline? {
  (job, plan) = try placed.forecast(wall_clock.clocks(placed.slip.day))
  Timeline(job, plan)
}

action cancel(slip: Slip) {
  skip if running

  detail = "This page can't reach your district, so tell them yourself."
  if await dialog.confirm(
    "Drop this order?",
    detail: detail,
    accept: "Drop it",
    decline: "Keep it",
    is_destructive: true,
  ) {
    session.change_farm((it, field) => it.drop_order(field, slip))
  }
}

pub view Waiting(placed: PlacedOrder) {
  live paper = Paper.of_placed(placed)

  slip = placed.slip

  <Headline said={status(@paper, session.now)}/>
  <div class="row screen-only">
    if session.now >= @paper.finish() {
      <button class="primary" on.click={record_delivery(placed, slip.order.hours)}>
        "Yes, the water ran"
      </button>
    }
    <button on.click={cancel(slip)}>"Drop this order"</button>
  </div>
  if session.now >= @paper.arrival() {
    // Hours that were typed or refused for one start say nothing of another.
    <CutOff key={placed.run.from} placed={placed}/>
  }
  <MoveForm key={slip} placed={placed}/>
  <Spread paper={@paper}>
    if forecast(placed) is some(shown) {
      <Chart shown={shown} order={placed.order()} today={slip.day} today_label="Ordered"/>
    }
  </Spread>
}
