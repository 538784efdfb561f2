// The last screen, which has the order and what comes of it.
import widgets/toasts
import ../rules/plan { Job, Plan }
import ../rules/slip { Slip }
import ../rules/timeline { Timeline }
import ../session
import ../wall_clock
import ../words
import ./adjust { Adjustments }
import ./chart { Chart }
import ./draft
import ./layout { Headline, Spread }
import ./ledger { Ledger }
import ./neighbors
import ./paper { Paper }
import ./verdict
import ./waiting { Waiting }

pub view Outcome() {
  <main class="outcome">
    if session.placed_order is some(placed) {
      <Waiting placed={placed}/>
    } else if draft.outlook is some(ahead) {
      if ahead.chosen is some(plan) and ahead.slip is some(slip) and ahead.short_day is some(day) {
        <Proposal job={ahead.job} plans={ahead.plans} plan={plan} slip={slip} short_day={day}/>
      } else {
        <NoOrder job={ahead.job}/>
      }
    }
  </main>
}

view NoOrder(job: Job) {
  live shown = Timeline(job, none)

  <Headline said={verdict.without_order(session.farm, job, session.today)}/>
  <Doubts job={job}/>
  if not draft.earlier.is_empty() { <EarlierSlips/> }
  <Chart shown={@shown} order={none} today={session.today}/>
  <Confidence job={job}/>
  <Ledger shown={@shown} today={session.today}/>
}

fn place(slip: Slip) {
  (number, summary) = (session.number, Paper(session.given, slip).summary())
  clocks = wall_clock.clocks(slip.day)
  refusal = session.change_farm((it, field) => it.place(field, slip, clocks: clocks)) else return

  // Another tab may have placed this very order.
  if session.farm.placed_orders.get(number)?.slip.request() == slip.request() { return }
  why = neighbors.why_not_placed(session.farm, refusal)
  toasts.show(
    "The order for {summary} wasn't kept. {why} If your district has it, tell them.",
    kind: :error,
    duration: 0s,
  )
}

view Proposal(job: Job, plans: [Plan], plan: Plan, slip: Slip, short_day: Size) {
  live paper = Paper(session.farm.named_answers(session.number), slip)
  live shown = Timeline(job, plan)
  live held_up_by = if draft.hindered is some(found) and not found.held_up_by.is_empty() {
    some(words.orders_of(session.farm, found.held_up_by))
  } else {
    none
  }

  <Headline said={verdict.with_order(job, short_day, plan, @paper, @held_up_by)}/>
  <Hindered/>
  <Doubts job={job}/>
  <Spread paper={@paper}>
    view button() {
      <button class="primary screen-only" on.click={place(slip)}>"I've placed this order"</button>
      if not draft.earlier.is_empty() { <EarlierSlips/> }
    }
    <Chart shown={@shown} order={copy plan.order} today={session.today}/>
    <p class="afterward alert" class.warning={plan.stop != :soil_full}>
      {verdict.afterward(job, plan, session.today)}
    </p>
    <Confidence job={job}/>
  </Spread>
  <Adjustments
    job={job}
    plans={plans}
    clashes={draft.hindered?.clashes else []}
    chosen={plan.order}
  />
  <Ledger shown={@shown} today={session.today}/>
}

view Hindered() {
  notes = neighbors.notes(session.farm, draft.hindered else return, session.today)

  if not notes.is_empty() {
    <div class="hindered alert" role="status">
      for note in notes { <p>{note}</p> }
    </div>
  }
}

view EarlierSlips() {
  <details class="earlier screen-only">
    <summary>"Did you place an earlier slip?"</summary>
    <p class="muted">
      "The slip has changed with the time. Choose the one that your district has."
    </p>
    for slip in draft.earlier.reversed() key slip.request() {
      <button class="small" on.click={place(slip)}>{Paper(session.given, slip).summary()}</button>
    }
  </details>
}

view Confidence(job: Job) {
  <p class="confidence muted">
    <span>{verdict.confidence(job, session.today)}</span>
    " "
    <button class="link screen-only" on.click={session.go_to(:squeeze)}>"Check it by hand"</button>
  </p>
}

// What the grower could do to make the estimate better.
view Doubts(job: Job) {
  if session.given.sky.rain_checked_on is some(date) and date < session.today {
    <p class="doubt alert warning">
      <span>"You last checked the rain on {words.day(date)}."</span>
      <button class="small" on.click={session.go_to(:rain)}>"Update rain and weather"</button>
    </p>
  }
  if job.estimate.is_too_uncertain() {
    <p class="doubt alert warning">
      <span>"This rests on a rough estimate, since the squeeze was skipped."</span>
      <button class="small" on.click={session.go_to(:squeeze)}>"Squeeze the soil"</button>
    </p>
  }
}
