// The last screen, which has the order and what comes of it.
import widgets/toasts
import ../rules/answers { Placed }
import ../rules/plan { Job, Plan }
import ../rules/timeline { Timeline }
import ../session
import ../wall_clock
import ../words
import ./adjust { Adjustments }
import ./chart { Chart }
import ./draft
import ./ledger { Ledger }
import ./neighbors
import ./sharing { Sharing }
import ./slip { Slip, SlipPaper }
import ./verdict { Verdict }
import ./waiting { Waiting }

pub view Outcome() {
  <main class="outcome">
    if session.booking is some(booking) {
      <Waiting booking={booking}/>
    } else if draft.outlook is some(ahead) {
      if ahead.chosen is some(plan)
          and ahead.slip is some(proposed)
          and ahead.short_day is some(day) {
        <Proposal
          job={ahead.job}
          plans={ahead.plans}
          plan={plan}
          proposed={proposed}
          short_day={day}
        />
      } else {
        <NoOrder job={ahead.job}/>
      }
    }
  </main>
}

view NoOrder(job: Job) {
  live shown = Timeline(job, none)

  <Headline said={verdict.without_order(session.farm, job, session.today)}/>
  <Doubts job={job}/>
  if not draft.earlier.is_empty() { <EarlierSlips/> }
  <Chart shown={@shown} order={none} today={session.today}/>
  <Confidence job={job}/>
  <Ledger shown={@shown} today={session.today}/>
}

fn place(placed: Placed) {
  (number, summary) = (session.number, Slip(session.given, placed).summary())
  clocks = wall_clock.clocks(placed.day)
  refusal = session.change_farm((it, field) => it.place(field, placed, clocks: clocks)) else return

  // Another tab may have kept this very order.
  if session.farm.bookings.get(number)?.placed.request() == placed.request() { return }
  why = neighbors.why_not_kept(session.farm, refusal)
  toasts.show(
    "The order for {summary} wasn't kept. {why} If your district has it, tell them.",
    kind: :error,
    duration: 0s,
  )
}

view Proposal(job: Job, plans: [Plan], plan: Plan, proposed: Placed, short_day: Size) {
  live written = Slip(session.farm.named_answers(session.number), proposed)
  live shown = Timeline(job, plan)
  live held_up_by = if draft.hindered is some(found) and not found.held_up_by.is_empty() {
    some(words.orders_of(session.farm, found.held_up_by))
  } else {
    none
  }

  <Headline said={verdict.with_order(job, short_day, plan, @written, @held_up_by)}/>
  <Hindered/>
  <Doubts job={job}/>
  <Spread slip={@written}>
    view button() {
      <button class="primary screen-only" on.click={place(proposed)}>
        "I've placed this order"
      </button>
      if not draft.earlier.is_empty() { <EarlierSlips/> }
    }
    <Chart shown={@shown} order={copy plan.order} today={session.today}/>
    <p class="afterward alert" class.warning={plan.stop != :soil_full}>
      {verdict.afterward(job, plan, session.today)}
    </p>
    <Confidence job={job}/>
  </Spread>
  <Adjustments
    job={job}
    plans={plans}
    clashes={draft.hindered?.clashes else []}
    chosen={plan.order}
  />
  <Ledger shown={@shown} today={session.today}/>
}

view Hindered() {
  notes = neighbors.notes(session.farm, draft.hindered else return, session.today)

  if not notes.is_empty() {
    <div class="hindered alert" role="status">
      for note in notes { <p>{note}</p> }
    </div>
  }
}

view EarlierSlips() {
  <details class="earlier screen-only">
    <summary>"Did you place an earlier slip?"</summary>
    <p class="muted">
      "The slip has changed with the time. Choose the one that your district has."
    </p>
    for placed in draft.earlier.reversed() key placed.request() {
      <button class="small" on.click={place(placed)}>
        {Slip(session.given, placed).summary()}
      </button>
    }
  </details>
}

// The slip and its buttons, with the children beside them.
pub view Spread(slip: Slip, button: view(), children: view()) {
  <div class="spread">
    <div class="column"><SlipPaper slip={slip}/><Sharing slip={slip}/>button()</div>
    <div class="column">children()</div>
  </div>
}

pub view Headline(said: Verdict) {
  <hgroup class="verdict" class.bad={said.is_bad}>
    <h2 tabindex="-1" autofocus>{said.headline}</h2>
    <p>{said.detail}</p>
  </hgroup>
}

view Confidence(job: Job) {
  <p class="confidence muted">
    <span>{verdict.confidence(job, session.today)}</span>
    " "
    <button class="link screen-only" on.click={session.go_to(:squeeze)}>"Check it by hand"</button>
  </p>
}

// What the grower could do to make the estimate better.
view Doubts(job: Job) {
  if session.given.rain_checked_on is some(date) and date < session.today {
    <p class="doubt alert warning">
      <span>"You last checked the rain on {words.day(date)}."</span>
      <button class="small" on.click={session.go_to(:rain)}>"Update rain and weather"</button>
    </p>
  }
  if job.estimate.is_too_uncertain() {
    <p class="doubt alert warning">
      <span>"This rests on a rough estimate, since the squeeze was skipped."</span>
      <button class="small" on.click={session.go_to(:squeeze)}>"Squeeze the soil"</button>
    </p>
  }
}
