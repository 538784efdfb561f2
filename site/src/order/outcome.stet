// The last screen, which has the order and what comes of it.
import ../rules/plan { Job, Plan }
import ../rules/timeline { Timeline }
import ../session
import ../words
import ./adjust { Adjustments }
import ./chart { Chart }
import ./draft
import ./ledger { Ledger }
import ./sharing { Sharing }
import ./slip { Slip, SlipPaper }
import ./verdict { Verdict }

pub view Outcome() {
  job = draft.job else return

  <main class="outcome">
    if draft.chosen is some(plan) and draft.short_day is some(short_day) {
      <Proposal job={job} plan={plan} short_day={short_day}/>
    } else {
      <NoOrder job={job}/>
    }
  </main>
}

view NoOrder(job: Job) {
  live shown = Timeline(job, none)

  <Headline said={verdict.without_order(job, session.today)}/>
  <Doubts job={job}/>
  <Chart shown={@shown} order={none} today={session.today}/>
  <Ledger shown={@shown} today={session.today}/>
}

fn slip_for(job: Job, plan: Plan) -> Slip {
  (name, size) = (session.given.name.trim(), "{words.trimmed(job.acres)}-acre field")
  field = if name.is_empty() { size } else { "{name} · {size}" }
  Slip { field, day: session.today, order: plan.order, dry_days: plan.dry_days() }
}

view Proposal(job: Job, plan: Plan, short_day: Size) {
  live written = slip_for(job, plan)
  live shown = Timeline(job, plan)

  <Headline said={verdict.with_order(job, short_day, plan, @written)}/>
  <Doubts job={job}/>
  <div class="spread">
    <div class="stack">
      <SlipPaper slip={@written}/>
      <Sharing slip={@written}/>
    </div>
    <div class="stack">
      <Chart shown={@shown} order={plan.order} today={session.today}/>
      <p class="afterward alert" class.warning={plan.stop != :soil_full}>
        {verdict.afterward(job, plan, session.today)}
      </p>
    </div>
  </div>
  <Adjustments job={job} plans={draft.plans} chosen={plan.order}/>
  <Ledger shown={@shown} today={session.today}/>
}

view Headline(said: Verdict) {
  <hgroup class="verdict" class.bad={said.is_bad}>
    <h2 tabindex="-1" autofocus>{said.headline}</h2>
    <p>{said.detail}</p>
  </hgroup>
}

// What the grower could do to make the estimate better.
view Doubts(job: Job) {
  if session.given.rain_checked_on is some(date) and date < session.today {
    <p class="doubt alert warning">
      <span>"You last checked the rain on {words.day(date)}."</span>
      <button class="small" on.click={session.go_to(:rain)}>"Update rain and weather"</button>
    </p>
  }
  if job.estimate.is_too_uncertain() {
    <p class="doubt alert warning">
      <span>"This rests on a rough estimate, since the squeeze was skipped."</span>
      <button class="small" on.click={session.go_to(:squeeze)}>"Squeeze the soil"</button>
    </p>
  }
}
