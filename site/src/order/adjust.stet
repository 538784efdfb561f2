// Lets the grower weigh the district's other flows, and try another start.
import ../questions/parts { Choice, Choices }
import ../rules/answers { Start, Wishes }
import ../rules/canal { ClockHour, Order }
import ../rules/hindrances { Clash }
import ../rules/plan { Job, Plan, horizon_days }
import ../rules/slip { DryDays }
import ../session
import ../wall_clock { date_after }
import ../words

fn summary(job: Job, plan: Plan) -> Text {
  cost = "{words.hours(plan.order.hours)} and {plan.order.volume()} acre-feet."
  filling = "Fills to {job.estimate.zone.percent(plan.filled_to())}%"
  if plan.dry_days() == 0 { return "{cost} {filling}." }
  "{cost} {filling}, with {words.stated_days(DryDays(job, plan))}."
}

// The first of `plans` is the one to suggest.
pub view Adjustments(job: Job, plans: [Plan], clashes: [Clash], chosen: Order) {
  <section class="adjust screen-only" aria-label="Change the order">
    <StartPicker job={job} chosen={chosen}/>
    <Choices legend="Try another flow">
      for flow in job.district.flows.sorted() {
        if clashes.first_where(it => it.flow == flow) is some(clash) {
          <Choice
            group="flow"
            label={words.cfs(flow)}
            hint="It would run into {words.orders_of(session.farm, clash.fields)}."
            is_chosen={false}
            is_disabled={true}
          />
        }
        plan = plans.first_where(it => it.order.flow == flow) else continue
        <Choice
          group="flow"
          label={
            if flow == plans[0].order.flow {
              "{words.cfs(flow)}, best fit"
            } else {
              words.cfs(flow)
            }
          }
          hint={summary(job, plan)}
          is_chosen={flow == chosen.flow}
          on.choose={session.wish(Wishes { ..session.given.own.wishes, flow })}
        />
      }
    </Choices>
  </section>
}

view StartPicker(job: Job, chosen: Order) {
  fn choose(day: Int, hour: ClockHour) {
    start = Start { date: date_after(session.today, day), hour }
    session.wish(Wishes { ..session.given.own.wishes, start })
  }

  // The clocks may skip a day's last start, and the order mustn't slide to the day after.
  fn choose_day(day: Int, hour: ClockHour) {
    choose(day, min(hour, job.start_hours(day).last() else hour))
  }

  (day, hour) = (chosen.start / 24, chosen.start % 24)

  <fieldset>
    <legend>"Try another start"</legend>
    <select aria-label="Start day" value={day} on.change={choose_day(value, hour)}>
      for other in 0..=horizon_days if not job.start_hours(other).is_empty() {
        <option value="{other}">{words.day(date_after(session.today, other))}</option>
      }
    </select>
    <select aria-label="Start hour" value={hour} on.change={choose(day, value)}>
      for other in job.start_hours(day) {
        <option value="{other}">{words.o_clock(other)}</option>
      }
    </select>
    if session.given.own.wishes != (Wishes {}) {
      <button class="link" on.click={session.wish(Wishes {})}>
        "Go back to the suggested order"
      </button>
    }
  </fieldset>
}
