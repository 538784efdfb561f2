// The questions about how water gets to the field.
import ../rules/agronomy { Method }
import ../rules/canal { AcreFeet, ClockHour, RunHours, WaitHours }
import ../rules/plan { Acres }
import ../session
import ../words
import ./flows { Flows, LockedFlows }
import ./parts { Choice, Choices, Follow, Measure, Question }

pub view FieldQuestion() {
  var acres = session.given.own.acres

  fn save(size: Acres?) { session.answer(it => it.own.acres = size) }

  <Follow saved={session.given.own.acres} typed={edit @acres}/>
  <Question
    title="How big is the field?"
    lead="Not all of the water reaches the roots, so the order allows for what's lost."
  >
    <div class="fields">
      <Measure label="Size" unit="acres">
        <input aria-label="Size" inputmode="decimal" value={edit @acres} on.input={save(@acres)}/>
      </Measure>
      <Measure label="Name or gate number" hint="Optional. It goes on the slip.">
        <input
          aria-label="Name or gate number"
          maxlength="60"
          value={session.given.own.name}
          on.input={session.answer(it => it.own.name = copy value)}
        />
      </Measure>
    </div>
    <Choices legend="How do you water it?">
      for method in Method.all {
        <Choice
          group="method"
          label={method.label}
          hint="About {method.efficiency}% reaches the roots"
          is_chosen={session.given.own.method == method}
          on.choose={session.answer(it => it.own.method = method)}
        />
      }
    </Choices>
  </Question>
}

live is_locked = not session.farm.placed_orders.is_empty()

pub view CanalQuestion() {
  live terms = session.given.terms
  var travel = @terms.travel, notice = @terms.notice, longest_run = @terms.longest_run
  var is_allotment_put_back = false

  task forget_put_back {
    restart on session.outside_changes

    @is_allotment_put_back = false
  }

  fn save_travel(hours: WaitHours?) { session.answer(it => it.terms.travel = hours) }
  fn save_notice(hours: WaitHours?) { session.answer(it => it.terms.notice = hours) }
  fn save_longest_run(hours: RunHours?) { session.answer(it => it.terms.longest_run = hours) }

  <Follow saved={@terms.travel} typed={edit @travel}/>
  <Follow saved={@terms.notice} typed={edit @notice}/>
  <Follow saved={@terms.longest_run} typed={edit @longest_run}/>
  <Question
    title="What does your district offer?"
    lead="These are kept for next time."
    next_label="Write my order"
    is_held={flows.is_notice_unseen or @is_allotment_put_back}
    on.confirm={flows.point_out_notice()}
  >
    if @is_locked { <LockedFlows/> } else { <Flows/> }
    <div class="fields" on.focusin={flows.mark_seen()}>
      <Measure label="Allotment left" unit="acre-feet" hint="The total, and not per acre.">
        if @is_locked {
          <HeldAllotment key={session.outside_changes} is_put_back={edit @is_allotment_put_back}/>
        } else {
          <FreeAllotment/>
        }
      </Measure>
      if @is_allotment_put_back {
        <p class="put-back alert danger" role="alert">
          "That isn't saved, so the allotment stays at {session.given.allotment else 0}. Enter from {session.farm.held()} acre-feet, which is held for placed orders, to 100,000, with at most two decimals."
        </p>
      }
      <Hours
        label="Canal travel time"
        hint="From the district's gate to your field."
        value={edit @travel}
        on.input={save_travel(@travel)}
      />
      <Hours label="Notice required" value={edit @notice} on.input={save_notice(@notice)}/>
      <Hours
        label="Longest run"
        value={edit @longest_run}
        on.input={save_longest_run(@longest_run)}
      />
      <HourSelect
        label="Earliest start"
        hour={@terms.first_start}
        on.choose={session.answer(it => it.terms.first_start = value)}
      />
      <HourSelect
        label="Latest start"
        hour={@terms.last_start}
        on.choose={session.answer(it => it.terms.last_start = value)}
      />
    </div>
  </Question>
}

view FreeAllotment() {
  var typed = session.given.allotment

  fn save(allotment: AcreFeet?) { session.answer(it => it.allotment = allotment) }

  <Follow saved={session.given.allotment} typed={edit @typed}/>
  <input
    aria-label="Allotment left"
    inputmode="decimal"
    value={edit @typed}
    on.input={save(@typed)}
  />
}

// While an order is placed there has to be an allotment, so text that's refused can't be saved as
// no answer. The last settled one is put back instead, and not one that the text only passed
// through.
view HeldAllotment(edit is_put_back: Bool) {
  var typed = session.given.allotment
  var settled = session.given.allotment

  // An entry is over when it's left, or typed over.
  fn settle() { @settled = session.given.allotment }

  fn save() {
    @is_put_back = not session.farm.is_covered_by(@typed)
    allotment = if @is_put_back { @settled } else { @typed }

    // Both the verdict and what's put back come from the farm as this tab has it.
    session.answer_on((farm, _) => copy farm, it => it.allotment = allotment)
  }

  <input
    aria-label="Allotment left"
    aria-invalid={@is_put_back}
    inputmode="decimal"
    value={edit @typed}
    on.beforeinput={if event.selection is some((from, to)) and from != to { settle() }}
    on.input={save()}
    on.change={settle()}
  />
}

view Hours(label: Str, hint: Str = "", ...input) {
  <Measure label={label} unit="hours" hint={hint}>
    <input aria-label={label} inputmode="numeric" disabled={@is_locked} .../>
  </Measure>
}

view HourSelect(label: Str, hour: ClockHour, on.choose: ClockHour) {
  <label>
    {label}
    <select disabled={@is_locked} value={hour} on.change={on.choose(value)}>
      for choice in 0..24 { <option value="{choice}">{words.o_clock(choice)}</option> }
    </select>
  </label>
}
