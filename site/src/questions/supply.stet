// The questions about how water gets to the field.
import widgets/combobox { MultiSelect, Option }
import widgets/toasts
import ../rules/agronomy { Method }
import ../rules/answers { Answers }
import ../rules/canal { ClockHour, Flow, Hundredths }
import ../rules/plan { Acres }
import ../session
import ../words
import ./parts { Choice, Choices, Measure, Question }

pub view FieldQuestion() {
  var acres = session.given.own.acres

  task follow {
    restart on session.given.own.acres

    @acres = session.given.own.acres
  }

  fn save(size: Acres?) { session.answer(it => it.own.acres = size) }

  <Question
    title="How big is the field?"
    lead="Not all of the water reaches the roots, so the order allows for what's lost."
  >
    <div class="fields">
      <Measure label="Size" unit="acres">
        <input aria-label="Size" inputmode="decimal" value={edit @acres} on.input={save(@acres)}/>
      </Measure>
      <Measure label="Name or gate number" hint="Optional. It goes on the slip.">
        <input
          aria-label="Name or gate number"
          maxlength="60"
          value={session.given.own.name}
          on.input={session.answer(it => it.own.name = copy value)}
        />
      </Measure>
    </div>
    <Choices legend="How do you water it?">
      for method in Method.all {
        <Choice
          group="method"
          label={method.label}
          hint="About {method.efficiency}% reaches the roots"
          is_chosen={session.given.own.method == method}
          on.choose={session.answer(it => it.own.method = method)}
        />
      }
    </Choices>
  </Question>
}

// What was typed among the flows and isn't one.
var refused: List<Text> = []

live refusal =
  "{@refused.map(text => "“{text}” was left out.").join(" ")} A flow is a number from 0.01 to 500."

// Leaving the field enters what's in it, so the press that leaves the step may be what refuses a
// flow. A refusal only counts as seen after Enter, or once another field has the focus.
var is_refusal_unseen = false

task report_on_leaving {
  restart on session.step, session.number, session.is_listing

  if @is_refusal_unseen { toasts.show(@refusal, kind: :warning, duration: 10s) }
  @refused = []
  @is_refusal_unseen = false
}

// On a phone, the flows may have scrolled out of sight.
fn point_out_refusal() {
  if @is_refusal_unseen { Window.focus("flows") }
  @is_refusal_unseen = false
}

pub view CanalQuestion() {
  var typed = session.given
  var is_allotment_refused = false
  live is_locked = not session.farm.placed_orders.is_empty()

  task follow {
    restart on session.given

    @typed = session.given
  }

  task forget_refusal {
    restart on session.outside_changes

    @is_allotment_refused = false
  }

  // `change` copies one number from what's typed.
  fn save(change: pure fn(edit Answers, Answers)) {
    terms = copy @typed
    session.answer(it => change(edit it, terms))
  }

  <Question
    title="What does your district offer?"
    lead="These are kept for next time."
    next_label="Write my order"
    is_held={@is_refusal_unseen or @is_allotment_refused}
    on.confirm={point_out_refusal()}
  >
    if @is_locked { <LockedFlows/> } else { <Flows/> }
    <div class="fields" on.focusin={@is_refusal_unseen = false}>
      <Measure label="Allotment left" unit="acre-feet" hint="The total, and not per acre.">
        if @is_locked {
          <HeldAllotment key={session.outside_changes} is_refused={edit @is_allotment_refused}/>
        } else {
          <input
            aria-label="Allotment left"
            inputmode="decimal"
            value={edit @typed.allotment}
            on.input={save((it, terms) => it.allotment = terms.allotment)}
          />
        }
      </Measure>
      if @is_allotment_refused {
        <p class="refused alert danger" role="alert">
          "That isn't saved, so the allotment stays at {session.given.allotment else 0}. Enter from {session.farm.held()} acre-feet, which is held for placed orders, to 100,000, with at most two decimals."
        </p>
      }
      <Measure
        label="Canal travel time"
        unit="hours"
        hint="From the district's gate to your field."
      >
        <input
          aria-label="Canal travel time"
          inputmode="numeric"
          disabled={@is_locked}
          value={edit @typed.terms.travel}
          on.input={save((it, terms) => it.terms.travel = terms.terms.travel)}
        />
      </Measure>
      <Measure label="Notice required" unit="hours">
        <input
          aria-label="Notice required"
          inputmode="numeric"
          disabled={@is_locked}
          value={edit @typed.terms.notice}
          on.input={save((it, terms) => it.terms.notice = terms.terms.notice)}
        />
      </Measure>
      <Measure label="Longest run" unit="hours">
        <input
          aria-label="Longest run"
          inputmode="numeric"
          disabled={@is_locked}
          value={edit @typed.terms.longest_run}
          on.input={save((it, terms) => it.terms.longest_run = terms.terms.longest_run)}
        />
      </Measure>
      <HourSelect
        label="Earliest start"
        hour={session.given.terms.first_start}
        is_locked={@is_locked}
        on.choose={session.answer(it => it.terms.first_start = value)}
      />
      <HourSelect
        label="Latest start"
        hour={session.given.terms.last_start}
        is_locked={@is_locked}
        on.choose={session.answer(it => it.terms.last_start = value)}
      />
    </div>
  </Question>
}

// While an order is placed there has to be an allotment, so text that's refused can't be saved as
// no answer. The last settled one is put back instead, and not one that the text only passed
// through.
view HeldAllotment(edit is_refused: Bool) {
  var typed = session.given.allotment
  var settled = session.given.allotment

  // An entry is over when it's left, or typed over.
  fn settle() { @settled = session.given.allotment }

  fn save() {
    @is_refused = not session.farm.is_covered_by(@typed)
    allotment = if @is_refused { @settled } else { @typed }

    // Both the verdict and what's put back come from the farm as this tab has it.
    session.answer_on((farm, _) => copy farm, it => it.allotment = allotment)
  }

  <input
    aria-label="Allotment left"
    aria-invalid={@is_refused}
    inputmode="decimal"
    value={edit @typed}
    on.beforeinput={if event.selection is some((from, to)) and from != to { settle() }}
    on.input={save()}
    on.change={settle()}
  />
}

view LockedFlows() {
  orders = words.orders_of(session.farm, session.farm.placed_orders.keys())

  <p class="alert">
    "The terms are locked for {orders}, with {session.farm.held()} acre-feet held. Only the allotment can change while an order is placed."
  </p>
  <label>
    "Flows on offer"
    <input disabled value={session.given.terms.flows.map(flow => words.cfs(flow)).join(", ")}/>
  </label>
}

fn flow_option(flow: Flow) -> Option {
  Option { value: words.trimmed(flow), label: words.cfs(flow) }
}

fn read_flow(option: Option) -> Flow? {
  Flow.of(try Hundredths.read(option.value.lower_ascii().replace("cfs", "").trim()))
}

// No flows are suggested, since Enter would add the first, which the district may not offer.
view Flows() {
  fn choose(chosen: [Option]) {
    if not @is_refusal_unseen { @refused = [] }
    @refused += chosen.filter(option => read_flow(option) is none).map(option => option.value)
    @is_refusal_unseen = not @refused.is_empty()

    var flows = chosen.filter_map(read_flow).sorted()
    flows.dedup()
    session.answer_on((farm, _) => copy farm.shared.terms.flows, it => it.terms.flows = copy flows)
  }

  <div class="flows" on.keyup={if event.key == "Enter" { @is_refusal_unseen = false }}>
    <label for="flows">"Flows on offer"</label>
    <MultiSelect
      id="flows"
      allows_custom={true}
      chosen={session.given.terms.flows.map(flow_option)}
      options={[]}
      no_options=""
      on.change={choose(value)}
    />
    if not @refused.is_empty() {
      <small class="danger" role="alert">{@refusal}</small>
    } else {
      <small class="muted">
        "In cubic feet a second, such as 5, 10, 15. Leave out any that your ditch can't carry."
      </small>
    }
  </div>
}

view HourSelect(label: Str, hour: ClockHour, is_locked: Bool, on.choose: ClockHour) {
  <label>
    {label}
    <select disabled={is_locked} value={hour} on.change={on.choose(value)}>
      for choice in 0..24 { <option value="{choice}">{words.o_clock(choice)}</option> }
    </select>
  </label>
}
