// The questions about how water gets to the field.
import widgets/combobox { MultiSelect, Option }
import ../rules/agronomy { Method }
import ../rules/answers { Answers }
import ../rules/canal { ClockHour, Flow, Hundredths }
import ../rules/plan { Acres }
import ../session
import ../words
import ./parts { Choice, Choices, Measure, Question }

pub view FieldQuestion() {
  var acres = session.given.acres

  fn save(size: Acres?) { session.answer(it => it.acres = size) }

  <Question
    title="How big is the field?"
    lead="Not all of the water reaches the roots, so the order allows for what's lost."
  >
    <div class="fields">
      <Measure label="Size" unit="acres">
        <input aria-label="Size" inputmode="decimal" value={edit @acres} on.input={save(@acres)}/>
      </Measure>
      <Measure label="Name or gate number" hint="Optional. It goes on the slip.">
        <input
          aria-label="Name or gate number"
          maxlength="60"
          value={session.given.name}
          on.input={session.answer(it => it.name = copy value)}
        />
      </Measure>
    </div>
    <Choices legend="How do you water it?">
      for method in Method.all {
        <Choice
          group="method"
          label={method.label}
          hint="About {method.efficiency}% reaches the roots"
          is_chosen={session.given.method == method}
          on.choose={session.answer(it => it.method = method)}
        />
      }
    </Choices>
  </Question>
}

pub view CanalQuestion() {
  var typed = session.given

  fn save(terms: Answers) {
    session.answer(it => {
      it.allotment = terms.allotment
      it.travel = terms.travel
      it.notice = terms.notice
      it.longest_run = terms.longest_run
    })
  }

  <Question
    title="What does your district offer?"
    lead="These are kept for next time."
    next_label="Write my order"
  >
    <Flows/>
    <div class="fields">
      <Measure label="Allotment left" unit="acre-feet" hint="The total, and not per acre.">
        <input
          aria-label="Allotment left"
          inputmode="decimal"
          value={edit @typed.allotment}
          on.input={save(@typed)}
        />
      </Measure>
      <Measure
        label="Canal travel time"
        unit="hours"
        hint="From the district's gate to your field."
      >
        <input
          aria-label="Canal travel time"
          inputmode="numeric"
          value={edit @typed.travel}
          on.input={save(@typed)}
        />
      </Measure>
      <Measure label="Notice required" unit="hours">
        <input
          aria-label="Notice required"
          inputmode="numeric"
          value={edit @typed.notice}
          on.input={save(@typed)}
        />
      </Measure>
      <Measure label="Longest run" unit="hours">
        <input
          aria-label="Longest run"
          inputmode="numeric"
          value={edit @typed.longest_run}
          on.input={save(@typed)}
        />
      </Measure>
      <HourSelect
        label="Earliest start"
        hour={session.given.first_start}
        on.choose={session.answer(it => it.first_start = value)}
      />
      <HourSelect
        label="Latest start"
        hour={session.given.last_start}
        on.choose={session.answer(it => it.last_start = value)}
      />
    </div>
  </Question>
}

fn flow_option(flow: Flow) -> Option {
  Option { value: words.trimmed(flow), label: words.cfs(flow) }
}

fn read_flow(option: Option) -> Flow? {
  Flow.of(try Hundredths.read(option.value.lower_ascii().replace("cfs", "").trim()))
}

// No flows are suggested, since Enter would add the first, which the district may not offer.
view Flows() {
  var refused: Option? = none

  fn choose(chosen: [Option]) {
    @refused = chosen.first_where(option => read_flow(option) is none)
    var flows = chosen.filter_map(read_flow).sorted()
    flows.dedup()
    session.answer(it => it.flows = copy flows)
  }

  <div class="flows">
    <label for="flows">"Flows on offer"</label>
    <MultiSelect
      id="flows"
      allows_custom={true}
      chosen={session.given.flows.map(flow_option)}
      options={[]}
      no_options=""
      on.change={choose(value)}
    />
    if @refused is some(option) {
      <small class="danger" role="alert">
        "“{option.value}” was left out. A flow is a number from 0.01 to 500."
      </small>
    } else {
      <small class="muted">
        "In cubic feet a second, such as 5, 10, 15. Leave out any that your ditch can't carry."
      </small>
    }
  </div>
}

view HourSelect(label: Str, hour: ClockHour, on.choose: ClockHour) {
  <label>
    {label}
    <select value={hour} on.change={on.choose(value)}>
      for choice in 0..24 { <option value="{choice}">{words.o_clock(choice)}</option> }
    </select>
  </label>
}
