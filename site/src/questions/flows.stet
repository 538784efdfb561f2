// The list of the district's flows, and the notice of any that couldn't be read.
import widgets/combobox { MultiSelect, Option }
import widgets/toasts
import ../rules/canal { Flow, Hundredths }
import ../session
import ../words

// What was typed among the flows and isn't one.
var left_out: List<Text> = []

live notice =
  "{@left_out.map(text => "“{text}” was left out.").join(" ")} A flow is a number from 0.01 to 500."

// Leaving the input enters what's in it, so the press that leaves the step may be what leaves a
// flow out. The notice only counts as seen after Enter, or once another input has the focus.
pub var is_notice_unseen = false

pub fn mark_seen() { @is_notice_unseen = false }

// On a phone, the flows may have scrolled out of sight.
pub fn point_out_notice() {
  if @is_notice_unseen { Window.focus("flows") }
  mark_seen()
}

task report_on_leaving {
  restart on session.step, session.number, session.is_listing

  if @is_notice_unseen { toasts.show(@notice, kind: :warning, duration: 10s) }
  @left_out = []
  mark_seen()
}

pub view LockedFlows() {
  orders = words.orders_of(session.farm, session.farm.placed_orders.keys())

  <p class="alert">
    "The terms are locked for {orders}, with {session.farm.held()} acre-feet held. Only the allotment can change while an order is placed."
  </p>
  <label>
    "Flows on offer"
    <input disabled value={session.given.terms.flows.map(flow => words.cfs(flow)).join(", ")}/>
  </label>
}

fn flow_option(flow: Flow) -> Option {
  Option { value: words.trimmed(flow), label: words.cfs(flow) }
}

fn read_flow(option: Option) -> Flow? {
  Flow.of(try Hundredths.read(option.value.lower_ascii().replace("cfs", "").trim()))
}

// No flows are suggested, since Enter would add the first, which the district may not offer.
pub view Flows() {
  fn choose(chosen: [Option]) {
    if not @is_notice_unseen { @left_out = [] }
    @left_out += chosen.filter(option => read_flow(option) is none).map(option => option.value)
    @is_notice_unseen = not @left_out.is_empty()

    var flows = chosen.filter_map(read_flow).sorted()
    flows.dedup()
    session.answer_on((farm, _) => copy farm.shared.terms.flows, it => it.terms.flows = copy flows)
  }

  <div class="flows" on.keyup={if event.key == "Enter" { mark_seen() }}>
    <label for="flows">"Flows on offer"</label>
    <MultiSelect
      id="flows"
      allows_custom={true}
      chosen={session.given.terms.flows.map(flow_option)}
      options={[]}
      no_options=""
      on.change={choose(value)}
    />
    if not @left_out.is_empty() {
      <small class="danger" role="alert">{@notice}</small>
    } else {
      <small class="muted">
        "In cubic feet a second, such as 5, 10, 15. Leave out any that your ditch can't carry."
      </small>
    }
  </div>
}
