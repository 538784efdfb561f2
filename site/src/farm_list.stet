// The farm list: what's left of the allotment, and a line for each field.
import icons { Icon }
import ./order/draft
import ./order/paper { Paper }
import ./order/verdict
import ./rules/interview
import ./rules/plan { horizon_days }
import ./rules/roster { Entry, Roster }
import ./session
import ./words

// With more than this, their names would crowd a phone's screen.
const most_names_in_a_line = 3

fn names(numbers: [Int]) -> Text {
  words.listed(numbers.map(number => session.farm.name(number)))
}

// What a field's line says, and then in smaller letters. It leaves out what a slip asks of the
// district, since only a slip that's been opened is remembered as one that may have been phoned in.
fn summary(entry: Entry) -> (Text, Text) {
  given = session.farm.answers(entry.number)
  match entry.standing {
    :slip(slip) => {
      paper = Paper(given, slip)
      (
        "Order by {words.day_and_time(paper.deadline())}, with {words.stated_days(slip.stated())}",
        "It would take {paper.order.volume()} acre-feet.",
      )
    }
    :placed(placed) => {
      paper = Paper.of_placed(placed)
      reminder = if session.now >= paper.finish() { " Say whether the water ran." } else { "" }
      ("Placed for {paper.summary()}", "It holds {paper.order.volume()} acre-feet.{reminder}")
    }
    :no_order(job) => (
      verdict.without_order(session.farm, job, session.today).headline,
      verdict.obstacle(session.farm, job, session.today),
    )
    :unanswered(step) => (
      "No slip until the {step.label} step is done",
      interview.missing(given, step, session.today) else "",
    )
    :no_need => ("No need to order yet", "The reserve lasts at least {horizon_days} days.")
  }
}

pub view FarmList() {
  live listed = Roster(session.farm, session.today, draft.soonest, draft.clocks)

  <main class="farm">
    <h2 tabindex="-1" autofocus>"Your farm"</h2>
    <Allotment/>
    <Warnings listed={@listed}/>
    <ul class="list">
      for entry in @listed.entries {
        <Line entry={entry} overlapping={@listed.overlapping(entry)}/>
      }
    </ul>
  </main>
}

view Allotment() {
  if session.farm.shared.allotment is some(left) {
    <dl class="stats">
      for (label, amount) in [
        ("Allotment left", left),
        ("Held", session.farm.held()),
        ("Free", session.farm.free()),
      ]
          key label {
        <div><dt>{label}</dt><dd>"{amount}"</dd><dd class="muted">"acre-feet"</dd></div>
      }
    </dl>
  } else {
    <p class="muted">"There's no allotment yet. It's entered on the Canal step."</p>
  }
}

view Warnings(listed: Roster) {
  crowded = listed.entries.filter(entry => not listed.overlapping(entry).is_empty())

  if not crowded.is_empty() {
    <p class="alert warning">
      "The slips for {names(crowded.map(entry => entry.number))} overlap on the ditch. A slip holds nothing until it's placed, so place one before you order the next."
    </p>
  }
  if listed.needed() > session.farm.free() {
    <p class="alert warning">
      "Together the slips need {listed.needed()} acre-feet, and only {session.farm.free()} are free."
    </p>
  }
}

view Line(entry: Entry, overlapping: [Int]) {
  (headline, detail) = summary(entry)

  <li>
    <div>
      <button class="link" on.click={session.show_field(entry.number)}>
        {session.farm.name(entry.number)}
      </button>
      <p>{headline}</p>
      <small>{detail}</small>
      if overlapping.size > most_names_in_a_line {
        <small class="warning">"It overlaps {overlapping.size} other slips."</small>
      } else if not overlapping.is_empty() {
        <small class="warning">"It overlaps {names(overlapping)}."</small>
      }
    </div>
    <Icon name={icons.chevron_right}/>
  </li>
}
