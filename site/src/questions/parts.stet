// The pieces that every question is made of.
import icons { Icon }
import ../rules/interview
import ../session

// `on.confirm` runs when Next is pressed, before the step's answers are checked. A press that
// comes while the step `is_held` stays on it.
pub view Question(
  title: Str,
  lead: Str,
  next_label: Str = "Next",
  is_held: Bool = false,
  on.confirm,
  children: view(),
) {
  var has_tried = false
  live problem = interview.missing(session.given, session.step, session.today)

  fn submit() {
    may_leave = not is_held
    on.confirm()
    if @problem is none and may_leave { session.go_on() } else { @has_tried = true }
  }

  <form class="question" on.submit={submit()}>
    <hgroup>
      <h2 tabindex="-1" autofocus>{title}</h2>
      <p>{lead}</p>
    </hgroup>
    children()
    if @has_tried and @problem is some(problem) {
      <p class="alert danger" role="alert">{problem}</p>
    }
    <footer>
      if session.step != :soil {
        <button type="button" class="ghost" on.click={session.go_back()}>"Back"</button>
      }
      <button class="primary">{next_label}<Icon name={icons.arrow_right}/></button>
    </footer>
  </form>
}

pub view Choices(legend: Str, children: view()) {
  <fieldset>
    <legend>{legend}</legend>
    <div class="choices">children()</div>
  </fieldset>
}

// A radio button that's drawn as a card. Its children are its picture.
pub view Choice(
  group: Literal,
  label: Str,
  hint: Str = "",
  is_chosen: Bool,
  is_disabled: Bool = false,
  on.choose,
  children: view(),
) {
  <label class="choice">
    <input
      type="radio"
      name={group}
      aria-label={label}
      aria-description={hint}
      checked={is_chosen}
      disabled={is_disabled}
      on.change={on.choose()}
    />
    children()
    <strong>{label}</strong>
    if not hint.is_empty() { <small>{hint}</small> }
  </label>
}

// A labeled field with its unit. Its children are the input.
pub view Measure(label: Str, unit: Str = "", hint: Str = "", children: view()) {
  <label class="measure">
    {label}
    <span class="input">children()<span class="muted">{unit}</span></span>
    if not hint.is_empty() { <small class="muted">{hint}</small> }
  </label>
}

// An input for a number or a date is tied to an optional var, which is saved at each key. Text that
// can't be read is then saved as no answer, so however the step is left, the old one isn't used.
// This has that var follow what's saved. Starting the input over would lose the keys that come
// after the one at which a tab hears of another's changes.
pub view Follow<T: Copy + Equal + Owned>(saved: T, edit typed: T) {
  task follow {
    restart on saved

    @typed = saved
  }
}
