// The page's state: the saved farm and slips, the time, and the field and step that are showing.
import router
import storage
import time { Date }
import widgets/toasts
import ./rules/answers { Answers, Start, Wishes }
import ./rules/example { example }
import ./rules/farm { Farm, first_field }
import ./rules/interview { Step }
import ./rules/older_saves/opening as older_saves
import ./rules/shown_slips { ShownSlips }
import ./rules/slip { Slip }
import ./wall_clock

pub var now = Clock.now()
pub live today = wall_clock.date_of(@now)

// Notice runs from the moment of ordering, so a page that's left open has to follow the clock.
task keep_time {
  loop {
    await sleep(15s)
    @now = Clock.now()
  }
}

// `today` may be behind the clock by a tick, or by days when a laptop has just woken. This catches
// it up, for two kinds of answer. A crop, a stage or the weather counts from today, and mustn't
// reach back to a day that's over. A typed date is refused if it's after today.
//
// The other answers take `today` as the screen has it, and rewrite no day. If it's behind, a
// squeeze, a skipped one or a check of the rain only seems older, and is asked for again sooner. A
// new rain's day and a chosen start are on the screen, and a delivery erases no more rain. A
// watering that isn't known sets aside the squeezes from before the screen's day.
pub fn read_today() -> Date {
  @now = Clock.now()
  @today
}

// How often another tab has changed the answers.
pub var outside_changes = 0

// How often an entry wasn't saved because of that.
pub var unsaved_entries = 0

live slot = storage.slot(
  "answers",
  Farm(Answers {}),
  from_text: older_saves.read_farm,
  on.outside_change: @outside_changes += 1,
)

live saved = older_saves.upgrading(@slot, @today, @outside_changes)
pub live farm = @saved.value

// The field that's showing is in the address, so that each tab has its own.
live requested_field = router.query("field")?.to_int() else first_field

pub live number = if @farm.fields.has(@requested_field) {
  @requested_field
} else {
  @farm.numbers()[0]
}

pub live has_several = @farm.fields.size > 1
pub live given = @farm.answers(@number)
pub live placed_order = copy @farm.placed_orders.get(@number)
pub live is_blank = @farm.is_blank()
pub live is_unreadable = @slot.is_unreadable

// They're saved as the clock ticks, and not as the grower answers. So they're kept apart from the
// answers, and a save that fails doesn't bring a notice each minute.
live saved_slips = storage.slot("slips", ShownSlips {}, shows_notice: false)
pub live shown_slips = @saved_slips.value

pub live estimated = @given.estimate(@today)

// The step is in the address, so that Back works, but no address gets past an open question.
pub live furthest = interview.first_open(@given, @today)
live requested = Step.from_name(router.query("step") else "") else Step.order
live allowed = if Int(@requested) < Int(@furthest) { @requested } else { @furthest }

// The questions are closed while an order is placed.
pub live step = if @placed_order is none { @allowed } else { Step.order }
pub live steps = interview.steps(@given, @today, @step)

fn address(field: Int, to: Step) -> Href {
  if field == first_field { "?step={to.name}" } else { "?field={field}&step={to.name}" }
}

pub fn go_to(to: Step) { router.push(address(@number, to)) }

// It opens at its order, or else at its first open question.
pub fn show_field(field: Int) { router.push(address(field, :order)) }

// With several fields, the farm list can show in place of a step.
pub live is_listing = @has_several and router.query("list") == "farm"

pub fn show_list() { router.push("?field={@number}&list=farm") }

pub fn go_on() {
  if @steps.first_where(other => Int(other) > Int(@step)) is some(next) { go_to(next) }
}

pub fn go_back() {
  if @steps.last_where(other => Int(other) < Int(@step)) is some(previous) { go_to(previous) }
}

// `change` is given the newest farm, and the number of the field that's showing.
pub fn change_farm<R: Owned>(change: pure fn(edit Farm, Int) -> R) -> R {
  // Without this, answering an open question would move the page on before Next was pressed.
  if @requested != @step { router.replace(address(@number, @step)) }
  field = @number
  @saved.change(it => change(edit it, field))
}

fn report_unsaved(why: Str) {
  @unsaved_entries += 1
  toasts.show("That wasn't saved, since another tab has {why}.", kind: :error, duration: 10s)
}

type Saving = done | closed | out_of_date

// This tab may not have heard of another's changes. So `basis` picks out whatever `change` takes
// from the screen, and nothing is saved unless that's still so.
fn save<T: Equal + Owned>(
  basis: pure fn(Farm, Int) -> T,
  change: pure fn(edit Farm, Int) -> Bool,
) -> ignorable Bool {
  shown = basis(@farm, @number)
  saving = change_farm((it, field) => {
    if not it.fields.has(field) { return Saving.closed }
    if basis(it, field) != shown { return Saving.out_of_date }
    if change(edit it, field) { Saving.done } else { Saving.closed }
  })

  match saving {
    :done => {}
    :closed => report_unsaved("placed an order or removed this field")
    :out_of_date => report_unsaved("changed your answers. Look them over, and try again")
  }

  saving == :done
}

// `change` is given the newest answers, and may only put in them what the grower has just entered.
pub fn answer(change: pure fn(edit Answers)) { answer_on((_, field) => field, change) }

// For an entry that builds on other answers, such as a flow that's added to those on the screen.
// Returns whether it's saved.
pub fn answer_on<T: Equal + Owned>(
  basis: pure fn(Farm, Int) -> T,
  change: pure fn(edit Answers),
) -> ignorable Bool {
  save(basis, (it, field) => {
    var changed = it.answers(field)
    change(edit changed)
    it.answer(field, changed)
  })
}

pub fn add_field() {
  if @saved.change(it => it.add_field()) is some(added) { show_field(added) }
}

// Returns false if it has to stay.
pub fn remove_field(field: Int) -> Bool {
  if not @saved.change(it => it.remove_field(field)) { return false }
  forget_slips(field)
  show_field(@farm.numbers()[0])
  true
}

pub fn remember_slip(slip: Slip) {
  (field, at) = (@number, @now)
  @saved_slips.change(it => it.remember(field, slip, at))
}

pub fn forget_slips(field: Int) { @saved_slips.change(it => it.forget(field)) }

pub fn show_example() {
  sample = Farm(example(@today))
  is_opened = @saved.change(it => {
    if not it.is_blank() { return false }
    it = copy sample
    true
  })

  if not is_opened {
    return report_unsaved("answers that the example would replace")
  }

  @saved_slips.set(ShownSlips {})
  go_to(:order)
}

pub fn start_over() {
  @saved_slips.set(ShownSlips {})
  @slot.set(Farm(Answers {}))
  go_to(:soil)
}

pub fn wish(wishes: Wishes) {
  save(
    (it, field) => it.answers(field).own.wishes,
    (it, field) => {
      it.wish(field, wishes)
      true
    },
  )
}

// Nothing changes if another tab has chosen a different start since.
pub fn drop_start(start: Start) {
  change_farm((it, field) => {
    wishes = it.fields.get(field)?.own.wishes else return
    if wishes.start == start { it.wish(field, Wishes { ..wishes, start: none }) }
  })
}
