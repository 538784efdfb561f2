// The row that switches between the farm's fields, and adds and removes them.
import icons { Icon }
import widgets/dialog
import widgets/toasts
import ./rules/farm { max_fields }
import ./session

action remove(number: Int) {
  skip if running

  name = session.farm.name(number)
  detail = "This erases that field's answers and slips. The rest of the farm stays as it is."
  if not await dialog.confirm(
    "Remove {name}?",
    detail: detail,
    accept: "Remove",
    is_destructive: true,
  ) {
    return
  }

  // Another tab may have changed the farm while the question was open.
  if not session.remove_field(number) {
    toasts.show(
      "{name} wasn't removed, since it has a placed order or is the last field.",
      kind: :error,
      duration: 10s,
    )
  }
}

pub view FieldBar() {
  <nav class="field-bar screen-only" aria-label="Fields">
    if session.is_listing {
      <button class="back" on.click={session.show_field(session.number)}>
        <Icon name={icons.arrow_left}/><span>"Back to {session.farm.name(session.number)}"</span>
      </button>
    } else if session.has_several {
      <select
        aria-label="Field to show"
        value={session.number}
        on.change={session.show_field(value)}
      >
        for number in session.farm.numbers() {
          <option value="{number}">{session.farm.name(number)}</option>
        }
      </select>
      <button on.click={session.show_list()}><Icon name={icons.list}/>"Farm list"</button>
    }
    <div class="manage">
      if session.farm.fields.size < max_fields {
        <button class="small ghost" on.click={session.add_field()}>
          <Icon name={icons.plus}/>"Add a field"
        </button>
      } else {
        <small class="muted">"A farm has up to {max_fields} fields."</small>
      }
      if session.has_several and not session.is_listing {
        <button
          class="small ghost"
          disabled={not session.farm.can_remove(session.number)}
          on.click={remove(session.number)}
        >
          <Icon name={icons.x}/>"Remove this field"
        </button>
      }
    </div>
  </nav>
}
