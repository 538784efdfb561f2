import icons { Icon }
import site
import widgets/dialog
import widgets/toasts
import ./farm_list { FarmList }
import ./field_bar { FieldBar }
import ./field_card { FieldCard }
import ./order/outcome { Outcome }
import ./questions/ground { CropQuestion, SoilQuestion }
import ./questions/history { RainQuestion, WateringQuestion, WeatherQuestion }
import ./questions/squeeze { SqueezeQuestion }
import ./questions/supply { CanalQuestion, FieldQuestion }
import ./session

const config = site.Config { base: "./" }

view Page() {
  <div class="page">
    <Masthead/>
    if session.is_unreadable {
      <p class="alert warning" role="alert">
        "Your saved answers couldn't be read, so the interview starts over. Check your allotment, and any order that you've placed, with your district."
      </p>
    }
    if not session.is_blank { <FieldBar/> }
    if session.placed_order is none and not session.is_listing { <Progress/> }
    if session.is_listing {
      <FarmList/>
    } else if session.step == :order {
      <Outcome key={session.number}/>
    } else {
      <main class="interview">
        // Its fields hold what was typed in them, so they start over when that wasn't saved.
        <CurrentQuestion key={(session.number, session.unsaved_entries)}/>
        <FieldCard given={session.given} estimated={session.estimated}/>
      </main>
    }
    <footer class="muted">
      "These are estimates from textbook figures, so trust your shovel over them. Your answers stay in this browser, and nothing is sent to your district."
    </footer>
    <dialog.ConfirmDialog/>
    <toasts.ToastList/>
  </div>
}

action start_over() {
  skip if running

  detail = "This erases the whole farm: every field's answers, your district's terms and any order that's kept here."
  if await dialog.confirm("Start over?", detail: detail, accept: "Erase", is_destructive: true) {
    session.start_over()
  }
}

view Masthead() {
  <header class="masthead">
    <span class="logo"><Icon name={icons.droplets}/></span>
    <hgroup>
      <h1>"When to Order Water"</h1>
      <p>"A few questions about your field, and you have an order for the canal."</p>
    </hgroup>
    if session.is_blank {
      <button class="small" on.click={session.show_example()}>"See an example"</button>
    } else {
      <button class="small ghost screen-only" on.click={start_over()}>"Start over"</button>
    }
  </header>
}

// The steps are drawn as gates along a canal, with water as far as the answers have got.
view Progress() {
  <nav class="screen-only" aria-label="Steps">
    <ol class="gates">
      for step in session.steps {
        is_open = Int(step) <= Int(session.furthest)
        <li class.reached={is_open}>
          <button
            class="plain"
            disabled={not is_open}
            aria-current={if step == session.step { "step" }}
            on.click={session.go_to(step)}
          >
            <span>{step.label}</span>
          </button>
        </li>
      }
    </ol>
  </nav>
}

view CurrentQuestion() {
  match session.step {
    :soil => <SoilQuestion/>
    :crop => <CropQuestion/>
    // A refused date is cleared from its field when its day comes.
    :watering => <WateringQuestion key={session.today}/>
    :rain => <RainQuestion key={session.today}/>
    :weather => <WeatherQuestion/>
    :squeeze => if session.given.own.soil is some(soil) { <SqueezeQuestion soil={soil}/> }
    :field => <FieldQuestion/>
    :canal => <CanalQuestion/>
    :order => {}
  }
}
