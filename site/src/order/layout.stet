// What the last screen shows of an order, whether it's proposed or placed.
import ./paper { Paper, SlipPaper }
import ./sharing { Sharing }
import ./verdict { Verdict }

pub view Headline(said: Verdict) {
  <hgroup class="verdict" class.bad={said.is_bad}>
    <h2 tabindex="-1" autofocus>{said.headline}</h2>
    <p>{said.detail}</p>
  </hgroup>
}

// The slip and its buttons, with the children beside them.
pub view Spread(paper: Paper, button: view(), children: view()) {
  <div class="spread">
    <div class="column"><SlipPaper paper={paper}/><Sharing paper={paper}/>button()</div>
    <div class="column">children()</div>
  </div>
}
