// The card beside the questions, which shows what the answers add up to so far.
import ./pictures/scene { Scene }
import ./rules/agronomy { daily_demand, root_inches, root_zone }
import ./rules/answers { Answers }
import ./rules/estimate { Estimate }
import ./words

pub view FieldCard(given: Answers, estimated: Estimate?) {
  <aside class="field-card" aria-label="Your field so far">
    <Scene given={given} full={estimated?.percent(:likely) else 0}/>
    <div class="findings">
      if estimated is some(known) { <Gauge known={known}/> }
      if given.own.soil is none {
        <p class="muted">
          "Canal water has to be ordered days before the crop needs it. This works out what's left among the roots, and when to call."
        </p>
      }
      <Facts given={given}/>
    </div>
  </aside>
}

view Facts(given: Answers) {
  soil = given.own.soil else return

  <dl class="facts">
    <div><dt>"A foot of soil holds"</dt><dd>"{words.inches(soil.holds)} in"</dd></div>
    if given.own.crop is some(crop) and given.own.stage is some(stage) {
      <div>
        <dt>"Roots {root_inches(crop, stage)} in deep can reach"</dt>
        <dd>"{words.inches(root_zone(soil, crop, stage).capacity)} in"</dd>
      </div>
      if given.sky.coming_weather is some(weather) {
        <div>
          <dt>"Each day ahead, the crop wants"</dt>
          <dd>"{words.inches(daily_demand(crop, stage, weather))} in"</dd>
        </div>
      }
    }
  </dl>
}

view Gauge(known: Estimate) {
  (low, likely, high) = (known.percent(:driest), known.percent(:likely), known.percent(:wettest))
  line = known.zone.percent(known.zone.stress_line)

  <div class="gauge">
    <p>
      <strong>"About {likely}% full today"</strong>
      <span class="muted">"Could be {low}–{high}%"</span>
    </p>
    <div class="track" aria-hidden="true">
      <span class="too-dry" style.width="{line}%"></span>
      <span class="could-be" style.left="{low}%" style.width="{high - low}%"></span>
      <span class="needle" style.left="{likely}%"></span>
    </div>
    <small>"Short of water below {line}%"</small>
  </div>
}
