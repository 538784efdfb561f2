// The hand-squeeze test. Its signs are shortened from the NRCS guide to judging moisture by feel.
import ../pictures/soil { Handful }
import ../rules/agronomy { Soil }
import ../rules/answers { Answers, Feel, OwnAnswers, Squeeze, feel_band }
import ../rules/estimate { Estimate }
import ../session
import ./history { DoubtfulRun }
import ./parts { Choice, Choices, Question }

table signs(soil: Soil, feel: Feel) -> Str {
  :sand       | :dry   => "Loose. It runs through your fingers."
  :sand       | :damp  => "A very weak ball, with loose grains on your fingers."
  :sand       | :moist => "A weak, darker ball that stains a little."
  :sand       | :wet   => "A weak ball that leaves your hand wet."
  :sandy_loam | :dry   => "Barely a ball. Grains break away."
  :sandy_loam | :damp  => "A weak ball with finger marks, and no stain."
  :sandy_loam | :moist => "A ball that stains lightly, but isn't slick."
  :sandy_loam | :wet   => "Leaves a wet outline, and a weak ribbon."
  :loam       | :dry   => "Crumbles easily, and leaves no stain."
  :loam       | :damp  => "A weak, rough ball. A few crumbs fall."
  :loam       | :moist => "A pliable ball that makes a weak ribbon."
  :loam       | :wet   => "Coats your fingers, and ribbons well."
  :clay       | :dry   => "Hard clods that are tough to crumble."
  :clay       | :damp  => "A weak ball. Clods flatten when pressed."
  :clay       | :moist => "A smooth ball that ribbons under your thumb."
  :clay       | :wet   => "Sticky and slick, and ribbons easily."
}

fn reason(estimate: Estimate?) -> Text {
  known =
    estimate else return "There's no recent watering to count from, so your hand has to tell us."
  range = "from {known.percent(:driest)}% to {known.percent(:wettest)}% full"
  if known.is_too_wide() {
    return "The soil could be anywhere {range}, which is too uncertain to order on."
  }

  if known.is_too_uncertain() {
    return "The estimate goes back {known.days_ago} days, which is too long to trust."
  }

  "The estimate is {range}. A squeeze isn't needed, but if you take one, it's used instead."
}

pub view SqueezeQuestion(soil: Soil) {
  live todays_feel = if session.given.own.standing_squeeze() is some(squeeze)
      and squeeze.date == session.today {
    some(squeeze.feel)
  } else {
    none
  }

  // The reason for asking stays on the page after the question is answered.
  live unsqueezed = if @todays_feel is none {
    session.estimated
  } else {
    own = OwnAnswers { ..session.given.own, squeeze: session.given.own.replaced_squeeze }
    Answers { ..session.given, own }.estimate(session.today)
  }

  fn record(feel: Feel) {
    squeeze = Squeeze { date: session.today, soil, feel }
    session.answer_on(
      (farm, field) => farm.fields[field].own.soil,
      it => it.own.record_squeeze(squeeze),
    )
  }

  fn go_without() {
    today = session.today
    is_saved = session.answer_on(
      (farm, field) => farm.fields[field].own.squeeze,
      it => it.own.skip_squeeze(today),
    )
    if is_saved { session.go_on() }
  }

  <Question title="Go and squeeze the soil" lead={reason(@unsqueezed)}>
    if @unsqueezed is none { <DoubtfulRun/> }
    <ol class="how">
      <li><strong>"Dig "</strong>"halfway down the roots, in a typical spot."</li>
      <li><strong>"Squeeze "</strong>"a handful firmly, and open your hand."</li>
      <li><strong>"Press "</strong>"it out under your thumb, to try for a ribbon."</li>
    </ol>
    <Choices legend="What does your {soil.label.lower_ascii()} do?">
      for feel in Feel.all {
        band = feel_band(feel)
        <Choice
          group="feel"
          label="{band.driest}–{band.wettest}% full"
          hint={signs(soil, feel)}
          is_chosen={@todays_feel == feel}
          on.choose={record(feel)}
        >
          <Handful soil={soil} feel={feel}/>
        </Choice>
      }
    </Choices>
    if @unsqueezed is not none {
      <p>
        <button type="button" class="link" on.click={go_without()}>
          "Go on without a squeeze"
        </button>
      </p>
    }
  </Question>
}
