// A slice through the field, which fills in as the questions are answered.
import ../rules/agronomy { Crop, Stage, Weather, root_inches }
import ../rules/answers { Answers }
import ./plants { Plant }
import ./soil { Earth, scatter }

const ground_level = 140
const units_per_inch = 2.2

// There's a drop among the roots for each percent that they're `full`.
pub view Scene(given: Answers, full: Int) {
  (crop, stage) = (given.own.crop else Crop.corn, given.own.stage else Stage.peak)
  weather = given.sky.coming_weather else given.sky.past_weather else Weather.mild
  depth = F64(root_inches(crop, stage)) * units_per_inch

  <svg class="scene sky-{weather.name}" viewBox="0 0 400 285" aria-hidden="true">
    <rect class="sky" width="400" height={ground_level}/>
    <circle class="sun" cx="48" cy="40" r="19"/>
    <path class="cloud" d="M46 62a11 11 0 0 1 4-21a15 15 0 0 1 28-3a12 12 0 0 1 6 24Z"/>
    <path class="hills" d="M0 140V112L44 92L86 110L140 84L210 114L270 96L340 118L400 100V140Z"/>
    <g transform="translate(0 {ground_level})">
      <Earth soil={given.own.soil else :loam} width={400.0} height={145.0} grains={360}/>
      <path fill="#cfc8b8" d="M2-3H88L68 36H22Z"/>
      <path fill="#3b9cc6" d="M11 4H79L65 31H25Z"/>
      for drop in 1..=full { <Drop number={drop} depth={depth}/> }
      for x in [145, 245, 345] {
        <g transform="translate({x} 0)">
          <Roots depth={depth}/>
          <g transform="scale(1.15)"><Plant crop={crop} stage={stage}/></g>
        </g>
      }
    </g>
  </svg>
}

view Drop(number: Int, depth: F64) {
  x = 100.0 + scatter(number, 0.754878) * 292.0
  y = 8.0 + scatter(number, 0.56984) * (depth - 10.0)

  <path class="drop" transform="translate({x} {y})" d="M0-5Q6 3 0 3.5Q-6 3 0-5"/>
}

view Roots(depth: F64) {
  <g class="roots" transform="scale({(depth / 100.0).sqrt()} {depth / 100.0})">
    <path stroke-width="2.4" d="M0 0Q-3 30 1 55T0 100"/>
    <path d="M0 4Q-28 10-40 36M0 7Q26 12 39 40M-1 24Q-22 34-29 64M0 30Q20 40 27 68M1 54Q-12 66-15 88M1 62Q12 72 14 92"/>
  </g>
}
