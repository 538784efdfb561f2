// A drawing of each crop. A plant stands on the origin, and is up to 100 high when it's grown.
import ../rules/agronomy { Crop, Stage }

table growth(crop: Crop, stage: Stage) -> F64 {
  :orchard | _        => 1.0
  _        | :early   => 0.32
  _        | :growing => 0.66
  _        | _        => 1.0
}

pub view CropPortrait(crop: Crop) {
  <svg class="portrait" viewBox="-55 -104 110 106" aria-hidden="true">
    <Plant crop={crop} stage={:peak}/>
  </svg>
}

pub view Plant(crop: Crop, stage: Stage) {
  <g class="plant crop-{crop.name} stage-{stage.name}" transform="scale({growth(crop, stage)})">
    match crop {
      :corn => <Corn/>
      :grain => <Grain/>
      :pasture => <Grass/>
      :orchard => <Tree/>
      :alfalfa => <Bush><ellipse rx="3.5" ry="7" fill="#8d6bc9"/></Bush>
      :cotton => <Bush>
        <path class="boll" d="M-4-3a4.5 4.5 0 1 1 8 0a4.5 4.5 0 1 1-4 7a4.5 4.5 0 1 1-4-7"/>
      </Bush>
      :tomatoes => <Bush><circle cx="4" cy="22" r="6.5" fill="#dc432e"/></Bush>
      :potatoes => {
        <Bush><circle r="3" fill="#f3cf4a" stroke="#e8def3" stroke-width="3"/></Bush>
        for x in [-16, 0, 16] {
          <ellipse class="fruit" cx={x} cy="-3" rx="8" ry="5" fill="#cfa567"/>
        }
      }
    }
  </g>
}

view Corn() {
  <path class="stem" stroke-width="3.5" d="M0 0V-86"/>
  for i in 0..6 {
    side = if i % 2 == 0 { 1 } else { -1 }
    <path transform="translate(0 {-10 - i * 12}) scale({side} 1)" d="M0 0Q14-28 38-4Q16-16 0 4Z"/>
  }
  <g class="fruit">
    <ellipse cx="-8" cy="-50" rx="4.5" ry="12" fill="#f0c33c" transform="rotate(17)"/>
    <path stroke="#cfa53a" stroke-width="1.6" d="M0-85v-16M0-85l-8-12M0-85l8-12"/>
  </g>
}

view Grain() {
  for angle in [-20, -10, 0, 10, 20] {
    <g transform="rotate({angle})">
      <path class="stem" stroke-width="1.6" d="M0 0V-68"/>
      <path d="M0-14Q4-38 13-46Q7-30 0-10Z"/>
      for i in 0..5 {
        <path
          class="fruit"
          fill="#d9ab3f"
          transform="translate(0 {-64 - i * 5})"
          d="M0 0L-4-4V-9L0-5L4-9V-4Z"
        />
      }
    </g>
  }
}

view Grass() {
  for i in -6..=6 {
    height = 0.7 + F64((i * i + i + 6) % 4) * 0.15
    <path
      transform="translate({i * 4} 0) rotate({i * 4}) scale(1 {height})"
      d="M-2 0Q-3-40 3-72Q1-36 2 0Z"
    />
  }
}

view Tree() {
  <path fill="#6d4a2f" d="M-5 0L-3-30L-16-52H-10L0-38L10-52H16L3-30L5 0Z"/>
  for (x, y, radius) in [(-22, -60, 19), (22, -60, 19), (0, -76, 25)] key x {
    <circle cx={x} cy={y} r={radius}/>
  }
  for (x, y) in [(-26, -58), (-10, -84), (-4, -64), (13, -78), (25, -57)] key x {
    <circle class="fruit" cx={x} cy={y} r="3.6" fill="#f2a03d"/>
  }
}

// Its children are drawn at the tip of each branch.
view Bush(children: view()) {
  for angle in [-42, 42, -21, 21, 0] {
    <g transform="rotate({angle}) scale({1.15 - F64(angle.abs()) / 160.0})">
      <path class="stem" stroke-width="1.8" d="M0 0V-66"/>
      for y in [-26, -41, -55] {
        <path transform="translate(0 {y})" d="M0 0Q-11 1-11-10Q-1-10 0 0Q1-10 11-10Q11 1 0 0"/>
      }
      <g class="fruit" transform="translate(0 -70)">children()</g>
    </g>
  }
}
