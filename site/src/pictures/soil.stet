// Pictures of soil: a patch of it, and a handful that's just been squeezed.
import ../rules/agronomy { Soil }
import ../rules/answers { Feel }

pub table soil_color(soil: Soil) -> Literal {
  :sand       => "#e2c48c"
  :sandy_loam => "#c69c66"
  :loam       => "#96704c"
  :clay       => "#ad6b4b"
}

table grain_radius(soil: Soil) -> F64 {
  :sand       => 2.3
  :sandy_loam => 1.6
  :loam       => 1.1
  :clay       => 0.55
}

// A number from 0 to 1. Multiples of an irrational stride look scattered, and never bunch up.
pub fn scatter(index: Int, stride: F64) -> F64 {
  distance = F64(index) * stride
  distance - distance.floor()
}

pub view Earth(soil: Soil, width: F64, height: F64, grains: Int) {
  <rect width={width} height={height} fill={soil_color(soil)}/>
  for i in 1..=grains {
    <circle
      cx={scatter(i * i, 0.754878) * width}
      cy={scatter(i, 0.618034) * height}
      r={grain_radius(soil) * (0.6 + scatter(i, 0.414214))}
      fill={if i % 3 == 0 { "#fff" } else { "#3a2410" }}
      opacity="0.22"
    />
  }
}

pub view SoilPatch(soil: Soil) {
  <svg class="patch" viewBox="0 0 120 80" aria-hidden="true">
    <Earth soil={soil} width={120.0} height={80.0} grains={130}/>
    if soil == :clay {
      <path
        class="crack"
        d="M0 30l24 6 14-14-4-22M24 36l6 24-12 20M30 60l34-6 10-26-36-6M74 28l22-10 2-18M96 18l24 16M64 54l26 8 30-8M90 62l-4 18"
      />
    }
  </svg>
}

pub view Handful(soil: Soil, feel: Feel) {
  <svg class="handful feel-{feel.name}" viewBox="0 0 120 104" aria-hidden="true">
    <path class="fingers" d="M41 56L35 19M56 52L54 10M71 52L74 13M85 58L93 28M38 82L15 56"/>
    <path class="palm" d="M33 52Q62 40 92 56Q94 82 80 96V104H44V96Q30 84 33 52Z"/>
    <g class="ball" fill={soil_color(soil)}>
      match feel {
        :dry => <Crumbs count={46}/>
        :damp => {
          <path d="M44 64l7-12 11-3-3 12 4 9-5 13-11-5zM66 50l12 5 5 12-6 13-14 4 5-14-4-9z"/>
          <Crumbs count={14}/>
        }
        :moist | :wet => {
          <ellipse cx="63" cy="67" rx="20" ry="18"/>
          <path class="crack" d="M53 56q-3 7 0 13M63 53q-3 8 0 15M73 56q-3 7 0 13"/>
        }
      }
      if feel == :wet {
        <path
          class="stain"
          stroke={soil_color(soil)}
          d="M36 24l2 14M54 16l1 18M74 19l-2 16M92 32l-3 11"
        />
        <path class="shine" d="M50 74q5 7 14 7"/>
      }
    </g>
  </svg>
}

view Crumbs(count: Int) {
  for i in 1..=count {
    (angle, reach) = (F64(i) * 2.4, (F64(i) / F64(count)).sqrt() * 22.0)
    <circle
      cx={63.0 + angle.cos() * reach}
      cy={69.0 + angle.sin() * reach * 0.85}
      r={1.2 + scatter(i, 0.414214) * 2.0}
    />
  }
}
