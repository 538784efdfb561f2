// The chart of the expected reserve. It's drawn in days across and inches up, and stretched to fit.
// Its words are HTML on top of that, so that they keep their size on a phone.
import icons { Icon }
import locale
import time { Date }
import ../rules/balance { Day, Depth }
import ../rules/canal { Order }
import ../rules/timeline { Timeline }
import ../wall_clock { date_after }
import ../words

const most_date_labels = 6

fn point(day: F64, reserve: Depth) -> Text { "{day.to_fixed(1)},{words.inches(reserve)}" }

// The line joins each day's end to the next. It also shows the peak after rain, or at a run's end.
fn points(days: [Day]) -> List<Text> {
  var line: List<Text> = [point(0.0, days[0].morning)]
  for index, day in days {
    is_mid_run = day.canal > 0 and (days.get(index + 1)?.canal else 0) > 0
    if day.peak() > day.morning and not is_mid_run {
      line.push(point(F64(index) + 0.8, day.peak()))
    }

    line.push(point(F64(index + 1), day.evening))
  }

  line
}

fn across(shown: Timeline, day: F64) -> F64 { day * 100.0 / F64(shown.likely.size) }

fn up(shown: Timeline, reserve: Depth) -> F64 { F64(reserve) * 100.0 / F64(shown.zone.capacity) }

pub view Chart(shown: Timeline, order: Order?, today: Date, today_label: Str = "Today") {
  var pointed: Int? = none
  live index = min(@pointed else shown.today, shown.likely.size - 1)
  live date = date_after(today, @index - shown.today)

  fn point_at(fraction: F64) {
    @pointed = (fraction * F64(shown.likely.size)).floor().to_int_clamped(0, shown.likely.size - 1)
  }

  fn press(key: KeyEvent) {
    if key.alt or key.meta { return }
    last = shown.likely.size - 1
    @pointed = match key.key {
      "ArrowLeft" | "ArrowDown" => max(@index - 1, 0)
      "ArrowRight" | "ArrowUp" => min(@index + 1, last)
      "Home" => 0
      "End" => last
      else => return
    }

    key.prevent_default()
  }

  <figure class="chart">
    <figcaption>
      <h3>"Expected reserve"</h3>
      <Readout shown={shown} index={@index} date={@date}/>
    </figcaption>
    <div
      class="plot"
      role="slider"
      tabindex="0"
      aria-label="Day to read out"
      aria-valuemax={shown.likely.size - 1}
      aria-valuenow={@index}
      aria-valuetext="{words.day(@date)}, {words.inches(shown.likely[@index].evening)} inches"
      on.keydown={press(event)}
      on.pointermove={point_at(event.x / event.width)}
      on.click={point_at(event.x / event.width)}
      on.mouseleave={@pointed = none}
    >
      <Drawing shown={shown} order={order}/>
      <Labels shown={shown} today={today} today_label={today_label}/>
      <span
        class="dot"
        style.left="{across(shown, F64(@index + 1))}%"
        style.bottom="{up(shown, shown.likely[@index].evening)}%"
      ></span>
    </div>
    <ul class="legend">
      <li class="key-likely">"Expected"</li>
      <li class="key-range">"Could be"</li>
      if order is not none {
        <li class="key-unwatered">"With no order"</li>
        <li class="key-run">"Canal water"</li>
      }
      <li class="key-dry">"Dry day"</li>
    </ul>
  </figure>
}

view Readout(shown: Timeline, index: Size, date: Date) {
  (low, high) = (shown.driest[index].evening, shown.wettest[index].evening)

  <p class="readout">
    "End of {words.day(date)}: "
    <strong>"{words.inches(shown.likely[index].evening)} in"</strong>
    " ({words.inches(low)} to {words.inches(high)})"
  </p>
}

view Drawing(shown: Timeline, order: Order?) {
  width = shown.likely.size
  (full, line) = (F64(shown.zone.capacity) / 1000.0, F64(shown.zone.stress_line) / 1000.0)

  <svg
    viewBox="0 0 {width} {full}"
    preserveAspectRatio="none"
    role="img"
    aria-label="Inches of water in the root zone, day by day"
  >
    <rect class="short" width={width} height={line}/>
    for day in 0..width if shown.is_dry(day) {
      <rect class="dry" x={day} width="0.94" height={full}/>
    }
    if order is some(run) {
      <rect
        class="run"
        x={F64(shown.today) + F64(run.start + run.district.travel) / 24.0}
        width={F64(run.hours) / 24.0}
        height={full}
      />
    }
    <polygon
      class="range"
      points={(points(shown.wettest) + points(shown.driest).reversed()).join(" ")}
    />
    <line class="stress" x2={width} y1={line} y2={line}/>
    <line class="now" x1={shown.today} x2={shown.today} y2={full}/>
    if order is not none {
      <polyline class="unwatered" points={points(shown.unwatered).join(" ")}/>
    }
    <polyline class="likely" points={points(shown.likely).join(" ")}/>
  </svg>
}

view Labels(shown: Timeline, today: Date, today_label: Str) {
  spacing = shown.likely.size.ceil_div(most_date_labels)

  for level in [shown.zone.capacity, shown.zone.stress_line, 0] {
    <span class="level" style.bottom="{up(shown, level)}%">
      "{words.trimmed(words.inches(level))} in"
    </span>
  }
  <span class="short-label" style.top="{100.0 - up(shown, shown.zone.stress_line)}%">
    "Crop runs short"
  </span>
  <span class="now-label" style.left="{across(shown, F64(shown.today))}%">{today_label}</span>
  for index, day in shown.likely key index {
    middle = across(shown, F64(index) + 0.5)
    if (index - shown.today) % spacing == 0 {
      <span class="date" style.left="{middle}%">
        {locale.date(date_after(today, index - shown.today), :month_and_day)}
      </span>
    }
    if day.rain > 0 {
      <span class="rain" style.left="{middle}%">
        "{words.inches(day.rain)}"<Icon name={icons.cloud_rain}/>
      </span>
    }
  }
}
