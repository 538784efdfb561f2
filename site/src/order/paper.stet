// What a slip says on paper, once its names and times are filled in.
import time { Date }
import ../rules/answers { Answers }
import ../rules/canal { AcreFeet, Hour, Order }
import ../rules/placed_order { PlacedOrder }
import ../rules/slip { DryDays, Slip }
import ../wall_clock
import ../words

// The order's hours count from the start of `day`. `dry_days` is none if they aren't known.
pub data Paper {
  field: Text,
  day: Date,
  order: Order,
  free_after: AcreFeet,
  dry_days: DryDays?,
  is_placed: Bool = false,
  moved_from: Hour? = none,
}

data Line { key label: Text, value: Text }

pub fn Paper.new(given: Answers, slip: Slip) -> Paper {
  size = given.own.acres.map(acres => "{words.trimmed(acres)}-acre field") else ""
  field = if given.own.name.is_blank() { size } else { "{given.own.name.trim()} · {size}" }
  Paper {
    field,
    day: slip.day,
    order: slip.order,
    free_after: slip.order.allotment_left(),
    dry_days: slip.stated(),
  }
}

pub fn Paper.of_placed(placed: PlacedOrder) -> Paper {
  slip = placed.slip
  Paper {
    ..Paper(placed.given, slip),
    order: placed.order(),
    free_after: placed.free_after,
    dry_days: placed.dry_days(wall_clock.clocks(slip.day)),
    is_placed: true,
    moved_from: placed.moved_to.map(_ => slip.order.start),
  }
}

pub fn Paper.start(self) -> Moment { wall_clock.moment(@day, @order.start) }
pub fn Paper.deadline(self) -> Moment { @start() - 1h * @order.district.notice }
pub fn Paper.arrival(self) -> Moment { @start() + 1h * @order.district.travel }
pub fn Paper.after(self, hours: Int) -> Moment { @arrival() + 1h * hours }
pub fn Paper.finish(self) -> Moment { @after(@order.hours) }

fn Paper.for_district(self) -> List<Line> {
  [
    Line { label: "Start", value: words.day_and_time(@start()) },
    Line { label: "Flow", value: words.cfs(@order.flow) },
    Line { label: "Duration", value: words.hours(@order.hours) },
  ]
}

fn Paper.for_grower(self) -> List<Line> {
  [
    match @moved_from {
      some(first) => Line {
        label: "Moved from",
        value: words.day_and_time(wall_clock.moment(@day, first)),
      }
      none => Line { label: "Order by", value: words.day_and_time(@deadline()) }
    },
    Line { label: "Reaches the field", value: words.day_and_time(@arrival()) },
    Line { label: "Ends at the field", value: words.day_and_time(@finish()) },
    Line { label: "Water used", value: "{@order.volume()} acre-feet" },
    Line { label: "Allotment after", value: "{@free_after} acre-feet" },
    Line {
      label: "Dry days",
      value: @dry_days.map(dry => words.capitalized(words.stated_count(dry))) else "Not known",
    },
  ]
}

pub fn Paper.summary(self) -> Text {
  "{words.day_and_time(@start())}, {words.cfs(@order.flow)} for {words.hours(@order.hours)}"
}

pub fn Paper.plain_text(self) -> Text {
  lines = (@for_district() + @for_grower()).map(line => "{line.label}: {line.value}")
  "Canal water order\n{@field}\n{lines.join("\n")}"
}

pub view SlipPaper(paper: Paper) {
  <article class="slip" aria-label="Order slip">
    <header><h3>"Canal water order"</h3><p>{paper.field}</p></header>
    <dl class="request"><Lines lines={paper.for_district()}/></dl>
    <dl class="stub"><Lines lines={paper.for_grower()}/></dl>
  </article>
}

view Lines(lines: [Line]) {
  for line in lines { <div><dt>{line.label}</dt><dd>{line.value}</dd></div> }
}
