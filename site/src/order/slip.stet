// The order slip.
import time { Date }
import ../rules/answers { Answers, DryDays, Placed }
import ../rules/canal { AcreFeet, Hour, Order }
import ../rules/farm { Booking }
import ../wall_clock
import ../words

// The order's hours count from the start of `day`. `dry_days` is none if they aren't known.
pub data Slip {
  field: Text,
  day: Date,
  order: Order,
  free_after: AcreFeet,
  dry_days: DryDays?,
  is_placed: Bool = false,
  moved_from: Hour? = none,
}

data Line { key label: Text, value: Text }

pub fn Slip.new(given: Answers, placed: Placed) -> Slip {
  size = given.acres.map(acres => "{words.trimmed(acres)}-acre field") else ""
  field = if given.name.is_blank() { size } else { "{given.name.trim()} · {size}" }
  Slip {
    field,
    day: placed.day,
    order: placed.order,
    free_after: placed.order.allotment_left(),
    dry_days: placed.stated(),
  }
}

pub fn Slip.kept(booking: Booking) -> Slip {
  placed = booking.placed
  Slip {
    ..Slip(booking.given, placed),
    order: booking.order(),
    free_after: booking.free_after,
    dry_days: booking.dry_days(wall_clock.clocks(placed.day)),
    is_placed: true,
    moved_from: booking.moved_to.map(_ => placed.order.start),
  }
}

pub fn Slip.start(self) -> Moment { wall_clock.moment(@day, @order.start) }
pub fn Slip.deadline(self) -> Moment { @start() - 1h * @order.district.notice }
pub fn Slip.arrival(self) -> Moment { @start() + 1h * @order.district.travel }
pub fn Slip.after(self, hours: Int) -> Moment { @arrival() + 1h * hours }
pub fn Slip.finish(self) -> Moment { @after(@order.hours) }

fn Slip.for_district(self) -> List<Line> {
  [
    Line { label: "Start", value: words.day_and_time(@start()) },
    Line { label: "Flow", value: words.cfs(@order.flow) },
    Line { label: "Duration", value: words.hours(@order.hours) },
  ]
}

fn Slip.for_grower(self) -> List<Line> {
  [
    match @moved_from {
      some(first) => Line {
        label: "Moved from",
        value: words.day_and_time(wall_clock.moment(@day, first)),
      }
      none => Line { label: "Order by", value: words.day_and_time(@deadline()) }
    },
    Line { label: "Reaches the field", value: words.day_and_time(@arrival()) },
    Line { label: "Ends at the field", value: words.day_and_time(@finish()) },
    Line { label: "Water used", value: "{@order.volume()} acre-feet" },
    Line { label: "Allotment after", value: "{@free_after} acre-feet" },
    Line {
      label: "Dry days",
      value: match @dry_days {
        some(dry) if dry.is_at_least => "At least {dry.count}"
        some(dry) => "{dry.count}"
        none => "Not known"
      },
    },
  ]
}

pub fn Slip.summary(self) -> Text {
  "{words.day_and_time(@start())}, {words.cfs(@order.flow)} for {words.hours(@order.hours)}"
}

pub fn Slip.plain_text(self) -> Text {
  lines = (@for_district() + @for_grower()).map(line => "{line.label}: {line.value}")
  "Canal water order\n{@field}\n{lines.join("\n")}"
}

pub view SlipPaper(slip: Slip) {
  <article class="slip" aria-label="Order slip">
    <header><h3>"Canal water order"</h3><p>{slip.field}</p></header>
    <dl class="request"><Lines lines={slip.for_district()}/></dl>
    <dl class="stub"><Lines lines={slip.for_grower()}/></dl>
  </article>
}

view Lines(lines: [Line]) {
  for line in lines { <div><dt>{line.label}</dt><dd>{line.value}</dd></div> }
}
