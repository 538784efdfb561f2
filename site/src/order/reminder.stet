// An iCalendar file (RFC 5545) that reminds the grower to meet the water, and to order it if
// that's yet to be done.
import time
import ./slip { Slip }

const max_line_bytes = 75

pub fn calendar(slip: Slip, now: Moment) -> Text {
  var lines: List<Text> = ["BEGIN:VCALENDAR", "VERSION:2.0", "PRODID:-//When to Order Water//EN"]
  if not slip.is_placed {
    lines += event(slip, "Last chance to order water", slip.deadline(), 0, now)
  }

  lines += event(slip, "Canal water at the field", slip.arrival(), slip.order.hours, now)
  lines.push("END:VCALENDAR")
  lines.map(line => "{folded(line)}\r\n").join("")
}

fn event(slip: Slip, title: Str, at: Moment, hours: Int, now: Moment) -> List<Text> {
  [
    "BEGIN:VEVENT",
    "UID:when-to-order-water-{now.ms()}-{hours}",
    "DTSTAMP:{stamp(now)}",
    "DTSTART:{stamp(at)}",
    "DURATION:PT{hours}H",
    "SUMMARY:{title}",
    "DESCRIPTION:{escaped(slip.plain_text())}",
    "BEGIN:VALARM",
    "ACTION:DISPLAY",
    "DESCRIPTION:{title}",
    // A deadline is usually early in the morning, so the alarm comes the day before.
    "TRIGGER:-PT20H",
    "END:VALARM",
    "END:VEVENT",
  ]
}

fn stamp(at: Moment) -> Text { "{time.format(at)[..19].replace("-", "").replace(":", "")}Z" }

fn escaped(text: Str) -> Text {
  text.replace("\\", "\\\\").replace(";", "\\;").replace(",", "\\,").replace("\n", "\\n")
}

// A long line goes on after a line break and a space.
fn folded(line: Str) -> Text {
  head = line.first_bytes(max_line_bytes - 1)
  if head.size == line.size { return line }
  "{head}\r\n {folded(line[head.size..])}"
}
