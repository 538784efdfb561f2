// An iCalendar file (RFC 5545) that reminds the grower to meet the water, and to order it if
// that's yet to be done.
import time
import ./paper { Paper }

const max_line_bytes = 75

pub fn calendar(paper: Paper, now: Moment) -> Text {
  var lines: List<Text> = ["BEGIN:VCALENDAR", "VERSION:2.0", "PRODID:-//When to Order Water//EN"]
  if not paper.is_placed {
    lines += event(paper, "Last chance to order water", paper.deadline(), 0, now)
  }

  lines += event(paper, "Canal water at the field", paper.arrival(), paper.order.hours, now)
  lines.push("END:VCALENDAR")
  lines.map(line => "{folded(line)}\r\n").join("")
}

fn event(paper: Paper, title: Str, at: Moment, hours: Int, now: Moment) -> List<Text> {
  [
    "BEGIN:VEVENT",
    "UID:when-to-order-water-{now.ms()}-{hours}",
    "DTSTAMP:{stamp(now)}",
    "DTSTART:{stamp(at)}",
    "DURATION:PT{hours}H",
    "SUMMARY:{title}",
    "DESCRIPTION:{escaped(paper.plain_text())}",
    "BEGIN:VALARM",
    "ACTION:DISPLAY",
    "DESCRIPTION:{title}",
    // A deadline is usually early in the morning, so the alarm comes the day before.
    "TRIGGER:-PT20H",
    "END:VALARM",
    "END:VEVENT",
  ]
}

fn stamp(at: Moment) -> Text { "{time.format(at)[..19].replace("-", "").replace(":", "")}Z" }

fn escaped(text: Str) -> Text {
  text.replace("\\", "\\\\").replace(";", "\\;").replace(",", "\\,").replace("\n", "\\n")
}

// A long line goes on after a line break and a space.
fn folded(line: Str) -> Text {
  head = line.first_bytes(max_line_bytes - 1)
  if head.size == line.size { return line }
  "{head}\r\n {folded(line[head.size..])}"
}
