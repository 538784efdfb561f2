// How quantities and times are written.
import locale
import time { TimeOfDay }
import ./rules/canal { ClockHour, Hundredths }

// A number without the zeros at its end, so that 2.50 is "2.5".
pub fn trimmed(number: Hundredths) -> Text {
  text = number.text()
  text.strip_suffix(".00") else text.strip_suffix("0") else text
}

pub fn o_clock(hour: ClockHour) -> Text {
  locale.time(TimeOfDay { hour, minute: 0, second: 0, ms: 0 })
}
