// A page test begins at nine in the morning on Monday, March 1, 2027.
import json
import test_tabs { BrowserTab, css, open_blank_tab, open_tab, wait }
import time { Date }
import ./rules/answers { Answers, Squeeze }
import ./rules/example { example }
import ./rules/farm { Farm }

pub const today = Date { year: 2027, month: 3, day: 1 }

pub fn february(day: Int) -> Date { Date { year: 2027, month: 2, day } }

// Corn on loam that holds 7.2 inches and runs short at 3.6. It has 5.7, and uses 0.3 a day.
pub const usual = example(today)

// Today's squeeze found 2.664 inches, which is well under the line.
pub const parched = Answers { ..usual, squeeze: Squeeze { date: today, soil: :loam, feel: :damp } }

pub fn open_with(answers: Answers, step: Str = "order", zone: Str = "UTC") -> BrowserTab {
  tab = open_blank_tab()
  tab.set_time_zone(zone)
  tab.visit("/")
  tab.store(:local, "answers", json.encode(answers))
  tab.visit("/?step={step}")
  tab
}

pub fn come_back(tab: BrowserTab, after: Duration) -> BrowserTab {
  tab.close()
  wait(after)
  open_tab("/")
}

// The value on one line of the order slip.
pub fn on_slip(tab: BrowserTab, label: Str) -> Text {
  line = tab.texts(css(".slip dt")).find(label) else panic("the slip has no such line")
  tab.texts(css(".slip dd"))[line]
}

pub fn saved_farm(tab: BrowserTab) -> Farm {
  json.decode<Farm>(tab.stored(:local, "answers") else "")
}
