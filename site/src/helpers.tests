// A page test begins at nine in the morning on Monday, March 1, 2027.
import json
import test_tabs { BrowserTab, open_tab }
import time { Date }
import ./rules/answers { Answers }
import ./rules/example { example }

pub fn february(day: Int) -> Date { Date { year: 2027, month: 2, day } }

// Corn on loam that holds 7.2 inches and runs short at 3.6. It has 5.7, and uses 0.3 a day.
pub const usual = example(Date { year: 2027, month: 3, day: 1 })

pub fn open_with(answers: Answers, step: Str = "order") -> BrowserTab {
  tab = open_tab("/")
  tab.store(:local, "answers", json.encode(answers))
  tab.visit("/?step={step}")
  tab
}
