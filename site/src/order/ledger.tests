import test_tabs { css }
import ../helpers { february, open_with, parched, usual }
import ../rules/answers { Answers }
import ../rules/samples { amended, rain_on }

with test_tabs

fn rows(answers: Answers) -> List<Text> {
  tab = open_with(answers)
  tab.click("See the balance, day by day")
  tab.texts(css(".ledger td")).chunks(6).map(cells => cells.join(" | "))
}

test "a storm's excess is lost that day, and changes nothing after it" {
  wet = rows(amended(usual, it => it.sky.rain = [rain_on(february(26), 2)]))
  wetter = rows(amended(usual, it => it.sky.rain = [rain_on(february(26), 9)]))
  expect wet[4] == "Fri, Feb 26 | 2.00 | 0.00 | 0.80 | 0.30 | 6.90"
  expect wetter[4] == "Fri, Feb 26 | 9.00 | 0.00 | 7.80 | 0.30 | 6.90"
  expect wet[5..] == wetter[5..]
}

test "the ledger marks today and the dry days" {
  expect rows(parched)[..3] == [
    "Mon, Mar 1 Today Dry | 0.00 | 0.00 | 0.00 | 0.22 | 2.44",
    "Tue, Mar 2 Dry | 0.00 | 0.00 | 0.00 | 0.20 | 2.24",
    "Wed, Mar 3 | 0.00 | 2.01 | 0.00 | 0.30 | 3.95",
  ]
}

test "a long ledger has every day" { expect rows(Answers { ..usual, allotment: 0 }).size == 37 }
