// A page test begins at nine in the morning on Monday, March 1, 2027.
import json
import test_tabs { BrowserTab, css, open_blank_tab, open_tab, wait }
import time { Date }
import ./rules/answers { Answers, Squeeze }
import ./rules/balance { Depth }
import ./rules/example { example }
import ./rules/farm { Farm }
import ./rules/samples { amended }

pub const today = Date { year: 2027, month: 3, day: 1 }

pub fn february(day: Int) -> Date { Date { year: 2027, month: 2, day } }

// Corn on loam that holds 7.2 inches and runs short at 3.6. It has 5.7, and uses 0.3 a day.
pub const usual = example(today)

// Today's squeeze found 2.664 inches, which is well under the line.
pub const parched =
  amended(usual, it => it.own.squeeze = Squeeze { date: today, soil: :loam, feel: :damp })

// Alfalfa on clay that was soaked two days ago. Twelve hot days don't make it short, so each uses
// all that the crop wants.
pub const deep_rooted = amended(usual, it => {
  it.own.soil = :clay
  it.own.crop = :alfalfa
  it.own.watered_on.value.counted = february(27)
  it.sky.rain = []
})

// In California this crop runs short on March 15, and the clocks skip 2 AM on the 14th.
pub const night_starts = amended(usual, it => {
  it.sky.coming_weather = :cool
  it.terms.first_start = 2
  it.terms.last_start = 2
})

// The largest field and terms that can be entered.
pub const largest = amended(usual, it => {
  it.own.acres = 10_000
  it.terms.flows = [0.01, 1, 2, 3, 4, 5, 6, 8, 10, 12, 15, 500]
  it.allotment = 100_000
  it.terms.travel = 240
  it.terms.notice = 240
  it.terms.longest_run = 240
})

// Opens the page on text that was saved, whether or not it's a farm.
pub fn open_saved(text: Str, step: Str? = none, zone: Str = "UTC") -> BrowserTab {
  tab = open_blank_tab()
  tab.set_time_zone(zone)
  tab.visit("/")
  tab.store(:local, "answers", text)
  tab.visit(address(step))
  tab
}

pub fn open_farm(farm: Farm, step: Str? = none, zone: Str = "UTC") -> BrowserTab {
  open_saved(json.encode(farm), step: step, zone: zone)
}

pub fn open_with(answers: Answers, step: Str = "order", zone: Str = "UTC") -> BrowserTab {
  open_farm(Farm(answers), step: step, zone: zone)
}

fn address(step: Str?) -> Text { step.map(name => "/?step={name}") else "/" }

pub fn come_back(tab: BrowserTab, after: Duration, step: Str? = none) -> BrowserTab {
  tab.close()
  wait(after)
  open_tab(address(step))
}

// The value on one line of the order slip.
pub fn on_slip(tab: BrowserTab, label: Str) -> Text {
  line = tab.texts(css(".slip dt")).find(label) else panic("the slip has no such line")
  tab.texts(css(".slip dd"))[line]
}

pub fn saved_farm(tab: BrowserTab) -> Farm {
  json.decode<Farm>(tab.stored(:local, "answers") else "")
}

pub fn click_all(tab: BrowserTab, targets: [Str]) {
  for target in targets { tab.click(target) }
}

pub fn show_field(tab: BrowserTab, name: Str) { tab.type("Field to show", name) }

// The start, the flow and the duration on the slip.
pub fn request(tab: BrowserTab) -> Text { tab.texts(css(".request dd")).join(", ") }

// The first field, and others that have its answers but for their names.
pub fn farm_of(first: Answers, names: [Str]) -> Farm {
  var farm = Farm(first)
  for name in names {
    farm.answer(farm.add_field() else panic("no room"), amended(first, it => it.own.name = name))
  }

  farm
}

// Places the first field's order, on a farm whose other fields are just like it.
pub fn open_placed(first: Answers, others: [Str] = [], zone: Str = "UTC") -> BrowserTab {
  tab = open_farm(farm_of(first, others), zone: zone)
  tab.click("I've placed this order")
  tab
}

pub fn move_to(tab: BrowserTab, day: Str, hour: Str) {
  tab.type("Start day", day)
  tab.type("Start hour", hour)
  tab.click("Move the order")
}

// Has `tab` miss what another tab does, so that it's out of date when its next button is pressed.
pub fn unheard_by(tab: BrowserTab, act: fn(BrowserTab)) {
  before = tab.stored(:local, "answers")
  other = open_tab("/")
  act(other)
  after = other.stored(:local, "answers")
  other.close()
  tab.store(:local, "answers", before)
  tab.store(:local, "answers", after, is_heard: false)
}

// The percent that the last screen, or the card beside a question, gives for today.
pub fn fullness(tab: BrowserTab) -> Int? {
  said = tab.texts(css(".confidence span, .gauge strong")).join("")
  (try said.cut_text("bout ").1).cut('%').0.to_int()
}

// What the first field uses on each day from its watering to today, which is so many days on.
pub fn daily_use(tab: BrowserTab, days_on: Int) -> List<Depth> {
  date = today.plus_days(days_on) else panic("no such day")
  known = saved_farm(tab).answers(1).estimate(date) else panic("no estimate")
  (known.past(:likely) + known.ahead(:likely, [0])).map(day => day.used)
}

pub fn record_hours(tab: BrowserTab, hours: Str) {
  tab.type("Hours that ran", hours)
  tab.click("Record these hours")
}

// Gives the answers that a delivery leaves open, and reads the allotment.
pub fn allotment_left(tab: BrowserTab) -> Text {
  if tab.is_visible("Soaked") { click_all(tab, ["Soaked", "Next"]) }

  click_all(tab, ["No rain", "Next"])
  if tab.is_visible("50–75% full") { tab.click("50–75% full") }
  tab.click("Canal")
  tab.value("Allotment left")
}

pub const unreadable = "Your saved answers couldn't be read, so the interview starts over. Check your allotment, and any order that you've placed, with your district."

// All that the slip and the chart show.
pub fn paper(tab: BrowserTab) -> (List<Text>, List<Text?>, Int) {
  drawn = [(".likely", "points"), (".range", "points"), (".unwatered", "points"), (".run", "x")]
  (
    tab.texts(css(".slip, .chart")),
    drawn.map(it => tab.attribute(css(it.0), it.1)),
    tab.count(css("rect.dry")),
  )
}
