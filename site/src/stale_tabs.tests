// What a tab saves when it hasn't heard of another's changes.
import json
import test_tabs { BrowserTab, css, open_tab }
import time { Date }
import ./helpers {
  click_all, come_back, february, move_to, on_slip, open_farm, open_placed, open_with, request,
  saved_farm, show_field, today, unheard_by, usual,
}
import ./rules/answers { Answers, Rain, Squeeze, Start, Wishes }
import ./rules/canal { Hundredths }
import ./rules/farm { Farm }

with test_tabs

fn says_not_saved(tab: BrowserTab) -> Bool { tab.has_text(css(".toasts"), "since another tab has") }

test "changing the travel time doesn't put back an allotment that another tab has lowered" {
  tab = open_with(usual, step: "canal")
  unheard_by(tab, other => {
    other.click("Canal")
    other.type("Allotment left", "10")
  })

  tab.type("Canal travel time", "7")
  expect (tab.value("Allotment left"), tab.value("Canal travel time")) == ("10.00", "7")
  tab.click("Write my order")
  expect request(tab).ends_with("15 cfs, 8 hours")
    and on_slip(tab, "Water used") == "9.92 acre-feet"
}

test "an allotment that's refused doesn't undo what another tab's delivery took off" {
  var tab = open_placed(usual, others: ["North"])
  move_to(tab, "Mon, Mar 1", "6:00 AM")
  tab = come_back(tab, 30h)
  tab.visit("/?field=2&step=canal")
  unheard_by(tab, other => other.click("Yes, the water ran"))
  tab.type("Allotment left", "5")
  expect saved_farm(tab).shared.allotment == 39.33 and tab.value("Allotment left") == "39.33"
  expect says_not_saved(tab)
}

test "the example doesn't replace a farm that another tab has begun" {
  tab = open_tab("/")
  unheard_by(tab, other => click_all(other, ["See an example", "15 cfs", "Add a field"]))
  saved = (tab.stored(:local, "answers"), tab.stored(:local, "slips"))
  tab.click("See an example")
  expect (tab.stored(:local, "answers"), tab.stored(:local, "slips")) == saved
  expect says_not_saved(tab) and tab.is_visible("Start over")
}

// Another tab has changed the answers that no other builds on.
const retyped = Answers {
  ..usual,
  stage: :late,
  soak: :mostly,
  watered_on: february(25),
  is_rain_gauged: false,
  past_weather: :hot,
  coming_weather: :cool,
  name: "West",
  acres: 80,
  method: :basins,
  allotment: 10,
  travel: 9,
  notice: 24,
  longest_run: 30,
  first_start: 5,
  last_start: 20,
}

// It has changed the rest too, and its rain has the id of the one that it removed.
const overhauled = Answers {
  ..retyped,
  soil: :clay,
  crop: :cotton,
  rain: [Rain { id: 1, date: february(27), inches: 1 }],
  squeeze: Squeeze { date: today, soil: :clay, feel: :damp },
  flows: [5, 12],
  wishes: Wishes { flow: 12, start: Start { date: today, hour: 20 } },
}

// Every control that saves an answer, with what's typed in it, or none if it's pressed.
table Control  | step: Str  | target: Str                      | typed: Str? {
  soil         | "soil"     | "Sand"                           | none
  crop         | "crop"     | "Orchard"                        | none
  stage        | "crop"     | "Seedling"                       | none
  watered_on   | "watering" | "The watering ended on"          | "2027-02-20"
  soak         | "watering" | "Lightly"                        | none
  add_rain     | "rain"     | "Add a rain"                     | none
  rain_date    | "rain"     | "Day of rain 1"                  | none
  rain_inches  | "rain"     | "Inches of rain 1"               | "2"
  remove_rain  | "rain"     | "Remove rain 1"                  | none
  gauge        | "rain"     | "I read this from a rain gauge"  | none
  check_rain   | "rain"     | "Next"                           | none
  lately       | "weather"  | "[name=past][aria-label=Mild]"   | none
  forecast     | "weather"  | "[name=coming][aria-label=Mild]" | none
  squeeze      | "squeeze"  | "75–100% full"                   | none
  skip_squeeze | "squeeze"  | "Go on without a squeeze"        | none
  acres        | "field"    | "Size"                           | "3"
  field_name   | "field"    | "Name or gate number"            | "E"
  method       | "field"    | "Sprinklers"                     | none
  add_flow     | "canal"    | "Flows on offer"                 | "7,"
  allotment    | "canal"    | "Allotment left"                 | "5"
  travel       | "canal"    | "Canal travel time"              | "7"
  notice       | "canal"    | "Notice required"                | "7"
  longest_run  | "canal"    | "Longest run"                    | "7"
  first_start  | "canal"    | "Earliest start"                 | "7"
  last_start   | "canal"    | "Latest start"                   | "7"
  flow         | "order"    | "5 cfs"                          | none
  start        | "order"    | "Start hour"                     | "7:00 AM"
}

// What a grower who sees the usual answers means by it.
fn Control.change(self, edit given: Answers) {
  // Any answer drops the flow and the start that were chosen.
  if self is not :flow | :start | :check_rain | :gauge { given.wishes = Wishes {} }
  edit rain = given.rain
  is_same_rain = rain == usual.rain
  match self {
    :soil => given.soil = :sand
    :crop => given.crop = :orchard
    :stage => if given.crop == :corn { given.stage = :early }
    :watered_on => given.set_watered_on(february(20), today)
    :soak => given.soak = :light
    :add_rain => rain.push(Rain { id: 2, date: february(28) })
    :rain_date => if is_same_rain { rain[0].date = none }
    :rain_inches => if is_same_rain { rain[0].inches = 2 }
    :remove_rain => if is_same_rain { rain.clear() }
    :gauge | :check_rain => {}
    :lately => given.past_weather = :mild
    :forecast => given.coming_weather = :mild
    :squeeze => given.squeeze = Squeeze { date: today, soil: :loam, feel: :wet }
    :skip_squeeze => given.squeeze_skipped_on = today
    :acres => given.acres = 3
    :field_name => given.name = "E"
    :method => given.method = :sprinklers
    :add_flow => given.flows = (given.flows + [7]).sorted()
    :allotment => given.allotment = 5
    :travel => given.travel = 7
    :notice => given.notice = 7
    :longest_run => given.longest_run = 7
    :first_start => given.first_start = 7
    :last_start => given.last_start = 7
    :flow => given.wishes.flow = 5
    :start => given.wishes.start = Start { date: Date { year: 2027, month: 3, day: 7 }, hour: 7 }
  }
}

test "whatever is entered in a tab that's out of date, it saves just that or says that it didn't" {
  set_time_limit(120s)
  (newest, control) = (each(retyped, overhauled), each(Control.all))
  tab = open_farm(Farm(usual), step: control.step)
  tab.store(:local, "answers", json.encode(Farm(newest)), is_heard: false)
  match control.typed {
    some(text) => tab.type(control.target, text)
    none if control == :rain_date => tab.press_in(control.target, "backspace")
    none if control.step == "weather" => tab.click(css(control.target))
    none => tab.click(control.target)
  }

  // It may only refuse what builds on another answer that has changed.
  var expected = copy newest
  if says_not_saved(tab) { expect newest == overhauled } else { control.change(edit expected) }
  expect saved_farm(tab).answers(1) == expected
}

test "a number that's typed a key at a time is saved whole, though the first key brings the news" {
  control = each(Control.acres, :rain_inches, :allotment, :travel, :notice, :longest_run)
  tab = open_farm(Farm(usual), step: control.step)
  tab.type(control.target, "")
  var newest = saved_farm(tab)
  newest.answer(1, Answers { ..newest.answers(1), name: "West" })
  tab.store(:local, "answers", json.encode(newest), is_heard: false)
  for key in ["2", "5"] { tab.press(key) }
  tab.reload()
  expect tab.value(control.target).to_float() == 25.0 and saved_farm(tab).name(1) == "West"
}

test "under a placed order, an allotment is saved as typed, or refused with the newest one kept" {
  tab = open_placed(usual, others: ["North"])
  show_field(tab, "North")
  tab.click("Canal")
  unheard_by(tab, other => match each(0, 1, 2) {
    0 => click_all(other, ["Drop this order", "Drop it"])
    1 => other.click("Add a field")
    else => {
      other.visit("/?field=2&step=canal")
      other.type("Allotment left", "25")
    }
  })

  (newest, text) = (saved_farm(tab).shared.allotment, each("x", "5", "30"))
  tab.type("Allotment left", text)
  expect saved_farm(tab).shared.allotment
    == if says_not_saved(tab) { newest } else { Hundredths.read(text) }
}

test "a move with no start chosen doesn't undo another tab's" {
  tab = open_placed(usual)
  unheard_by(tab, other => move_to(other, "Tue, Mar 9", "6:00 AM"))
  tab.click("Move the order")
  expect on_slip(tab, "Start") == "Tue, Mar 9 at 6:00 AM"
}

test "a tab that hasn't heard of a move moves the order to the day and hour that its lists show" {
  tab = open_placed(usual)
  unheard_by(tab, other => move_to(other, "Tue, Mar 9", "6:00 AM"))
  tab.type("Start hour", "8:00 AM")
  tab.click("Move the order")
  expect request(tab) == "Sun, Mar 7 at 8:00 AM, 10 cfs, 25 hours"
  expect on_slip(tab, "Moved from") == "Sun, Mar 7 at 6:00 AM"
}

test "Lately isn't saved for other days than the tab asked about" {
  tab = come_back(open_farm(Farm(usual)), 96h, step: "weather")
  var newest = usual
  newest.set_forecast(:hot, Date { year: 2027, month: 3, day: 3 })
  tab.store(:local, "answers", json.encode(Farm(newest)), is_heard: false)
  tab.click(css("[name=past][aria-label=Cool]"))
  expect says_not_saved(tab) and saved_farm(tab) == Farm(newest)
  expect tab.is_visible("Lately, since Wed, Mar 3")
}
