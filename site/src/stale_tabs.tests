// What a tab saves when it hasn't heard of another's changes.
import json
import test_tabs { BrowserTab, css, open_tab, role, wait }
import time { Date }
import ./helpers {
  allotment_left, click_all, come_back, farm_of, february, move_to, on_slip, open_farm, open_placed,
  open_with, record_hours, request, saved_farm, show_field, today, unheard_by, usual,
}
import ./rules/answers { Answers, Squeeze, Start, Wishes }
import ./rules/canal { Hundredths }
import ./rules/farm { Farm }
import ./rules/samples { amended, rain_on }

with test_tabs

fn says_not_saved(tab: BrowserTab) -> Bool { tab.has_text(css(".toasts"), "since another tab has") }

test "changing the travel time doesn't put back an allotment that another tab has lowered" {
  tab = open_with(usual, step: "canal")
  unheard_by(tab, other => {
    other.click("Canal")
    other.type("Allotment left", "10")
  })

  tab.type("Canal travel time", "7")
  expect (tab.value("Allotment left"), tab.value("Canal travel time")) == ("10.00", "7")
  tab.click("Write my order")
  expect request(tab).ends_with("15 cfs, 8 hours")
    and on_slip(tab, "Water used") == "9.92 acre-feet"
}

test "an allotment that's refused doesn't undo what another tab's delivery took off" {
  var tab = open_placed(usual, others: ["North"])
  move_to(tab, "Mon, Mar 1", "6:00 AM")
  tab = come_back(tab, 30h)
  tab.visit("/?field=2&step=canal")
  unheard_by(tab, other => other.click("Yes, the water ran"))
  tab.type("Allotment left", "5")
  expect saved_farm(tab).shared.allotment == 39.33 and tab.value("Allotment left") == "39.33"
  expect says_not_saved(tab)
}

test "the example doesn't replace a farm that another tab has begun" {
  tab = open_tab("/")
  unheard_by(tab, other => click_all(other, ["See an example", "15 cfs", "Add a field"]))
  saved = (tab.stored(:local, "answers"), tab.stored(:local, "slips"))
  tab.click("See an example")
  expect (tab.stored(:local, "answers"), tab.stored(:local, "slips")) == saved
  expect says_not_saved(tab) and tab.is_visible("Start over")
}

// Another tab has changed the answers that no other builds on.
const retyped = amended(usual, it => {
  it.own.stage = :late
  it.own.soak = :mostly
  it.own.watered_on.value.counted = february(25)
  it.sky.is_rain_gauged = false
  it.sky.past_weather = :hot
  it.sky.coming_weather = :cool
  it.own.name = "West"
  it.own.acres = 80
  it.own.method = :basins
  it.allotment = 10
  it.terms.travel = 9
  it.terms.notice = 24
  it.terms.longest_run = 30
  it.terms.first_start = 5
  it.terms.last_start = 20
})

// It has changed the rest too, and its rain has the id of the one that it removed.
const overhauled = amended(retyped, it => {
  it.own.soil = :clay
  it.own.crop = :cotton
  it.sky.rain = [rain_on(february(27), 1)]
  it.own.squeeze = Squeeze { date: today, soil: :clay, feel: :damp }
  it.terms.flows = [5, 12]
  it.own.wishes = Wishes { flow: 12, start: Start { date: today, hour: 20 } }
})

// Every control that saves an answer, with what's typed in it, or none if it's pressed.
table Control  | step: Str  | target: Str                      | typed: Str? {
  soil         | "soil"     | "Sand"                           | none
  crop         | "crop"     | "Orchard"                        | none
  stage        | "crop"     | "Seedling"                       | none
  watered_on   | "watering" | "The watering ended on"          | "2027-02-20"
  soak         | "watering" | "Lightly"                        | none
  add_rain     | "rain"     | "Add a rain"                     | none
  rain_date    | "rain"     | "Day of rain 1"                  | none
  rain_inches  | "rain"     | "Inches of rain 1"               | "2"
  remove_rain  | "rain"     | "Remove rain 1"                  | none
  gauge        | "rain"     | "I read this from a rain gauge"  | none
  check_rain   | "rain"     | "Next"                           | none
  lately       | "weather"  | "[name=past][aria-label=Mild]"   | none
  forecast     | "weather"  | "[name=coming][aria-label=Mild]" | none
  squeeze      | "squeeze"  | "75–100% full"                   | none
  skip_squeeze | "squeeze"  | "Go on without a squeeze"        | none
  acres        | "field"    | "Size"                           | "3"
  field_name   | "field"    | "Name or gate number"            | "E"
  method       | "field"    | "Sprinklers"                     | none
  add_flow     | "canal"    | "Flows on offer"                 | "7,"
  allotment    | "canal"    | "Allotment left"                 | "5"
  travel       | "canal"    | "Canal travel time"              | "7"
  notice       | "canal"    | "Notice required"                | "7"
  longest_run  | "canal"    | "Longest run"                    | "7"
  first_start  | "canal"    | "Earliest start"                 | "7"
  last_start   | "canal"    | "Latest start"                   | "7"
  flow         | "order"    | "5 cfs"                          | none
  start        | "order"    | "Start hour"                     | "7:00 AM"
}

// What a grower who sees the usual answers means by it.
fn Control.change(self, edit given: Answers) {
  // Any answer drops the flow and the start that were chosen.
  if self is not :flow | :start | :check_rain | :gauge { given.own.wishes = Wishes {} }
  edit rain = given.sky.rain
  is_same_rain = rain == usual.sky.rain
  match self {
    :soil => given.own.soil = :sand
    :crop => given.own.crop = :orchard
    :stage => if given.own.crop == :corn { given.own.stage = :early }
    :watered_on => given.own.set_watered_on(february(20), today)
    :soak => given.own.soak = :light
    :add_rain => rain.push(rain_on(february(28), none, id: 2))
    :rain_date => if is_same_rain { rain[0].date.counted = none }
    :rain_inches => if is_same_rain { rain[0].inches = 2 }
    :remove_rain => if is_same_rain { rain.clear() }
    :gauge | :check_rain => {}
    :lately => given.sky.past_weather = :mild
    :forecast => given.sky.coming_weather = :mild
    :squeeze => given.own.squeeze = Squeeze { date: today, soil: :loam, feel: :wet }
    :skip_squeeze => given.own.squeeze_skipped_on = today
    :acres => given.own.acres = 3
    :field_name => given.own.name = "E"
    :method => given.own.method = :sprinklers
    :add_flow => given.terms.flows = (given.terms.flows + [7]).sorted()
    :allotment => given.allotment = 5
    :travel => given.terms.travel = 7
    :notice => given.terms.notice = 7
    :longest_run => given.terms.longest_run = 7
    :first_start => given.terms.first_start = 7
    :last_start => given.terms.last_start = 7
    :flow => given.own.wishes.flow = 5
    :start => given.own.wishes.start = Start {
      date: Date { year: 2027, month: 3, day: 7 },
      hour: 7,
    }
  }
}

test "whatever is entered in a tab that's out of date, it saves just that or says that it didn't" {
  set_time_limit(120s)
  (newest, control) = (each(retyped, overhauled), each(Control.all))
  tab = open_farm(Farm(usual), step: control.step)
  tab.store(:local, "answers", json.encode(Farm(newest)), is_heard: false)
  match control.typed {
    some(text) => tab.type(control.target, text)
    none if control == :rain_date => tab.press_in(control.target, "backspace")
    none if control.step == "weather" => tab.click(css(control.target))
    none => tab.click(control.target)
  }

  // It may only refuse what builds on another answer that has changed.
  var expected = copy newest
  if says_not_saved(tab) { expect newest == overhauled } else { control.change(edit expected) }
  expect saved_farm(tab).answers(1) == expected
}

test "a number that's typed a key at a time is saved whole, though the first key brings the news" {
  control = each(Control.acres, :rain_inches, :allotment, :travel, :notice, :longest_run)
  tab = open_farm(Farm(usual), step: control.step)
  tab.type(control.target, "")
  var newest = saved_farm(tab)
  newest.answer(1, amended(newest.answers(1), it => it.own.name = "West"))
  tab.store(:local, "answers", json.encode(newest), is_heard: false)
  for key in ["2", "5"] { tab.press(key) }
  tab.reload()
  expect tab.value(control.target).to_float() == 25.0 and saved_farm(tab).name(1) == "West"
}

test "under a placed order, an allotment is saved as typed, or refused with the newest one kept" {
  tab = open_placed(usual, others: ["North"])
  show_field(tab, "North")
  tab.click("Canal")
  unheard_by(tab, other => match each(0, 1, 2) {
    0 => click_all(other, ["Drop this order", "Drop it"])
    1 => other.click("Add a field")
    else => {
      other.visit("/?field=2&step=canal")
      other.type("Allotment left", "25")
    }
  })

  (newest, text) = (saved_farm(tab).shared.allotment, each("x", "5", "30"))
  tab.type("Allotment left", text)
  expect saved_farm(tab).shared.allotment
    == if says_not_saved(tab) { newest } else { Hundredths.read(text) }
}

test "Lately isn't saved for other days than the tab asked about" {
  tab = come_back(open_farm(Farm(usual)), 96h, step: "weather")
  var newest = usual
  newest.sky.set_forecast(:hot, Date { year: 2027, month: 3, day: 3 })
  tab.store(:local, "answers", json.encode(Farm(newest)), is_heard: false)
  tab.click(css("[name=past][aria-label=Cool]"))
  expect says_not_saved(tab) and saved_farm(tab) == Farm(newest)
  expect tab.is_visible("Lately, since Wed, Mar 3")
}

test "a tab that's out of date can't answer for a field that's gone" {
  tab = open_farm(farm_of(usual, ["North"]))
  tab.visit("/?field=2&step=soil")
  tab.store(:local, "answers", json.encode(farm_of(usual, [])), is_heard: false)
  tab.click("Clay")
  expect saved_farm(tab) == farm_of(usual, []) and tab.has_text(css(".toasts"), "That wasn't saved")
}

test "a tab that hasn't heard of an order can't change the terms under it" {
  tab = open_placed(usual, others: ["North"])
  show_field(tab, "North")
  placed = tab.stored(:local, "answers")
  tab.store(:local, "answers", json.encode(farm_of(usual, ["North"])))
  tab.click("Canal")
  tab.store(:local, "answers", placed, is_heard: false)
  tab.type(each("Allotment left", "Canal travel time"), "7")
  expect tab.stored(:local, "answers") == placed
    and tab.has_text(css(".toasts"), "That wasn't saved")
  expect tab.value("Allotment left") == "60.00" and tab.value("Canal travel time") == "6"
}

test "of two tabs that place slips that don't both fit, the second says that its own wasn't kept" {
  (answers, day, why, start): (Answers, Text, Text, Text) = each(
    (usual, "Sun, Mar 7", "It would run into Example's order.", "Sat, Mar 6 at 3:00 PM"),
    (
      Answers { ..usual, allotment: 41 },
      "Wed, Mar 10",
      "It needs more water than is free.",
      "Sun, Mar 7 at 6:00 AM",
    ),
  )

  tab = open_farm(farm_of(answers, ["North"]))
  tab.type("Start day", day)
  north = open_tab("/?field=2")
  before = tab.stored(:local, "answers")
  tab.click("I've placed this order")
  after = tab.stored(:local, "answers")
  held = saved_farm(tab).held()
  tab.close()

  // North's tab has yet to hear of that when its button is pressed.
  north.store(:local, "answers", before)
  north.store(:local, "answers", after, is_heard: false)
  expect request(north) == "Sun, Mar 7 at 6:00 AM, 10 cfs, 25 hours"
  north.click("I've placed this order")
  expect saved_farm(north).placed_orders.keys() == [1] and saved_farm(north).held() == held
  expect north.has_text(
    css(".toasts"),
    "The order for Sun, Mar 7 at 6:00 AM, 10 cfs for 25 hours wasn't kept. {why}",
  )
  expect on_slip(north, "Start") == start and north.is_visible("I've placed this order")
}

test "a tab that was asked to drop one order doesn't drop the next" {
  tab = open_placed(usual)
  other = open_tab("/")
  other.click("Drop this order")
  click_all(tab, ["Drop this order", "Drop it", "15 cfs", "I've placed this order"])

  if other.is_visible("Drop it") { other.click("Drop it") }
  wait(1s)
  expect tab.is_visible("Drop this order") and on_slip(tab, "Flow") == "15 cfs"
}

test "a move with no start chosen doesn't undo another tab's" {
  tab = open_placed(usual)
  unheard_by(tab, other => move_to(other, "Tue, Mar 9", "6:00 AM"))
  tab.click("Move the order")
  expect on_slip(tab, "Start") == "Tue, Mar 9 at 6:00 AM"
}

test "a tab that hasn't heard of a move moves the order to the day and hour that its lists show" {
  tab = open_placed(usual)
  unheard_by(tab, other => move_to(other, "Tue, Mar 9", "6:00 AM"))
  tab.type("Start hour", "8:00 AM")
  tab.click("Move the order")
  expect request(tab) == "Sun, Mar 7 at 8:00 AM, 10 cfs, 25 hours"
  expect on_slip(tab, "Moved from") == "Sun, Mar 7 at 6:00 AM"
}

test "a tab that hasn't heard that the order is dropped says that it wasn't moved" {
  tab = open_placed(usual)
  unheard_by(tab, other => click_all(other, ["Drop this order", "Drop it"]))
  move_to(tab, "Tue, Mar 9", "8:00 AM")
  expect tab.has_text(css(".toasts"), "The order wasn't moved to Tue, Mar 9 at 8:00 AM.")
  expect saved_farm(tab).placed_orders.is_empty() and tab.is_visible("I've placed this order")
}

test "a move onto another field's run is refused, even if the tab hasn't heard of that run" {
  tab = open_placed(usual, others: ["North"])

  // North's run is from Saturday at three until Example's starts.
  unheard_by(tab, other => {
    show_field(other, "North")
    other.click("I've placed this order")
  })

  saved = tab.stored(:local, "answers")
  move_to(tab, "Fri, Mar 5", "3:00 PM")
  expect tab.texts(role(:alert))
    == ["The order wasn't moved to Fri, Mar 5 at 3:00 PM. It would run into North's order."]
  expect tab.stored(:local, "answers") == saved and on_slip(tab, "Start") == "Sun, Mar 7 at 6:00 AM"
  move_to(tab, "Fri, Mar 5", "2:00 PM")
  expect tab.count(role(:alert)) == 0 and on_slip(tab, "Start") == "Fri, Mar 5 at 2:00 PM"
}

test "the lists follow another tab's move, and what's chosen for one order doesn't move the next" {
  tab = open_placed(usual)
  move_to(open_tab("/"), "Fri, Mar 12", "7:00 AM")
  wait(1s)
  expect (tab.value("Start day"), tab.value("Start hour")) == ("11", "7")
  unheard_by(tab, other => {
    click_all(other, ["Drop this order", "Drop it", "15 cfs", "I've placed this order"])
  })

  move_to(tab, "Tue, Mar 9", "8:00 AM")
  expect tab.has_text(css(".toasts"), "The order wasn't moved to Tue, Mar 9 at 8:00 AM.")
  expect request(tab) == "Sun, Mar 7 at 6:00 AM, 15 cfs, 17 hours" and tab.value("Start day") == "6"
}

test "a tab that hasn't heard of a move doesn't record the run at its old times" {
  tab = come_back(open_placed(usual), 200h)
  unheard_by(tab, other => move_to(other, "Fri, Mar 12", "6:00 AM"))
  tab.click("Yes, the water ran")
  expect tab.has_text(
    css(".toasts"),
    "That wasn't recorded, since another tab has moved the order.",
  )
  expect tab.is_visible("Water is due Fri, Mar 12 at 12:00 PM")
    and saved_farm(tab).shared.allotment == 60
}

test "two tabs that are open on a delivery take it off the allotment once" {
  var tab = open_placed(usual)
  tab = come_back(tab, 200h)
  other = open_tab("/")
  expect other.is_visible("Yes, the water ran")

  // The other tab's question is still open when the delivery is recorded.
  other.click("Drop this order")
  tab.click("Yes, the water ran")
  other.click("Drop it")
  click_all(other, ["Soaked", "Next", "No rain", "Canal"])
  expect other.value("Allotment left") == "39.33"
}

test "two tabs that both give the hours take them off once" {
  tab = come_back(open_placed(usual), 200h)
  other = open_tab("/")
  saved = tab.stored(:local, "answers")
  record_hours(tab, "10")

  // The other tab has yet to hear of that when its button is pressed.
  recorded = tab.stored(:local, "answers")
  tab.close()
  other.store(:local, "answers", saved)
  other.store(:local, "answers", recorded, is_heard: false)
  record_hours(other, "20")
  expect allotment_left(other) == "51.73"
}
