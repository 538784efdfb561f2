// What older pages saved still opens.
import json
import test_tabs { BrowserTab, css, open_tab, wait }
import ../../helpers {
  click_all, come_back, february, fullness, move_to, night_starts, on_slip, open_saved, open_with,
  paper, request, saved_farm, today, unreadable, usual,
}
import ../answers { Answers }
import ../canal { AcreFeet, Flow, Hour, RunHours }
import ../clocks { Clocks }
import ../farm { Delivery, Farm }
import ../samples { amended, rain_on, slip_of }
import ../shown_slips { ShownSlips }
import ../slip { Slip }
import ./opening { read_one_field_page }

// As the one-field page would have saved them.
fn one_field(given: Answers, slip: Slip? = none) -> Text {
  text = json.encode(given)
  json.merged(text, json.fill(`{"placed": ?}`, slip else return text))
}

test "any answers that the one-field page saved are read strictly, and saved as a farm" (
  given: Answers,
  slip: Slip?,
) {
  text = one_field(given, slip: slip)
  expect json.try_decode<Farm>(text) is none and read_one_field_page(text) == (given, slip)
  expect json.try_decode<Farm>(json.encode(Farm(given)))?.answers(1) == given
}

test "a delivery doesn't bring back an allotment that was lowered under it" {
  (lowered, left): (AcreFeet, AcreFeet) = each((30, 9.33), (5, 0))
  given = Answers { ..samples.usual, allotment: lowered }
  var farm = Farm.from_one_field_page(given, slip_of(25), Clocks {})
  farm.record_delivery(
    1,
    Delivery { slip: slip_of(25), hours: 25, ended_on: samples.today },
    samples.today,
  )
  expect farm.shared.allotment == left
}

test "a slip that the one-field page saved is the first field's" {
  slip = json.encode(slip_of(1)).replace(`,"spoken_for":0.00`, "")
  slips =
    json.decode<ShownSlips>("\{\"shown\":[\{\"placed\":{slip},\"last_shown\":\"{Clock.now()}\"}]}")
  expect not slip.contains("spoken_for")
  expect slips.on_offer(1, Clock.now(), samples.today, 55, _ => true) == [slip_of(1)]
}

// What that page saved for a placed order, before it could record a part of a run.
const one_field_text = `{"soil":"loam","crop":"corn","stage":"peak","soak":"soaked","watered_on":"2027-02-22","rain":[{"id":1,"date":"2027-02-26","inches":0.60}],"is_rain_gauged":true,"rain_checked_on":"2027-03-01","past_weather":"warm","coming_weather":"warm","squeeze":{"date":"2027-03-01","soil":"loam","feel":"damp","is_watering_newer":false},"name":"Example","acres":40.00,"method":"furrows","flows":[5.00,10.00,15.00],"allotment":60.00,"travel":6,"notice":48,"longest_run":48,"first_start":6,"last_start":18,"wishes":{},"placed":{"day":"2027-03-01","order":{"district":{"flows":[5.00,10.00,15.00],"allotment":60.00,"notice":48,"travel":6,"longest_run":48,"first_start":6,"last_start":18},"start":57,"flow":15.00,"hours":24},"dry_days":2,"stays_short":false}}`

test "an order that an earlier page saved still opens, with its forecast and no notice"
    with test_tabs {
  tab = open_saved(one_field_text)
  expect tab.is_visible("Water is due Wed, Mar 3 at 3:00 PM") and tab.is_visible(css(".chart"))
  expect not tab.is_visible(unreadable)
}

test "however the answers are damaged, the notice stays until they're replaced, and no longer"
    with test_tabs {
  tab = open_saved(
    each(
      "",
      "[]",
      one_field_text[..300],
      one_field_text.replace("loam", "peat"),
      one_field_text.replace(`"acres":40`, `"acres":-40`),
      one_field_text.replace(`"hours":24`, `"hours":49`),
      one_field_text.replace(`"stays_short"`, `"stays"`),
    )
  )

  tab.click("Next")
  wait(2m)
  tab.reload()
  expect tab.is_visible(unreadable)
  tab.click(each("Clay", "See an example"))
  expect not tab.is_visible(unreadable)
  click_all(tab, ["Start over", "Erase"])
  tab.reload()
  expect not tab.is_visible(unreadable)
}

// Opens an order that the one-field page placed today, two weeks before the clocks go forward.
fn open_order_in_california(
  given: Answers,
  start: Hour,
  flow: Flow,
  hours: RunHours,
) -> BrowserTab {
  order = given.district()?.order(start, flow, hours) else panic("no order")
  slip = Slip { day: today, order, dry_days: 0 }
  open_saved(one_field(given, slip: slip), zone: "America/Los_Angeles")
}

test "an order that an older page placed at a skipped hour still opens, as it was given"
    with test_tabs {
  tab = open_order_in_california(night_starts, 13 * 24 + 2, 15, 16)
  expect on_slip(tab, "Start") == "Sun, Mar 14 at 3:00 AM" and tab.is_visible(css(".chart"))
}

test "an order that the one-field page placed at a skipped hour can be moved back to it"
    with test_tabs {
  tab = open_order_in_california(night_starts, 13 * 24 + 2, 15, 16)
  first = paper(tab)
  move_to(tab, "Mon, Mar 15", "2:00 AM")
  expect on_slip(tab, "Moved from") == "Sun, Mar 14 at 3:00 AM"
  move_to(tab, "Sun, Mar 14", "2:00 AM")
  expect paper(tab) == first
}

test "the ditch is taken for true hours, even by an order that the one-field page saved"
    with test_tabs {
  // Twenty-five hours from six on March 13 end at eight, since the 14th has 23 hours.
  cool = amended(usual, it => it.sky.coming_weather = :cool)
  tab = open_order_in_california(cool, 12 * 24 + 6, 10, 25)
  tab.click("Add a field")
  var farm = saved_farm(tab)
  farm.answer(2, cool)
  tab.store(:local, "answers", json.encode(farm))
  tab.type("Start day", "Sat, Mar 13")
  expect on_slip(tab, "Start") == "Sun, Mar 14 at 8:00 AM"
}

// The example's order, as the page saved it before orders could be moved.
const text_before_moves = `{"fields":[[1,{"soil":"loam","crop":"corn","stage":"peak","soak":"soaked","watered_on":"2027-02-22","has_checked_rain":true,"name":"Example","acres":40.00,"method":"furrows","wishes":{},"used_elsewhere":0.00}]],"shared":{"rain":[{"id":1,"date":"2027-02-26","inches":0.60}],"is_rain_gauged":true,"rain_checked_on":"2027-03-01","past_weather":"warm","coming_weather":"warm","terms":{"flows":[5.00,10.00,15.00],"travel":6,"notice":48,"longest_run":48,"first_start":6,"last_start":18},"allotment":60.00},"bookings":[[1,{"placed":{"day":"2027-03-01","order":{"district":{"flows":[5.00,10.00,15.00],"allotment":60.00,"notice":48,"travel":6,"longest_run":48,"first_start":6,"last_start":18},"start":150,"flow":10.00,"hours":25},"dry_days":0,"stays_short":false,"spoken_for":0.00},"run":{"from":501222,"until":501247},"given":{"soil":"loam","crop":"corn","stage":"peak","soak":"soaked","watered_on":"2027-02-22","rain":[{"id":1,"date":"2027-02-26","inches":0.60}],"is_rain_gauged":true,"rain_checked_on":"2027-03-01","past_weather":"warm","coming_weather":"warm","name":"Example","acres":40.00,"method":"furrows","flows":[5.00,10.00,15.00],"allotment":60.00,"travel":6,"notice":48,"longest_run":48,"first_start":6,"last_start":18,"wishes":{}},"free_after":39.33}]],"last_number":1}`

test "an order that an older page saved can be moved" with test_tabs {
  tab = open_saved(text_before_moves)
  move_to(tab, "Fri, Mar 12", "6:00 AM")
  expect on_slip(tab, "Moved from") == "Sun, Mar 7 at 6:00 AM" and on_slip(tab, "Dry days") == "4"
}

// From before the stage and the weather were dated.
const undated = amended(usual, it => {
  it.own.stage_chosen_on = none
  it.sky.weather_given_on = none
})

const undated_weather = amended(usual, it => {
  it.sky.past_weather = :cool
  it.sky.coming_weather = :hot
  it.sky.weather_given_on = none
})

// Both the one-field page and a later one saved such answers.
fn either_form(given: Answers) -> Text { each(one_field(given), json.encode(Farm(given))) }

test "an older page's stage was chosen on the day that the rain was last checked" with test_tabs {
  (away, full) = each((0h, 97), (72h, 73))
  tab = come_back(open_tab("/"), away)
  tab.store(
    :local,
    "answers",
    either_form(amended(undated, it => it.own.crop = :alfalfa)),
    is_heard: false,
  )
  tab.visit("/?step=rain")
  click_all(tab, ["Next", "Crop", "Just cut"])
  expect fullness(tab) == full
}

test "an older page's weather was given on the day that the rain was last checked" with test_tabs {
  var tab = come_back(open_tab("/"), 96h)
  tab.store(:local, "answers", either_form(undated_weather), is_heard: false)
  tab.visit("/")
  expect fullness(tab) == 73
  click_all(tab, ["Update rain and weather", "Next"])
  tab.reload()
  expect tab.is_visible("Lately, since Mon, Mar 1") and fullness(tab) == 73
}

test "an order that an older page placed keeps its slip and chart" with test_tabs {
  // This slip was written on March 1, when the rain had last been checked on February 27.
  job = undated_weather.job(today, 57) else panic("no job")
  slip = Slip(job, job.plans(job.start(8, none))[0], today)
  var tab = open_saved(
    one_field(amended(undated_weather, it => it.sky.rain_checked_on = february(27)), slip: slip)
  )
  tab = come_back(tab, 96h)
  expect request(tab) == "Mon, Mar 8 at 6:00 AM, 15 cfs, 16 hours"
  expect tab.is_visible(css(".chart"))
  (_, plan) = saved_farm(tab).placed_orders[1].forecast(Clocks {}) else panic("no forecast")
  expect plan.days[0].morning == 7200 - 7 * 144 + 600 - 24 and plan.days[0].used == 384
}

test "a date that an older page saved before its day had come is refused for good" with test_tabs {
  tomorrow = today.plus_days(1)
  (answers, question) = each(
    (
      amended(undated, it => it.own.watered_on.value.counted = tomorrow),
      "When did you last water?",
    ),
    (amended(undated, it => it.sky.rain = [rain_on(tomorrow, 2)]), "Has it rained since?"),
  )

  tab = open_with(Answers {})
  tab.store(:local, "answers", either_form(answers))
  if each(false, true) { tab.reload() }
  expect come_back(tab, 24h).texts(css("h2")) == [question]
}
