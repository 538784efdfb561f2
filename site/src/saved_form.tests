// What's saved keeps its form. The texts here were written by an earlier build, so don't edit them
// to fit the code.
import json
import test_tabs { css, open_tab }
import ./helpers { click_all, come_back, february, fullness, on_slip, request, show_field }
import ./rules/answers { Answers, EnteredDate }
import ./rules/farm { Farm }
import ./rules/shown_slips { ShownSlips }

// Example and North were cool lately, and hot in the forecast. On March 5 the forecast became mild,
// and Example was dented, placed and moved to March 29. North then entered rain for March 6.
const farm_text = `{"fields":[[1,{"soil":"loam","crop":"corn","stage":"late","stage_chosen_on":"2027-03-05","earlier_stages":[{"until":"2027-03-05","stage":"peak"}],"soak":"soaked","watered_on":"2027-02-22","has_checked_rain":true,"name":"Example","acres":40.00,"method":"furrows","wishes":{},"used_elsewhere":0.00}],[2,{"soil":"loam","crop":"corn","stage":"peak","stage_chosen_on":"2027-03-01","earlier_stages":[],"soak":"soaked","watered_on":"2027-02-22","has_checked_rain":true,"name":"North","acres":40.00,"method":"furrows","wishes":{},"used_elsewhere":0.00}]],"shared":{"rain":[{"id":1,"date":"2027-02-26","inches":0.60},{"id":2,"inches":2.00,"refused_date":"2027-03-06"}],"is_rain_gauged":true,"rain_checked_on":"2027-03-01","past_weather":"hot","coming_weather":"mild","weather_given_on":"2027-03-05","earlier_weather":[{"until":"2027-03-01","weather":"cool"}],"terms":{"flows":[5.00,10.00,15.00],"travel":6,"notice":48,"longest_run":48,"first_start":6,"last_start":18},"allotment":60.00},"bookings":[[1,{"placed":{"day":"2027-03-05","order":{"district":{"flows":[5.00,10.00,15.00],"allotment":60.00,"notice":48,"travel":6,"longest_run":48,"first_start":6,"last_start":18},"start":342,"flow":10.00,"hours":25},"dry_days":0,"stays_short":false,"spoken_for":0.00},"run":{"from":501750,"until":501775},"given":{"soil":"loam","crop":"corn","stage":"late","stage_chosen_on":"2027-03-05","earlier_stages":[{"until":"2027-03-05","stage":"peak"}],"soak":"soaked","watered_on":"2027-02-22","rain":[{"id":1,"date":"2027-02-26","inches":0.60}],"is_rain_gauged":true,"rain_checked_on":"2027-03-01","past_weather":"hot","coming_weather":"mild","weather_given_on":"2027-03-05","earlier_weather":[{"until":"2027-03-01","weather":"cool"}],"name":"Example","acres":40.00,"method":"furrows","flows":[5.00,10.00,15.00],"allotment":60.00,"travel":6,"notice":48,"longest_run":48,"first_start":6,"last_start":18,"wishes":{}},"free_after":39.33,"moved_to":582}]],"last_number":2}`
const slips_text = `{"shown":[{"placed":{"day":"2027-03-01","order":{"district":{"flows":[5.00,10.00,15.00],"allotment":60.00,"notice":48,"travel":6,"longest_run":48,"first_start":6,"last_start":18},"start":150,"flow":10.00,"hours":25},"dry_days":0,"stays_short":false,"spoken_for":0.00},"last_shown":"2027-03-01T09:00:00.000252Z","field":1},{"placed":{"day":"2027-03-05","order":{"district":{"flows":[5.00,10.00,15.00],"allotment":60.00,"notice":48,"travel":6,"longest_run":48,"first_start":6,"last_start":18},"start":342,"flow":10.00,"hours":25},"dry_days":0,"stays_short":false,"spoken_for":0.00},"last_shown":"2027-03-05T09:00:00.000252Z","field":1},{"placed":{"day":"2027-03-05","order":{"district":{"flows":[5.00,10.00,15.00],"allotment":39.33,"notice":48,"travel":6,"longest_run":48,"first_start":6,"last_start":18},"start":150,"flow":15.00,"hours":16},"dry_days":0,"stays_short":false,"spoken_for":20.67},"last_shown":"2027-03-05T09:00:00.000252Z","field":2}]}`

test "a farm that was saved opens with its moved order, its history and its refused rain"
    with test_tabs {
  tab = come_back(open_tab("/"), 120h)
  tab.store(:local, "answers", farm_text)
  tab.reload()
  expect request(tab) == "Mon, Mar 29 at 6:00 AM, 10 cfs, 25 hours"
  expect on_slip(tab, "Moved from") == "Fri, Mar 19 at 6:00 AM" and on_slip(tab, "Dry days") == "9"

  show_field(tab, "North")
  expect tab.texts(css("h2")) == ["Has it rained since?"]
  expect tab.has_text(css(".rain small"), "Sat, Mar 6 hadn't come when you entered it")
  click_all(tab, ["Remove rain 2", "Order"])
  expect fullness(tab) == 70 and request(tab) == "Thu, Mar 11 at 6:00 AM, 15 cfs, 16 hours"
  expect on_slip(tab, "Allotment after") == "19.49 acre-feet"
}

test "a farm and its slips are saved again with the same names and values" {
  expect json.normalize(json.encode(json.decode<Farm>(farm_text))) == json.normalize(farm_text)
  expect json.normalize(json.encode(json.decode<ShownSlips>(slips_text)))
    == json.normalize(slips_text)
}

// Every answer is given, and no two dates are alike. A placed order saves them in the first form.
const every_answer = `{"soil":"clay","crop":"cotton","stage":"late","stage_chosen_on":"2027-02-01","earlier_stages":[{"until":"2027-02-02","stage":"peak"}],"soak":"light","watered_on":"2027-02-03","refused_watering":"2027-02-04","forgotten_on":"2027-02-05","doubtful_run_on":"2027-02-06","rain":[{"id":7,"date":"2027-02-07","inches":0.50,"refused_date":"2027-02-08"}],"is_rain_gauged":true,"rain_checked_on":"2027-02-09","past_weather":"cool","coming_weather":"hot","weather_given_on":"2027-02-10","earlier_weather":[{"until":"2027-02-11","weather":"mild"}],"squeeze":{"date":"2027-02-12","soil":"clay","feel":"wet","is_watering_newer":false},"replaced_squeeze":{"date":"2027-02-13","soil":"loam","feel":"dry","is_watering_newer":false},"squeeze_skipped_on":"2027-02-14","name":"West","acres":2.00,"method":"basins","flows":[3.00],"allotment":4.00,"travel":5,"notice":null,"longest_run":6,"first_start":7,"last_start":8,"wishes":{"flow":3.00,"start":{"date":"2027-02-15","hour":7}}}`
const every_answer_in_a_farm = `{"fields":[[1,{"soil":"clay","crop":"cotton","stage":"late","stage_chosen_on":"2027-02-01","earlier_stages":[{"until":"2027-02-02","stage":"peak"}],"soak":"light","watered_on":"2027-02-03","refused_watering":"2027-02-04","forgotten_on":"2027-02-05","doubtful_run_on":"2027-02-06","has_checked_rain":true,"squeeze":{"date":"2027-02-12","soil":"clay","feel":"wet","is_watering_newer":false},"replaced_squeeze":{"date":"2027-02-13","soil":"loam","feel":"dry","is_watering_newer":false},"squeeze_skipped_on":"2027-02-14","name":"West","acres":2.00,"method":"basins","wishes":{"flow":3.00,"start":{"date":"2027-02-15","hour":7}},"used_elsewhere":0.00}]],"shared":{"rain":[{"id":7,"date":"2027-02-07","inches":0.50,"refused_date":"2027-02-08"}],"is_rain_gauged":true,"rain_checked_on":"2027-02-09","past_weather":"cool","coming_weather":"hot","weather_given_on":"2027-02-10","earlier_weather":[{"until":"2027-02-11","weather":"mild"}],"terms":{"flows":[3.00],"travel":5,"notice":null,"longest_run":6,"first_start":7,"last_start":8},"allotment":4.00},"bookings":[],"last_number":1}`

test "every answer keeps its saved name, and each refused date stays apart from its twin" {
  (given, farm) =
    (json.decode_strict<Answers>(every_answer), json.decode_strict<Farm>(every_answer_in_a_farm))
  expect farm == Farm(given)
  expect given.own.watered_on.value == EnteredDate { counted: february(3), refused: february(4) }
  expect given.sky.rain[0].date == EnteredDate { counted: february(7), refused: february(8) }
  expect json.normalize(json.encode(given)) == json.normalize(every_answer)
  expect json.normalize(json.encode(farm)) == json.normalize(every_answer_in_a_farm)
}
