import test_tabs { BrowserTab, css, open_tab, role, wait }
import ./helpers { click_all, on_slip, open_placed, open_with, parched }
import ./rules/interview { Step }

with test_tabs

test "a question has to be answered before the next one, and says what's missing" {
  tab = open_tab("/?step=order")
  expect tab.is_disabled("Crop")
  tab.click("Next")
  expect tab.texts(role(:alert)) == ["Choose a soil."]
  tab.click("Loam")
  expect tab.count(role(:alert)) == 0
  expect tab.texts(css("h2")) == ["What's the soil like?"]
  tab.click("Next")
  expect tab.is_focused(css("h2", text: "What's growing?"))
  tab.click("Corn")
  tab.click("Next")
  expect tab.texts(role(:alert)) == ["Choose how far along it is."]
}

test "answers survive a reload and the browser's Back" {
  tab = open_tab("/")
  click_all(tab, ["Clay", "Next", "Cotton", "Squaring"])
  tab.reload()
  expect tab.is_checked("Cotton") and tab.is_checked("Squaring")
  tab.back()
  expect tab.is_checked("Clay")
}

test "the example is offered only while there are no answers to lose" {
  tab = open_tab("/")
  tab.click("See an example")
  expect on_slip(tab, "Flow") == "10 cfs" and not tab.is_visible("See an example")
  click_all(tab, ["Start over", "Cancel"])
  expect on_slip(tab, "Flow") == "10 cfs"
  click_all(tab, ["Start over", "Erase"])
  expect tab.is_visible("See an example") and not tab.is_checked("Loam")
}

test "every step fits a phone" {
  tab = open_with(parched)
  tab.resize(360, 740)
  for step in Step.all {
    tab.click(role(:button, step.label))
    expect not tab.overflows_horizontally(css("html"))
  }
}

test "clicking and typing at random breaks nothing" {
  set_time_limit(120s)
  tab = open_with(parched, step: each("order", "rain", "canal"))
  expect tab.run_random_steps(80) succeeds
}

test "on a phone, the next question starts at its top" {
  tab = open_with(parched, step: "crop")
  tab.resize(360, 600)
  tab.click("Next")
  wait(1s)
  expect 0.0 <= tab.bounding_box(css("h2")).y <= 300.0
}

const unreadable = "Your saved answers couldn't be read, so the interview starts over. Check your allotment, and any order that you've placed, with your district."

fn open_with_text(saved: Str) -> BrowserTab {
  tab = open_tab("/")
  expect not tab.is_visible(unreadable)
  tab.store(:local, "answers", saved)
  tab.reload()
  tab
}

test "answers that can't be read are said to be, until an answer is given" {
  tab = open_with_text(`{oops`)
  expect tab.is_visible("What's the soil like?") and tab.is_visible(unreadable)
  tab.reload()
  expect tab.is_visible(unreadable)
  tab.click("Loam")
  expect not tab.is_visible(unreadable)
}

// What the page saved for a placed order, before it could record a part of a run.
const earlier_answers = `{"soil":"loam","crop":"corn","stage":"peak","soak":"soaked","watered_on":"2027-02-22","rain":[{"id":1,"date":"2027-02-26","inches":0.60}],"is_rain_gauged":true,"rain_checked_on":"2027-03-01","past_weather":"warm","coming_weather":"warm","squeeze":{"date":"2027-03-01","soil":"loam","feel":"damp","is_watering_newer":false},"name":"Example","acres":40.00,"method":"furrows","flows":[5.00,10.00,15.00],"allotment":60.00,"travel":6,"notice":48,"longest_run":48,"first_start":6,"last_start":18,"wishes":{},"placed":{"day":"2027-03-01","order":{"district":{"flows":[5.00,10.00,15.00],"allotment":60.00,"notice":48,"travel":6,"longest_run":48,"first_start":6,"last_start":18},"start":57,"flow":15.00,"hours":24},"dry_days":2,"stays_short":false}}`

test "an order that an earlier page saved still opens, with its forecast and no notice" {
  tab = open_with_text(earlier_answers)
  expect tab.is_visible("Water is due Wed, Mar 3 at 3:00 PM") and tab.is_visible(css(".chart"))
  expect not tab.is_visible(unreadable)
}

test "however the answers are damaged, the notice stays until they're replaced, and no longer" {
  tab = open_with_text(
    each(
      "",
      "[]",
      earlier_answers[..300],
      earlier_answers.replace("loam", "peat"),
      earlier_answers.replace(`"acres":40`, `"acres":-40`),
      earlier_answers.replace(`"hours":24`, `"hours":49`),
    )
  )

  tab.click("Next")
  wait(2m)
  tab.reload()
  expect tab.is_visible(unreadable)
  tab.click(each("Clay", "See an example"))
  expect not tab.is_visible(unreadable)
  click_all(tab, ["Start over", "Erase"])
  tab.reload()
  expect not tab.is_visible(unreadable)
}

test "a damaged farm doesn't pass for blank answers" {
  tab = open_placed(parched)
  saved = tab.stored(:local, "answers") else ""
  tab.store(:local, "answers", saved.replace(each("loam", `"fields"`, "60.00"), "1"))
  tab.reload()
  expect tab.is_visible(unreadable)
}
