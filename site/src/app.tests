import test_tabs { css, open_tab, role, wait }
import ./helpers { click_all, on_slip, open_placed, open_with, parched, unreadable }
import ./rules/interview { Step }

with test_tabs

test "a question has to be answered before the next one, and says what's missing" {
  tab = open_tab("/?step=order")
  expect tab.is_disabled("Crop")
  tab.click("Next")
  expect tab.texts(role(:alert)) == ["Choose a soil."]
  tab.click("Loam")
  expect tab.count(role(:alert)) == 0
  expect tab.texts(css("h2")) == ["What's the soil like?"]
  tab.click("Next")
  expect tab.is_focused(css("h2", text: "What's growing?"))
  tab.click("Corn")
  tab.click("Next")
  expect tab.texts(role(:alert)) == ["Choose how far along it is."]
}

test "answers survive a reload and the browser's Back" {
  tab = open_tab("/")
  click_all(tab, ["Clay", "Next", "Cotton", "Squaring"])
  tab.reload()
  expect tab.is_checked("Cotton") and tab.is_checked("Squaring")
  tab.back()
  expect tab.is_checked("Clay")
}

test "the example is offered only while there are no answers to lose" {
  tab = open_tab("/")
  tab.click("See an example")
  expect on_slip(tab, "Flow") == "10 cfs" and not tab.is_visible("See an example")
  click_all(tab, ["Start over", "Cancel"])
  expect on_slip(tab, "Flow") == "10 cfs"
  click_all(tab, ["Start over", "Erase"])
  expect tab.is_visible("See an example") and not tab.is_checked("Loam")
}

test "every step fits a phone" {
  tab = open_with(parched)
  tab.resize(360, 740)
  for step in Step.all {
    tab.click(role(:button, step.label))
    expect not tab.overflows_horizontally(css("html"))
  }
}

test "clicking and typing at random breaks nothing" {
  set_time_limit(120s)
  tab = open_with(parched, step: each("order", "rain", "canal"))
  expect tab.run_random_steps(80) succeeds
}

test "on a phone, the next question starts at its top" {
  tab = open_with(parched, step: "crop")
  tab.resize(360, 600)
  tab.click("Next")
  wait(1s)
  expect 0.0 <= tab.bounding_box(css("h2")).y <= 300.0
}

test "answers that can't be read are said to be, until an answer is given" {
  tab = open_tab("/")
  expect not tab.is_visible(unreadable)
  tab.store(:local, "answers", `{oops`)
  tab.reload()
  expect tab.is_visible("What's the soil like?") and tab.is_visible(unreadable)
  tab.reload()
  expect tab.is_visible(unreadable)
  tab.click("Loam")
  expect not tab.is_visible(unreadable)
}

test "a damaged farm doesn't pass for blank answers" {
  tab = open_placed(parched)
  saved = tab.stored(:local, "answers") else ""
  tab.store(:local, "answers", saved.replace(each("loam", `"fields"`, "60.00"), "1"))
  tab.reload()
  expect tab.is_visible(unreadable)
}
