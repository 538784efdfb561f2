import test_tabs { css, role, wait }
import ../helpers { come_back, fullness, on_slip, open_with, parched, today, usual }
import ../rules/samples { amended }

with test_tabs

test "a watering needs a day, unless it's forgotten" {
  tab = open_with(amended(usual, it => it.own.watered_on.value.counted = none))
  tab.click("Next")
  expect tab.texts(role(:alert)) == ["Enter the day that the watering ended."]
  tab.type("The watering ended on", "2027-03-02")
  tab.press("tab")
  expect tab.texts(role(:alert)) == ["That day hasn't come yet."]
  tab.click("I don't know")
  tab.click("Next")
  expect tab.texts(css("h2")) == ["Has it rained since?"]
}

test "a rain that's left half filled holds up the order until it's finished or removed" {
  tab = open_with(usual, step: "rain")
  tab.click("Add a rain")
  tab.click("Next")
  expect tab.texts(role(:alert)) == ["Give each rain a day and an amount, or remove it."]
  expect tab.is_disabled("Order")
  tab.type("Inches of rain 2", ".25")
  tab.click("Remove rain 1")
  expect tab.value("Day of rain 1") == "2027-02-28" and tab.is_enabled("Order")
  tab.reload()
  expect tab.value("Inches of rain 1") == "0.25"
}

test "rain from before the watering is marked as not counted" {
  tab = open_with(usual, step: "rain")
  expect tab.count(css(".rain small")) == 0
  tab.type("Day of rain 1", "2027-02-21")
  tab.press("tab")
  expect tab.has_text(css(".rain small"), "This isn't added")
}

test "a date can be corrected a key at a time" {
  tab = open_with(usual, step: "watering")
  tab.focus("The watering ended on")
  for key in ["0", "2", "0", "9", "tab"] { tab.press(key) }
  tab.click("Next")
  tab.click("Watering")
  expect tab.value("The watering ended on") == "2027-02-09"
}

test "a date that's left half erased doesn't fall back to the old one" {
  (step, field) = each(("watering", "The watering ended on"), ("rain", "Day of rain 1"))
  tab = open_with(usual, step: step)
  tab.focus(field)
  tab.press("backspace")
  tab.click("Soil")
  expect tab.is_disabled("Order")
}

test "rain that was refused doesn't count once its day has come, until it's entered again" {
  var tab = open_with(usual, step: "rain")
  tab.click("Add a rain")
  tab.type("Day of rain 2", "2027-03-02")
  tab.type("Inches of rain 2", "2")
  tab.click("Next")
  expect tab.address() == "/?step=rain"

  tab = come_back(tab, 24h)
  expect tab.texts(css("h2")) == ["Has it rained since?"] and tab.is_disabled("Order")
  (did_fall, deadline) = each((false, "Fri, Mar 5"), (true, "Thu, Mar 11"))
  if did_fall { tab.type("Day of rain 2", "2027-03-02") } else { tab.click("Remove rain 2") }
  tab.click("Order")
  expect on_slip(tab, "Order by") == "{deadline} at 6:00 AM"
}

test "a watering that was refused doesn't overrule a squeeze once its day has come" {
  var tab = open_with(parched, step: "watering")
  tab.type("The watering ended on", "2027-03-02")
  tab = come_back(tab, 24h)
  expect tab.texts(css("h2")) == ["When did you last water?"] and tab.is_disabled("Order")
  tab.type("The watering ended on", "2027-02-22")
  tab.click("Order")
  expect fullness(tab) == 34 and on_slip(tab, "Dry days") == "2"
}

test "a date counts just if it had come when it was typed, whatever is done on a later day" {
  (step, field) = each(("watering", "The watering ended on"), ("rain", "Day of rain 1"))
  (days_ahead, is_left_open) = (each(-1, 0, 1, 2), each(false, true))

  // It's a minute before midnight.
  var tab = come_back(open_with(usual), 15h - 1m, step: step)
  tab.type(field, "{today.plus_days(days_ahead) else today}")
  if is_left_open { wait(2m) } else { tab = come_back(tab, 48h, step: step) }

  // The step's other answer is changed, and Next is pressed.
  if step == "rain" { tab.type("Inches of rain 1", "2") } else { tab.click("Mostly") }
  tab.click("Next")
  expect (tab.address() != "/?step={step}") == (days_ahead <= 0)
  tab = come_back(tab, 48h)
  expect tab.is_enabled("Weather") == (days_ahead <= 0)
}

test "a refused date stays in its field until its day comes, and the page says why it's no answer" {
  (step, field) = each(("watering", "The watering ended on"), ("rain", "Day of rain 1"))
  tab = come_back(open_with(usual), 15h - 1m, step: step)
  tab.type(field, "2027-03-02")
  if each(false, true) { tab.reload() }
  expect tab.value(field) == "2027-03-02"
  expect tab.texts(css("small.danger")) == ["Tue, Mar 2 hasn't come yet, so it doesn't count."]
  wait(2m)
  expect tab.value(field) == ""
  expect tab.texts(css("small.danger"))
    == ["Tue, Mar 2 hadn't come when you entered it, so it doesn't count until you enter it again."]
  tab.type(field, "2027-03-02")
  expect tab.count(css("small.danger")) == 0 and tab.is_enabled("Order")
}
