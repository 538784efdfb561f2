import test_tabs { BrowserTab, css, open_tab, role, wait }
import ../helpers {
  click_all, on_slip, open_placed, open_with, request, saved_farm, show_field, usual,
}
import ../rules/canal { AcreFeet }
import ../rules/samples { amended }

with test_tabs

type Exit = row_of_steps | browser_back | address

// Tries to get back to the order, from the step that was opened from it.
fn head_for_order(tab: BrowserTab, exit: Exit) {
  match exit {
    :row_of_steps => if tab.is_enabled("Order") { tab.click("Order") }
    :browser_back => tab.back()
    :address => tab.visit("/?step=order")
  }
}

test "a field of no size isn't taken" {
  tab = open_with(amended(usual, it => it.own.acres = none), step: "field")
  tab.type("Size", each("0", "-4", "forty"))
  tab.click("Next")
  expect tab.address() == "/?step=field"
  tab.type("Size", "12.5")
  tab.press("enter")
  expect tab.address() == "/?step=canal"
}

test "the district's hours have to be in order" {
  tab = open_with(usual, step: "canal")
  tab.type("Latest start", "5")
  tab.click("Write my order")
  expect tab.texts(role(:alert)) == ["The latest start is before the earliest."]
}

test "a number is kept when its step is left without pressing Next" {
  tab = open_with(usual, step: "canal")
  tab.type("Allotment left", "12.5")
  tab.click("Soil")
  tab.click("Canal")
  expect tab.value("Allotment left") == "12.50"
}

test "a mistyped allotment doesn't fall back to the old one and write an order" {
  tab = open_with(usual, step: "canal")
  tab.type("Allotment left", "1o")
  tab.click("Write my order")
  expect tab.address() == "/?step=canal"
}

test "no way out of its step gets an order past a mistyped allotment" {
  tab = open_with(usual)
  tab.click("Canal")
  tab.type("Allotment left", each("5.555", "5 af"))
  head_for_order(tab, each(Exit.all))
  expect tab.count(css(".slip")) == 0 and tab.is_visible("Allotment left")
}

test "no other mistyped number falls back to the old one either" {
  (step, field, text) = each(
    ("canal", "Canal travel time", "36.5"),
    ("canal", "Notice required", "3 days"),
    ("canal", "Longest run", "0"),
    ("field", "Size", "4o"),
    ("rain", "Inches of rain 1", "0.125"),
  )

  tab = open_with(usual, step: step)
  tab.type(field, text)
  tab.click("Soil")
  expect tab.is_disabled("Order")
}

test "an order is held to the allotment that was just typed, however its step is left" {
  tab = open_with(usual)
  tab.click("Canal")
  tab.type("Allotment left", "5")
  head_for_order(tab, each(Exit.all))
  expect on_slip(tab, "Water used") == "4.96 acre-feet"
}

test "a number isn't changed as it's typed, and isn't cut to the part that could be read" {
  tab = open_with(usual, step: "canal")
  tab.type("Allotment left", "")
  for key in ["5", ".", "5"] { tab.press(key) }
  expect tab.value("Allotment left") == "5.5" and tab.is_enabled("Order")
  for key in ["5", "5", "tab"] { tab.press(key) }
  expect tab.value("Allotment left") == "5.555" and tab.is_disabled("Order")
}

test "two tabs that both change the terms keep each other's numbers" {
  tab = open_with(usual, step: "canal")
  other = open_tab("/?step=canal")
  other.type("Allotment left", "5")
  wait(1s)
  expect tab.value("Allotment left") == "5.00"
  tab.type("Canal travel time", "7")
  tab.click("Order")
  wait(1s)
  expect on_slip(tab, "Water used") == "4.96 acre-feet" and other.value("Canal travel time") == "7"
}

fn set_allotment(tab: BrowserTab, text: Str) {
  tab.click("Canal")
  tab.type("Allotment left", text)
  tab.click("Write my order")
}

test "while an order is placed, only the allotment can change, and it has to cover that order" {
  tab = open_placed(usual, others: ["North"])
  show_field(tab, "North")
  tab.click("Canal")
  terms = [
    "Flows on offer", "Canal travel time", "Notice required", "Longest run", "Earliest start",
    "Latest start",
  ]
  expect terms.all(term => tab.is_disabled(term))
  expect tab.value("Flows on offer") == "5 cfs, 10 cfs, 15 cfs"

  set_allotment(tab, "30")
  expect request(tab) == "Sat, Mar 6 at 6:00 PM, 10 cfs, 11 hours"
  expect on_slip(tab, "Allotment after") == "0.23 acre-feet"
  set_allotment(tab, "21")
  expect tab.texts(css(".verdict h2")) == ["23 dry days in the next 30"]
  for text in ["20.66", "x", "", "100001"] {
    set_allotment(tab, text)
    expect tab.texts(role(:alert)) == [
      "That isn't saved, so the allotment stays at 21.00. Enter from 20.67 acre-feet, which is held for placed orders, to 100,000, with at most two decimals.",
    ]
  }

  tab.reload()
  expect tab.value("Allotment left") == "21.00"
  set_allotment(tab, "20.67")
  show_field(tab, "Example")
  expect on_slip(tab, "Allotment after") == "39.33 acre-feet" and tab.is_visible(css(".chart"))
  click_all(tab, ["Drop this order", "Drop it", "Canal"])
  expect terms.all(term => tab.is_enabled(term)) and tab.value("Allotment left") == "20.67"
}

test "a refused allotment isn't cut to the part that could be read" {
  tab = open_placed(usual, others: ["North"])
  show_field(tab, "North")
  tab.click("Canal")
  (keys, saved): (Text, AcreFeet) = each(
    ("3 0 0 x", 60),
    ("3 0 0 x backspace", 300),
    ("3 0 0 tab shift+tab end backspace backspace", 300),
  )

  tab.type("Allotment left", "")
  for key in keys.words() { tab.press(key) }
  expect saved_farm(tab).shared.allotment == saved
}

test "the allotment that was changed under the lock isn't undone once the order is dropped" {
  tab = open_placed(usual, others: ["North"])
  show_field(tab, "North")
  tab.click("Canal")
  tab.type("Allotment left", "30")
  tab.type("Allotment left", "x")
  click_all(open_tab("/"), ["Drop this order", "Drop it"])
  wait(1s)
  tab.type("Canal travel time", "7")
  tab.click("Write my order")
  expect saved_farm(tab).shared.allotment == 30 and tab.is_visible(css(".slip"))
}
