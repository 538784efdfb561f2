import test_tabs { css, role }
import ../helpers { open_with, usual }
import ../rules/answers { Answers }

with test_tabs

test "flows are sorted, kept once each, and refused if they aren't flows" {
  tab = open_with(Answers { ..usual, flows: [] })
  tab.click("Write my order")
  expect tab.texts(role(:alert)) == ["Add at least one flow."]
  tab.paste("Flows on offer", "10, 2.5 cfs, 10.0, 0")
  expect tab.texts(css(".chip")) == ["2.5 cfs ×", "10 cfs ×"]
  expect tab.texts(role(:alert)) == ["“0” was left out. A flow is a number from 0.01 to 500."]
}

test "a field of no size isn't taken" {
  tab = open_with(Answers { ..usual, acres: none }, step: "field")
  tab.type("Size", each("0", "-4", "forty"))
  tab.click("Next")
  expect tab.address() == "/?step=field"
  tab.type("Size", "12.5")
  tab.press("enter")
  expect tab.address() == "/?step=canal"
}

test "the district's hours have to be in order" {
  tab = open_with(usual, step: "canal")
  tab.type("Latest start", "5")
  tab.click("Write my order")
  expect tab.texts(role(:alert)) == ["The latest start is before the earliest."]
}

test "a number is kept when its step is left without pressing Next" {
  tab = open_with(usual, step: "canal")
  tab.type("Allotment left", "12.5")
  tab.click("Soil")
  tab.click("Canal")
  expect tab.value("Allotment left") == "12.50"
}

test "a mistyped allotment doesn't fall back to the old one and write an order" {
  tab = open_with(usual, step: "canal")
  tab.type("Allotment left", "1o")
  tab.click("Write my order")
  expect tab.address() == "/?step=canal"
}
