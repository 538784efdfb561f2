import test_tabs { css, role, wait }
import ../helpers { on_slip, open_with, usual }
import ../rules/samples { amended }

with test_tabs

test "flows are sorted, kept once each, and refused if they aren't flows" {
  tab = open_with(amended(usual, it => it.terms.flows = []))
  tab.click("Write my order")
  expect tab.texts(role(:alert)) == ["Add at least one flow."]
  tab.paste("Flows on offer", "10, 2.5 cfs, 10.0, 0")
  expect tab.texts(css(".chip")) == ["2.5 cfs ×", "10 cfs ×"]
  expect tab.texts(role(:alert)) == ["“0” was left out. A flow is a number from 0.01 to 500."]
}

test "Enter doesn't add a flow that wasn't typed" {
  tab = open_with(amended(usual, it => it.terms.flows = [2, 5]), step: "canal")
  tab.click("Flows on offer")
  for key in each("enter", "2 enter").words() { tab.press(key) }
  tab.click("Canal")
  expect tab.texts(css(".chip")) == ["2 cfs ×", "5 cfs ×"]
}

test "the flows are just those that were typed, whatever is repeated or left blank" {
  keys = ["", "1", "2", "3"]
  entries = [each(keys), each(keys)]
  tab = open_with(amended(usual, it => it.terms.flows = []), step: "canal")
  for entry in entries {
    tab.click("Flows on offer")
    if not entry.is_empty() { tab.press(entry) }
    tab.press("enter")
    tab.click("Canal")
  }

  typed = keys[1..].filter(key => entries.has(key))
  expect tab.texts(css(".chip")) == typed.map(flow => "{flow} cfs ×")
}

const mistyped = "“7x” was left out. A flow is a number from 0.01 to 500."

test "a mistyped flow holds up the first press of the button, and not the second" {
  tab = open_with(usual, step: "canal")
  tab.type("Flows on offer", "7x")
  tab.click("Write my order")
  expect tab.address() == "/?step=canal" and tab.texts(role(:alert)) == [mistyped]
  tab.click("Write my order")
  expect on_slip(tab, "Flow") == "10 cfs"
}

test "a flow that's typed well goes into the order at the first press" {
  tab = open_with(usual, step: "canal")
  tab.type("Flows on offer", "7")
  tab.click("Write my order")
  expect on_slip(tab, "Flow") == "7 cfs" and on_slip(tab, "Duration") == "35 hours"
}

test "no press gets an order past a mistyped flow without saying so, wherever it was typed" {
  tab = open_with(usual, step: "canal")
  tab.type("Flows on offer", each("7x", "7x,", "3, 7x", "7x, 3", "7x, 0", "7x, 3, 4"))
  button = each("Write my order", "Order", "Back")
  tab.click(button)
  expect tab.has_text(css("body"), "“7x” was left out.")
  expect (tab.address() == "/?step=canal") == (button == "Write my order")
}

test "once a refusal has been seen, the order is written at the first press" {
  tab = open_with(usual, step: "canal")
  tab.type("Flows on offer", "7x")
  tab.press(each("enter", "tab"))
  expect tab.texts(role(:alert)) == [mistyped]
  if each(false, true) { tab.type("Flows on offer", "7") }
  tab.click("Write my order")
  expect tab.address() == "/?step=order" and not tab.has_text(css("body"), mistyped)
}

test "a slow press is the first press too, and brings the refusal into sight" {
  tab = open_with(usual, step: "canal")
  tab.resize(each(360, 520, 1280), 400)
  tab.type("Flows on offer", "7x")
  tab.point_at("Write my order", 20.0, each(4.0, 40.0))
  tab.pointer_down()
  wait(300ms)
  tab.pointer_up()
  wait(1s)
  expect tab.address() == "/?step=canal" and 0.0 <= tab.bounding_box(role(:alert)).y <= 370.0
  tab.click("Write my order")
  expect tab.address() == "/?step=order"
}
