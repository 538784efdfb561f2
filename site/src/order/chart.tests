import test_tabs { BrowserTab, css }
import ../helpers { open_placed, open_with, parched, usual }
import ../rules/answers { Answers }

with test_tabs

fn drawn(tab: BrowserTab, line: Str) -> Text { tab.attribute(css(line), "points") else "" }

test "the chart follows the balance through the rain and the run" {
  tab = open_with(usual)
  likely = drawn(tab, ".likely")
  expect likely.starts_with(
    "0.0,7.20 1.0,6.90 2.0,6.60 3.0,6.30 4.0,6.00 4.8,6.60 5.0,6.30 6.0,6.00 7.0,5.70 "
  )
  expect likely.contains(" 13.0,3.90 14.0,5.39 14.8,7.20 15.0,6.90 ")
  expect likely.ends_with(" 26.0,3.60")
  expect drawn(tab, ".unwatered").contains(" 13.0,3.90 14.0,3.60 15.0,3.30 ")
  expect drawn(tab, ".range").contains(" 7.0,6.18 ") and drawn(tab, ".range").contains(" 7.0,4.50 ")
  expect tab.attribute(css(".now"), "x1") == "7" and tab.attribute(css(".run"), "x") == "13.5"
  expect tab.attribute(css(".stress"), "y1") == "3.6"
  expect tab.texts(css(".level")) == ["7.2 in", "3.6 in", "0 in"]
  expect tab.texts(css(".plot .date")) == ["Feb 24", "Mar 1", "Mar 6", "Mar 11", "Mar 16"]
  expect tab.texts(css(".plot .rain")) == ["0.60"]
}

test "as many days are shaded as are stated to be dry" {
  expect open_with(usual).count(css("rect.dry")) == 0
  expect open_with(parched).count(css("rect.dry")) == 2
  expect open_with(Answers { ..usual, allotment: 0 }).count(css("rect.dry")) == 23
}

test "pointing at a day reads it out" {
  tab = open_with(usual)
  expect tab.texts(css(".readout")) == ["End of Mon, Mar 1: 5.40 in (4.14 to 5.94)"]
  tab.point_at(css(".plot"), 2.0, 50.0)
  expect tab.texts(css(".readout")) == ["End of Mon, Feb 22: 6.90 in (6.12 to 6.96)"]
}

test "the arrow keys read out a day, even once the order is placed and the ledger has gone" {
  tab = open_placed(usual)
  tab.focus("Calendar")
  for key in ["tab", "right"] { tab.press(key) }
  expect tab.texts(css(".readout")) == ["End of Tue, Mar 2: 5.10 in (3.78 to 5.70)"]
}

test "the keys read out every day that the pointer can, and stop at each end" {
  set_time_limit(120s)
  tab = open_with(each(usual, Answers { ..usual, allotment: 0 }))
  width = tab.bounding_box(css(".plot")).width
  var pointed = List<Text>()
  for step in 0..40 {
    tab.point_at(css(".plot"), (F64(step) + 0.5) * width / 40.0, 50.0)
    pointed += tab.texts(css(".readout"))
  }

  pointed.dedup()
  tab.hover(css("h3", text: "Expected reserve"))
  tab.focus(css(".plot"))
  for key in ["home", "left"] { tab.press(key) }
  for readout in pointed {
    expect tab.texts(css(".readout")) == [readout]
    tab.press("right")
  }

  for key in ["right", "left"] { tab.press(key) }
  expect tab.texts(css(".readout")) == [pointed[pointed.size - 2]]
}
