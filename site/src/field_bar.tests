import test_tabs { BrowserTab, css, open_tab }
import ./helpers {
  click_all, farm_of, february, on_slip, open_farm, open_placed, open_with, request, saved_farm,
  show_field, usual,
}
import ./rules/answers { Answers }
import ./rules/samples { amended }

with test_tabs

fn names(tab: BrowserTab) -> List<Text> { tab.texts(css(".field-bar option")) }

test "a new field is asked its own questions and about rain, and the rest is filled in" {
  (watered_on, full, start) =
    each(("2027-02-22", 79, "Sun, Mar 7"), ("2027-02-28", 96, "Thu, Mar 11"))
  tab = open_with(usual)
  click_all(tab, ["Add a field", "Loam", "Next", "Corn", "Tassel to milk", "Next"])
  tab.type("The watering ended on", watered_on)
  click_all(tab, ["Soaked", "Next"])
  expect tab.value("Day of rain 1") == "2027-02-26" and tab.value("Inches of rain 1") == "0.60"
  expect tab.is_disabled("Weather") and tab.is_visible("About {full}% full today")
  click_all(tab, ["Next", "Next"])
  expect tab.value("Size") == ""
  tab.type("Size", "40")
  tab.type("Name or gate number", "North")
  click_all(tab, ["Furrows", "Next", "Write my order"])
  tab.reload()
  expect tab.is_visible("North · 40-acre field")
  expect request(tab) == "{start} at 6:00 AM, 10 cfs, 25 hours"
  expect on_slip(tab, "Allotment after") == "39.33 acre-feet"

  show_field(tab, "Example")
  expect request(tab) == "Sun, Mar 7 at 6:00 AM, 10 cfs, 25 hours"
  expect tab.has_text(css(".confidence"), "about 79% full")
}

test "what's typed for one field isn't shown for another at the same step" {
  tab = open_farm(farm_of(usual, ["North"]))
  tab.visit("/?step=field")
  tab.type("Size", "12")
  show_field(tab, "North")
  tab.click("Field")
  expect tab.value("Size") == "40.00"
  for _ in 0..2 { tab.back() }
  expect tab.value("Size") == "12.00"
}

test "a field with no name has a number among several, and a placed slip keeps its heading" {
  tab = open_farm(farm_of(amended(usual, it => it.own.name = ""), [" ", ""]))
  expect names(tab) == ["Field 1", "Field 2", "Field 3"]
    and tab.is_visible("Field 1 · 40-acre field")
  click_all(tab, ["Remove this field", "Remove"])
  expect names(tab) == ["Field 2", "Field 3"] and tab.is_visible("Field 2 · 40-acre field")
  tab.click("I've placed this order")
  show_field(tab, "Field 3")
  click_all(tab, ["Remove this field", "Remove"])
  expect tab.is_visible("Field 2 · 40-acre field") and not tab.is_visible("Remove this field")
  click_all(tab, ["Drop this order", "Drop it"])
  expect tab.texts(css(".slip header p")) == ["40-acre field"]
}

test "a field is only removed once that's confirmed, and not if it has a placed order by then" {
  tab = open_farm(farm_of(usual, ["North"]))
  click_all(tab, ["Remove this field", "Cancel", "Remove this field"])
  other = open_tab("/")
  other.click("I've placed this order")
  expect other.is_disabled("Remove this field")
  tab.click("Remove")
  expect names(tab) == ["Example", "North"]
  expect tab.has_text(css(".toasts"), "Example wasn't removed")
}

test "there's no thirteenth field, and starting over erases them all" {
  tab = open_placed(usual)
  for _ in 0..11 { tab.click("Add a field") }
  expect names(tab).size == 12 and not tab.is_visible("Add a field")
  click_all(tab, ["Start over", "Erase"])
  expect tab.is_visible("See an example") and saved_farm(tab) == farm_of(Answers {}, [])
}

test "checking the rain from one field checks it for the farm" {
  tab = open_farm(farm_of(amended(usual, it => it.sky.rain_checked_on = february(27)), ["North"]))
  click_all(tab, ["Update rain and weather", "Next"])
  show_field(tab, "North")
  expect tab.is_visible(css(".slip")) and not tab.is_visible("Update rain and weather")
}
