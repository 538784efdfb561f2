import test_tabs { css, role }
import ../helpers { click_all, february, open_with, parched, today, usual }
import ../rules/answers { Soak }
import ../rules/samples { amended, rain_on }

with test_tabs

test "a close estimate goes past the squeeze" {
  tab = open_with(usual, step: "weather")
  tab.click("Next")
  expect tab.address() == "/?step=field" and not tab.is_visible("Squeeze")
}

test "an estimate that's just as close as a squeeze doesn't ask for one" {
  // It's from 55% to 80% full.
  tab = open_with(amended(usual, it => {
    it.own.soak = :mostly
    it.own.watered_on.value.counted = february(26)
    it.sky.rain = []
  }))

  expect tab.is_enabled("Order")
}

test "a wide estimate asks for a squeeze, and says how wide it is" {
  // Four days from 70% at 0.36 leave 3.6 of 7.2 inches, and from 90% at 0.24 they leave 5.52.
  tab = open_with(amended(usual, it => {
    it.own.soak = :mostly
    it.own.watered_on.value.counted = february(25)
    it.sky.rain = []
  }))

  why = "The soil could be anywhere from 50% to 77% full, which is too uncertain to order on."
  expect tab.is_visible(why) and tab.is_visible("Squeeze") and tab.is_disabled("Order")
  tab.click("50–75% full")
  expect tab.is_visible(why) and tab.is_enabled("Order")

  tab.click("Go on without a squeeze")
  expect tab.address() == "/?step=field"
  tab.click("Squeeze")
  expect not tab.is_checked("50–75% full")
}

test "an old estimate asks for a squeeze, and says how old it is" {
  tab = open_with(usual, step: "watering")
  tab.type("The watering ended on", "2027-02-01")
  tab.click("Squeeze")
  expect tab.is_visible("The estimate goes back 28 days, which is too long to trust.")
  expect tab.texts(css(".gauge p > *")) == ["About 19% full today", "Could be 12–28%"]
}

test "a forgotten watering can't go on without one" {
  tab = open_with(amended(usual, it => {
    it.own.soak = :forgotten
    it.own.soil = :clay
  }))

  expect tab.is_visible("Hard clods that are tough to crumble.")
  expect not tab.is_visible("Go on without a squeeze")
  tab.click("Next")
  expect tab.texts(role(:alert)) == ["Choose the handful that's most like yours."]
}

test "a squeeze can follow a watering on the same day" {
  guess = rain_on(today, 1)
  tab = open_with(amended(usual, it => {
    it.own.soak = :light
    it.own.watered_on.value.counted = today
    it.sky.rain = [guess]
    it.sky.is_rain_gauged = false
  }))

  expect tab.is_disabled("Order")
  tab.click("75–100% full")
  expect tab.is_enabled("Order") and tab.is_visible("About 87% full today")
}

test "a watering can follow a squeeze on the same day" {
  tab = open_with(parched, step: "watering")
  tab.type("The watering ended on", "2027-03-01")
  tab.click("Next")
  expect tab.is_visible("About 100% full today")
}

// On February 24 the soil was damp, which leaves it 24% full by today.
const squeezed = amended(usual, it => {
  it.own.watered_on.value.counted = february(10)
  it.sky.rain = []
  it.own.squeeze = Squeeze { date: february(24), soil: :loam, feel: :damp }
})

test "a squeeze isn't lost when the watering's date passes through its day" {
  tab = open_with(squeezed, step: "watering")
  for day in [24, 23] { tab.type("The watering ended on", "{february(day)}") }
  expect tab.texts(css(".gauge strong")) == ["About 24% full today"]
}

test "taking back today's squeeze goes back to the one before it" {
  tab = open_with(
    amended(squeezed, it => it.own.soak = each(Soak.soaked, Soak.forgotten)),
    step: "squeeze",
  )
  why = tab.texts(css(".question hgroup p"))
  click_all(tab, ["75–100% full", "50–75% full"])
  expect tab.texts(css(".question hgroup p")) == why
  tab.click("Go on without a squeeze")
  expect tab.texts(css(".gauge strong")) == ["About 24% full today"]
}

test "a watering that isn't known needs a new squeeze, and not one from before it" {
  tab = open_with(squeezed, step: "watering")
  if each(true, false) { tab.type("The watering ended on", "2027-02-28") }
  click_all(tab, ["I don't know", "Next", "No rain", "Next"])
  expect tab.address() == "/?step=squeeze" and tab.is_disabled("Order")
  tab.click("75–100% full")
  expect tab.is_enabled("Order") and tab.is_visible("About 87% full today")
}

test "passing over \"I don't know\" doesn't cost a squeeze" {
  tab = open_with(squeezed, step: "watering")
  click_all(tab, ["I don't know", "Mostly"])
  expect tab.is_visible("About 24% full today")
}

test "a storm that may have come after yesterday's squeeze asks for another" {
  squeeze = Squeeze { date: february(28), soil: :loam, feel: :damp }
  tab = open_with(amended(squeezed, it => it.own.squeeze = squeeze), step: "rain")
  expect tab.is_enabled("Order")
  tab.click("Add a rain")
  tab.type("Inches of rain 1", "3")

  // Three inches are 42 points on top of the squeeze's 50, and a day at the wet end uses 3.
  expect tab.is_visible("Could be 23–89%") and tab.is_disabled("Order")
  expect tab.texts(css(".rain small"))
    == ["That day's squeeze is taken to have felt this. If it fell afterward, squeeze again."]
}
