import test_tabs { css }
import ./helpers { open_with, usual }
import ./rules/samples { amended }

test "the card follows the answers" with test_tabs {
  tab = open_with(amended(usual, it => it.sky.coming_weather = :hot), step: "soil")
  expect tab.texts(css(".facts dd")) == ["1.80 in", "7.20 in", "0.38 in"]
  expect tab.texts(css(".gauge p > *")) == ["About 79% full today", "Could be 63–86%"]
  expect tab.count(css(".drop")) == 79

  // Clay holds 8 inches, and the same 1.5 are gone.
  tab.click("Clay")
  expect tab.texts(css(".facts dd")) == ["2.00 in", "8.00 in", "0.38 in"]
  expect tab.is_visible("About 81% full today")
  tab.click("Next")
  tab.click("Potatoes")
  expect tab.is_visible("Short of water below 65%") and tab.is_visible("Roots 24 in deep can reach")
}
