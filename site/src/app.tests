import test_tabs { css, open_tab, role }

with test_tabs

test "a question has to be answered before the next one, and says what's missing" {
  tab = open_tab("/?step=order")
  expect tab.is_disabled("Crop")
  tab.click("Next")
  expect tab.texts(role(:alert)) == ["Choose a soil."]
  tab.click("Loam")
  expect tab.count(role(:alert)) == 0
  expect tab.texts(css("h2")) == ["What's the soil like?"]
  tab.click("Next")
  expect tab.is_focused(css("h2", text: "What's growing?"))
  tab.click("Corn")
  tab.click("Next")
  expect tab.texts(role(:alert)) == ["Choose how far along it is."]
}

test "answers survive a reload and the browser's Back" {
  tab = open_tab("/")
  for target in ["Clay", "Next", "Cotton", "Squaring"] { tab.click(target) }
  tab.reload()
  expect tab.is_checked("Cotton") and tab.is_checked("Squaring")
  tab.back()
  expect tab.is_checked("Clay")
}
