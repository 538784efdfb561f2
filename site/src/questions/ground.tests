import test_tabs { BrowserTab, css, open_tab }
import ../helpers { click_all, come_back, fullness, on_slip }

with test_tabs

fn alfalfa_at_full_cover() -> BrowserTab {
  tab = open_tab("/")
  click_all(tab, ["See an example", "Crop", "Alfalfa"])
  expect tab.is_checked("Full cover")
  tab
}

test "cutting alfalfa puts no water back in the soil" {
  tab = come_back(alfalfa_at_full_cover(), 72h)
  expect fullness(tab) == 73
  click_all(tab, ["Crop", "Just cut", "Order"])
  expect fullness(tab) == 73 and tab.has_text(css(".verdict"), "runs short on Mon, Mar 29.")
  expect on_slip(tab, "Order by") == "Fri, Mar 26 at 6:00 AM"
}

test "nor does it get out of a squeeze" {
  tab = come_back(alfalfa_at_full_cover(), 24h * 7)
  click_all(tab, ["Crop", "Just cut"])
  expect fullness(tab) == 60 and tab.is_disabled("Order")
}

test "another stage on the same day is a correction" {
  tab = alfalfa_at_full_cover()
  tab.click("Just cut")
  expect fullness(tab) == 97
}
