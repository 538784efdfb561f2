import random
import test_tabs { BrowserTab, css, open_tab }
import ../helpers {
  click_all, come_back, daily_use, deep_rooted, farm_of, fullness, on_slip, open_farm, request,
  show_field, usual,
}
import ../rules/agronomy { daily_demand }

with test_tabs

fn alfalfa_at_full_cover() -> BrowserTab {
  tab = open_tab("/")
  click_all(tab, ["See an example", "Crop", "Alfalfa"])
  expect tab.is_checked("Full cover")
  tab
}

test "cutting alfalfa puts no water back in the soil" {
  tab = come_back(alfalfa_at_full_cover(), 72h)
  expect fullness(tab) == 73
  click_all(tab, ["Crop", "Just cut", "Order"])
  expect fullness(tab) == 73 and tab.has_text(css(".verdict"), "runs short on Mon, Mar 29.")
  expect on_slip(tab, "Order by") == "Fri, Mar 26 at 6:00 AM"
}

test "nor does it get out of a squeeze" {
  tab = come_back(alfalfa_at_full_cover(), 24h * 7)
  click_all(tab, ["Crop", "Just cut"])
  expect fullness(tab) == 60 and tab.is_disabled("Order")
}

test "another crop starts afresh, even if the first is then chosen again" {
  tab = come_back(alfalfa_at_full_cover(), 72h)
  click_all(tab, ["Crop", "Just cut", "Order"])
  expect request(tab) == "Sun, Mar 28 at 6:00 AM, 15 cfs, 22 hours"
  expect tab.texts(css(".afterward"))
    == ["The run fills the root zone. That lasts at least 30 days."]
  click_all(tab, ["Crop", "Corn", "Alfalfa", "Order"])
  expect fullness(tab) == 93 and tab.is_visible("No need to order yet")
}

test "another stage on the same day is a correction" {
  tab = alfalfa_at_full_cover()
  tab.click("Just cut")
  expect fullness(tab) == 97
}

test "the roots are today's throughout, and another field keeps its own stage" {
  // Waist high, corn reaches 4.95 inches. Eight days at the old stage use 2.4, and rain gave 0.6.
  tab = come_back(open_farm(farm_of(usual, ["North"])), 24h, step: "crop")
  tab.click("Waist high")
  expect tab.is_visible("Roots 33 in deep can reach") and fullness(tab) == 64
  show_field(tab, "North")
  expect fullness(tab) == 75
}

// Opening a tab is slow, so this draws a few long histories and not many short ones.
test "whatever is chosen on which days, each day uses the thirstiest stage from then on" {
  set_time_limit(120s)
  var draws = random.new(each(0..8))

  // The diary has each day's last stage, from the watering to today. The crop was chosen on day
  // `began`, and that day's stage stands for those before it.
  var diary = List.filled(3, Stage.peak), crop = Crop.alfalfa, began = 2
  var tab = open_farm(farm_of(deep_rooted, []), step: "crop")
  while diary.size <= 12 {
    days_later = draws.below(3)
    tab = come_back(tab, 24h * days_later, step: "crop")
    diary.grow_by(days_later, diary[diary.size - 1])
    now = diary.size - 1
    for _ in 0..draws.below(4) {
      if draws.below(6) == 0 {
        (crop, began) = (if crop == :alfalfa { Crop.orchard } else { Crop.alfalfa }, now)
        tab.click(crop.label)
      } else {
        diary[now] = Stage.all[draws.below(4)]
        tab.click(stage_names(crop)[Int(diary[now])])
      }
    }

    wanted = diary.map(stage => daily_demand(crop, stage, :warm))
    expect daily_use(tab, now - 2)
      == List.filled_by(diary.size, day => wanted[max(day, began)..].max() else panic("no days"))
  }
}
