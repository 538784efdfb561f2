import random
import test_tabs { BrowserTab, css, open_tab, wait }
import ../helpers {
  click_all, come_back, daily_use, deep_rooted, farm_of, fullness, on_slip, open_farm, open_with,
  request, saved_farm, usual,
}
import ../rules/agronomy { Weather, daily_demand }
import ../rules/clocks { Clocks }
import ../rules/samples { amended }

with test_tabs

fn choose(tab: BrowserTab, group: Str, label: Str) {
  tab.click(css("[name={group}][aria-label={label}]"))
}

fn chosen(tab: BrowserTab, group: Str) -> Text? {
  tab.texts(css(".choice:has([name={group}]:checked) strong")).first()
}

fn cool_then_hot() -> BrowserTab {
  tab = open_tab("/")
  click_all(tab, ["See an example", "Weather"])
  choose(tab, "past", "Cool")
  choose(tab, "coming", "Hot")
  tab
}

test "days that were forecast hot stay hot once they've passed" {
  var tab = come_back(cool_then_hot(), 96h)
  expect fullness(tab) == 73 and tab.has_text(css(".verdict"), "runs short on Tue, Mar 9.")
  expect on_slip(tab, "Order by") == "Sat, Mar 6 at 6:00 AM"
  click_all(tab, ["Add a field", "Farm list"])
  expect tab.is_visible("Order by Sat, Mar 6 at 6:00 AM, with 0 dry days")

  tab = come_back(tab, 96h)
  expect tab.is_visible("Go and squeeze the soil") and tab.is_visible("Could be 32–61%")
  click_all(tab, ["Go on without a squeeze", "Order"])
  expect fullness(tab) == 51 and on_slip(tab, "Dry days") == "2"
  expect request(tab) == "Thu, Mar 11 at 9:00 AM, 15 cfs, 21 hours"
}

test "a new forecast counts from today, and Lately is about the days since the last" {
  var tab = cool_then_hot()
  expect tab.texts(css("legend")) == ["Lately", "In the forecast"]
  tab = come_back(tab, 96h)
  tab.click("Weather")
  expect tab.texts(css("legend")) == ["Lately, since Mon, Mar 1", "In the forecast"]
  expect chosen(tab, "past") == "Hot"

  choose(tab, "coming", "Mild")
  tab.click("Order")
  expect fullness(tab) == 73 and tab.has_text(css(".verdict"), "runs short on Fri, Mar 12.")

  tab.click("Weather")
  expect tab.is_visible("Lately, since Mon, Mar 1")
  choose(tab, "past", "Warm")
  click_all(tab, ["Order", "See the balance, day by day"])
  expect fullness(tab) == 77 and tab.has_text(css(".verdict"), "runs short on Sun, Mar 14.")
  used = tab.texts(css(".ledger td")).chunks(6).map(cells => cells[4])
  expect used[..12].join(" ") == "0.14 ".repeat(7) + "0.30 ".repeat(4) + "0.22"
}

test "the day after a new forecast, Lately is about just that day" {
  var tab = come_back(open_with(usual), 96h, step: "weather")
  choose(tab, "coming", "Mild")
  tab = come_back(tab, 24h, step: "weather")
  expect tab.is_visible("Lately, since Fri, Mar 5") and chosen(tab, "past") == "Mild"
  expect fullness(tab) == 60
  choose(tab, "past", "Hot")
  expect fullness(tab) == 57
}

// Opening a tab is slow, so this draws a few long histories and not many short ones.
test "whatever is entered on which days, each day has the weather that was last given for it" {
  set_time_limit(120s)
  var draws = random.new(each(0..8))

  // The diary has a line for each day from the watering on, and today's is the last.
  var diary = List.filled(3, Weather.warm), since = 0, changed_on = 2
  var tab = open_farm(farm_of(deep_rooted, []), step: "weather")
  while diary.size <= 12 {
    days_later = draws.below(3)
    tab = come_back(tab, 24h * days_later, step: "weather")
    diary.grow_by(days_later, diary[diary.size - 1])
    now = diary.size - 1
    if changed_on < now { since = changed_on }
    for _ in 0..draws.below(4) {
      (before, weather) = (copy diary, Weather.all[draws.below(4)])
      match draws.below(3) {
        0 => {
          choose(tab, "past", weather.label)
          diary[since..now].fill(weather)
        }
        1 => {
          choose(tab, "coming", weather.label)
          diary[now] = weather
        }
        else => click_all(tab, ["Rain", "No rain"])
      }

      if diary != before { changed_on = now }
    }

    expect daily_use(tab, now - 2) == diary.map(it => daily_demand(:alfalfa, :peak, it))
    expect chosen(tab, "past") == diary[now - 1].label and chosen(tab, "coming") == diary[now].label
  }
}

test "a forecast that's given just after midnight doesn't reach back to yesterday" {
  // The page last looked at the clock eight seconds before midnight.
  tab = come_back(open_farm(farm_of(deep_rooted, [])), 15h - 8s, step: "weather")
  wait(10s)
  choose(tab, "coming", "Cool")
  expect daily_use(tab, 1) == [300, 300, 300, 144]
}

test "days that no forecast was given for are asked about" {
  var tab = open_with(amended(deep_rooted, it => {
    it.sky.past_weather = none
    it.sky.coming_weather = none
  }))

  choose(tab, "past", "Cool")
  tab = come_back(tab, 48h)
  expect tab.is_visible("Lately, since Mon, Mar 1") and chosen(tab, "past") is none
  choose(tab, "coming", "Hot")
  tab.click("Next")
  expect tab.is_visible("Choose the weather that you've had.")
  tab = come_back(tab, 24h)
  choose(tab, "past", "Mild")
  expect daily_use(tab, 3) == [144, 144, 216, 216, 216, 384]
}

test "an earlier slip's forecast has the weather that its days had" {
  // The allotment sets the hours, so the order is the same in any weather.
  var tab = come_back(
    open_with(amended(usual, it => {
      it.allotment = 5
      it.terms.flows = [10]
    })),
    24h,
  )
  tab.click("Weather")
  choose(tab, "coming", "Cool")
  click_all(tab, [
    "Order",
    "Did you place an earlier slip?",
    "Sun, Mar 7 at 6:00 AM, 10 cfs for 6 hours",
  ])
  (_, plan) = saved_farm(tab).placed_orders[1].forecast(Clocks {}) else panic("no forecast")
  expect plan.days[..4].map(day => day.used) == [300, 144, 144, 144]
}
