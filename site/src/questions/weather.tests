import test_tabs { BrowserTab, css, open_tab }
import ../helpers {
  click_all, come_back, daily_use, fullness, on_slip, open_farm, farm_of, request, deep_rooted,
}
import ../rules/agronomy { Weather, daily_demand }

with test_tabs

fn choose(tab: BrowserTab, group: Str, label: Str) {
  tab.click(css("[name={group}][aria-label={label}]"))
}

fn chosen(tab: BrowserTab, group: Str) -> Text? {
  tab.texts(css(".choice:has([name={group}]:checked) strong")).first()
}

fn cool_then_hot() -> BrowserTab {
  tab = open_tab("/")
  click_all(tab, ["See an example", "Weather"])
  choose(tab, "past", "Cool")
  choose(tab, "coming", "Hot")
  tab
}

test "days that were forecast hot stay hot once they've passed" {
  var tab = come_back(cool_then_hot(), 96h)
  expect fullness(tab) == 73 and tab.has_text(css(".verdict"), "runs short on Tue, Mar 9.")
  expect on_slip(tab, "Order by") == "Sat, Mar 6 at 6:00 AM"
  click_all(tab, ["Add a field", "Farm list"])
  expect tab.is_visible("Order by Sat, Mar 6 at 6:00 AM, with 0 dry days")

  tab = come_back(tab, 96h)
  expect tab.is_visible("Go and squeeze the soil") and tab.is_visible("Could be 32–61%")
  click_all(tab, ["Go on without a squeeze", "Order"])
  expect fullness(tab) == 51 and on_slip(tab, "Dry days") == "2"
  expect request(tab) == "Thu, Mar 11 at 9:00 AM, 15 cfs, 21 hours"
}

test "a new forecast counts from today, and Lately is about the days since the last" {
  var tab = cool_then_hot()
  expect tab.texts(css("legend")) == ["Lately", "In the forecast"]
  tab = come_back(tab, 96h)
  tab.click("Weather")
  expect tab.texts(css("legend")) == ["Lately, since Mon, Mar 1", "In the forecast"]
  expect chosen(tab, "past") == "Hot"

  choose(tab, "coming", "Mild")
  tab.click("Order")
  expect fullness(tab) == 73 and tab.has_text(css(".verdict"), "runs short on Fri, Mar 12.")

  tab.click("Weather")
  expect tab.is_visible("Lately, since Mon, Mar 1")
  choose(tab, "past", "Warm")
  click_all(tab, ["Order", "See the balance, day by day"])
  expect fullness(tab) == 77 and tab.has_text(css(".verdict"), "runs short on Sun, Mar 14.")
  used = tab.texts(css(".ledger td")).chunks(6).map(cells => cells[4])
  expect used[..12].join(" ") == "0.14 ".repeat(7) + "0.30 ".repeat(4) + "0.22"
}

type Gap = Int where 0 <= it <= 2
type Entry = lately(Weather) | forecast(Weather) | rain_check
data Visit { days_later: Gap, entries: [Entry; 2] }

test "whatever is entered on which days, each day has the weather that was last given for it" (
  visits: [Visit; 4],
) {
  set_time_limit(120s)

  // The diary has a line for each day from the watering on, and today's is the last.
  var diary = List.filled(3, Weather.warm), since = 0, changed_on = 2
  var tab = open_farm(farm_of(deep_rooted, []))
  for visit in visits {
    tab = come_back(tab, 24h * visit.days_later)
    diary.grow_by(visit.days_later, diary[diary.size - 1])
    now = diary.size - 1
    if changed_on < now { since = changed_on }
    for entry in visit.entries {
      before = copy diary
      tab.click("Weather")
      match entry {
        :lately(weather) => {
          choose(tab, "past", weather.label)
          diary[since..now].fill(weather)
        }
        :forecast(weather) => {
          choose(tab, "coming", weather.label)
          diary[now] = weather
        }
        :rain_check => click_all(tab, ["Rain", "No rain"])
      }

      if diary != before { changed_on = now }
      expect daily_use(tab, now - 2) == diary.map(it => daily_demand(:alfalfa, :peak, it))
      expect chosen(tab, "past") == diary[now - 1].label
      expect chosen(tab, "coming") == diary[now].label
    }
  }
}
