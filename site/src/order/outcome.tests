import test_tabs { BrowserTab, css, wait }
import ../helpers { click_all, february, largest, on_slip, open_with, parched, request, usual }
import ../rules/answers { Answers, Squeeze }
import ../rules/samples { amended, rain_on }

with test_tabs

test "the whole interview ends in a slip" {
  tab = test_tabs.open_tab("/")
  click_all(tab, ["Sandy loam", "Next", "Tomatoes", "Fruit sizing", "Next"])
  tab.type("The watering ended on", "2027-02-27")
  click_all(tab, ["Soaked", "Next", "No rain"])
  tab.click(css("[name=past][aria-label=Mild]"))
  tab.click(css("[name=coming][aria-label=Hot]"))
  tab.click("Next")
  tab.type("Size", "20")
  tab.type("Name or gate number", "Gate 7")
  click_all(tab, ["Level basins", "Next"])
  tab.type("Flows on offer", "4")
  tab.type("Allotment left", "30")
  tab.type("Canal travel time", "3")
  tab.click("Write my order")

  // The soil holds 4.5 inches and can spare 1.8. Two days of 0.207 and four of 0.368 pass that on
  // Thursday. On Wednesday morning it's 1.15 down, which is 7.2 hours at 0.159 an hour.
  expect tab.texts(css(".verdict h2")) == ["Order by Mon, Mar 1 at 9:00 AM"]
  expect tab.has_text(css(".verdict"), "runs short on Thu, Mar 4.")
  expect tab.is_visible("Gate 7 · 20-acre field")
  expect tab.texts(css(".request dd")) == ["Wed, Mar 3 at 9:00 AM", "4 cfs", "8 hours"]
  expect tab.texts(css(".stub dd")) == [
    "Mon, Mar 1 at 9:00 AM",
    "Wed, Mar 3 at 12:00 PM",
    "Wed, Mar 3 at 8:00 PM",
    "2.65 acre-feet",
    "27.35 acre-feet",
    "0",
  ]
}

test "dry days are stated when water can't come in time" {
  tab = open_with(parched)
  expect tab.texts(css(".verdict > *")) == [
    "2 dry days. Order by Mon, Mar 1 at 9:00 AM",
    "The crop is short of water today. Water can't reach it until Wed, Mar 3 at 3:00 PM. That leaves 2 dry days.",
  ]
  expect on_slip(tab, "Dry days") == "2" and on_slip(tab, "Flow") == "15 cfs"
}

test "a run that the allotment cuts short says so, and that the drought goes on" {
  // An acre-foot is two hours of 5 cfs, which adds 0.148 inches to Wednesday's 2.239.
  tab = open_with(amended(parched, it => {
    it.allotment = 1
    it.terms.flows = [5]
  }))

  expect on_slip(tab, "Duration") == "2 hours"
    and on_slip(tab, "Allotment after") == "0.17 acre-feet"
  expect tab.texts(css(".verdict h2")) == ["At least 3 dry days. Order by Mon, Mar 1 at 9:00 AM"]
  expect tab.has_text(css(".verdict"), "2 dry days before it comes, and 1 more while it runs.")
  expect on_slip(tab, "Dry days") == "At least 3"
  expect tab.texts(css(".afterward")) == [
    "Your allotment cuts the run short, with the root zone 33% full. The crop is still short when it ends, so more dry days follow.",
  ]
}

test "wherever dry days are stated, it says if more are to follow" {
  tab = open_with(amended(parched, it => {
    it.allotment = 1
    it.terms.flows = [5]
  }))

  expect tab.texts(css(".choice small"))
    == ["2 hours and 0.83 acre-feet. Fills to 33%, with at least 3 dry days."]
  tab.click("I've placed this order")
  tab.reload()
  expect on_slip(tab, "Dry days") == "At least 3"
  click_all(tab, ["Copy", "Calendar"])
  expect (tab.copied() else "").ends_with("\nDry days: At least 3")
  expect tab.downloads()[0].text().replace("\r\n ", "").contains("Dry days: At least 3\r\n")
}

test "a flow that ends the shortage has an exact count" {
  tab = open_with(amended(parched, it => it.terms.flows = [15]))
  expect tab.texts(css(".choice small"))[0].ends_with("Fills to 100%, with 2 dry days.")
}

test "with no allotment there's no slip, and the dry days are still stated" {
  tab = open_with(Answers { ..usual, allotment: 0.4 })
  expect tab.texts(css(".verdict h2")) == ["23 dry days in the next 30"]
  expect tab.count(css(".slip")) == 0
}

test "a reserve that lasts the month needs no order" {
  tab = open_with(amended(usual, it => {
    it.own.stage = :late
    it.sky.coming_weather = :cool
  }))

  expect tab.texts(css(".verdict h2")) == ["No need to order yet"]
}

test "a page that's left open never offers a start that it's too late to order" {
  tab = open_with(parched)
  wait(2m)
  expect on_slip(tab, "Start") == "Wed, Mar 3 at 10:00 AM"
  wait(9h)
  expect on_slip(tab, "Start") == "Thu, Mar 4 at 6:00 AM" and on_slip(tab, "Dry days") == "3"
}

test "old rain and a skipped squeeze are both pointed out" {
  tab = open_with(amended(usual, it => {
    it.own.soak = :light
    it.own.squeeze_skipped_on = helpers.today
    it.sky.rain_checked_on = february(27)
  }))

  expect tab.texts(css(".doubt span")) == [
    "You last checked the rain on Sat, Feb 27.",
    "This rests on a rough estimate, since the squeeze was skipped.",
  ]
}

test "notice is its full length when the clocks go forward" {
  // This reserve lasts until March 15, and California loses an hour early on the 14th.
  tab = open_with(amended(usual, it => it.sky.coming_weather = :cool), zone: "America/Los_Angeles")
  expect on_slip(tab, "Start") == "Sun, Mar 14 at 6:00 AM"
  expect on_slip(tab, "Order by") == "Fri, Mar 12 at 5:00 AM"
}

test "the order says how sure it is, and a squeeze that wasn't asked for still corrects it" {
  tab = open_with(usual)
  expect tab.texts(css(".confidence span")) == [
    "The root zone is about 79% full today, and could be 63–86%. At the dry end, the crop would run short on Wed, Mar 3.",
  ]
  click_all(tab, ["Check it by hand", "25–50% full", "Order"])
  expect on_slip(tab, "Dry days") == "2"
}

test "the largest and smallest answers still make a slip" {
  tab = open_with(amended(largest, it => {
    it.own.watered_on.value.counted = helpers.today.plus_days(-60)
    it.own.squeeze_skipped_on = helpers.today
    it.sky.rain = List.filled_by(20, id => rain_on(february(id + 1), 50, id: id))
    it.own.acres = each(0.1, 10_000)
  }))

  expect on_slip(tab, "Reaches the field") == "Sun, Mar 21 at 9:00 AM"
}

test "a storm's excess doesn't reach the slip" {
  // Either storm fills the soil on February 26. Twelve days of 0.3 inches then take it to the line.
  rain = rain_on(february(26), each(1.2, 50))
  tab = open_with(amended(usual, it => it.sky.rain = [rain]))
  expect tab.has_text(css(".verdict"), "runs short on Wed, Mar 10.")
  expect tab.texts(css(".request dd")) == ["Tue, Mar 9 at 6:00 AM", "10 cfs", "25 hours"]
}

// Opens the page so many days and hours after the usual time, on a field that's just been found
// damp.
fn open_in_california(answers: Answers, days: Int, offset: Duration) -> BrowserTab {
  // A wait before a test's first tab moves the page's clock twice as far.
  open_with(usual).close()
  wait(24h * days + offset)
  date = helpers.today.plus_days(days) else panic("no such day")
  squeeze = Squeeze { date, soil: :loam, feel: :damp }
  open_with(amended(answers, it => it.own.squeeze = squeeze), zone: "America/Los_Angeles")
}

test "the first start leaves the full notice when the clocks change before it" {
  // It's nine in the morning in California, two days before the clocks go forward, and then back.
  (later, day, offset, start) = each(
    (11, "Fri, Mar 12", 8h, "Sun, Mar 14 at 10:00 AM"),
    (249, "Fri, Nov 5", 7h, "Sun, Nov 7 at 8:00 AM"),
  )

  tab = open_in_california(usual, later, offset)
  expect on_slip(tab, "Order by") == "{day} at 9:00 AM" and on_slip(tab, "Start") == start
}

test "a day isn't rescued by water that the change of clocks holds up until the next" {
  // It's Thursday, March 11. The water leaves on Saturday at six, and Sunday has 23 hours.
  tab = open_in_california(
    amended(usual, it => {
      it.own.acres = 2
      it.terms.travel = 29
      it.terms.first_start = 18
    }),
    10,
    8h,
  )
  expect on_slip(tab, "Reaches the field") == "Mon, Mar 15 at 12:00 AM"
  expect on_slip(tab, "Dry days") == "4"
}

// Each is a Thursday at nine, before the clocks go forward or back that Sunday.
const before_changes: List<(Int, Duration)> = [(10, 8h), (248, 7h)]

test "whenever water arrives around a change of clocks, the days before the slip's are dry" {
  // An hour fills so small a field. The water leaves on Saturday at six.
  (days, offset) = each(before_changes)
  answers = amended(usual, it => {
    it.own.acres = 0.5
    it.terms.first_start = 18
    it.terms.travel = each(5, 6, 29, 30, 31)
  })

  tab = open_in_california(answers, days, offset)
  waited = ["Thu", "Fri", "Sat", "Sun", "Mon"].find(on_slip(tab, "Reaches the field")[..3])
  expect on_slip(tab, "Dry days").to_int() == waited
}

test "a run brings an hour less or more on the day that the clocks change" {
  // Each hour brings 0.0149 inches, and the run lasts from Saturday until Tuesday.
  (change, sunday) = each((0, "0.34"), (1, "0.37"))
  (days, offset) = before_changes[change]
  tab = open_in_california(
    amended(usual, it => {
      it.terms.flows = [1]
      it.terms.longest_run = 72
    }),
    days,
    offset,
  )
  tab.click("See the balance, day by day")
  expect tab.texts(css(".ledger td")).chunks(6).map(cells => cells[2])[3..5] == [sunday, "0.36"]
}

test "the suggested start allows for an hour that's lost on the way" {
  // The crop runs short on March 15, and the 14th has 23 hours.
  (travel, start) = each((41, "Sat, Mar 13"), (42, "Fri, Mar 12"))
  tab = open_with(
    amended(usual, it => {
      it.sky.coming_weather = :cool
      it.terms.travel = travel
    }),
    zone: "America/Los_Angeles",
  )
  expect on_slip(tab, "Start") == "{start} at 6:00 AM"
}

test "the page says when the crop runs short, when the water comes, and how long it lasts" {
  tab = test_tabs.open_tab("/")
  tab.click("See an example")
  expect tab.texts(css(".verdict p")) == [
    "Without water, the crop runs short on Mon, Mar 8. This order reaches it on Sun, Mar 7 at 12:00 PM.",
  ]
  expect tab.texts(css(".afterward"))
    == ["The run fills the root zone. The crop next runs short on Sat, Mar 20."]

  tab.click("Weather")
  tab.click(css("[name=coming][aria-label=Cool]"))
  tab.click("Order")
  expect request(tab) == "Sun, Mar 14 at 6:00 AM, 15 cfs, 16 hours"
  expect tab.has_text(css(".afterward"), "The crop next runs short on Fri, Apr 9.")
}
