import test_tabs { BrowserTab, css }
import ../helpers {
  click_all, farm_of, on_slip, open_farm, open_placed, parched, request, saved_farm, show_field,
  usual,
}
import ../rules/answers { Answers }
import ../rules/samples { amended }

with test_tabs

fn said(tab: BrowserTab) -> List<Text> { tab.texts(css(".hindered p")) }

test "a run that's in the way moves the start and rules out flows, and its field is named" {
  tab = open_placed(usual, others: ["North"])
  show_field(tab, "North")
  expect request(tab) == "Sat, Mar 6 at 3:00 PM, 15 cfs, 15 hours"
  expect tab.texts(css(".stub dd"))[3..] == ["18.60 acre-feet", "20.73 acre-feet", "0"]
  expect tab.is_disabled("5 cfs") and tab.is_disabled("10 cfs")
  expect tab.texts(css(".choice small"))[0] == "It would run into Example's order."
  expect said(tab) == [
    "The start has moved from Sun, Mar 7 at 6:00 AM, to keep clear of Example's order.",
    "From this start, 5 and 10 cfs would run into Example's order.",
  ]

  // The second time, the start stays where it is, and the list has to go back to it.
  for wanted in ["3:00 PM", "7:00 AM"] {
    tab.type("Start day", "Sun, Mar 7")
    expect request(tab) == "Mon, Mar 8 at 7:00 AM, 15 cfs, 18 hours"
      and tab.value("Start day") == "7"
    expect tab.count(css("[name=flow]:enabled")) == 3
    expect said(tab)
      == ["The start has moved from Sun, Mar 7 at {wanted}, to keep clear of Example's order."]
  }
}

test "a wait for the ditch is put down to the other field, unless a later start was chosen" {
  tab = open_placed(parched, others: ["North"])
  show_field(tab, "North")
  expect request(tab) == "Thu, Mar 4 at 9:00 AM, 15 cfs, 24 hours"
  expect on_slip(tab, "Allotment after") == "0.48 acre-feet" and on_slip(tab, "Dry days") == "3"
  waiting = "Because of Example's order, water doesn't reach it until Thu, Mar 4 at 3:00 PM."
  expect tab.has_text(css(".verdict"), waiting)
  tab.type("Start hour", "6:00 AM")
  expect tab.has_text(css(".verdict"), waiting)
  tab.type("Start hour", "10:00 AM")
  expect tab.has_text(css(".verdict"), "With the start that you chose")
  tab.click("Go back to the suggested order")

  show_field(tab, "Example")
  expect request(tab) == "Wed, Mar 3 at 9:00 AM, 15 cfs, 24 hours"
  click_all(tab, ["Drop this order", "Drop it"])
  show_field(tab, "North")
  expect on_slip(tab, "Start") == "Wed, Mar 3 at 9:00 AM" and on_slip(tab, "Dry days") == "2"
  expect said(tab).is_empty()
}

test "water that's held is said to limit a run, or to leave no order" {
  tab = open_placed(Answers { ..usual, allotment: 21.6 }, others: ["North"])
  show_field(tab, "North")
  expect said(tab).last()
    == "Example's order holds 20.67 acre-feet, which leaves 0.93 free. That cuts short the run at 5 and 10 cfs, and won't cover an hour of 15 cfs."
  expect tab.has_text(css(".afterward"), "The water that's free only gets")
  tab.click("Canal")
  tab.type("Allotment left", "21")
  tab.click("Order")
  expect tab.texts(css(".verdict p")) == [
    "Without water, the crop runs short on Mon, Mar 8. Example's order holds 20.67 acre-feet, which leaves 0.33 free. Nothing can be ordered, since 0.33 acre-feet won't cover an hour of the smallest flow.",
  ]
}

test "a field whose order is out of the way isn't named" {
  tab = open_farm(farm_of(Answers { ..usual, allotment: 100 }, ["West", "North"]))
  tab.type("Start day", "Sat, Mar 20")
  tab.click("I've placed this order")
  show_field(tab, "West")
  expect said(tab).is_empty()
  tab.click("I've placed this order")
  show_field(tab, "North")
  expect said(tab)[0].ends_with("to keep clear of West's order.")
}

// Each field needs the ditch for ten days, and the first start there is is Wednesday's at nine.
const thirsty = amended(parched, it => {
  it.own.acres = 4000
  it.allotment = 9000
  it.terms.longest_run = 240
})

test "with no start open there's no order, and the dry days are stated" {
  tab = open_farm(farm_of(thirsty, ["B", "C", "North"]))
  for next in ["B", "C", "North"] {
    tab.click("I've placed this order")
    show_field(tab, next)
  }

  expect tab.texts(css(".verdict > *")) == [
    "30 dry days in the next 30",
    "The crop is short of water today. Nothing can be ordered, since no start in the next 30 days is clear of Example's, B's and C's orders.",
  ]
}

test "a chosen start with none open after it is dropped, and doesn't come back" {
  tab = open_farm(farm_of(thirsty, ["North"]))
  tab.type("Start day", "Thu, Mar 25")
  tab.click("I've placed this order")
  show_field(tab, "North")
  tab.type("Start day", "Sat, Mar 20")
  expect on_slip(tab, "Start") == "Wed, Mar 3 at 9:00 AM"
    and saved_farm(tab).answers(2).own.wishes.start is none
  expect tab.has_text(
    css(".toasts"),
    "is dropped, since none from then on is clear of Example's order.",
  )
}
