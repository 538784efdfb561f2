# Reviews

The five bugs below have since been mended, and each has its tests.

## January 9, 2027, at d9e882a

Each case begins at 9:00 AM on Monday, March 1, 2027, with the example. "North" is a second field with the example's answers.

### Bugs, worst first

**1. Forecast rain is refused, but counts as fallen the next day.**
- Input: on the Rain step, add 2 inches on Mar 2, which is tomorrow. **Next** refuses it. Close the page, and open it on Mar 2. No rain has fallen.
- Right: "Order by Fri, Mar 5 at 6:00 AM", as without that row, or else no order until the grower says that it fell. README.md says "Forecast rain is never counted."
- Seen: the page opens at a slip, with the soil "about 100% full" and "Order by Thu, Mar 11 at 6:00 AM", with 0 dry days. That water comes on Mar 13, and the crop runs short on Mar 8. The only notice is "You last checked the rain on Mon, Mar 1", which any next-day visit gets.

**2. One field's delivery erases rain that another field then needs, and that field isn't asked again.**
- Input: place Example's order, and move it to Mar 1 at 6:00 AM. On Mar 2 at 3:00 PM, North is 75% full, with "Order by Fri, Mar 5". On North, press **Check it by hand** and choose 50–75%. On Example, press **Yes, the water ran**. On North, take the squeeze back with **Go on without a squeeze**.
- Right: North is as it was, as it is if the delivery is left out, or else it's asked about the rain. README.md says that each field counts the rain since its own watering, and that taking back a squeeze restores what was there.
- Seen: the 0.6 inches of Feb 26 are gone. North is 67% full, with "Order by Wed, Mar 3", and there's no question or warning. The same rain is lost if North's watering is mistyped as Feb 28 when the delivery is recorded, and is then corrected to Feb 25.

**3. A tab that's out of date puts back an old allotment.** This was seen with the tests' `unheard_by`, the situation of the ticket's case 7. In Chromium, a tab that had been frozen, or left and gone back to, caught up in time, so it should be rare.
- Input: open the Canal step in two tabs. In one, lower the allotment to 10. In the other, before it has heard, change only the travel time to 7.
- Right: the allotment stays at 10. README.md says that two tabs keep each other's changes, and SPEC.md that an order never exceeds what's left.
- Seen: the allotment is 60 again, with no message, and the slip orders 20.67 acre-feet.
- Likewise, with North on the Canal step, record Example's delivery in another tab, which leaves 39.33. Typing an allotment of 5 in the first tab then saves 60.00.
- In such a tab, **See an example** also replaces the other tab's whole farm without asking. And if the other tab has made the field 80 acres, placing the 40-acre slip keeps it as "80-acre field", with the same 25 hours and no chart.

### For the owner to decide

Each was tried, and is as README.md or a ticket says, or is left open by them.

- **Should a delivery erase rain that fell after it?** Example's run ends on Mar 8. On Mar 11, enter 1 inch for Mar 10 from North, squeeze North, and record Example's run. The inch is erased, though Example now needs it. Example is asked about rain, with an empty list and a **No rain** button.
- **Should a moved earlier slip count the rain since it was written?** On Mar 3, enter 2 inches for Mar 2, so the crop lasts until Mar 14. Keep Mar 1's slip as placed, and move it to Mar 12. It states 4 dry days, though that rain is among the answers that it was placed with.
- **Is it enough to say "reload" to a tab with the page from before moves?** With both builds open, adding a field in the old one undid a move, with no message. In a farm left that way, the ditch is free at the start on the slip, so North can be placed there too, and the farm list shows two orders for Sun, Mar 7 at 6:00 AM with no warning.
- **Should retyping a watering's date drop that day's squeeze?** Water and then squeeze 25–50% on Mar 1. Change the watering's date and put it back. The soil goes from 37% to 100% full, and the deadline from Mar 1 to Mar 10, since the one that's entered last counts as the later.
- **Should a day that's rescued late at night count as dry?** With a squeeze of 25–50%, 2 acres, no notice and 13 hours of travel, the page says "The crop is short of water today", the water comes at 10:00 PM, and the slip has 0 dry days.
- **Should a moved order's calendar file replace the earlier event?** The two files have different UIDs, so a calendar would keep the old time and its alarm.
- **Should "2,5" be two flows in a browser that's set to German?** It gives 2 and 5 cfs, while an allotment of "60,5" is read as 60.5.
- The soil and crop figures are still unchecked. There was no source here to check them against.

### Tried, with nothing found

- 150 generated fields, each placed and then moved up to six times, against a model written apart from the code. They were in six time zones, around both changes of clocks, including changes at midnight. Every line of every slip agreed, and so did the number of days that a moved order's chart shades.
- Double clicks on placing, moving and recording, full storage, another tab removing a field or starting over, and 20 random sessions on three fields.
- Odd numbers in English and German, odd text in the calendar file, and 60-letter names on a phone.
- 12 fields with 20 flows, 60 rains and 240-hour runs. The farm list takes about a second in Chromium.

### What's called proved

In a copy, six slips together left all 144 claims proved: typing a watering's date erased the squeeze, so did going without one, a placed order was saved without its rain, other fields' deliveries weren't tallied, the slip took the worst flow, and its start was timed for the wrong day. README.md now says that those parts are only tested.

## January 9, 2027, again, at 8588fbe

This looked where the review above didn't: at days passing between visits, and at answers that are changed later. It used the built site in Chromium, with its clock set. The code is unchanged, so the three bugs above are still open. Cases begin as they do above.

### Bugs, worst first

**1. Days that were forecast to be hot are counted as cool once they've passed, so the deadline keeps slipping.**
- Input: on the Weather step, choose Cool for "Lately" and Hot for "In the forecast". The slip says "Order by Sat, Mar 6", and that the crop runs short on Mar 9. Change nothing, and open the page on Mar 5, and again on Mar 9.
- Right: the crop still runs short on Mar 9, or else there's no order until the weather is asked again. Cool was said of the days before Mar 1, and Hot is all that the page was told of those since. That makes the soil 51% full on Mar 9, and SPEC.md has the dry days stated when water can't come in time.
- Seen: on Mar 5 the deadline is Mar 8. On Mar 9 it's Mar 11, with 0 dry days, and the soil is "about 78% full today, and could be 62–82%". That water comes on Mar 13, after 4 dry days. The ledger's use for each of Mar 1 to Mar 7 has gone from 0.38 inches to 0.14. The only notice is the one that any later visit gets, "You last checked the rain on Mon, Mar 1", with its **Update rain and weather** button. The farm list gives the new deadline with no notice at all.

**2. A watering that's dated tomorrow is refused, but counts as done the next day.** It's like bug 1 of the review above, on another step, and it also overrules a squeeze.
- Input: squeeze 25–50%, which gives "2 dry days. Order by Mon, Mar 1 at 9:00 AM". On the Watering step, type Mar 2 as the date. **Next** refuses it. Close the page, and open it on Mar 2. Nothing was watered.
- Right: the page still asks when the field was last watered, or goes by the squeeze, since that date was never accepted.
- Seen: it opens at a slip, with the soil "about 100% full" and "Order by Thu, Mar 11 at 6:00 AM", with 0 dry days. The crop is already short. The only notice is about rain.

### For the owner to decide

Each was tried, and is deliberate or is left open.

- **Should correcting the soil ask for the squeeze again?** Squeeze 25–50%, and then change Loam to Clay. The squeeze is dropped without a word, and **Next** goes past that step. The soil goes from 37% to 81% full, and "2 dry days. Order by Mon, Mar 1" becomes "Order by Sat, Mar 6", with none. A test expects the squeeze to lapse, but README.md doesn't say that it does.
- **Should a new stage rewrite the days before it?** Take alfalfa at full cover, soaked on Feb 15, with no rain. It's 53% full, and a squeeze is asked for. Cut it today, and choose "Just cut". It's now 84% full, no squeeze is asked for, and the page says "No need to order yet", for at least 30 days.
- **Should the stage be asked again after a delivery?** Corn that's a seedling on Mar 1 still is when its run is recorded on Mar 25. **Next** goes through the watering, rain, weather, field and canal, but never the crop.
- **Is "0 dry days" right for a run that doesn't put off the shortage?** An allotment of 0.4 gives "23 dry days in the next 30". With 0.5, there's a 1-hour run, and the headline, the slip and the farm list state no dry days, though the crop still runs short on Mar 8. Only the note under the chart says that the run is too small.
- **Is it enough to say "reload" to a tab with the one-field page?** With both builds open, placing an order in the new one sends the old one to its first question, with no notice. Choosing a soil there replaces the whole farm, with its allotment and placed order. The new page then says nothing either.
- **Should recording a run be confirmed, or have an undo?** Type 2 for 25 hours and press Enter. The order, the last watering's date and the rain are gone at once, and the allotment has to be put right by hand.
- **Should a squeeze last past its own day?** Its range is just the 25 points that are allowed. After a squeeze of 75–100%, the next morning's visit has "too uncertain to order on" in place of the slip.

### Tried, with nothing found

- 17 generated farms of 2 to 5 fields, each over weeks of visits, in three time zones, around changes of clocks, New Year and a leap day. They had 327 slips, 185 orders placed, 27 earlier slips kept and 141 deliveries, with moves and drops between. The allotment always agreed with a separate tally. Each slip agreed with its chart, its ledger, its start lists and its line on the farm list.
- Double clicks at one spot on each step's button, at four screen sizes. Escape and Undo in a number, Enter in the move's lists, and Back with the drop dialog open.
- Numbers such as ".5", "1,200" and "1e2", five more browser languages, the print layout, and the site served from a folder.
- An 86-day chart and ledger at 320 pixels. They fit, though the amounts of rain on days in a row are drawn over each other.
- A clock that jumps three days, as when a laptop wakes. The page keeps the old day for up to 15 seconds, and dates a squeeze by it, but then asks for another.
