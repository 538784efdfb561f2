import test_tabs { BrowserTab, css }
import ../helpers { come_back, on_slip, open_with, parched }

with test_tabs

const offer = "Did you place an earlier slip?"
const first_slip = "Wed, Mar 3 at 9:00 AM, 15 cfs for 24 hours"

test "a slip that was phoned in can be kept after the page is closed" {
  tab = come_back(open_with(parched), 5m)
  expect on_slip(tab, "Start") == "Wed, Mar 3 at 10:00 AM"
  for target in [offer, first_slip] { tab.click(target) }
  expect tab.is_visible("Water is due Wed, Mar 3 at 3:00 PM")
}
