// The slips that the page has shown, as they're saved. Any of them may have been phoned in, just
// before the clock moved the slip on.
import json { Json }
import ./answers { Placed }
import ./canal { District }

const time_on_offer = 24h * 14

pub data ShownSlip { placed: Placed, last_shown: Moment }

// The one that was shown last comes last.
pub data Slips { shown: List<ShownSlip> = [] }

pub ShownSlip is Json
pub Slips is Json

fn ShownSlip.is_recent(self, now: Moment) -> Bool { now - @last_shown <= time_on_offer }

fn ShownSlip.asks_the_same(self, other: Placed) -> Bool {
  @placed.request() == other.request() and @placed.order.district == other.order.district
}

pub fn Slips.remember(edit self, placed: Placed, now: Moment) {
  claim @shown.last() == ShownSlip { placed, last_shown: now }

  // No slip is lost within 14 days, except to one for the same water on the same terms.
  claim every slip in old @shown {
    now - slip.last_shown > 336h or slip.asks_the_same(placed) or @shown.has(slip)
  }

  @shown.retain(slip => slip.is_recent(now) and not slip.asks_the_same(placed))
  @shown.push(ShownSlip { placed, last_shown: now })
}

// Those that can still be kept as placed.
pub fn Slips.on_offer(self, terms: District?, now: Moment) -> List<Placed> {
  @shown
    .filter(slip => slip.is_recent(now) and slip.placed.order.district == terms)
    .map(slip => slip.placed)
}
