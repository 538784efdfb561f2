// The slips that the page has shown, as they're saved. Any of them may have been phoned in, just
// before the clock moved the slip on.
import json { Json }
import time { Date }
import ./answers { Placed }
import ./canal { District, Hour }

const time_on_offer = 24h * 14

pub data ShownSlip { placed: Placed, last_shown: Moment }

// The one that was shown last comes last.
pub data Slips { shown: List<ShownSlip> = [] }

pub ShownSlip is Json
pub Slips is Json

fn ShownSlip.is_recent(self, now: Moment) -> Bool { now - @last_shown <= time_on_offer }

fn ShownSlip.is_same_as(self, other: Placed) -> Bool {
  @placed.day == other.day and @placed.order == other.order
}

pub fn Slips.remember(edit self, placed: Placed, now: Moment) {
  claim @shown.last() == ShownSlip { placed, last_shown: now }

  // No slip is lost within 14 days, except to one for the same order on the same day.
  claim every slip in old @shown {
    now - slip.last_shown > 336h or slip.is_same_as(placed) or @shown.has(slip)
  }

  @shown.retain(slip => slip.is_recent(now) and not slip.is_same_as(placed))
  @shown.push(ShownSlip { placed, last_shown: now })
}

// Those on these terms that the clock has moved on from, with the latest copy of each request.
pub fn Slips.on_offer(
  self,
  terms: District?,
  now: Moment,
  today: Date,
  soonest: Hour,
) -> List<Placed> {
  var offered = List<Placed>()
  for slip in @shown {
    placed = slip.placed
    is_earlier = placed.day < today or placed.order.start < soonest
    if not (is_earlier and slip.is_recent(now) and placed.order.district == terms) { continue }
    offered.retain(other => other.request() != placed.request())
    offered.push(placed)
  }

  offered
}
