// The slips that the page has shown, as they're saved. Any of them may have been phoned in, just
// before the clock moved the slip on.
import json { Json }
import time { Date }
import ./answers { Placed }
import ./canal { Hour }
import ./farm { first_field }

const time_on_offer = 24h * 14

pub data ShownSlip { placed: Placed, last_shown: Moment, field: Int = first_field }

// The one that was shown last comes last.
pub data Slips { shown: List<ShownSlip> = [] }

pub ShownSlip is Json
pub Slips is Json

fn ShownSlip.is_recent(self, now: Moment) -> Bool { now - @last_shown <= time_on_offer }

fn ShownSlip.is_same_as(self, field: Int, other: Placed) -> Bool {
  (@field, @placed.day, @placed.spoken_for) == (field, other.day, other.spoken_for)
    and @placed.order == other.order
}

pub fn Slips.remember(edit self, field: Int, placed: Placed, now: Moment) {
  claim @shown.last() == ShownSlip { placed, last_shown: now, field }

  // No slip is lost within 14 days, except to one for the same field and order on the same day.
  claim every slip in old @shown {
    now - slip.last_shown > 336h or slip.is_same_as(field, placed) or @shown.has(slip)
  }

  @shown.retain(slip => slip.is_recent(now) and not slip.is_same_as(field, placed))
  @shown.push(ShownSlip { placed, last_shown: now, field })
}

pub fn Slips.forget(edit self, field: Int) {
  claim @shown == old @shown.filter(slip => slip.field != field)

  @shown.retain(slip => slip.field != field)
}

// A field's slips that the clock has moved on from and that still fit, with the latest copy of each
// request.
pub fn Slips.on_offer(
  self,
  field: Int,
  now: Moment,
  today: Date,
  soonest: Hour,
  fits: fn(Placed) -> Bool,
) -> List<Placed> {
  var offered = List<Placed>()
  for slip in @shown {
    placed = slip.placed
    is_earlier = placed.day < today or placed.order.start < soonest
    if not (slip.field == field and is_earlier and slip.is_recent(now) and fits(placed)) {
      continue
    }

    offered.retain(other => other.request() != placed.request())
    offered.push(placed)
  }

  offered
}
