// The slips that the page has shown, as they're saved. Any of them may have been phoned in, just
// before the clock moved the slip on.
import json { Json }
import time { Date }
import ./canal { Hour }
import ./farm { first_field }
import ./slip { Slip }

const time_on_offer = 24h * 14

pub data ShownSlip { slip: Slip, last_shown: Moment, field: Int = first_field }

// The one that was shown last comes last.
pub data ShownSlips { shown: List<ShownSlip> = [] }

pub ShownSlip is Json { slip as "placed" }
pub ShownSlips is Json

fn ShownSlip.is_recent(self, now: Moment) -> Bool { now - @last_shown <= time_on_offer }

fn ShownSlip.is_same_as(self, field: Int, other: Slip) -> Bool {
  (@field, @slip.day, @slip.spoken_for) == (field, other.day, other.spoken_for)
    and @slip.order == other.order
}

pub fn ShownSlips.remember(edit self, field: Int, slip: Slip, now: Moment) {
  claim @shown.last() == ShownSlip { slip, last_shown: now, field }

  // No slip is lost within 14 days, except to one for the same field and order on the same day.
  claim every shown in old @shown {
    now - shown.last_shown > 336h or shown.is_same_as(field, slip) or @shown.has(shown)
  }

  @shown.retain(shown => shown.is_recent(now) and not shown.is_same_as(field, slip))
  @shown.push(ShownSlip { slip, last_shown: now, field })
}

pub fn ShownSlips.forget(edit self, field: Int) {
  claim @shown == old @shown.filter(shown => shown.field != field)

  @shown.retain(shown => shown.field != field)
}

// A field's slips that the clock has moved on from and that still fit, with the latest copy of each
// request.
pub fn ShownSlips.on_offer(
  self,
  field: Int,
  now: Moment,
  today: Date,
  soonest: Hour,
  fits: fn(Slip) -> Bool,
) -> List<Slip> {
  var offered = List<Slip>()
  for shown in @shown {
    slip = shown.slip
    is_earlier = slip.day < today or slip.order.start < soonest
    if not (shown.field == field and is_earlier and shown.is_recent(now) and fits(slip)) {
      continue
    }

    offered.retain(other => other.request() != slip.request())
    offered.push(slip)
  }

  offered
}
