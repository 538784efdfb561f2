// The order as it stands, which follows the answers and the clock.
import widgets/toasts
import ../rules/hindrances { Hindrances }
import ../rules/outlook { Outlook }
import ../session
import ../wall_clock
import ../words

pub live soonest = wall_clock.soonest(session.today, session.now, session.given.terms.notice else 0)
pub live clocks = wall_clock.clocks(session.today)
pub live outlook = Outlook.of(session.farm, session.number, session.today, @soonest, @clocks)
pub live hindered = Hindrances.of(session.farm, try @outlook, session.today)

// The order that's on the screen, if one is being proposed.
live showing = if session.step == :order
    and session.placed_order is none
    and not session.is_listing {
  @outlook?.slip
} else {
  none
}

// The page can't tell when it's closed, so the slip is noted again each minute.
task remember_shown {
  restart on @showing, session.number, session.now.ms() / 1m.ms()

  if @showing is some(latest) { session.remember_slip(latest) }
}

live is_start_closed =
  @showing is not none and session.given.own.wishes.start is not none and @outlook?.wished is none

// A start that was chosen is dropped if none is open from then on.
task drop_closed_start {
  restart on @is_start_closed, session.number

  if not @is_start_closed { return }
  (some(ahead), some(start)) = (@outlook, session.given.own.wishes.start) else return
  fields =
    hindrances.closed_by(session.farm, ahead.job, session.today, start.hour_from(session.today))
  session.drop_start(start)
  if fields.is_empty() { return }
  toasts.show(
    "The start that you chose is dropped, since none from then on is clear of {words.orders_of(session.farm, fields)}.",
    kind: :warning,
    duration: 10s,
  )
}

// There may be hundreds of slips, but they're from a few days.
live slip_days = Set.of(session.shown_slips.shown.map(it => it.slip.day))
live clocks_from = Map.of(@slip_days.keys(), day => (day, wall_clock.clocks(day)))

live on_offer = session.shown_slips.on_offer(
  session.number,
  session.now,
  session.today,
  @soonest,
  slip => session.farm.refusal(session.number, slip, @clocks_from[slip.day]) is none,
)

pub live earlier = @on_offer.filter(it => it.request() != @showing?.request())
