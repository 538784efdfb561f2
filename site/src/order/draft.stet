// The order as it stands, which follows the answers and the clock.
import ../rules/outlook { Outlook }
import ../session
import ../wall_clock

pub live soonest = wall_clock.soonest(session.today, session.now, session.given.notice else 0)
pub live clocks = wall_clock.clocks(session.today)
pub live outlook = Outlook.of(session.farm, session.number, session.today, @soonest, @clocks)

// The order that's on the screen, if one is being proposed.
live showing = if session.step == :order and session.booking is none {
  @outlook?.slip
} else {
  none
}

// The page can't tell when it's closed, so the slip is noted again each minute.
task remember_shown {
  restart on @showing, session.number, session.now.ms() / 1m.ms()

  if @showing is some(latest) { session.remember_slip(latest) }
}

// There may be hundreds of slips, but they're from a few days.
live slip_days = Set.of(session.shown_slips.shown.map(slip => slip.placed.day))
live clocks_from = Map.of(@slip_days.keys(), day => (day, wall_clock.clocks(day)))

live on_offer = session.shown_slips.on_offer(
  session.number,
  session.now,
  session.today,
  @soonest,
  placed => session.farm.refusal(session.number, placed, @clocks_from[placed.day]) is none,
)

pub live earlier = @on_offer.filter(it => it.request() != @showing?.request())
