// The order as it stands, which follows the answers and the clock.
import time { days_between }
import ../rules/answers { Placed }
import ../session
import ../wall_clock

live soonest = wall_clock.soonest(session.today, session.now, session.given.notice else 0)
live clocks = wall_clock.clocks(session.today)
pub live job = session.given.job(session.today, @soonest, clocks: @clocks)
pub live short_day = if @job is some(job) { job.short_day() } else { none }

live wishes = session.given.wishes
live wished_hour = @wishes.start.map(it => days_between(session.today, it.date) * 24 + it.hour)

pub live plans = if @job is some(job) and @short_day is some(day) {
  job.plans(job.start(day, @wished_hour))
} else {
  []
}

pub live chosen = @plans.get(@plans.find_where(plan => plan.order.flow == @wishes.flow) else 0)

// The order that's on the screen, if one is being proposed.
live showing = if session.step == :order
    and session.booking is none
    and @job is some(job)
    and @chosen is some(plan) {
  some(Placed(job, plan, session.today))
} else {
  none
}

// The page can't tell when it's closed, so the slip is noted again each minute.
task remember_shown {
  restart on @showing, session.now.ms() / 1m.ms()

  if @showing is some(latest) { session.remember_slip(latest) }
}

live on_offer =
  session.shown_slips.on_offer(session.given.district(), session.now, session.today, @soonest)

pub live earlier = @on_offer.filter(it => it.request() != @showing?.request())
