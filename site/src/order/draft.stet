// The order as it stands, which follows the answers and the clock.
import time { days_between }
import ../rules/answers { Placed }
import ../session
import ../wall_clock

live soonest = wall_clock.soonest(session.today, session.now, session.given.notice else 0)
live clocks = wall_clock.clocks(session.today)
pub live job = session.given.job(session.today, @soonest, clocks: @clocks)
pub live short_day = if @job is some(job) { job.short_day() } else { none }

live wishes = session.given.wishes
live wished_hour = @wishes.start.map(it => days_between(session.today, it.date) * 24 + it.hour)

pub live plans = if @job is some(job) and @short_day is some(day) {
  job.plans(job.start(day, @wished_hour))
} else {
  []
}

pub live chosen = @plans.get(@plans.find_where(plan => plan.order.flow == @wishes.flow) else 0)

// The order that's on the screen, if one is being proposed.
live showing = if session.step == :order
    and session.given.placed is none
    and @job is some(job)
    and @chosen is some(plan) {
  some(Placed(job, plan, session.today))
} else {
  none
}

// Any order that was shown may have been phoned in, just before the clock moved the slip on.
var shown: List<Placed> = []

task remember_shown {
  restart on @showing

  latest = @showing else return
  @shown.retain(other => other.request() != latest.request())
  @shown.push(latest)
}

// Those that the page would no longer write, though the district's terms are the same.
pub live earlier = @shown.filter(it => {
  (it.day < session.today or it.order.start < @soonest)
    and it.order.district == session.given.district()
    and it.request() != @showing?.request()
})
