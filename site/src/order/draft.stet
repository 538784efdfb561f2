// The order as it stands, which follows the answers and the clock.
import time { days_between }
import ../session
import ../wall_clock

live soonest = wall_clock.soonest(session.today, session.now, session.given.notice else 0)
pub live job = session.given.job(session.today, @soonest)
pub live short_day = if @job is some(job) { job.short_day() } else { none }

live wishes = session.given.wishes
live wished_hour = @wishes.start.map(it => days_between(session.today, it.date) * 24 + it.hour)

pub live plans = if @job is some(job) and @short_day is some(day) {
  job.plans(job.start(day, @wished_hour))
} else {
  []
}

pub live chosen = @plans.get(@plans.find_where(plan => plan.order.flow == @wishes.flow) else 0)
