// The order as it stands, which follows the answers and the clock.
import ../session
import ../wall_clock

live soonest = wall_clock.soonest(session.today, session.now, session.given.notice else 0)
pub live job = session.given.job(session.today, @soonest)
pub live short_day = if @job is some(job) { job.short_day() } else { none }

pub live plans = if @job is some(job) and @short_day is some(day) {
  job.plans(job.start(day, none))
} else {
  []
}

pub live chosen = @plans.first()
