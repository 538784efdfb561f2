// Compares everything from the answers to the order with a plain model of README.md's rules. The
// two share only the figures in agronomy.stet.
import format { Flat }
import time { Date }
import ./agronomy { Crop, Method, Soil, Stage, Weather, daily_demand, root_zone }
import ./answers {
  Answers, EnteredDate, Feel, Inches, OwnAnswers, Rain, Sky, Soak, Squeeze, Start, Terms, Wishes,
}
import ./canal { AcreFeet, ClockHour, Flow }
import ./clocks { Clocks }
import ./farm { Delivery, Farm }
import ./interview
import ./outlook { Outlook }
import ./plan { Acres }
import ./slip { DryDays, Slip }
import ./timeline { Timeline }

const today = Date { year: 2028, month: 3, day: 4 }

type Ago = Int where 0 <= it <= 20
type Amount = Int where 1 <= it <= 40

// Rain and flows are in tenths. Few values are drawn, so that dates often fall together.
data Model {
  soil: Soil,
  crop: Crop,
  stage: Stage,
  // The stage that was chosen three weeks ago, and how long ago `stage` replaced it.
  first_stage: (Stage, Ago)?,
  // The weather was first given so many days ago, and then the forecast may have been changed.
  past: Weather,
  coming: Weather,
  weather_given: Ago,
  new_forecast: (Ago, Weather)?,
  method: Method,
  soak: Soak,
  watered: Ago,
  squeeze: (Ago, Feel)?,
  rain: List<(Ago, Amount)>,
  acres: Amount,
  flows: [Amount; 3],
  allotment_tenths: u8,
  travel: Amount,
  longest_run: Amount,
  gate_hours: (ClockHour, ClockHour),
  soonest: u8,
}

data Offer {
  start: Int,
  flow: Int,
  hours: Int,
  volume: Int,
  dry_days: Int,
  stays_short: Bool,
  filled_to: Int,
}

fn date(ago: Ago) -> Date { today.plus_days(-ago) else panic("no such day") }

fn Model.opens(self) -> ClockHour { min(@gate_hours.0, @gate_hours.1) }
fn Model.closes(self) -> ClockHour { max(@gate_hours.0, @gate_hours.1) }

fn Model.answers(self) -> Answers {
  var given = Answers {
    own: OwnAnswers {
      soil: @soil,
      crop: @crop,
      method: @method,
      soak: @soak,
      watered_on: Flat(EnteredDate { counted: date(@watered) }),
      squeeze: @squeeze.map(it => Squeeze { date: date(it.0), soil: @soil, feel: it.1 }),
      acres: Acres.units(@acres * 100),
    },
    sky: Sky {
      rain: List.filled_by(@rain.size, id => Rain {
        id,
        date: EnteredDate { counted: date(@rain[id].0) },
        inches: Inches.units(@rain[id].1 * 10),
      }),
    },
    terms: Terms {
      flows: @flows.map(flow => Flow.units(flow * 10)),
      travel: @travel,
      longest_run: @longest_run,
      first_start: @opens(),
      last_start: @closes(),
    },
    allotment: AcreFeet.units(Int(@allotment_tenths) * 10),
  }

  if @first_stage is some((stage, _)) { given.set_stage(stage, today.plus_days(-21) else today) }
  given.set_stage(@stage, date(@first_stage?.1 else 0))
  given.sky.set_lately(@past, date(@weather_given))
  given.sky.set_forecast(@coming, date(@weather_given))
  if @new_forecast is some((ago, weather)) and ago <= @weather_given {
    given.sky.set_forecast(weather, date(ago))
  }

  given
}

fn Model.weather(self, day: Int) -> Weather {
  if @new_forecast is some((ago, weather)) and -@weather_given <= -ago <= day { return weather }
  if day < -@weather_given { @past } else { @coming }
}

// How many days ago the books open, how full the soil was, and whether a squeeze found that.
fn Model.opening(self) -> (Int, Int, Bool)? {
  if @squeeze is some((ago, feel)) and (ago <= @watered or @soak == :forgotten) {
    return (ago, 12 + 25 * Int(feel), true)
  }

  if @soak == :forgotten { none } else { (@watered, 100 - 20 * Int(@soak), false) }
}

// Each day from today on: the most that the soil holds, and whether it ends dry. The canal's water
// is added an hour at a time. Rain that's late falls after its day's squeeze.
fn Model.days(
  self,
  count: Int,
  arrival: Int = 0,
  flow: Int = 0,
  hours: Int = 0,
  is_rain_late: Bool = false,
) -> List<(Int, Bool)> {
  zone = root_zone(@soil, @crop, @stage)
  (ago, percent, is_squeeze) = @opening() else panic("nothing is known")
  var reserve: Int = zone.capacity * percent / 100, cubic_feet = 0, soaked_in = 0
  var days = List<(Int, Bool)>()
  for day in -ago..count {
    for (fell, tenths) in @rain {
      was_felt = is_squeeze and fell == ago and not is_rain_late
      if fell == -day and not was_felt { reserve += tenths * 100 }
    }

    for hour in day * 24..day * 24 + 24 {
      if arrival <= hour < arrival + hours { cubic_feet += flow * 360 }
    }

    depth = cubic_feet * 120 * @method.efficiency / (@acres * 43_560)
    peak: Int = min(reserve + depth - soaked_in, zone.capacity)
    soaked_in = depth
    had = if @first_stage is some((stage, replaced)) and day < -replaced { stage } else { @stage }
    demand =
      max(daily_demand(@crop, had, @weather(day)), daily_demand(@crop, @stage, @weather(day)))
    reserve = max(0, peak - demand * min(peak, zone.stress_line) / zone.stress_line)
    if day >= 0 { days.push((peak, reserve < zone.stress_line)) }
  }

  days
}

fn Model.start(self, short_day: Int) -> Int {
  var start = Int(@soonest)
  while not (@opens() <= start % 24 <= @closes()) { start += 1 }
  for hour in start..=short_day * 24 - @travel {
    if hour % 24 == @opens() { start = hour }
  }

  start
}

// Adds an hour at a time, until the soil is full or another can't be had.
fn Model.offer(self, start: Int, flow: Int) -> Offer? {
  var offer: Offer? = none
  arrival = start + @travel
  for hours in 1..=@longest_run {
    if flow * 3600 * hours > Int(@allotment_tenths) * 43_560 { break }
    days = @days((arrival + hours - 1) / 24 + 1, arrival: arrival, flow: flow, hours: hours)
    (filled_to, stays_short) = days[days.size - 1]
    volume = (flow * 36_000 * hours).ceil_div(43_560)
    offer = Offer {
      start,
      flow,
      hours,
      volume,
      dry_days: days.count(day => day.1),
      stays_short,
      filled_to,
    }

    if filled_to == root_zone(@soil, @crop, @stage).capacity { break }
  }

  offer
}

// A crop that stays short goes on having dry days, so those are counted well past any run's end.
fn Model.dry_days_in_all(self, offer: Offer) -> Int {
  if not offer.stays_short { return offer.dry_days }
  days = @days(45, arrival: offer.start + @travel, flow: offer.flow, hours: offer.hours)
  days.count(day => day.1)
}

test "the orders agree with a plain model, and the chart shades the days that they state" (
  model: Model,
) {
  found = model.answers().job(today, model.soonest)
  expect (found is none) == (model.opening() is none)
  job = found else return

  unwatered = model.days(30)
  expect job.count_dry(job.unwatered()) == unwatered.count(day => day.1)
  expect job.short_day() == unwatered.find_where(day => day.1)
  short_day = job.short_day() else return

  plans = job.plans(job.start(short_day, none))
  offers = plans.map(plan => {
    Slip { order, dry_days, stays_short, .. } = Slip(job, plan, today)
    Offer {
      start: order.start,
      flow: order.flow.units / 10,
      hours: order.hours,
      volume: order.volume().units,
      dry_days,
      stays_short,
      filled_to: plan.filled_to(),
    }
  })

  modeled = model.flows.filter_map(flow => model.offer(model.start(short_day), flow))
  expect offers == modeled.sorted_by(
    it => (it.stays_short, model.dry_days_in_all(it), -it.filled_to, it.volume, it.hours)
  )

  for plan in plans {
    shown = Timeline(job, plan)
    expect List.filled_by(shown.likely.size, day => shown.is_dry(day)).count(it => it)
      == plan.dry_days()
    expect shown.likely[shown.today..shown.today + plan.days.size] == plan.days
  }
}

test "the range has the reserve in it, whether a day's rain came before its squeeze or after" (
  model: Model,
  is_rain_late: Bool,
) {
  known = model.answers().estimate(today) else return

  // A squeeze that was taken today has the last word.
  (reserve, _) = model.days(1, is_rain_late: is_rain_late and known.days_ago > 0)[0]
  expect known.reserve(:driest) <= reserve <= known.reserve(:wettest)
}

test "a delivery costs the hours that ran, and asks how it soaked in just if they reach 60%" (
  model: Model,
  cut_after: Amount,
) {
  job = model.answers().job(today, model.soonest) else return
  start = job.start(job.short_day() else return, none)
  slip = Slip(job, job.plans(start).last() else return, today)
  (arrival, flow) = (start + model.travel, slip.order.flow.units / 10)
  hours = min(cut_after, slip.order.hours)
  var saved = Farm(model.answers())
  saved.place(1, slip)
  saved.record_delivery(1, Delivery { slip, hours, ended_on: today }, today)
  var given = saved.answers(1)

  used = (flow * 36_000 * hours).ceil_div(43_560)
  expect given.allotment?.units == Int(model.allotment_tenths) * 10 - used

  days = model.days((arrival + hours - 1) / 24 + 1, arrival: arrival, flow: flow, hours: hours)
  is_short = days[days.size - 1].0 * 5 < root_zone(model.soil, model.crop, model.stage).capacity * 3
  expect (interview.first_open(given, today) == :watering) != is_short
  given.own.set_soak(:light, today)
  given.own.skip_squeeze(today)
  expect (given.job(today, 0) is none) == is_short
}

type DaysAhead = Int where 0 <= it <= 30

test "a moved order's dry days, chart and delivery agree with the plain model" (
  model: Model,
  moves: [(DaysAhead, ClockHour); 3],
  cut_after: Amount,
) {
  job = model.answers().job(today, model.soonest) else return
  first_plan = job.plans(job.start(job.short_day() else return, none)).last() else return
  slip = Slip(job, first_plan, today)
  (flow, hours) = (slip.order.flow.units / 10, slip.order.hours)
  var saved = Farm(model.answers())
  saved.place(1, slip)
  unmoved = copy saved

  var start: Int = slip.order.start
  for (day, hour) in moves {
    is_allowed = model.opens() <= hour <= model.closes()
    expect (saved.move_order(1, slip, day * 24 + hour) is none) == is_allowed
    if is_allowed { start = day * 24 + hour }

    arrival = start + model.travel
    days = model.days((arrival + hours - 1) / 24 + 1, arrival: arrival, flow: flow, hours: hours)
    expect saved.placed_orders[1].dry_days(Clocks {})
      == DryDays { count: days.count(it => it.1), is_at_least: days[days.size - 1].1 }
    (_, plan) = saved.placed_orders[1].forecast(Clocks {}) else panic("no forecast")
    shown = Timeline(job, plan)
    expect List
        .filled_by(shown.likely.size, it => it - shown.today)
        .filter(it => shown.is_dry(it + shown.today))
      == List.filled_by(days.size, it => it).filter(it => days[it].1)
  }

  var back = copy saved
  back.move_order(1, slip, slip.order.start)
  expect back == unmoved and back.placed_orders[1].forecast(Clocks {})?.1 == first_plan

  (arrival, ran) = (start + model.travel, min(cut_after, hours))
  delivery = Delivery {
    slip,
    moved_to: saved.placed_orders[1].moved_to,
    hours: ran,
    ended_on: today,
  }

  expect saved.record_delivery(1, delivery, today)
  days = model.days((arrival + ran - 1) / 24 + 1, arrival: arrival, flow: flow, hours: ran)
  is_short = days[days.size - 1].0 * 5 < root_zone(model.soil, model.crop, model.stage).capacity * 3
  expect (saved.answers(1).own.watered_on.value.counted is none) == is_short
  used = (flow * 36_000 * ran).ceil_div(43_560)
  expect saved.shared.allotment?.units == Int(model.allotment_tenths) * 10 - used
}

// Another field's order, which starts within a few days of the usual start.
data Neighbor { days: Ago, hour: ClockHour, hours: Amount }

// The offers from a start whose whole run is clear of the hours that are taken, with the best
// first.
fn Model.clear_offers(self, start: Int, taken: Set<Int>) -> List<Offer> {
  if start < @soonest or not (@opens() <= start % 24 <= @closes()) { return [] }
  offers = @flows
    .filter_map(flow => @offer(start, flow))
    .filter(offer => not List.filled_by(offer.hours, hour => start + hour).any(it => taken.has(it)))
  offers.sorted_by(it => (it.stays_short, @dry_days_in_all(it), -it.filled_to, it.volume, it.hours))
}

fn Model.open_start(self, short_day: Int, chosen: Int?, taken: Set<Int>) -> Int? {
  hours = List.filled_by(31 * 24, hour => hour)
  if chosen is some(from)
      and hours.first_where(it => it >= from and not @clear_offers(it, taken).is_empty())
        is some(hour) {
    return hour
  }

  timely = hours.filter(hour => hour + @travel <= short_day * 24).reversed()
  ([@start(short_day)] + timely + hours).first_where(it => not @clear_offers(it, taken).is_empty())
}

test "beside other fields' orders, the start and the flows agree with the plain model" (
  model: Model,
  neighbors: [Neighbor; 4],
  chosen: (Ago, ClockHour)?,
) {
  set_time_limit(120s)

  if model.opening() is none { return }
  short_day = model.days(30).find_where(day => day.1) else return
  var farm = Farm(model.answers()), taken = Set<Int>()
  farm.answer(1, Answers { ..model.answers(), allotment: 1000 })
  for neighbor in neighbors {
    number = farm.add_field() else panic("no room")
    terms = farm.answers(1).district() else panic("no terms")
    near = model.start(short_day) + (neighbor.days % 5 - 2) * 24 + neighbor.hour - 12
    start = terms.next_start(max(0, near), Clocks {})
    order = terms.order(start, terms.flows[0], neighbor.hours) else panic("no order")
    hours = List.filled_by(order.hours, hour => start + hour)
    slip = Slip { day: today, order, dry_days: 0 }
    expect (farm.place(number, slip) is none) == not hours.any(hour => taken.has(hour))
    if farm.placed_orders.has(number) {
      for hour in hours { taken.add(hour) }
    }
  }

  // What's free is the model's allotment.
  free = AcreFeet.units(Int(model.allotment_tenths) * 10)
  farm.answer(1, Answers { ..model.answers(), allotment: farm.held() + free })
  wished = chosen.map(it => Start { date: today.plus_days(it.0) else today, hour: it.1 })
  farm.wish(1, Wishes { start: wished })

  ahead = Outlook.of(farm, 1, today, model.soonest, Clocks {}) else panic("no job")
  start = model.open_start(short_day, chosen.map(it => it.0 * 24 + it.1), taken)
  expect ahead.slip?.order.start == start
  offers = model.clear_offers(start else return, taken)
  expect ahead.plans.map(it => (it.order.flow.units / 10, Int(it.order.hours), it.dry_days()))
    == offers.map(it => (it.flow, it.hours, it.dry_days))

  // Whatever is proposed can be placed.
  expect farm.place(1, ahead.slip else panic("no slip")) is none
}
