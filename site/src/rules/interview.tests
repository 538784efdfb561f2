import ./agronomy { Crop, Soil, Stage }
import ./answers { Feel, Squeeze }
import ./samples { amended, july, rain_on, today, usual }

fn percent(answers: Answers) -> Int? { answers.estimate(today)?.percent(:likely) }

fn squeezed_on(date: Date) -> Answers {
  amended(usual, it => it.own.squeeze = Squeeze { date, soil: :loam, feel: :moist })
}

test "a recent soaking needs no squeeze" {
  // Seven days used 2.1 of the 7.2 inches, and rain put back 0.6.
  expect percent(usual) == 79
  expect first_open(usual, today) == :order
  expect not steps(usual, today, :order).has(:squeeze)
  expect not steps(Answers {}, today, :soil).has(:squeeze)
}

test "an uncertain estimate asks for a squeeze, which can be put off for a day" {
  unsure = amended(usual, it => it.own.soak = :mostly)
  expect first_open(unsure, today) == :squeeze
  skipped = amended(unsure, it => it.own.squeeze_skipped_on = today)
  expect first_open(skipped, today) == :order
  expect first_open(skipped, july(16)) == :squeeze
}

test "with nothing to go on, the squeeze can't be put off" {
  skipped = amended(usual, it => it.own.squeeze_skipped_on = today)
  expect first_open(amended(skipped, it => it.own.soak = :forgotten), today) == :squeeze
  expect first_open(
    amended(skipped, it => it.own.watered_on.value.counted = today.plus_days(-61)),
    today,
  ) == :squeeze
}

test "a squeeze replaces the books, and the rain that it felt isn't added again" {
  expect percent(squeezed_on(today)) == 62

  // That's 4.464 inches, less 0.3 a day. The rain fell on the 12th.
  expect squeezed_on(july(12)).estimate(today)?.reserve(:likely) == 3564
  expect squeezed_on(july(11)).estimate(today)?.reserve(:likely) == 3864
}

test "a squeeze lapses at the next watering, or with another soil" {
  expect percent(squeezed_on(july(7))) == 79
  expect amended(squeezed_on(today), it => it.own.soil = :clay).own.standing_squeeze() is none
}

test "dates that haven't come are refused" {
  expect first_open(amended(usual, it => it.own.watered_on.value.counted = july(16)), today)
    == :watering
  forecast = rain_on(july(16), 1)
  expect first_open(amended(usual, it => it.sky.rain = [forecast]), today) == :rain
}

test "today's squeeze always settles it" (soil: Soil, crop: Crop, stage: Stage, feel: Feel) {
  squeeze = Squeeze { date: today, soil, feel }
  expect not needs_squeeze(
    amended(usual, it => {
      it.own.soil = soil
      it.own.crop = crop
      it.own.stage = stage
      it.own.squeeze = squeeze
    }),
    today,
  )
}

test "answers that reach the order always make a job" (given: Answers) {
  expect first_open(given, today) != :order or given.job(today, 0) is not none
}
