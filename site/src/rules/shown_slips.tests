import ./samples { slip_of, today }

fn hours_on_offer(slips: ShownSlips, field: Int) -> List<Int> {
  slips
    .on_offer(field, Clock.now(), today, 55, it => it.order.hours != 3)
    .map(it => Int(it.order.hours))
}

test "each field has its own slips, even for the same order, and just those that fit are offered" {
  var slips = ShownSlips {}
  for (field, hours) in [(1, 1), (2, 1), (2, 2), (2, 3)] {
    slips.remember(field, slip_of(hours), Clock.now())
  }

  expect hours_on_offer(slips, 1) == [1] and hours_on_offer(slips, 2) == [1, 2]
  slips.forget(2)
  expect hours_on_offer(slips, 1) == [1] and hours_on_offer(slips, 2).is_empty()
}
