import ./pins { Pins }

fn fit(group_count: Size, bits: Bits) -> Fit {
  Fit { grouping: Grouping.finest(Pins.empty(group_count)), bits }
}

test "the shortest description is kept for each number of groups" {
  var trials = Trials()
  for later in [fit(3, 50.0), fit(1, 45.0), fit(3, 40.0), fit(3, 60.0)] { trials.record(later) }
  expect trials.summary()
    == [Trial { group_count: 1, bits: 45.0 }, Trial { group_count: 3, bits: 40.0 }]
  expect trials.best() == fit(3, 40.0)
}

test "a tie goes to fewer groups" {
  (first, second) = each((2, 3), (3, 2))
  var trials = Trials()
  trials.record(fit(first, 40.0))
  trials.record(fit(second, 40.0))
  expect trials.best() == fit(2, 40.0)
}

test "halving the gaps finds the bottom of a valley" {
  bottom = each(1..41)
  var trials = Trials()
  trials.record(fit(40, F64(40 - bottom)))
  trials.record(fit(1, F64(bottom - 1)))
  while trials.next_group_count() is some(count) {
    expect trials.above(count) is some(start) and start.grouping.group_count > count
    trials.record(fit(count, F64((count - bottom).abs())))
  }

  expect trials.best() == fit(bottom, 0.0) and trials.fits.size <= 12
}
