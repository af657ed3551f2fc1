import ./helpers { Rh, curve_of }

fn first_outside(pairs: [(F64, F64)]) -> Excursion? {
  first(curve_of(pairs), Range { low: 45.0, high: 55.0 })
}

test "touching a limit isn't leaving" {
  expect first_outside([(0.0, 45.0), (1.0, 55.0), (2.0, 55.00009), (3.0, 44.99991)]) is none
}

test "the first crossing is found within its step, though a later one is worse" {
  (rh, side) = each((60.0, Side.above), (40.0, Side.below))
  history = [(0.0, 50.0), (2.0, 50.0), (4.0, rh), (6.0, 50.0), (7.0, 100.0), (8.0, 0.0)]
  found = first_outside(history) else panic("it leaves")
  expect found.hours.is_near(3.0, 1e-4) and found.side == side and not found.is_from_start
}

test "the last point counts" {
  expect first_outside([(0.0, 50.0), (1.0, 55.0002)]) is not none
}

test "a case can start outside" {
  expect first_outside([(7.0, 30.0), (8.0, 50.0)])
    == Excursion { hours: 7.0, side: :below, is_from_start: true }
}

test "a history is inside until the time that's found, and at a limit then" (rest: List<(u8, Rh)>) {
  var pairs: List<(F64, F64)> = [(-100.0, 50.0)], hours = -100.0
  for (gap, rh) in rest {
    hours += F64(gap) + 0.01
    pairs.push((hours, 42.0 + F64(rh) * 0.16))
  }

  history = curve_of(pairs)
  found = first_outside(pairs)
  until = history.range(-100.0, found?.hours else hours)
  expect until.low > 44.99989 and until.high < 55.00011
  if found is some(exit) {
    limit = if exit.side == :below { 44.9999 } else { 55.0001 }
    expect history.at(exit.hours).is_near(limit, 1e-7) and not exit.is_from_start
  }
}

test "a step too long to measure still has a time" {
  expect first_outside([(-1e308, 55.0 + 1e-4), (1e308, 60.0)])?.hours == -1e308
}
