import ./helpers { curve_of }

fn first_outside(pairs: [(F64, F64)]) -> Excursion? {
  first(curve_of(pairs), Range { low: 45.0, high: 55.0 })
}

test "touching a limit isn't leaving" {
  expect first_outside([(0.0, 45.0), (1.0, 55.0), (2.0, 55.00009), (3.0, 44.99991)]) is none
}

test "the first crossing is found within its step, though a later one is worse" {
  (rh, side) = each((60.0, Side.above), (40.0, Side.below))
  history = [(0.0, 50.0), (2.0, 50.0), (4.0, rh), (6.0, 50.0), (7.0, 100.0), (8.0, 0.0)]
  found = first_outside(history) else panic("it leaves")
  expect found.hours.is_near(3.0, 1e-4) and found.side == side and not found.is_from_start
}

test "the last point counts" {
  expect first_outside([(0.0, 50.0), (1.0, 55.0002)]) is not none
}

test "a case can start outside" {
  expect first_outside([(7.0, 30.0), (8.0, 50.0)])
    == Excursion { hours: 7.0, side: :below, is_from_start: true }
}
