import ./helpers { Rh, curve_of }

fn first_outside(pairs: [(F64, F64)], settle_hours: NonNegative = 0.0) -> Excursion? {
  first(curve_of(pairs), Target { range: Range { low: 45.0, high: 55.0 }, settle_hours })
}

test "touching a limit isn't leaving" {
  expect first_outside([(0.0, 45.0), (1.0, 55.0), (2.0, 55.00009), (3.0, 44.99991)]) is none
}

test "the first crossing is found within its step, though a later one is worse" {
  (rh, side) = each((60.0, Side.above), (40.0, Side.below))
  humidity = [(0.0, 50.0), (2.0, 50.0), (4.0, rh), (6.0, 50.0), (7.0, 100.0), (8.0, 0.0)]
  found = first_outside(humidity) else panic("it leaves")
  expect found.hours.is_near(3.0, 1e-4) and found.side == side and not found.is_already_outside
}

test "the last point counts" {
  expect first_outside([(0.0, 50.0), (1.0, 55.0002)]) is not none
}

test "a case can start outside" {
  expect first_outside([(7.0, 30.0), (8.0, 50.0)])
    == Excursion { hours: 7.0, side: :below, is_already_outside: true }
}

test "a step too long to measure still has a time" {
  expect first_outside([(-1e308, 55.0 + 1e-4), (1e308, 60.0)])?.hours == -1e308
}

test "what happens while a case settles doesn't count" {
  humidity = [(7.0, 30.0), (8.0, 50.0), (9.0, 90.0), (10.0, 50.0), (11.0, 50.0)]
  expect first_outside(humidity, each(2.9, 3.0, 3.5)) is none
}

test "a case that's outside when its time is up hasn't settled, though that step ends inside" {
  (rh, side) = each((60.0, Side.above), (40.0, Side.below))
  humidity = [(7.0, rh), (11.0, 50.0)]
  expect first_outside(humidity, 1.75) == Excursion { hours: 8.75, side, is_already_outside: true }
  expect first_outside(humidity, 2.0) is none
}

test "a peak at the very end of the settling time counts" {
  expect first_outside([(7.0, 50.0), (8.0, 55.0002), (9.0, 50.0)], 1.0)
    == Excursion { hours: 8.0, side: :above, is_already_outside: true }
}

test "a case can settle from above and leave below in one step" {
  found = first_outside([(0.0, 60.0), (20.0, 40.0)], 10.0) else panic("it leaves")
  expect found.hours.is_near(15.0001, 1e-9)
    and found.side == :below
    and not found.is_already_outside
}

// From 42 to 58 % RH, so a little beyond each limit.
fn near_range(rh: Rh) -> F64 { 42.0 + F64(rh) * 0.16 }

// Starts at hour -100. Each of the rest is a gap in hours, and the humidity after it.
fn wandering(first_rh: F64, rest: [(u8, Rh)]) -> List<(F64, F64)> {
  var pairs: List<(F64, F64)> = [(-100.0, first_rh)], hours = -100.0
  for (gap, rh) in rest {
    hours += F64(gap) + 0.01
    pairs.push((hours, near_range(rh)))
  }

  pairs
}

// For a case that's inside when its settling time ends.
fn expect_inside_until_found(pairs: [(F64, F64)], settle_hours: NonNegative) {
  (humidity, found) = (curve_of(pairs), first_outside(pairs, settle_hours))
  settled = humidity.first().x + settle_hours
  until = humidity.range(settled, found?.hours else humidity.last().x)
  expect until.low > 44.99989 and until.high < 55.00011
  if found is some(exit) {
    limit = if exit.side == :below { 44.9999 } else { 55.0001 }
    expect humidity.at(exit.hours).is_near(limit, 1e-7)
    expect exit.hours >= settled and not exit.is_already_outside
  }
}

test "a case is inside until the time that's found, and at a limit then" (rest: List<(u8, Rh)>) {
  expect_inside_until_found(wandering(50.0, rest), 0.0)
}

test "once settled, a case is inside until the time that's found" (
  first_rh: Rh,
  rest: List<(u8, Rh)>,
  share: u8,
) {
  pairs = wandering(near_range(first_rh), rest)
  humidity = curve_of(pairs)
  settle_hours = (humidity.last().x + 100.0) * F64(share) / 256.0
  settled = settle_hours - 100.0
  if 44.9999 <= humidity.at(settled) <= 55.0001 {
    expect_inside_until_found(pairs, settle_hours)
  } else {
    side = if humidity.at(settled) < 50.0 { Side.below } else { Side.above }
    expect first_outside(pairs, settle_hours)
      == Excursion { hours: settled, side, is_already_outside: true }
  }
}
