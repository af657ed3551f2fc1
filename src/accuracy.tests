// Compares the simulation with the exact solution, on cases that the explicit model can't reach.
import math { tau }
import random
import ./curve { Curve, Range }
import ./exact
import ./excursion { Target }
import ./helpers { Rh, Shape, curve_of, isotherm_of, plain_case }
import ./isotherm { Isotherm }
import ./model { Case }
import ./simulation { Start, simulate }

// README.md gives 0.01 % RH. Asking for a tenth of that notices a loss of accuracy on the cases
// that are tried before it breaks the promise on those that aren't.
const accuracy = 0.001

fn expect_exact(case: Case, room: Curve, start: Start) {
  humidity = simulate(case, room, start).humidity
  exact.follow(case, room, start, (hours, rh) => {
    expect humidity.at(hours).is_near(rh, accuracy)
  })
}

// The case lags steadily behind the room, so its steps are long when it gets to the notch.
test "a step doesn't pass over a notch in the isotherm" {
  case = Case {
    ..plain_case(),
    leak_per_day: 24.0,
    exchange_per_hour: 100.0,
    isotherm: isotherm_of("0,0\n55,0.22\n55.5,0.228\n57,0.228\n100,0.4"),
  }

  room = curve_of([(0.0, 20.0), (1000.0, 80.0)])
  expect_exact(case, room, Start { air_rh: 20.0, gel_rh: 20.0 })
}

test "a lot of slow gel pulls the air over a cliff" {
  case = Case {
    ..plain_case(),
    gel_grams: 1e5,
    exchange_per_hour: 1e-3,
    isotherm: isotherm_of(Shape.cliff.lines),
  }

  room = curve_of([(0.0, 50.0), (1.0, 50.0)])
  expect_exact(case, room, Start { air_rh: F64(each(70..80)), gel_rh: 5.0 })
}

// These are runs in which a step happens to end just beside the cliff.
test "fast gel that rests on a cliff isn't rejected" {
  (grams, first, last) = each((100.0, 22.0, 71.0), (1000.0, 22.0, 82.0), (10.0, 44.0, 84.0))
  case = Case {
    ..plain_case(),
    gel_grams: grams,
    exchange_per_hour: 1e9,
    isotherm: isotherm_of(Shape.cliff.lines),
  }

  room = curve_of([(0.0, first), (8760.0, last)])
  expect_exact(case, room, Start { air_rh: first, gel_rh: first })
}

// The gel takes the air down to 44 % RH at once, and the leak brings it back to the cliff.
test "the first step doesn't pass over a dip that ends where it began" {
  case = Case {
    ..plain_case(),
    leak_per_day: 48.0,
    gel_grams: 10.0,
    exchange_per_hour: 1e8,
    isotherm: isotherm_of(Shape.cliff.lines),
  }

  room = curve_of([(0.0, 90.0), (1000.0, 90.0)])
  expect_exact(case, room, Start { air_rh: 50.0, gel_rh: 14.0 })
}

// Returns a number from one power of ten to another, and is as likely to choose each decade.
fn spread(edit rng: random.Rng, lowest: F64, highest: F64) -> F64 {
  10.0.pow(lowest + (highest - lowest) * rng.float())
}

// A straight line, with level stretches, cliffs and notches along it.
fn rough_isotherm(edit rng: random.Rng) -> Isotherm {
  slope = if rng.chance(0.3) { 0.0 } else { spread(edit rng, -4.0, -2.0) }
  var lines = "0,0\n", rh = 20.0 * rng.float() + 1.0, raised = 0.0
  while rh < 89.0 {
    width = spread(edit rng, -5.0, 1.0)
    lines.add("{rh},{raised + slope * rh}\n")
    if rng.chance(0.5) {
      raised += 0.05 * rng.float()
    } else {
      lines.add("{rh + width / 10.0},{raised + slope * (rh + width * rng.float())}\n")
    }

    lines.add("{rh + width},{raised + slope * (rh + width)}\n")
    rh += width + 1.0 + 30.0 * rng.float()
  }

  isotherm_of("{lines}100,{raised + slope * 100.0}")
}

fn drawn_case(edit rng: random.Rng, isotherm: Isotherm) -> Case {
  Case {
    volume: spread(edit rng, -1.0, 1.0),
    saturation: 17.3,
    leak_per_day: spread(edit rng, -2.0, 3.0),
    gel_grams: spread(edit rng, 0.0, 5.0),
    exchange_per_hour: spread(edit rng, -5.0, 10.0),
    isotherm,
  }
}

// The gaps between readings go from a second to a year.
test "any speed of gel follows the exact solution" (shape: Shape?, air: Rh, gel: Rh, seed: u64) {
  var rng = random.new(seed)
  isotherm = if shape is some(usual) { isotherm_of(usual.lines) } else { rough_isotherm(edit rng) }
  var pairs = List<(F64, F64)>(), hours = 0.0
  for _ in 0..rng.between(2, 12) {
    pairs.push((hours, 100.0 * rng.float()))
    hours += spread(edit rng, -3.6, 4.0)
  }

  start = Start { air_rh: F64(air), gel_rh: F64(gel) }
  expect_exact(drawn_case(edit rng, isotherm), curve_of(pairs), start)
}

// Water only moves from damp to dry, so nothing can take the case past the room. The rests are
// about as long as it takes to settle, and the readings after them force steps of every length.
test "a case that settles on an end of its isotherm gets a result, and is safe there" (seed: u64) {
  var rng = random.new(seed)
  slope = spread(edit rng, -3.5, -2.0)
  middle = "{41.0 + 18.0 * rng.float()},{0.1 + 10.0 * slope}"
  isotherm = isotherm_of("40,0.1\n{middle}\n60,{0.1 + 20.0 * slope}")
  case = drawn_case(edit rng, isotherm)
  rh = if rng.chance(0.5) { 40.0 } else { 60.0 }
  capacity = 1.0 + case.gel_grams * slope / case.air_grams_per_rh()
  time_constant = capacity * 24.0 / case.leak_per_day + 1.0 / case.exchange_per_hour
  for _ in 0..20 {
    rest = time_constant * spread(edit rng, 1.0, 1.8)
    room = curve_of([(0.0, rh)] + [0.0, 1e-4, 0.01, 1.0, 100.0].map(gap => (rest + gap, rh)))
    run = simulate(case, room, Start { air_rh: 50.0, gel_rh: 50.0 })
    expect excursion.first(run.humidity, Target { range: Range { low: 40.0, high: 60.0 } }) is none
  }
}

// A room that follows the seasons and the time of day, with a noisy logger and the odd spike.
fn logged_room(years: Int, gap_hours: Int) -> Curve {
  var rng = random.new(1), pairs = List<(F64, F64)>()
  for reading in 0..=years * 8760 / gap_hours {
    hours = F64(reading * gap_hours)
    usual = 50.0 + 20.0 * (tau * hours / 8760.0).sin() + 5.0 * (tau * hours / 24.0).sin()
    pairs.push((hours, if rng.chance(0.002) { 100.0 } else { usual + rng.float() }))
  }

  curve_of(pairs)
}

test "errors don't add up over years of readings" {
  set_time_limit(120s)
  (years, gap_hours) = each((1, 1), (10, 31))
  (shape, leak_per_day, gel_grams, exchange_per_hour) = each(
    (Shape.silica, 1.0, 500.0, 0.2),
    (Shape.silica, 0.1, 1e4, 1e-4),
    (Shape.stairs, 5.0, 1000.0, 1e3),
    (Shape.cliff, 5.0, 1000.0, 1e9),
  )

  isotherm = isotherm_of(shape.lines)
  case = Case { ..plain_case(), leak_per_day, gel_grams, exchange_per_hour, isotherm }
  expect_exact(case, logged_room(years, gap_hours), Start { air_rh: 45.0, gel_rh: 45.0 })
}
