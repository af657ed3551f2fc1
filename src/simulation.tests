import ./curve { Range }
import ./helpers { curve_of, isotherm_of, plain_case, steady }
import ./model { NonNegative }

// The accuracy that README.md gives, in % RH.
const accuracy = 0.01

fn settled_at(rh: F64) -> Start { Start { air_rh: rh, gel_rh: rh } }

// Compares the end of each step, and the middle of the line that's drawn across it.
fn expect_follows(run: Run, exact: fn(F64) -> F64) {
  points = run.humidity.points
  for i in 1..points.size {
    for hours in [points[i].x, (points[i - 1].x + points[i].x) / 2.0] {
      expect run.humidity.at(hours).is_near(exact(hours), accuracy / 10.0)
    }
  }
}

test "an empty case lags behind a ramp as the formula says" {
  case = Case { ..plain_case(), gel_grams: 0.0 }
  run = simulate(case, curve_of([(0.0, 30.0), (100.0, 80.0)]), settled_at(30.0))
  expect_follows(run, hours => 30.0 + 0.5 * (hours - 24.0 * (1.0 - (-hours / 24.0).exp())))
}

test "air and gel in a sealed case meet as the formula says" {
  rate = each(1e-4, 0.5, 1e9)
  case = Case { ..plain_case(), leak_per_day: 0.0, exchange_per_hour: rate }
  run = simulate(case, steady(0.0, 1000.0), Start { air_rh: 91.0, gel_rh: 50.0 })
  expect_follows(run, hours => 51.0 + 40.0 * (-41.0 * rate * hours).exp())
  expect run.balance.leaked == 0.0
}

test "fast gel with 40 times the air's capacity slows a leak 41 times, in few steps" {
  case = Case { ..plain_case(), exchange_per_hour: 1e6 }
  run = simulate(case, steady(70.0, 8760.0), settled_at(50.0))
  expect_follows(run, hours => 70.0 - 20.0 * (-hours / 24.0 / 41.0).exp())
  expect run.balance.leaked.is_near(4.1 * (run.humidity.last().y - 50.0), 1e-4)
  expect run.humidity.points.size < 1000
}

test "a one-second spike in a quiet year reaches the case in full" {
  second = 1.0 / 3600.0
  room = curve_of([
    (0.0, 50.0),
    (5000.0, 50.0),
    (5000.0 + second / 2.0, 100.0),
    (5000.0 + second, 50.0),
    (8760.0, 50.0),
  ])
  run = simulate(
    Case { ..plain_case(), gel_grams: 0.0, leak_per_day: 24.0 },
    room,
    settled_at(50.0),
  )

  // The quiet months take one step, and the spike lets in its area times the leak rate.
  expect run.humidity.points[1].x == 5000.0
  expect (run.humidity.range(0.0, 8760.0).high - 50.0).is_near(25.0 * second, 1e-5)
}

test "a run is rejected when rounding loses the gel's water" {
  case = Case { ..plain_case(), gel_grams: 1e20 }
  expect simulate(case, steady(70.0, 100.0), settled_at(50.0)) fails :unbalanced(_, _)
}

test "a run is rejected when its numbers overflow" {
  expect simulate(
    plain_case(),
    curve_of([(-1e308, 40.0), (1e308, 60.0)]),
    settled_at(50.0),
  ) fails :unsolvable(_)
}

test "a run is rejected when it needs shorter steps than its clock can count" {
  room = curve_of([(1e17, 70.0), (2e17, 70.0)])
  expect simulate(plain_case(), room, settled_at(50.0)) fails :unsolvable(_)
}

fn partly_measured() -> Case {
  Case { ..plain_case(), isotherm: isotherm_of("40,0.16\n60,0.24") }
}

test "the room may go beyond the isotherm, but the case may not" {
  case = Case { ..partly_measured(), exchange_per_hour: 1e6 }
  expect simulate(case, steady(70.0, 600.0), settled_at(50.0)).humidity.last().y < 60.0

  _ = simulate(case, steady(70.0, 700.0), settled_at(50.0)) catch :air_off_isotherm(found) {
    expect found.hours.is_near(24.0 * 41.0 * 2.0.ln(), 0.1) and found.side == :above
    return
  }

  panic("the run wasn't rejected")
}

fn up_to(high: F64, settle_hours: NonNegative = 0.0) -> Target {
  Target { range: Range { low: 45.0, high }, settle_hours }
}

test "a run with a range has the same steps, up to the first that ends outside it" {
  room = curve_of([(0.0, 50.0), (24.0, 70.0), (700.0, 70.0), (900.0, 50.0)])
  whole = simulate(plain_case(), room, settled_at(50.0))
  expect simulate(plain_case(), room, settled_at(50.0), up_to(70.0)).humidity == whole.humidity

  outside = whole.humidity.points.find_where(point => point.y > 55.0001) else panic("it leaves")
  expect simulate(plain_case(), room, settled_at(50.0), up_to(55.0)).humidity.points
    == whole.humidity.points[..outside + 1]
}

test "a run that starts outside its range takes no step" {
  run = simulate(
    partly_measured(),
    steady(50.0, 1.0),
    Start { air_rh: 70.0, gel_rh: 50.0 },
    up_to(55.0),
  )
  expect run.humidity.points == [Point { x: 0.0, y: 70.0 }]
}

test "what comes after a run has left its range can't reject it" {
  room = curve_of([(0.0, 70.0), (1e3, 70.0), (1e308, 30.0)])
  expect simulate(plain_case(), room, settled_at(50.0)) fails _
  expect simulate(plain_case(), room, settled_at(50.0), up_to(55.0)).humidity.last().x < 1e3
}

// These limits are so close to the last row that a single step crosses both.
test "the isotherm's rows only reject a run that leaves them before its range" {
  room = steady(70.0, 1e4)
  run = simulate(partly_measured(), room, settled_at(50.0), up_to(each(59.999999, 60.0)))
  expect run.humidity.last().y > 60.0001
  expect simulate(
    partly_measured(),
    room,
    settled_at(50.0),
    up_to(60.000001),
  ) fails :air_off_isotherm(_)
}

test "a run that starts beyond the rows is rejected, though it leaves its range at once" {
  start = Start { air_rh: 65.0 + 1e-4, gel_rh: 60.0 }
  case = Case { ..partly_measured(), leak_per_day: 1e3 }
  expect simulate(case, steady(90.0, 1.0), start, up_to(65.0)) fails :air_off_isotherm(_)
}

const damp_air = Start { air_rh: 59.0, gel_rh: 50.0 }

test "a run goes on while it settles, with the same steps, until it leaves its range" {
  room = steady(70.0, 900.0)
  whole = simulate(plain_case(), room, damp_air).humidity.points
  outside = whole.find_where(point => point.x > 1.0 and point.y > 55.0001) else panic("it leaves")
  expect simulate(plain_case(), room, damp_air, up_to(55.0, 1.0)).humidity.points
    == whole[..outside + 1]
}

test "a run that hasn't settled is over, though that step ends inside its range" {
  room = steady(70.0, 900.0)
  whole = simulate(plain_case(), room, damp_air).humidity.points
  inside = whole.find_where(point => point.y <= 55.0001) else panic("it comes inside")
  too_soon = whole[inside - 1].x + 1e-9
  expect simulate(plain_case(), room, damp_air, up_to(55.0, too_soon)).humidity.points
    == whole[..inside + 1]
}

test "a run that's beyond the rows while it settles is rejected, whether or not it settles" {
  start = Start { air_rh: 65.0, gel_rh: 50.0 }
  target = up_to(55.0, each(0.001, 1.0))
  expect simulate(partly_measured(), steady(50.0, 2.0), start, target) fails :air_off_isotherm(_)
}

test "leaving the range and the rows together isn't rejected, in the step where settling ends" {
  room = steady(70.0, 1e4)
  whole = simulate(partly_measured(), room, settled_at(50.0), up_to(60.0))
  found = whole.first_excursion(up_to(60.0)) else panic("it leaves")
  step_start = whole.humidity.points[whole.humidity.points.size - 2].x
  for percent in 0..100 {
    target = up_to(60.0, curve.mix(step_start, found.hours, F64(percent) / 100.0))
    expect simulate(partly_measured(), room, settled_at(50.0), target).first_excursion(target)
      == found
  }
}

test "a case may settle on the isotherm's last row" {
  run = simulate(partly_measured(), steady(60.0, 1e6), settled_at(50.0))
  expect run.humidity.last().y.is_near(60.0, 1e-4)
}

test "a well-buffered case may rest on the isotherm's last row, and then take a short step" {
  case = Case {
    volume: 0.1,
    saturation: 17.3,
    leak_per_day: 12.0,
    gel_grams: 5000.0,
    exchange_per_hour: 20.0,
    isotherm: isotherm_of("20,0.115\n30,0.17\n40,0.22\n50,0.265\n60,0.30"),
  }

  room = curve_of([(0.0, 60.0), (43800.0, 60.0), (43800.1, 60.0), (43824.0, 50.0)])
  run = simulate(case, room, settled_at(50.0))
  expect run.humidity.range(0.0, 43824.0).high.is_near(60.0, 1e-4)
}

test "the gel has to start on its isotherm" {
  start = Start { air_rh: 50.0, gel_rh: each(39.9, 60.1) }
  expect simulate(partly_measured(), steady(50.0, 1.0), start) fails :gel_off_isotherm
}

test "the isotherm doesn't matter if no gel takes part" {
  case = each(
    Case { ..partly_measured(), gel_grams: 0.0 },
    Case { ..partly_measured(), exchange_per_hour: 0.0 },
  )
  run = simulate(case, steady(90.0, 100.0), settled_at(10.0))
  expect_follows(run, hours => 90.0 - 80.0 * (-hours / 24.0).exp())
}

// Once the gel is full, the humidity moves 4001 times as fast, and so does any earlier error.
test "a case follows the formula after its gel has filled up" {
  case = Case {
    ..plain_case(),
    gel_grams: 1e5,
    exchange_per_hour: 1e9,
    isotherm: isotherm_of("0,0\n50,0.2\n100,0.2"),
  }

  slow = 24.0 * 4001.0
  full = slow * 1.5.ln()
  run = simulate(case, steady(90.0, 5e4), settled_at(30.0))
  expect_follows(run, hours => if hours < full {
    90.0 - 60.0 * (-hours / slow).exp()
  } else {
    90.0 - 40.0 * ((full - hours) / 24.0).exp()
  })
}

test "a run is rejected when rounding keeps its steps tiny" {
  set_time_limit(120s)
  case = Case {
    ..plain_case(),
    leak_per_day: 1e108,
    gel_grams: 1e14,
    exchange_per_hour: 1e19,
    isotherm: isotherm_of("0,0\n19,0\n33.668,0.04359127344197784\n56.379,0.10461945204489372"),
  }

  room = curve_of([(0.0, 50.0), (100.0, 0.0)])
  expect simulate(case, room, Start { air_rh: 33.0, gel_rh: 27.0 }) fails :unsolvable(_)
}

// With these exact numbers, rounding swamps the error estimate, and can keep the steps too short
// ever to reach the next reading. The water balance fails before the limit on tries is reached.
test "a run with absurdly fast rates ends with a rejection, and doesn't step forever" {
  case = Case {
    volume: 0.0027494543057977887,
    saturation: 1.6358769727985583e-12,
    leak_per_day: 4.424221603764292e192,
    gel_grams: 0.20064398489456192,
    exchange_per_hour: 3.837526425646679e53,
    isotherm: isotherm_of("0,0\n19,0\n33.668,0.04359127344197784\n56.379,0.10461945204489372"),
  }

  start = Start { air_rh: 14.177954480234245, gel_rh: 50.38648274399789 }
  room = curve_of([(0.0, 50.0), (85.49701142475939, 0.0)])
  expect simulate(case, room, start) fails :unbalanced(_, _)
}
