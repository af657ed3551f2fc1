import ./helpers { isotherm_of, plain_case }

// With no gel, the gap to the room shrinks as exp(-hours / 24).
fn leak_only(hours: F64) -> Attempt {
  case = Case { ..plain_case(), gel_grams: 0.0 }
  attempt(case, State { rh: 40.0, load: 0.16 }, hours, 60.0, 60.0)
}

fn true_error(hours: F64) -> F64 {
  (leak_only(hours).step.state.rh - (60.0 - 20.0 * (-hours / 24.0).exp())).abs()
}

test "halving a step leaves an eighth of its error, and the estimate is on the safe side" {
  expect (true_error(0.2) / true_error(0.1)).is_near(8.0, 0.1)
  hours = each(0.01, 1.0, 24.0, 1000.0)
  expect true_error(hours) <= leak_only(hours).error
}

test "an accurate step is followed by a longer one, and an inaccurate one by a shorter" {
  expect leak_only(0.01).is_accurate() and leak_only(0.01).growth() > 1.0
  expect not leak_only(1.0).is_accurate() and leak_only(1.0).growth() < 1.0
  expect Attempt { ..leak_only(1.0), error: 0.0 }.growth() == 5.0
}

test "a step that jumps straight to equilibrium isn't accurate" {
  expect not leak_only(1e9).is_accurate()
}

test "a step that passes over the steep part of the isotherm isn't accurate" {
  case = Case {
    ..plain_case(),
    leak_per_day: 1e12,
    exchange_per_hour: 1e-3,
    isotherm: isotherm_of("0,0\n10,0.3\n100,0.3"),
  }

  expect not attempt(case, State { rh: 0.0, load: 0.0 }, 1.0, 0.0, 100.0).is_accurate()
}
