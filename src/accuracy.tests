// Compares the simulation with the exact solution, on cases that the explicit model can't reach.
import ./curve { Curve }
import ./exact
import ./helpers { Shape, curve_of, isotherm_of, plain_case }
import ./model { Case }
import ./simulation { Start, simulate }

// README.md gives 0.01 % RH. Asking for a tenth of that notices a loss of accuracy on the cases
// that are tried before it breaks the promise on those that aren't.
const accuracy = 0.001

fn expect_exact(case: Case, room: Curve, start: Start) {
  humidity = simulate(case, room, start).humidity
  exact.follow(case, room, start, (hours, rh) => {
    expect humidity.at(hours).is_near(rh, accuracy)
  })
}

// The case lags steadily behind the room, so its steps are long when it gets to the notch.
test "a step doesn't pass over a notch in the isotherm" {
  case = Case {
    ..plain_case(),
    leak_per_day: 24.0,
    exchange_per_hour: 100.0,
    isotherm: isotherm_of("0,0\n55,0.22\n55.5,0.228\n57,0.228\n100,0.4"),
  }

  room = curve_of([(0.0, 20.0), (1000.0, 80.0)])
  expect_exact(case, room, Start { air_rh: 20.0, gel_rh: 20.0 })
}

test "a lot of slow gel pulls the air over a cliff" {
  case = Case {
    ..plain_case(),
    gel_grams: 1e5,
    exchange_per_hour: 1e-3,
    isotherm: isotherm_of(Shape.cliff.lines),
  }

  room = curve_of([(0.0, 50.0), (1.0, 50.0)])
  expect_exact(case, room, Start { air_rh: F64(each(70..80)), gel_rh: 5.0 })
}

// These are runs in which a step happens to end just beside the cliff.
test "fast gel that rests on a cliff isn't rejected" {
  (grams, first, last) = each((100.0, 22.0, 71.0), (1000.0, 22.0, 82.0), (10.0, 44.0, 84.0))
  case = Case {
    ..plain_case(),
    gel_grams: grams,
    exchange_per_hour: 1e9,
    isotherm: isotherm_of(Shape.cliff.lines),
  }

  room = curve_of([(0.0, first), (8760.0, last)])
  expect_exact(case, room, Start { air_rh: first, gel_rh: first })
}
