// The water balance: what the air and the gel gain has to be what leaked in from the room.
import ./model { Case, State }

// All in grams, since the start of the run.
pub data Balance { air_gain: F64, gel_gain: F64, leaked: F64, tolerance: F64 }

// The rule itself, in the user's quantities: from one state to another, the air and the gel gained
// the grams that leaked in, to a millionth of the water in a caseful of saturated air.
pub spec fn is_conserved(case: Case, start: State, now: State, leaked: F64) -> Bool {
  caseful = case.volume * case.saturation
  gained = caseful / 100.0 * (now.rh - start.rh) + case.gel_grams * (now.load - start.load)
  (gained - leaked).abs() <= caseful * 1e-6 and (caseful * 1e-6).is_finite()
}

// The tolerance is a millionth of the water in a caseful of saturated air, or 0.0001 % RH. It
// doesn't grow with the gel or the length of the run, so neither can hide a loss.
pub fn Balance.new(case: Case, start: State, now: State, leaked: F64) -> Balance {
  claim result.holds() == is_conserved(case, start, now, leaked)
  claim identical(result.air_gain, case.volume * case.saturation / 100.0 * (now.rh - start.rh))
  claim identical(result.gel_gain, case.gel_grams * (now.load - start.load))
  claim identical(result.leaked, leaked)

  Balance {
    air_gain: case.air_grams_per_rh() * (now.rh - start.rh),
    gel_gain: case.gel_grams * (now.load - start.load),
    leaked,
    tolerance: case.saturated_grams() * 1e-6,
  }
}

pub fn Balance.miss(self) -> F64 { (@air_gain + @gel_gain - @leaked).abs() }

pub fn Balance.holds(self) -> Bool {
  claim result
    == (@tolerance.is_finite() and -@tolerance <= @air_gain + @gel_gain - @leaked <= @tolerance)

  // Arithmetic that overflowed can't pass for a balance.
  claim if result {
    @air_gain.is_finite() and @gel_gain.is_finite() and @leaked.is_finite()
  }

  @tolerance.is_finite() and @miss() <= @tolerance
}
