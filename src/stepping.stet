// Tries a step, estimates its error, and chooses the length of the next.
import ./curve { mix }
import ./model { Case, Outcome, State }

// The most error that one step may have, in % RH.
pub const tolerance = 1e-4

pub data Trial { outcome: Outcome, error: F64 }

// Takes the step whole and in two halves, while the room goes steadily from one humidity to
// another. Extrapolating from the two is second order, and still damps a gel of any speed. It's a
// linear combination of steps that conserve water, so it conserves water too.
pub fn try_step(case: Case, from: State, hours: F64, room_from: F64, room_to: F64) -> Trial {
  whole = case.implicit_step(from, hours, room_to)
  first = case.implicit_step(from, hours / 2.0, mix(room_from, room_to, 0.5))
  second = case.implicit_step(first.state, hours / 2.0, room_to)
  (middle, end) = (first.state, second.state)

  // Implicit steps never sample their start, so the two can agree while both pass over a quick dip
  // in the humidity, or a steep part of the isotherm. Either shows as a bend. Limiting the bend
  // also makes it safe to draw straight lines between the ends of steps.
  air_error = max((end.rh - whole.state.rh).abs(), bend(from.rh, middle.rh, end.rh))
  isotherm_bend = bend(
    case.isotherm.water_at(from.rh),
    case.isotherm.water_at(middle.rh),
    case.isotherm.water_at(end.rh),
  )
  load_error = max((end.load - whole.state.load).abs(), isotherm_bend * case.gel_progress(hours))

  Trial {
    outcome: Outcome {
      state: State {
        rh: extrapolate(whole.state.rh, end.rh),
        load: extrapolate(whole.state.load, end.load),
      },
      leaked: extrapolate(whole.leaked, first.leaked + second.leaked),
    },
    error: max(air_error, load_as_rh(case, load_error)),
  }
}

fn extrapolate(whole: F64, halves: F64) -> F64 { halves + (halves - whole) }

// How far the middle of three evenly spaced values is from the line through the others.
fn bend(start: F64, middle: F64, end: F64) -> F64 { (middle - mix(start, end, 0.5)).abs() }

// The most that the humidity could move if the air and the gel shared this much extra load. The gel
// carries an error with it, so what counts is the flattest part of the isotherm, not the current
// one.
fn load_as_rh(case: Case, load: F64) -> F64 {
  gel_grams_per_rh = case.gel_grams * case.isotherm.least_slope
  case.gel_grams * load / (case.air_grams_per_rh() + gel_grams_per_rh)
}

pub fn Trial.is_accurate(self) -> Bool { @error <= tolerance }

// How many times longer the next try should be. The error goes as the square of a step's length.
pub fn Trial.growth(self) -> F64 { (0.9 * (tolerance / @error).sqrt()).clamp(0.2, 5.0) }
