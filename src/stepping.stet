// Tries a step, estimates its error, and chooses the length of the next.
import ./curve { Point, mix }
import ./model { Case, State, Step }

// The most error that one step may have, in % RH.
pub const tolerance = 1e-4

// A step that a run may take, and its estimated error in % RH.
pub data Attempt { step: Step, error: F64 }

// The length of a run's first try, in which the air hardly has time to move. Fast gel that isn't in
// equilibrium can pull the air away and let it come back long before the middle of a longer step.
pub fn first_hours(case: Case, state: State, room: Point) -> F64 {
  leak = case.air_changes(1.0) * (room.y - state.rh).abs()
  uptake = case.exchange_per_hour * (case.isotherm.water_at(state.rh) - state.load).abs()
  rh_per_hour = leak + case.gel_grams * uptake / case.air_grams_per_rh()
  clock_tick = room.x.nextafter(F64.infinity()) - room.x
  max(tolerance / rh_per_hour, clock_tick)
}

// Takes the step whole and in two halves, while the room goes steadily from one humidity to
// another. Extrapolating from the two is second order, and still damps a gel of any speed. It's a
// linear combination of steps that conserve water, so it conserves water too.
pub fn attempt(case: Case, from: State, hours: F64, room_from: F64, room_to: F64) -> Attempt {
  whole = case.implicit_step(from, hours, room_to)
  first = case.implicit_step(from, hours / 2.0, mix(room_from, room_to, 0.5))
  second = case.implicit_step(first.state, hours / 2.0, room_to)
  (middle, end) = (first.state, second.state)

  // Implicit steps never sample their start, so the two can agree while both pass over a quick dip
  // in the humidity. That shows as a bend. Limiting the bend also makes it safe to draw straight
  // lines between the ends of steps.
  air_error = max((end.rh - whole.state.rh).abs(), bend(from.rh, middle.rh, end.rh))
  gel_error = max(
    load_as_rh(case, case.gel_grams, (end.load - whole.state.load).abs()),
    passed_rows_error(case, hours, from.rh, end.rh),
  )

  state = State {
    rh: extrapolate(whole.state.rh, end.rh),
    load: extrapolate(whole.state.load, end.load),
  }

  Attempt {
    step: Step { state, leaked: extrapolate(whole.leaked, first.leaked + second.leaked) },
    error: max(max(air_error, gel_error), overfill_error(case, from.load, state.load)),
  }
}

fn extrapolate(whole: F64, halves: F64) -> F64 { halves + (halves - whole) }

// How far the middle of three evenly spaced values is from the line through the others.
fn bend(start: F64, middle: F64, end: F64) -> F64 { (middle - mix(start, end, 0.5)).abs() }

// The error that could come from the isotherm's rows between a step's ends, which it never samples.
fn passed_rows_error(case: Case, hours: F64, from_rh: F64, to_rh: F64) -> F64 {
  (low, high) = (min(from_rh, to_rh), max(from_rh, to_rh))

  // The air meets only as much of the gel as has had time to respond. The rest can't soften the
  // error until later.
  responding = case.gel_grams * case.gel_progress(hours)
  error = load_as_rh(case, responding, case.isotherm.curve.bend(low, high))

  // The gel's water comes from the air or through the leak, so it can't be far wrong if the air
  // hardly moved. Without this limit, air that's resting on a very steep part of the isotherm could
  // need shorter steps than the clock can count.
  min(error, (high - low) * (1.0 + case.air_changes(hours)))
}

// Extrapolating can take the gel's water a little beyond the isotherm's rows. The gel can't keep
// that at any humidity, so the air would later get all of it. It counts ten times over, to stay
// well inside the margin at which the air is found to have left the rows.
fn overfill_error(case: Case, from_load: F64, to_load: F64) -> F64 {
  added = case.isotherm.water_beyond(to_load) - case.isotherm.water_beyond(from_load)
  10.0 * case.gel_grams * added / case.air_grams_per_rh()
}

// The most that the humidity could move if the air and this much gel shared an extra load. The gel
// carries an error with it, so what counts is the flattest part of the isotherm, not the current
// one.
fn load_as_rh(case: Case, gel_grams: F64, load: F64) -> F64 {
  gel_grams * load / (case.air_grams_per_rh() + gel_grams * case.isotherm.least_slope)
}

pub fn Attempt.is_accurate(self) -> Bool { @error <= tolerance }

// How many times longer the next try should be. The error goes as the square of a step's length.
pub fn Attempt.growth(self) -> F64 { (0.9 * (tolerance / @error).sqrt()).clamp(0.2, 5.0) }
