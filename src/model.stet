// The physics of a display case, and one implicit step of it.
//
// With the case's air at rh, the room at room_rh, and each gram of gel holding `load` grams:
//
//   d load / dt = exchange_per_hour * (isotherm(rh) - load)
//   d rh / dt   = leak_per_hour * (room_rh - rh) - gel_grams / air_grams_per_rh * d load / dt
import ./curve { Point, mix }
import ./isotherm { Isotherm }

pub type Positive = F64 where it > 0.0, "must be above 0"
pub type NonNegative = F64 where it >= 0.0, "can't be negative"

pub data Case {
  volume: Positive,           // m³
  saturation: Positive,       // grams of water in a m³ of saturated air
  leak_per_day: NonNegative,  // air changes
  gel_grams: NonNegative,     // dry
  exchange_per_hour: NonNegative,
  isotherm: Isotherm,
}

// All of a Case but its amount of gel, which a search has yet to find.
pub data Design {
  volume: Positive,
  saturation: Positive,
  leak_per_day: NonNegative,
  exchange_per_hour: NonNegative,
  isotherm: Isotherm,
}

pub fn Design.with_gel(self, gel_grams: NonNegative) -> Case {
  claim identical(result.gel_grams, gel_grams)
    and identical(result.volume, @volume)
    and identical(result.saturation, @saturation)
    and identical(result.leak_per_day, @leak_per_day)
    and identical(result.exchange_per_hour, @exchange_per_hour)
    and identical(result.isotherm, @isotherm)

  Case {
    volume: @volume,
    saturation: @saturation,
    leak_per_day: @leak_per_day,
    gel_grams,
    exchange_per_hour: @exchange_per_hour,
    isotherm: @isotherm,
  }
}

pub data State {
  rh: F64,
  load: F64,  // grams of water in a gram of gel
}

// The end of a step, and the net grams of water that came in from the room during it.
pub data Step { state: State, leaked: F64 }

pub fn Case.saturated_grams(self) -> F64 { @volume * @saturation }

pub fn Case.air_grams_per_rh(self) -> F64 { @saturated_grams() / 100.0 }

pub fn Case.has_active_gel(self) -> Bool { @gel_grams > 0.0 and @exchange_per_hour > 0.0 }

pub fn Case.air_changes(self, hours: F64) -> F64 { @leak_per_day / 24.0 * hours }

// The fraction of the way to the isotherm that the gel goes in an implicit step.
pub fn Case.gel_progress(self, hours: F64) -> F64 {
  exchanges = @exchange_per_hour * hours
  exchanges / (1.0 + exchanges)
}

// Takes one backward Euler step, at the end of which the room is at `room_rh`.
//
// The leak and the gel's uptake each come from their own rate law, and neither is worked out as
// what's left over. Otherwise the water balance would pass whatever the solution was.
pub fn Case.implicit_step(self, from: State, hours: F64, room_rh: F64) -> Step {
  claim identical(
    result.leaked,
    @volume * @saturation / 100.0 * (@leak_per_day / 24.0 * hours) * (room_rh - result.state.rh),
  )

  air_changes = @air_changes(hours)
  progress = @gel_progress(hours)
  equation = Equation {
    from,
    room_rh,
    air_changes,
    gel_pull: @gel_grams / @air_grams_per_rh() * progress,
  }

  end = equation.solve(@isotherm)
  Step {
    state: State { rh: end.x, load: mix(from.load, end.y, progress) },
    leaked: @air_grams_per_rh() * air_changes * (room_rh - end.x),
  }
}

// The air's equation for one step, with the gel's substituted into it.
data Equation { from: State, room_rh: F64, air_changes: F64, gel_pull: F64 }

// How much water, in % RH, would come from nowhere if the step ended at this point of the isotherm.
fn Equation.excess(self, end: Point) -> F64 {
  end.x - @from.rh - @air_changes * (@room_rh - end.x) + @gel_pull * (end.y - @from.load)
}

// Returns the point of the isotherm that has no excess. The excess rises along the isotherm, and is
// linear between its rows, so a search and one division find that point without iterating.
fn Equation.solve(self, isotherm: Isotherm) -> Point {
  points = isotherm.curve.points
  next = points.partition_point(point => @excess(point) <= 0.0)
  if next == 0 { return @solve_level(isotherm.curve.first().y) }
  if next == points.size { return @solve_level(isotherm.curve.last().y) }

  // Both parts come from the fraction. On a steep segment, looking the water up from a rounded
  // humidity would upset the balance.
  (left, right) = (points[next - 1], points[next])
  fraction = @excess(left) / (@excess(left) - @excess(right))
  Point { x: mix(left.x, right.x, fraction), y: mix(left.y, right.y, fraction) }
}

// Beyond the table the isotherm is taken as level, since an attempted step may stray there.
fn Equation.solve_level(self, water: F64) -> Point {
  excess = @excess(Point { x: @from.rh, y: water })
  Point { x: @from.rh - excess / (1.0 + @air_changes), y: water }
}
