// Finds when a humidity history first goes outside a range.
import ./curve { Curve, Range, mix }

// How far past a limit the humidity has to go, in % RH. A case that settles exactly on a limit may
// be computed a little beyond it, by up to one step's error, and that isn't an excursion.
const margin = 1e-4

pub type Side = below | above

pub data Excursion { hours: F64, side: Side, is_from_start: Bool }

pub spec fn is_outside(rh: F64, range: Range) -> Bool {
  rh < range.low - 0.0001 or rh > range.high + 0.0001
}

pub fn is_past(rh: F64, range: Range) -> Bool {
  claim result == is_outside(rh, range)

  rh < range.low - margin or rh > range.high + margin
}

// Starting outside comes before leaving, even if that takes less time than the clock can count.
pub fn Excursion.is_before(self, other: Excursion) -> Bool {
  @hours < other.hours or @is_from_start and not other.is_from_start
}

// Whether this is how the history gets to the point at a position, which is outside the range.
spec fn Excursion.leads_to(self, history: Curve, at: Int, range: Range) -> Bool {
  outside = history.points.get(at) else return false
  if (@side == :below) != (outside.y < range.low - 0.0001) { return false }
  if at == 0 { return @is_from_start and identical(@hours, outside.x) }

  // The time is within the step, where its line meets the limit.
  inside = history.points[at - 1]
  limit = if @side == :below { range.low - 0.0001 } else { range.high + 0.0001 }
  meets = inside.x + (outside.x - inside.x) * ((limit - inside.y) / (outside.y - inside.y))
  not @is_from_start
    and inside.x <= @hours <= outside.x
    and if inside.x <= meets <= outside.x { @hours == meets } else { true }
}

pub fn first(history: Curve, range: Range) -> Excursion? {
  claim (result is not none) == any point in history.points { is_outside(point.y, range) }

  // The warning never comes late.
  claim if result is some(found) {
    every point in history.points {
      if is_outside(point.y, range) { not point.x < found.hours }
    }
  }

  // Nor does it come early, or give the wrong side: it leads to the first point that's outside.
  claim if result is some(found) {
    history.points.find_where(point => is_outside(point.y, range)) is some(at)
      and found.leads_to(history, at, range)
  }

  (low, high) = (range.low - margin, range.high + margin)
  at = try history.points.find_where(point => is_past(point.y, range))
  outside = history.points[at]
  (side, limit) = if outside.y < low { (Side.below, low) } else { (Side.above, high) }
  if at == 0 {
    return Excursion { hours: outside.x, side, is_from_start: true }
  }

  inside = history.points[at - 1]
  crossing = mix(inside.x, outside.x, (limit - inside.y) / (outside.y - inside.y))

  // Rounding could put the crossing just past the end of its step, and overflow could make it NaN.
  hours = min(crossing.max_ignoring_nan(inside.x), outside.x)
  Excursion { hours, side, is_from_start: false }
}
