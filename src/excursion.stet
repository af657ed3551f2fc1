// Finds when a humidity history first goes outside a range.
import ./curve { Curve, Point, Range, mix }
import ./model { NonNegative }

// How far past a limit the humidity has to go, in % RH. A case that settles exactly on a limit may
// be computed a little beyond it, by up to one step's error, and that isn't an excursion.
const margin = 1e-4

pub type Side = below | above

// A range that the humidity should stay within, once it has had some hours to settle.
pub data Target { range: Range, settle_hours: NonNegative = 0.0 }

// `is_from_start` means that the humidity is already outside at the first moment that's judged.
pub data Excursion { hours: F64, side: Side, is_from_start: Bool }

pub spec fn is_outside(rh: F64, range: Range) -> Bool {
  rh < range.low - 0.0001 or rh > range.high + 0.0001
}

fn is_past(rh: F64, range: Range) -> Bool {
  claim result == is_outside(rh, range)

  rh < range.low - margin or rh > range.high + margin
}

pub fn Target.has_settling_time(self) -> Bool { @settle_hours > 0.0 }

// The moment that the settling time ends, which may be within a step, and the humidity then.
pub fn Target.first_judged(self, history: Curve) -> Point {
  // With no settling time, the whole history is judged.
  claim if @settle_hours == 0.0 {
    identical(result, history.points[0])
      and every point in history.points { not point.x < result.x }
  }

  claim {
    end = history.points[0].x + @settle_hours
    if end > history.points[0].x {
      identical(result, Point { x: end, y: history.at(end) })
    } else {
      identical(result, history.points[0])
    }
  }

  hours = history.first().x + @settle_hours
  if hours > history.first().x { Point { x: hours, y: history.at(hours) } } else { history.first() }
}

pub spec fn Target.is_missed_at(self, history: Curve, point: Point) -> Bool {
  not point.x < @first_judged(history).x and is_outside(point.y, @range)
}

// Whether the history is within the range when the settling time ends, and from then on.
pub spec fn Target.is_met(self, history: Curve) -> Bool {
  not is_outside(@first_judged(history).y, @range)
    and every point in history.points { not @is_missed_at(history, point) }
}

// For a history that's still growing, and is looked at after each step. A step can end inside the
// range though the settling time ran out within it, while the humidity was still outside.
pub fn Target.is_newly_missed(self, history: Curve) -> Bool {
  claim if result { not @is_met(history) }

  (start, now) = (@first_judged(history), history.last())
  not now.x < start.x and (is_past(start.y, @range) or is_past(now.y, @range))
}

// Starting outside comes before leaving, even if that takes less time than the clock can count.
pub fn Excursion.is_before(self, other: Excursion) -> Bool {
  @hours < other.hours or @is_from_start and not other.is_from_start
}

// Whether this is how the history gets to the point at a position, which is outside the range.
spec fn Excursion.leads_to(self, history: Curve, at: Int, target: Target) -> Bool {
  inside = history.points.get(at - 1) else return false
  outside = history.points.get(at) else return false
  range = target.range
  if (@side == :below) != (outside.y < range.low - 0.0001) { return false }

  // The time is within the part of the step that's judged, where its line meets the limit.
  from = target.first_judged(history).x
  limit = if @side == :below { range.low - 0.0001 } else { range.high + 0.0001 }
  meets = inside.x + (outside.x - inside.x) * ((limit - inside.y) / (outside.y - inside.y))
  not @is_from_start
    and inside.x <= @hours <= outside.x
    and from <= @hours
    and if inside.x <= meets <= outside.x and from <= meets { @hours == meets } else { true }
}

pub fn first(history: Curve, target: Target) -> Excursion? {
  claim (result is none) == target.is_met(history)

  // With no settling time, every point counts.
  claim if target.settle_hours == 0.0 {
    (result is not none) == any point in history.points { is_outside(point.y, target.range) }
  }

  // The warning never comes late.
  claim if result is some(found) {
    every point in history.points {
      if target.is_missed_at(history, point) { not point.x < found.hours }
    }
  }

  // Nor does it come early, or give the wrong side. It's at the first moment that's judged if the
  // case is outside then, and otherwise it leads to the first point after that which is outside.
  claim if result is some(found) {
    judged = target.first_judged(history)
    if is_outside(judged.y, target.range) {
      found.is_from_start
        and identical(found.hours, judged.x)
        and (found.side == :below) == (judged.y < target.range.low - 0.0001)
    } else {
      history.points.find_where(point => target.is_missed_at(history, point)) is some(at)
        and found.leads_to(history, at, target)
    }
  }

  (start, range) = (target.first_judged(history), target.range)
  if is_past(start.y, range) {
    return Excursion { hours: start.x, side: side_of(start.y, range), is_from_start: true }
  }

  at = try history.points.find_where(point => not point.x < start.x and is_past(point.y, range))
  (before, outside) = (history.points[at - 1], history.points[at])
  side = side_of(outside.y, range)
  limit = if side == :below { range.low - margin } else { range.high + margin }

  // This uses the whole step even if the settling time ends within it, so that a limit that's also
  // the isotherm's last row is crossed at exactly the same time as that row.
  crossing = mix(before.x, outside.x, (limit - before.y) / (outside.y - before.y))

  // Rounding could put the crossing just beyond the part of its step that's judged, and overflow
  // could make it NaN.
  hours = min(crossing.max_ignoring_nan(max(before.x, start.x)), outside.x)
  Excursion { hours, side, is_from_start: false }
}

fn side_of(outside_rh: F64, range: Range) -> Side {
  if outside_rh < range.low - margin { :below } else { :above }
}
