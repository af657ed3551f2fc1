// Finds when the case's humidity first goes outside a range.
import ./curve { Curve, Point, Range, mix }
import ./model { NonNegative }

// How far past a limit the humidity has to go, in % RH. A case that settles exactly on a limit may
// be computed a little beyond it, by up to one step's error, and that isn't an excursion.
const margin = 1e-4

pub type Side = below | above

// A range that the humidity should stay within, once it has had some hours to settle.
pub data Target { range: Range, settle_hours: NonNegative = 0.0 }

pub data Excursion {
  hours: F64,
  side: Side,
  is_already_outside: Bool,  // At the first moment that's judged, so no crossing was seen.
}

pub spec fn is_outside(rh: F64, range: Range) -> Bool {
  rh < range.low - 0.0001 or rh > range.high + 0.0001
}

fn is_past(rh: F64, range: Range) -> Bool {
  claim result == is_outside(rh, range)

  rh < range.low - margin or rh > range.high + margin
}

pub fn Target.has_settling_time(self) -> Bool { @settle_hours > 0.0 }

// The moment that the settling time ends, which may be within a step, and the humidity then.
pub fn Target.first_judged(self, humidity: Curve) -> Point {
  // With no settling time, every point is judged.
  claim if @settle_hours == 0.0 {
    identical(result, humidity.points[0])
      and every point in humidity.points { not point.x < result.x }
  }

  claim {
    end = humidity.points[0].x + @settle_hours
    if end > humidity.points[0].x {
      identical(result, Point { x: end, y: humidity.at(end) })
    } else {
      identical(result, humidity.points[0])
    }
  }

  hours = humidity.first().x + @settle_hours
  if hours > humidity.first().x {
    Point { x: hours, y: humidity.at(hours) }
  } else {
    humidity.first()
  }
}

pub spec fn Target.is_missed_at(self, humidity: Curve, point: Point) -> Bool {
  not point.x < @first_judged(humidity).x and is_outside(point.y, @range)
}

// Whether the humidity is within the range when the settling time ends, and from then on.
pub spec fn Target.is_met(self, humidity: Curve) -> Bool {
  not is_outside(@first_judged(humidity).y, @range)
    and every point in humidity.points { not @is_missed_at(humidity, point) }
}

// For a curve that's still growing, and is looked at after each step. A step can end inside the
// range though the settling time ran out within it, while the humidity was still outside.
pub fn Target.is_newly_missed(self, humidity: Curve) -> Bool {
  claim if result { not @is_met(humidity) }

  (start, now) = (@first_judged(humidity), humidity.last())
  not now.x < start.x and (is_past(start.y, @range) or is_past(now.y, @range))
}

// Starting outside comes before leaving, even if that takes less time than the clock can count.
pub fn Excursion.is_before(self, other: Excursion) -> Bool {
  @hours < other.hours or @is_already_outside and not other.is_already_outside
}

// Whether this is how the humidity gets to the point at a position, which is outside the range.
spec fn Excursion.leads_to(self, humidity: Curve, at: Int, target: Target) -> Bool {
  inside = humidity.points.get(at - 1) else return false
  outside = humidity.points.get(at) else return false
  range = target.range
  if (@side == :below) != (outside.y < range.low - 0.0001) { return false }

  // The time is within the part of the step that's judged, where its line meets the limit.
  from = target.first_judged(humidity).x
  limit = if @side == :below { range.low - 0.0001 } else { range.high + 0.0001 }
  meets = inside.x + (outside.x - inside.x) * ((limit - inside.y) / (outside.y - inside.y))
  not @is_already_outside
    and inside.x <= @hours <= outside.x
    and from <= @hours
    and if inside.x <= meets <= outside.x and from <= meets { @hours == meets } else { true }
}

pub fn first(humidity: Curve, target: Target) -> Excursion? {
  claim (result is none) == target.is_met(humidity)

  // The warning never comes late.
  claim if result is some(found) {
    every point in humidity.points {
      if target.is_missed_at(humidity, point) { not point.x < found.hours }
    }
  }

  // Nor does it come early, or give the wrong side. It's at the first moment that's judged if the
  // case is outside then, and otherwise it leads to the first point after that which is outside.
  claim if result is some(found) {
    judged = target.first_judged(humidity)
    if is_outside(judged.y, target.range) {
      found.is_already_outside
        and identical(found.hours, judged.x)
        and (found.side == :below) == (judged.y < target.range.low - 0.0001)
    } else {
      humidity.points.find_where(point => target.is_missed_at(humidity, point)) is some(at)
        and found.leads_to(humidity, at, target)
    }
  }

  (start, range) = (target.first_judged(humidity), target.range)
  if is_past(start.y, range) {
    return Excursion { hours: start.x, side: side_of(start.y, range), is_already_outside: true }
  }

  at = try humidity.points.find_where(point => not point.x < start.x and is_past(point.y, range))
  (before, outside) = (humidity.points[at - 1], humidity.points[at])
  side = side_of(outside.y, range)
  limit = if side == :below { range.low - margin } else { range.high + margin }

  // This uses the whole step even if the settling time ends within it, so that a limit that's also
  // the isotherm's last row is crossed at exactly the same time as that row.
  crossing = mix(before.x, outside.x, (limit - before.y) / (outside.y - before.y))

  // Rounding could put the crossing just beyond the part of its step that's judged, and overflow
  // could make it NaN.
  hours = min(crossing.max_ignoring_nan(max(before.x, start.x)), outside.x)
  Excursion { hours, side, is_already_outside: false }
}

fn side_of(outside_rh: F64, range: Range) -> Side {
  if outside_rh < range.low - margin { :below } else { :above }
}
