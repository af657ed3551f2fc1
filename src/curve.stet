// Functions that are given as points joined by straight lines. The room's history, the case's
// history and the isotherm are all curves.

pub data Point { x: F64, y: F64 }

pub data Range { low: F64, high: F64 }

// Before its first point and after its last, a curve is level.
pub type Curve { pub readonly points: List<Point> }
  claim @points.size > 0
  claim every i in 1..@points.size { @points[i - 1].x < @points[i].x }

pub fn Curve.new(first: Point) -> Curve { Curve { points: [first] } }

pub fn Curve.push(edit self, point: Point) {
  require @last().x < point.x
  claim identical(@points, old @points + [point])

  @points.push(point)
}

pub fn Curve.first(self) -> Point { @points[0] }

pub fn Curve.last(self) -> Point { @points[@points.size - 1] }

pub fn Curve.at(self, x: F64) -> F64 {
  next = @points.partition_point(point => point.x <= x)
  if next == 0 { return @first().y }
  if next == @points.size { return @last().y }
  y_between(@points[next - 1], @points[next], x)
}

// Returns the lowest and highest values from one x to another, including both.
pub fn Curve.range(self, from: F64, to: F64) -> Range {
  var range = Range { low: min(@at(from), @at(to)), high: max(@at(from), @at(to)) }
  for point in @points[@points.partition_point(each => each.x <= from)..] {
    if point.x >= to { break }
    range = Range { low: min(range.low, point.y), high: max(range.high, point.y) }
  }

  range
}

// Returns how far the curve strays from the straight line between its values at two x's.
pub fn Curve.bend(self, from: F64, to: F64) -> F64 {
  var most = 0.0
  for point in @points[@points.partition_point(each => each.x <= from)..] {
    if point.x >= to { break }
    line = y_between(Point { x: from, y: @at(from) }, Point { x: to, y: @at(to) }, point.x)
    most = max(most, (point.y - line).abs())
  }

  most
}

// Returns the height at x of the line through two points.
pub fn y_between(left: Point, right: Point, x: F64) -> F64 {
  mix(left.y, right.y, (x - left.x) / (right.x - left.x))
}

// Returns the value that's a fraction of the way from one number to another.
pub fn mix(from: F64, to: F64, fraction: F64) -> F64 { from + (to - from) * fraction }
