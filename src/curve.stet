// Functions that are given as points joined by straight lines. The room's record, the case's
// humidity and the isotherm are all curves.

pub data Point { x: F64, y: F64 }

pub data Range { low: F64, high: F64 }

// Before its first point and after its last, a curve is level.
pub type Curve { pub readonly points: List<Point> }
  claim @points.size > 0
  claim every i in 1..@points.size { @points[i - 1].x < @points[i].x }

pub fn Curve.new(first: Point) -> Curve { Curve { points: [first] } }

pub fn Curve.push(edit self, point: Point) {
  require @last().x < point.x
  claim identical(@points, old @points + [point])

  @points.push(point)
}

pub fn Curve.first(self) -> Point { @points[0] }

pub fn Curve.last(self) -> Point { @points[@points.size - 1] }

pub fn Curve.at(self, x: F64) -> F64 {
  claim every i in 1..@points.size {
    (left, right) = (@points[i - 1], @points[i])
    if left.x <= x < right.x {
      identical(result, left.y + (right.y - left.y) * ((x - left.x) / (right.x - left.x)))
    }
  }

  claim if x >= @points[@points.size - 1].x { identical(result, @points[@points.size - 1].y) }

  next = @points.partition_point(point => point.x <= x)
  prove every i in 0..next { @points[i].x <= x }
  prove every i in next..@points.size { not @points[i].x <= x }
  if next == 0 { return @first().y }
  if next == @points.size { return @last().y }
  y_between(@points[next - 1], @points[next], x)
}

// Returns the lowest and highest values from one x to another, including both.
pub fn Curve.range(self, from: F64, to: F64) -> Range {
  // No peak between them is left out, however narrow.
  claim every point in @points {
    if from < point.x < to { not point.y < result.low and not point.y > result.high }
  }

  var range = Range { low: min(@at(from), @at(to)), high: max(@at(from), @at(to)) }
  after = @points.partition_point(point => point.x <= from)
  prove every i in 0..after { @points[i].x <= from }
  for at in after..@points.size {
    invariant every i in after..at {
      not @points[i].y < range.low and not @points[i].y > range.high
    }

    point = @points[at]
    if point.x >= to {
      prove every i in at..@points.size { @points[i].x >= to }
      break
    }

    range = Range { low: min(range.low, point.y), high: max(range.high, point.y) }
  }

  range
}

// Returns how far the curve strays from the straight line between its values at two x's.
pub fn Curve.bend(self, from: F64, to: F64) -> F64 {
  var most = 0.0
  for point in @points[@points.partition_point(each => each.x <= from)..] {
    if point.x >= to { break }
    line = y_between(Point { x: from, y: @at(from) }, Point { x: to, y: @at(to) }, point.x)
    most = max(most, (point.y - line).abs())
  }

  most
}

// Returns the height at x of the line through two points.
pub fn y_between(left: Point, right: Point, x: F64) -> F64 {
  mix(left.y, right.y, (x - left.x) / (right.x - left.x))
}

// Returns the value that's a fraction of the way from one number to another.
pub fn mix(from: F64, to: F64, fraction: F64) -> F64 { from + (to - from) * fraction }
