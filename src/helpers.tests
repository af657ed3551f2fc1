import ./curve { Curve, Point }

pub fn curve_of(pairs: [(F64, F64)]) -> Curve {
  var result = Curve(Point { x: pairs[0].0, y: pairs[0].1 })
  for (x, y) in pairs[1..] { result.push(Point { x, y }) }
  result
}
