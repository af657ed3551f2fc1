import ./helpers { curve_of }

fn zigzag() -> Curve {
  curve_of([(0.0, 10.0), (2.0, 30.0), (3.0, 0.0), (7.0, 20.0)])
}

test "a curve is straight between its points, and level beyond them" {
  xs = [-5.0, 0.0, 1.0, 2.0, 2.5, 6.0, 7.0, 99.0]
  expect xs.map(x => zigzag().at(x)) == [10.0, 10.0, 20.0, 30.0, 15.0, 15.0, 20.0, 20.0]
}

test "a range takes in both ends and the peaks between them" {
  expect zigzag().range(0.5, 1.0) == Range { low: 15.0, high: 20.0 }
  expect zigzag().range(1.0, 2.5) == Range { low: 15.0, high: 30.0 }
  expect zigzag().range(1.0, 7.0) == Range { low: 0.0, high: 30.0 }
  expect zigzag().range(2.0, 2.0) == Range { low: 30.0, high: 30.0 }
}

test "a bend is the furthest that any point is from the line between the ends" {
  expect zigzag().bend(0.0, 2.0) == 0.0
  expect zigzag().bend(1.0, 3.0) == 20.0
  expect zigzag().bend(2.0, 6.0) == 26.25
  expect zigzag().bend(1.0, 5.0) == 15.0
  expect zigzag().bend(2.0, 2.0) == 0.0
}
