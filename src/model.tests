import ./helpers { Rh, Shape, isotherm_of, plain_case }

test "with no gel, a step of one air change goes half way to the room" {
  case = Case { ..plain_case(), gel_grams: 0.0 }
  step = case.implicit_step(State { rh: 40.0, load: 0.16 }, 24.0, 60.0)
  expect step.state.rh.is_near(50.0, 1e-12)
  expect step.leaked.is_near(1.0, 1e-12)
}

test "a very long step in a sealed case shares the water out" {
  case = Case { ..plain_case(), leak_per_day: 0.0 }
  step = case.implicit_step(State { rh: 91.0, load: 0.2 }, 1e15, 0.0)
  expect step.state.rh.is_near(51.0, 1e-9)
  expect step.state.load.is_near(0.204, 1e-12)
  expect step.leaked == 0.0
}

test "a step's end satisfies both equations" (shape: Shape, rh: Rh, gel_rh: Rh, room_rh: Rh) {
  hours = each(1e-6, 1.0, 1e4)
  lines = each(shape.lines, "40,0.2\n60,0.3")
  case = Case { ..plain_case(), isotherm: isotherm_of(lines) }
  from = State { rh: F64(rh), load: case.isotherm.water_at(F64(gel_rh)) }
  step = case.implicit_step(from, hours, F64(room_rh))
  end = step.state

  expect step.leaked.is_near(0.1 * hours / 24.0 * (F64(room_rh) - end.rh), 1e-9)
  expect step.leaked.is_near(0.1 * (end.rh - from.rh) + 1000.0 * (end.load - from.load), 1e-9)

  // The cliff turns the last bit of a humidity into about 1e-9 g/g.
  gap = (end.load - from.load) / (0.5 * hours)
  expect gap.is_near(case.isotherm.water_at(end.rh) - end.load, 1e-8)
}
