// Compares the simulation with a slow, explicit one, on generated cases and rooms.
import ./curve { Curve }
import ./helpers { Rh, Shape, curve_of, isotherm_of, plain_case }
import ./model { Case }
import ./simulation { Start, simulate }

table Leak | per_day: F64 {
  sealed   | 0.0
  tight    | 0.1
  loose    | 5.0
  open     | 500.0
}

table Gel | grams: F64 {
  empty   | 0.0
  sachet  | 10.0
  tray    | 1000.0
}

table Exchange | per_hour: F64 {
  inert        | 0.0
  slow         | 0.01
  usual        | 0.5
  fast         | 3.0
}

table Gap | hours: F64 {
  second  | 0.0003
  minute  | 0.017
  hour    | 1.0
  day     | 24.0
}

data DrawnRun {
  leak: Leak,
  gel: Gel,
  exchange: Exchange,
  shape: Shape,
  air_rh: Rh,
  gel_rh: Rh,
  first_rh: Rh,
  readings: [(Gap, Rh); 4],
}

fn DrawnRun.case(self) -> Case {
  Case {
    ..plain_case(),
    leak_per_day: @leak.per_day,
    gel_grams: @gel.grams,
    exchange_per_hour: @exchange.per_hour,
    isotherm: isotherm_of(@shape.lines),
  }
}

fn DrawnRun.room(self) -> Curve {
  var pairs: List<(F64, F64)> = [(0.0, F64(@first_rh))], hours = 0.0
  for (gap, rh) in @readings {
    hours += gap.hours
    pairs.push((hours, F64(rh)))
  }

  curve_of(pairs)
}

fn DrawnRun.start(self) -> Start { Start { air_rh: F64(@air_rh), gel_rh: F64(@gel_rh) } }

// The rest of the model shares no arithmetic with the program, and works in grams of water.
fn held_per_gram(case: Case, rh: F64) -> F64 {
  rows = case.isotherm.curve.points
  var i = 1
  while i < rows.size - 1 and rows[i].x < rh { i += 1 }
  (rows[i - 1].y * (rows[i].x - rh) + rows[i].y * (rh - rows[i - 1].x))
    / (rows[i].x - rows[i - 1].x)
}

// The grams that go into the air and into the gel in an hour.
fn flows(case: Case, room_rh: F64, air: F64, gel: F64) -> (F64, F64) {
  full = case.volume * case.saturation
  leak = case.leak_per_day / 24.0 * (full * room_rh / 100.0 - air)
  uptake = case.exchange_per_hour * (case.gel_grams * held_per_gram(case, 100.0 * air / full) - gel)
  (leak - uptake, uptake)
}

// An explicit method can't take the cliff's slope, so only the second test has that shape.
type GentleDrawnRun = DrawnRun where it.shape != :cliff

test "the humidity is within 0.01 % RH of the midpoint method's" (drawn: GentleDrawnRun) {
  (case, room) = (drawn.case(), drawn.room())
  run = simulate(case, room, drawn.start())

  full = case.volume * case.saturation
  var air = full * F64(drawn.air_rh) / 100.0
  var gel = case.gel_grams * held_per_gram(case, F64(drawn.gel_rh))
  fastest_rate =
    1.0 + case.leak_per_day / 24.0 + case.exchange_per_hour * (1.0 + case.gel_grams * 0.4)
  for i in 1..room.points.size {
    (from, to) = (room.points[i - 1], room.points[i])
    var done = 0.0, dt = 1e-3 / fastest_rate
    length = to.x - from.x
    while done < length {
      // Steps start short, to follow whatever the last reading set off.
      dt = min(min(dt * 1.002, min(0.2 / fastest_rate, length / 2000.0)), length - done)
      slope = (to.y - from.y) / length
      (air_rate, gel_rate) = flows(case, from.y + slope * done, air, gel)
      half = dt / 2.0
      rates =
        flows(case, from.y + slope * (done + half), air + half * air_rate, gel + half * gel_rate)
      air += dt * rates.0
      gel += dt * rates.1
      done += dt
      expect run.humidity.at(from.x + done).is_near(100.0 * air / full, 0.01)
    }
  }
}

test "the case is never damper or drier than everything around it" (drawn: DrawnRun) {
  room = drawn.room()
  around = room.range(0.0, room.last().x)
  start = drawn.start()
  inside = simulate(drawn.case(), room, start).humidity.range(0.0, room.last().x)
  expect inside.low >= min(around.low, min(start.air_rh, start.gel_rh)) - 1e-4
  expect inside.high <= max(around.high, max(start.air_rh, start.gel_rh)) + 1e-4
}
