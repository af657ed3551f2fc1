// The model's exact solution, for tests. It shares no arithmetic with the program.
//
// While the room is between two readings and the case is between two rows of the isotherm, the
// equations are linear, and their solution is a formula. So a move of any length has no error but
// rounding, whatever the gel's speed or the isotherm's slope.
import ./curve { Curve }
import ./helpers { curve_of, isotherm_of, plain_case }
import ./model { Case }
import ./simulation { Start }

// Water is counted in % RH of the case's air, and rates are per hour.
data Segment {
  low: F64,
  width: F64,
  capacity: F64,  // The water that the gel gains for each that the air does, in equilibrium.
  slow: F64,      // The rates of the solution's two exponentials.
  fast: F64,
}

data Solution {
  leak: F64,
  exchange: F64,
  segments: List<Segment>,
  at: Int,      // The segment that the air is on.
  offset: F64,  // From that segment's low end, since a cliff is too narrow to count from 0 % RH.
  thirst: F64,  // The water that the gel lacks, to be in equilibrium with the air.
}

fn Solution.new(case: Case, start: Start) -> Solution {
  (leak, exchange) = (case.leak_per_day / 24.0, case.exchange_per_hour)
  rows = case.isotherm.curve.points
  var segments = List<Segment>(), at = 0, thirst = 0.0
  for i in 1..rows.size {
    (low, high) = (rows[i - 1].x, rows[i].x)
    water = case.gel_grams * (rows[i].y - rows[i - 1].y) * 100.0 / case.volume / case.saturation
    capacity = water / (high - low)
    pull = exchange * capacity
    spread = ((leak - exchange).powi(2) + pull * (2.0 * (leak + exchange) + pull)).sqrt()
    fast = (leak + exchange + pull + spread) / 2.0
    slow = if fast > 0.0 { leak * exchange / fast } else { 0.0 }
    segments.push(Segment { low, width: high - low, capacity, slow, fast })

    thirst += capacity * (start.air_rh.clamp(low, high) - start.gel_rh.clamp(low, high))
    if start.air_rh >= low { at = i - 1 }
  }

  Solution { leak, exchange, segments, at, offset: start.air_rh - segments[at].low, thirst }
}

fn Solution.rh(self) -> F64 { @segments[@at].low + @offset }

// The mean of exp(-z u), for u from 0 to 1.
fn mean_decay(z: F64) -> F64 {
  if z == 0.0 { 1.0 } else { -(-z).expm1() / z }
}

// The mean of (1 - u) exp(-z u), for u from 0 to 1.
fn tapered_decay(z: F64) -> F64 {
  if z < 1e-4 { 0.5 - z / 6.0 + z * z / 24.0 } else { (1.0 - mean_decay(z)) / z }
}

// What the air and the gel gain in a move, and how fast the air is gaining at its end.
data Move { air: F64, gel: F64, speed: F64 }

// Returns the move that there would be if this segment had no ends, while the room starts at
// `room_rh` and rises by `ramp` an hour.
fn Solution.move(self, hours: F64, room_rh: F64, ramp: F64) -> Move {
  Segment { capacity, slow, fast, .. } = @segments[@at]
  if fast == 0.0 { return Move { air: 0.0, gel: 0.0, speed: 0.0 } }

  // The inverse Laplace transform of 1 / ((p + slow) (p + fast)), its slope, and two integrals.
  pulse = (-slow * hours).exp() * hours * mean_decay((fast - slow) * hours)
  slope = (-fast * hours).exp() - slow * pulse
  once = (hours * mean_decay(slow * hours) - pulse) / fast
  twice = (hours * hours * tapered_decay(slow * hours) - once) / fast

  (lag, uptake) = (room_rh - @rh(), @exchange * @thirst)
  both = @leak * @exchange
  Move {
    air: both * (lag * once + ramp * twice) + @leak * (lag * pulse + ramp * once) - uptake * pulse,
    gel: capacity * both * (lag * once + ramp * twice) + uptake * (pulse + @leak * once),
    speed: both * (lag * pulse + ramp * once)
      + @leak * (lag * slope + ramp * pulse)
      - uptake * slope,
  }
}

// Returns the segment that the air would cross into by this move, or else its own.
fn Solution.segment_after(self, move: Move) -> Int {
  if @offset + move.air < 0.0 and @at > 0 { return @at - 1 }
  if @offset + move.air > @segments[@at].width and @at < @segments.size - 1 { return @at + 1 }
  @at
}

// Returns the time when something has just happened, or else `limit` if it hasn't by then.
fn time_of(limit: F64, has_happened: fn(F64) -> Bool) -> F64 {
  if not has_happened(limit) { return limit }
  var before = 0.0, after = limit
  for _ in 0..50 {
    middle = (before + after) / 2.0
    if has_happened(middle) { after = middle } else { before = middle }
  }

  after
}

// Moves on by `limit` hours, or until the air turns around or crosses a row, and returns how many
// hours that was.
fn Solution.advance(edit self, limit: F64, room_rh: F64, ramp: F64) -> F64 {
  // On a cliff, rounding swamps the speed at the very start of a move.
  soon = limit / 1024.0
  speed = @move(soon, room_rh, ramp).speed
  turn = time_of(limit, time => time > soon and @move(time, room_rh, ramp).speed * speed < 0.0)
  hours = time_of(turn, time => @segment_after(@move(time, room_rh, ramp)) != @at)

  move = @move(hours, room_rh, ramp)
  next = @segment_after(move)
  @thirst += @segments[@at].capacity * move.air - move.gel
  @offset = if next > @at {
    0.0
  } else if next < @at {
    @segments[next].width
  } else {
    @offset + move.air
  }

  @at = next
  hours
}

// Calls `visit` with the hour and the case's % RH, at many times that include each reading and each
// peak. They're closest together after a reading or a row, to follow whatever that sets off. The
// case has to stay within its isotherm's rows.
pub fn follow(case: Case, room: Curve, start: Start, visit: fn(F64, F64)) {
  var solution = Solution(case, start)
  for i in 1..room.points.size {
    (from, to) = (room.points[i - 1], room.points[i])
    length = to.x - from.x
    ramp = (to.y - from.y) / length
    var done = 0.0, since = 0.0
    while done < length {
      at = solution.at
      stride = min(0.1 / solution.segments[at].fast + since / 2.0, length / 16.0)
      hours = solution.advance(min(stride, length - done), from.y + ramp * done, ramp)
      done += hours
      since = if solution.at == at { since + hours } else { 0.0 }
      visit(from.x + done, solution.rh())
    }
  }
}

test "the exact solution lags behind a ramp as the formula says" {
  case = Case { ..plain_case(), gel_grams: 0.0, exchange_per_hour: each(0.0, 1.0 / 24.0, 1e9) }
  room = curve_of([(0.0, 30.0), (100.0, 80.0)])
  follow(case, room, Start { air_rh: 30.0, gel_rh: 70.0 }, (hours, rh) => {
    expect rh.is_near(30.0 + 0.5 * (hours - 24.0 * (1.0 - (-hours / 24.0).exp())), 1e-9)
  })
}

test "the exact solution shares out a sealed case's water as the formula says" {
  rate = each(1e-4, 0.5, 1e9)
  case = Case { ..plain_case(), leak_per_day: 0.0, exchange_per_hour: rate }
  room = curve_of([(0.0, 0.0), (1000.0, 0.0)])
  follow(case, room, Start { air_rh: 91.0, gel_rh: 50.0 }, (hours, rh) => {
    expect rh.is_near(51.0 + 40.0 * (-41.0 * rate * hours).exp(), 1e-9)
  })
}

// The cliff holds 200 g, and the room lets in 1 / 6 g an hour while the case is at 50 % RH.
test "the exact solution waits on a cliff until the gel has filled" {
  case = Case {
    ..plain_case(),
    exchange_per_hour: 1e12,
    isotherm: isotherm_of("0,0.1\n50,0.1\n50.000000001,0.3\n100,0.3"),
  }

  room = curve_of([(0.0, 90.0), (1300.0, 90.0)])
  arrives = 24.0 * 1.5.ln()
  follow(case, room, Start { air_rh: 30.0, gel_rh: 30.0 }, (hours, rh) => {
    moving = min(hours, arrives) + max(hours - arrives - 1200.0, 0.0)
    expect rh.is_near(90.0 - 60.0 * (-moving / 24.0).exp(), 1e-6)
  })
}
