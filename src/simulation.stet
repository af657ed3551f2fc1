// Runs a case through the room's whole record.
import ./balance { Balance, is_conserved }
import ./curve { Curve, Point, y_between }
import ./excursion { Excursion, Target }
import ./model { Case, State }
import ./stepping

// Real cases need a few thousand tries between two readings at most. When the inputs are so extreme
// that rounding swamps the error estimate, steps stay tiny and would never get there.
const max_tries_per_reading = 10_000_000

// The humidity of the case's air when the run begins, and the one that the gel was conditioned to.
pub data Start { air_rh: F64, gel_rh: F64 }

// If only one humidity is given, the other is the same. If neither is, both are the room's first.
pub fn Start.with_defaults(air_rh: F64?, gel_rh: F64?, room: Curve) -> Start {
  air = air_rh else gel_rh else room.first().y
  Start { air_rh: air, gel_rh: gel_rh else air }
}

// Why a run has no result.
pub type Rejection =
  | unbalanced(hours: F64, balance: Balance)
  | unsolvable(hours: F64)
  | gel_off_isotherm
  | air_off_isotherm(Excursion)

// Where a run had got to at its start, or at the end of a step. `leaked` is the total so far.
data Stop { hours: F64, room_rh: F64, state: State, leaked: F64 }

pub type Run {
  pub readonly humidity: Curve,  // The case's % RH at the start, and at the end of each step.
  pub readonly balance: Balance,
  pub readonly retries: Int,  // How many steps were tried, and found too long.
  start: State,
  state: State,
  room_rh: F64,
  step_hours: F64,               // The length to try next.
  stops: ProofOnly<List<Stop>>,  // What's behind each point of `humidity`, for claims to read.
}
  claim @stops.size == @humidity.points.size
  claim every i, stop in @stops {
    identical(@humidity.points[i], Point { x: stop.hours, y: stop.state.rh })
  }

  claim identical(@stops[0].state, @start)
  claim identical(@stops[@stops.size - 1], Stop {
    hours: @humidity.last().x,
    room_rh: @room_rh,
    state: @state,
    leaked: @balance.leaked,
  })

// With `until_missed`, the run is over once the case misses that target, and what would have come
// later can't reject it. Until then, its steps are the same as without.
pub fn simulate(case: Case, room: Curve, start: Start, until_missed: Target? = none) -> Run {
  require room.points.size >= 2

  claim terminates

  // A step ends on every reading, with its humidity, so none passes over one, and the run ends on
  // the last, unless it has missed its target.
  claim if succeeds {
    every reading in room.points {
      result.has_stop_on(reading) or result.has_missed(until_missed) and result.hours() < reading.x
    }
  }

  claim if succeeds {
    result.hours() == room.last().x or result.has_missed(until_missed)
  }

  // Each stop comes from the one before by a step that passed its error estimate, and was given the
  // room's humidity at both. That's the reading's own on a reading, and on the line between two
  // readings elsewhere.
  claim if succeeds { result.is_stepped(case) and result.follows(room) }

  // The run begins as the user asked, and water is conserved from there to the end of every step.
  claim if succeeds {
    first = State { rh: start.air_rh, load: case.isotherm.water_at(start.gel_rh) }
    identical(result.stops[0], Stop {
      hours: room.first().x,
      room_rh: room.first().y,
      state: first,
      leaked: 0.0,
    })
  }

  claim if succeeds { result.conserves_water(case) }
  claim if succeeds { result.reports_its_balance(case) }
  claim if succeeds {
    result.balance.holds() or result.has_missed(until_missed) and result.stops.size == 1
  }

  // No result depends on what the gel does beyond the isotherm's rows: the case is only ever there
  // once it has missed its target.
  claim if succeeds and case.gel_grams > 0.0 and case.exchange_per_hour > 0.0 {
    case.isotherm.curve.first().x <= start.gel_rh <= case.isotherm.curve.last().x
      and every point in result.humidity.points {
        not excursion.is_outside(point.y, case.isotherm.coverage())
          or result.first_excursion(until_missed) is some(missed) and not point.x < missed.hours
      }
  }

  coverage = case.isotherm.coverage()
  if case.has_active_gel() and not coverage.low <= start.gel_rh <= coverage.high {
    fail Rejection.gel_off_isotherm
  }

  state = State { rh: start.air_rh, load: case.isotherm.water_at(start.gel_rh) }
  var run = Run {
    humidity: Curve(Point { x: room.first().x, y: state.rh }),
    balance: Balance(case, state, state, 0.0),
    retries: 0,
    start: state,
    state,
    room_rh: room.first().y,
    step_hours: stepping.first_hours(case, state, room.first()),
    stops: proof_only(
      [Stop { hours: room.first().x, room_rh: room.first().y, state, leaked: 0.0 }]
    ),
  }

  for i in 1..room.points.size {
    // Each pass begins on one reading, and ends on the next unless the case misses its target.
    invariant run.hours() == room.points[i - 1].x
      or run.has_missed(until_missed) and run.hours() < room.points[i - 1].x
    invariant every j in 0..i {
      run.has_stop_on(room.points[j]) or j == i - 1 and run.hours() < room.points[j].x
    }

    invariant if i == 1 { run.stops.size == 1 } else { run.balance.holds() }

    // What's claimed of the whole run holds of the stops so far.
    invariant run.conserves_water(case) and run.reports_its_balance(case)

    // So does what's claimed of its steps.
    invariant run.is_stepped(case) and run.follows(room)

    if run.has_missed(until_missed) {
      // The readings that are left all come after the end of the run.
      prove every j in i..room.points.size { room.points[i - 1].x < room.points[j].x }
      break
    }

    run.advance(case, room.points[i - 1], room.points[i], until_missed)
  }

  if case.has_active_gel()
      and excursion.first(run.humidity, Target { range: coverage }) is some(found) {
    // One step can take the case out of both its range and the isotherm's rows.
    if run.first_excursion(until_missed) is some(missed) and not found.is_before(missed) {
      return run
    }

    fail Rejection.air_off_isotherm(found)
  }

  run
}

spec fn Run.has_stop_on(self, reading: Point) -> Bool {
  any stop in @stops {
    stop.hours == reading.x and identical(stop.room_rh, reading.y)
  }
}

spec fn Run.is_stepped(self, case: Case) -> Bool {
  every i in 1..@stops.size { is_step(case, @stops[i - 1], @stops[i]) }
}

spec fn is_step(case: Case, from: Stop, to: Stop) -> Bool {
  opaque

  attempt = stepping.attempt(case, from.state, to.hours - from.hours, from.room_rh, to.room_rh)
  attempt.error <= 0.0001
    and identical(to.state, attempt.step.state)
    and identical(to.leaked, from.leaked + attempt.step.leaked)
}

spec fn Run.follows(self, room: Curve) -> Bool {
  every i in 1..@stops.size {
    any j in 1..room.points.size { is_between(room.points[j - 1], room.points[j], @stops[i]) }
  }
}

spec fn is_between(before: Point, next: Point, stop: Stop) -> Bool {
  fraction = (stop.hours - before.x) / (next.x - before.x)
  rh = if stop.hours == next.x { next.y } else { before.y + (next.y - before.y) * fraction }
  before.x < stop.hours <= next.x and identical(stop.room_rh, rh)
}

spec fn Run.conserves_water(self, case: Case) -> Bool {
  every i in 1..@stops.size {
    is_conserved(case, @stops[0].state, @stops[i].state, @stops[i].leaked)
  }
}

// The balance that's printed goes from the first stop to the last.
spec fn Run.reports_its_balance(self, case: Case) -> Bool {
  last = @stops[@stops.size - 1]
  identical(@balance, Balance(case, @stops[0].state, last.state, last.leaked))
}

fn Run.hours(self) -> F64 { @humidity.last().x }

// Whether the case is outside the range with no time left to settle. It may never have been inside.
fn Run.has_missed(self, until_missed: Target?) -> Bool {
  until_missed is some(target) and target.is_newly_missed(@humidity)
}

fn Run.first_excursion(self, until_missed: Target?) -> Excursion? {
  excursion.first(@humidity, try until_missed)
}

// Steps from one reading of the room to the next, or until the case has missed its target.
fn Run.advance(edit self, case: Case, before: Point, next: Point, until_missed: Target?) {
  require @hours() < next.x
  proved require before.x <= @hours()
  proved require not @has_missed(until_missed)
  claim if succeeds { @balance.holds() }
  claim if succeeds {
    @hours() == next.x or @has_missed(until_missed) and @hours() < next.x
  }

  claim if succeeds and @hours() == next.x { identical(@room_rh, next.y) }
  claim every i in (old @stops).size..@stops.size { is_between(before, next, @stops[i]) }
  claim if (old self).is_stepped(case) { @is_stepped(case) }
  claim (old @stops).is_prefix_of(@stops)
  claim if (old self).conserves_water(case) { @conserves_water(case) }
  claim if succeeds { @reports_its_balance(case) }

  for _ in 0..max_tries_per_reading {
    // So a try that takes no step can't end the loop.
    invariant not @has_missed(until_missed)

    @step_if_accurate(case, before, next)
    if @hours() == next.x or @has_missed(until_missed) { return }
  }

  fail Rejection.unsolvable(@hours())
}

// Tries one step toward the next reading, and takes it if it's accurate.
fn Run.step_if_accurate(edit self, case: Case, before: Point, next: Point) {
  claim if (old self).is_stepped(case) { @is_stepped(case) }

  now = @hours()
  end = min(now + @step_hours, next.x)
  if not now < end { fail Rejection.unsolvable(now) }

  hours = end - now

  // Rounding could make the line miss the reading that it ends on.
  room_rh = if end == next.x { next.y } else { y_between(before, next, end) }
  attempt = stepping.attempt(case, @state, hours, @room_rh, room_rh)
  if not attempt.error.is_finite() { fail Rejection.unsolvable(now) }

  // Rounding can make `hours` longer than was asked for. Without the min, a step that's too long
  // could be rounded back up and tried forever.
  @step_hours = min(@step_hours, hours) * attempt.growth()
  if not attempt.is_accurate() {
    @retries += 1
    return
  }

  balance = Balance(case, @start, attempt.step.state, @balance.leaked + attempt.step.leaked)
  if not balance.holds() { fail Rejection.unbalanced(end, balance) }

  @balance = balance
  @state = attempt.step.state
  @room_rh = room_rh
  @humidity.push(Point { x: end, y: @state.rh })
  spec from = @stops[@stops.size - 1]
  spec to = Stop { hours: end, room_rh, state: @state, leaked: balance.leaked }
  prove is_step(case, from, to)
  @stops = proof_only(@stops + [to])
}
