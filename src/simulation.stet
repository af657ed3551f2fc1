// Runs a case through the room's whole history.
import ./balance { Balance }
import ./curve { Curve, Point, y_between }
import ./excursion { Excursion }
import ./model { Case, State }
import ./stepping

// Real cases need a few thousand tries between two readings at most. When the inputs are so extreme
// that rounding swamps the error estimate, steps stay tiny and would never get there.
const max_tries_per_reading = 10_000_000

// The humidity of the case's air when the run begins, and the one that the gel was conditioned to.
pub data Start { air_rh: F64, gel_rh: F64 }

// Why a run has no result.
pub type Rejection =
  | unbalanced(hours: F64, balance: Balance)
  | unsolvable(hours: F64)
  | gel_off_isotherm
  | air_off_isotherm(Excursion)

pub type Run {
  pub readonly humidity: Curve,  // The case's % RH at the start, and at the end of each step.
  pub readonly balance: Balance,
  pub readonly retries: Int,  // How many steps were tried, and found too long.
  start: State,
  state: State,
  step_hours: F64,  // The length to try next.
}

pub fn simulate(case: Case, room: Curve, start: Start) -> Run {
  require room.points.size >= 2

  claim terminates

  // A step ends on every reading, so none passes over one, and the run ends on the last.
  claim if succeeds {
    every reading in room.points { result.has_stop_at(reading.x) }
  }

  claim if succeeds { result.hours() == room.last().x }
  claim if succeeds { result.balance.holds() }

  // No result depends on what the gel does beyond the isotherm's rows.
  claim if succeeds and case.gel_grams > 0.0 and case.exchange_per_hour > 0.0 {
    case.isotherm.curve.first().x <= start.gel_rh <= case.isotherm.curve.last().x
      and every point in result.humidity.points {
        not excursion.is_outside(point.y, case.isotherm.coverage())
      }
  }

  coverage = case.isotherm.coverage()
  if case.has_active_gel() and not coverage.low <= start.gel_rh <= coverage.high {
    fail Rejection.gel_off_isotherm
  }

  state = State { rh: start.air_rh, load: case.isotherm.water_at(start.gel_rh) }
  var run = Run {
    humidity: Curve(Point { x: room.first().x, y: state.rh }),
    balance: Balance(case, state, state, 0.0),
    retries: 0,
    start: state,
    state,
    step_hours: stepping.first_hours(case, state, room.first()),
  }

  for i in 1..room.points.size {
    // Each pass begins on one reading, and ends on the next.
    invariant run.hours() == room.points[i - 1].x
    invariant every j in 0..i { run.has_stop_at(room.points[j].x) }
    invariant i == 1 or run.balance.holds()

    run.advance(case, room.points[i - 1], room.points[i])
  }

  if case.has_active_gel() and excursion.first(run.humidity, coverage) is some(found) {
    fail Rejection.air_off_isotherm(found)
  }

  run
}

spec fn Run.has_stop_at(self, hours: F64) -> Bool {
  any point in @humidity.points { point.x == hours }
}

fn Run.hours(self) -> F64 { @humidity.last().x }

// Steps from one reading of the room to the next.
fn Run.advance(edit self, case: Case, before: Point, next: Point) {
  require @hours() < next.x
  claim if succeeds { @hours() == next.x and @balance.holds() }
  claim every point in old @humidity.points { @has_stop_at(point.x) }

  for _ in 0..max_tries_per_reading {
    @try_step(case, before, next)
    if @hours() == next.x { return }
  }

  fail Rejection.unsolvable(@hours())
}

// Tries one step toward the next reading, and takes it if it's accurate.
fn Run.try_step(edit self, case: Case, before: Point, next: Point) {
  now = @hours()
  end = min(now + @step_hours, next.x)
  if not now < end { fail Rejection.unsolvable(now) }

  hours = end - now
  (room_from, room_to) = (y_between(before, next, now), y_between(before, next, end))
  trial = stepping.try_step(case, @state, hours, room_from, room_to)
  if not trial.error.is_finite() { fail Rejection.unsolvable(now) }

  // Rounding can make `hours` longer than was asked for. Without the min, a step that's too long
  // could be rounded back up and tried forever.
  @step_hours = min(@step_hours, hours) * trial.growth()
  if not trial.is_accurate() {
    @retries += 1
    return
  }

  balance = Balance(case, @start, trial.outcome.state, @balance.leaked + trial.outcome.leaked)
  if not balance.holds() { fail Rejection.unbalanced(end, balance) }

  @balance = balance
  @state = trial.outcome.state
  @humidity.push(Point { x: end, y: @state.rh })
}
