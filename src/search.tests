import ./helpers { curve_of, isotherm_of, kinked, plain_design, steady }
import ./model { NonNegative }

const usual = Range { low: 45.0, high: 55.0 }

// In a record that starts at this hour, how long a trial lasts differs from the hour that it ends.
const late_start = 1000.0

// Each 25 g of its gel holds as much as its air, and keeps up with it.
fn quick_design() -> Design { Design { ..plain_design(), exchange_per_hour: 1e6 } }

fn packs_of(pack: PackGrams, max_packs: Packs, conditionings: List<F64>) -> Search {
  Search { pack, max_packs, conditionings, air_rh: none, target: Target { range: usual } }
}

// From 50 % RH, n packs last for 24 (n + 1) ln 2 hours: 99.8 with five, and 116.4 with six.
test "the fewest packs are found, up to as many as fit" {
  [trial] = packs_of(25, each(6, 7, 200), [50.0])
      .best_trials(quick_design(), steady(60.0, 100.0, late_start))
    else panic("there's one conditioning")
  :stays(seen) = trial.outcome else panic("it's enough")
  expect trial.gel.packs == 6 and seen.low == 50.0
  expect seen.high.is_near(60.0 - 10.0 * (-100.0 / 24.0 / 7.0).exp(), 0.001)
}

test "if none is enough, the best is the one that lasts longest from the record's start" {
  trial = packs_of(25, 5, [50.0]).best_trials(quick_design(), steady(40.0, 100.0, late_start))[0]
  expect trial.gel.packs == 5
  expect trial.outcome is :leaves(lasted, :below) and lasted.is_near(144.0 * 2.0.ln(), 0.01)
}

// In a sealed case, the gel takes the air past its limit. More gel does that sooner.
test "the trial that lasts longest needn't have the most packs" {
  search = Search { ..packs_of(100, 5, [70.0]), air_rh: 50.0 }
  sealed = Design { ..plain_design(), leak_per_day: 0.0 }
  expect search.best_trials(sealed, steady(50.0, 100.0, late_start))[0].gel.packs == 1
}

// The room floods the case in a few seconds, and each pack holds it off for a few microseconds.
test "trials that last equally long, to 0.001 hours, go to fewer packs" {
  (search, room) = (packs_of(1, 5, [50.0]), steady(100.0, 1.0, late_start))
  design = Design { ..plain_design(), leak_per_day: 1000.0 }
  :leaves(one, _) =
    search.trial(design, room, Gel { packs: 1, conditioning: 50.0 }).outcome else panic("it leaves")
  :leaves(five, _) =
    search.trial(design, room, Gel { packs: 5, conditioning: 50.0 }).outcome else panic("it leaves")
  expect one < five and search.best_trials(design, room)[0].gel.packs == 1
}

test "a count that works is found between too little and too much" {
  search = Search { ..packs_of(400, 200, [62.0]), air_rh: 50.0 }
  design = Design { ..plain_design(), leak_per_day: 2.0, exchange_per_hour: 0.005 }
  room = steady(35.0, 240.0, late_start)
  best = search.best_trials(design, room)[0]
  expect best.gel.packs == 2 and best.outcome is :stays(_)
  expect search.trial(design, room, Gel { packs: 100, conditioning: 62.0 }).outcome
    is :leaves(_, :above)
}

test "the air starts at each conditioning, unless its humidity is given" {
  (search, room) = (packs_of(1, 3, [40.0, 50.0]), steady(50.0, 1.0, late_start))
  expect search.best_trials(plain_design(), room).map(trial => trial.outcome is :starts_outside)
    == [true, false]
  expect Search { ..search, air_rh: 50.0 }.best_trials(plain_design(), room)
    .all(trial => trial.outcome is :stays(_))
}

fn measured_to(rh: F64) -> Design {
  Design { ..quick_design(), isotherm: isotherm_of("40,0.16\n{rh},{rh * 0.004}") }
}

test "too little gel is just not enough, though the case would go beyond the rows" {
  trial = packs_of(25, 9, [50.0])
    .best_trials(measured_to(each(55.0, 56.0)), steady(60.0, 100.0, late_start))[0]
  expect trial.gel.packs == 6 and trial.outcome is :stays(_)
}

fn rejected_trial(search: Search, design: Design) -> RejectedTrial {
  _ = search.best_trials(design, steady(60.0, 100.0, late_start)) catch rejected { return rejected }
  panic("the search wasn't rejected")
}

test "the first rejected trial is named, though an earlier conditioning was enough" {
  rejected = rejected_trial(packs_of(250, 9, [46.0, 53.0, 39.0]), measured_to(54.0))
  expect rejected.gel == Gel { packs: 1, conditioning: 53.0 }
  expect rejected.rejection is :air_off_isotherm(_)
}

test "gel that starts beyond the rows is rejected, even if the case starts outside its range" {
  expect rejected_trial(packs_of(25, 9, [50.0, 39.0]), measured_to(56.0))
    == RejectedTrial { gel: Gel { packs: 1, conditioning: 39.0 }, rejection: :gel_off_isotherm }
}

fn Search.settling(self, air_rh: F64, settle_hours: NonNegative) -> Search {
  Search { ..self, air_rh, target: Target { range: usual, settle_hours } }
}

// In a sealed case, n packs take the air to 50 + 18 / (n + 1) % RH: 56 with two, 54.5 with three.
test "more packs may settle where fewer don't, and the settling time is left out of what's seen" {
  (sealed, room) = (Design { ..quick_design(), leak_per_day: 0.0 }, steady(50.0, 100.0, late_start))
  expect packs_of(25, 2, [50.0]).settling(68.0, 1.0).best_trials(sealed, room)[0].outcome
    == :not_settled

  trial = packs_of(25, 9, [50.0]).settling(68.0, 1.0).best_trials(sealed, room)[0]
  :stays(seen) = trial.outcome else panic("it's enough")
  expect trial.gel.packs == 3 and seen.low.is_near(54.5, 0.001) and seen.high.is_near(54.5, 0.001)
}

// Dry gel takes the air down through the range. After an hour, it's at 60 - 40 n / (n + 1) times
// (1 - exp(-(n + 1) / 10)) % RH: 56.4 with one pack, 53.1 with two, and 44.96 with five.
test "the best trial is one that settled, between too few packs and too many" {
  search = packs_of(25, 9, [20.0]).settling(60.0, 1.0)
  design = Design { ..plain_design(), leak_per_day: 0.0, exchange_per_hour: 0.1 }
  room = steady(50.0, 100.0, late_start)
  expect search.trial(design, room, Gel { packs: each(1, 9), conditioning: 20.0 }).outcome
    == :not_settled

  best = search.best_trials(design, room)[0]
  expect best.gel.packs == 2
  expect best.outcome is :leaves(lasted, :below) and lasted.is_near((16.0 / 7.0).ln() / 0.3, 0.001)
}

test "a trial that's beyond the rows while it settles rejects the search" {
  rejected = rejected_trial(packs_of(250, 9, [50.0]).settling(60.0, 1.0), measured_to(56.0))
  expect rejected.gel.packs == 1 and rejected.rejection is :air_off_isotherm(_)
}

// Rounding loses water once there's enough gel in a tiny case.
test "trials with more packs than are needed don't count" {
  (search, room) = (packs_of(100_000, 200, [50.0]), steady(60.0, 100.0, late_start))
  design = Design { ..plain_design(), volume: 1e-6 }
  expect search.trial(design, room, Gel { packs: 200, conditioning: 50.0 }) fails RejectedTrial {
    rejection: :unbalanced(_, _),
    ..,
  }

  expect search.best_trials(design, room)[0].outcome is :stays(_)
}

// Each is a count of packs, and the lowest and highest humidity. Returns which of them is ordered.
fn ordered(enough: [(Packs, F64, F64)]) -> F64? {
  var trials: List<Trial> = [
    Trial { gel: Gel { packs: 1, conditioning: 40.0 }, outcome: :starts_outside },
    Trial { gel: Gel { packs: 1, conditioning: 54.0 }, outcome: :leaves(9.0, :above) },
  ]
  for at, (packs, low, high) in enough {
    trials.push(Trial {
      gel: Gel { packs, conditioning: F64(at) },
      outcome: :stays(Range { low, high }),
    })
  }

  order(trials, usual)?.conditioning
}

test "the order is enough, and has the fewest packs" {
  expect ordered([]) is none
  expect ordered([(3, 50.0, 50.0), (2, 45.0, 55.0), (4, 50.0, 50.0)]) == 1.0
}

test "a tie goes to the one that keeps farthest from either limit" {
  expect ordered([(2, 46.0, 50.0), (2, 47.0, 53.0), (2, 50.0, 54.0)]) == 1.0
  expect ordered([(2, 46.004, 50.0), (2, 46.006, 50.0)]) == 1.0
}

test "a tie to 0.01 % RH goes to the first" {
  expect ordered([(2, 45.996, 50.0), (2, 50.0, 53.996)]) == 0.0
  expect ordered([(2, 44.99995, 50.0), (2, 45.0, 50.0)]) == 0.0
}

// The rest compares a search with what conservators did without one: a plain run for every guess.
type Near = Int where 43 <= it <= 57
type Wide = Int where 25 <= it <= 75
type Few = Int where 1 <= it <= 6

data DrawnSearch {
  is_slow: Bool,
  hundreds_of_grams: Few,
  max_packs: Few,
  conditionings: [Near; 3],
  air_rh: Near?,
  readings: [Wide; 3],
}

fn DrawnSearch.search(self) -> Search {
  conditionings = @conditionings.map(rh => F64(rh))
  Search {
    ..packs_of(100 * @hundreds_of_grams, @max_packs, conditionings),
    air_rh: @air_rh.map(rh => F64(rh)),
  }
}

fn DrawnSearch.design(self, rows: Str) -> Design {
  Design {
    ..plain_design(),
    exchange_per_hour: if @is_slow { 0.005 } else { 0.2 },
    isotherm: isotherm_of(rows),
  }
}

fn DrawnSearch.room(self) -> Curve {
  curve_of([(7.0, F64(@readings[0])), (31.0, F64(@readings[1])), (103.0, F64(@readings[2]))])
}

// Runs the whole record, even after the case has left its range.
fn DrawnSearch.guess(self, rows: Str, packs: Int, rh: F64) -> Curve {
  case = @design(rows).with_gel(F64(100 * @hundreds_of_grams * packs))
  air_rh = if @air_rh is some(given) { F64(given) } else { rh }
  simulation.simulate(case, @room(), Start { air_rh, gel_rh: rh }).humidity
}

fn outcome_on_leaving(exit: excursion.Excursion) -> Outcome {
  if exit.is_already_outside { :starts_outside } else { :leaves(exit.hours - 7.0, exit.side) }
}

test "a search finds what plain runs of every count do" (drawn: DrawnSearch) {
  settle_hours: NonNegative = each(0.0, 0.3, 30.0)
  target = Target { range: usual, settle_hours }
  trials = Search { ..drawn.search(), target }.best_trials(drawn.design(kinked), drawn.room())
  expect trials.map(trial => trial.gel.conditioning) == drawn.search().conditionings

  var candidates = List<(Int, F64, Int)>()
  for at, trial in trials {
    runs = List.filled_by(drawn.max_packs, i => drawn.guess(kinked, i + 1, trial.gel.conditioning))
    exits = runs.map(run => excursion.first(run, target))
    if exits.find_where(exit => exit is none) is some(i) {
      seen = runs[i].range(7.0 + settle_hours, 103.0)
      expect trial.gel.packs == i + 1 and trial.outcome == :stays(seen)
      candidates.push((i + 1, -(min(seen.low - 45.0, 55.0 - seen.high) * 100.0).round(), at))
      continue
    }

    left = exits.filter_map(exit => exit)
    if settle_hours > 0.0 and left.all(exit => exit.is_already_outside) {
      expect trial.outcome == :not_settled
      continue
    }

    i = left.find_max_by(
      exit => (not exit.is_already_outside, ((exit.hours - 7.0) * 1000.0).round())
    ) else panic("there's a run")
    expect trial.gel.packs == i + 1
    expect trial.outcome == outcome_on_leaving(left[i])
  }

  expect order(trials, usual) == candidates.min().map(((_, _, at)) => trials[at].gel)
}

// These rows end on the safe limits, so a plain run is rejected exactly when it isn't safe.
test "where the rows end on the limits, a trial lasts until its plain run is rejected" (
  drawn: DrawnSearch,
) {
  rows = "45,0.24\n50,0.265\n55,0.28"
  gel = Gel { packs: drawn.max_packs, conditioning: F64(drawn.conditionings[0]) }
  trial = drawn.search().trial(drawn.design(rows), drawn.room(), gel) catch rejected {
    expect rejected.rejection == :gel_off_isotherm and not 45.0 <= gel.conditioning <= 55.0
    return
  }

  run = drawn.guess(rows, gel.packs, gel.conditioning) catch :air_off_isotherm(found) {
    expect trial.outcome == outcome_on_leaving(found)
    return
  }

  expect trial.outcome == :stays(run.range(7.0, 103.0))
}
