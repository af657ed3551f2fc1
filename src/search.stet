// Finds how many packs of gel keep a case within its safe range, and which gel to order.
import parallel
import ./curve { Curve, Range }
import ./excursion { Side, Target, is_outside }
import ./model { Design }
import ./simulation { Rejection, Start }

pub type PackGrams = Int where 1 <= it <= 100_000, "must be from 1 to 100000"
pub type Packs = Int where 1 <= it <= 200, "must be from 1 to 200"

pub data Search {
  pack: PackGrams,
  max_packs: Packs,
  conditionings: List<F64>,  // % RH
  air_rh: F64?,              // At the start. Without it, the air starts at the conditioning.
  target: Target,
}

pub data Gel { packs: Packs, conditioning: F64 }

pub type Outcome =
  | stays(seen: Range)
  | leaves(lasted: F64, side: Side)  // in hours from the record's start
  | starts_outside                   // with no time to settle
  | not_settled

pub data Trial { gel: Gel, outcome: Outcome }

pub data RejectedTrial { gel: Gel, rejection: Rejection }

pub fn Search.grams(self, gel: Gel) -> Int { gel.packs * @pack }

// Returns the best trial of each conditioning, in the list's order, or fails with the first
// rejected trial in that order, whichever core finishes first.
pub fn Search.best_trials(self, design: Design, room: Curve) -> List<Trial> {
  require room.points.size >= 2

  claim if succeeds {
    result.size == @conditionings.size and every at, conditioning in @conditionings {
      identical(result[at], @best_trial(design, room, conditioning))
    }
  }

  parallel.map(@conditionings, conditioning => @best_trial(design, room, conditioning))
}

// Returns the first trial that's enough, or else the one that lasts longest of any that settle.
// Every count is tried in turn, since more gel can be worse, and a bisection could miss the few
// counts that work.
fn Search.best_trial(self, design: Design, room: Curve, conditioning: F64) -> Trial {
  require room.points.size >= 2

  claim if succeeds {
    identical(result.gel.conditioning, conditioning)
      and result.gel.packs <= @max_packs
      and identical(result, @trial(design, room, result.gel))
  }

  // No count that would have been enough is passed over, and nor is one that's rejected.
  claim if succeeds and result.outcome is :stays(_) {
    every packs in 1..result.gel.packs {
      @trial(design, room, Gel { packs, conditioning }).outcome is :leaves(_, _) | :not_settled
    }
  }

  // "Not enough" is true of every count that fits, and none that settles lasts longer.
  claim if succeeds and result.outcome is :leaves(longest, _) {
    every packs in 1..@max_packs + 1 {
      @trial(design, room, Gel { packs, conditioning }).outcome.lasts_at_most(longest)
    }
  }

  // So is "not settled in time".
  claim if succeeds and result.outcome is :not_settled {
    every packs in 1..@max_packs + 1 {
      @trial(design, room, Gel { packs, conditioning }).outcome is :not_settled
    }
  }

  var best = @trial(design, room, Gel { packs: 1, conditioning })
  for packs in 2..@max_packs + 1 {
    // The search only goes on while every count so far has left the range, or hasn't settled.
    invariant if best.outcome is :leaves(most, _) {
      every fewer in 1..packs {
        @trial(design, room, Gel { packs: fewer, conditioning }).outcome.lasts_at_most(most)
      }
    }

    invariant if best.outcome is :not_settled {
      every fewer in 1..packs {
        @trial(design, room, Gel { packs: fewer, conditioning }).outcome is :not_settled
      }
    }

    if best.outcome is :stays(_) | :starts_outside { break }
    trial = @trial(design, room, Gel { packs, conditioning })
    if is_better(trial.outcome, best.outcome) { best = trial }
  }

  best
}

table is_better(outcome: Outcome, best: Outcome) -> Bool {
  :stays(_)          | _                   => true
  :leaves(_, _)      | :not_settled        => true
  :leaves(lasted, _) | :leaves(longest, _) => lasted.round_to(3) > longest.round_to(3)
  _                  | _                   => false
}

spec fn Outcome.lasts_at_most(self, hours: F64) -> Bool {
  self is :not_settled or self is :leaves(lasted, _) and not lasted.round_to(3) > hours.round_to(3)
}

fn Search.trial(self, design: Design, room: Curve, gel: Gel) -> Trial {
  require room.points.size >= 2

  // A trial is a run with that many packs, which passed its checks.
  claim if succeeds {
    filled = design.with_gel(F64(gel.packs * @pack))
    start = Start { air_rh: @air_rh else gel.conditioning, gel_rh: gel.conditioning }
    humidity = simulation.simulate(filled, room, start, @target).humidity
    identical(result, Trial { gel, outcome: outcome_of(humidity, @target) })
  }

  // No amount of gel helps a case that starts outside, unless it has time to settle.
  claim if succeeds {
    (result.outcome is :starts_outside)
      == (@target.settle_hours == 0.0 and is_outside(@air_rh else gel.conditioning, @target.range))
  }

  case = design.with_gel(F64(@grams(gel)))
  start = Start.with_defaults(@air_rh, gel.conditioning, room)
  run = simulation.simulate(case, room, start, until_missed: @target) catch rejection {
    fail RejectedTrial { gel, rejection }
  }

  Trial { gel, outcome: outcome_of(run.humidity, @target) }
}

fn outcome_of(humidity: Curve, target: Target) -> Outcome {
  claim (result is :stays(_)) == target.is_met(humidity)
  claim (result is :starts_outside)
    == (target.settle_hours == 0.0 and is_outside(humidity.points[0].y, target.range))
  claim (result is :not_settled)
    == (target.settle_hours > 0.0 and is_outside(target.first_judged(humidity).y, target.range))

  found = excursion.first(humidity, target)
    else return :stays(humidity.range(target.first_judged(humidity).x, humidity.last().x))
  if not found.is_already_outside { return :leaves(found.hours - humidity.first().x, found.side) }
  if target.has_settling_time() { :not_settled } else { :starts_outside }
}

// Of the trials that are enough, returns the gel of the one with the fewest packs. A tie goes to
// the one that keeps farthest from the limits, and then to the first.
pub fn order(trials: [Trial], safe: Range) -> Gel? {
  claim (result is not none) == any trial in trials { trial.outcome is :stays(_) }
  claim if result is some(gel) {
    any trial in trials { identical(trial.gel, gel) and trial.outcome is :stays(_) }
  }

  claim if result is some(gel) {
    every trial in trials {
      if trial.outcome is :stays(_) { gel.packs <= trial.gel.packs }
    }
  }

  var best: Gel? = none, best_clearance = 0.0
  for trial in trials {
    :stays(seen) = trial.outcome else continue
    clearance = min(seen.low - safe.low, safe.high - seen.high).round_to(2)
    if best is not some(gel)
        or trial.gel.packs < gel.packs
        or trial.gel.packs == gel.packs and clearance > best_clearance {
      best = trial.gel
      best_clearance = clearance
    }
  }

  best
}
