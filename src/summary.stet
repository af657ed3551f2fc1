// Puts the conclusions of a run or a search, or the reason that it has none, into words.
import ./excursion { Excursion, Target, is_outside }
import ./isotherm { Isotherm }
import ./search { Gel, RejectedTrial, Search, Trial }
import ./simulation { Rejection, Run }
import ./timeline { format_hours, format_rh }

pub fn of_run(run: Run, target: Target) -> Text {
  claim result.starts_with(verdict(run, target))

  humidity = run.humidity
  seen = humidity.range(humidity.first().x, humidity.last().x)
  water = run.balance
  """
    {verdict(run, target)}
    Humidity  {format_rh(seen.low)} to {format_rh(seen.high)} % RH
    Water     leaked in {grams(water.leaked)}, air gained {grams(water.air_gain)}, gel gained {grams(water.gel_gain)}
    Balance   off by {grams(water.miss())}, within the tolerance of {grams(water.tolerance)}
    Steps     {humidity.points.size - 1} taken, {run.retries} retried
    """
}

fn verdict(run: Run, target: Target) -> Text {
  claim result.starts_with("The case stays within")
    == (target.settle_hours == 0.0
      and every point in run.humidity.points { not is_outside(point.y, target.range) })
  claim result.starts_with("The case starts")
    == (target.settle_hours == 0.0 and is_outside(run.humidity.points[0].y, target.range))
  claim result.starts_with("Once settled, the case stays within")
    == (target.settle_hours > 0.0 and target.is_met(run.humidity))
  claim result.starts_with("The case has not settled")
    == (target.settle_hours > 0.0 and is_outside(target.first_judged(run.humidity).y, target.range))

  range = "the safe range of {target.range.low} to {target.range.high} % RH"
  found = excursion.first(run.humidity, target) else return all_clear(target, range)
  of_excursion(found, run.humidity.first().x, target, range)
}

fn all_clear(target: Target, range: Str) -> Text {
  // `verdict` needs this, to tell the two all-clears apart.
  claim result.starts_with("The case stays within") == (target.settle_hours == 0.0)

  if not target.has_settling_time() { return "The case stays within {range}." }

  line = "Once settled, the case stays within {range}."
  proof first_letters_differ(line, "The case stays within")
  line
}

// `all_clear`'s claim needs this. The prover doesn't see by itself that a line which starts "Once"
// can't also start "The", so this tells it which byte to compare.
proof fn first_letters_differ(line: [u8], opening: [u8]) {
  require line.size > 0, opening.size > 0, line[0] != opening[0]
  claim not line.starts_with(opening)
}

fn of_excursion(found: Excursion, start_hours: F64, target: Target, range: Str) -> Text {
  // `verdict` needs these, to know that a warning never opens like another verdict.
  claim not result.starts_with("The case stays within")
  claim not result.starts_with("Once settled, the case stays within")
  claim result.starts_with("The case starts")
    == (found.is_already_outside and target.settle_hours == 0.0)
  claim result.starts_with("The case has not settled")
    == (found.is_already_outside and target.settle_hours > 0.0)

  outside = "{found.side} {range}"
  time = "at {hour(found.hours)}, after {days(found.hours - start_hours)}"
  match (found.is_already_outside, target.has_settling_time()) {
    (true, false) => "The case starts {outside}."
    (true, true) => "The case has not settled by {hour(found.hours)}: it is {outside}."
    (false, false) => "The case first goes {outside} {time}."
    (false, true) => "Once settled, the case first goes {outside} {time}."
  }
}

// A line for each conditioning's best trial, and then what to order.
pub fn of_search(wanted: Search, trials: [Trial], order: Gel?) -> Text {
  last = if order is some(gel) {
    "Order {packs(gel)}, {wanted.grams(gel)} g of dry gel, conditioned to {gel.conditioning} % RH."
  } else {
    "Nothing that was tried keeps the case within the safe range."
  }

  (trials.map(of_trial) + [last]).join("\n")
}

fn of_trial(trial: Trial) -> Text {
  finding = match trial.outcome {
    :stays(seen) => "{packs(trial.gel)}, {format_rh(seen.low)} to {format_rh(seen.high)} % RH"
    :leaves(lasted, side) =>
      "not enough, at best {days(lasted)} with {packs(trial.gel)}, then {side}"
    :starts_outside => "the case starts outside the safe range"
    :not_settled => "not settled in time"
  }

  "Gel at {trial.gel.conditioning} % RH: {finding}"
}

pub fn of_rejected_trial(trial: RejectedTrial, isotherm: Isotherm) -> Text {
  reason = of_rejection(trial.rejection, isotherm)
  "with {packs(trial.gel)} at {trial.gel.conditioning} % RH, {reason}"
}

pub fn of_rejection(rejection: Rejection, isotherm: Isotherm) -> Text {
  coverage = isotherm.coverage()
  rows = "the isotherm's rows, which cover {coverage.low} to {coverage.high} % RH"
  match rejection {
    :unbalanced(hours, water) => "water isn't conserved: by {hour(hours)}, "
      + "{grams(water.leaked)} leaked in and the air and gel gained "
      + "{grams(water.air_gain + water.gel_gain)}, which is off by {grams(water.miss())} "
      + "against a tolerance of {grams(water.tolerance)}"
    :unsolvable(hours) => "no accurate step can be taken at {hour(hours)}: "
      + "the inputs are too large or too small to compute with"
    :gel_off_isotherm => "the gel starts at a humidity outside {rows}"
    :air_off_isotherm(found) => "at {hour(found.hours)} the case is {found.side} {rows}"
  }
}

fn hour(hours: F64) -> Text { "hour {format_hours(hours)}" }

fn days(hours: F64) -> Text { "{(hours / 24.0).to_fixed(1)} days" }

fn packs(gel: Gel) -> Text { gel.packs.with_noun("pack") }

// Four significant digits, since cases run from a specimen jar to a room.
fn grams(amount: F64) -> Text {
  (digits, exponent) = amount.decimal_digits() else return "{amount} g"
  extra = max("{digits.abs()}".size - 4, 0)
  rounded = digits.mul_div(1, 10.pow(extra), :half_even) else panic("dividing can't overflow")
  "{F64.from_decimal(rounded, exponent + extra)} g"
}

expect [0.0, 12.0, -1.23456, 99999.0].map(grams) == ["0 g", "12 g", "-1.235 g", "100000 g"]
expect [1.23449e-12, F64.infinity()].map(grams) == ["1.234e-12 g", "Infinity g"]
