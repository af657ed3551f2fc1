import cli
import io
import system
import ./command_line { Mismatch, Options }
import ./curve { Curve }
import ./excursion
import ./isotherm
import ./model { Design, NonNegative }
import ./room
import ./rows { Refusal }
import ./search { Search }
import ./simulation { Run, Start }
import ./summary
import ./timeline

type Failure =
  | refused(file: Text, Refusal)
  | rejected(reason: Text)
  | settle_too_long(record_hours: F64)

// No results are printed without a run or a search that passed its checks.
claim before io.with_stdout(_) { full_run returned _ or Search.best_trials returned _ }

claim never uses Stdout except [io.with_stdout, cli.read, cli.report]

fn run(options: Options) {
  // A run or a search is of the user's own case and files.
  claim before full_run(design, _, record, _) { are_users_inputs(options, design, record) }
  claim before Search.best_trials(_, design, record) { are_users_inputs(options, design, record) }
  claim before room.parse(contents) { was_read(options.room, contents) }
  claim before isotherm.parse(contents) { was_read(options.isotherm, contents) }

  // It's the one that the user asked for.
  claim before full_run(_, grams, record, start) { options.asks_for_run(grams, record, start) }
  claim before Search.best_trials(wanted, _, _) { options.asks_for_search(wanted) }

  // The table and the verdict are that run's, and the verdict is about the user's target.
  claim before timeline.write(shown, room_shown, _, _, _) {
    any full_run(_, _, record, _) returned finished {
      identical(shown, finished.humidity) and identical(room_shown, record)
    }
  }

  claim before summary.of_run(judged, target) {
    target == options.target()
      and any full_run(_, _, _, _) returned finished { identical(judged, finished) }
  }

  // A run isn't finished until its table and its summary have been written.
  claim if succeeds and not (options.pack is not none and search.order returned none) {
    timeline.write returned _ and summary.of_run returned _ and io.with_stdout returned _
  }

  claim if succeeds {
    if options.csv { Stderr.write returned :done } else { io.with_stdout returned _ }
  }

  job = options.job()
  (design, record) = read_inputs(options)
  check_settling_time(options.settle, record)
  match job {
    :plain_run(gel_grams, gel_rh) => run_plain(options, gel_grams, gel_rh, design, record)
    :search(wanted) => run_search(options, wanted, design, record)
  }
}

spec fn are_users_inputs(options: Options, design: Design, record: Curve) -> Bool {
  options.describes(design)
    and any isotherm.parse(_) returned table { identical(design.isotherm, table) }
    and any room.parse(_) returned readings { identical(record, readings) }
}

spec fn was_read(file: cli.File, contents: [u8]) -> Bool {
  any io.read(path, _) returned bytes { path == file.path() and contents == bytes }
}

// Returns the user's case, and the room's record.
fn read_inputs(options: Options) -> (Design, Curve) {
  record = room.parse(io.read(options.room.path())) catch Refusal(refusal) {
    fail Failure.refused("{options.room}", refusal)
  }

  table = isotherm.parse(io.read(options.isotherm.path())) catch Refusal(refusal) {
    fail Failure.refused("{options.isotherm}", refusal)
  }

  (options.design(table), record)
}

fn check_settling_time(settle_hours: F64, record: Curve) {
  record_hours = room.length(record)
  if settle_hours >= record_hours { fail Failure.settle_too_long(record_hours) }
}

fn run_plain(options: Options, grams: NonNegative, gel_rh: F64?, design: Design, record: Curve) {
  start = Start.with_defaults(options.air_rh, gel_rh, record)
  print_run(options, full_run(design, grams, record, start), record, "")
}

fn run_search(options: Options, wanted: Search, design: Design, record: Curve) {
  // The findings are this search's, and its order is chosen from them.
  claim before summary.of_search(described, listed, chosen) {
    identical(described, wanted)
      and identical(chosen, search.order(listed, wanted.target.range))
      and any Search.best_trials(_, _, _) returned found { identical(listed, found) }
  }

  // What's printed with an order is a plain run of that gel, which is safe once it has settled.
  claim before print_run(_, shown, _, _) {
    wanted.target.is_met(shown.humidity) and any summary.of_search(_, _, chosen) returned _ {
      chosen is some(ordered) and any full_run(_, grams, _, start) returned finished {
        identical(shown, finished)
          and grams == F64(ordered.packs * wanted.pack)
          and identical(start.gel_rh, ordered.conditioning)
          and identical(start.air_rh, wanted.air_rh else ordered.conditioning)
      }
    }
  }

  trials = wanted.best_trials(design, record) catch rejected {
    fail Failure.rejected(summary.of_rejected_trial(rejected, design.isotherm))
  }

  order = search.order(trials, wanted.target.range)
  findings = "{summary.of_search(wanted, trials, order)}\n"
  gel = order else {
    if options.csv { write_stderr(findings) } else { io.with_stdout(add => add(findings)) }
    return
  }

  // The order is run again as a plain run, so that its table and summary can't differ from one's.
  start = Start.with_defaults(wanted.air_rh, gel.conditioning, record)
  result = full_run(design, F64(wanted.grams(gel)), record, start)
  if excursion.first(result.humidity, wanted.target) is not none {
    panic("a trial takes the same steps as a plain run")
  }

  print_run(options, result, record, findings)
}

// Simulates the whole record, and puts any rejection into words.
fn full_run(design: Design, gel_grams: NonNegative, record: Curve, start: Start) -> Run {
  claim if succeeds {
    identical(result, simulation.simulate(design.with_gel(gel_grams), record, start))
  }

  simulation.simulate(design.with_gel(gel_grams), record, start) catch rejection {
    fail Failure.rejected(summary.of_rejection(rejection, design.isotherm))
  }
}

// A search's findings go directly above the verdict.
fn print_run(options: Options, result: Run, record: Curve, findings: Str) {
  conclusions = "{findings}{summary.of_run(result, options.target())}\n"
  every = options.every else timeline.default_interval(record)
  if options.csv {
    io.with_stdout(add => timeline.write(result.humidity, record, every, :csv, add))
    write_stderr(conclusions)
  } else {
    io.with_stdout(add => {
      timeline.write(result.humidity, record, every, :aligned, add)
      add("\n{conclusions}")
    })
  }
}

fn write_stderr(text: Str) {
  if Stderr.write(text) is :failed(reason) { fail io.Error { path: "standard error", reason } }
}

fn complain(message: Str) { Log.line("casehum: {system.unquoted_line(message)}") }

fn main() -> u8 {
  options = cli.read<Options>("casehum", reject_repeats: true) catch e { return cli.report(e) }
  run(options) catch e {
    match e {
      Mismatch(mismatch) => return cli.report(cli.invalid("casehum", mismatch.message))
      Failure(:refused(file, refusal)) => {
        for reason in refusal.reasons { complain("{file}: {reason}") }
        return 1
      }
      io.Error(error) => {
        complain(error.unquoted())
        return 2
      }
      Failure(:settle_too_long(record_hours)) => {
        complain(
          "--settle: must be less than the record's length in hours, which is {record_hours}"
        )
        return 2
      }
      Failure(:rejected(reason)) => {
        complain("run rejected: {reason}")
        return 3
      }
    }
  }

  0
}
