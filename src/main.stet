import cli
import io
import system
import ./curve { Curve, Range }
import ./excursion { Target }
import ./isotherm
import ./model { Design, NonNegative, Positive }
import ./room
import ./rows { Refusal }
import ./search { PackGrams, Packs, Search }
import ./simulation { Run, Start }
import ./summary
import ./timeline { Interval }

type Rh = F64 where 0.0 <= it <= 100.0, "must be from 0 to 100"

data Numbers { values: List<F64> }

Numbers is Shown {
  fn text(self) -> Text { @values.map(value => "{value}").join(",") }
}

Numbers is FromText {
  misfit = "has to be a number, or for a search a list such as 45,47.5,50"

  fn read(text: Str) -> Numbers? {
    var values = List<F64>()
    for part in text.split(',') { values.push(try part.to_float()) }
    Numbers { values }
  }
}

type Conditionings = Numbers
  where it.values.all(rh => 0.0 <= rh <= 100.0), "must be from 0 to 100",
    it.values.size <= 10, "can't list more than ten conditionings",
    it.values.all(rh => it.values.count(other => other == rh) == 1), "can't repeat a conditioning"

// Simulates the humidity in a display case that's buffered by silica gel.
data Options {
  room: cli.File,  // the room's history, with columns hours and rh (%)
  isotherm: cli.File,  // the gel's isotherm, with columns rh (%) and water (g per g of dry gel)
  volume: Positive,  // air in the case, in cubic meters
  leak: NonNegative,  // air changes per day
  gel: NonNegative?,  // grams of dry gel (required, except in a search)
  pack: PackGrams?,  // search for the fewest packs that are enough, each with this much dry gel
  max_packs: Packs?,  // how many packs fit in the case, for a search
  exchange: NonNegative,  // the gel's exchange rate, per hour
  saturation: Positive,  // grams of water per cubic meter of saturated air: 17.3 at 20 C
  safe_low: Rh,  // the lowest safe humidity
  safe_high: Rh,  // the highest safe humidity
  // hours from the room's first reading until the case is judged. With --gel-rh, --air-rh is needed
  // if this is above 0
  settle: NonNegative = 0.0,
  air_rh: Rh?,  // the air's humidity at the start (default: --gel-rh, or the room's first)
  // the humidity that the gel is conditioned to (default: the air's). A search needs it, and takes
  // a list such as 45,47.5,50
  gel_rh: Conditionings?,
  every: Interval?,  // hours between the table's rows (default: enough for about a screenful)
  csv: Bool,         // print the table as CSV, and the summary on standard error
}
  where safe_low < safe_high, "--safe-low must be below --safe-high",
    gel is none or pack is none and max_packs is none, "--gel can't go with --pack or --max-packs",
    (pack is none) == (max_packs is none), "--pack and --max-packs are needed together",
    gel is not none or pack is not none, "--gel is needed, or --pack and --max-packs for a search",
    pack is none or gel_rh is not none, "--gel-rh is needed with --pack and --max-packs",
    pack is not none or (gel_rh?.values.size else 1) == 1,
    "--gel-rh can only be a list with --pack and --max-packs",
    settle == 0.0 or gel_rh is none or air_rh is not none,
    "--air-rh is needed with --settle and --gel-rh: give the air's humidity when the case is closed"

Options is cli.Cli {
  room as "--room CSV",
  isotherm as "--isotherm CSV",
  volume as "--volume M3",
  leak as "--leak PER_DAY",
  gel as "--gel GRAMS",
  pack as "--pack GRAMS",
  max_packs as "--max-packs N",
  exchange as "--exchange PER_HOUR",
  saturation as "--saturation G_PER_M3",
  safe_low as "--safe-low RH",
  safe_high as "--safe-high RH",
  settle as "--settle HOURS",
  air_rh as "--air-rh RH",
  gel_rh as "--gel-rh RH"
}

fn Options.target(self) -> Target {
  claim result.range == Range { low: @safe_low, high: @safe_high }
    and result.settle_hours == @settle

  Target { range: Range { low: @safe_low, high: @safe_high }, settle_hours: @settle }
}

fn Options.search(self) -> Search? {
  Search {
    pack: try @pack,
    max_packs: try @max_packs,
    conditionings: (try @gel_rh).values,
    air_rh: @air_rh,
    target: @target(),
  }
}

spec fn Options.describes(self, design: Design) -> Bool {
  design.volume == @volume
    and design.saturation == @saturation
    and design.leak_per_day == @leak
    and design.exchange_per_hour == @exchange
}

type Failure =
  | refused(file: Text, Refusal)
  | rejected(reason: Text)
  | settle_too_long(record_hours: F64)

// No results are printed without a run or a search that passed its checks.
claim before io.with_stdout(_) { plain_run returned _ or Search.best_trials returned _ }

claim never uses Stdout except [io.with_stdout, cli.read, cli.report]

fn run(options: Options) {
  // A run or a search is of the user's own case and files.
  claim before plain_run(design, _, record, _) {
    options.describes(design)
      and any isotherm.parse(_) returned table { identical(design.isotherm, table) }
      and any room.parse(_) returned readings { identical(record, readings) }
  }

  claim before Search.best_trials(_, design, record) {
    options.describes(design)
      and any isotherm.parse(_) returned table { identical(design.isotherm, table) }
      and any room.parse(_) returned readings { identical(record, readings) }
  }

  claim before room.parse(file) {
    any io.read(path, _) returned bytes { path == options.room.path() and file == bytes }
  }

  claim before isotherm.parse(file) {
    any io.read(path, _) returned bytes { path == options.isotherm.path() and file == bytes }
  }

  // A run has any gel and starting humidities that the user gave.
  claim before plain_run(_, gel_grams, _, start) {
    (if options.gel is some(given) { gel_grams == given })
      and (if options.air_rh is some(rh) { start.air_rh == rh })
      and if options.gel_rh is some(listed) { listed.values.has(start.gel_rh) }
  }

  // A search is of the user's packs, conditionings, range and settling time.
  claim before Search.best_trials(wanted, _, _) {
    options.pack == wanted.pack
      and options.max_packs == wanted.max_packs
      and identical(options.gel_rh?.values, wanted.conditionings)
      and identical(options.air_rh, wanted.air_rh)
      and wanted.target == options.target()
  }

  // A case settles from the user's own air or the room's, and never from a guess that it's already
  // like the gel, which is what a search with no `air_rh` would make.
  claim before plain_run(_, _, record, start) {
    if options.settle > 0.0 {
      identical(start.air_rh, options.air_rh else record.points[0].y)
    }
  }

  claim before Search.best_trials(wanted, _, _) {
    if options.settle > 0.0 { wanted.air_rh is not none }
  }

  // The table and the verdict are that run's, and the verdict is about the user's target.
  claim before timeline.write(shown, room_shown, _, _, _) {
    any plain_run(_, _, record, _) returned finished {
      identical(shown, finished.humidity) and identical(room_shown, record)
    }
  }

  claim before summary.of_run(judged, target) {
    target == options.target()
      and any plain_run(_, _, _, _) returned finished { identical(judged, finished) }
  }

  // A run isn't finished until its table and its summary have been written.
  claim if succeeds and not (options.pack is not none and search.order returned none) {
    timeline.write returned _ and summary.of_run returned _ and io.with_stdout returned _
  }

  claim if succeeds {
    if options.csv { Stderr.write returned :done } else { io.with_stdout returned _ }
  }

  record = room.parse(io.read(options.room.path())) catch Refusal(refusal) {
    fail Failure.refused("{options.room}", refusal)
  }

  table = isotherm.parse(io.read(options.isotherm.path())) catch Refusal(refusal) {
    fail Failure.refused("{options.isotherm}", refusal)
  }

  record_hours = room.length(record)
  if options.settle >= record_hours { fail Failure.settle_too_long(record_hours) }

  design = Design {
    volume: options.volume,
    saturation: options.saturation,
    leak_per_day: options.leak,
    exchange_per_hour: options.exchange,
    isotherm: table,
  }

  if options.search() is some(wanted) { return run_search(options, wanted, design, record) }

  grams = options.gel else panic("the options have --gel if they aren't a search")
  start = Start.with_defaults(options.air_rh, options.gel_rh?.values[0], record)
  result = plain_run(design, grams, record, start)
  print_run(options, result, record, "")
}

fn run_search(options: Options, wanted: Search, design: Design, record: Curve) {
  // The findings are this search's, and its order is chosen from them.
  claim before summary.of_search(described, listed, chosen) {
    identical(described, wanted)
      and identical(chosen, search.order(listed, wanted.target.range))
      and any Search.best_trials(_, _, _) returned found { identical(listed, found) }
  }

  // What's printed with an order is a plain run of that gel, which is safe once it has settled.
  claim before print_run(_, shown, _, _) {
    wanted.target.is_met(shown.humidity) and any summary.of_search(_, _, chosen) returned _ {
      chosen is some(ordered) and any plain_run(_, grams, _, start) returned finished {
        identical(shown, finished)
          and grams == F64(ordered.packs * wanted.pack)
          and identical(start.gel_rh, ordered.conditioning)
          and identical(start.air_rh, wanted.air_rh else ordered.conditioning)
      }
    }
  }

  trials = wanted.best_trials(design, record) catch rejected {
    fail Failure.rejected(summary.of_rejected_trial(rejected, design.isotherm))
  }

  order = search.order(trials, wanted.target.range)
  findings = "{summary.of_search(wanted, trials, order)}\n"
  gel = order else {
    if options.csv { write_stderr(findings) } else { io.with_stdout(add => add(findings)) }
    return
  }

  // The order is run again as a plain run, so that its table and summary can't differ from one's.
  start = Start.with_defaults(wanted.air_rh, gel.conditioning, record)
  result = plain_run(design, F64(wanted.grams(gel)), record, start)
  if excursion.first(result.humidity, wanted.target) is not none {
    panic("a trial takes the same steps as a plain run")
  }

  print_run(options, result, record, findings)
}

fn plain_run(design: Design, gel_grams: NonNegative, record: Curve, start: Start) -> Run {
  claim if succeeds {
    identical(result, simulation.simulate(design.with_gel(gel_grams), record, start))
  }

  simulation.simulate(design.with_gel(gel_grams), record, start) catch rejection {
    fail Failure.rejected(summary.of_rejection(rejection, design.isotherm))
  }
}

// A search's findings go directly above the verdict.
fn print_run(options: Options, result: Run, record: Curve, findings: Str) {
  conclusions = "{findings}{summary.of_run(result, options.target())}\n"
  every = options.every else timeline.default_interval(record)
  if options.csv {
    io.with_stdout(add => timeline.write(result.humidity, record, every, :csv, add))
    write_stderr(conclusions)
  } else {
    io.with_stdout(add => {
      timeline.write(result.humidity, record, every, :aligned, add)
      add("\n{conclusions}")
    })
  }
}

fn write_stderr(text: Str) {
  if Stderr.write(text) is :failed(reason) { fail io.Error { path: "standard error", reason } }
}

fn complain(message: Str) { Log.line("casehum: {system.unquoted_line(message)}") }

fn main() -> u8 {
  options = cli.read<Options>("casehum", reject_repeats: true) catch e { return cli.report(e) }
  run(options) catch e {
    match e {
      Failure(:refused(file, refusal)) => {
        for reason in refusal.reasons { complain("{file}: {reason}") }
        return 1
      }
      io.Error(error) => {
        complain(error.unquoted())
        return 2
      }
      Failure(:settle_too_long(record_hours)) => {
        complain(
          "--settle: must be less than the record's length in hours, which is {record_hours}"
        )
        return 2
      }
      Failure(:rejected(reason)) => {
        complain("run rejected: {reason}")
        return 3
      }
    }
  }

  0
}
