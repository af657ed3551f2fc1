import cli
import io
import system
import ./curve { Range }
import ./isotherm
import ./model { Case, NonNegative, Positive }
import ./room
import ./rows { Refusal }
import ./simulation { Start }
import ./summary
import ./timeline { Interval }

type Rh = F64 where 0.0 <= it <= 100.0, "must be from 0 to 100"

// Simulates the humidity in a display case that's buffered by silica gel.
data Options {
  room: cli.File,  // the room's history, with columns hours and rh (%)
  isotherm: cli.File,  // the gel's isotherm, with columns rh (%) and water (g per g of dry gel)
  volume: Positive,  // air in the case, in cubic meters
  leak: NonNegative,  // air changes per day
  gel: NonNegative,  // grams of dry gel
  exchange: NonNegative,  // the gel's exchange rate, per hour
  saturation: Positive,  // grams of water per cubic meter of saturated air: 17.3 at 20 C
  safe_low: Rh,  // the lowest safe humidity
  safe_high: Rh,  // the highest safe humidity
  air_rh: Rh?,  // the air's humidity at the start (default: --gel-rh, or the room's first)
  gel_rh: Rh?,  // the humidity that the gel is conditioned to (default: the air's)
  every: Interval?,  // hours between the table's rows (default: enough for about a screenful)
  csv: Bool,  // print the table as CSV, and the summary on standard error
} where safe_low < safe_high, "--safe-low must be below --safe-high"

Options is cli.Cli {
  room as "--room CSV",
  isotherm as "--isotherm CSV",
  volume as "--volume M3",
  leak as "--leak PER_DAY",
  gel as "--gel GRAMS",
  exchange as "--exchange PER_HOUR",
  saturation as "--saturation G_PER_M3",
  safe_low as "--safe-low RH",
  safe_high as "--safe-high RH",
  air_rh as "--air-rh RH",
  gel_rh as "--gel-rh RH"
}

type Failure = refused(file: Text, Refusal) | rejected(reason: Text)

// No results are printed without a run that passed its checks.
claim before io.with_stdout(_) { simulation.simulate returned _ }
claim never uses Stdout except [io.with_stdout, cli.read, cli.report]

fn run(options: Options) {
  // The run is of the user's own case and files.
  claim before simulation.simulate(case, history, _, _) {
    case.volume == options.volume
      and case.saturation == options.saturation
      and case.leak_per_day == options.leak
      and case.gel_grams == options.gel
      and case.exchange_per_hour == options.exchange
      and any isotherm.parse(_) returned table { identical(case.isotherm, table) }
      and any room.parse(_) returned readings { identical(history, readings) }
  }

  claim before room.parse(file) {
    any io.read(path, _) returned bytes { path == options.room.path() and file == bytes }
  }

  claim before isotherm.parse(file) {
    any io.read(path, _) returned bytes { path == options.isotherm.path() and file == bytes }
  }

  // It starts from any humidity that the user gave.
  claim before simulation.simulate(_, _, start, _) {
    (if options.air_rh is some(rh) { start.air_rh == rh })
      and if options.gel_rh is some(rh) { start.gel_rh == rh }
  }

  // The table and the verdict are that run's, and the verdict is about the user's range.
  claim before timeline.write(shown, room_shown, _, _, _) {
    any simulation.simulate(_, history, _, while_in) returned finished {
      while_in is none and identical(shown, finished.humidity) and identical(room_shown, history)
    }
  }

  claim before summary.of_run(judged, safe) {
    safe == Range { low: options.safe_low, high: options.safe_high }
      and any simulation.simulate(_, _, _, while_in) returned finished {
        while_in is none and identical(judged, finished)
      }
  }

  // A run isn't finished until its table and its summary have been written.
  claim if succeeds {
    timeline.write returned _
      and summary.of_run returned _
      and io.with_stdout returned _
      and if options.csv { Stderr.write returned :done }
  }

  history = room.parse(io.read(options.room.path())) catch Refusal(refusal) {
    fail Failure.refused("{options.room}", refusal)
  }

  table = isotherm.parse(io.read(options.isotherm.path())) catch Refusal(refusal) {
    fail Failure.refused("{options.isotherm}", refusal)
  }

  case = Case {
    volume: options.volume,
    saturation: options.saturation,
    leak_per_day: options.leak,
    gel_grams: options.gel,
    exchange_per_hour: options.exchange,
    isotherm: table,
  }

  air_rh = options.air_rh else options.gel_rh else history.first().y
  start = Start { air_rh, gel_rh: options.gel_rh else air_rh }
  result = simulation.simulate(case, history, start) catch rejection {
    fail Failure.rejected(summary.of_rejection(rejection, case))
  }

  safe = Range { low: options.safe_low, high: options.safe_high }
  conclusions = summary.of_run(result, safe)
  every = options.every else timeline.default_interval(history)
  if options.csv {
    io.with_stdout(add => timeline.write(result.humidity, history, every, :csv, add))
    if Stderr.write("{conclusions}\n") is :failed(reason) {
      fail io.Error { path: "standard error", reason }
    }
  } else {
    io.with_stdout(add => {
      timeline.write(result.humidity, history, every, :aligned, add)
      add("\n{conclusions}\n")
    })
  }
}

fn complain(message: Str) { Log.line("casehum: {system.unquoted_line(message)}") }

fn main() -> u8 {
  options = cli.read<Options>("casehum") catch e { return cli.report(e) }
  run(options) catch e {
    match e {
      Failure(:refused(file, refusal)) => {
        for reason in refusal.reasons { complain("{file}: {reason}") }
        return 1
      }
      io.Error(error) => {
        complain(error.unquoted())
        return 2
      }
      Failure(:rejected(reason)) => {
        complain("run rejected: {reason}")
        return 3
      }
    }
  }

  0
}
