// Tests of a plain run, and the helpers that the main_*.tests files share. They all run the real
// main on a simulated machine.
import server/scenarios { CommandResult, run_command }
import ./helpers { kinked }

with scenarios

// The contents of the two files, and the other options that every command needs.
pub data Setup {
  room: List<u8>,
  isotherm: List<u8>,
  volume: F64,
  saturation: F64,
  leak: F64,
  exchange: F64,
  safe_low: F64,
  safe_high: F64,
}

// A case whose answers can be worked out by hand. Its air holds 0.1 g of water for each % RH, and
// so does each 25 g of its gel, which keeps up with the air.
pub const simple = Setup {
  room: "hours,rh\n0,70\n48,70\n",
  isotherm: "rh,water\n0,0\n100,0.4\n",
  volume: 0.5,
  saturation: 20.0,
  leak: 1.0,
  exchange: 1e6,
  safe_low: 40.0,
  safe_high: 60.0,
}

// A realistic case and gel, in a room with this record.
pub fn gallery(record: Str) -> Setup {
  Setup {
    room: record.bytes,
    isotherm: concat(["rh,water\n", kinked, "\n"]),
    volume: 0.5,
    saturation: 17.3,
    leak: 2.0,
    exchange: 0.2,
    safe_low: 45.0,
    safe_high: 55.0,
  }
}

pub const gallery_range = "the safe range of 45 to 55 % RH"

pub const isotherm_from_40_to_60: List<u8> = "rh,water\n40,0.22\n50,0.265\n60,0.3\n"

// An option for each field, apart from any that's named in `without`.
pub fn Setup.options(self, without: Str = "") -> Text {
  options = [
    ("--room", "room.csv"),
    ("--isotherm", "gel.csv"),
    ("--volume", "{@volume}"),
    ("--saturation", "{@saturation}"),
    ("--leak", "{@leak}"),
    ("--exchange", "{@exchange}"),
    ("--safe-low", "{@safe_low}"),
    ("--safe-high", "{@safe_high}"),
  ]

  options.filter(((name, _)) => name != without).map(((name, value)) => "{name} {value}").join(" ")
}

pub fn Setup.with_files(self, scene: fn()) {
  scenarios.run(main, autostart: false, files: [("room.csv", @room), ("gel.csv", @isotherm)], scene)
}

// Runs the command with the setup's options and these others, and no more.
pub fn Setup.run(self, others: Str, without: Str = "") -> CommandResult {
  var result = CommandResult {}
  @with_files(() => { result = run_command("{@options(without)} {others}") })
  result
}

pub fn help_text() -> Text {
  var text = ""
  scenarios.run(main, autostart: false, () => { text = run_command("--help").stdout })
  text
}

// Expects the command to succeed, and returns the first line of its output that has these words.
pub fn Setup.line_with(self, words: Str, options: Str) -> Text {
  result = @run(options)
  expect result.exit_code == 0 and result.stderr == ""
  result.stdout.lines().first_where(line => line.contains(words)) else panic("no such line")
}

pub fn Setup.verdict(self, options: Str) -> Text { @line_with("safe range", options) }

// Returns the table's rows, and then the verdict. The options have to include --csv.
pub fn Setup.rows_and_verdict(self, options: Str) -> List<Text> {
  result = @run(options)
  expect result.exit_code == 0
  (result.stdout.lines()[1..] + result.stderr.lines()[..1]).map(line => "{line}")
}

pub fn failure(exit_code: u8, message: Str) -> CommandResult {
  CommandResult { exit_code, stderr: "casehum: {message}\n" }
}

// With no gel, the case is half way to the room after 24 ln 2 = 16.636 hours.
test "gel delays the first excursion, and enough of it prevents one" {
  range = "the safe range of 40 to 60 % RH"
  expect simple.verdict("--air-rh 50 --gel 0")
    == "The case first goes above {range} at hour 16.636, after 0.7 days."
  expect simple.verdict("--air-rh 50 --gel 25")
    == "The case first goes above {range} at hour 33.272, after 1.4 days."
  expect simple.verdict("--air-rh 50 --gel 100") == "The case stays within {range}."
  expect simple.verdict("--gel 0") == "The case starts above {range}."
}

test "a brief spike takes a leaky case out of its range" {
  spike = "hours,rh\n0,50\n30,50\n30.01,100\n30.02,50\n48,50\n"
  expect Setup { ..simple, room: spike.bytes, leak: 2400.0 }.verdict("--gel 0")
    .contains("at hour 30.007")
}

test "the air and the gel start alike unless both are given" {
  sealed = Setup { ..simple, leak: 0.0 }
  expect sealed.line_with("Humidity", "--gel 25") == "Humidity  70.00 to 70.00 % RH"
  expect sealed.line_with("Humidity", "--gel 25 --air-rh 45") == "Humidity  45.00 to 45.00 % RH"
  expect sealed.line_with("Humidity", "--gel 25 --gel-rh 45") == "Humidity  45.00 to 45.00 % RH"
  expect sealed.line_with("Humidity", "--gel 25 --air-rh 50 --gel-rh 10")
    == "Humidity  30.00 to 50.00 % RH"
  expect sealed.verdict("--gel 25 --air-rh 50 --gel-rh 10").starts_with("The case first goes below")
}

test "with only --air-rh, the gel is conditioned to that, and not to the room" {
  setup = gallery("hours,rh\n0,30\n60,30\n")
  expect setup.rows_and_verdict("--gel 1000 --air-rh 53 --every 24 --csv") == [
    "0.000,53.00,53.00,53.00,30.00,30.00,30.00",
    "24.000,50.64,50.64,53.00,30.00,30.00,30.00",
    "48.000,49.59,49.59,50.64,30.00,30.00,30.00",
    "60.000,49.28,49.28,49.59,30.00,30.00,30.00",
    "The case stays within {gallery_range}.",
  ]
}

// With no gel, the case is at 70 - 20 exp(-hours / 24).
test "the table comes first, and then the summary" {
  expect simple.run("--gel 0 --air-rh 50 --every 24").stdout.starts_with(
    "    hours   case_rh  case_low case_high   room_rh  room_low room_high\n"
      + "    0.000     50.00     50.00     50.00     70.00     70.00     70.00\n"
      + "   24.000     62.64     50.00     62.64     70.00     70.00     70.00\n"
      + "   48.000     67.29     62.64     67.29     70.00     70.00     70.00\n"
      + "\nThe case first goes above"
  )
}

test "without --every, the rows are a round interval apart, and the last is the record's end" {
  expect gallery("hours,rh\n0,70\n310,70\n").rows_and_verdict("--gel 0 --air-rh 50 --csv") == [
    "0.000,50.00,50.00,50.00,70.00,70.00,70.00",
    "24.000,67.29,50.00,67.29,70.00,70.00,70.00",
    "48.000,69.63,67.29,69.63,70.00,70.00,70.00",
    "72.000,69.95,69.63,69.95,70.00,70.00,70.00",
    "96.000,69.99,69.95,69.99,70.00,70.00,70.00",
    "120.000,70.00,69.99,70.00,70.00,70.00,70.00",
    "144.000,70.00,70.00,70.00,70.00,70.00,70.00",
    "168.000,70.00,70.00,70.00,70.00,70.00,70.00",
    "192.000,70.00,70.00,70.00,70.00,70.00,70.00",
    "216.000,70.00,70.00,70.00,70.00,70.00,70.00",
    "240.000,70.00,70.00,70.00,70.00,70.00,70.00",
    "264.000,70.00,70.00,70.00,70.00,70.00,70.00",
    "288.000,70.00,70.00,70.00,70.00,70.00,70.00",
    "310.000,70.00,70.00,70.00,70.00,70.00,70.00",
    "The case first goes above {gallery_range} at hour 3.452, after 0.1 days.",
  ]
}

test "with --csv, standard output has only the table" {
  result = simple.run("--gel 0 --air-rh 50 --every 100 --csv")
  expect result.stdout
    == "hours,case_rh,case_low,case_high,room_rh,room_low,room_high\n"
      + "0.000,50.00,50.00,50.00,70.00,70.00,70.00\n"
      + "48.000,67.29,50.00,67.29,70.00,70.00,70.00\n"

  // Neither the layout nor the spacing changes the summary.
  expect result.stderr.starts_with("The case first goes above")
  expect simple.run("--gel 0 --air-rh 50 --every 0.5").stdout.ends_with(result.stderr)
}

test "the summary accounts for the water" {
  expect simple.line_with("Water", "--air-rh 50 --gel 50")
    == "Water     leaked in 2.919 g, air gained 0.9732 g, gel gained 1.946 g"
}

test "a case that dries out doesn't go below 0 % RH" {
  dry = Setup { ..simple, room: "hours,rh\n0,50\n1,0\n1000,0\n" }
  expect dry.line_with("Humidity", "--gel 0 --air-rh 50") == "Humidity  0.00 to 50.00 % RH"
  expect dry.line_with("800.000", "--gel 0 --air-rh 50 --every 200")
    == "  800.000      0.00      0.00      0.00      0.00      0.00      0.00"
}

test "a run that doesn't conserve water prints no results" {
  result = simple.run("--air-rh 50 --gel 1e20")
  expect result.exit_code == 3 and result.stdout == ""
  expect result.stderr.starts_with("casehum: run rejected: water isn't conserved: by hour ")
}

test "the other rejections say why" {
  narrow = Setup { ..simple, isotherm: "rh,water\n40,0.16\n55,0.22\n" }
  rows = "the isotherm's rows, which cover 40 to 55 % RH"
  expect narrow.run("--gel 25")
    == failure(3, "run rejected: the gel starts at a humidity outside {rows}")
  expect narrow.run("--gel 25 --air-rh 50")
    == failure(3, "run rejected: at hour 13.809 the case is above {rows}")
  expect Setup { ..simple, volume: 1e-200, saturation: 1e-200 }.run("--gel 0") == failure(
    3,
    "run rejected: no accurate step can be taken at hour 0.000: "
      + "the inputs are too large or too small to compute with",
  )
}

test "gel that starts at the room's first reading has to be within the isotherm's rows" {
  setup = Setup { ..gallery("hours,rh\n0,65\n24,50\n"), isotherm: isotherm_from_40_to_60 }
  rows = "the isotherm's rows, which cover 40 to 60 % RH"
  expect setup.run("--gel 500 --csv")
    == failure(3, "run rejected: the gel starts at a humidity outside {rows}")
}
