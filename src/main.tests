// These tests run the real main on a simulated machine.
import server/scenarios { CommandResult, run_command }

with scenarios

// The contents of the two files, and the other options that every command needs.
data Setup {
  room: List<u8>,
  isotherm: List<u8>,
  volume: F64,
  saturation: F64,
  leak: F64,
  exchange: F64,
  safe_low: F64,
  safe_high: F64,
}

// An option for each field, apart from any that's named in `without`.
fn Setup.options(self, without: Str = "") -> Text {
  options = [
    ("--room", "room.csv"),
    ("--isotherm", "gel.csv"),
    ("--volume", "{@volume}"),
    ("--saturation", "{@saturation}"),
    ("--leak", "{@leak}"),
    ("--exchange", "{@exchange}"),
    ("--safe-low", "{@safe_low}"),
    ("--safe-high", "{@safe_high}"),
  ]

  options.filter(((name, _)) => name != without).map(((name, value)) => "{name} {value}").join(" ")
}

fn Setup.with_files(self, scene: fn()) {
  scenarios.run(main, autostart: false, files: [("room.csv", @room), ("gel.csv", @isotherm)], scene)
}

// Runs the command with the setup's options and these others, and no more.
fn Setup.run(self, others: Str, without: Str = "") -> CommandResult {
  var result = CommandResult {}
  @with_files(() => { result = run_command("{@options(without)} {others}") })
  result
}

// Expects the command to succeed, and returns the first line of its output that has these words.
fn Setup.line_with(self, words: Str, options: Str) -> Text {
  result = @run(options)
  expect result.exit_code == 0 and result.stderr == ""
  result.stdout.lines().first_where(line => line.contains(words)) else panic("no such line")
}

fn Setup.verdict(self, options: Str) -> Text { @line_with("safe range", options) }

fn failure(exit_code: u8, message: Str) -> CommandResult {
  CommandResult { exit_code, stderr: "casehum: {message}\n" }
}

// A case whose answers can be worked out by hand. Its air holds 0.1 g of water for each % RH, and
// so does each 25 g of its gel, which keeps up with the air.
const simple = Setup {
  room: "hours,rh\n0,70\n48,70\n",
  isotherm: "rh,water\n0,0\n100,0.4\n",
  volume: 0.5,
  saturation: 20.0,
  leak: 1.0,
  exchange: 1e6,
  safe_low: 40.0,
  safe_high: 60.0,
}

// A realistic case and gel, in a room with this record.
fn gallery(record: Str) -> Setup {
  Setup {
    room: record.bytes,
    isotherm: "rh,water\n0,0\n50,0.265\n100,0.355\n",
    volume: 0.5,
    saturation: 17.3,
    leak: 2.0,
    exchange: 0.2,
    safe_low: 45.0,
    safe_high: 55.0,
  }
}

const gallery_range = "the safe range of 45 to 55 % RH"

// With no gel, the case is half way to the room after 24 ln 2 = 16.636 hours.
test "gel delays the first excursion, and enough of it prevents one" {
  range = "the safe range of 40 to 60 % RH"
  expect simple.verdict("--air-rh 50 --gel 0")
    == "The case first goes above {range} at hour 16.636, after 0.7 days."
  expect simple.verdict("--air-rh 50 --gel 25")
    == "The case first goes above {range} at hour 33.272, after 1.4 days."
  expect simple.verdict("--air-rh 50 --gel 100") == "The case stays within {range}."
  expect simple.verdict("--gel 0") == "The case starts above {range}."
}

test "the summary accounts for the water" {
  expect simple.line_with("Water", "--air-rh 50 --gel 50")
    == "Water     leaked in 2.919 g, air gained 0.9732 g, gel gained 1.946 g"
}

test "the air and the gel start alike unless both are given" {
  sealed = Setup { ..simple, leak: 0.0 }
  expect sealed.line_with("Humidity", "--gel 25") == "Humidity  70.00 to 70.00 % RH"
  expect sealed.line_with("Humidity", "--gel 25 --air-rh 45") == "Humidity  45.00 to 45.00 % RH"
  expect sealed.line_with("Humidity", "--gel 25 --gel-rh 45") == "Humidity  45.00 to 45.00 % RH"
  expect sealed.line_with("Humidity", "--gel 25 --air-rh 50 --gel-rh 10")
    == "Humidity  30.00 to 50.00 % RH"
  expect sealed.verdict("--gel 25 --air-rh 50 --gel-rh 10").starts_with("The case first goes below")
}

test "a brief spike takes a leaky case out of its range" {
  spike = "hours,rh\n0,50\n30,50\n30.01,100\n30.02,50\n48,50\n"
  expect Setup { ..simple, room: spike.bytes, leak: 2400.0 }.verdict("--gel 0")
    .contains("at hour 30.007")
}

test "a decreasing isotherm is refused, even with no gel" {
  falling = Setup { ..simple, isotherm: "rh,water\n0,0.1\n30,0.05\n60,0.3\n90,0.2\n" }
  expect falling.run("--gel 0") == failure(
    1,
    "gel.csv: rows 2 and 3: the isotherm decreases, from 0.1 g/g at 0 % RH to 0.05 g/g at 30 % RH"
      + "\ncasehum: gel.csv: rows 4 and 5: "
      + "the isotherm decreases, from 0.3 g/g at 60 % RH to 0.2 g/g at 90 % RH",
  )
}

// In grams per gram, this gel lets the case go above its range.
test "an isotherm in percent is refused, and gets no all-clear" {
  grams = Setup { ..simple, isotherm: "rh,water\n0,0\n50,0.265\n100,0.355\n" }
  percent = Setup { ..simple, isotherm: "rh,water\n0,0\n50,26.5\n100,35.5\n" }
  options = "--air-rh 50 --gel 25 --every 48"
  expect grams.verdict(options).starts_with("The case first goes above")

  rule = "water must be a number from 0 to 2, in grams per gram of dry gel, not percent"
  expect percent.run(options)
    == failure(1, "gel.csv: row 3: {rule}\ncasehum: gel.csv: row 4: {rule}")
}

test "a run that doesn't conserve water prints no results" {
  result = simple.run("--air-rh 50 --gel 1e20")
  expect result.exit_code == 3 and result.stdout == ""
  expect result.stderr.starts_with("casehum: run rejected: water isn't conserved: by hour ")
}

test "the other rejections say why" {
  narrow = Setup { ..simple, isotherm: "rh,water\n40,0.16\n55,0.22\n" }
  rows = "the isotherm's rows, which cover 40 to 55 % RH"
  expect narrow.run("--gel 25")
    == failure(3, "run rejected: the gel starts at a humidity outside {rows}")
  expect narrow.run("--gel 25 --air-rh 50")
    == failure(3, "run rejected: at hour 13.809 the case is above {rows}")
  expect Setup { ..simple, volume: 1e-200, saturation: 1e-200 }.run("--gel 0") == failure(
    3,
    "run rejected: no accurate step can be taken at hour 0.000: "
      + "the inputs are too large or too small to compute with",
  )
}

test "a missing or wrong file is named" {
  expect simple.run("--gel 0 --room lost", without: "--room")
    == failure(2, "lost: no such file or folder")
  expect Setup { ..simple, room: simple.isotherm }.run("--gel 0")
    == failure(1, "room.csv: the first row must have the headings hours and rh")
}

// The first has a degree sign as Windows saves it.
test "a logger's other columns are ignored" {
  others = each(concat(["Temp (", [u8(0xb0)], "C),Note"]), concat(["Unit,unit"]))
  wider = Setup { ..simple, room: concat(["hours,rh,", others, "\n0,70,a,b\n48,70,c,d\n"]) }
  expect wider.run("--gel 0 --air-rh 50") == simple.run("--gel 0 --air-rh 50")
}

// There are few headings, so that they often repeat.
data OtherColumn { position: u8, heading: Bool?, cell: List<u8> }

fn quoted(cell: [u8]) -> List<u8> { concat(["\"", cell.replace("\"", "\"\""), "\""]) }

fn with_columns(text: Str, others: [OtherColumn]) -> List<u8> {
  var lines = List<List<u8>>()
  for row, line in text.lines() {
    var cells = line.split(',').map(cell => copy cell.bytes)
    for other in others {
      heading = if other.heading is some(name) { "{name}" } else { "" }
      cell = if row == 0 { quoted(heading) } else { quoted(other.cell) }
      cells.insert(Int(other.position) % (cells.size + 1), cell)
    }

    lines.push(cells.join(","))
  }

  lines.join("\n")
}

const line_break_rule =
  "a cell runs over more than one line, so remove its line break or any ditto marks"

test "no other column changes the results, unless it has a line break" (others: List<OtherColumn>) {
  wider = Setup {
    ..simple,
    room: with_columns("hours,rh\n0,70\n48,70", others),
    isotherm: with_columns("rh,water\n0,0\n100,0.4", others),
  }

  options = "--air-rh 50 --gel 25 --every 24"
  result = wider.run(options)
  if others.any(other => other.cell.has('\n') or other.cell.has('\r')) {
    expect result == failure(1, "room.csv: row 2: {line_break_rule}")
  } else {
    expect result == simple.run(options)
  }
}

// Returns the table's rows, and then the verdict. The options have to include --csv.
fn Setup.rows_and_verdict(self, options: Str) -> List<Text> {
  result = @run(options)
  expect result.exit_code == 0
  (result.stdout.lines()[1..] + result.stderr.lines()[..1]).map(line => "{line}")
}

test "gel that holds twice its weight is simulated as it's given" {
  setup = Setup { ..gallery("hours,rh\n0,50\n24,60\n48,60\n"), isotherm: "rh,water\n0,0\n100,2\n" }
  expect setup.rows_and_verdict("--gel 100 --every 24 --csv") == [
    "0.000,50.00,50.00,50.00,50.00,50.00,50.00",
    "24.000,50.55,50.00,50.55,60.00,50.00,60.00",
    "48.000,51.29,50.55,51.29,60.00,60.00,60.00",
    "The case stays within the safe range of 45 to 55 % RH.",
  ]
}

test "a record that ends with blank rows gets its results" {
  record = "hours,rh\r\n0,50\r\n24,60\r\n48,60\r\n,\r\n,\r\n"
  results = gallery(record).rows_and_verdict("--gel 100 --every 24 --csv")
  expect results[..3] == [
    "0.000,50.00,50.00,50.00,50.00,50.00,50.00",
    "24.000,53.08,50.00,53.08,60.00,50.00,60.00",
    "48.000,56.21,53.08,56.21,60.00,60.00,60.00",
  ]
  expect results[3].starts_with("The case first goes above")
}

test "a spike between blank rows reaches the case" {
  record =
    ",,\nhours,rh,note\n0,50,\n30,50,\n \t\n31,95,doors open\n\"\",\" \",,,\n32,50,\n48,50,\n"
  setup = Setup { ..gallery(record), isotherm: ",\nrh,water\n0,0\n , \n50,0.265\n100,0.355\n,,,\n" }
  expect setup.rows_and_verdict("--gel 100 --every 24 --csv") == [
    "0.000,50.00,50.00,50.00,50.00,50.00,50.00",
    "24.000,50.00,50.00,50.00,50.00,50.00,50.00",
    "48.000,50.66,50.00,52.59,50.00,50.00,95.00",
    "The case stays within the safe range of 45 to 55 % RH.",
  ]
}

test "ditto marks can't hide the reading that takes the case out of its range" {
  record = "hours,rh,note\n0,50,Gallery 3\n24,50,\"\n48,95,\"\n72,50,\"\n96,50,\"\n120,50,end\n"
  unmarked = gallery(record.replace("\"", "")).run("--gel 200 --csv")
  expect unmarked.stderr.starts_with("The case first goes above {gallery_range}")
  expect gallery(record).run("--gel 200 --csv") == failure(1, "room.csv: row 3: {line_break_rule}")
}

test "ditto marks can't hide an isotherm's decrease" {
  table =
    "rh,water,source\r\n0,0,supplier\r\n\r\n50,0.265,\"\r\n60,0.25,\"\r\n100,0.355,measured\r\n"
  expect Setup { ..gallery("hours,rh\n0,50\n48,60\n"), isotherm: table.bytes }.run(
    "--gel 200 --csv"
  ) == failure(1, "gel.csv: row 4: {line_break_rule}")
}

test "quoted cells on one line are read, even those that hold a ditto mark" {
  record = "hours,rh,note\n0,50,\"Gallery 3, east\"\n24,50,\"\"\"\"\n48,95,\"\"\"\"\n"
    + "72,\"50\",\"\"\n96,50,end\n"
  result = gallery(record).run("--gel 300 --every 48 --csv")
  expect result.exit_code == 0
    and result.stdout.lines()[1..] == [
      "0.000,50.00,50.00,50.00,50.00,50.00,50.00",
      "48.000,57.27,50.00,57.27,95.00,50.00,95.00",
      "96.000,56.70,56.70,59.67,50.00,50.00,95.00",
    ]
  expect result.stderr.starts_with("The case first goes above {gallery_range}")
}

test "a number that's out of range is refused" {
  (option, value) = each(
    ("--volume", "0"),
    ("--saturation", "-1"),
    ("--leak", "nan"),
    ("--gel", "-5"),
    ("--exchange", "inf"),
    ("--air-rh", "101"),
    ("--gel-rh", "-1"),
    ("--safe-low", "60"),
    ("--every", "0"),
    ("--settle", "-1"),
    ("--settle", "nan"),
    ("--settle", "inf"),
    ("--settle", "2h"),
  )
  gel = if option == "--gel" { "" } else { "--gel 0" }
  result = simple.run("{option} {value} {gel}", without: option)
  expect result.exit_code == 2 and result.stdout == "" and result.stderr.contains(option)
}

// With no gel, the case is at 70 - 20 exp(-hours / 24).
test "the table comes first, and then the summary" {
  expect simple.run("--gel 0 --air-rh 50 --every 24").stdout.starts_with(
    "    hours   case_rh  case_low case_high   room_rh  room_low room_high\n"
      + "    0.000     50.00     50.00     50.00     70.00     70.00     70.00\n"
      + "   24.000     62.64     50.00     62.64     70.00     70.00     70.00\n"
      + "   48.000     67.29     62.64     67.29     70.00     70.00     70.00\n"
      + "\nThe case first goes above"
  )
}

test "a case that dries out doesn't go below 0 % RH" {
  dry = Setup { ..simple, room: "hours,rh\n0,50\n1,0\n1000,0\n" }
  expect dry.line_with("Humidity", "--gel 0 --air-rh 50") == "Humidity  0.00 to 50.00 % RH"
  expect dry.line_with("800.000", "--gel 0 --air-rh 50 --every 200")
    == "  800.000      0.00      0.00      0.00      0.00      0.00      0.00"
}

test "with --csv, standard output has only the table" {
  result = simple.run("--gel 0 --air-rh 50 --every 100 --csv")
  expect result.stdout
    == "hours,case_rh,case_low,case_high,room_rh,room_low,room_high\n"
      + "0.000,50.00,50.00,50.00,70.00,70.00,70.00\n"
      + "48.000,67.29,50.00,67.29,70.00,70.00,70.00\n"

  // Neither the layout nor the spacing changes the summary.
  expect result.stderr.starts_with("The case first goes above")
  expect simple.run("--gel 0 --air-rh 50 --every 0.5").stdout.ends_with(result.stderr)
}

const damp_spell = gallery("hours,rh\n0,38\n24,65\n240,65")
const flood = gallery("hours,rh\n0,50\n24,80\n240,80")

// Expects the table's rows, and the lines above the verdict.
fn expect_order(result: CommandResult, table: [Str], findings: [Str]) {
  expect result.exit_code == 0 and result.stdout.lines()[1..] == table
  expect result.stderr.starts_with("{findings.join("\n")}\nThe case stays within")
}

test "a search orders the fewest packs that are enough" {
  expect_order(
    damp_spell.run("--pack 500 --max-packs 8 --gel-rh 50 --every 120 --csv"),
    [
      "0.000,50.00,50.00,50.00,38.00,38.00,38.00",
      "120.000,52.23,49.96,52.23,65.00,38.00,65.00",
      "240.000,54.41,52.23,54.41,65.00,65.00,65.00",
    ],
    [
      "Gel at 50 % RH: 5 packs, 49.96 to 54.41 % RH",
      "Order 5 packs, 2500 g of dry gel, conditioned to 50 % RH.",
    ],
  )
}

test "a search has a line for each conditioning, in the list's order" {
  expect_order(
    damp_spell.run("--pack 400 --max-packs 6 --gel-rh 53,50,47.5 --every 120 --csv"),
    [
      "0.000,47.50,47.50,47.50,38.00,38.00,38.00",
      "120.000,49.45,47.44,49.45,65.00,38.00,65.00",
      "240.000,53.63,49.45,53.63,65.00,65.00,65.00",
    ],
    [
      "Gel at 53 % RH: not enough, at best 5.6 days with 6 packs, then above",
      "Gel at 50 % RH: 6 packs, 49.96 to 54.56 % RH",
      "Gel at 47.5 % RH: 3 packs, 47.44 to 53.63 % RH",
      "Order 3 packs, 1200 g of dry gel, conditioned to 47.5 % RH.",
    ],
  )
}

test "of two that need one pack, the one farther from the limits is ordered" {
  result = damp_spell.run("--pack 2100 --max-packs 2 --gel-rh 46,52,49 --every 120 --csv")
  expect result.stdout.lines()[1..] == [
    "0.000,49.00,49.00,49.00,38.00,38.00,38.00",
    "120.000,50.11,48.96,50.11,65.00,38.00,65.00",
    "240.000,53.07,50.11,53.07,65.00,65.00,65.00",
  ]
  expect result.stderr.starts_with("Gel at 46 % RH: 1 pack, ")
  expect result.stderr.lines()[3] == "Order 1 pack, 2100 g of dry gel, conditioned to 49 % RH."
}

test "damp gel is ordered for a dry room, though more of it would overshoot" {
  setup = Setup { ..gallery("hours,rh\n0,35\n240,35"), exchange: 0.005 }
  expect_order(
    setup.run("--air-rh 50 --pack 400 --max-packs 12 --gel-rh 62 --every 120 --csv"),
    [
      "0.000,50.00,50.00,50.00,35.00,35.00,35.00",
      "120.000,47.30,47.30,50.00,35.00,35.00,35.00",
      "240.000,45.58,45.58,47.30,35.00,35.00,35.00",
    ],
    [
      "Gel at 62 % RH: 2 packs, 45.58 to 50.00 % RH",
      "Order 2 packs, 800 g of dry gel, conditioned to 62 % RH.",
    ],
  )
}

test "if nothing is enough, only the findings are printed" {
  dry_spell = gallery("hours,rh\n100,50\n124,30\n1060,30")
  options = "--pack 100 --max-packs 3 --gel-rh 40,50,54 --every 120"
  findings = "Gel at 40 % RH: the case starts outside the safe range\n"
    + "Gel at 50 % RH: not enough, at best 3.1 days with 3 packs, then below\n"
    + "Gel at 54 % RH: not enough, at best 3.8 days with 3 packs, then below\n"
    + "Nothing that was tried keeps the case within the safe range.\n"
  expect dry_spell.run(options) == CommandResult { stdout: findings }
  expect dry_spell.run("{options} --csv") == CommandResult { stderr: findings }
}

test "a trial that would leave the rows after the safe range doesn't reject the search" {
  setup = Setup { ..flood, isotherm: "rh,water\n40,0.22\n50,0.265\n60,0.3" }
  expect_order(
    setup.run("--pack 500 --max-packs 8 --gel-rh 50 --every 120 --csv"),
    [
      "0.000,50.00,50.00,50.00,50.00,50.00,50.00",
      "120.000,52.21,50.00,52.21,80.00,50.00,80.00",
      "240.000,54.39,52.21,54.39,80.00,80.00,80.00",
    ],
    [
      "Gel at 50 % RH: 6 packs, 50.00 to 54.39 % RH",
      "Order 6 packs, 3000 g of dry gel, conditioned to 50 % RH.",
    ],
  )
}

test "a trial that leaves the rows first rejects the search, for the usual reason" {
  setup = Setup { ..flood, isotherm: "rh,water\n40,0.22\n50,0.265\n53,0.276" }
  plain = setup.run("--gel 250 --gel-rh 50 --every 120")
  reason = plain.stderr.trim_prefix("casehum: run rejected: ")
  expect reason.starts_with("at hour")
  expect setup.run("--pack 250 --max-packs 6 --gel-rh 50 --every 120 --csv")
    == failure(3, "run rejected: with 1 pack at 50 % RH, {reason.trim()}")
}

test "the findings go between a plain run's table and its verdict" {
  findings = "Gel at 50 % RH: 6 packs, 49.96 to 54.56 % RH\n"
    + "Order 6 packs, 2400 g of dry gel, conditioned to 50 % RH.\n"
  plain = damp_spell.run("--gel 2400 --gel-rh 50 --every 120").stdout
  expect damp_spell.run("--pack 400 --max-packs 6 --gel-rh 50.0 --every 120")
    == CommandResult { stdout: plain.replace("\n\n", "\n\n{findings}") }
}

test "options that make neither a run nor a search are named" {
  searching = "--pack 5 --max-packs 8"
  (options, message) = each(
    ("{searching} --gel-rh 50 --gel 500", "--gel can't go with --pack or --max-packs"),
    ("--max-packs 8 --gel 500", "--gel can't go with --pack or --max-packs"),
    ("--pack 5 --gel-rh 50", "--pack and --max-packs are needed together"),
    ("--max-packs 8 --gel-rh 50", "--pack and --max-packs are needed together"),
    ("{searching} --air-rh 50", "--gel-rh is needed with --pack and --max-packs"),
    ("--gel 0 --gel-rh 45,50", "--gel-rh can only be a list with --pack and --max-packs"),
    ("{searching} --gel-rh 50,45,50.0", "--gel-rh: can't repeat a conditioning"),
    ("{searching} --gel-rh 0,-0", "--gel-rh: can't repeat a conditioning"),
    ("{searching} --gel-rh 50,101", "--gel-rh: must be from 0 to 100"),
    ("{searching} --gel-rh 0,1,2,3,4,5,6,7,8,9,10", "--gel-rh: can't list more than ten"),
    ("{searching} --gel-rh 50,", "--gel-rh has to be a number"),
    ("{searching} --gel-rh 50,nan", "--gel-rh has to be a number"),
    ("--pack 0 --max-packs 8 --gel-rh 50", "--pack: must be from 1 to 100000"),
    ("--pack 100001 --max-packs 8 --gel-rh 50", "--pack: must be from 1 to 100000"),
    ("--pack 2.5 --max-packs 8 --gel-rh 50", "--pack has to be an integer"),
    ("--pack 5 --max-packs 0 --gel-rh 50", "--max-packs: must be from 1 to 200"),
    ("--pack 5 --max-packs 201 --gel-rh 50", "--max-packs: must be from 1 to 200"),
  )
  result = simple.run(options)
  expect result.exit_code == 2 and result.stdout == "" and result.stderr.contains(message)
}

test "a run needs gel or packs" {
  expect simple.run("")
    == failure(2, "--gel is needed, or --pack and --max-packs for a search (see --help)")
}

test "the largest pack, count and list are accepted" {
  expect simple.line_with("Order", "--pack 100000 --max-packs 200 --gel-rh 0,1,2,3,4,5,6,7,50,100")
    == "Order 1 pack, 100000 g of dry gel, conditioned to 50 % RH."
}

// Their gel is slow, so it takes hours to pull the air in.
const damp_days = Setup { ..gallery("hours,rh\n0,65\n48,65"), exchange: 0.02 }
const dry_days = Setup { ..gallery("hours,rh\n100,30\n148,30"), exchange: 0.02 }
const early_spike = Setup { ..gallery("hours,rh\n0,50\n2,95\n6,95\n8,50\n48,50"), exchange: 0.02 }

// Expects the table's rows, and that only the verdict differs from that of a run with no --settle.
fn Setup.settled_verdict(self, options: Str, settle: Str, table: [Str]) -> Text {
  result = @run("{options} --csv --settle {settle}")
  expect result.exit_code == 0 and result.stdout.lines()[1..] == table

  plain = @run("{options} --csv")
  expect result.stdout == plain.stdout and result.stderr.lines()[1..] == plain.stderr.lines()[1..]
  result.stderr.lines()[0]
}

test "a case that starts outside is safe if it's given time to settle" {
  (settle, expected) =
    each(("2", "Once settled, the case stays within"), ("0", "The case starts above"))
  table = [
    "0.000,65.00,65.00,65.00,65.00,65.00,65.00",
    "24.000,51.79,51.45,65.00,65.00,65.00,65.00",
    "48.000,52.25,51.79,52.25,65.00,65.00,65.00",
  ]
  expect damp_days.settled_verdict("--gel 2500 --air-rh 65 --gel-rh 50 --every 24", settle, table)
    == "{expected} {gallery_range}."
}

test "a case that hasn't settled is reported at the record's own hour" {
  (settle, hour) = each(("0.25", "100.250"), ("1e-30", "100.000"))
  table = [
    "100.000,30.00,30.00,30.00,30.00,30.00,30.00",
    "124.000,48.57,30.00,48.88,30.00,30.00,30.00",
    "148.000,48.19,48.19,48.57,30.00,30.00,30.00",
  ]
  expect dry_days.settled_verdict("--gel 1500 --air-rh 30 --gel-rh 50 --every 24", settle, table)
    == "The case has not settled by hour {hour}: it is below {gallery_range}."
}

test "a case that settles and then leaves has its days from the record's start" {
  table = [
    "100.000,65.00,65.00,65.00,65.00,65.00,65.00",
    "220.000,46.72,46.72,65.00,30.00,30.00,65.00",
    "340.000,44.38,44.38,46.72,30.00,30.00,30.00",
  ]
  options = "--gel 1000 --air-rh 65 --gel-rh 50 --every 120"
  setup = Setup { ..gallery("hours,rh\n100,65\n124,30\n340,30"), exchange: 0.02 }
  line = setup.settled_verdict(options, "6", table)
  expect line.starts_with("Once settled, the case first goes below {gallery_range} at hour 306.")
  expect line.ends_with(", after 8.6 days.")
}

test "an excursion during the settling time is in the table, but not the verdict" {
  options = each("--gel 1000", "--gel 1000 --air-rh 50 --gel-rh 50")
  table = [
    "0.000,50.00,50.00,50.00,50.00,50.00,50.00",
    "24.000,50.69,50.00,57.12,50.00,50.00,95.00",
    "48.000,50.64,50.64,50.69,50.00,50.00,50.00",
  ]
  expect early_spike.settled_verdict("{options} --every 24", "18", table)
    == "Once settled, the case stays within {gallery_range}."
}

test "a search orders enough packs to settle in time" {
  options = "--air-rh 65 --gel-rh 48 --settle 1 --every 24 --csv"
  plain = damp_days.run("--gel 2000 {options}")
  expect plain.stdout.lines()[1..] == [
    "0.000,65.00,65.00,65.00,65.00,65.00,65.00",
    "24.000,48.93,48.72,65.00,65.00,65.00,65.00",
    "48.000,49.18,48.93,49.18,65.00,65.00,65.00",
  ]
  expect plain.stderr.starts_with("Once settled, the case stays within")

  findings = "Gel at 48 % RH: 4 packs, 48.72 to 53.71 % RH\n"
    + "Order 4 packs, 2000 g of dry gel, conditioned to 48 % RH.\n"
  expect damp_days.run("--pack 500 --max-packs 6 {options}")
    == CommandResult { stdout: plain.stdout, stderr: findings + plain.stderr }
}

// Both come closest to a limit at the start, so they tie if that counts.
test "the order's tie-break leaves out the settling time" {
  (settle, ordered) = each((0, 52), (6, 49))
  options = "--air-rh 54.9 --pack 5000 --max-packs 1 --gel-rh 52,49 --settle {settle} --every 24"
  expect damp_days.run(options).stdout.contains("conditioned to {ordered} % RH.")
}

test "a search says when no count settles in time" {
  setup = Setup { ..gallery("hours,rh\n100,65\n1060,65"), exchange: 0.02 }
  options = "--air-rh 65 --pack 400 --max-packs 3 --gel-rh 47,50,54 --settle 6 --every 24"
  expect setup.run(options) == CommandResult {
    stdout: "Gel at 47 % RH: not enough, at best 10.7 days with 3 packs, then above\n"
      + "Gel at 50 % RH: not enough, at best 3.4 days with 3 packs, then above\n"
      + "Gel at 54 % RH: not settled in time\n"
      + "Nothing that was tried keeps the case within the safe range.\n",
  }
}

test "the settling time has to be shorter than the record" {
  gel = each("--gel 1500", "--pack 500 --max-packs 3")
  options = "{gel} --air-rh 30 --gel-rh 50 --every 24 --csv"
  expect dry_days.run("{options} --settle 47.99999999999999").exit_code == 0
  for settle in [48, 120] {
    expect dry_days.run("{options} --settle {settle}")
      == failure(2, "--settle: must be less than the record's length in hours, which is 48")
  }
}

const air_needed = "--air-rh is needed with --settle and --gel-rh: "
  + "give the air's humidity when the case is closed (see --help)"

// If the air started at the gel's 48 % RH, one pack would seem enough.
test "a search with a settling time doesn't guess the air, and so order too little" {
  options = "--pack 500 --max-packs 9 --gel-rh 48 --settle 1 --every 24 --csv"
  expect damp_days.run("{options} --air-rh 65").stderr.contains("Order 4 packs")
  expect damp_days.run(options) == failure(2, air_needed)
}

test "a run with a settling time and --gel-rh needs --air-rh, whatever its files" {
  options = "--gel 1000 --gel-rh 50 --settle {each("18", "1e-30")} --csv"
  expect early_spike.run("{options} --every 24") == failure(2, air_needed)

  falling = Setup { ..simple, isotherm: "rh,water\n0,0.1\n30,0.05\n60,0.3\n90,0.2\n" }
  expect falling.run("--room lost {options}", without: "--room") == failure(2, air_needed)
}

test "--settle 0 needs no --air-rh" {
  options = "{each("--gel 25", "--pack 25 --max-packs 9")} --gel-rh 50"
  result = simple.run("{options} --settle 0")
  expect result.exit_code == 0 and result == simple.run(options)
}

fn help_text() -> Text {
  var text = ""
  scenarios.run(main, autostart: false, () => { text = run_command("--help").stdout })
  text
}

test "the help says when --settle needs --air-rh" {
  help = help_text().words().list().join(" ")
  expect help.contains("With --gel-rh, --air-rh is needed if this is above 0")
}

test "a record in fractions is refused, and gets no all-clear" {
  gel = each("--gel 500", "--pack 500 --max-packs 20")
  dry = Setup { ..gallery("hours,rh\n0,0.5\n24,1\n240,0.62"), safe_low: 0.0, safe_high: 20.0 }
  expect dry.run("{gel} --gel-rh 10 --csv")
    == failure(1, "room.csv: no rh is above 1: it must be in percent, so write 50 and not 0.5")
}

test "a very dry record with one reading above 1 is simulated as it's given" {
  dry = Setup { ..gallery("hours,rh\n0,0.5\n24,1.1\n48,0.8"), safe_low: 0.0, safe_high: 20.0 }
  result = dry.run("--gel 400 --gel-rh 10 --settle 0 --every 24 --csv")
  expect result.exit_code == 0
    and result.stdout.lines()[1..] == [
      "0.000,10.00,10.00,10.00,0.50,0.50,0.50",
      "24.000,9.19,9.19,10.00,1.10,0.50,1.10",
      "48.000,8.57,8.57,9.19,0.80,0.80,1.10",
    ]
  expect result.stderr.starts_with("The case stays within the safe range of 0 to 20 % RH.")
}

test "a second --room can't hide a first in which the case leaves its range" {
  setup = gallery("hours,rh\n0,50\n24,95\n48,95")
  setup.with_files(() => {
    scenarios.write_file("later.csv", "hours,rh\n48,50\n96,50\n")
    expect run_command("{setup.options()} --gel 200 --room later.csv --every 120 --csv")
      == failure(2, "--room was given twice (see --help)")
  })
}

// The options come from the help, so that a new one is covered too. They all accept 45 and 50.
test "no option takes a value twice, even the same one" {
  second = each(" 45", " 50", "=50")
  options = help_text()
    .lines()
    .filter(line => line.starts_with("  --"))
    .map(line => "{line.trim().cut(' ').0}")
  expect options.has("--gel-rh")
  for option in options {
    if option == "--csv" { continue }
    gel = if option is "--gel" | "--pack" | "--max-packs" { "" } else { "--gel 0" }
    expect simple.run("{option} 45 {option}{second} {gel}", without: option)
      == failure(2, "{option} was given twice (see --help)")
  }
}
