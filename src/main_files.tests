// What the command makes of its two files.
import server/scenarios
import ./main { Setup, failure, gallery, gallery_range, simple }

with scenarios

const line_break_rule =
  "a cell runs over more than one line, so remove its line break or any ditto marks"

test "a missing or wrong file is named" {
  expect simple.run("--gel 0 --room lost", without: "--room")
    == failure(2, "lost: no such file or folder")
  expect Setup { ..simple, room: simple.isotherm }.run("--gel 0")
    == failure(1, "room.csv: the first row must have the headings hours and rh")
}

test "a file that isn't plain text is refused, even below blank rows that are" {
  utf16 = "hours,rh\n0,50\n24,60\n".bytes.flat_map(byte => [byte, 0])
  expect gallery(",\n\n{utf16.utf8_lossy()}").run("--gel 500")
    == failure(1, "room.csv: it isn't plain text, so save it as CSV in UTF-8")
}

test "a decreasing isotherm is refused, even with no gel" {
  falling = Setup { ..simple, isotherm: "rh,water\n0,0.1\n30,0.05\n60,0.3\n90,0.2\n" }
  expect falling.run("--gel 0") == failure(
    1,
    "gel.csv: rows 2 and 3: the isotherm decreases, from 0.1 g/g at 0 % RH to 0.05 g/g at 30 % RH"
      + "\ncasehum: gel.csv: rows 4 and 5: "
      + "the isotherm decreases, from 0.3 g/g at 60 % RH to 0.2 g/g at 90 % RH",
  )
}

// In grams per gram, this gel lets the case go above its range.
test "an isotherm in percent is refused, and gets no all-clear" {
  grams = Setup { ..simple, isotherm: "rh,water\n0,0\n50,0.265\n100,0.355\n" }
  percent = Setup { ..simple, isotherm: "rh,water\n0,0\n50,26.5\n100,35.5\n" }
  options = "--air-rh 50 --gel 25 --every 48"
  expect grams.verdict(options).starts_with("The case first goes above")

  rule = "water must be a number from 0 to 2, in grams per gram of dry gel, not percent"
  expect percent.run(options)
    == failure(1, "gel.csv: row 3: {rule}\ncasehum: gel.csv: row 4: {rule}")
}

test "gel that holds twice its weight is simulated as it's given" {
  setup = Setup { ..gallery("hours,rh\n0,50\n24,60\n48,60\n"), isotherm: "rh,water\n0,0\n100,2\n" }
  expect setup.rows_and_verdict("--gel 100 --every 24 --csv") == [
    "0.000,50.00,50.00,50.00,50.00,50.00,50.00",
    "24.000,50.55,50.00,50.55,60.00,50.00,60.00",
    "48.000,51.29,50.55,51.29,60.00,60.00,60.00",
    "The case stays within the safe range of 45 to 55 % RH.",
  ]
}

test "a record in fractions is refused, and gets no all-clear" {
  gel = each("--gel 500", "--pack 500 --max-packs 20")
  dry = Setup { ..gallery("hours,rh\n0,0.5\n24,1\n240,0.62"), safe_low: 0.0, safe_high: 20.0 }
  expect dry.run("{gel} --gel-rh 10 --csv")
    == failure(1, "room.csv: no rh is above 1: it must be in percent, so write 50 and not 0.5")
}

test "a very dry record with one reading above 1 is simulated as it's given" {
  dry = Setup { ..gallery("hours,rh\n0,0.5\n24,1.1\n48,0.8"), safe_low: 0.0, safe_high: 20.0 }
  result = dry.run("--gel 400 --gel-rh 10 --settle 0 --every 24 --csv")
  expect result.exit_code == 0
    and result.stdout.lines()[1..] == [
      "0.000,10.00,10.00,10.00,0.50,0.50,0.50",
      "24.000,9.19,9.19,10.00,1.10,0.50,1.10",
      "48.000,8.57,8.57,9.19,0.80,0.80,1.10",
    ]
  expect result.stderr.starts_with("The case stays within the safe range of 0 to 20 % RH.")
}

test "a record that ends with blank rows gets its results" {
  record = "hours,rh\r\n0,50\r\n24,60\r\n48,60\r\n,\r\n,\r\n"
  results = gallery(record).rows_and_verdict("--gel 100 --every 24 --csv")
  expect results[..3] == [
    "0.000,50.00,50.00,50.00,50.00,50.00,50.00",
    "24.000,53.08,50.00,53.08,60.00,50.00,60.00",
    "48.000,56.21,53.08,56.21,60.00,60.00,60.00",
  ]
  expect results[3].starts_with("The case first goes above")
}

test "a spike between blank rows reaches the case" {
  record =
    ",,\nhours,rh,note\n0,50,\n30,50,\n \t\n31,95,doors open\n\"\",\" \",,,\n32,50,\n48,50,\n"
  setup = Setup { ..gallery(record), isotherm: ",\nrh,water\n0,0\n , \n50,0.265\n100,0.355\n,,,\n" }
  expect setup.rows_and_verdict("--gel 100 --every 24 --csv") == [
    "0.000,50.00,50.00,50.00,50.00,50.00,50.00",
    "24.000,50.00,50.00,50.00,50.00,50.00,50.00",
    "48.000,50.66,50.00,52.59,50.00,50.00,95.00",
    "The case stays within the safe range of 45 to 55 % RH.",
  ]
}

test "ditto marks can't hide the reading that takes the case out of its range" {
  record = "hours,rh,note\n0,50,Gallery 3\n24,50,\"\n48,95,\"\n72,50,\"\n96,50,\"\n120,50,end\n"
  unmarked = gallery(record.replace("\"", "")).run("--gel 200 --csv")
  expect unmarked.stderr.starts_with("The case first goes above {gallery_range}")
  expect gallery(record).run("--gel 200 --csv") == failure(1, "room.csv: row 3: {line_break_rule}")
}

test "ditto marks can't hide an isotherm's decrease" {
  table =
    "rh,water,source\r\n0,0,supplier\r\n\r\n50,0.265,\"\r\n60,0.25,\"\r\n100,0.355,measured\r\n"
  expect Setup { ..gallery("hours,rh\n0,50\n48,60\n"), isotherm: table.bytes }.run(
    "--gel 200 --csv"
  ) == failure(1, "gel.csv: row 4: {line_break_rule}")
}

test "quoted cells on one line are read, even those that hold a ditto mark" {
  record = "hours,rh,note\n0,50,\"Gallery 3, east\"\n24,50,\"\"\"\"\n48,95,\"\"\"\"\n"
    + "72,\"50\",\"\"\n96,50,end\n"
  result = gallery(record).run("--gel 300 --every 48 --csv")
  expect result.exit_code == 0
    and result.stdout.lines()[1..] == [
      "0.000,50.00,50.00,50.00,50.00,50.00,50.00",
      "48.000,57.27,50.00,57.27,95.00,50.00,95.00",
      "96.000,56.70,56.70,59.67,50.00,50.00,95.00",
    ]
  expect result.stderr.starts_with("The case first goes above {gallery_range}")
}

// The first has a degree sign as Windows saves it.
test "a logger's other columns are ignored" {
  others = each(concat(["Temp (", [u8(0xb0)], "C),Note"]), concat(["Unit,unit"]))
  wider = Setup { ..simple, room: concat(["hours,rh,", others, "\n0,70,a,b\n48,70,c,d\n"]) }
  expect wider.run("--gel 0 --air-rh 50") == simple.run("--gel 0 --air-rh 50")
}

// There are few headings, so that they often repeat.
data OtherColumn { position: u8, heading: Bool?, cell: List<u8> }

fn quoted(cell: [u8]) -> List<u8> { concat(["\"", cell.replace("\"", "\"\""), "\""]) }

fn with_columns(text: Str, others: [OtherColumn]) -> List<u8> {
  var lines = List<List<u8>>()
  for row, line in text.lines() {
    var cells = line.split(',').map(cell => copy cell.bytes)
    for other in others {
      heading = if other.heading is some(name) { "{name}" } else { "" }
      cell = if row == 0 { quoted(heading) } else { quoted(other.cell) }
      cells.insert(Int(other.position) % (cells.size + 1), cell)
    }

    lines.push(cells.join(","))
  }

  lines.join("\n")
}

test "no other column changes the results, unless it has a line break" (others: List<OtherColumn>) {
  wider = Setup {
    ..simple,
    room: with_columns("hours,rh\n0,70\n48,70", others),
    isotherm: with_columns("rh,water\n0,0\n100,0.4", others),
  }

  options = "--air-rh 50 --gel 25 --every 24"
  result = wider.run(options)
  if others.any(other => other.cell.has('\n') or other.cell.has('\r')) {
    expect result == failure(1, "room.csv: row 2: {line_break_rule}")
  } else {
    expect result == simple.run(options)
  }
}
