// These tests run the real main on a simulated machine.
import server/scenarios { CommandResult, run_command }

// The case's air holds 0.1 g of water for each % RH, and so does each 25 g of its gel.
const usual = [
  ("room", "damp"),
  ("isotherm", "straight"),
  ("volume", "0.5"),
  ("saturation", "20"),
  ("leak", "1"),
  ("gel", "0"),
  ("exchange", "1e6"),
  ("safe-low", "40"),
  ("safe-high", "60"),
]

// Runs the command with these options, and the usual values of the others.
fn casehum(options: Str) -> CommandResult {
  var line = "{options}"
  for (name, value) in usual {
    if not options.contains("--{name} ") { line.add(" --{name} {value}") }
  }

  run_command(line)
}

fn with_files(scene: fn()) {
  scenarios.run(
    main,
    autostart: false,
    files: [
      ("damp", "hours,rh\n0,70\n48,70\n"),
      ("spike", "hours,rh\n0,50\n30,50\n30.01,100\n30.02,50\n48,50\n"),
      ("straight", "rh,water\n0,0\n100,0.4\n"),
      ("narrow", "rh,water\n40,0.16\n55,0.22\n"),
      ("falling", "rh,water\n0,0.1\n30,0.05\n60,0.3\n90,0.2\n"),
    ],
    scene,
  )
}

fn line_with(word: Str, options: Str) -> Text {
  result = casehum(options)
  expect result.exit_code == 0 and result.stderr == ""
  result.stdout.lines().first_where(line => line.contains(word)) else panic("no such line")
}

fn verdict(options: Str) -> Text { line_with("safe range", options) }

fn failure(exit_code: u8, message: Str) -> CommandResult {
  CommandResult { exit_code, stderr: "casehum: {message}\n" }
}

// With no gel, the case is half way to the room after 24 ln 2 = 16.636 hours.
test "gel delays the first excursion, and enough of it prevents one" with scenarios {
  with_files(() => {
    range = "the safe range of 40 to 60 % RH"
    expect verdict("--air-rh 50")
      == "The case first goes above {range} at hour 16.636, after 0.7 days."
    expect verdict("--air-rh 50 --gel 25")
      == "The case first goes above {range} at hour 33.272, after 1.4 days."
    expect verdict("--air-rh 50 --gel 100") == "The case stays within {range}."
    expect verdict("") == "The case starts above {range}."
  })
}

test "the summary accounts for the water" with scenarios {
  with_files(() => {
    expect line_with("Water", "--air-rh 50 --gel 50")
      == "Water     leaked in 2.919 g, air gained 0.9732 g, gel gained 1.946 g"
  })
}

test "the air and the gel start alike unless both are given" with scenarios {
  with_files(() => {
    sealed = "--leak 0 --gel 25"
    expect line_with("Humidity", sealed) == "Humidity  70.00 to 70.00 % RH"
    expect line_with("Humidity", "{sealed} --air-rh 45") == "Humidity  45.00 to 45.00 % RH"
    expect line_with("Humidity", "{sealed} --gel-rh 45") == "Humidity  45.00 to 45.00 % RH"
    expect line_with("Humidity", "{sealed} --air-rh 50 --gel-rh 10")
      == "Humidity  30.00 to 50.00 % RH"
    expect verdict("{sealed} --air-rh 50 --gel-rh 10").starts_with("The case first goes below")
  })
}

test "a brief spike takes a leaky case out of its range" with scenarios {
  with_files(() => {
    expect verdict("--room spike --leak 2400").contains("at hour 30.007")
  })
}

test "a decreasing isotherm is refused, even with no gel" with scenarios {
  with_files(() => {
    expect casehum("--isotherm falling") == failure(
      1,
      "falling: rows 2 and 3: the isotherm decreases, from 0.1 g/g at 0 % RH to 0.05 g/g at 30 % RH"
        + "\ncasehum: falling: rows 4 and 5: "
        + "the isotherm decreases, from 0.3 g/g at 60 % RH to 0.2 g/g at 90 % RH",
    )
  })
}

// In grams per gram, this gel lets the case go above its range.
test "an isotherm in percent is refused, and gets no all-clear" with scenarios {
  with_files(() => {
    scenarios.write_file("grams", "rh,water\n0,0\n50,0.265\n100,0.355\n")
    scenarios.write_file("percent", "rh,water\n0,0\n50,26.5\n100,35.5\n")
    options = "--air-rh 50 --gel 25 --every 48"
    expect verdict("--isotherm grams {options}").starts_with("The case first goes above")

    rule = "water must be a number from 0 to 2, in grams per gram of dry gel, not percent"
    expect casehum("--isotherm percent {options}")
      == failure(1, "percent: row 3: {rule}\ncasehum: percent: row 4: {rule}")
  })
}

test "a run that doesn't conserve water prints no results" with scenarios {
  with_files(() => {
    result = casehum("--air-rh 50 --gel 1e20")
    expect result.exit_code == 3 and result.stdout == ""
    expect result.stderr.starts_with("casehum: run rejected: water isn't conserved: by hour ")
  })
}

test "the other rejections say why" with scenarios {
  with_files(() => {
    rows = "the isotherm's rows, which cover 40 to 55 % RH"
    expect casehum("--isotherm narrow --gel 25")
      == failure(3, "run rejected: the gel starts at a humidity outside {rows}")
    expect casehum("--isotherm narrow --gel 25 --air-rh 50")
      == failure(3, "run rejected: at hour 13.809 the case is above {rows}")
    expect casehum("--volume 1e-200 --saturation 1e-200") == failure(
      3,
      "run rejected: no accurate step can be taken at hour 0.000: "
        + "the inputs are too large or too small to compute with",
    )
  })
}

test "a missing or wrong file is named" with scenarios {
  with_files(() => {
    expect casehum("--room lost") == failure(2, "lost: no such file or folder")
    expect casehum("--room straight")
      == failure(1, "straight: the first row must have the headings hours and rh")
  })
}

// The first has a degree sign as Windows saves it.
test "a logger's other columns are ignored" with scenarios {
  others = each(concat(["Temp (", [u8(0xb0)], "C),Note"]), concat(["Unit,unit"]))
  with_files(() => {
    scenarios.write_file("logger", concat(["hours,rh,", others, "\n0,70,a,b\n48,70,c,d\n"]))
    expect casehum("--room logger --air-rh 50") == casehum("--air-rh 50")
  })
}

// There are few headings, so that they often repeat.
data OtherColumn { position: u8, heading: Bool?, cell: List<u8> }

fn quoted(cell: [u8]) -> List<u8> { concat(["\"", cell.replace("\"", "\"\""), "\""]) }

fn with_columns(text: Str, others: [OtherColumn]) -> List<u8> {
  var lines = List<List<u8>>()
  for row, line in text.lines() {
    var cells = line.split(',').map(cell => copy cell.bytes)
    for other in others {
      heading = if other.heading is some(name) { "{name}" } else { "" }
      cell = if row == 0 { quoted(heading) } else { quoted(other.cell) }
      cells.insert(Int(other.position) % (cells.size + 1), cell)
    }

    lines.push(cells.join(","))
  }

  lines.join("\n")
}

test "no other column changes the results" (others: List<OtherColumn>) with scenarios {
  with_files(() => {
    scenarios.write_file("logger", with_columns("hours,rh\n0,70\n48,70", others))
    scenarios.write_file("supplier", with_columns("rh,water\n0,0\n100,0.4", others))
    options = "--air-rh 50 --gel 25 --every 24"
    expect casehum("--room logger --isotherm supplier {options}") == casehum(options)
  })
}

// Returns the table's rows for a small case with these files, and then the verdict.
fn results_for(room_file: Str, isotherm_file: Str) -> List<Text> {
  scenarios.write_file("logger", room_file)
  scenarios.write_file("supplier", isotherm_file)
  result = casehum(
    "--room logger --isotherm supplier --leak 2 --gel 100 --exchange 0.2 --saturation 17.3 "
      + "--safe-low 45 --safe-high 55 --every 24 --csv"
  )
  expect result.exit_code == 0
  (result.stdout.lines()[1..] + result.stderr.lines()[..1]).map(line => "{line}")
}

test "gel that holds twice its weight is simulated as it's given" with scenarios {
  with_files(() => {
    expect results_for("hours,rh\n0,50\n24,60\n48,60\n", "rh,water\n0,0\n100,2\n") == [
      "0.000,50.00,50.00,50.00,50.00,50.00,50.00",
      "24.000,50.55,50.00,50.55,60.00,50.00,60.00",
      "48.000,51.29,50.55,51.29,60.00,60.00,60.00",
      "The case stays within the safe range of 45 to 55 % RH.",
    ]
  })
}

test "a record that ends with blank rows gets its results" with scenarios {
  with_files(() => {
    record = "hours,rh\r\n0,50\r\n24,60\r\n48,60\r\n,\r\n,\r\n"
    results = results_for(record, "rh,water\n0,0\n50,0.265\n100,0.355\n")
    expect results[..3] == [
      "0.000,50.00,50.00,50.00,50.00,50.00,50.00",
      "24.000,53.08,50.00,53.08,60.00,50.00,60.00",
      "48.000,56.21,53.08,56.21,60.00,60.00,60.00",
    ]
    expect results[3].starts_with("The case first goes above")
  })
}

test "a spike between blank rows reaches the case" with scenarios {
  with_files(() => {
    expect results_for(
      ",,\nhours,rh,note\n0,50,\n30,50,\n \t\n31,95,doors open\n\"\",\" \",,,\n32,50,\n48,50,\n",
      ",\nrh,water\n0,0\n , \n50,0.265\n100,0.355\n,,,\n",
    )
      == [
        "0.000,50.00,50.00,50.00,50.00,50.00,50.00",
        "24.000,50.00,50.00,50.00,50.00,50.00,50.00",
        "48.000,50.66,50.00,52.59,50.00,50.00,95.00",
        "The case stays within the safe range of 45 to 55 % RH.",
      ]
  })
}

test "a number that's out of range is refused" with scenarios {
  (option, value) = each(
    ("--volume", "0"),
    ("--saturation", "-1"),
    ("--leak", "nan"),
    ("--gel", "-5"),
    ("--exchange", "inf"),
    ("--air-rh", "101"),
    ("--gel-rh", "-1"),
    ("--safe-low", "60"),
    ("--every", "0"),
  )
  with_files(() => {
    result = casehum("{option} {value}")
    expect result.exit_code == 2 and result.stdout == "" and result.stderr.contains(option)
  })
}

// With no gel, the case is at 70 - 20 exp(-hours / 24).
test "the table comes first, and then the summary" with scenarios {
  with_files(() => {
    expect casehum("--air-rh 50 --every 24").stdout.starts_with(
      "    hours   case_rh  case_low case_high   room_rh  room_low room_high\n"
        + "    0.000     50.00     50.00     50.00     70.00     70.00     70.00\n"
        + "   24.000     62.64     50.00     62.64     70.00     70.00     70.00\n"
        + "   48.000     67.29     62.64     67.29     70.00     70.00     70.00\n"
        + "\nThe case first goes above"
    )
  })
}

test "a case that dries out doesn't go below 0 % RH" with scenarios {
  with_files(() => {
    scenarios.write_file("dry", "hours,rh\n0,0\n1000,0\n")
    expect line_with("Humidity", "--room dry --air-rh 50") == "Humidity  0.00 to 50.00 % RH"
    expect line_with("800.000", "--room dry --air-rh 50 --every 200")
      == "  800.000      0.00      0.00      0.00      0.00      0.00      0.00"
  })
}

test "with --csv, standard output has only the table" with scenarios {
  with_files(() => {
    result = casehum("--air-rh 50 --every 100 --csv")
    expect result.stdout
      == "hours,case_rh,case_low,case_high,room_rh,room_low,room_high\n"
        + "0.000,50.00,50.00,50.00,70.00,70.00,70.00\n"
        + "48.000,67.29,50.00,67.29,70.00,70.00,70.00\n"

    // Neither the layout nor the spacing changes the summary.
    expect result.stderr.starts_with("The case first goes above")
    expect casehum("--air-rh 50 --every 0.5").stdout.ends_with(result.stderr)
  })
}
