// What --settle does to a run and to a search, and when it's refused.
import server/scenarios { CommandResult }
import ./main { Setup, failure, gallery, gallery_range, help_text, isotherm_from_40_to_60, simple }

with scenarios

// Their gel is slow, so it takes hours to pull the air in.
const damp_days = Setup { ..gallery("hours,rh\n0,65\n48,65"), exchange: 0.02 }
const dry_days = Setup { ..gallery("hours,rh\n100,30\n148,30"), exchange: 0.02 }
const early_spike = Setup { ..gallery("hours,rh\n0,50\n2,95\n6,95\n8,50\n48,50"), exchange: 0.02 }

const air_needed = "--air-rh is needed with --settle and --gel-rh: "
  + "give the air's humidity when the case is closed (see --help)"

// Expects the table's rows, and that only the verdict differs from that of a run with no --settle.
fn Setup.settled_verdict(self, options: Str, settle: Str, table: [Str]) -> Text {
  result = @run("{options} --csv --settle {settle}")
  expect result.exit_code == 0 and result.stdout.lines()[1..] == table

  plain = @run("{options} --csv")
  expect result.stdout == plain.stdout and result.stderr.lines()[1..] == plain.stderr.lines()[1..]
  result.stderr.lines()[0]
}

test "a case that starts outside is safe if it's given time to settle" {
  (settle, expected) =
    each(("2", "Once settled, the case stays within"), ("0", "The case starts above"))
  table = [
    "0.000,65.00,65.00,65.00,65.00,65.00,65.00",
    "24.000,51.79,51.45,65.00,65.00,65.00,65.00",
    "48.000,52.25,51.79,52.25,65.00,65.00,65.00",
  ]
  expect damp_days.settled_verdict("--gel 2500 --air-rh 65 --gel-rh 50 --every 24", settle, table)
    == "{expected} {gallery_range}."
}

test "a case that hasn't settled is reported at the record's own hour" {
  (settle, hour) = each(("0.25", "100.250"), ("1e-30", "100.000"))
  table = [
    "100.000,30.00,30.00,30.00,30.00,30.00,30.00",
    "124.000,48.57,30.00,48.88,30.00,30.00,30.00",
    "148.000,48.19,48.19,48.57,30.00,30.00,30.00",
  ]
  expect dry_days.settled_verdict("--gel 1500 --air-rh 30 --gel-rh 50 --every 24", settle, table)
    == "The case has not settled by hour {hour}: it is below {gallery_range}."
}

test "a case that settles and then leaves has its days from the record's start" {
  table = [
    "100.000,65.00,65.00,65.00,65.00,65.00,65.00",
    "220.000,46.72,46.72,65.00,30.00,30.00,65.00",
    "340.000,44.38,44.38,46.72,30.00,30.00,30.00",
  ]
  options = "--gel 1000 --air-rh 65 --gel-rh 50 --every 120"
  setup = Setup { ..gallery("hours,rh\n100,65\n124,30\n340,30"), exchange: 0.02 }
  line = setup.settled_verdict(options, "6", table)
  expect line.starts_with("Once settled, the case first goes below {gallery_range} at hour 306.")
  expect line.ends_with(", after 8.6 days.")
}

test "an excursion during the settling time is in the table, but not the verdict" {
  options = each("--gel 1000", "--gel 1000 --air-rh 50 --gel-rh 50")
  table = [
    "0.000,50.00,50.00,50.00,50.00,50.00,50.00",
    "24.000,50.69,50.00,57.12,50.00,50.00,95.00",
    "48.000,50.64,50.64,50.69,50.00,50.00,50.00",
  ]
  expect early_spike.settled_verdict("{options} --every 24", "18", table)
    == "Once settled, the case stays within {gallery_range}."
}

test "a search orders enough packs to settle in time" {
  options = "--air-rh 65 --gel-rh 48 --settle 1 --every 24 --csv"
  plain = damp_days.run("--gel 2000 {options}")
  expect plain.stdout.lines()[1..] == [
    "0.000,65.00,65.00,65.00,65.00,65.00,65.00",
    "24.000,48.93,48.72,65.00,65.00,65.00,65.00",
    "48.000,49.18,48.93,49.18,65.00,65.00,65.00",
  ]
  expect plain.stderr.starts_with("Once settled, the case stays within")

  findings = "Gel at 48 % RH: 4 packs, 48.72 to 53.71 % RH\n"
    + "Order 4 packs, 2000 g of dry gel, conditioned to 48 % RH.\n"
  expect damp_days.run("--pack 500 --max-packs 6 {options}")
    == CommandResult { stdout: plain.stdout, stderr: findings + plain.stderr }
}

// Both come closest to a limit at the start, so they tie if that counts.
test "the order's tie-break leaves out the settling time" {
  (settle, ordered) = each((0, 52), (6, 49))
  options = "--air-rh 54.9 --pack 5000 --max-packs 1 --gel-rh 52,49 --settle {settle} --every 24"
  expect damp_days.run(options).stdout.contains("conditioned to {ordered} % RH.")
}

test "a search says when no count settles in time" {
  setup = Setup { ..gallery("hours,rh\n100,65\n1060,65"), exchange: 0.02 }
  options = "--air-rh 65 --pack 400 --max-packs 3 --gel-rh 47,50,54 --settle 6 --every 24"
  expect setup.run(options) == CommandResult {
    stdout: "Gel at 47 % RH: not enough, at best 10.7 days with 3 packs, then above\n"
      + "Gel at 50 % RH: not enough, at best 3.4 days with 3 packs, then above\n"
      + "Gel at 54 % RH: not settled in time\n"
      + "Nothing that was tried keeps the case within the safe range.\n",
  }
}

test "too few packs reject a search if they let the case go beyond the rows while it settles" {
  setup = Setup { ..gallery("hours,rh\n0,75\n96,75\n"), isotherm: isotherm_from_40_to_60 }
  result = setup.run("--pack 100 --max-packs 20 --gel-rh 50 --air-rh 50 --settle 72")
  expect result.exit_code == 3 and result.stdout == ""
  expect result.stderr.starts_with("casehum: run rejected: with 1 pack at 50 % RH, at hour 28.7")
}

test "the settling time has to be shorter than the record" {
  gel = each("--gel 1500", "--pack 500 --max-packs 3")
  options = "{gel} --air-rh 30 --gel-rh 50 --every 24 --csv"
  expect dry_days.run("{options} --settle 47.99999999999999").exit_code == 0
  for settle in [48, 120] {
    expect dry_days.run("{options} --settle {settle}")
      == failure(2, "--settle: must be less than the record's length in hours, which is 48")
  }
}

test "the settling time is compared with the record's hours as they're written" {
  expect gallery("hours,rh\n0.7,50\n0.8,50\n").run("--gel 500 --settle 0.1")
    == failure(2, "--settle: must be less than the record's length in hours, which is 0.1")
}

// If the air started at the gel's 48 % RH, one pack would seem enough.
test "a search with a settling time doesn't guess the air, and so order too little" {
  options = "--pack 500 --max-packs 9 --gel-rh 48 --settle 1 --every 24 --csv"
  expect damp_days.run("{options} --air-rh 65").stderr.contains("Order 4 packs")
  expect damp_days.run(options) == failure(2, air_needed)
}

test "a run with a settling time and --gel-rh needs --air-rh, whatever its files" {
  options = "--gel 1000 --gel-rh 50 --settle {each("18", "1e-30")} --csv"
  expect early_spike.run("{options} --every 24") == failure(2, air_needed)

  falling = Setup { ..simple, isotherm: "rh,water\n0,0.1\n30,0.05\n60,0.3\n90,0.2\n" }
  expect falling.run("--room lost {options}", without: "--room") == failure(2, air_needed)
}

test "--settle 0 needs no --air-rh" {
  options = "{each("--gel 25", "--pack 25 --max-packs 9")} --gel-rh 50"
  result = simple.run("{options} --settle 0")
  expect result.exit_code == 0 and result == simple.run(options)
}

test "the help says when --settle needs --air-rh" {
  help = help_text().words().list().join(" ")
  expect help.contains("With --gel-rh, --air-rh is needed if this is above 0")
}
