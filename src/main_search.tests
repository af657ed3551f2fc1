// What the command prints for a search.
import server/scenarios { CommandResult }
import ./main { Setup, failure, gallery, isotherm_from_40_to_60 }

with scenarios

const damp_spell = gallery("hours,rh\n0,38\n24,65\n240,65")
const flood = gallery("hours,rh\n0,50\n24,80\n240,80")

// Expects the table's rows, and the lines above the verdict.
fn expect_order(result: CommandResult, table: [Str], findings: [Str]) {
  expect result.exit_code == 0 and result.stdout.lines()[1..] == table
  expect result.stderr.starts_with("{findings.join("\n")}\nThe case stays within")
}

test "a search orders the fewest packs that are enough" {
  expect_order(
    damp_spell.run("--pack 500 --max-packs 8 --gel-rh 50 --every 120 --csv"),
    [
      "0.000,50.00,50.00,50.00,38.00,38.00,38.00",
      "120.000,52.23,49.96,52.23,65.00,38.00,65.00",
      "240.000,54.41,52.23,54.41,65.00,65.00,65.00",
    ],
    [
      "Gel at 50 % RH: 5 packs, 49.96 to 54.41 % RH",
      "Order 5 packs, 2500 g of dry gel, conditioned to 50 % RH.",
    ],
  )
}

test "a search has a line for each conditioning, in the list's order" {
  expect_order(
    damp_spell.run("--pack 400 --max-packs 6 --gel-rh 53,50,47.5 --every 120 --csv"),
    [
      "0.000,47.50,47.50,47.50,38.00,38.00,38.00",
      "120.000,49.45,47.44,49.45,65.00,38.00,65.00",
      "240.000,53.63,49.45,53.63,65.00,65.00,65.00",
    ],
    [
      "Gel at 53 % RH: not enough, at best 5.6 days with 6 packs, then above",
      "Gel at 50 % RH: 6 packs, 49.96 to 54.56 % RH",
      "Gel at 47.5 % RH: 3 packs, 47.44 to 53.63 % RH",
      "Order 3 packs, 1200 g of dry gel, conditioned to 47.5 % RH.",
    ],
  )
}

test "of two that need one pack, the one farther from the limits is ordered" {
  result = damp_spell.run("--pack 2100 --max-packs 2 --gel-rh 46,52,49 --every 120 --csv")
  expect result.stdout.lines()[1..] == [
    "0.000,49.00,49.00,49.00,38.00,38.00,38.00",
    "120.000,50.11,48.96,50.11,65.00,38.00,65.00",
    "240.000,53.07,50.11,53.07,65.00,65.00,65.00",
  ]
  expect result.stderr.starts_with("Gel at 46 % RH: 1 pack, ")
  expect result.stderr.lines()[3] == "Order 1 pack, 2100 g of dry gel, conditioned to 49 % RH."
}

test "of two that are equally far from the limits, the first listed is ordered" {
  sealed = Setup { ..gallery("hours,rh\n0,70\n24,70\n"), leak: 0.0 }
  expect_order(
    sealed.run("--pack 500 --max-packs 4 --gel-rh 54,52,48 --every 24 --csv"),
    ["0.000,52.00,52.00,52.00,70.00,70.00,70.00", "24.000,52.00,52.00,52.00,70.00,70.00,70.00"],
    [
      "Gel at 54 % RH: 1 pack, 54.00 to 54.00 % RH",
      "Gel at 52 % RH: 1 pack, 52.00 to 52.00 % RH",
      "Gel at 48 % RH: 1 pack, 48.00 to 48.00 % RH",
      "Order 1 pack, 500 g of dry gel, conditioned to 52 % RH.",
    ],
  )
}

test "damp gel is ordered for a dry room, though more of it would overshoot" {
  setup = Setup { ..gallery("hours,rh\n0,35\n240,35"), exchange: 0.005 }
  expect_order(
    setup.run("--air-rh 50 --pack 400 --max-packs 12 --gel-rh 62 --every 120 --csv"),
    [
      "0.000,50.00,50.00,50.00,35.00,35.00,35.00",
      "120.000,47.30,47.30,50.00,35.00,35.00,35.00",
      "240.000,45.58,45.58,47.30,35.00,35.00,35.00",
    ],
    [
      "Gel at 62 % RH: 2 packs, 45.58 to 50.00 % RH",
      "Order 2 packs, 800 g of dry gel, conditioned to 62 % RH.",
    ],
  )
}

test "the findings go between a plain run's table and its verdict" {
  findings = "Gel at 50 % RH: 6 packs, 49.96 to 54.56 % RH\n"
    + "Order 6 packs, 2400 g of dry gel, conditioned to 50 % RH.\n"
  plain = damp_spell.run("--gel 2400 --gel-rh 50 --every 120").stdout
  expect damp_spell.run("--pack 400 --max-packs 6 --gel-rh 50.0 --every 120")
    == CommandResult { stdout: plain.replace("\n\n", "\n\n{findings}") }
}

test "if nothing is enough, only the findings are printed" {
  dry_spell = gallery("hours,rh\n100,50\n124,30\n1060,30")
  options = "--pack 100 --max-packs 3 --gel-rh 40,50,54 --every 120"
  findings = "Gel at 40 % RH: the case starts outside the safe range\n"
    + "Gel at 50 % RH: not enough, at best 3.1 days with 3 packs, then below\n"
    + "Gel at 54 % RH: not enough, at best 3.8 days with 3 packs, then below\n"
    + "Nothing that was tried keeps the case within the safe range.\n"
  expect dry_spell.run(options) == CommandResult { stdout: findings }
  expect dry_spell.run("{options} --csv") == CommandResult { stderr: findings }
}

test "a trial that would leave the rows after the safe range doesn't reject the search" {
  setup = Setup { ..flood, isotherm: isotherm_from_40_to_60 }
  expect_order(
    setup.run("--pack 500 --max-packs 8 --gel-rh 50 --every 120 --csv"),
    [
      "0.000,50.00,50.00,50.00,50.00,50.00,50.00",
      "120.000,52.21,50.00,52.21,80.00,50.00,80.00",
      "240.000,54.39,52.21,54.39,80.00,80.00,80.00",
    ],
    [
      "Gel at 50 % RH: 6 packs, 50.00 to 54.39 % RH",
      "Order 6 packs, 3000 g of dry gel, conditioned to 50 % RH.",
    ],
  )
}

test "a trial that leaves the rows first rejects the search, for the usual reason" {
  setup = Setup { ..flood, isotherm: "rh,water\n40,0.22\n50,0.265\n53,0.276" }
  plain = setup.run("--gel 250 --gel-rh 50 --every 120")
  reason = plain.stderr.trim_prefix("casehum: run rejected: ")
  expect reason.starts_with("at hour")
  expect setup.run("--pack 250 --max-packs 6 --gel-rh 50 --every 120 --csv")
    == failure(3, "run rejected: with 1 pack at 50 % RH, {reason.trim()}")
}

test "with --exchange 0, more packs don't help, and the isotherm's rows don't matter" {
  inert = Setup {
    ..gallery("hours,rh\n0,70\n240,70\n"),
    isotherm: "rh,water\n10,0.06\n30,0.17\n",
    leak: 0.1,
    exchange: 0.0,
  }

  expect inert.run("--pack 500 --max-packs 4 --gel-rh 50,46") == CommandResult {
    stdout: "Gel at 50 % RH: not enough, at best 2.9 days with 1 pack, then above\n"
      + "Gel at 46 % RH: not enough, at best 4.7 days with 1 pack, then above\n"
      + "Nothing that was tried keeps the case within the safe range.\n",
  }
}
