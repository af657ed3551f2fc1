// Which options the command accepts, and how it refuses the others.
import server/scenarios { run_command }
import ./main { Setup, failure, gallery, help_text, simple }

with scenarios

test "a number that's out of range is refused" {
  (option, value) = each(
    ("--volume", "0"),
    ("--saturation", "-1"),
    ("--leak", "nan"),
    ("--gel", "-5"),
    ("--exchange", "inf"),
    ("--air-rh", "101"),
    ("--gel-rh", "-1"),
    ("--safe-low", "60"),
    ("--every", "0"),
    ("--settle", "-1"),
    ("--settle", "nan"),
    ("--settle", "inf"),
    ("--settle", "2h"),
  )
  gel = if option == "--gel" { "" } else { "--gel 0" }
  result = simple.run("{option} {value} {gel}", without: option)
  expect result.exit_code == 2 and result.stdout == "" and result.stderr.contains(option)
}

test "a run needs gel or packs" {
  expect simple.run("")
    == failure(2, "--gel is needed, or --pack and --max-packs for a search (see --help)")
}

test "options that make neither a run nor a search are named" {
  searching = "--pack 5 --max-packs 8"
  (options, message) = each(
    ("{searching} --gel-rh 50 --gel 500", "--gel can't go with --pack or --max-packs"),
    ("--max-packs 8 --gel 500", "--gel can't go with --pack or --max-packs"),
    ("--pack 5 --gel-rh 50", "--pack and --max-packs are needed together"),
    ("--max-packs 8 --gel-rh 50", "--pack and --max-packs are needed together"),
    ("{searching} --air-rh 50", "--gel-rh is needed with --pack and --max-packs"),
    ("--gel 0 --gel-rh 45,50", "--gel-rh can only be a list with --pack and --max-packs"),
    ("{searching} --gel-rh 50,45,50.0", "--gel-rh: can't repeat a conditioning"),
    ("{searching} --gel-rh 0,-0", "--gel-rh: can't repeat a conditioning"),
    ("{searching} --gel-rh 50,101", "--gel-rh: must be from 0 to 100"),
    ("{searching} --gel-rh 0,1,2,3,4,5,6,7,8,9,10", "--gel-rh: can't list more than ten"),
    ("{searching} --gel-rh 50,", "--gel-rh has to be a number"),
    ("{searching} --gel-rh 50,nan", "--gel-rh has to be a number"),
    ("--pack 0 --max-packs 8 --gel-rh 50", "--pack: must be from 1 to 100000"),
    ("--pack 100001 --max-packs 8 --gel-rh 50", "--pack: must be from 1 to 100000"),
    ("--pack 2.5 --max-packs 8 --gel-rh 50", "--pack has to be an integer"),
    ("--pack 5 --max-packs 0 --gel-rh 50", "--max-packs: must be from 1 to 200"),
    ("--pack 5 --max-packs 201 --gel-rh 50", "--max-packs: must be from 1 to 200"),
  )
  result = simple.run(options)
  expect result.exit_code == 2 and result.stdout == "" and result.stderr.contains(message)
}

test "of several faults in the options, only the first is reported" {
  options = "--gel 25 --gel-rh 45,50 --settle 1"
  expect Setup { ..simple, safe_low: 60.0 }.run(options)
    == failure(2, "--safe-low must be below --safe-high (see --help)")
  expect simple.run(options)
    == failure(2, "--gel-rh can only be a list with --pack and --max-packs (see --help)")
}

test "the largest pack, count and list are accepted" {
  expect simple.line_with("Order", "--pack 100000 --max-packs 200 --gel-rh 0,1,2,3,4,5,6,7,50,100")
    == "Order 1 pack, 100000 g of dry gel, conditioned to 50 % RH."
}

test "a second --room can't hide a first in which the case leaves its range" {
  setup = gallery("hours,rh\n0,50\n24,95\n48,95")
  setup.with_files(() => {
    scenarios.write_file("later.csv", "hours,rh\n48,50\n96,50\n")
    expect run_command("{setup.options()} --gel 200 --room later.csv --every 120 --csv")
      == failure(2, "--room was given twice (see --help)")
  })
}

// The options come from the help, so that a new one is covered too. They all accept 45 and 50.
test "no option takes a value twice, even the same one" {
  second = each(" 45", " 50", "=50")
  options = help_text()
    .lines()
    .filter(line => line.starts_with("  --"))
    .map(line => "{line.trim().cut(' ').0}")
  expect options.has("--gel-rh")
  for option in options {
    if option == "--csv" { continue }
    gel = if option is "--gel" | "--pack" | "--max-packs" { "" } else { "--gel 0" }
    expect simple.run("{option} 45 {option}{second} {gel}", without: option)
      == failure(2, "{option} was given twice (see --help)")
  }
}
