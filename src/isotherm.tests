import ./helpers { refusal }

const water_rule = "water must be a number from 0 to 2, in grams per gram of dry gel, not percent"

test "an isotherm may be level in places, and needn't cover every humidity" {
  isotherm = parse("rh,water\n20,0.125\n40,0.25\n80,0.25\n")
  expect isotherm.water_at(30.0) == 0.1875
  expect isotherm.water_at(60.0) == 0.25
  expect isotherm.coverage() == Range { low: 20.0, high: 80.0 }
}

test "each decrease is named, however small" {
  expect refusal(parse, "rh,water\n0,0.01\n20,0\n\n40,0.2\n60,0.3\n80,0.299999999999\n") == [
    "rows 2 and 3: the isotherm decreases, from 0.01 g/g at 0 % RH to 0 g/g at 20 % RH",
    "rows 6 and 7: the isotherm decreases, from 0.3 g/g at 60 % RH to 0.299999999999 g/g at 80 % RH",
  ]
}

test "a decrease can't hide behind a blank row" {
  expect refusal(parse, "rh,water\n0,0\n50,0.265\n,\n60,0.25\n100,0.355\n")
    == ["rows 3 and 5: the isotherm decreases, from 0.265 g/g at 50 % RH to 0.25 g/g at 60 % RH"]
}

test "a decrease can't hide in rows that are out of order, or that share a humidity" {
  expect refusal(parse, "rh,water\n60,0.1\n40,0.2\n40,0.3\n") == [
    "rows 2 and 3: rh must rise, but goes from 60 to 40",
    "rows 3 and 4: rh must rise, but goes from 40 to 40",
  ]
}

test "gel can't hold less than no water" {
  expect refusal(parse, "rh,water\n0,-0.1\n50,0.2\n") == ["row 2: {water_rule}"]
}

test "gel may hold twice its weight, and no more" {
  expect parse("rh,water\n0,0\n100,2\n").water_at(100.0) == 2.0
  expect refusal(parse, "rh,water\n0,0\n50,1\n100,2.001\n") == ["row 4: {water_rule}"]
}

test "too much water is named in its turn with the other bad cells" {
  expect refusal(parse, "rh,water\n0,\n101,26.5\n60,30%\nwet,0.3\n100,35.5\n") == [
    "row 2: {water_rule}",
    "row 3: rh must be a number from 0 to 100",
    "row 3: {water_rule}",
    "row 4: {water_rule}",
    "row 5: rh must be a number from 0 to 100",
    "row 6: {water_rule}",
  ]
}

type Level = Int where 0 <= it <= 3

test "exactly the offending rows are named" (first: Level, second: Level, more: List<Level>) {
  var levels: List<Int> = [first, second]
  for level in more { levels.push(level) }

  var text = "rh,water\n", expected = List<Text>()
  for i, level in levels {
    text.add("{F64(i) * 100.0 / F64(levels.size)},{F64(level) / 2.0}\n")
    if i > 0 and level < levels[i - 1] { expected.push("rows {i + 1} and {i + 2}") }
  }

  expect refusal(parse, text).map(reason => "{reason.cut(':').0}") == expected
}

type Tenths = Int where -5 <= it <= 40

test "exactly the rows that no gel could hold are named" (waters: List<Tenths>) {
  var text = "rh,water\n", expected = List<Text>()
  for i, tenths in waters {
    text.add("{F64(i) * 100.0 / F64(waters.size)},{F64(tenths) / 10.0}\n")
    if tenths is not 0..=20 { expected.push("row {i + 2}: {water_rule}") }
  }

  // Other faults are only reported if there's no bad cell.
  if expected.is_empty() {
    expect not refusal(parse, text).any(reason => reason.contains(water_rule))
  } else {
    expect refusal(parse, text) == expected
  }
}
