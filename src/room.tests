import ./helpers { curve_of, refusal }

test "columns are found by their headings, as a spreadsheet saves them" {
  room = parse("\u{feff}Note, RH ,Hours\r\n\"doors, open\", 45.5,-1\r\n\r\n,100,2.5\r\n")
  expect room.points == curve_of([(-1.0, 45.5), (2.5, 100.0)]).points
}

test "every bad cell is named, and blank rows are counted" {
  expect refusal(parse, "hours,rh\n0,100.1\n\nnoon,\n2,nan\n3,-1\n4,50\n") == [
    "row 2: rh must be a number from 0 to 100",
    "row 4: hours must be a number",
    "row 4: rh must be a number from 0 to 100",
    "row 5: rh must be a number from 0 to 100",
    "row 6: rh must be a number from 0 to 100",
  ]
}

test "a spreadsheet's blank rows are skipped, wherever they are" {
  file = each(
    "hours,rh\r\n0,50\r\n24,60\r\n,\r\n,\r\n",
    ",,\nhours,rh,note\n0,50,\n \t\n\"\",\" \",,,\n24,60,doors open\n",
    "\u{feff}\"\"\nhours,rh\n0,50\n24,60\n , ",
  )
  expect parse(file).points == curve_of([(0.0, 50.0), (24.0, 60.0)]).points
}

test "blank rows are neither headings nor readings" {
  expect refusal(parse, ",\n \n") == ["the first row must have the headings hours and rh"]
  expect refusal(parse, "hours,rh\n0,50\n,\n") == ["there must be at least two rows of numbers"]
}

test "an hour with no humidity isn't skipped" {
  expect refusal(parse, "hours,rh\n0,50\n,\n24,\n48,60\n")
    == ["row 4: rh must be a number from 0 to 100"]
}

test "a row with anything written in it isn't skipped, even in an ignored column" {
  note = each("battery flat", `","`, `""""`, "\u{c}", "\u{a0}", "\u{0}")
  expect refusal(parse, "hours,rh,note\n0,50,\n,,\n,,{note}\n48,60,\n")
    == ["row 4: hours must be a number", "row 4: rh must be a number from 0 to 100"]
  expect refusal(parse, "hours,rh\n0,50\n,,\n,,{note}\n48,60\n")
    == ["a row has a different number of cells than the header, on line 4"]
}

test "time has to move forward" {
  expect refusal(parse, "hours,rh\n0,50\n0,60\n5,50\n4,50\n") == [
    "rows 2 and 3: hours must rise, but goes from 0 to 0",
    "rows 4 and 5: hours must rise, but goes from 5 to 4",
  ]
}

test "a file that isn't a record is refused" {
  expect refusal(parse, each("", "0,50\n1,50\n", "hours;rh\n0;50\n"))
    == ["the first row must have the headings hours and rh"]
  expect refusal(parse, each("hours,rh\n", "hours,rh\n0,50\n"))
    == ["there must be at least two rows of numbers"]
  expect refusal(parse, each("hours,rh\n0,50\n1,50,5\n", "hours,rh\n0,50\n1\n"))
    == ["a row has a different number of cells than the header, on line 3"]
  expect refusal(parse, "hours,rh,RH\n0,50,60\n1,50,60\n")
    == ["more than one column has the heading rh"]
}

const in_fractions = "no rh is above 1: it must be in percent, so write 50 and not 0.5"
const near_one = [0.0, 0.5, 1.0, 1.000001, 100.0]

test "one reading above 1 is enough, wherever it is, and nothing is converted" {
  (first, middle, last) = (each(near_one), each(near_one), each(near_one))
  file = "hours,rh\n0,{first}\n24,{middle}\n48,{last}\n"
  if max(max(first, middle), last) > 1.0 {
    expect parse(file).points == curve_of([(0.0, first), (24.0, middle), (48.0, last)]).points
  } else {
    expect refusal(parse, file) == [in_fractions]
  }
}

test "a record's other faults are reported in place of its fractions" {
  (rest, reason) = each(
    ("", "there must be at least two rows of numbers"),
    ("1,101", "row 3: rh must be a number from 0 to 100"),
    ("0,0.6", "rows 2 and 3: hours must rise, but goes from 0 to 0"),
    ("1,\"0.6", "a quote isn't closed, on line 3"),
  )
  expect refusal(parse, "hours,rh\n0,0.5\n{rest}") == [reason]
}

test "another encoding can't pass for a number" {
  expect refusal(parse, concat(["hours,rh\n0,5", [u8(0xb0)], "0\n1,50\n"]))
    == ["row 2: rh must be a number from 0 to 100"]

  utf16 = "hours,rh\r\n0,50\r\n1,50\r\n".bytes.flat_map(byte => [byte, 0])
  expect refusal(parse, concat([[u8(0xff), 0xfe], utf16]))
    == ["it isn't plain text, so save it as CSV in UTF-8"]
}

test "blank rows above the headings don't hide that a file isn't plain text" {
  blank = each("\n", "\r\n", ",\n", "\" \"\n\n")
  utf16 = "{blank}hours,rh\n0,50\n1,50\n".bytes.flat_map(byte => [byte, 0])
  file = each(concat([[u8(0xff), 0xfe], utf16]), utf16, concat([blank, "PK\u{0}\"\n"]))
  expect refusal(parse, file) == ["it isn't plain text, so save it as CSV in UTF-8"]
}

test "a line break among the headings doesn't hide that a file isn't plain text" {
  expect refusal(parse, "PK\u{0},\"\n\"\n") == ["it isn't plain text, so save it as CSV in UTF-8"]
}

test "a damaged file is read or refused, without a crash" (position: u8, byte: u8) {
  var bytes = copy "hours,rh\n0,50\n\"1.5\",6e1\n".bytes
  bytes[Int(position) % bytes.size] = byte
  _ = refusal(parse, bytes)
}

test "a record's length is that of its hours as they're written" {
  (start, end, hours) = each(
    ("100", "148", 48.0),
    ("0.7", "0.8", 0.1),
    ("0.1", "0.3", 0.2),
    ("-0.1", "0.2", 0.3),
    ("499000.1", "499048.35", 48.25),
    ("0", "47.333333333333336", 47.333333333333336),
    ("0", "5e-324", 5e-324),
    ("-1e308", "1e308", F64.infinity()),
  )
  expect length(parse("hours,rh\n{start},50\n{end},50")) == hours
}
