import ./helpers { curve_of, refusal }

const in_fractions = "no rh is above 1: it must be in percent, so write 50 and not 0.5"
const near_one = [0.0, 0.5, 1.0, 1.000001, 100.0]

test "one reading above 1 is enough, wherever it is, and nothing is converted" {
  (first, middle, last) = (each(near_one), each(near_one), each(near_one))
  file = "hours,rh\n0,{first}\n24,{middle}\n48,{last}\n"
  if max(max(first, middle), last) > 1.0 {
    expect parse(file).points == curve_of([(0.0, first), (24.0, middle), (48.0, last)]).points
  } else {
    expect refusal(parse, file) == [in_fractions]
  }
}

test "a record's other faults are reported in place of its fractions" {
  (rest, reason) = each(
    ("", "there must be at least two rows of numbers"),
    ("1,101", "row 3: rh must be a number from 0 to 100"),
    ("0,0.6", "rows 2 and 3: hours must rise, but goes from 0 to 0"),
    ("1,\"0.6", "a quote isn't closed, on line 3"),
  )
  expect refusal(parse, "hours,rh\n0,0.5\n{rest}") == [reason]
}

test "a record's length is that of its hours as they're written" {
  (start, end, hours) = each(
    ("100", "148", 48.0),
    ("0.7", "0.8", 0.1),
    ("0.1", "0.3", 0.2),
    ("-0.1", "0.2", 0.3),
    ("499000.1", "499048.35", 48.25),
    ("0", "47.333333333333336", 47.333333333333336),
    ("0", "5e-324", 5e-324),
    ("-1e308", "1e308", F64.infinity()),
  )
  expect length(parse("hours,rh\n{start},50\n{end},50")) == hours
}
