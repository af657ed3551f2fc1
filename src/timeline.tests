import ./helpers { curve_of }

fn csv_lines(case_rh: Curve, room_rh: Curve, every: Interval) -> List<Text> {
  var bytes = List<u8>()
  write(case_rh, room_rh, every, :csv, piece => bytes.extend(piece))
  text = bytes.utf8_lossy()
  text.lines().map(each => "{each}")
}

test "a spike between two rows shows in the second, and the last row is the end" {
  room_rh = curve_of([(10.0, 50.0), (11.0, 50.0), (11.1, 90.0), (11.2, 50.0), (20.0, 50.0)])
  case_rh = curve_of([(10.0, 50.0), (11.0, 50.0), (12.0, 53.0), (20.0, 49.0)])
  expect csv_lines(case_rh, room_rh, 4.0) == [
    "hours,case_rh,case_low,case_high,room_rh,room_low,room_high",
    "10.000,50.00,50.00,50.00,50.00,50.00,50.00",
    "14.000,52.00,50.00,53.00,50.00,50.00,90.00",
    "18.000,50.00,50.00,52.00,50.00,50.00,50.00",
    "20.000,49.00,49.00,50.00,50.00,50.00,50.00",
  ]
}

test "rounding doesn't repeat the last row" {
  level = curve_of([(0.0, 50.0), (0.9, 50.0)])
  expect csv_lines(level, level, 0.3).map(each => "{each.cut(',').0}")
    == ["hours", "0.000", "0.300", "0.600", "0.900"]
}

test "the last two rows don't have the same time" {
  level = curve_of([(0.0006, 50.0), (1.0014, 50.0)])
  expect csv_lines(level, level, 1.0).map(each => "{each.cut(',').0}")
    == ["hours", "0.001", "1.001"]
}

// The times are in ten-thousandths of an hour, so they're often close to a tie or to 0.
test "the printed times rise, and nothing is printed as minus 0" (first: i8, more: u8, gap: u8) {
  (start, end) = (F64(first) / 1e4, F64(Int(first) + 11 + Int(more)) / 1e4)
  dry = curve_of([(start, -1e-9), (end, -1e-9)])
  rows = csv_lines(dry, dry, 0.001 + F64(gap % 32) / 1e4)[1..].map(row => "{row},")
  times = rows.map(row => row.cut(',').0.to_float() else panic("it's a number"))
  expect times[0].is_near(start, 0.00051) and times[times.size - 1].is_near(end, 0.00051)
  for i in 1..times.size { expect times[i - 1] < times[i] }
  expect not rows.any(row => row.contains("-0.00,") or row.contains("-0.000,"))
}

test "the default interval suits the length of the record" {
  lengths = [1e-9, 48.0, 1008.0, 8760.0, 1e6]
  expect lengths.map(hours => default_interval(curve_of([(0.0, 50.0), (hours, 50.0)])))
    == [0.001, 1.0, 24.0, 720.0, 2e4]
}
