// The table of humidity over time. It's read off a finished run, so its spacing can't change the
// results. Each row has the extremes since the row before, so no spike is lost between rows.
import ./curve { Curve }

// Times are printed to a thousandth of an hour.
pub type Interval = F64 where it >= 0.001, "must be 0.001 or more"

pub type Layout = aligned | csv

const headings = ["hours", "case_rh", "case_low", "case_high", "room_rh", "room_low", "room_high"]

// Picks a round interval that keeps the table to about a screenful.
pub fn default_interval(room_rh: Curve) -> Interval {
  shortest = (room_rh.last().x - room_rh.first().x) / 50.0
  for hours in [0.001, 0.01, 0.1, 0.25, 1.0, 6.0, 24.0, 168.0, 720.0, 8760.0] {
    if hours >= shortest { return hours }
  }

  shortest
}

// The first row is at the room's first reading, and the last is at its last.
pub fn write<E>(
  case_rh: Curve,
  room_rh: Curve,
  every: Interval,
  layout: Layout,
  add: fn([u8]) fails E,
) {
  (start, end) = (room_rh.first().x, room_rh.last().x)
  add(line(headings.map(heading => "{heading}"), layout))
  add(line(cells(case_rh, room_rh, start, start), layout))

  var previous = start, count = 0
  while previous < end {
    count += 1
    due = start + F64(count) * every

    // No two rows print with the same time: one that would is merged into a later row.
    hours = if due.round_to(3) >= end.round_to(3) { end } else { due }
    if hours < end and hours.round_to(3) == previous.round_to(3) { continue }
    add(line(cells(case_rh, room_rh, previous, hours), layout))
    previous = hours
  }
}

fn cells(case_rh: Curve, room_rh: Curve, previous: F64, hours: F64) -> List<Text> {
  [format_hours(hours)]
    + humidities(case_rh, previous, hours)
    + humidities(room_rh, previous, hours)
}

fn humidities(rh: Curve, previous: F64, hours: F64) -> List<Text> {
  range = rh.range(previous, hours)
  [rh.at(hours), range.low, range.high].map(format_rh)
}

// Rounding first keeps a number that's a hair below 0 from printing as -0.00.
pub fn format_hours(hours: F64) -> Text { hours.round_to(3).to_fixed(3) }

pub fn format_rh(rh: F64) -> Text { rh.round_to(2).to_fixed(2) }

fn line(row: [Text], layout: Layout) -> Text {
  match layout {
    :aligned => row.map(cell => cell.pad_start(9)).join(" ") + "\n"
    :csv => row.join(",") + "\n"
  }
}
