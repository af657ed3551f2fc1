// The gel's isotherm: grams of water that a gram of dry gel holds, against % RH.
import ./curve { Curve, Range }
import ./rows { Refusal, Row }

pub type Isotherm {
  pub readonly curve: Curve,
  pub readonly least_slope: F64,  // g/g for each % RH, where the table is flattest
}
  // Damper air never leaves the gel drier. That gives each implicit step exactly one solution.
  claim every i in 1..@curve.points.size { not @curve.points[i].y < @curve.points[i - 1].y }

  // No silica gel holds more than twice its weight. One that did would make any case look safe.
  claim every point in @curve.points { 0.0 <= point.y <= 2.0 }

pub fn parse(file: [u8]) -> Isotherm { Isotherm.from_rows(rows.read(file, :rh, :water)) }

pub fn Isotherm.from_rows(table: [Row]) -> Isotherm {
  proved require every row in table { 0.0 <= row.point.y <= 2.0 }
  claim succeeds
    == (table.size >= 2 and every i in 1..table.size {
      table[i - 1].point.x < table[i].point.x and not table[i].point.y < table[i - 1].point.y
    })

  claim if succeeds {
    result.curve.points.size == table.size
      and every i in 0..table.size { identical(result.curve.points[i], table[i].point) }
  }

  // If the rows are in order, the reasons for a refusal are the falls, each once and in order.
  claim if every i in 1..table.size { table[i - 1].point.x < table[i].point.x } {
    if table.size >= 2 and fails Refusal(refusal) {
      falls = range_list(1, table.size).filter(i => table[i].point.y < table[i - 1].point.y)
      refusal.reasons.size == falls.size and every at, i in falls {
        refusal.reasons[at].starts_with(
          "rows {table[i - 1].number} and {table[i].number}: the isotherm decreases"
        )
      }
    }
  }

  curve = rows.to_curve(table, :rh)
  falls = find_falls(table)
  if not falls.is_empty() {
    fail Refusal { reasons: falls.map(i => describe_fall(table[i - 1], table[i])) }
  }

  Isotherm { curve, least_slope: least_slope(curve) }
}

fn least_slope(curve: Curve) -> F64 {
  var least = F64.infinity()
  for i in 1..curve.points.size {
    (left, right) = (curve.points[i - 1], curve.points[i])
    least = min(least, (right.y - left.y) / (right.x - left.x))
  }

  least
}

// Returns the position of each row that holds less water than the one before it.
fn find_falls(table: [Row]) -> List<Int> {
  claim result == range_list(1, table.size).filter(i => table[i].point.y < table[i - 1].point.y)

  // This follows from the claim above. But without it, proving that `from_rows` refuses every fall
  // takes a long search.
  claim every i in 1..table.size {
    if table[i].point.y < table[i - 1].point.y { result.has(i) }
  }

  var falls = List<Int>()
  for i in 1..table.size {
    if table[i].point.y < table[i - 1].point.y { falls.push(i) }
  }

  falls
}

fn describe_fall(before: Row, after: Row) -> Text {
  claim result.starts_with("rows {before.number} and {after.number}: the isotherm decreases")

  "rows {before.number} and {after.number}: the isotherm decreases, from {before.point.y} g/g at "
    + "{before.point.x} % RH to {after.point.y} g/g at {after.point.x} % RH"
}

pub fn Isotherm.water_at(self, rh: F64) -> F64 { @curve.at(rh) }

// How far a load is above the table's last row or below its first, and otherwise 0.
pub fn Isotherm.water_beyond(self, load: F64) -> F64 {
  max(max(load - @curve.last().y, @curve.first().y - load), 0.0)
}

// The humidities that the table covers.
pub fn Isotherm.coverage(self) -> Range {
  claim identical(result.low, @curve.points[0].x)
  claim identical(result.high, @curve.points[@curve.points.size - 1].x)

  Range { low: @curve.first().x, high: @curve.last().x }
}
