// Reads two columns of numbers from a CSV file, and keeps each row's number for messages.
import csv
import ./curve { Curve, Point }

// `number` is what a spreadsheet shows beside the row, so blank rows count.
pub data Row { number: Int, point: Point }

// Why a file can't be used, as one message for each fault.
pub data Refusal { reasons: List<Text> }

// A file can't say what its unit is, so the limit is what tells a percentage apart.
const expected_water = "a number from 0 to 2, in grams per gram of dry gel, not percent"

pub table Column | low: F64        | high: F64       | expected: Str {
  hours          | F64.min_value() | F64.max_value() | "a number"
  rh             | 0.0             | 100.0           | "a number from 0 to 100"
  water          | 0.0             | 2.0             | expected_water
}

const line_break_fault =
  "a cell runs over more than one line, so remove its line break or any ditto marks"

// Columns are found by their headings, and any others are ignored. Numbers and our headings are
// ASCII, so the encoding of the rest doesn't matter.
pub fn read(file: [u8], x: Column, y: Column) -> List<Row> {
  claim if succeeds {
    every row in result {
      x.low <= row.point.x <= x.high and y.low <= row.point.y <= y.high
    }
  }

  read_csv(file, x, y) catch csv.ParseError(e) { fail Refusal { reasons: ["{e}"] } }
}

fn read_csv(file: [u8], x: Column, y: Column) -> List<Row> {
  // No line of an accepted file is hidden inside a cell, in any row or column.
  claim if succeeds {
    every csv.Reader.next(reached) returned is_row {
      if is_row { is_one_line(reached.row) }
    }
  }

  text = file.utf8_lossy()
  var reader = csv.reader(text, ',')
  headings = read_headings(edit reader, file)
  (some(x_at), some(y_at)) = (find_column(headings, x), find_column(headings, y))
    else fail Refusal { reasons: ["the first row must have the headings {x.name} and {y.name}"] }

  var rows = List<Row>(), reasons = List<Text>()
  while next_written_row(edit reader) {
    check_one_line(reader)

    // A decimal comma, for one, would put a row's numbers under the wrong headings.
    if reader.row.size != headings.size {
      fail csv.ParseError { line: reader.line, kind: :wrong_cell_count }
    }

    x_value = read_cell(reader, x_at, x, edit reasons)
    y_value = read_cell(reader, y_at, y, edit reasons)
    if x_value is some(across) and y_value is some(up) {
      rows.push(Row { number: reader.row_number, point: Point { x: across, y: up } })
    }
  }

  if not reasons.is_empty() { fail Refusal { reasons } }
  rows
}

// Returns the first written row in lower case, or no headings if every row is blank.
fn read_headings(edit reader: csv.Reader, file: [u8]) -> List<Text> {
  has_headings = next_written_row(edit reader) catch invalid_csv {
    // A workbook is seldom valid CSV, but a complaint about its quotes would be puzzling.
    check_plain_text(file, reader.line)
    fail invalid_csv
  }

  if not has_headings { return [] }
  check_plain_text(file, reader.line)
  check_one_line(reader)
  reader.row.map(name => name.trim().lower_ascii())
}

// Refuses a workbook or UTF-16, which shows as a zero byte on the line where the headings start.
fn check_plain_text(file: [u8], heading_line: Int) {
  line = file.split('\n').get(heading_line - 1) else panic("a row starts on a line of its file")

  // If UTF-16 starts with an empty line, its byte-order mark (ff fe) is all that comes before the
  // line feed. The mark then passes for the headings, and the first zero is on the next line.
  is_mark_alone = file.starts_with([0xff, 0xfe, '\n', 0])
  if line.has(0) or is_mark_alone {
    fail Refusal { reasons: ["it isn't plain text, so save it as CSV in UTF-8"] }
  }
}

// Refuses a row with a line break in a cell. CSV allows that, but two ditto marks would then make
// one cell of the lines between them.
fn check_one_line(reader: csv.Reader) {
  claim succeeds == is_one_line(reader.row)

  if reader.row.any(cell => cell.bytes.any(byte => byte is '\n' | '\r')) {
    fail Refusal { reasons: ["row {reader.row_number}: {line_break_fault}"] }
  }
}

// Returns false if only blank rows are left.
fn next_written_row(edit reader: csv.Reader) -> Bool {
  // It never stops on a blank row, and never goes past one that has anything written in it.
  claim if succeeds and result { has_writing(reader.row) }
  claim if succeeds {
    every csv.Reader.next(reached) returned is_row {
      if is_row and has_writing(reached.row) { result and identical(reader, reached) }
    }
  }

  while reader.next() {
    if not reader.row.all(cell => cell.bytes.all(byte => byte is ' ' | '\t')) { return true }
  }

  false
}

spec fn has_writing(row: [Text]) -> Bool {
  any cell in row {
    any byte in cell.bytes { byte != ' ' and byte != '\t' }
  }
}

spec fn is_one_line(row: [Text]) -> Bool {
  every cell in row {
    every byte in cell.bytes { byte != '\n' and byte != '\r' }
  }
}

fn find_column(headings: [Text], column: Column) -> Int? {
  if headings.count(heading => heading == column.name) > 1 {
    fail Refusal { reasons: ["more than one column has the heading {column.name}"] }
  }

  headings.find_where(heading => heading == column.name)
}

fn read_cell(reader: csv.Reader, at: Int, column: Column, edit reasons: List<Text>) -> F64? {
  cell = reader.row[at]
  if cell.trim().to_float() is some(value) and column.low <= value <= column.high { return value }
  reasons.push("row {reader.row_number}: {column.name} must be {column.expected}")
  none
}

// Joins the rows up. There must be two or more, and their x column must rise.
pub fn to_curve(rows: [Row], x: Column) -> Curve {
  claim succeeds
    == (rows.size >= 2 and every i in 1..rows.size { rows[i - 1].point.x < rows[i].point.x })
  claim if succeeds {
    result.points.size == rows.size
      and every i in 0..rows.size { identical(result.points[i], rows[i].point) }
  }

  if rows.size < 2 {
    fail Refusal { reasons: ["there must be at least two rows of numbers"] }
  }

  var reasons = List<Text>()
  for i in 1..rows.size {
    (before, after) = (rows[i - 1], rows[i])
    if not before.point.x < after.point.x {
      reasons.push(
        "rows {before.number} and {after.number}: {x.name} must rise, "
          + "but goes from {before.point.x} to {after.point.x}"
      )
    }
  }

  if not reasons.is_empty() { fail Refusal { reasons } }

  var curve = Curve(rows[0].point)
  for row in rows[1..] { curve.push(row.point) }
  curve
}
