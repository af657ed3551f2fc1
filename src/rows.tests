import ./helpers { curve_of, refusal }
import ./isotherm
import ./room

test "columns are found by their headings, as a spreadsheet saves them" {
  record = room.parse("\u{feff}Note, RH ,Hours\r\n\"doors, open\", 45.5,-1\r\n\r\n,100,2.5\r\n")
  expect record.points == curve_of([(-1.0, 45.5), (2.5, 100.0)]).points
}

test "every bad cell is named, and blank rows are counted" {
  expect refusal(room.parse, "hours,rh\n0,100.1\n\nnoon,\n2,nan\n3,-1\n4,50\n") == [
    "row 2: rh must be a number from 0 to 100",
    "row 4: hours must be a number",
    "row 4: rh must be a number from 0 to 100",
    "row 5: rh must be a number from 0 to 100",
    "row 6: rh must be a number from 0 to 100",
  ]
}

test "time has to move forward" {
  expect refusal(room.parse, "hours,rh\n0,50\n0,60\n5,50\n4,50\n") == [
    "rows 2 and 3: hours must rise, but goes from 0 to 0",
    "rows 4 and 5: hours must rise, but goes from 5 to 4",
  ]
}

test "a file that isn't a record is refused" {
  expect refusal(room.parse, each("", "0,50\n1,50\n", "hours;rh\n0;50\n"))
    == ["the first row must have the headings hours and rh"]
  expect refusal(room.parse, each("hours,rh\n", "hours,rh\n0,50\n"))
    == ["there must be at least two rows of numbers"]
  expect refusal(room.parse, each("hours,rh\n0,50\n1,50,5\n", "hours,rh\n0,50\n1\n"))
    == ["a row has a different number of cells than the header, on line 3"]
  expect refusal(room.parse, "hours,rh,RH\n0,50,60\n1,50,60\n")
    == ["more than one column has the heading rh"]
}

test "a damaged file is read or refused, without a crash" (position: u8, byte: u8) {
  var bytes = copy "hours,rh\n0,50\n\"1.5\",6e1\n".bytes
  bytes[Int(position) % bytes.size] = byte
  _ = refusal(room.parse, bytes)
}

test "another encoding can't pass for a number" {
  expect refusal(room.parse, concat(["hours,rh\n0,5", [u8(0xb0)], "0\n1,50\n"]))
    == ["row 2: rh must be a number from 0 to 100"]

  utf16 = "hours,rh\r\n0,50\r\n1,50\r\n".bytes.flat_map(byte => [byte, 0])
  expect refusal(room.parse, concat([[u8(0xff), 0xfe], utf16]))
    == ["it isn't plain text, so save it as CSV in UTF-8"]
}

test "blank rows above the headings don't hide that a file isn't plain text" {
  blank = each("\n", "\r\n", ",\n", "\" \"\n\n")
  utf16 = "{blank}hours,rh\n0,50\n1,50\n".bytes.flat_map(byte => [byte, 0])
  file = each(concat([[u8(0xff), 0xfe], utf16]), utf16, concat([blank, "PK\u{0}\"\n"]))
  expect refusal(room.parse, file) == ["it isn't plain text, so save it as CSV in UTF-8"]
}

test "a line break among the headings doesn't hide that a file isn't plain text" {
  expect refusal(room.parse, "PK\u{0},\"\n\"\n")
    == ["it isn't plain text, so save it as CSV in UTF-8"]
}

test "a spreadsheet's blank rows are skipped, wherever they are" {
  file = each(
    "hours,rh\r\n0,50\r\n24,60\r\n,\r\n,\r\n",
    ",,\nhours,rh,note\n0,50,\n \t\n\"\",\" \",,,\n24,60,doors open\n",
    "\u{feff}\"\"\nhours,rh\n0,50\n24,60\n , ",
  )
  expect room.parse(file).points == curve_of([(0.0, 50.0), (24.0, 60.0)]).points
}

test "blank rows are neither headings nor readings" {
  expect refusal(room.parse, ",\n \n") == ["the first row must have the headings hours and rh"]
  expect refusal(room.parse, "hours,rh\n0,50\n,\n")
    == ["there must be at least two rows of numbers"]
}

test "an hour with no humidity isn't skipped" {
  expect refusal(room.parse, "hours,rh\n0,50\n,\n24,\n48,60\n")
    == ["row 4: rh must be a number from 0 to 100"]
}

test "a row with anything written in it isn't skipped, even in an ignored column" {
  note = each("battery flat", `","`, `""""`, "\u{c}", "\u{a0}", "\u{0}")
  expect refusal(room.parse, "hours,rh,note\n0,50,\n,,\n,,{note}\n48,60,\n")
    == ["row 4: hours must be a number", "row 4: rh must be a number from 0 to 100"]
  expect refusal(room.parse, "hours,rh\n0,50\n,,\n,,{note}\n48,60\n")
    == ["a row has a different number of cells than the header, on line 4"]
}

type Space = space | tab

data BlankCell { spaces: List<Space>, is_quoted: Bool }

// With no cells, it's an empty line.
data BlankRow { position: u8, cells: List<BlankCell>, has_cr: Bool }

fn BlankRow.line(self) -> Text {
  cells = @cells.map(cell => {
    quote = if cell.is_quoted { "\"" } else { "" }
    quote + cell.spaces.map(kind => if kind is :tab { "\t" } else { " " }).join("") + quote
  })

  cells.join(",") + if @has_cr { "\r\n" } else { "\n" }
}

// Each is read both as a room and as an isotherm. Between them, they have every kind of fault.
const samples = [
  "hours,rh,water,note\n0,20,0.1,\n1,50,0.2,a\n2,80,0.3,",
  "hours,rh,water,note\n0,,0.1,\n,,,battery flat\nnoon,80,26.5,",
  "hours,rh,water\n1,50,0.1\n0,20,0.2\n0,20,0.3",
  "hours,rh,water\n0,20,0.3\n1,50,0.2\n2,80,0.1",
  "hours,rh,water\n0,20,0.1\n1,50",
  "hours,rh,water\n0,20,0.1\n1,5\"0,0.2",
  "hours,rh,water,note\n0,20,0.1,\n1,50,0.2,\"a\rb\"",
  "hours,rh,water\n0,20,0.1",
  "hours,rh,water,rh\n0,20,0.1,20",
  "hours,rh,water,\u{0}\n0,20,0.1,\n1,50,0.2,",
  "a title\nhours,rh,water\n0,20,0.1\n1,50,0.2",
  "",
]

// Returns the points or the reasons for a refusal, first as a room and then as an isotherm.
fn outcomes(file: Str) -> List<Text> {
  (["{room.parse(file).points}"] catch e { e.reasons })
    + (["{isotherm.parse(file).curve.points}"] catch e { e.reasons })
}

fn renumbered(message: Str, numbers: [Int]) -> Text {
  words = message.replace(":", " :").split(' ').map(word => "{word}")
  var changed = copy words
  for i in 1..words.size {
    if words[i - 1] is "row" | "rows" | "and" | "line" and words[i].to_int() is some(number) {
      changed[i] = "{numbers[number - 1]}"
    }
  }

  changed.join(" ").replace(" :", ":")
}

test "blank rows change nothing but the numbers in messages" (blanks: List<BlankRow>) {
  for sample in samples {
    lines = sample.lines()
    var padded = List<Text>(), numbers = List<Int>()
    for at in 0..=lines.size {
      for blank in blanks {
        if Int(blank.position) % (lines.size + 1) == at { padded.push(blank.line()) }
      }

      if lines.get(at) is some(line) {
        padded.push("{line}\n")
        numbers.push(padded.size)
      }
    }

    expect outcomes(padded.join("")) == outcomes(sample).map(text => renumbered(text, numbers))
  }
}

// What someone might type in a column of notes.
table Note     | cell: Str        | is_whole: Bool {
  empty        | ""               | true
  plain        | "doors open"     | true
  quoted       | `"east, 3"" up"` | true
  quoted_ditto | `""""`           | true
  ditto        | `"`              | false
  opening      | `"doors`         | false
  closing      | `open"`          | false
}

// Every combination is tried. The first note is on the line of headings.
test "each written line of an accepted file is one row" {
  notes = [each(Note.all), each(Note.all), each(Note.all), each(Note.all)]
  (notes_come_first, line_end) = (each(true, false), each("\n", "\r\n"))
  var file = ""
  for at, cells in ["hours,rh", "2,20", "3,30", "4,40"] {
    note = notes[at].cell
    file.add(if notes_come_first { "{note},{cells}" } else { "{cells},{note}" })
    file.add(line_end)
  }

  rows = read(file, :hours, :rh) catch _ {
    expect not notes.all(note => note.is_whole)
    return
  }

  expect rows.map(row => (row.number, row.point.x, row.point.y))
    == [(2, 2.0, 20.0), (3, 3.0, 30.0), (4, 4.0, 40.0)]
}

test "only the first line break in a cell is reported, in place of any bad cells" {
  cell = "\"{each("\n", "\r", "\r\n", "1\n", "doors\n\nopen")}\""
  (file, row) = each(
    ("hours,rh,water,{cell}\n0,20,0.1,\n1,50,0.2,", 1),
    ("\n{cell}\nhours,rh,water\n0,20,0.1\n1,50,0.2", 2),
    ("hours,rh,water\n0,{cell},0.1\n1,50,0.2", 2),
    ("hours,rh,water\n0,20,0.1\n1,50,0.2\n{cell}", 4),
    ("hours,rh,water,note\n0,wet,0.1,\n1,50,0.2,{cell}\n2,101,0.3,{cell}\n3,\"", 3),
  )
  reason = "row {row}: {line_break_fault}"
  expect outcomes(file) == [reason, reason]
}
