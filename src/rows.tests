import ./isotherm
import ./room

type Space = space | tab

data BlankCell { spaces: List<Space>, is_quoted: Bool }

// With no cells, it's an empty line.
data BlankRow { position: u8, cells: List<BlankCell>, has_cr: Bool }

fn BlankRow.line(self) -> Text {
  cells = @cells.map(cell => {
    quote = if cell.is_quoted { "\"" } else { "" }
    quote + cell.spaces.map(kind => if kind is :tab { "\t" } else { " " }).join("") + quote
  })

  cells.join(",") + if @has_cr { "\r\n" } else { "\n" }
}

// Each is read both as a room and as an isotherm. Between them, they have every kind of fault.
const samples = [
  "hours,rh,water,note\n0,20,0.1,\n1,50,0.2,a\n2,80,0.3,",
  "hours,rh,water,note\n0,,0.1,\n,,,battery flat\nnoon,80,26.5,",
  "hours,rh,water\n1,50,0.1\n0,20,0.2\n0,20,0.3",
  "hours,rh,water\n0,20,0.3\n1,50,0.2\n2,80,0.1",
  "hours,rh,water\n0,20,0.1\n1,50",
  "hours,rh,water\n0,20,0.1\n1,5\"0,0.2",
  "hours,rh,water,note\n0,20,0.1,\n1,50,0.2,\"a\rb\"",
  "hours,rh,water\n0,20,0.1",
  "hours,rh,water,rh\n0,20,0.1,20",
  "hours,rh,water,\u{0}\n0,20,0.1,\n1,50,0.2,",
  "a title\nhours,rh,water\n0,20,0.1\n1,50,0.2",
  "",
]

// Returns the points or the reasons for a refusal, first as a room and then as an isotherm.
fn outcomes(file: Str) -> List<Text> {
  (["{room.parse(file).points}"] catch e { e.reasons })
    + (["{isotherm.parse(file).curve.points}"] catch e { e.reasons })
}

fn renumbered(message: Str, numbers: [Int]) -> Text {
  words = message.replace(":", " :").split(' ').map(word => "{word}")
  var changed = copy words
  for i in 1..words.size {
    if words[i - 1] is "row" | "rows" | "and" | "line" and words[i].to_int() is some(number) {
      changed[i] = "{numbers[number - 1]}"
    }
  }

  changed.join(" ").replace(" :", ":")
}

test "blank rows change nothing but the numbers in messages" (blanks: List<BlankRow>) {
  for sample in samples {
    lines = sample.lines()
    var padded = List<Text>(), numbers = List<Int>()
    for at in 0..=lines.size {
      for blank in blanks {
        if Int(blank.position) % (lines.size + 1) == at { padded.push(blank.line()) }
      }

      if lines.get(at) is some(line) {
        padded.push("{line}\n")
        numbers.push(padded.size)
      }
    }

    expect outcomes(padded.join("")) == outcomes(sample).map(text => renumbered(text, numbers))
  }
}

// What someone might type in a column of notes.
table Note     | cell: Str        | is_whole: Bool {
  empty        | ""               | true
  plain        | "doors open"     | true
  quoted       | `"east, 3"" up"` | true
  quoted_ditto | `""""`           | true
  ditto        | `"`              | false
  opening      | `"doors`         | false
  closing      | `open"`          | false
}

// Every combination is tried. The first note is on the line of headings.
test "each written line of an accepted file is one row" {
  notes = [each(Note.all), each(Note.all), each(Note.all), each(Note.all)]
  (notes_come_first, line_end) = (each(true, false), each("\n", "\r\n"))
  var file = ""
  for at, cells in ["hours,rh", "2,20", "3,30", "4,40"] {
    note = notes[at].cell
    file.add(if notes_come_first { "{note},{cells}" } else { "{cells},{note}" })
    file.add(line_end)
  }

  rows = read(file, :hours, :rh) catch _ {
    expect not notes.all(note => note.is_whole)
    return
  }

  expect rows.map(row => (row.number, row.point.x, row.point.y))
    == [(2, 2.0, 20.0), (3, 3.0, 30.0), (4, 4.0, 40.0)]
}

test "only the first line break in a cell is reported, in place of any bad cells" {
  cell = "\"{each("\n", "\r", "\r\n", "1\n", "doors\n\nopen")}\""
  (file, row) = each(
    ("hours,rh,water,{cell}\n0,20,0.1,\n1,50,0.2,", 1),
    ("\n{cell}\nhours,rh,water\n0,20,0.1\n1,50,0.2", 2),
    ("hours,rh,water\n0,{cell},0.1\n1,50,0.2", 2),
    ("hours,rh,water\n0,20,0.1\n1,50,0.2\n{cell}", 4),
    ("hours,rh,water,note\n0,wet,0.1,\n1,50,0.2,{cell}\n2,101,0.3,{cell}\n3,\"", 3),
  )
  reason = "row {row}: {line_break_fault}"
  expect outcomes(file) == [reason, reason]
}
