test "commas or semicolons separate the cells" {
  text =
    each("note,shot,frames\n\"flou, net\",a,48\n", "\u{feff}note;shot;frames\r\nflou, net;a;48")
  expect read_edits(text) == [Edit { name: "a", fields: Fields { frames: 48, note: "flou, net" } }]
}

test "a note of several lines with commas doesn't hide the semicolons" {
  note = "image 12, flou\nimage 30, trop sombre\nimage 41, raccord"
  expect read_edits("shot;note\r\nSH010;\"{note}\"\r\n")
    == [Edit { name: "SH010", fields: Fields { note } }]
}

test "an empty cell clears its field, and an empty row is skipped" {
  expect read_edits("shot;status;frames\n;;\n\n a ;;\n")
    == [Edit { name: "a", fields: Fields { status: "", frames: 0 } }]
}

test "a mistake is reported with its line" {
  expect read_edits("") fails BadSheet { line: 1, problem: "there's no column named shot" }
  expect read_edits("shot,statut\n") fails BadSheet { line: 1, .. }
  expect read_edits("shot\na\nb\na\n") fails BadSheet { line: 4, problem: "a is listed twice" }
  expect read_edits("shot,note\n,x\n") fails BadSheet { line: 2, .. }
  expect read_edits("shot,note\na,x\nb,x,y\n") fails BadSheet { line: 3, .. }
  expect read_edits("shot,frames\na,{each("-1", "1.5", "99999999999999999999")}\n") fails BadSheet {
    line: 2,
    ..,
  }
}

test "no text makes it panic" (rows: Text) {
  _ = read_edits("shot,frames\n{rows}") catch BadSheet(_) { return }
}

// What people type in a cell is drawn from the pieces that mean something in a CSV file.
table Piece | typed: Str {
  word      | "été"
  comma     | ", "
  semicolon | " ; "
  tab       | "\t"
  bar       | "|"
  quote     | "\""
  new_line  | "\n"
}

type LineCount = Size where it <= 6

// A cell's lines are alike, as in a list of retakes, so they can look like rows of their own.
data Cell { line: List<Piece>, line_count: LineCount }

fn typed(cell: Cell) -> Text {
  line = cell.line.map(piece => copy piece.typed).join("")
  List.filled(cell.line_count, line).join("\n")
}

test "what a spreadsheet exports is read back, whatever its cells hold" (rows: List<(Cell, Cell)>) {
  separator: csv.Separator = each(',', ';', '\t', '|')
  var writer = csv.Writer.for_programs(separator), edits = List<Edit>()
  writer.write_row(["status", "shot", "note"])
  for number, row in rows {
    (status, name, note) = (typed(row.0), "SH{number}", typed(row.1))
    writer.write_row([status, name, note])
    edits.push(Edit { name, fields: Fields { status, note } })
  }

  start = each("", "\u{feff}", "\u{feff}\r\n")
  expect read_edits("{start}{writer.take_text()}") == edits
}

type Column = status | artist | frames | note
type Quoting = bare | quoted
type Separator = comma | semicolon | tab | bar

// A sheet as some program exports it. The column of shots comes after `before` of the others.
data Sheet {
  others: Set<Column>,
  before: u8,
  separator: Separator,
  quoting: Quoting,
  has_mark: Bool,
  has_cr: Bool,
  row_count: LineCount,
}

// Its shots' names begin with `prefix`, and its other cells are all 1.
fn exported(sheet: Sheet, prefix: Str) -> Text {
  var names = sheet.others.map(column => copy column.name)
  names.insert(sheet.before % (names.size + 1), "shot")
  rows = [names] + List.filled_by(sheet.row_count, number => {
    names.map(name => if name == "shot" { "{prefix}{number}" } else { "1" })
  })

  separator = [",", ";", "\t", "|"][Int(sheet.separator)]
  quote = if sheet.quoting is :quoted { "\"" } else { "" }
  var text = if sheet.has_mark { "\u{feff}" } else { "" }
  for row in rows {
    text.add(row.map(cell => "{quote}{cell}{quote}").join(separator))
    text.add(if sheet.has_cr { "\r\n" } else { "\n" })
  }

  text
}

test "any two sheets that are joined are refused at the second header" (
  first: Sheet,
  second: Sheet,
) {
  (top, bottom) = (exported(first, "A"), exported(second, "B"))
  expect read_edits(top).size == first.row_count and read_edits(bottom).size == second.row_count
  expect read_edits(top + bottom) fails BadSheet {
    line: first.row_count + 2,
    problem: "this is a second header. Import each sheet by itself",
  }
}

test "a row that's only partly like a header is a shot" {
  (row, name, status) = each(
    ("shot,ok", "shot", "ok"),
    ("shot,", "shot", ""),
    ("note,status", "note", "status"),
    ("Shot,status", "Shot", "status"),
    ("a,\"b\nshot,status\n\"", "a", "b\nshot,status\n"),
  )
  expect read_edits("shot,status\n{row}\n") == [Edit { name, fields: Fields { status } }]
}
