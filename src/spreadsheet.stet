// Reads edits from a CSV file, with a row for each shot.
import csv
import ./shot { Edit, Fields, Name }

const columns: List<Text> = ["shot", "status", "artist", "frames", "note"]
const separators: List<csv.Separator> = [',', ';', '\t', '|']

pub data BadSheet { line: Int, problem: Text }

// A column that's left out leaves that field alone, and an empty cell clears it.
pub fn read_edits(text: Str) -> List<Edit> {
  read_rows(text) catch csv.ParseError(error) {
    fail BadSheet { line: error.line, problem: "{error.kind.message()}" }
  }
}

fn read_rows(text: Str) -> List<Edit> {
  var reader = csv.named_reader(text, separator_of(text))
  check_header(reader.names)

  lines = text.lines()
  var edits = List<Edit>(), seen = Set<Text>()
  while next_row(edit reader, lines) {
    if reader.row.all(cell => cell.is_blank()) { continue }
    change = read_row(reader)
    if seen.has(change.name) {
      fail BadSheet { line: reader.line, problem: "{change.name} is listed twice" }
    }

    seen.add(change.name)
    edits.push(change)
  }

  edits
}

// A second header comes from another sheet, so it may not even parse as a row of this one.
fn next_row(edit reader: csv.Reader, lines: [Str]) -> Bool {
  has_row = reader.next() catch error {
    check_not_second_header(lines, error.line)
    fail error
  }

  if has_row { check_not_second_header(lines, reader.line) }
  has_row
}

fn check_not_second_header(lines: [Str], line: Int) {
  if lines.get(line - 1) is some(text) and is_second_header(text) {
    fail BadSheet { line, problem: "this is a second header. Import each sheet by itself" }
  }
}

// Reads the line as if a sheet began there, with its own separator and byte-order mark.
fn is_second_header(line: Str) -> Bool {
  // No column's name has a digit. This spares most rows a second parse.
  if not line.contains("shot") or line.bytes.any(byte => byte.is_digit()) { return false }

  var reader = csv.reader(line, separator_of(line))
  _ = reader.next() catch _ { return false }
  names = reader.row.map(cell => copy cell.trim_prefix("\u{feff}"))
  names.has("shot") and names.all(name => columns.has(name))
}

// French spreadsheets use semicolons. No column's name holds a separator, so the header settles it,
// whatever the cells hold. A header of one column leaves it to be guessed.
fn separator_of(text: Str) -> csv.Separator {
  (header, _) = text.trim_prefix("\u{feff}").trim_start().cut('\n')
  separators.first_where(separator => header.has(separator)) else csv.guess_separator(text)
}

// A misspelled column is refused, since its edits would otherwise be lost without a word.
fn check_header(names: [Text]) {
  if names.first_where(name => not columns.has(name)) is some(unknown) {
    fail BadSheet { line: 1, problem: "the column '{unknown}' isn't one of {columns.join(", ")}" }
  }

  if not names.has("shot") {
    fail BadSheet { line: 1, problem: "there's no column named shot" }
  }
}

fn read_row(reader: csv.Reader) -> Edit {
  cell = reader.get("shot") else panic("the header was checked")
  name = Name.of(copy cell.trim())
    else fail BadSheet { line: reader.line, problem: "the shot has no usable name" }

  var fields = Fields {
    status: reader.get("status"),
    artist: reader.get("artist"),
    note: reader.get("note"),
  }

  if reader.get("frames") is some(frames) {
    fields.frames = parse_frames(frames)
      else fail BadSheet { line: reader.line, problem: "frames must be a whole number, from 0 up" }
  }

  Edit { name, fields }
}

fn parse_frames(cell: Str) -> Size? {
  if cell.is_blank() { return 0 }
  Size.of(try cell.trim().to_int())
}
