// The desk's table of abbreviations, which is read from CSV.
import csv
import unicode
import ./draft

pub data Entry { abbreviation: Text, full: Text, short: Text }

// A row that would be unsafe to guess at. Lines count from 1.
pub type TableError =
  | bad_csv(Text)
  | missing_column(Text)
  | blank_cell(line: Int, column: Text)
  | control_character(line: Int, column: Text)
  | repeated(line: Int, abbreviation: Text, first_line: Int)

pub fn TableError.message(self) -> Text {
  match self {
    :bad_csv(reason) => reason
    :missing_column(column) => "the first row has no column named {column}"
    :blank_cell(line, column) => "line {line}: the {column} cell is blank"
    :control_character(line, column) =>
      "line {line}: the {column} cell has a line break, a tab or another control character"
    :repeated(line, abbreviation, first_line) =>
      "line {line}: {abbreviation} is already on line {first_line}"
  }
}

const columns: List<Text> = ["abbreviation", "full", "short"]

spec fn is_good_cell(cell: [u8]) -> Bool { cell.size > 0 and draft.is_one_line(utf8_chars(cell)) }

// No cell is empty or has a line break, and no two entries have the same abbreviation.
pub spec fn is_good_table(entries: [Entry]) -> Bool {
  every index, entry in entries {
    is_good_cell(entry.abbreviation)
      and is_good_cell(entry.full)
      and is_good_cell(entry.short)
      and every earlier in 0..index { entries[earlier].abbreviation != entry.abbreviation }
  }
}

// Returns the table's entries in order.
pub fn parse(text: Str) -> List<Entry> {
  claim if succeeds { is_good_table(result) }

  read_entries(text) catch csv.ParseError(reason) { fail TableError.bad_csv("{reason}") }
}

fn read_entries(text: Str) -> List<Entry> {
  var rows = csv.named_reader(text, ',')
  rows.rename_columns(name => name.trim().lower_ascii())
  for column in columns {
    if not rows.names.has(column) { fail TableError.missing_column(column) }
  }

  var entries = List<Entry>(), first_lines = Map<Text, Int>()
  while rows.next() {
    invariant is_good_table(entries)
    invariant every entry in entries { first_lines.has(entry.abbreviation) }

    // A spreadsheet saves an empty row as a line of commas.
    if rows.row.all(cell => is_blank(cell)) { continue }

    abbreviation = read_cell(rows, "abbreviation")
    if first_lines.get(abbreviation) is some(first_line) {
      fail TableError.repeated(rows.line, abbreviation, first_line)
    }

    first_lines[abbreviation] = rows.line
    entries.push(Entry {
      abbreviation,
      full: read_cell(rows, "full"),
      short: read_cell(rows, "short"),
    })
  }

  entries
}

fn read_cell(rows: csv.Reader, column: Str) -> Text {
  claim if succeeds { is_good_cell(result) }

  typed = rows.get(column) else panic("every row has each of the header's columns")

  // A form keeps its direction marks, since they're for the viewer.
  cell = if column == "abbreviation" {
    unicode.trim_where(typed, is_padding)
  } else {
    unicode.trim(typed)
  }

  if is_blank(cell) { fail TableError.blank_cell(rows.line, column) }
  if cell.has_controls() or cell.char_list().any(draft.is_line_break) {
    fail TableError.control_character(rows.line, column)
  }

  cell
}

// Pasted text often brings a format character with it, such as a byte order mark.
fn is_padding(char: Char) -> Bool { char.is_space() or unicode.category(char) is :format }

fn is_blank(cell: Str) -> Bool {
  cell.chars.all(char => is_padding(char) or unicode.is_default_ignorable(char))
}
