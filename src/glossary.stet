// The desk's table of abbreviations, which is read from CSV.
import csv
import unicode
import ./draft

pub data Entry { abbreviation: Text, full: Text, short: Text }

// A row that would be unsafe to guess at. Lines count from 1.
pub type TableError =
  | bad_csv(Text)
  | missing_column(Text)
  | repeated_column(Text)
  | blank_cell(line: Int, column: Text)
  | control_character(line: Int, column: Text)
  | only_a_period(line: Int, column: Text)
  | repeated(line: Int, abbreviation: Text, first_line: Int)

pub fn TableError.message(self) -> Text {
  match self {
    :bad_csv(reason) => reason
    :missing_column(column) => "the first row has no column named {column}"
    :repeated_column(column) => "the first row has two columns named {column}"
    :blank_cell(line, column) => "line {line}: the {column} cell is blank"
    :control_character(line, column) =>
      "line {line}: the {column} cell has a line break, a tab or another control character"
    :only_a_period(line, column) => "line {line}: the {column} cell is only a period"
    :repeated(line, abbreviation, first_line) =>
      "line {line}: {abbreviation} is already on line {first_line}"
  }
}

spec fn is_good_cell(cell: [u8]) -> Bool { cell.size > 0 and draft.is_clean_line(utf8_chars(cell)) }

spec fn is_good_form(form: [u8]) -> Bool { is_good_cell(form) and form != "." }

spec fn is_spaced_like_a_draft(cell: [u8]) -> Bool {
  utf8_chars(cell) == draft.single_spaced(draft.words_of(utf8_chars(cell)))
}

// No cell is empty or has a line break or a control character, no form is only a period, no
// abbreviation has spacing that a joined draft can't have, and no two entries have the same one.
pub spec fn is_good_table(entries: [Entry]) -> Bool {
  every index, entry in entries {
    is_good_cell(entry.abbreviation)
      and is_spaced_like_a_draft(entry.abbreviation)
      and is_good_form(entry.full)
      and is_good_form(entry.short)
      and every earlier in 0..index { entries[earlier].abbreviation != entry.abbreviation }
  }
}

// Returns the table's entries in order.
pub fn parse(text: Str) -> List<Entry> {
  claim if succeeds { is_good_table(result) }

  read_entries(text) catch csv.ParseError(reason) { fail TableError.bad_csv("{reason}") }
}

// This doesn't use `csv.named_reader`, which refuses a line of spaces, and any repeated heading.
fn read_entries(text: Str) -> List<Entry> {
  var rows = csv.reader(text, ',')
  _ = rows.next()
  headings = rows.row.map(cell => without_padding(cell).lower_ascii())
  abbreviation_at = find_column(headings, "abbreviation")
  full_at = find_column(headings, "full")
  short_at = find_column(headings, "short")

  var entries = List<Entry>(), first_lines = Map<Text, Int>()
  while rows.next() {
    invariant is_good_table(entries)
    invariant every entry in entries { first_lines.has(entry.abbreviation) }

    // A spreadsheet saves an empty row as a line of commas.
    if rows.row.all(cell => draft.is_blank(cell)) { continue }

    line = rows.line
    if rows.row.size != headings.size { fail csv.ParseError { line, kind: :wrong_cell_count } }

    // The cell is checked first, since joining it would turn a tab into a space.
    typed = checked_cell(without_padding(rows.row[abbreviation_at]), line, "abbreviation")
    abbreviation = draft.join(typed)
    if first_lines.get(abbreviation) is some(first_line) {
      fail TableError.repeated(line, abbreviation, first_line)
    }

    full = checked_form(rows.row[full_at], line, "full")
    short = checked_form(rows.row[short_at], line, "short")
    first_lines[abbreviation] = line
    entries.push(Entry { abbreviation, full, short })
  }

  entries
}

fn find_column(headings: [Text], column: Str) -> Size {
  claim if succeeds { result < headings.size and headings[result] == column }

  if headings.count(heading => heading == column) > 1 { fail TableError.repeated_column(column) }
  headings.find_where(heading => heading == column) else fail TableError.missing_column(column)
}

fn checked_cell(cell: Str, line: Int, column: Str) -> Text {
  claim if succeeds {
    is_good_cell(result) and not draft.is_only_spacing(utf8_chars(result))
  }

  if draft.is_blank(cell) { fail TableError.blank_cell(line, column) }
  if cell.has_controls() or cell.char_list().any(draft.is_line_break) {
    fail TableError.control_character(line, column)
  }

  cell
}

fn checked_form(cell: Str, line: Int, column: Str) -> Text {
  claim if succeeds { is_good_form(result) }

  // A form keeps its direction marks, since they're for the viewer.
  form = checked_cell(unicode.trim(cell), line, column)

  // Before a period of the draft's own, it would air as nothing.
  if form == "." { fail TableError.only_a_period(line, column) }
  form
}

fn without_padding(cell: Str) -> Str { unicode.trim_where(cell, draft.is_padding) }
