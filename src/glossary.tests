import csv
import ./properties { chars_with }

const header = "abbreviation,full,short\n"

fn refusal(text: Str) -> Text {
  _ = parse(text) catch problem { return problem.message() }
  "accepted"
}

test "each row is an entry" {
  expect parse(header).is_empty()
  expect parse("{header}RTE,ROUTE,RT\nDC,\"WASHINGTON, DC\",DC") == [
    Entry { abbreviation: "RTE", full: "ROUTE", short: "RT" },
    Entry { abbreviation: "DC", full: "WASHINGTON, DC", short: "DC" },
  ]
}

test "a table may come from a spreadsheet" {
  saved = "\u{feff}Short,Notes, Abbreviation ,FULL\r\n,,,\r\n\r\nRT ,,\u{a0}RTE, ROUTE\r\n"
  expect parse(saved) == [Entry { abbreviation: "RTE", full: "ROUTE", short: "RT" }]
}

test "a line of spaces is an empty row" { expect parse("{header}RTE,ROUTE,RT\n \n").size == 1 }

test "other columns are ignored even if they share a name" {
  expect parse("abbreviation,note,full,note,short\nRTE,,ROUTE,,RT").size == 1
}

// The ways that a table's layout may differ from one desk to the next.
table OtherColumn | heading: Str {
  unnamed         | ""
  note            | "note"
  shouted_note    | "NOTE"
  full_name       | "full name"
}

table Padding | text: Str {
  nothing     | ""
  space       | " "
  no_break    | "\u{a0}"
}

table EmptyRow | line: Str {
  nothing      | ""
  spaces       | " \t"
  comma        | ","
  many_commas  | ", ,,,,,,,,"
}

table Cell | text: Str {
  word     | "ROUTE"
  comma    | "WASHINGTON, DC"
  quote    | "6\" OF SNOW"
  accented | "CAÑÓN"
}

test "a table's entries are read as they were written, in any layout" (
  rows: List<(Cell, Cell, EmptyRow?)>,
  others: List<OtherColumn>,
  rotation: u8,
  padding: Padding,
  line_ending: csv.LineEnding,
) {
  entries = List.filled_by(rows.size, index => {
    Entry { abbreviation: "A{index}", full: rows[index].0.text, short: rows[index].1.text }
  })

  var cells: List<List<Text>> = [["Abbreviation", "FULL", "short"]]
  for other in others { cells[0].push(other.heading) }
  for entry in entries {
    cells.push([entry.abbreviation, entry.full, entry.short] + others.map(other => copy "X"))
  }

  var text = "", writer = csv.Writer.for_programs(',', line_ending)
  for index, row in cells {
    cut = Int(rotation) % row.size
    writer.write_row((row[cut..] + row[..cut]).map(cell => "{padding.text}{cell}{padding.text}"))
    text.add(writer.take_text())
    if index > 0 and rows[index - 1].2 is some(empty) { text.add("{empty.line}\n") }
  }

  expect parse(text) == entries
}

test "a table that has one of its three columns twice is refused" {
  column = each("abbreviation", "full", "short")
  expect refusal("abbreviation,full,short, {column.upper_ascii()}\n")
    == "the first row has two columns named {column}"
}

test "a row with a cell too many or too few is refused" {
  row = each("DC,WASHINGTON, DC,DC,", "DC,WASHINGTON,DC", "DC")
  expect refusal("abbreviation,full,short,note\n{row}")
    == "a row has a different number of cells than the header, on line 2"
}

test "a short form may be longer than its full form" {
  expect parse("{header}HR,HOUR,60 MIN").size == 1
}

test "a table without the three columns is refused" {
  expect refusal("") == "the first row has no column named abbreviation"
  expect refusal("RTE,ROUTE,RT\n") == "the first row has no column named abbreviation"
  expect refusal("abbreviation,full\n") == "the first row has no column named short"
}

test "a bad row is refused, with its line" {
  expect refusal("{header} ,ROUTE,RT") == "line 2: the abbreviation cell is blank"
  expect refusal("{header}RTE,,RT") == "line 2: the full cell is blank"
  expect refusal("{header}\nRTE,ROUTE,") == "line 3: the short cell is blank"
  expect refusal("{header}RTE,\"ROU\nTE\",RT")
    == "line 2: the full cell has a line break, a tab or another control character"
  expect refusal("{header}ST,STREET,ST\nRD,ROAD,RD\nST ,SAINT,ST")
    == "line 4: ST is already on line 2"
  expect parse("{header}DC,WASHINGTON, DC,DC") fails :bad_csv(_)
  expect parse("{header}RTE,\"ROUTE,RT") fails :bad_csv(_)
}

test "a form that's only a period is refused, however it's padded" {
  for char in chars_with("White_Space") {
    period = "\"{char}.{char}\""
    expect parse("{header}*,{period},{period}") fails :only_a_period(2, "full")
    expect parse("{header}*,DOT,{period}") fails :only_a_period(2, "short")
  }
}

test "an abbreviation may be only a period, and a form may be anything more or other" {
  form = each("..", ". .", ".5", "!", "…", "\u{2024}", "\u{ff0e}", ".\u{200e}", "\u{200e}.")
  expect parse("{header}.,{form},{form}") == [Entry { abbreviation: ".", full: form, short: form }]
}

test "a cell that only looks blank is refused too" {
  expect refusal("{header}NT,\u{200b},NOT") == "line 2: the full cell is blank"
}

test "an abbreviation that was pasted with something invisible is still the same one" {
  expect parse("{header}\u{feff}EVAC\u{200e},EVACUATE,LEAVE")[0].abbreviation == "EVAC"
}

test "no form that a viewer couldn't see is accepted" {
  for char in chars_with(each("White_Space", "Default_Ignorable_Code_Point")) {
    unseen = "\"{char} {char}\""
    expect parse("{header}{unseen},ROUTE,RT") fails :blank_cell(2, "abbreviation")
    expect parse("{header}RTE,{unseen},RT") fails :blank_cell(2, "full")
    expect parse("{header}RTE,ROUTE,{unseen}") fails :blank_cell(2, "short")
    expect parse("{header}{unseen},,{unseen}").is_empty()
  }
}

test "no space or format character around an abbreviation makes it a different one" {
  for char in chars_with(each("White_Space", "Format")) {
    expect parse("{header}RTE,ROUTE,RT\n\"{char} RTE {char}\",RATE,RT") fails :repeated(3, "RTE", 2)
  }
}

test "no spacing inside an abbreviation makes it a different one, but a form keeps its own" {
  count = each(1, 3)
  for char in chars_with("Space_Separator") {
    spaced = "ST{"{char}".repeat(count)}LOUIS"
    expect parse("{header}{spaced},{spaced},{spaced}")
      == [Entry { abbreviation: "ST LOUIS", full: spaced, short: spaced }]
    expect parse("{header}ST LOUIS,A,A\n{spaced},B,B") fails :repeated(3, "ST LOUIS", 2)
  }
}

test "an emoji keeps its selector, and a form keeps its direction marks" {
  expect parse("{header}⚠\u{fe0f},WARNING\u{200e},!")
    == [Entry { abbreviation: "⚠\u{fe0f}", full: "WARNING\u{200e}", short: "!" }]
}

test "both forms keep every format character, at either end" {
  for char in chars_with("Format") {
    (full, short) = ("{char}ROUTE{char}", "{char}RT{char}")
    expect parse("{header}RTE, {full} , {short} ") == [Entry { abbreviation: "RTE", full, short }]
  }
}

test "no kind of line break or control character gets into a cell" {
  char = each("\r", "\t", "\u{b}", "\u{1b}", "\u{85}", "\u{2028}", "\u{2029}")
  expect parse("{header}\"R{char}TE\",ROUTE,RT") fails :control_character(2, "abbreviation")
  expect parse("{header}RTE,\"RO{char}UTE\",RT") fails :control_character(2, "full")
  expect parse("{header}RTE,ROUTE,\"R{char}T\"") fails :control_character(2, "short")
}

test "a damaged table is read or refused, and never gives a blank cell" (at: u8, byte: Ascii?) {
  var bytes = copy "{header}RTE,ROUTE,RT\nN,\"N, S\",N\n".bytes
  index = Int(at) % bytes.size
  if byte is some(damage) { bytes[index] = damage } else { bytes.truncate(index) }

  entries = parse(bytes.utf8_lossy()) catch _ { return }
  expect entries.all(entry => entry.abbreviation != "" and entry.full != "" and entry.short != "")
}
