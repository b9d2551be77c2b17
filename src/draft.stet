// Turns what the operator typed into the single line that a crawl is.
import unicode

// Joins the lines with one space each, so that an entry is found across a line break, and so that
// a file's last line ending doesn't count against the budget.
pub fn as_one_line(typed: Str) -> Text {
  typed.lines().map(line => unicode.trim(line)).filter(line => not line.is_empty()).join(" ")
}

test "lines are joined, and the spacing inside a line is kept" {
  expect as_one_line("\u{feff} SVR \r\n\r\n  TSTM  ***  WRNG\n") == "SVR TSTM  ***  WRNG"
  expect as_one_line(each("", "\n", " \n\t")) == ""
}
