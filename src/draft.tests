import unicode

test "each run of white space becomes one space, with none at either end" {
  expect join("\u{feff} SVR \r\n\r\n  TSTM  ***  WRNG\n") == "SVR TSTM *** WRNG"
  expect join(each("", "\n", " \n\t")) == ""
}

test "every kind of line break becomes one space" {
  line_break = each("\n", "\r\n", "\r", "\u{b}", "\u{c}", "\u{85}", "\u{2028}", "\u{2029}")
  expect join("SVR{line_break}TSTM {line_break} WRNG{line_break}") == "SVR TSTM WRNG"
}

test "each short draft comes out as its words, with one space between them" {
  var typed = ""
  for _ in 0..5 { typed.add(each("É", " ", "\t", "\u{a0}", "\n")) }
  expect join(typed) == unicode.words(typed).join(" ")
}
