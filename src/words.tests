import unicode

fn stands_alone(before: Str, word: Str, after: Str) -> Bool {
  text = "{before}{word}{after}"
  is_clear_before(text, before.size) and is_clear_after(text, before.size + word.size)
}

test "spaces, punctuation and the ends of the text set a word apart" {
  edge = each("", " ", "\u{a0}", ",", "-", "/", "(", "'", ".", "...", "—", "⚠", "A ", "A...A-")
  expect stands_alone(edge, "EVAC", "")
  expect stands_alone("", "EVAC", each("", " A", ".", ". A", "...A", "' A", "-A", "/A", "…A"))
}

test "all ASCII punctuation sets a word apart" {
  for mark in "!\"#$%&'()*+,-./:;<=>?@[\\]^_`\{|}~\t".chars {
    expect stands_alone("{mark}", "EVAC", "{mark}")
    expect stands_alone("GO {mark}", "EVAC", "{mark} NOW")
  }
}

test "a letter, a digit or an accent carries a word on" {
  // The last three are a nonspacing, a spacing and an enclosing mark.
  edge = each("U", "u", "9", "É", "ñ", "避", "٣", "\u{301}", "\u{93e}", "\u{20dd}")
  expect not stands_alone(edge, "EVAC", "")
  expect not stands_alone("", "EVAC", edge)
}

test "an apostrophe, a period or a soft hyphen inside a word doesn't split it" {
  joiner = each("'", "’", ".", "\u{ad}")
  expect not stands_alone("COUNTY{joiner}", "S", "")
  expect not stands_alone("", "EVAC", "{joiner}UEE")
}

test "every character in Unicode is part of a word, or isn't, as its category says" {
  for code in 0..=0x10ffff {
    char = Char.of(u32(code)) else continue
    label = unicode.category(char).label
    is_part = label[0] is 'L' | 'M' or label == "Nd"
    is_part_inside = is_part or char is '\'' | '’' | '.' | '\u{ad}'
    text = "{char}A{char}A{char}"
    size = char.utf8_size()

    // The code is there to say which character failed.
    expect (code, is_clear_before(text, size), is_clear_after(text, text.size - size))
      == (code, not is_part, not is_part)
    expect (code, is_clear_after(text, size + 1), is_clear_before(text, 2 * size + 1))
      == (code, not is_part_inside, not is_part_inside)
  }
}

test "no word starts or ends inside a character, or outside the text" {
  at = each(-1, 1, 2, 4)
  expect not is_clear_before("—", at) and not is_clear_after("—", at)
}

test "a text splits into its words" {
  expect split("'AÑO'...U.S. 9-N").map(word => "{word.start} {word.text}")
    == ["1 AÑO", "9 U.S", "14 9", "16 N"]
  expect split(each("", " ", "...")).is_empty()
}

test "each word that's split off is a whole word" (text: Text) {
  for word in split(text) {
    expect is_clear_before(text, word.start) and is_clear_after(text, word.start + word.text.size)
  }
}
