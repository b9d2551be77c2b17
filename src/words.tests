import unicode
import ./properties { chars_with }

fn stands_alone(before: Str, word: Str, after: Str) -> Bool {
  text = "{before}{word}{after}"
  is_clear_before(text, before.size) and is_clear_after(text, before.size + word.size)
}

test "spaces, punctuation and the ends of the text set a word apart" {
  edge = each("", " ", "\u{a0}", ",", "-", "/", "(", "'", ".", "...", "—", "⚠", "A ", "A...A-")
  expect stands_alone(edge, "EVAC", "")
  expect stands_alone("", "EVAC", each("", " A", ".", ". A", "...A", "' A", "-A", "/A", "…A"))
}

test "all ASCII punctuation sets a word apart" {
  for mark in "!\"#$%&'()*+,-./:;<=>?@[\\]^_`\{|}~\t".chars {
    expect stands_alone("{mark}", "EVAC", "{mark}")
    expect stands_alone("GO {mark}", "EVAC", "{mark} NOW")
  }
}

test "a letter, a digit or an accent carries a word on" {
  // The last three are a nonspacing, a spacing and an enclosing mark.
  edge = each("U", "u", "9", "É", "ñ", "避", "٣", "\u{301}", "\u{93e}", "\u{20dd}")
  expect not stands_alone(edge, "EVAC", "")
  expect not stands_alone("", "EVAC", edge)
}

test "an apostrophe, a period or a soft hyphen inside a word doesn't split it" {
  mark = each("'", "’", ".", "\u{ad}")
  expect not stands_alone("COUNTY{mark}", "S", "")
  expect not stands_alone("", "EVAC", "{mark}UEE")
}

test "invisible characters neither end a word nor carry it on" {
  unseen = each("\u{ad}", "\u{ad}\u{ad}", "\u{200c}", "\u{200d}", "\u{2060}", "\u{200e}\u{feff}")
  expect not stands_alone("", "EVAC", "{unseen}UEE")
  expect not stands_alone("MED{unseen}", "EVAC", "")
  expect not stands_alone("", "CNTY", "{unseen}'{unseen}S")
  expect not stands_alone("CNTY{unseen}'{unseen}", "S", "")
  expect stands_alone("GO {unseen}", "EVAC", "{unseen} NOW")
  expect split("{unseen}EVAC{unseen}UEE{unseen} {unseen}").map(word => word.text)
    == ["EVAC{unseen}UEE"]
}

test "every character in Unicode is part of a word, or isn't, as its category says" {
  marks = "'’＇\u{55a}‘‛`´′.\u{2024}\u{fe52}\u{ff0e}".char_list()
  for code in 0..=0x10ffff {
    char = Char.of(u32(code)) else continue
    label = unicode.category(char).label
    is_unseen = (label == "Cf" or unicode.is_default_ignorable(char)) and code != 0x200b
    is_picture = code is 0x2139 | 0x20e3
    is_part = (label[0] is 'L' | 'M' or label == "Nd") and not is_unseen and not is_picture
    is_part_inside = is_part or is_unseen or marks.has(char)
    text = "{char}A{char}A{char}"
    size = char.utf8_size()

    // The code is there to say which character failed.
    expect (code, is_clear_before(text, size), is_clear_after(text, text.size - size))
      == (code, not is_part, not is_part)
    expect (code, is_clear_after(text, size + 1), is_clear_before(text, 2 * size + 1))
      == (code, not is_part_inside, not is_part_inside)
  }
}

test "every emoji sets a word apart, however it's encoded" {
  selector = each("\u{fe0f}", "\u{fe0e}", "")

  // A digit, # or * is only an emoji on a keycap.
  emojis = chars_with("Emoji").map(char => {
    if Int(char) < 128 { "{char}{selector}\u{20e3}" } else { "{char}{selector}" }
  })

  expect emojis.first_where(emoji => not stands_alone(emoji, "EVAC", "")) is none

  // A keycap's digit still carries on the word before it.
  expect emojis.first_where(emoji => stands_alone("", "EVAC", emoji) == emoji[0].is_digit()) is none
}

test "no character that a viewer can't see moves the edge of a word" {
  unseen = chars_with("Default_Ignorable_Code_Point").filter(char => char != '\u{200b}')
  expect unseen.first_where(char => not stands_alone("GO {char}", "EVAC", "{char} NOW")) is none
  expect unseen.first_where(char => stands_alone("MED{char}", "EVAC", "")) is none
  expect unseen.first_where(char => stands_alone("", "EVAC", "{char}UEE")) is none
}

test "no apostrophe or period that Unicode knows of splits a word" {
  // The classes Single_Quote and MidNumLet of UAX 29, and then what else gets typed for an
  // apostrophe.
  standard = "'.\u{2018}\u{2019}\u{2024}\u{fe52}\u{ff07}\u{ff0e}"
  for mark in "{standard}`´′‛\u{55a}".chars {
    expect split("{mark}CNTY{mark}S{mark}").map(word => word.text) == ["CNTY{mark}S"]
    expect not stands_alone("CNTY{mark}", "S", "") and not stands_alone("", "CNTY", "{mark}S")
    expect stands_alone("GO {mark}", "S", "{mark} NOW")
  }
}

test "no word starts or ends inside a character, or outside the text" {
  at = each(-1, 1, 2, 4)
  expect not is_clear_before("—", at) and not is_clear_after("—", at)
}

test "a text splits into its words" {
  expect split("'AÑO'...U.S. 9-N").map(word => "{word.start} {word.text}")
    == ["1 AÑO", "9 U.S", "14 9", "16 N"]
  expect split(each("", " ", "...")).is_empty()
}

test "each word that's split off is a whole word" (text: Text) {
  for word in split(text) {
    expect is_clear_before(text, word.start) and is_clear_after(text, word.start + word.text.size)
  }
}

// Random text seldom has an apostrophe between two letters, so this tries every short mix.
test "splitting finds the same word edges as the search does" {
  var text = ""
  for _ in 0..4 { text.add(each("A", "É", "'", " ", "\u{ad}")) }
  found = split(text)
  for (at, char) in unicode.char_indices(text) {
    if char == '\u{ad}' { continue }
    is_inside = found.any(word => word.start <= at < word.start + word.text.size)
    expect is_clear_after(text, at) == not is_inside
    expect is_clear_before(text, at + char.utf8_size()) == not is_inside
  }

  for word in found {
    expect is_clear_before(text, word.start) and is_clear_after(text, word.start + word.text.size)
  }
}
