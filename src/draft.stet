// Joins what the operator typed into words with single spaces, and says if that can't air.
part proofs/draft

import unicode

// Every character that Unicode says must end a line. Old Mac files end theirs with a lone CR, and
// text that's pasted from a word processor may use a vertical tab or U+2028.
pub fn is_line_break(char: Char) -> Bool {
  char is '\n'..='\r' | '\u{85}' | '\u{2028}' | '\u{2029}'
}

spec fn has_no_line_breaks(codes: [Int]) -> Bool {
  every code in codes { code is not 0x0a..=0x0d | 0x85 | 0x2028 | 0x2029 }
}

spec fn is_control(code: Int) -> Bool { code is 0x00..=0x1f | 0x7f..=0x9f }

spec fn has_no_controls(codes: [Int]) -> Bool {
  every code in codes { not is_control(code) }
}

pub spec fn is_clean_line(codes: [Int]) -> Bool {
  has_no_line_breaks(codes) and has_no_controls(codes)
}

// Unicode's White_Space characters.
spec fn is_white(code: Int) -> Bool {
  code is 0x09..=0x0d | 0x20 | 0x85 | 0xa0 | 0x1680 | 0x2000..=0x200a | 0x2028 | 0x2029 | 0x202f
    | 0x205f | 0x3000
}

pub spec fn is_only_spacing(codes: [Int]) -> Bool {
  every code in codes { is_white(code) or code == 0xfeff }
}

spec fn ends_in_word(codes: [Int]) -> Bool { codes.last() is some(code) and not is_white(code) }

// The runs of characters that white space sets apart.
pub spec fn words_of(codes: [Int]) -> [[Int]] {
  code = codes.last() else return []
  before = codes[..codes.size - 1]
  found = words_of(before)
  if is_white(code) { return found }
  if ends_in_word(before) and found.last() is some(word) {
    found[..found.size - 1] + [word + [code]]
  } else {
    found + [[code]]
  }
}

// The words with one ordinary space between each and the next, and none at either end.
pub spec fn single_spaced(words: [[Int]]) -> [Int] {
  last = words.last() else return []
  if words.size == 1 { last } else { single_spaced(words[..words.size - 1]) + [0x20] + last }
}

// Turns each run of white space into one space, and leaves none at either end. So an entry is found
// however it was spaced, and a file's last line ending doesn't count against the budget.
pub fn join(typed: Str) -> Text {
  claim has_no_line_breaks(utf8_chars(result))

  // An abbreviation that was a good cell is still one when it's joined.
  claim if has_no_controls(utf8_chars(typed)) { has_no_controls(utf8_chars(result)) }
  claim if result.is_empty() { is_only_spacing(utf8_chars(typed)) }

  // No word is lost, added, changed, split or run into the next.
  claim words_of(utf8_chars(result)) == words_of(utf8_chars(typed.trim_prefix("\u{feff}")))

  // The result depends on those words alone, and not on how they were spaced.
  claim utf8_chars(result) == single_spaced(words_of(utf8_chars(result)))

  var joined = "", is_in_word = false
  text = typed.trim_prefix("\u{feff}")
  spec var done: List<Int> = []
  for char in text.chars {
    invariant done + utf8_chars(_rest) == utf8_chars(text)
    invariant has_no_line_breaks(utf8_chars(joined))
    invariant if has_no_controls(done) { has_no_controls(utf8_chars(joined)) }
    invariant words_of(utf8_chars(joined)) == words_of(done)
    invariant utf8_chars(joined) == single_spaced(words_of(done))
    invariant is_in_word == ends_in_word(done)
    invariant joined.is_empty() == words_of(done).is_empty()
    invariant if joined.is_empty() { is_only_spacing(done) }
    invariant if is_in_word { not joined.is_empty() }
    invariant joined.is_empty() or ends_in_word(utf8_chars(joined))

    proof one_more(done, Int(char))
    if not char.is_space() {
      spec before = utf8_chars(joined)
      proof one_more(before, 0x20)
      if not is_in_word and not joined.is_empty() { joined.push(' ') }
      spec spaced = utf8_chars(joined)
      prove words_of(spaced) == words_of(done) and ends_in_word(spaced) == ends_in_word(done)
      joined.push_char(char)
      prove utf8_chars(joined) == spaced + [Int(char)]
      proof one_more(spaced, Int(char))
    }

    is_in_word = not char.is_space()
    spec done = done + [Int(char)]
  }

  joined
}

// Pasted text often brings a format character with it, such as a byte order mark.
pub fn is_padding(char: Char) -> Bool { char.is_space() or unicode.category(char) is :format }

// Whether a viewer would see nothing of it. That goes for a draft and for a cell of the table.
pub fn is_blank(text: Str) -> Bool {
  claim if is_only_spacing(utf8_chars(text)) { result }

  prove text.chars.remaining() == text.char_list()
  text.chars.all(char => is_padding(char) or unicode.is_default_ignorable(char))
}

// Why a joined draft can't go to air. Positions count characters from 1.
pub type Refusal = blank | control_character(char: Char, position: Int)

pub fn Refusal.message(self) -> Text {
  match self {
    :blank => "the draft is empty"
    :control_character(char, position) =>
      "the draft has control character U+{Int(char).hex(4).upper_ascii()} at character {position}"
  }
}

// `joined` is what `join` gave, so its tabs and line breaks are spaces by now.
pub fn refusal(joined: Str) -> Refusal? {
  claim match result {
    some(:blank) => is_blank(joined)
    some(:control_character(char, position)) => utf8_chars(joined).get(position - 1) == Int(char)
      and is_control(Int(char))
      and has_no_controls(utf8_chars(joined)[..position - 1])
    none => not is_blank(joined) and has_no_controls(utf8_chars(joined))
  }

  if is_blank(joined) { return :blank }

  var position = 0
  for char in joined.chars {
    invariant utf8_chars(_rest) == utf8_chars(joined)[position..]

    position += 1
    if char is '\u{0}'..='\u{1f}' | '\u{7f}'..='\u{9f}' {
      return :control_character(char, position)
    }
  }

  none
}
