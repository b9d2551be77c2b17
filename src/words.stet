// Says where words begin and end. Positions are byte offsets.
import unicode

// Letters, digits and accents, in any script.
fn is_word_char(char: Char) -> Bool {
  if Int(char) < 128 { return char is 'A'..='Z' | 'a'..='z' | '0'..='9' }
  unicode.is_letter(char)
    or unicode.is_digit(char)
    or unicode.category(char) is :nonspacing_mark | :spacing_mark | :enclosing_mark
}

// These are part of a word only between two word characters, as in COUNTY'S and U.S. Otherwise an
// entry for S would be found in both. The last one is the soft hyphen, which can't be seen.
fn is_joiner(char: Char) -> Bool { char is '\'' | '’' | '.' | '\u{ad}' }

fn starts_with_word_char(text: Str) -> Bool {
  var rest = text
  rest.next_char() is some(char) and is_word_char(char)
}

fn ends_with_word_char(text: Str) -> Bool {
  var rest = text
  rest.next_back() is some(char) and is_word_char(char)
}

fn is_in_word(before: Str, char: Char, after: Str) -> Bool {
  is_word_char(char)
    or (is_joiner(char) and ends_with_word_char(before) and starts_with_word_char(after))
}

// Whether a whole word may start here: the character before, if any, is no part of a word.
pub fn is_clear_before(text: Str, at: Int) -> Bool {
  claim if result { text.is_boundary(at) }
  claim if result and at > 0 { not is_ascii_alphanumeric(text[at - 1]) }
  claim if at == 0 or (0 < at <= text.size and text[at - 1] == ' ') { result }

  if not text.is_boundary(at) { return false }
  var before = text[..at]
  char = before.next_back() else return true
  not is_in_word(before, char, text[at..])
}

// Whether a whole word may end here: the character after, if any, is no part of a word.
pub fn is_clear_after(text: Str, at: Int) -> Bool {
  claim if result { text.is_boundary(at) }
  claim if result and at < text.size { not is_ascii_alphanumeric(text[at]) }
  claim if at == text.size or (0 <= at < text.size and text[at] == ' ') { result }

  if not text.is_boundary(at) { return false }
  var after = text[at..]
  char = after.next_char() else return true
  not is_in_word(text[..at], char, after)
}

pub data Word { start: Size, text: Str }

// Returns the text's words, in order.
pub fn split(text: Str) -> List<Word> {
  var found = List<Word>(), start = 0
  for (at, char) in unicode.char_indices(text) {
    next = at + char.utf8_size()
    if is_in_word(text[..at], char, text[next..]) { continue }
    if start < at { found.push(Word { start, text: text[start..at] }) }
    start = next
  }

  if start < text.size { found.push(Word { start, text: text[start..] }) }
  found
}

pub spec fn is_ascii_alphanumeric(byte: u8) -> Bool { byte is 'A'..='Z' | 'a'..='z' | '0'..='9' }
