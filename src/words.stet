// Says where words begin and end. Positions are byte offsets.
import unicode

// Letters, digits and accents, in any script.
fn is_word_char(char: Char) -> Bool {
  if Int(char) < 128 { return char is 'A'..='Z' | 'a'..='z' | '0'..='9' }
  if is_emoji_part(char) { return false }
  unicode.is_letter(char)
    or unicode.is_digit(char)
    or unicode.category(char) is :nonspacing_mark | :spacing_mark | :enclosing_mark
}

// Unicode classes the information sign as a letter and the keycap as an accent, but both are shown
// as pictures.
fn is_emoji_part(char: Char) -> Bool { char is '\u{2139}' | '\u{20e3}' }

// Along with the true apostrophes, these are the quotes, accents and prime that get typed for one.
pub fn is_apostrophe(char: Char) -> Bool {
  char is '\'' | '’' | '＇' | '\u{55a}' | '‘' | '‛' | '`' | '´' | '′'
}

fn is_period(char: Char) -> Bool { char is '.' | '\u{2024}' | '\u{fe52}' | '\u{ff0e}' }

// These are part of a word only between two word characters, as in COUNTY'S and U.S. Otherwise an
// entry for S would be found in both.
pub fn is_apostrophe_or_period(char: Char) -> Bool { is_apostrophe(char) or is_period(char) }

// Such as the soft hyphen, the zero-width joiner and the selector after an emoji, which have no say
// in where a word ends. The zero-width space isn't one of them, since it's meant to end a word.
pub fn is_invisible(char: Char) -> Bool {
  Int(char) >= 128
    and char != '\u{200b}'
    and (unicode.category(char) is :format or unicode.is_default_ignorable(char))
}

fn from_first_visible(text: Str) -> Str {
  claim if text.is_empty() or text[0] < 128 { result == text }

  unicode.split_prefix_where(text, is_invisible).1
}

fn to_last_visible(text: Str) -> Str {
  claim if text.is_empty() or text[text.size - 1] < 128 { result == text }

  unicode.split_suffix_where(text, is_invisible).0
}

fn starts_with_word_char(text: Str) -> Bool {
  var rest = from_first_visible(text)
  rest.next_char() is some(char) and is_word_char(char)
}

fn ends_with_word_char(text: Str) -> Bool {
  var rest = to_last_visible(text)
  rest.next_back() is some(char) and is_word_char(char)
}

fn is_in_word(before: Str, char: Char, after: Str) -> Bool {
  is_word_char(char)
    or (is_apostrophe_or_period(char)
      and ends_with_word_char(before)
      and starts_with_word_char(after))
}

// Whether a whole word may start here: the character before, if any, is no part of a word.
pub fn is_clear_before(text: Str, at: Int) -> Bool {
  claim if result { text.is_boundary(at) }
  claim if result { not is_ascii_word_part(text, at - 1) }
  claim if 0 <= at <= text.size and is_ascii_separator(text, at - 1) { result }

  if not text.is_boundary(at) { return false }
  var before = to_last_visible(text[..at])
  char = before.next_back() else return true
  not is_in_word(before, char, text[at..])
}

// Whether a whole word may end here: the character after, if any, is no part of a word.
pub fn is_clear_after(text: Str, at: Int) -> Bool {
  claim if result { text.is_boundary(at) }
  claim if result { not is_ascii_word_part(text, at) }
  claim if 0 <= at <= text.size and is_ascii_separator(text, at) { result }

  if not text.is_boundary(at) { return false }
  var after = from_first_visible(text[at..])
  char = after.next_char() else return true
  not is_in_word(text[..at], char, after)
}

// In ASCII text, the claims above leave no place undecided.
pub proof fn ascii_is_settled(text: [u8], at: Int) {
  require every byte in text { byte < 128 }
  claim is_ascii_separator(text, at) == not is_ascii_word_part(text, at)
}

pub data Word { start: Size, text: Str }

// Returns the text's words, in order.
pub fn split(text: Str) -> List<Word> {
  claim every word in result {
    word.text.size > 0 and appears_at(text, word.text, word.start)
  }

  claim are_apart(result) and every word in result { text.is_boundary(word.start) }

  // No ASCII letter or digit is left out, and no word runs on over a separator.
  claim every at in 0..text.size {
    if is_ascii_word_part(text, at) { is_covered(result, at) }
  }

  claim every word in result {
    has_no_separator(text, word.start, word.start + word.text.size)
  }

  // `start..end` is the word that's being read, and is empty between words.
  var found = List<Word>(), start = 0, end = 0, next = 0, rest = text
  while rest.next_char() is some(char) {
    invariant 0 <= start <= end <= next <= text.size and rest == text.bytes[next..]
    invariant if found.last() is some(last) {
      last.start + last.text.size < if start < end { start } else { next }
    }

    invariant every done in 0..next {
      if is_ascii_word_part(text, done) { is_covered(found, done) or start <= done < end }
    }

    invariant if start < end { has_no_separator(text, start, next) }

    at = next
    next = text.size - rest.size
    if is_invisible(char) { continue }

    if is_in_word(text[..at], char, rest) {
      if start == end { start = at }
      end = next
    } else if start < end {
      found.push(Word { start, text: text[start..end] })
      start = end
    }
  }

  if start < end { found.push(Word { start, text: text[start..end] }) }
  found
}

// Each word ends before the next one starts.
pub spec fn are_apart(found: [Word]) -> Bool {
  every index in 1..found.size {
    found[index - 1].start + found[index - 1].text.size < found[index].start
  }
}

spec fn is_covered(found: [Word], at: Int) -> Bool {
  any word in found { word.start <= at < word.start + word.text.size }
}

spec fn has_no_separator(text: [u8], start: Int, end: Int) -> Bool {
  every at in start..end { not is_ascii_separator(text, at) }
}

// An ASCII letter or digit, or an apostrophe or a period between two of those.
pub spec fn is_ascii_word_part(text: [u8], at: Int) -> Bool {
  is_alphanumeric_at(text, at)
    or (text.get(at) is some('\'' | '`' | '.')
      and is_alphanumeric_at(text, at - 1)
      and is_alphanumeric_at(text, at + 1))
}

// Any other ASCII character, or a place outside the text. That leaves open only an apostrophe or a
// period whose neighbors aren't ASCII, and might both be letters.
pub spec fn is_ascii_separator(text: [u8], at: Int) -> Bool {
  is_plainly_no_letter(text, at)
    and if text.get(at) is some('\'' | '`' | '.') {
      is_plainly_no_letter(text, at - 1) or is_plainly_no_letter(text, at + 1)
    }
}

spec fn is_alphanumeric_at(text: [u8], at: Int) -> Bool {
  text.get(at) is some('A'..='Z' | 'a'..='z' | '0'..='9')
}

spec fn is_plainly_no_letter(text: [u8], at: Int) -> Bool {
  not is_alphanumeric_at(text, at) and if 0 <= at < text.size { text[at] < 128 }
}

// Whether there's a code point, and it's a letter in any script.
pub spec fn is_letter(found: Int?) -> Bool {
  found is some(code)
    and 0 <= code <= 0x10ffff
    and Char.of(u32(code)) is some(char)
    and unicode.is_letter(char)
}
