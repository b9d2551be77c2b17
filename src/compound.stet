// Notices an abbreviation that may be only half of a compound, such as the N of N/A. A slash or a
// hyphen still ends a word, since NB/SB and RTE-9 are meant to be expanded.
import unicode
import ./search { Hit, is_matched_spec }
import ./words

// Whether the character before `start` is a slash or a hyphen, and the one before that is a letter
// that's part of no hit.
spec fn has_word_before_spec(draft: [u8], hits: [Hit], start: Int) -> Bool {
  draft.get(start - 1) is some('/' | '-')
    and words.is_letter(utf8_chars(draft[..start - 1]).last())
    and not is_matched_spec(hits, start - 2)
}

// The same, going forward from `end`.
spec fn has_word_after_spec(draft: [u8], hits: [Hit], end: Int) -> Bool {
  draft.get(end) is some('/' | '-')
    and words.is_letter(utf8_chars(draft[end + 1..]).first())
    and not is_matched_spec(hits, end + 1)
}

pub spec fn is_in_a_compound_spec(draft: [u8], hits: [Hit], hit: Hit) -> Bool {
  has_word_before_spec(draft, hits, hit.start) or has_word_after_spec(draft, hits, hit.end)
}

// Whether the hit has a slash or a hyphen beside it, and beyond that a letter that's part of no
// hit.
pub fn is_in_a_compound(draft: Str, hits: [Hit], hit: Hit) -> Bool {
  proved require search.are_in_order(draft, hits), hits.has(hit)
  claim result == is_in_a_compound_spec(draft, hits, hit)

  has_word_before(draft, hits, hit.start) or has_word_after(draft, hits, hit.end)
}

fn has_word_before(draft: Str, hits: [Hit], start: Size) -> Bool {
  proved require search.are_in_order(draft, hits), draft.is_boundary(start)
  claim result == has_word_before_spec(draft, hits, start)

  var before = draft[..start]
  if before.next_back() is not some('/' | '-') { return false }
  char = before.next_back() else return false
  proof utf8_chars_cut(draft.bytes[..start - 1], before.size)
  unicode.is_letter(char) and not search.is_matched(draft, hits, start - 2)
}

fn has_word_after(draft: Str, hits: [Hit], end: Size) -> Bool {
  proved require search.are_in_order(draft, hits), draft.is_boundary(end)
  claim result == has_word_after_spec(draft, hits, end)

  var after = draft[end..]
  if after.next_char() is not some('/' | '-') { return false }
  char = after.next_char() else return false
  unicode.is_letter(char) and not search.is_matched(draft, hits, end + 1)
}
