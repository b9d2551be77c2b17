// Notices an abbreviation that may be only half of a compound, such as the N of N/A. A slash or a
// hyphen still ends a word, since NB/SB and RTE-9 are meant to be expanded.
import unicode
import ./search { Hit, is_in_a_hit }

// Whether a slash or a hyphen joins the hit to a letter that's part of no hit.
pub spec fn touches_a_word(draft: [u8], hits: [Hit], hit: Hit) -> Bool {
  (draft.get(hit.start - 1) is some('/' | '-')
      and is_letter(utf8_chars(draft[..hit.start - 1]).last())
      and not is_in_a_hit(hits, hit.start - 2))
    or (draft.get(hit.end) is some('/' | '-')
      and is_letter(utf8_chars(draft[hit.end + 1..]).first())
      and not is_in_a_hit(hits, hit.end + 1))
}

spec fn is_letter(found: Int?) -> Bool {
  found is some(code)
    and 0 <= code <= 0x10ffff
    and Char.of(u32(code)) is some(char)
    and unicode.is_letter(char)
}
