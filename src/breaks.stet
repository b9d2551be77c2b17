// Finds where a page may break. That goes by the joined draft, and not by the forms that air.
import unicode
import ./search { Hit }

// The text between one break and the next, which always stays on one page. `start` and `end` are
// byte offsets in the draft, and `first_hit` is the number of hits that come before it.
pub data Piece { start: Size, end: Size, first_hit: Size, ends_sentence: Bool }

// Cuts the draft at every break, and drops the space there.
pub fn split(draft: Str, hits: [Hit]) -> List<Piece> {
  proved require search.are_in_order(draft, hits)

  var pieces = List<Piece>(), start = 0
  for at in 0..draft.size {
    if may_break(draft, hits, at) {
      pieces.push(piece_between(draft, hits, start, at))
      start = at + 1
    }
  }

  pieces.push(piece_between(draft, hits, start, draft.size))
  pieces
}

fn may_break(draft: Str, hits: [Hit], at: Size) -> Bool {
  proved require search.are_in_order(draft, hits), at < draft.size

  draft[at] == ' ' and not search.is_matched(draft, hits, at) and not holds_a_number(draft, at)
}

// Whether the space at `at` has a digit on one side and a letter on the other, as in RTE 9.
fn holds_a_number(draft: Str, at: Size) -> Bool {
  proved require draft.get(at) is some(' ')

  var before = draft[..at], after = draft[at + 1..]
  left = before.next_back() else return false
  right = after.next_char() else return false
  (left is '0'..='9' and unicode.is_letter(right))
    or (right is '0'..='9' and unicode.is_letter(left))
}

fn piece_between(draft: Str, hits: [Hit], start: Size, end: Size) -> Piece {
  proved require search.are_in_order(draft, hits)

  ends_sentence =
    draft.get(end - 1) is some('.' | '!' | '?') and not search.is_matched(draft, hits, end - 1)
  Piece { start, end, first_hit: hits.partition_point(hit => hit.start < start), ends_sentence }
}
