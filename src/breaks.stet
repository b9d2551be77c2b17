// Finds where a page may break. That goes by the joined draft, and not by the forms that air.
part proofs/breaks

import unicode
import ./airing
import ./search { Hit, is_matched_spec }
import ./words

// The text between one break and the next, which always stays on one page. `start` and `end` are
// byte offsets in the draft, and `first_hit` is the number of hits that come before it.
pub data Piece { start: Size, end: Size, first_hit: Size, ends_sentence: Bool }

// Whether a page may break at the byte `at`.
pub spec fn may_break_spec(draft: [u8], hits: [Hit], at: Int) -> Bool {
  draft.get(at) is some(' ')
    and not is_matched_spec(hits, at)
    and not holds_a_number_spec(draft, at)
    and not follows_a_negative_spec(draft, at)
}

spec fn holds_a_number_spec(draft: [u8], at: Int) -> Bool {
  require 0 <= at < draft.size

  left = utf8_chars(draft[..at]).last()
  right = utf8_chars(draft[at + 1..]).first()
  (left is some(0x30..=0x39) and (words.is_letter(right) or right is some(0x30..=0x39)))
    or (words.is_letter(left) and right is some(0x30..=0x39))
}

spec fn follows_a_negative_spec(draft: [u8], at: Int) -> Bool {
  require 0 <= at < draft.size

  // Every real draft is text of such a size, but a proof's needn't be.
  draft.size <= Size.max_items() and draft.utf8() is some(text) and any start in 0..at {
    is_negative(draft[start..at]) and words.is_clear_before(text, start)
  }
}

spec fn is_negative(word: [u8]) -> Bool {
  word.equals_no_case_ascii("no")
    or word.equals_no_case_ascii("not")
    or word.equals_no_case_ascii("never")
    or word.equals_no_case_ascii("cannot")
    or word.equals_no_case_ascii("don't")
    or word.equals_no_case_ascii("don’t")
}

// Where piece number `index` begins. With `pieces.size`, that's one byte beyond the draft's end.
pub spec fn piece_start(pieces: [Piece], index: Int) -> Int {
  if 0 < index <= pieces.size { pieces[index - 1].end + 1 } else { 0 }
}

// Whether the pieces follow each other from the draft's start. Each ends at the first break that it
// comes to, or at the end of the draft.
spec fn are_leading_pieces(draft: [u8], hits: [Hit], pieces: [Piece]) -> Bool {
  every index, piece in pieces {
    piece.start == piece_start(pieces, index) and is_piece(draft, hits, piece)
  }
}

spec fn is_piece(draft: [u8], hits: [Hit], piece: Piece) -> Bool {
  piece.start <= piece.end <= draft.size
    and draft.is_boundary(piece.start)
    and draft.is_boundary(piece.end)
    and airing.are_hits_before(hits, piece.first_hit, piece.start)
    and (piece.end == draft.size or may_break_spec(draft, hits, piece.end))
    and every at in piece.start..piece.end { not may_break_spec(draft, hits, at) }
}

// The same, and they reach its end.
pub spec fn are_pieces(draft: [u8], hits: [Hit], pieces: [Piece]) -> Bool {
  are_leading_pieces(draft, hits, pieces) and piece_start(pieces, pieces.size) == draft.size + 1
}

// Cuts the draft at every break, and drops the space there.
pub fn split(draft: Str, hits: [Hit]) -> List<Piece> {
  proved require search.are_in_order(draft, hits)
  claim are_pieces(draft, hits, result)

  var pieces = List<Piece>(), start = 0
  for at in 0..draft.size {
    invariant are_leading_pieces(draft, hits, pieces) and start == piece_start(pieces, pieces.size)
    invariant start <= at and draft.is_boundary(start)
    invariant every passed in start..at { not may_break_spec(draft, hits, passed) }

    if may_break(draft, hits, at) {
      pieces.push(piece_between(draft, hits, start, at))
      start = at + 1
    }
  }

  pieces.push(piece_between(draft, hits, start, draft.size))
  pieces
}

fn may_break(draft: Str, hits: [Hit], at: Size) -> Bool {
  proved require search.are_in_order(draft, hits), at < draft.size
  claim result == may_break_spec(draft, hits, at)

  draft[at] == ' '
    and not search.is_matched(draft, hits, at)
    and not holds_a_number(draft, at)
    and not follows_a_negative(draft, at)
}

// Whether the space at `at` has a digit on one side and a letter or a digit on the other, as in
// RTE 9 and 1 1/2.
fn holds_a_number(draft: Str, at: Size) -> Bool {
  proved require draft.get(at) is some(' ')
  claim result == holds_a_number_spec(draft, at)

  var before = draft[..at], after = draft[at + 1..]
  left = before.next_back() else return false
  proof utf8_chars_cut(draft.bytes[..at], before.size)
  right = after.next_char() else return false
  (left is '0'..='9' and (right is '0'..='9' or unicode.is_letter(right)))
    or (right is '0'..='9' and unicode.is_letter(left))
}

const negatives: [Str; 6] = ["NO", "NOT", "NEVER", "CANNOT", "DON'T", "DON’T"]

// Whether the space at `at` comes right after a word that reverses the next, as in NOT EVAC.
fn follows_a_negative(draft: Str, at: Size) -> Bool {
  proved require at < draft.size
  claim result == follows_a_negative_spec(draft, at)

  negatives.any(negative => {
    start = at - negative.size
    start >= 0
      and draft.bytes[start..at].equals_no_case_ascii(negative)
      and words.is_clear_before(draft, start)
  })
}

fn piece_between(draft: Str, hits: [Hit], start: Size, end: Size) -> Piece {
  proved require search.are_in_order(draft, hits)
  claim result.start == start and result.end == end
  claim airing.are_hits_before(hits, result.first_hit, start)

  ends_sentence =
    draft.get(end - 1) is some('.' | '!' | '?') and not search.is_matched(draft, hits, end - 1)
  Piece { start, end, first_hit: hits.partition_point(hit => hit.start < start), ends_sentence }
}

// Whatever the table has, a negative that's typed first, or after a space, a bracket or a quote, is
// never parted from the order that it reverses.
pub proof fn negative_keeps_its_order(draft: Str, hits: [Hit], start: Int, end: Int) {
  require 0 <= start <= end <= draft.size, is_negative(draft.bytes[start..end])
  require draft.get(start - 1) is none | some(' ' | '(' | '"')
  claim not may_break_spec(draft, hits, end)
}

// Nor is a number that's typed in groups, such as 1 1/2 or 555 1234, ever cut in two.
pub proof fn digits_stay_together(draft: Str, hits: [Hit], at: Int) {
  require draft.get(at - 1) is some('0'..='9'), draft.get(at + 1) is some('0'..='9')
  claim not may_break_spec(draft, hits, at)

  if draft[at] == ' ' { utf8_chars_cut(draft.bytes[..at], at - 1) }
}
