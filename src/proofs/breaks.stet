// What follows from the claim of `split`, for the proofs in `paging`.
part of breaks

pub proof fn pieces_are_in_order(draft: [u8], hits: [Hit], pieces: [Piece]) {
  require are_pieces(draft, hits, pieces)
  claim every later in 0..pieces.size {
    every earlier in 0..later { pieces[earlier].end < pieces[later].start }
  }
}

// Every break from a piece's start on is the end of that piece or of a later one.
pub proof fn break_ends_a_piece(draft: [u8], hits: [Hit], pieces: [Piece], from: Int, at: Int) {
  require are_pieces(draft, hits, pieces), 0 <= from <= pieces.size, piece_start(pieces, from) <= at
  require at == draft.size or may_break_spec(draft, hits, at)
  decreases pieces.size - from
  claim any index in from..pieces.size { pieces[index].end == at }

  if pieces[from].end != at { break_ends_a_piece(draft, hits, pieces, from + 1, at) }
}

pub proof fn one_piece_has_no_break(draft: [u8], hits: [Hit], pieces: [Piece]) {
  require are_pieces(draft, hits, pieces)
  claim (pieces.size == 1) == every at in 0..draft.size { not may_break_spec(draft, hits, at) }
}
