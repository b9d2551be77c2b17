// The lemmas behind the claims of `as_one_line`.
part of draft

proof fn one_more(codes: [Int], code: Int) {
  claim (codes + [code])[..codes.size] == codes
  claim if is_white(code) { words_of(codes + [code]) == words_of(codes) }
}

proof fn after_gap(codes: [Int], gap: [Int]) {
  require every code in gap { is_white(code) }
  claim words_of(codes + gap) == words_of(codes)

  if gap.is_empty() { return }
  after_gap(codes, gap[..gap.size - 1])
}
