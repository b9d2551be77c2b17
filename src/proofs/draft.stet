// The lemmas behind the claims of `join`.
part of draft

proof fn one_more(codes: [Int], code: Int) {
  claim (codes + [code])[..codes.size] == codes
  claim if is_white(code) { words_of(codes + [code]) == words_of(codes) }
}
