// Four pieces of 3 characters each, as in "ONE TWO SIX TEN".
const four: List<Size> = [0, 4, 8, 12, 16]

test "the space at a break takes no room" {
  expect fewest_pages(four, 9, 15) == 1
  expect fewest_pages(four, 9, each(14, 7)) == 2
  expect fewest_pages(four, 9, each(6, 3)) == 4
}

test "there's no layout if the pages run out, or if a piece is longer than a page" {
  expect fewest_pages(four, 4, 6) == 4
  expect fewest_pages(four, 3, 6) is none
  expect fewest_pages(four, 9, each(2, 0, -6)) is none
}

test "a page ends at the last sentence end that fits" {
  expect by_sentences(four, [true, true, false, false], 2, 11) == [2, 4]
  expect by_sentences(four, [true, false, false, true], 2, 11) == [1, 4]
  expect by_sentences(four, [true, true, true, false], 2, 11) == [3, 4]
}

test "a page takes all that fits if no sentence end lets the rest fit" {
  expect by_sentences(four, [false, false, false, false], 2, 11) == [3, 4]
  expect by_sentences(four, [true, false, true, false], 2, 7) == [2, 4]
}

test "in an overrun, the last page takes all that's left" {
  expect overrunning(four, 2, 3) == [1, 4]
  expect overrunning(four, 3, 3) == [1, 2, 4]
}

test "in an overrun, a page takes at least one piece, and the text may run out" {
  expect overrunning(four, 9, each(2, -6)) == [1, 2, 3, 4]
  expect overrunning([0, 2, 4, 20, 22, 24], 9, 3) == [2, 3, 5]
}
