// Chooses where the pages end, from the lengths of the pieces alone.
//
// `starts` has the number of characters that air before each piece, and then that number for one
// more piece, as if a space followed the last. `room` is what a page has left beside its label, and
// may be negative. A layout is a list with the number of pieces that have aired by each page's end.

// Where a page that begins with piece `from` ends if it takes all that fits, which may be nothing.
fn last_that_fits(starts: [Size], from: Size, room: Int) -> Size {
  proved require from < starts.size

  from + starts[from + 1..].partition_point(next => next - starts[from] - 1 <= room)
}

// Whether the pieces from `from` on can be laid out on that many pages, or on fewer.
pub fn fits_on(starts: [Size], from: Size, pages: Size, room: Int) -> Bool {
  proved require from < starts.size

  var end = from
  for _ in 0..pages { end = last_that_fits(starts, end, room) }
  end == starts.size - 1
}

// Returns none if the pieces don't fit on `max_pages`.
pub fn fewest_pages(starts: [Size], max_pages: Size, room: Int) -> Size? {
  proved require starts.size > 1

  for pages in 1..=max_pages {
    if fits_on(starts, 0, pages, room) { return pages }
  }

  none
}

// Lays out pieces that fit on `pages`, and on no fewer. Each page ends at the last sentence end
// that lets the rest fit, or else takes all that it can.
pub fn by_sentences(starts: [Size], ends_sentence: [Bool], pages: Size, room: Int) -> List<Size> {
  proved require starts.size == ends_sentence.size + 1

  var ends = List<Size>(), from = 0
  for pages_left in reverse 0..pages {
    var end = last_that_fits(starts, from, room)

    // If the rest doesn't fit after the last sentence end, it won't after an earlier one.
    if ends_sentence[from..end].find_last(true) is some(at)
        and fits_on(starts, from + at + 1, pages_left, room) {
      end = from + at + 1
    }

    ends.push(end)
    from = end
  }

  ends
}

// Lays out pieces that don't fit. Each page takes all that it can, and at least one piece, and page
// `max_pages` takes all that's left.
pub fn overrunning(starts: [Size], max_pages: Size, room: Int) -> List<Size> {
  proved require starts.size > 1, max_pages > 0

  count = starts.size - 1
  var ends = List<Size>(), from = 0
  while from < count {
    is_last = ends.size + 1 == max_pages
    from = if is_last { count } else { max(last_that_fits(starts, from, room), from + 1) }
    ends.push(from)
  }

  ends
}
