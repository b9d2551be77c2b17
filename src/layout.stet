// Chooses where the pages end, from the lengths of the pieces alone.
//
// `starts` has the number of characters that air before each piece, and then that number for one
// more piece, as if a space followed the last. `room` is what a page has left beside its label, and
// may be negative. A layout is a list with the number of pieces that have aired by each page's end.
part proofs/layout

pub spec fn are_rising(starts: [Size]) -> Bool {
  every later in 0..starts.size {
    every earlier in 0..later { starts[earlier] <= starts[later] }
  }
}

// Whether a page has room for the pieces `from..to`.
pub spec fn has_room(starts: [Size], from: Int, to: Int, room: Int) -> Bool {
  0 <= from < to < starts.size and starts[to] - starts[from] - 1 <= room
}

// Whether some choice of breaks puts the pieces from `from` on onto that many pages, or on fewer.
pub spec fn can_fit(starts: [Size], from: Int, pages: Int, room: Int) -> Bool {
  decreases pages

  from == starts.size - 1
    or (pages > 0 and any to in 0..starts.size {
      has_room(starts, from, to, room) and can_fit(starts, to, pages - 1, room)
    })
}

pub spec fn first_piece(ends: [Size], page: Int) -> Int {
  if 0 < page <= ends.size { ends[page - 1] } else { 0 }
}

// Whether the pages hold the first `count` pieces, and each has at least one.
pub spec fn is_layout(ends: [Size], count: Int) -> Bool {
  first_piece(ends, ends.size) == count
    and every page, end in ends { first_piece(ends, page) < end <= count }
}

pub spec fn all_have_room(starts: [Size], ends: [Size], room: Int) -> Bool {
  every page, end in ends { has_room(starts, first_piece(ends, page), end, room) }
}

// Where a page that begins with piece `from` ends if it takes all that fits, which may be nothing.
fn last_that_fits(starts: [Size], from: Size, room: Int) -> Size {
  proved require are_rising(starts), from < starts.size
  claim from <= result < starts.size
  claim every to in from + 1..starts.size { has_room(starts, from, to, room) == (to <= result) }

  from + starts[from + 1..].partition_point(next => next - starts[from] - 1 <= room)
}

// Whether the pieces from `from` on can be laid out on that many pages, or on fewer.
pub fn fits_on(starts: [Size], from: Size, pages: Size, room: Int) -> Bool {
  proved require are_rising(starts), from < starts.size
  claim result == can_fit(starts, from, pages, room)

  var end = from
  for page in 0..pages {
    invariant can_fit(starts, from, pages, room) == can_fit(starts, end, pages - page, room)

    spec before = end
    end = last_that_fits(starts, end, room)
    proof taking_all_is_best(starts, before, end, pages - page, room)
  }

  end == starts.size - 1
}

// Returns none if the pieces don't fit on `max_pages`.
pub fn fewest_pages(starts: [Size], max_pages: Size, room: Int) -> Size? {
  proved require are_rising(starts), starts.size > 1
  claim match result {
    some(pages) => 0 < pages <= max_pages
      and can_fit(starts, 0, pages, room)
      and every fewer in 0..pages { not can_fit(starts, 0, fewer, room) }
    none => every pages in 0..=max_pages { not can_fit(starts, 0, pages, room) }
  }

  for pages in 1..=max_pages {
    if fits_on(starts, 0, pages, room) { return pages }
  }

  none
}

// Lays out pieces that fit on `pages`, and on no fewer. Each page ends at the last sentence end
// that lets the rest fit, or else takes all that it can.
pub fn by_sentences(starts: [Size], ends_sentence: [Bool], pages: Size, room: Int) -> List<Size> {
  proved require are_rising(starts), starts.size == ends_sentence.size + 1
  proved require can_fit(starts, 0, pages, room), not can_fit(starts, 0, pages - 1, room)
  claim result.size == pages
  claim is_layout(result, starts.size - 1) and all_have_room(starts, result, room)

  var ends = List<Size>(), from = 0
  for pages_left in reverse 0..pages {
    invariant is_layout(ends, from) and all_have_room(starts, ends, room)
    invariant can_fit(starts, from, pages_left, room)
    invariant if pages_left > 0 { not can_fit(starts, from, pages_left - 1, room) }

    var end = last_that_fits(starts, from, room)

    // If the rest doesn't fit after the last sentence end, it won't after an earlier one.
    if ends_sentence[from..end].find_last(true) is some(at)
        and fits_on(starts, from + at + 1, pages_left, room) {
      end = from + at + 1
    }

    ends.push(end)
    from = end
  }

  ends
}

// Lays out pieces that don't fit. Each page takes all that it can, and at least one piece, and page
// `max_pages` takes all that's left.
pub fn overrunning(starts: [Size], max_pages: Size, room: Int) -> List<Size> {
  proved require are_rising(starts), starts.size > 2, max_pages > 1
  proved require not can_fit(starts, 0, max_pages, room)
  claim 1 < result.size <= max_pages
  claim is_layout(result, starts.size - 1) and not all_have_room(starts, result, room)

  count = starts.size - 1
  var ends = List<Size>(), from = 0
  while from < count {
    invariant is_layout(ends, from) and from <= count
    invariant ends.size <= max_pages and if from < count { ends.size < max_pages }
    invariant if all_have_room(starts, ends, room) {
      not can_fit(starts, from, max_pages - ends.size, room)
    }

    is_last = ends.size + 1 == max_pages
    from = if is_last { count } else { max(last_that_fits(starts, from, room), from + 1) }
    ends.push(from)
  }

  ends
}
