// The lemmas behind the claims of `layout`.
part of layout

// No layout is lost by letting a page take all that fits.
proof fn taking_all_is_best(starts: [Size], from: Int, end: Int, pages: Int, room: Int) {
  require are_rising(starts), 0 <= from <= end < starts.size, pages > 0
  require every to in from + 1..starts.size { has_room(starts, from, to, room) == (to <= end) }
  claim can_fit(starts, from, pages, room) == can_fit(starts, end, pages - 1, room)

  prove every to in 0..=end {
    if can_fit(starts, to, pages - 1, room) { can_fit(starts, end, pages - 1, room) }
  } by {
    less_still_fits(starts, to, end, pages - 1, room)
  }
}

proof fn less_still_fits(starts: [Size], from: Int, later: Int, pages: Int, room: Int) {
  require are_rising(starts), 0 <= from <= later < starts.size, can_fit(starts, from, pages, room)
  decreases pages
  claim can_fit(starts, later, pages, room)

  if later == starts.size - 1 { return }
  prove every to in 0..starts.size {
    if has_room(starts, from, to, room) and can_fit(starts, to, pages - 1, room) {
      can_fit(starts, later, pages, room)
    }
  } by {
    if to <= later {
      less_still_fits(starts, to, later, pages - 1, room)
      more_pages_still_fit(starts, later, pages - 1, room)
    }
  }
}

proof fn more_pages_still_fit(starts: [Size], from: Int, pages: Int, room: Int) {
  require can_fit(starts, from, pages, room)
  decreases pages
  claim can_fit(starts, from, pages + 1, room)

  if from == starts.size - 1 { return }
  prove every to in 0..starts.size {
    if can_fit(starts, to, pages - 1, room) { can_fit(starts, to, pages, room) }
  } by {
    more_pages_still_fit(starts, to, pages - 1, room)
  }
}
