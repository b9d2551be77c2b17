// The lemmas behind the claims of `fit`.
part of paging

// The forms when every expansion from `cut` on falls back, if that makes it shorter.
spec fn forms_from(draft: [u8], hits: [Hit], cut: Int) -> [Form] {
  claim result.size == hits.size

  range_list(0, hits.size).map(index => {
    if index >= cut and airing.has_shorter_form(draft, hits, hits[index]) {
      Form.short
    } else {
      Form.full
    }
  })
}

// Whether the crawl is its draft in pages, as the first claims of `fit` say.
spec fn is_faithful(draft: [u8], hits: [Hit], paged: Paged) -> Bool {
  require search.are_in_order(draft, hits)

  paged.forms.size == hits.size
    and (if airing.are_clean_lines(draft, hits) { are_clean(paged.lines) })
    and (any ends: List<Size> { are_pages(draft, hits, paged.forms, ends, paged.lines) })
    and rejoined(paged.lines, paged.lines.size) == airing.aired(draft, hits, paged.forms)
}

// Whether `starts` has the lengths of the first `count` pieces, as `layout` takes them.
spec fn are_starts(
  draft: [u8],
  hits: [Hit],
  forms: [Form],
  pieces: [Piece],
  starts: [Size],
  count: Int,
) -> Bool {
  require search.are_in_order(draft, hits), forms.size == hits.size
  require breaks.are_pieces(draft, hits, pieces), 0 <= count <= pieces.size

  starts.size == count + 1 and every index in 0..count {
    starts[index + 1] - starts[index] - 1
      == aired_between(draft, hits, forms, pieces[index].start, pieces[index].end).char_count()
  }
}

// Whether the lines are the first pages of the layout `ends`.
spec fn are_written(
  draft: [u8],
  hits: [Hit],
  forms: [Form],
  pieces: [Piece],
  ends: [Size],
  lines: [Text],
) -> Bool {
  require search.are_in_order(draft, hits), forms.size == hits.size
  require breaks.are_pieces(draft, hits, pieces), layout.is_layout(ends, pieces.size)

  lines.size <= ends.size and every page, line in lines {
    start = pieces[layout.first_piece(ends, page)].start
    end = pieces[ends[page] - 1].end
    start <= end
      and line.bytes == label(page, ends.size) + aired_between(draft, hits, forms, start, end)
  }
}

proof fn labels_are_alike(page: Int, count: Int) {
  require 0 <= page < count, 1 < count <= 9
  claim label(page, count).char_count() == label_size
  claim is_clean_line(utf8_chars(label(page, count)))

  prove label(page, count) == ['(', u8(0x31 + page), '/', u8(0x30 + count), ')', ' ']
}

proof fn page_length(
  draft: [u8],
  hits: [Hit],
  forms: [Form],
  pieces: [Piece],
  starts: [Size],
  from: Int,
  to: Int,
) {
  require search.are_in_order(draft, hits), forms.size == hits.size
  require breaks.are_pieces(draft, hits, pieces), 0 <= from < to <= pieces.size
  require are_starts(draft, hits, forms, pieces, starts, pieces.size)
  decreases to
  claim pieces[from].start <= pieces[to - 1].end
    and starts[to] - starts[from] - 1
      == aired_between(draft, hits, forms, pieces[from].start, pieces[to - 1].end).char_count()

  if to == from + 1 { return }
  page_length(draft, hits, forms, pieces, starts, from, to - 1)
  airing.cut_stretch(draft, hits, forms, pieces[from].start, pieces[to - 2].end, pieces[to - 1].end)
}

// Links the numbers that `layout` works on to the draft and its breaks.
proof fn lengths_decide(
  draft: [u8],
  hits: [Hit],
  forms: [Form],
  pieces: [Piece],
  starts: [Size],
  from: Int,
  pages: Int,
  max_chars: Int,
) {
  require search.are_in_order(draft, hits), forms.size == hits.size
  require breaks.are_pieces(draft, hits, pieces), 0 <= from <= pieces.size
  require are_starts(draft, hits, forms, pieces, starts, pieces.size)
  decreases pages
  claim layout.can_fit(starts, from, pages, max_chars - label_size)
    == can_fit(draft, hits, forms, breaks.piece_start(pieces, from), pages, max_chars)

  if from == pieces.size { return }
  start = pieces[from].start
  if pages <= 0 { return }

  room = max_chars - label_size
  prove every to in 0..starts.size {
    if layout.has_room(starts, from, to, room) and layout.can_fit(starts, to, pages - 1, room) {
      can_fit(draft, hits, forms, start, pages, max_chars)
    }
  } by {
    page_length(draft, hits, forms, pieces, starts, from, to)
    lengths_decide(draft, hits, forms, pieces, starts, to, pages - 1, max_chars)
  }

  prove every end in start..=draft.size {
    if (end == draft.size or may_break_spec(draft, hits, end))
        and aired_between(draft, hits, forms, start, end).char_count() <= room
        and can_fit(draft, hits, forms, end + 1, pages - 1, max_chars) {
      layout.can_fit(starts, from, pages, room)
    }
  } by {
    breaks.break_ends_a_piece(draft, hits, pieces, from, end)
    prove every index in from..pieces.size {
      if pieces[index].end == end { layout.can_fit(starts, from, pages, room) }
    } by {
      page_length(draft, hits, forms, pieces, starts, from, index + 1)
      lengths_decide(draft, hits, forms, pieces, starts, index + 1, pages - 1, max_chars)
    }
  }
}

proof fn shorter_still_fits(
  draft: [u8],
  hits: [Hit],
  longer: [Form],
  shorter: [Form],
  start: Int,
  pages: Int,
  max_chars: Int,
) {
  require search.are_in_order(draft, hits),
    airing.are_no_longer(draft, hits, shorter, longer),
    start >= 0
  decreases pages
  claim if can_fit(draft, hits, longer, start, pages, max_chars) {
    can_fit(draft, hits, shorter, start, pages, max_chars)
  }

  if pages <= 0 { return }
  prove every end in start..=draft.size {
    aired_between(draft, hits, shorter, start, end).char_count()
        <= aired_between(draft, hits, longer, start, end).char_count()
      and if can_fit(draft, hits, longer, end + 1, pages - 1, max_chars) {
        can_fit(draft, hits, shorter, end + 1, pages - 1, max_chars)
      }
  } by {
    airing.shorter_forms_air_less(draft, hits, shorter, longer, start, end, hits.size)
    shorter_still_fits(draft, hits, longer, shorter, end + 1, pages - 1, max_chars)
  }
}

// If any choice of forms fits on some number of pages, the shortest do, and their lengths show it.
proof fn shortest_forms_decide(
  draft: [u8],
  hits: [Hit],
  shortest: [Form],
  pieces: [Piece],
  starts: [Size],
  max_pages: Int,
  max_chars: Int,
) {
  require search.are_in_order(draft, hits), shortest == forms_from(draft, hits, 0)
  require breaks.are_pieces(draft, hits, pieces)
  require are_starts(draft, hits, shortest, pieces, starts, pieces.size)
  claim every pages in 0..=max_pages {
    layout.can_fit(starts, 0, pages, max_chars - label_size)
      == can_fit(draft, hits, shortest, 0, pages, max_chars)
  } by {
    lengths_decide(draft, hits, shortest, pieces, starts, 0, pages, max_chars)
  }

  claim every choice: List<Form> {
    every pages in 0..=max_pages {
      if choice.size == hits.size and can_fit(draft, hits, choice, 0, pages, max_chars) {
        can_fit(draft, hits, shortest, 0, pages, max_chars)
      }
    }
  } by {
    shorter_still_fits(draft, hits, choice, shortest, 0, pages, max_chars)
  }
}

proof fn last_cut_is_needed(draft: [u8], hits: [Hit], cut: Int, pages: Int, max_chars: Int) {
  require search.are_in_order(draft, hits)
  require cut >= hits.size
    or not can_fit(draft, hits, forms_from(draft, hits, cut + 1), 0, pages, max_chars)
  claim are_late_and_needed(draft, hits, forms_from(draft, hits, cut), pages, max_chars)

  forms = forms_from(draft, hits, cut)
  prove every index in 0..hits.size {
    if index >= cut {
      not can_fit(draft, hits, budget.full_through(forms, index), 0, pages, max_chars)
    }
  } by {
    shorter_still_fits(
      draft,
      hits,
      budget.full_through(forms, index),
      forms_from(draft, hits, cut + 1),
      0,
      pages,
      max_chars,
    )
  }
}

proof fn one_line_is_a_page(draft: [u8], hits: [Hit], forms: [Form], lines: [Text], ends: [Size]) {
  require search.are_in_order(draft, hits), forms.size == hits.size, ends == [draft.size]
  require lines.size == 1, lines[0].bytes == airing.aired(draft, hits, forms)
  claim are_pages(draft, hits, forms, ends, lines)
  claim rejoined(lines, 1) == airing.aired(draft, hits, forms)

  airing.whole_draft(draft, hits, forms)
}

proof fn lines_fit(
  draft: [u8],
  hits: [Hit],
  forms: [Form],
  pieces: [Piece],
  starts: [Size],
  ends: [Size],
  lines: [Text],
  max_chars: Int,
) {
  require search.are_in_order(draft, hits), forms.size == hits.size
  require breaks.are_pieces(draft, hits, pieces), layout.is_layout(ends, pieces.size)
  require are_starts(draft, hits, forms, pieces, starts, pieces.size)
  require are_written(draft, hits, forms, pieces, ends, lines),
    lines.size == ends.size,
    1 < ends.size <= 9
  claim all_fit(lines, max_chars) == layout.all_have_room(starts, ends, max_chars - label_size)

  prove every page in 0..ends.size {
    lines[page].char_count()
      == label_size + starts[ends[page]] - starts[layout.first_piece(ends, page)] - 1
  } by {
    labels_are_alike(page, ends.size)
    page_length(draft, hits, forms, pieces, starts, layout.first_piece(ends, page), ends[page])
  }
}

proof fn lines_are_pages(
  draft: [u8],
  hits: [Hit],
  forms: [Form],
  pieces: [Piece],
  ends: [Size],
  lines: [Text],
) {
  require search.are_in_order(draft, hits), forms.size == hits.size
  require breaks.are_pieces(draft, hits, pieces), layout.is_layout(ends, pieces.size)
  require are_written(draft, hits, forms, pieces, ends, lines),
    lines.size == ends.size,
    1 < ends.size <= 9
  claim any offsets: List<Size> { are_pages(draft, hits, forms, offsets, lines) }
  claim rejoined(lines, lines.size) == airing.aired(draft, hits, forms)

  offsets = ends.map(end => pieces[end - 1].end)
  prove every page in 0..ends.size {
    page_start(offsets, page) == pieces[layout.first_piece(ends, page)].start
  }

  pages_rejoin(draft, hits, forms, offsets, lines, lines.size)
  airing.whole_draft(draft, hits, forms)
}

proof fn pages_rejoin(
  draft: [u8],
  hits: [Hit],
  forms: [Form],
  ends: [Size],
  lines: [Text],
  count: Int,
) {
  require search.are_in_order(draft, hits), forms.size == hits.size
  require are_pages(draft, hits, forms, ends, lines), 0 < count <= lines.size
  decreases count
  claim rejoined(lines, count) == aired_between(draft, hits, forms, 0, ends[count - 1])

  if count == 1 { return }
  pages_rejoin(draft, hits, forms, ends, lines, count - 1)
  airing.cut_stretch(draft, hits, forms, 0, ends[count - 2], ends[count - 1])
}
