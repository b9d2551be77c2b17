// The lemmas behind the claims of `airing`, and those that `one_line` and `paging` need.
part of airing

spec fn are_savings(draft: [u8], hits: [Hit], savings: [Int]) -> Bool {
  savings.size == hits.size and every index, hit in hits {
    savings[index]
      == expansion_spec(draft, hits, hit, :full).char_count()
        - expansion_spec(draft, hits, hit, :short).char_count()
  }
}

// Links the numbers that `budget` works on to the length of the text.
pub proof fn length_after_savings(
  draft: [u8],
  hits: [Hit],
  savings: [Int],
  all_full: [Form],
  forms: [Form],
) {
  require search.are_in_order(draft, hits), are_savings(draft, hits, savings)
  require forms.size == hits.size,
    all_full.size == hits.size,
    every form in all_full { form is :full }
  claim aired(draft, hits, forms).char_count()
    == aired(draft, hits, all_full).char_count() - budget.saved(savings, forms, hits.size)

  length_through(draft, hits, savings, all_full, forms, hits.size)
}

proof fn length_through(
  draft: [u8],
  hits: [Hit],
  savings: [Int],
  all_full: [Form],
  forms: [Form],
  count: Int,
) {
  require search.are_in_order(draft, hits),
    are_savings(draft, hits, savings),
    0 <= count <= hits.size
  require forms.size == hits.size,
    all_full.size == hits.size,
    every form in all_full { form is :full }
  claim aired_through(draft, hits, forms, count).char_count()
    == aired_through(draft, hits, all_full, count).char_count()
      - budget.saved(savings, forms, count)

  if count == 0 { return }
  length_through(draft, hits, savings, all_full, forms, count - 1)
}

proof fn stays_clean(text: [u8], draft: [u8], start: Int, end: Int) {
  require is_utf8(text), is_utf8(draft)
  claim if start <= end
      and draft.is_boundary(start)
      and draft.is_boundary(end)
      and is_clean_line(utf8_chars(text))
      and is_clean_line(utf8_chars(draft)) {
    is_clean_line(utf8_chars(text + draft[start..end]))
  }

  if not (start <= end and draft.is_boundary(start) and draft.is_boundary(end)) { return }
  utf8_chars_cut(draft, end)
  utf8_chars_cut(draft[..end], start)
}

// Hits that don't lie within a stretch have no say in what airs for it.
proof fn skip_hits(
  draft: [u8],
  hits: [Hit],
  forms: [Form],
  start: Int,
  end: Int,
  from: Int,
  to: Int,
) {
  require search.are_in_order(draft, hits), forms.size == hits.size
  require 0 <= start <= end <= draft.size, 0 <= from <= to <= hits.size
  require every index in from..to { hits[index].start < start or end < hits[index].end }
  claim aired_between_through(draft, hits, forms, start, end, to)
    == aired_between_through(draft, hits, forms, start, end, from)

  if to > from { skip_hits(draft, hits, forms, start, end, from, to - 1) }
}

proof fn agree_through(draft: [u8], hits: [Hit], forms: [Form], end: Int, count: Int) {
  require search.are_in_order(draft, hits), forms.size == hits.size, 0 <= count <= hits.size
  require gap_start(hits, count) <= end <= draft.size
  decreases count
  claim aired_between_through(draft, hits, forms, 0, end, count)
    == aired_through(draft, hits, forms, count) + draft[gap_start(hits, count)..end]

  if count > 0 {
    agree_through(draft, hits, forms, hits[count - 1].start, count - 1)
  }
}

// A stretch can be cut at any byte that's in no hit.
pub proof fn cut_stretch(draft: [u8], hits: [Hit], forms: [Form], start: Int, at: Int, end: Int) {
  require search.are_in_order(draft, hits), forms.size == hits.size
  require 0 <= start <= at < end <= draft.size, not search.is_matched_spec(hits, at)
  claim aired_between(draft, hits, forms, start, end)
    == aired_between(draft, hits, forms, start, at)
      + [draft[at]]
      + aired_between(draft, hits, forms, at + 1, end)

  cut_stretch_through(draft, hits, forms, start, at, end, hits.size)
}

proof fn cut_stretch_through(
  draft: [u8],
  hits: [Hit],
  forms: [Form],
  start: Int,
  at: Int,
  end: Int,
  count: Int,
) {
  require search.are_in_order(draft, hits), forms.size == hits.size, 0 <= count <= hits.size
  require 0 <= start <= at < end <= draft.size, not search.is_matched_spec(hits, at)
  decreases count
  claim aired_between_through(draft, hits, forms, start, end, count)
    == aired_between_through(draft, hits, forms, start, at, count)
      + [draft[at]]
      + aired_between_through(draft, hits, forms, at + 1, end, count)

  if count == 0 { return }
  hit = hits[count - 1]
  if hit.start < start or end < hit.end {
    cut_stretch_through(draft, hits, forms, start, at, end, count - 1)
  } else if at < hit.start {
    cut_stretch_through(draft, hits, forms, start, at, hit.start, count - 1)
  } else {
    skip_hits(draft, hits, forms, at + 1, end, 0, count)
  }
}

pub spec fn are_no_longer(draft: [u8], hits: [Hit], shorter: [Form], longer: [Form]) -> Bool {
  shorter.size == hits.size and longer.size == hits.size and every index, hit in hits {
    expansion_spec(draft, hits, hit, shorter[index]).char_count()
      <= expansion_spec(draft, hits, hit, longer[index]).char_count()
  }
}

pub proof fn shorter_forms_air_less(
  draft: [u8],
  hits: [Hit],
  shorter: [Form],
  longer: [Form],
  start: Int,
  end: Int,
  count: Int,
) {
  require search.are_in_order(draft, hits), are_no_longer(draft, hits, shorter, longer)
  require 0 <= start <= end <= draft.size, 0 <= count <= hits.size
  decreases count
  claim aired_between_through(draft, hits, shorter, start, end, count).char_count()
    <= aired_between_through(draft, hits, longer, start, end, count).char_count()

  if count == 0 { return }
  hit = hits[count - 1]
  is_outside = hit.start < start or end < hit.end
  shorter_forms_air_less(
    draft,
    hits,
    shorter,
    longer,
    start,
    if is_outside { end } else { hit.start },
    count - 1,
  )
}
