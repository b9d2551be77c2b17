// The lemmas behind the claims of `fit`.
part of crawl

proof fn saved_after(savings: [Int], forms: [Form], last: Int, count: Int) {
  require forms.size == savings.size, 0 <= last < forms.size, 0 <= count <= forms.size
  claim budget.saved(savings, full_through(forms, last), count)
    == budget.saved(savings, forms, count) - budget.saved(savings, forms, min(last + 1, count))
}

spec fn are_savings(savings: [Int], hits: [Hit]) -> Bool {
  savings.size == hits.size and every index, hit in hits {
    savings[index] == hit.entry.full.bytes.char_count() - hit.entry.short.bytes.char_count()
  }
}

// Links the numbers that `budget` works on to the length of the text.
proof fn length_after_savings(
  draft: [u8],
  hits: [Hit],
  savings: [Int],
  all_full: [Form],
  forms: [Form],
) {
  require search.are_in_order(draft, hits), are_savings(savings, hits)
  require forms.size == hits.size,
    all_full.size == hits.size,
    every form in all_full { form is :full }
  claim aired(draft, hits, forms).char_count()
    == aired(draft, hits, all_full).char_count() - budget.saved(savings, forms, hits.size)

  length_through(draft, hits, savings, all_full, forms, hits.size)
}

proof fn length_through(
  draft: [u8],
  hits: [Hit],
  savings: [Int],
  all_full: [Form],
  forms: [Form],
  count: Int,
) {
  require search.are_in_order(draft, hits), are_savings(savings, hits), 0 <= count <= hits.size
  require forms.size == hits.size,
    all_full.size == hits.size,
    every form in all_full { form is :full }
  claim aired_through(draft, hits, forms, count).char_count()
    == aired_through(draft, hits, all_full, count).char_count()
      - budget.saved(savings, forms, count)

  if count == 0 { return }
  length_through(draft, hits, savings, all_full, forms, count - 1)
}

proof fn stays_clean(text: [u8], draft: [u8], start: Int, end: Int) {
  require is_utf8(text), is_utf8(draft)
  claim if start <= end
      and draft.is_boundary(start)
      and draft.is_boundary(end)
      and is_clean_line(utf8_chars(text))
      and is_clean_line(utf8_chars(draft)) {
    is_clean_line(utf8_chars(text + draft[start..end]))
  }

  if not (start <= end and draft.is_boundary(start) and draft.is_boundary(end)) { return }
  utf8_chars_cut(draft, end)
  utf8_chars_cut(draft[..end], start)
}
