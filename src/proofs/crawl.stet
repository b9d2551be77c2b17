// The lemmas behind the claims of `fit`.
part of crawl

proof fn saved_after(savings: [Int], forms: [Form], last: Int, count: Int) {
  require forms.size == savings.size, 0 <= last < forms.size, 0 <= count <= forms.size
  claim budget.saved(savings, full_through(forms, last), count)
    == budget.saved(savings, forms, count) - budget.saved(savings, forms, min(last + 1, count))
}

spec fn are_savings(savings: [Int], hits: [Hit]) -> Bool {
  savings.size == hits.size and every index, hit in hits {
    savings[index] == hit.entry.full.bytes.char_count() - hit.entry.short.bytes.char_count()
  }
}

// Links the numbers that `budget` works on to the length of the text.
proof fn length_after_savings(
  draft: [u8],
  hits: [Hit],
  savings: [Int],
  all_full: [Form],
  forms: [Form],
) {
  require search.are_in_order(draft, hits), are_savings(savings, hits)
  require forms.size == hits.size,
    all_full.size == hits.size,
    every form in all_full { form is :full }
  claim aired(draft, hits, forms).char_count()
    == aired(draft, hits, all_full).char_count() - budget.saved(savings, forms, hits.size)

  length_through(draft, hits, savings, all_full, forms, hits.size)
  rest = draft[gap_start(hits, hits.size)..]
  chars_add_up(aired_through(draft, hits, forms, hits.size), rest)
  chars_add_up(aired_through(draft, hits, all_full, hits.size), rest)
}

proof fn length_through(
  draft: [u8],
  hits: [Hit],
  savings: [Int],
  all_full: [Form],
  forms: [Form],
  count: Int,
) {
  require search.are_in_order(draft, hits), are_savings(savings, hits), 0 <= count <= hits.size
  require forms.size == hits.size,
    all_full.size == hits.size,
    every form in all_full { form is :full }
  claim aired_through(draft, hits, forms, count).char_count()
    == aired_through(draft, hits, all_full, count).char_count()
      - budget.saved(savings, forms, count)

  if count == 0 { return }
  length_through(draft, hits, savings, all_full, forms, count - 1)
  one_more_hit(draft, hits, forms, count - 1)
  one_more_hit(draft, hits, all_full, count - 1)
}

proof fn one_more_hit(draft: [u8], hits: [Hit], forms: [Form], index: Int) {
  require search.are_in_order(draft, hits), forms.size == hits.size, 0 <= index < hits.size

  spec before = aired_through(draft, hits, forms, index)
  spec gap = draft[gap_start(hits, index)..hits[index].start]
  spec form = if forms[index] is :full {
    hits[index].entry.full.bytes
  } else {
    hits[index].entry.short.bytes
  }

  claim aired_through(draft, hits, forms, index + 1).char_count()
    == before.char_count() + gap.char_count() + form.char_count()

  chars_add_up(before, gap)
  chars_add_up(before + gap, form)
}

proof fn chars_add_up(left: [u8], right: [u8]) {
  claim (left + right).char_count() == left.char_count() + right.char_count()
}
