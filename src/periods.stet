// What's proved of the periods that air. None of this is run.
part of airing

// Whatever the forms are, each period that was typed outside an abbreviation airs in its place.
pub proof fn typed_period_airs(draft: [u8], hits: [Hit], forms: [Form], at: Int) {
  require search.are_in_order(draft, hits), forms.size == hits.size, is_own_period(draft, hits, at)
  claim aired(draft, hits, forms)
    == aired_between(draft, hits, forms, 0, at)
      + "."
      + aired_between(draft, hits, forms, at + 1, draft.size)

  whole_draft(draft, hits, forms)
  cut_stretch(draft, hits, forms, 0, at, draft.size)
}

// Two periods air side by side, the second the draft's own, only if they were doubled in the draft
// or in the table.
pub proof fn no_period_is_doubled(draft: [u8], hits: [Hit], forms: [Form], at: Int) {
  require search.are_in_order(draft, hits), forms.size == hits.size, none_vanishes(draft, hits)
  require is_own_period(draft, hits, at)
  claim if aired_between(draft, hits, forms, 0, at).last() is some('.') {
    was_doubled(draft, hits, forms, at)
  }

  last_period(draft, hits, forms, at, hits.size)
}

spec fn was_doubled(draft: [u8], hits: [Hit], forms: [Form], at: Int) -> Bool {
  require forms.size == hits.size

  is_own_period(draft, hits, at - 1) or any index, hit in hits {
    hit.end == at and table_text(hit, forms[index]).ends_with("..")
  }
}

// Whether something airs for each hit, in either form.
pub spec fn none_vanishes(draft: [u8], hits: [Hit]) -> Bool {
  every hit in hits {
    expansion_spec(draft, hits, hit, :full).size > 0
      and expansion_spec(draft, hits, hit, :short).size > 0
  }
}

// What airs last before a period of the draft's own is typed text, or a form that ends right there.
proof fn last_period(draft: [u8], hits: [Hit], forms: [Form], at: Int, count: Int) {
  require search.are_in_order(draft, hits), forms.size == hits.size, none_vanishes(draft, hits)
  require is_own_period(draft, hits, at), 0 <= count <= hits.size
  require every later in count..hits.size { at < hits[later].end }
  decreases count
  claim if aired_between_through(draft, hits, forms, 0, at, count).last() is some('.') {
    was_doubled(draft, hits, forms, at)
  }

  if count > 0 and at < hits[count - 1].end { last_period(draft, hits, forms, at, count - 1) }
}
