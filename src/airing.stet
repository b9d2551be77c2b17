// Writes the text for air, once each hit's form is chosen.
part periods, proofs/airing

import ./budget { Form }
import ./draft { is_clean_line }
import ./search { Hit, gap_start }

// What airs is defined twice. `aired` is of the whole draft, and is plain enough to check by eye,
// so the claims about a whole crawl use it. `aired_between` is of any stretch, which a page needs,
// and has to pass over the hits outside it. `whole_draft` proves that they agree.

// The draft with each hit replaced by the `expansion_spec` of its chosen form, and nothing else
// changed.
pub spec fn aired(draft: [u8], hits: [Hit], forms: [Form]) -> [u8] {
  require search.are_in_order(draft, hits), forms.size == hits.size

  aired_through(draft, hits, forms, hits.size) + draft[gap_start(hits, hits.size)..]
}

// The same, as far as the end of the first `count` hits.
spec fn aired_through(draft: [u8], hits: [Hit], forms: [Form], count: Int) -> [u8] {
  require search.are_in_order(draft, hits), forms.size == hits.size, 0 <= count <= hits.size

  if count == 0 { return [] }
  hit = hits[count - 1]
  aired_through(draft, hits, forms, count - 1)
    + draft[gap_start(hits, count - 1)..hit.start]
    + expansion_spec(draft, hits, hit, forms[count - 1])
}

// What airs for `draft[start..end]`: the same, for the hits that lie within it.
pub spec fn aired_between(draft: [u8], hits: [Hit], forms: [Form], start: Int, end: Int) -> [u8] {
  require search.are_in_order(draft, hits), forms.size == hits.size, 0 <= start <= end <= draft.size

  aired_between_through(draft, hits, forms, start, end, hits.size)
}

// The same, but only the first `count` hits are looked at.
spec fn aired_between_through(
  draft: [u8],
  hits: [Hit],
  forms: [Form],
  start: Int,
  end: Int,
  count: Int,
) -> [u8] {
  require search.are_in_order(draft, hits), forms.size == hits.size, 0 <= count <= hits.size
  require 0 <= start <= end <= draft.size
  decreases count

  if count == 0 { return draft[start..end] }
  hit = hits[count - 1]
  if hit.start < start or end < hit.end {
    return aired_between_through(draft, hits, forms, start, end, count - 1)
  }

  aired_between_through(draft, hits, forms, start, hit.start, count - 1)
    + expansion_spec(draft, hits, hit, forms[count - 1])
    + draft[hit.end..end]
}

// This carries what `add_aired` claims of a stretch over to the whole crawl.
pub proof fn whole_draft(draft: [u8], hits: [Hit], forms: [Form]) {
  require search.are_in_order(draft, hits), forms.size == hits.size
  claim aired_between(draft, hits, forms, 0, draft.size) == aired(draft, hits, forms)

  agree_through(draft, hits, forms, draft.size, hits.size)
}

// What airs for a hit: its form, less a last period if the draft has its own right after.
pub spec fn expansion_spec(draft: [u8], hits: [Hit], hit: Hit, form: Form) -> [u8] {
  text = table_text(hit, form)
  if text.last() is some('.') and is_own_period(draft, hits, hit.end) {
    text[..text.size - 1]
  } else {
    text
  }
}

spec fn table_text(hit: Hit, form: Form) -> [u8] {
  if form is :full { hit.entry.full.bytes } else { hit.entry.short.bytes }
}

// Whether the byte at `at` is a period that was typed outside every abbreviation.
spec fn is_own_period(draft: [u8], hits: [Hit], at: Int) -> Bool {
  draft.get(at) is some('.') and not search.is_matched_spec(hits, at)
}

// Whether `count` is the number of hits that start before `at`.
pub spec fn are_hits_before(hits: [Hit], count: Int, at: Int) -> Bool {
  0 <= count <= hits.size and every index, hit in hits { (hit.start < at) == (index < count) }
}

pub spec fn has_shorter_form(draft: [u8], hits: [Hit], hit: Hit) -> Bool {
  expansion_spec(draft, hits, hit, :short).char_count()
    < expansion_spec(draft, hits, hit, :full).char_count()
}

pub spec fn are_clean_lines(draft: [u8], hits: [Hit]) -> Bool {
  is_clean_line(utf8_chars(draft)) and every hit in hits {
    is_clean_line(utf8_chars(hit.entry.full)) and is_clean_line(utf8_chars(hit.entry.short))
  }
}

// The number of characters by which each hit's short form airs shorter than its full form.
pub fn savings_of(draft: Str, hits: [Hit]) -> List<Int> {
  proved require search.are_in_order(draft, hits)

  hits.map(hit => {
    expansion(draft, hits, hit, :full).char_count()
      - expansion(draft, hits, hit, :short).char_count()
  })
}

// What airs for the hit. Where its form and its sentence both end in a period, it's the form's that
// goes, so the draft's is still there to end a page.
fn expansion(draft: Str, hits: [Hit], hit: Hit, form: Form) -> Str {
  from hit
  proved require search.are_in_order(draft, hits)
  claim result.bytes == expansion_spec(draft, hits, hit, form)

  // A viewer misses nothing of a form: all of it airs, or the draft's next character completes it.
  spec listed = table_text(hit, form)
  claim result.bytes == listed
    or (hit.end < draft.size
      and result.bytes + [draft[hit.end]] == listed
      and draft[hit.end] == '.')

  // It doesn't double a period of the draft's own, unless the table has it doubled.
  claim if is_own_period(draft, hits, hit.end) and result.ends_with(".") { listed.ends_with("..") }

  text: Str = if form is :full { hit.entry.full } else { hit.entry.short }
  if draft.get(hit.end) is some('.')
      and text.strip_suffix(".") is some(stem)
      and not search.is_matched(draft, hits, hit.end) {
    return stem
  }

  text
}

pub fn write(draft: Str, hits: [Hit], forms: [Form]) -> Text {
  proved require search.are_in_order(draft, hits), forms.size == hits.size
  claim result.bytes == aired(draft, hits, forms)
  claim if are_clean_lines(draft, hits) { is_clean_line(utf8_chars(result)) }

  proof whole_draft(draft, hits, forms)
  var text = ""
  add_aired(edit text, draft, hits, forms, 0, draft.size, first_hit: 0)
  text
}

// Adds what airs for `draft[start..end]`, which has `first_hit` hits before it and cuts none in
// two.
pub fn add_aired(
  edit text: Text,
  draft: Str,
  hits: [Hit],
  forms: [Form],
  start: Size,
  end: Size,
  first_hit: Size,
) {
  proved require search.are_in_order(draft, hits), forms.size == hits.size
  proved require start <= end, draft.is_boundary(start), draft.is_boundary(end)
  proved require are_hits_before(hits, first_hit, start)
  claim text.bytes == (old text).bytes + aired_between(draft, hits, forms, start, end)
  claim if are_clean_lines(draft, hits) and is_clean_line(utf8_chars(old text)) {
    is_clean_line(utf8_chars(text))
  }

  prove every upto in start..=end {
    aired_between_through(draft, hits, forms, start, upto, first_hit) == draft.bytes[start..upto]
  } by {
    skip_hits(draft, hits, forms, start, upto, 0, first_hit)
  }

  var at = start, index = first_hit
  while hits.get(index) is some(hit) and hit.end <= end {
    invariant every upto in at..=end {
      text.bytes + draft.bytes[at..upto]
        == (old text).bytes + aired_between_through(draft, hits, forms, start, upto, index)
    }

    invariant if are_clean_lines(draft, hits) and is_clean_line(utf8_chars(old text)) {
      is_clean_line(utf8_chars(text))
    }

    proof stays_clean(text, draft, at, hit.start)
    text.add(draft[at..hit.start])
    text.add(expansion(draft, hits, hit, forms[index]))
    at = hit.end
    index += 1
  }

  proof skip_hits(draft, hits, forms, start, end, index, hits.size)
  proof stays_clean(text, draft, at, end)
  text.add(draft[at..end])
}
