// Writes the text for air, and fits it to one line of the budget if it can.
part proofs/crawl

import ./budget { Form }
import ./draft { is_clean_line }
import ./search { Hit, gap_start }

// `forms` has the form that each hit was written in, and `overrun` is 0 if the text fits.
pub data Crawl { text: Text, forms: List<Form>, overrun: Int }

// The draft with each hit replaced by the chosen one of its entry's forms, and nothing else
// changed.
pub spec fn aired(draft: [u8], hits: [Hit], forms: [Form]) -> [u8] {
  require search.are_in_order(draft, hits), forms.size == hits.size

  aired_through(draft, hits, forms, hits.size) + draft[gap_start(hits, hits.size)..]
}

// The same, as far as the end of the first `count` hits.
spec fn aired_through(draft: [u8], hits: [Hit], forms: [Form], count: Int) -> [u8] {
  require search.are_in_order(draft, hits), forms.size == hits.size, 0 <= count <= hits.size

  if count == 0 { return [] }
  hit = hits[count - 1]
  aired_through(draft, hits, forms, count - 1)
    + draft[gap_start(hits, count - 1)..hit.start]
    + if forms[count - 1] is :full { hit.entry.full.bytes } else { hit.entry.short.bytes }
}

// What airs for `draft[start..end]`: the same, for the hits that lie within it.
pub spec fn aired_between(draft: [u8], hits: [Hit], forms: [Form], start: Int, end: Int) -> [u8] {
  require search.are_in_order(draft, hits), forms.size == hits.size, 0 <= start <= end <= draft.size

  replaced(draft, hits, forms, start, end, hits.size)
}

// The same, but only the first `count` hits are looked at.
spec fn replaced(
  draft: [u8],
  hits: [Hit],
  forms: [Form],
  start: Int,
  end: Int,
  count: Int,
) -> [u8] {
  require search.are_in_order(draft, hits), forms.size == hits.size, 0 <= count <= hits.size
  require 0 <= start <= end <= draft.size
  decreases count

  if count == 0 { return draft[start..end] }
  hit = hits[count - 1]
  if hit.start < start or end < hit.end {
    return replaced(draft, hits, forms, start, end, count - 1)
  }

  replaced(draft, hits, forms, start, hit.start, count - 1)
    + form_text(hit, forms[count - 1])
    + draft[hit.end..end]
}

pub spec fn form_text(hit: Hit, form: Form) -> [u8] {
  if form is :full { hit.entry.full.bytes } else { hit.entry.short.bytes }
}

// Whether `count` is the number of hits that start before `at`.
pub spec fn are_hits_before(hits: [Hit], count: Int, at: Int) -> Bool {
  0 <= count <= hits.size and every index, hit in hits { (hit.start < at) == (index < count) }
}

pub spec fn has_shorter_form(hit: Hit) -> Bool {
  hit.entry.short.bytes.char_count() < hit.entry.full.bytes.char_count()
}

pub spec fn are_clean_lines(draft: [u8], hits: [Hit]) -> Bool {
  is_clean_line(utf8_chars(draft)) and every hit in hits {
    is_clean_line(utf8_chars(hit.entry.full)) and is_clean_line(utf8_chars(hit.entry.short))
  }
}

pub fn fit(draft: Str, hits: [Hit], max_chars: Size) -> Crawl {
  proved require search.are_in_order(draft, hits)
  claim result.forms.size == hits.size and result.text.bytes == aired(draft, hits, result.forms)
  claim if are_clean_lines(draft, hits) { is_clean_line(utf8_chars(result.text)) }

  // If any choice of forms fits, the text does.
  claim every choice: List<Form> {
    if choice.size == hits.size and aired(draft, hits, choice).char_count() <= max_chars {
      result.text.char_count() <= max_chars
    }
  }

  // Otherwise every form is short, and the overrun is exact.
  claim result.overrun == max(result.text.char_count() - max_chars, 0)
  claim if result.overrun > 0 {
    every form in result.forms { form is :short }
  }

  // In a text that fits, a fallback makes it shorter, and all the later ones that would are made
  // too.
  claim every index, form in result.forms {
    if result.overrun == 0 and form is :short {
      has_shorter_form(hits[index]) and every later in index..hits.size {
        if has_shorter_form(hits[later]) { result.forms[later] is :short }
      }
    }
  }

  // No fallback is to spare: with it and those before it written in full, the text wouldn't fit.
  claim every index, form in result.forms {
    if result.overrun == 0 and form is :short {
      aired(draft, hits, full_through(result.forms, index)).char_count() > max_chars
    }
  }

  all_full = List.filled(hits.size, Form.full)
  excess = write(draft, hits, all_full).char_count() - max_chars
  savings = savings_of(hits)
  forms = budget.choose_forms(savings, excess) else List.filled(hits.size, Form.short)
  text = write(draft, hits, forms)

  prove every choice: List<Form> {
    if choice.size == hits.size {
      aired(draft, hits, choice).char_count()
        == max_chars + excess - budget.saved(savings, choice, hits.size)
    }
  } by {
    length_after_savings(draft, hits, savings, all_full, choice)
  }

  prove every index in 0..hits.size {
    aired(draft, hits, full_through(forms, index)).char_count()
      == text.char_count() + budget.saved(savings, forms, index + 1)
  } by {
    saved_after(savings, forms, index, hits.size)
  }

  Crawl { overrun: max(text.char_count() - max_chars, 0), text, forms }
}

// The number of characters by which each hit's short form is shorter than its full form.
pub fn savings_of(hits: [Hit]) -> List<Int> {
  hits.map(hit => hit.entry.full.char_count() - hit.entry.short.char_count())
}

fn write(draft: Str, hits: [Hit], forms: [Form]) -> Text {
  proved require search.are_in_order(draft, hits), forms.size == hits.size
  claim result.bytes == aired(draft, hits, forms)
  claim if are_clean_lines(draft, hits) { is_clean_line(utf8_chars(result)) }

  proof whole_draft(draft, hits, forms)
  var text = ""
  add_aired(edit text, draft, hits, forms, 0, draft.size, first_hit: 0)
  text
}

// Adds what airs for `draft[start..end]`, which has `first_hit` hits before it and cuts none in
// two.
pub fn add_aired(
  edit text: Text,
  draft: Str,
  hits: [Hit],
  forms: [Form],
  start: Size,
  end: Size,
  first_hit: Size,
) {
  proved require search.are_in_order(draft, hits), forms.size == hits.size
  proved require start <= end, draft.is_boundary(start), draft.is_boundary(end)
  proved require are_hits_before(hits, first_hit, start)
  claim text.bytes == (old text).bytes + aired_between(draft, hits, forms, start, end)
  claim if are_clean_lines(draft, hits) and is_clean_line(utf8_chars(old text)) {
    is_clean_line(utf8_chars(text))
  }

  prove every upto in start..=end {
    replaced(draft, hits, forms, start, upto, first_hit) == draft.bytes[start..upto]
  } by {
    skip_hits(draft, hits, forms, start, upto, 0, first_hit)
  }

  var at = start, index = first_hit
  while hits.get(index) is some(hit) and hit.end <= end {
    invariant every upto in at..=end {
      text.bytes + draft.bytes[at..upto]
        == (old text).bytes + replaced(draft, hits, forms, start, upto, index)
    }

    invariant if are_clean_lines(draft, hits) and is_clean_line(utf8_chars(old text)) {
      is_clean_line(utf8_chars(text))
    }

    proof stays_clean(text, draft, at, hit.start)
    text.add(draft[at..hit.start])
    match forms[index] {
      :full => text.add(hit.entry.full)
      :short => text.add(hit.entry.short)
    }

    at = hit.end
    index += 1
  }

  proof skip_hits(draft, hits, forms, start, end, index, hits.size)
  proof stays_clean(text, draft, at, end)
  text.add(draft[at..end])
}

// The same forms, but full up to and including the one at `last`.
pub spec fn full_through(forms: [Form], last: Int) -> [Form] {
  claim result.size == forms.size

  range_list(0, forms.size).map(index => if index <= last { Form.full } else { forms[index] })
}
