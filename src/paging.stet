// Runs a crawl over several pages, if it doesn't fit one line.
part proofs/paging

import ./airing { aired_between }
import ./breaks { Piece, may_break_spec }
import ./budget { Form }
import ./draft { is_clean_line }
import ./layout
import ./one_line
import ./search { Hit }

// A page's number is one digit, so all labels are the same length.
pub type PageCount = Int where 1 <= it <= 9
const label_size = 6

// `lines` has each page as it airs, label included, and `forms` has the form of each hit.
// `overruns` has the number of characters by which each line is too long, or 0 if it fits. The
// report and the exit code both go by that.
pub data Paged { lines: List<Text>, forms: List<Form>, overruns: List<Int> }

fn Paged.new(take lines: List<Text>, take forms: List<Form>, max_chars: Size) -> Paged {
  claim result.lines == old lines and result.forms == old forms and is_measured(result, max_chars)

  overruns = lines.map(line => max(line.char_count() - max_chars, 0))
  Paged { lines, forms, overruns }
}

pub fn Paged.is_too_long(self) -> Bool { @overruns.any(over => over > 0) }

pub spec fn is_measured(paged: Paged, max_chars: Int) -> Bool {
  paged.overruns.size == paged.lines.size and every page, line in paged.lines {
    paged.overruns[page] == max(line.char_count() - max_chars, 0)
  }
}

// Pages count from 0 here. A crawl of one page has no label.
spec fn label(page: Int, count: Int) -> [u8] {
  if count == 1 { "" } else { "({page + 1}/{count}) " }
}

// `ends` has the byte offset in the draft at which each page ends. The space there is dropped.
spec fn page_start(ends: [Size], page: Int) -> Int {
  if 0 < page <= ends.size { ends[page - 1] + 1 } else { 0 }
}

// Whether each line is a label and then what airs for the next stretch of the draft. Each stretch
// ends at a break, except the last, which ends with the draft.
spec fn are_pages(draft: [u8], hits: [Hit], forms: [Form], ends: [Size], lines: [Text]) -> Bool {
  require search.are_in_order(draft, hits), forms.size == hits.size

  ends.size == lines.size and ends.last() == draft.size and every page, end in ends {
    page_start(ends, page) <= end <= draft.size
      and (page == ends.size - 1 or may_break_spec(draft, hits, end))
      and lines[page].bytes
        == label(page, lines.size) + aired_between(draft, hits, forms, page_start(ends, page), end)
  }
}

// The first `count` lines without their labels, joined by single spaces.
spec fn rejoined(lines: [Text], count: Int) -> [u8] {
  if not (0 < count <= lines.size) { return [] }
  line = lines[count - 1].bytes
  text = line[min(label(count - 1, lines.size).size, line.size)..]
  if count == 1 { text } else { rejoined(lines, count - 1) + " " + text }
}

// Whether some choice of breaks puts the draft from `start` on onto that many labeled pages, or on
// fewer, when it's written in these forms.
spec fn can_fit(
  draft: [u8],
  hits: [Hit],
  forms: [Form],
  start: Int,
  pages: Int,
  max_chars: Int,
) -> Bool {
  require search.are_in_order(draft, hits), forms.size == hits.size, start >= 0
  decreases pages

  start > draft.size
    or (pages > 0 and any end in start..=draft.size {
      (end == draft.size or may_break_spec(draft, hits, end))
        and "(1/2) ".size + aired_between(draft, hits, forms, start, end).char_count() <= max_chars
        and can_fit(draft, hits, forms, end + 1, pages - 1, max_chars)
    })
}

// Whether each fallback makes the text shorter, all the later ones that would are made too, and
// with it and those before it written in full, no choice of breaks would fit that many pages.
spec fn are_late_and_needed(
  draft: [u8],
  hits: [Hit],
  forms: [Form],
  pages: Int,
  max_chars: Int,
) -> Bool {
  require search.are_in_order(draft, hits), forms.size == hits.size

  every index, form in forms {
    if form is :short {
      airing.has_shorter_form(draft, hits, hits[index])
        and (every later in index..hits.size {
          if airing.has_shorter_form(draft, hits, hits[later]) { forms[later] is :short }
        })
        and not can_fit(draft, hits, budget.full_through(forms, index), 0, pages, max_chars)
    }
  }
}

pub spec fn all_fit(lines: [Text], max_chars: Int) -> Bool {
  every line in lines { line.char_count() <= max_chars }
}

pub spec fn are_clean(lines: [Text]) -> Bool {
  every line in lines { is_clean_line(utf8_chars(line)) }
}

pub fn fit(draft: Str, hits: [Hit], max_chars: Size, max_pages: PageCount) -> Paged {
  proved require search.are_in_order(draft, hits)
  claim result.forms.size == hits.size and 1 <= result.lines.size <= max_pages
  claim if airing.are_clean_lines(draft, hits) { are_clean(result.lines) }
  claim is_measured(result, max_chars)
  claim result.is_too_long() == not all_fit(result.lines, max_chars)

  // Every break is an allowed one, and nothing is lost, repeated or moved.
  claim any ends: List<Size> { are_pages(draft, hits, result.forms, ends, result.lines) }
  claim rejoined(result.lines, result.lines.size) == airing.aired(draft, hits, result.forms)

  // A crawl is one line exactly when it fits one or can't be paged, as `one_line` gives it.
  spec unpaged = one_line.fit(draft, hits, max_chars)
  claim (result.lines.size == 1)
    == (unpaged.fits
      or max_pages == 1
      or every at in 0..draft.size { not may_break_spec(draft, hits, at) })
  claim if result.lines.size == 1 {
    result.lines[0] == unpaged.text and result.forms == unpaged.forms
  }

  // If any choice of forms and breaks fits, every page does, and no choice takes fewer pages.
  claim every choice: List<Form> {
    every pages in 1..=max_pages {
      if choice.size == hits.size and can_fit(draft, hits, choice, 0, pages, max_chars) {
        all_fit(result.lines, max_chars) and result.lines.size <= pages
      }
    }
  }

  // Otherwise every form is short.
  claim if not all_fit(result.lines, max_chars) {
    every form in result.forms { form is :short }
  }

  // On pages that fit, the fallbacks are the latest ones that help, with none to spare.
  claim if result.lines.size > 1 and all_fit(result.lines, max_chars) {
    are_late_and_needed(draft, hits, result.forms, result.lines.size, max_chars)
  }

  line = one_line.fit(draft, hits, max_chars)
  proof one_line_is_a_page(draft, hits, line.forms, [line.text], [draft.size])

  // What fits one page with a label fits one line without it.
  prove every choice: List<Form> {
    if choice.size == hits.size and can_fit(draft, hits, choice, 0, 1, max_chars) { line.fits }
  }

  if line.fits or max_pages == 1 { return Paged([line.text], line.forms, max_chars) }

  pieces = breaks.split(draft, hits)
  proof breaks.one_piece_has_no_break(draft, hits, pieces)
  if pieces.size == 1 { return Paged([line.text], line.forms, max_chars) }

  shortest = budget.short_from(airing.savings_of(draft, hits), 0)
  starts = measure(draft, hits, shortest, pieces)
  proof shortest_forms_decide(draft, hits, shortest, pieces, starts, max_pages, max_chars)
  if layout.fewest_pages(starts, max_pages, max_chars - label_size) is some(pages) {
    return fit_on(draft, hits, pieces, pages, max_chars)
  }

  // The line overran, so its forms are all short.
  overrun(draft, hits, line.forms, pieces, max_pages, max_chars)
}

// `pages` is the fewest that any choice of forms allows.
fn fit_on(draft: Str, hits: [Hit], pieces: [Piece], pages: PageCount, max_chars: Size) -> Paged {
  proved require search.are_in_order(draft, hits), breaks.are_pieces(draft, hits, pieces), pages > 1
  proved require can_fit(draft, hits, forms_from(draft, hits, 0), 0, pages, max_chars)
  proved require not can_fit(draft, hits, forms_from(draft, hits, 0), 0, pages - 1, max_chars)
  claim is_faithful(draft, hits, result) and result.lines.size == pages
  claim is_measured(result, max_chars) and all_fit(result.lines, max_chars)
  claim are_late_and_needed(draft, hits, result.forms, pages, max_chars)

  forms = fall_back(draft, hits, pieces, pages, max_chars)
  starts = measure(draft, hits, forms, pieces)
  proof lengths_decide(draft, hits, forms, pieces, starts, 0, pages, max_chars)
  proof lengths_decide(draft, hits, forms, pieces, starts, 0, pages - 1, max_chars)
  proof shorter_still_fits(draft, hits, forms, forms_from(draft, hits, 0), 0, pages - 1, max_chars)
  ends_sentence = pieces.map(piece => piece.ends_sentence)
  ends = layout.by_sentences(starts, ends_sentence, pages, max_chars - label_size)
  lines = write(draft, hits, forms, pieces, ends)
  proof lines_fit(draft, hits, forms, pieces, starts, ends, lines, max_chars)
  proof lines_are_pages(draft, hits, forms, pieces, ends, lines)
  Paged(lines, forms, max_chars)
}

// Writes the pages of a crawl that no choice of forms and breaks can fit.
fn overrun(
  draft: Str,
  hits: [Hit],
  take forms: List<Form>,
  pieces: [Piece],
  max_pages: PageCount,
  max_chars: Size,
) -> Paged {
  proved require search.are_in_order(draft, hits), breaks.are_pieces(draft, hits, pieces)
  proved require forms.size == hits.size, pieces.size > 1, max_pages > 1
  proved require not can_fit(draft, hits, forms, 0, max_pages, max_chars)
  claim is_faithful(draft, hits, result) and 1 < result.lines.size <= max_pages
  claim result.forms == old forms
  claim is_measured(result, max_chars) and not all_fit(result.lines, max_chars)

  starts = measure(draft, hits, forms, pieces)
  proof lengths_decide(draft, hits, forms, pieces, starts, 0, max_pages, max_chars)
  ends = layout.overrunning(starts, max_pages, max_chars - label_size)
  lines = write(draft, hits, forms, pieces, ends)
  proof lines_fit(draft, hits, forms, pieces, starts, ends, lines, max_chars)
  proof lines_are_pages(draft, hits, forms, pieces, ends, lines)
  Paged(lines, forms, max_chars)
}

// Falls back from the last expansion, until the pieces fit on that many pages. One more fallback
// never makes a layout worse, so a binary search finds where to stop.
fn fall_back(draft: Str, hits: [Hit], pieces: [Piece], pages: Size, max_chars: Size) -> List<Form> {
  proved require search.are_in_order(draft, hits), breaks.are_pieces(draft, hits, pieces)
  proved require can_fit(draft, hits, forms_from(draft, hits, 0), 0, pages, max_chars)
  claim result.size == hits.size and can_fit(draft, hits, result, 0, pages, max_chars)
  claim are_late_and_needed(draft, hits, result, pages, max_chars)

  savings = airing.savings_of(draft, hits)
  var enough = 0, too_late = hits.size + 1
  while enough + 1 < too_late {
    invariant can_fit(draft, hits, forms_from(draft, hits, enough), 0, pages, max_chars)

    // Stopping at `too_late` would leave the crawl too long for its pages.
    invariant too_late > hits.size
      or not can_fit(draft, hits, forms_from(draft, hits, too_late), 0, pages, max_chars)

    cut = (enough + too_late) / 2
    forms = budget.short_from(savings, cut)
    prove forms == forms_from(draft, hits, cut)
    starts = measure(draft, hits, forms, pieces)
    proof lengths_decide(draft, hits, forms, pieces, starts, 0, pages, max_chars)
    if layout.fits_on(starts, 0, pages, max_chars - label_size) {
      enough = cut
    } else {
      too_late = cut
    }
  }

  proof last_cut_is_needed(draft, hits, enough, pages, max_chars)
  prove budget.short_from(savings, enough) == forms_from(draft, hits, enough)
  budget.short_from(savings, enough)
}

// Returns the `starts` that `layout` works on.
fn measure(draft: Str, hits: [Hit], forms: [Form], pieces: [Piece]) -> List<Size> {
  proved require search.are_in_order(draft, hits), forms.size == hits.size
  proved require breaks.are_pieces(draft, hits, pieces)
  claim are_starts(draft, hits, forms, pieces, result, pieces.size) and layout.are_rising(result)

  var starts: List<Size> = [0], text = "", count = 0
  for index, piece in pieces {
    invariant count == starts[index] and count <= text.size

    measured = text.size
    airing.add_aired(edit text, draft, hits, forms, piece.start, piece.end, piece.first_hit)
    text.push(' ')
    count += text[measured..].char_count()
    starts.push(count)
  }

  starts
}

// Returns each page of the layout `ends`, with its label.
fn write(draft: Str, hits: [Hit], forms: [Form], pieces: [Piece], ends: [Size]) -> List<Text> {
  proved require search.are_in_order(draft, hits), forms.size == hits.size
  proved require breaks.are_pieces(draft, hits, pieces), layout.is_layout(ends, pieces.size)
  proved require 1 < ends.size <= 9
  claim are_written(draft, hits, forms, pieces, ends, result) and result.size == ends.size
  claim if airing.are_clean_lines(draft, hits) { are_clean(result) }

  var lines = List<Text>(), from = 0
  for page, end in ends {
    invariant from == layout.first_piece(ends, page) and lines.size == page

    proof breaks.pieces_are_in_order(draft, hits, pieces)
    proof labels_are_alike(page, ends.size)
    Piece { start, first_hit, .. } = pieces[from]
    var line = "({page + 1}/{ends.size}) "
    airing.add_aired(edit line, draft, hits, forms, start, pieces[end - 1].end, first_hit)
    lines.push(line)
    from = end
  }

  lines
}
