// Runs a crawl over several pages, if it doesn't fit one line.
import ./breaks { Piece }
import ./budget { Form }
import ./crawl
import ./layout
import ./search { Hit }

// A page's number is one digit, so all labels are the same length.
pub type PageCount = Int where 1 <= it <= 9
const label_size = 6

// `lines` has each page as it airs, label included, and `forms` has the form of each hit.
pub data Paged { lines: List<Text>, forms: List<Form> }

pub fn fit(draft: Str, hits: [Hit], max_chars: Size, max_pages: PageCount) -> Paged {
  proved require search.are_in_order(draft, hits)

  line = crawl.fit(draft, hits, max_chars)
  if line.overrun == 0 or max_pages == 1 { return Paged { lines: [line.text], forms: line.forms } }

  pieces = breaks.split(draft, hits)
  if pieces.size == 1 { return Paged { lines: [line.text], forms: line.forms } }

  room = max_chars - label_size
  shortest = measure(draft, hits, budget.short_from(crawl.savings_of(hits), 0), pieces)
  if layout.fewest_pages(shortest, max_pages, room) is some(pages) {
    forms = fall_back(draft, hits, pieces, pages, room)
    starts = measure(draft, hits, forms, pieces)
    ends = layout.by_sentences(starts, pieces.map(piece => piece.ends_sentence), pages, room)
    return write(draft, hits, forms, pieces, ends)
  }

  // The line overran, so its forms are all short.
  ends = layout.overrunning(measure(draft, hits, line.forms, pieces), max_pages, room)
  write(draft, hits, line.forms, pieces, ends)
}

// Falls back from the last expansion, until the pieces fit on that many pages. One more fallback
// never makes a layout worse, so a binary search finds where to stop.
fn fall_back(draft: Str, hits: [Hit], pieces: [Piece], pages: Size, room: Int) -> List<Form> {
  proved require search.are_in_order(draft, hits)

  savings = crawl.savings_of(hits)
  var enough = 0, too_late = hits.size + 1
  while enough + 1 < too_late {
    cut = (enough + too_late) / 2
    starts = measure(draft, hits, budget.short_from(savings, cut), pieces)
    if layout.fits_on(starts, 0, pages, room) { enough = cut } else { too_late = cut }
  }

  budget.short_from(savings, enough)
}

// Returns the `starts` that `layout` works on.
fn measure(draft: Str, hits: [Hit], forms: [Form], pieces: [Piece]) -> List<Size> {
  proved require search.are_in_order(draft, hits), forms.size == hits.size

  var starts: List<Size> = [0], text = "", count = 0
  for piece in pieces {
    measured = text.size
    crawl.add_aired(edit text, draft, hits, forms, piece.start, piece.end, piece.first_hit)
    text.push(' ')
    count += text[measured..].char_count()
    starts.push(count)
  }

  starts
}

// `ends` is a layout of the pieces.
fn write(draft: Str, hits: [Hit], take forms: List<Form>, pieces: [Piece], ends: [Size]) -> Paged {
  proved require search.are_in_order(draft, hits), forms.size == hits.size

  var lines = List<Text>(), from = 0
  for page, end in ends {
    first = pieces[from]
    var line = if ends.size > 1 { "({page + 1}/{ends.size}) " } else { "" }
    crawl.add_aired(
      edit line,
      draft,
      hits,
      forms,
      first.start,
      pieces[end - 1].end,
      first.first_hit,
    )
    lines.push(line)
    from = end
  }

  Paged { lines, forms }
}
