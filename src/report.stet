// Tells the desk what to look at before the crawl airs.
import ./budget { Form }
import ./compound
import ./glossary { Entry }
import ./paging { Paged }
import ./search { Hit }
import ./shorthand

// Something to say about the place in the draft that begins at the byte offset `start`.
type Notice { start: Size, kind: Str, message: Text }

// A line about the character at the byte offset `start`. Characters count from 1.
spec fn line_at(draft: [u8], start: Int, kind: [u8], message: [u8]) -> [u8] {
  position = draft[..min(max(start, 0), draft.size)].char_count() + 1
  kind + " at character " + signed_decimal(position) + ": " + message
}

// A line for each of the first `count` hits that fell back to a form that differs in the table.
spec fn fallback_lines(draft: [u8], hits: [Hit], forms: [Form], count: Int) -> [[u8]] {
  if not (0 < count <= min(hits.size, forms.size)) { return [] }
  earlier = fallback_lines(draft, hits, forms, count - 1)
  Hit { start, entry, .. } = hits[count - 1]
  if forms[count - 1] is :full or entry.short == entry.full { return earlier }
  message = "{entry.abbreviation} is written as \"{entry.short}\", not \"{entry.full}\""
  earlier + [line_at(draft, start, "fallback", message)]
}

// A line for each of the first `count` hits that's in a compound, and whose form in the table
// isn't what was typed.
spec fn doubtful_lines(draft: [u8], hits: [Hit], forms: [Form], count: Int) -> [[u8]] {
  if not (0 < count <= min(hits.size, forms.size)) { return [] }
  earlier = doubtful_lines(draft, hits, forms, count - 1)
  Hit { start, entry, .. } = hits[count - 1]
  table_form = if forms[count - 1] is :full { entry.full } else { entry.short }
  if table_form == entry.abbreviation
      or not compound.is_in_a_compound_spec(draft, hits, hits[count - 1]) {
    return earlier
  }

  message = "{entry.abbreviation} is written as \"{table_form}\", but is joined to another word"
  earlier + [line_at(draft, start, "doubtful", message)]
}

// A line for each of the first `count` pages that's too long. It names the page if there are
// several.
spec fn overrun_lines(pages: [Text], max_chars: Int, count: Int) -> [[u8]] {
  if not (0 < count <= pages.size) { return [] }
  earlier = overrun_lines(pages, max_chars, count - 1)
  over = pages[count - 1].char_count() - max_chars
  if over <= 0 { return earlier }
  kind: [u8] = if pages.size == 1 { "overrun" } else { "overrun on page {count}" }
  amount: [u8] = if over == 1 { "1 character" } else { "{over} characters" }
  earlier + [kind + ": " + amount + " over the budget of {max_chars}"]
}

// Returns a line for each fallback, then for each doubtful expansion, then for each unrecognized
// word, and then for each page that overruns.
pub fn lines(
  draft: Str,
  entries: [Entry],
  hits: [Hit],
  fitted: Paged,
  max_chars: Size,
) -> List<Text> {
  proved require search.are_in_order(draft, hits), fitted.forms.size == hits.size
  proved require paging.is_measured(fitted, max_chars)
  claim result
    == fallback_lines(draft, hits, fitted.forms, hits.size)
      + doubtful_lines(draft, hits, fitted.forms, hits.size)
      + shorthand.unrecognized(draft, entries, hits)
        .map(word => line_at(draft, word.start, "unrecognized", word.text))
      + overrun_lines(fitted.lines, max_chars, fitted.lines.size)

  unrecognized = shorthand.unrecognized(draft, entries, hits)
    .map(word => Notice { start: word.start, kind: "unrecognized", message: word.text })
  with_positions(draft, fallbacks(draft, hits, fitted.forms))
    + with_positions(draft, doubts(draft, hits, fitted.forms))
    + with_positions(draft, unrecognized)
    + overruns(fitted, max_chars)
}

fn overruns(fitted: Paged, max_chars: Size) -> List<Text> {
  proved require paging.is_measured(fitted, max_chars)
  claim result == overrun_lines(fitted.lines, max_chars, fitted.lines.size)

  var report = List<Text>()
  for index, over in fitted.overruns {
    if over > 0 {
      place = if fitted.lines.size > 1 { " on page {index + 1}" } else { "" }
      unit = if over == 1 { "character" } else { "characters" }
      report.push("overrun{place}: {over} {unit} over the budget of {max_chars}")
    }
  }

  report
}

spec fn notice_lines(draft: [u8], notices: [Notice]) -> [[u8]] {
  notices.map(notice => line_at(draft, notice.start, notice.kind, notice.message))
}

spec fn are_in_order(draft: [u8], notices: [Notice]) -> Bool {
  every index, notice in notices {
    draft.is_boundary(notice.start) and if index > 0 { notices[index - 1].start <= notice.start }
  }
}

fn fallbacks(draft: Str, hits: [Hit], forms: [Form]) -> List<Notice> {
  proved require search.are_in_order(draft, hits), forms.size == hits.size
  claim are_in_order(draft, result)
  claim notice_lines(draft, result) == fallback_lines(draft, hits, forms, hits.size)

  var notices = List<Notice>()
  for index, hit in hits {
    invariant if notices.last() is some(last) { last.start <= search.gap_start(hits, index) }

    entry = hit.entry
    if forms[index] is :short and entry.short != entry.full {
      message = "{entry.abbreviation} is written as \"{entry.short}\", not \"{entry.full}\""
      notices.push(Notice { start: hit.start, kind: "fallback", message })
    }
  }

  notices
}

fn doubts(draft: Str, hits: [Hit], forms: [Form]) -> List<Notice> {
  proved require search.are_in_order(draft, hits), forms.size == hits.size
  claim are_in_order(draft, result)
  claim notice_lines(draft, result) == doubtful_lines(draft, hits, forms, hits.size)

  var notices = List<Notice>()
  for index, hit in hits {
    invariant if notices.last() is some(last) { last.start <= search.gap_start(hits, index) }

    entry = hit.entry
    table_form: Str = if forms[index] is :full { entry.full } else { entry.short }
    if compound.is_in_a_compound(draft, hits, hit) and table_form != entry.abbreviation {
      message = "{entry.abbreviation} is written as \"{table_form}\", but is joined to another word"
      notices.push(Notice { start: hit.start, kind: "doubtful", message })
    }
  }

  notices
}

// The notices have to be in order, so that the draft's characters are counted only once.
fn with_positions(draft: Str, notices: [Notice]) -> List<Text> {
  proved require are_in_order(draft, notices)
  claim result == notice_lines(draft, notices)

  var report = List<Text>(), at = 0, position = 1
  for notice in notices {
    invariant 0 <= at <= draft.size and position == draft.bytes[..at].char_count() + 1

    position += draft[at..notice.start].char_count()
    prove draft.bytes[..notice.start] == draft.bytes[..at] + draft.bytes[at..notice.start]
    at = notice.start
    report.push("{notice.kind} at character {position}: {notice.message}")
  }

  report
}
