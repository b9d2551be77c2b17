// Tells the desk what to look at before the crawl airs.
import ./crawl { Crawl }
import ./glossary { Entry }
import ./search { Hit }
import ./shorthand

// Something to say about the place in the draft that begins at the byte offset `start`.
type Notice { start: Size, kind: Str, message: Text }

// Returns a line for each fallback, then for each unrecognized word, and then for any overrun.
pub fn lines(
  draft: Str,
  entries: [Entry],
  hits: [Hit],
  fitted: Crawl,
  max_chars: Size,
) -> List<Text> {
  proved require search.are_in_order(draft, hits)

  unrecognized = shorthand.unrecognized(draft, entries, hits)
    .map(word => Notice { start: word.start, kind: "unrecognized", message: word.text })
  var report = with_positions(draft, fallbacks(hits, fitted)) + with_positions(draft, unrecognized)
  if fitted.overrun > 0 {
    unit = if fitted.overrun == 1 { "character" } else { "characters" }
    report.push("overrun: {fitted.overrun} {unit} over the budget of {max_chars}")
  }

  report
}

fn fallbacks(hits: [Hit], fitted: Crawl) -> List<Notice> {
  var notices = List<Notice>()
  for index, hit in hits {
    entry = hit.entry
    if fitted.forms[index] is :short and entry.short != entry.full {
      message = "{entry.abbreviation} is written as \"{entry.short}\", not \"{entry.full}\""
      notices.push(Notice { start: hit.start, kind: "fallback", message })
    }
  }

  notices
}

// The notices have to be in order, so that the draft's characters are counted only once.
fn with_positions(draft: Str, notices: [Notice]) -> List<Text> {
  var report = List<Text>(), at = 0, position = 1
  for notice in notices {
    position += draft[at..notice.start].char_count()
    at = notice.start
    report.push("{notice.kind} at character {position}: {notice.message}")
  }

  report
}
