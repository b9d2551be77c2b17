import ./glossary

const desk_table = """
  abbreviation,full,short
  EVAC,EVACUATE,LEAVE
  RTE,ROUTE,RT
  HR,HOUR,60 MIN
  CYN,CAÑÓN,CAÑ
  GO,EVAC RTE,EVAC
  """

// Returns the text for air, and its overrun.
fn fitted(draft: Str, max_chars: Size) -> (Text, Int) {
  entries = glossary.parse(desk_table)
  crawl = fit(draft, search.find_hits(draft, entries), max_chars)
  (crawl.text, crawl.overrun)
}

test "full forms are used down to the last character of the budget" {
  expect fitted("EVAC RTE 9", each(16, 1000)) == ("EVACUATE ROUTE 9", 0)
  expect fitted("", 0) == ("", 0)
}

test "later expansions fall back first" {
  expect fitted("EVAC RTE 9", each(15, 13)) == ("EVACUATE RT 9", 0)
  expect fitted("EVAC RTE 9", each(12, 10)) == ("LEAVE RT 9", 0)
}

test "a crawl that can't fit is written whole and short, with its overrun" {
  expect fitted("EVAC RTE 9", 9) == ("LEAVE RT 9", 1)
  expect fitted("EVAC RTE 9", 0) == ("LEAVE RT 9", 10)
  expect fitted("STAY IN", 5) == ("STAY IN", 2)
}

test "a mix of forms is found where neither all full nor all short would fit" {
  expect fitted("EVAC 1 HR", 12) == ("LEAVE 1 HOUR", 0)
  expect fitted("EVAC 1 HR", 11) == ("LEAVE 1 60 MIN", 3)
}

test "the budget counts characters, and not bytes" {
  expect fitted("— CYN", 7) == ("— CAÑÓN", 0)
  expect fitted("— CYN", 6) == ("— CAÑ", 0)
  expect fitted("— CYN", 4) == ("— CAÑ", 1)
}

test "an expansion isn't searched again" {
  expect fitted("GO", 100) == ("EVAC RTE", 0)
  expect fitted("GO", 4) == ("EVAC", 0)
}
