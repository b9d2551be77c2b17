import ./glossary
import ./paging

const desk_table = """
  abbreviation,full,short
  EVAC,EVACUATE,LEAVE
  RTE,ROUTE,RT
  HR,HOUR,60 MIN
  CYN,CAÑÓN,CAÑ
  GO,EVAC RTE,EVAC
  CNTY,COUNTY,CO.
  PM,P.M.,PM
  MT,MTN,MT.
  MORE,AND SO ON...,ETC.
  #,NO.,NO.
  .5,.50,.5
  *,..,..
  WIDE,W\u{ff0e},W.\u{200e}
  """

// Returns the text for air, and its overrun as `paging` measures it.
fn fitted(draft: Str, max_chars: Size) -> (Text, Int) {
  entries = glossary.parse(desk_table)
  hits = search.find_hits(draft, entries)
  line = fit(draft, hits, max_chars)
  overrun = paging.fit(draft, hits, max_chars, 1).overruns[0]
  expect line.fits == (overrun == 0)
  (line.text, overrun)
}

test "full forms are used down to the last character of the budget" {
  expect fitted("EVAC RTE 9", each(16, 1000)) == ("EVACUATE ROUTE 9", 0)
  expect fitted("", 0) == ("", 0)
}

test "later expansions fall back first" {
  expect fitted("EVAC RTE 9", each(15, 13)) == ("EVACUATE RT 9", 0)
  expect fitted("EVAC RTE 9", each(12, 10)) == ("LEAVE RT 9", 0)
}

test "a crawl that can't fit is written whole and short, with its overrun" {
  expect fitted("EVAC RTE 9", 9) == ("LEAVE RT 9", 1)
  expect fitted("EVAC RTE 9", 0) == ("LEAVE RT 9", 10)
  expect fitted("STAY IN", 5) == ("STAY IN", 2)
}

test "a mix of forms is found where neither all full nor all short would fit" {
  expect fitted("EVAC 1 HR", 12) == ("LEAVE 1 HOUR", 0)
  expect fitted("EVAC 1 HR", 11) == ("LEAVE 1 60 MIN", 3)
}

test "the budget counts characters, and not bytes" {
  expect fitted("— CYN", 7) == ("— CAÑÓN", 0)
  expect fitted("— CYN", 6) == ("— CAÑ", 0)
  expect fitted("— CYN", 4) == ("— CAÑ", 1)
}

test "an expansion isn't searched again" {
  expect fitted("GO", 100) == ("EVAC RTE", 0)
  expect fitted("GO", 4) == ("EVAC", 0)
}

test "a form loses its last period before one of the draft's, and only that one" {
  expect fitted("9 PM.", 100) == ("9 P.M.", 0)
  expect fitted("CNTY.", 6) == ("CO.", 0)
  expect fitted("PM.. PM...", 100) == ("P.M.. P.M...", 0)
  expect fitted("MORE.", 100) == ("AND SO ON...", 0)
}

test "a form keeps its period before anything else" {
  after = each("", ",", "!", ").", " .", "…", "\u{2024}", "\u{fe52}", "\u{ff0e}", "\u{200e}.")
  expect fitted("PM{after}", 100) == ("P.M.{after}", 0)
}

test "a form keeps its period before one that's part of an abbreviation" {
  expect fitted("#.5 #. 6", 100) == ("NO..50 NO. 6", 0)
}

test "a form that doesn't end in an ordinary period airs whole" {
  expect fitted("WIDE.", 100) == ("W\u{ff0e}.", 0)
  expect fitted("WIDE.", 0) == ("W.\u{200e}.", 4)
}

test "a form that's only two periods still airs one of them" {
  expect fitted("*.", 2) == ("..", 0)
  expect fitted("#*.", 100) == ("NO...", 0)
}

test "a dropped period doesn't count against the budget" {
  expect fitted("9 PM.", 6) == ("9 P.M.", 0)
  expect fitted("EVAC CNTY.", 12) == ("EVACUATE CO.", 0)
  expect fitted("EVAC PM.", 11) == ("LEAVE PM.", 0)
  expect fitted("CNTY.", 2) == ("CO.", 1)
}

test "a form that's shorter only once its period is dropped makes room" {
  expect fitted("MT.", 3) == ("MT.", 0)
  expect fitted("EVAC MT.", 12) == ("EVACUATE MT.", 0)
}
