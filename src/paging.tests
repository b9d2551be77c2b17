import ./glossary

const desk_table = """
  abbreviation,full,short
  EVAC,EVACUATE,LEAVE
  RTE,ROUTE,RT
  HR,HOUR,60 MIN
  CYN,CAÑÓN,CAÑ
  FF WRNG,FLASH FLOOD WARNING,FLOOD WARNING
  PM,P.M.,PM
  MT,MTN,MT.
  """

fn paged(draft: Str, max_chars: Size, max_pages: PageCount) -> List<Text> {
  entries = glossary.parse(desk_table)
  fit(draft, search.find_hits(draft, entries), max_chars, max_pages).lines
}

test "a crawl that fits one line has no label, even if it has to fall back" {
  expect paged("EVAC RTE 9", 16, 9) == ["EVACUATE ROUTE 9"]
  expect paged("EVAC RTE 9", 10, 9) == ["LEAVE RT 9"]
}

test "a crawl with no break, or with one page allowed, overruns as one line" {
  expect paged("EVAC RTE 9", 9, 1) == ["LEAVE RT 9"]
  expect paged("RTE 9 FF WRNG", 9, 9) == ["RT 9 FLOOD WARNING"]
}

test "fewer pages come before full forms" {
  expect paged("EVAC EVAC EVAC EVAC", 17, 9) == ["(1/2) LEAVE LEAVE", "(2/2) LEAVE LEAVE"]
}

test "later expansions fall back first, and only until the pages fit" {
  expect paged("EVAC EVAC EVAC EVAC", 20, 9) == ["(1/2) EVACUATE LEAVE", "(2/2) LEAVE LEAVE"]
  expect paged("EVAC AWAY FROM THE RTE", 19, 9) == ["(1/2) EVACUATE AWAY", "(2/2) FROM THE RT"]
  expect paged("EVAC AWAY FROM THE RTE", 20, 9) == ["(1/2) EVACUATE AWAY", "(2/2) FROM THE ROUTE"]
}

test "a later expansion falls back even if its own page has room" {
  expect paged("FF WRNG CANYONS RTE", 19, 9) == ["(1/2) FLOOD WARNING", "(2/2) CANYONS RT"]
}

test "a short form that's longer is used only in an overrun" {
  expect paged("EVAC 1 HR EVAC", 18, 1) == ["LEAVE 1 HOUR LEAVE"]
  expect paged("EVAC 1 HR EVAC SOON", 18, 2) == ["(1/2) LEAVE 1 HOUR", "(2/2) LEAVE SOON"]
  expect paged("EVAC 1 HR EVAC SOON", 17, 2) == ["(1/2) LEAVE 1 60 MIN", "(2/2) LEAVE SOON"]
}

test "a page counts characters, and not bytes" {
  expect paged("— CYN — CYN — CYN", 13, 3) == ["(1/3) — CAÑÓN", "(2/3) — CAÑÓN", "(3/3) — CAÑÓN"]
}

test "the ninth page is the last" {
  draft = "A B C D E F G H I"
  expect paged(draft, 7, 9).last() == "(9/9) I"
  expect paged("{draft} J", 7, 9).last() == "(9/9) I J"
}

test "a dropped period doesn't count against a page" {
  expect paged("GO BY 9 PM. SOON AFTER", 18, 9) == ["(1/2) GO BY 9 P.M.", "(2/2) SOON AFTER"]
  expect paged("EVAC NOW AVOID THE MT.", 19, 9) == ["(1/2) EVACUATE NOW", "(2/2) AVOID THE MT."]
}
