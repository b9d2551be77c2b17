fn entries_for(abbreviations: [Str]) -> List<Entry> {
  abbreviations.map(abbreviation => Entry { abbreviation, full: "-", short: "-" })
}

// Returns the draft with brackets around each hit.
fn marked(draft: Str, abbreviations: [Str]) -> Text {
  entries = entries_for(abbreviations)
  var text = "", at = 0
  for hit in find_hits(draft, entries) {
    text.add("{draft[at..hit.start]}[{hit.entry.abbreviation}]")
    at = hit.end
  }

  text + draft[at..]
}

test "an abbreviation is found only as a whole word, in its own case" {
  expect marked("EVAC EVACUEE MEDEVAC evac (EVAC).", ["EVAC"])
    == "[EVAC] EVACUEE MEDEVAC evac ([EVAC])."
  expect marked("S OF U.S. 9, THE COUNTY'S EDGE", ["S"]) == "[S] OF U.S. 9, THE COUNTY'S EDGE"
  expect marked("AÑO ÑO—ÑO", ["ÑO", "O"]) == "AÑO [ÑO]—[ÑO]"
}

test "punctuation in an abbreviation doesn't let it touch a word" {
  expect marked("W/ HAIL W/HAIL A&B & C", ["W/", "&"]) == "[W/] HAIL W/HAIL A&B [&] C"
}

test "an abbreviation is found right beside an emoji" {
  emoji = each("⚠\u{fe0f}", "ℹ\u{fe0f}", "1\u{fe0f}\u{20e3}")
  expect marked("{emoji}TOR WRNG", ["TOR WRNG", "WRNG"]) == "{emoji}[TOR WRNG]"
}

test "an apostrophe keeps its word whole, whichever key it was typed with" {
  mark = each("‘", "`", "´")
  expect marked("DON{mark}T ENTER COUNTY{mark}S PARKS", ["T", "S"])
    == "DON{mark}T ENTER COUNTY{mark}S PARKS"
}

test "the longest entry wins, wherever it is in the table" {
  expect marked("SVR TSTM WRNG, SVR TSTM", ["SVR", "SVR TSTM WRNG", "SVR TSTM", "WRNG"])
    == "[SVR TSTM WRNG], [SVR TSTM]"
}

test "a longer entry that stops inside a word doesn't hide the others" {
  expect marked("EVAC RTES", ["EVAC RTE", "EVAC R", "EVAC", "RTES"]) == "[EVAC] [RTES]"
  expect marked("EVAC RTE 95", ["EVAC RTE 9", "EVAC RTE", "EVAC"]) == "[EVAC RTE] 95"
  expect marked("MEDEVAC RTE", ["EVAC RTE", "RTE"]) == "MEDEVAC [RTE]"
}

test "of two entries that overlap, the earlier wins" {
  expect marked("SVR TSTM WRNG", ["TSTM WRNG", "SVR TSTM"]) == "[SVR TSTM] WRNG"
}

test "an empty draft or table has no hits" {
  expect marked("", ["EVAC"]) == ""
  expect marked("EVAC", []) == "EVAC"
}

test "an empty abbreviation can't be searched for" {
  expect marked("EVAC", [""]) fails Unsearchable {}
}
