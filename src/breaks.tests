import ./glossary
import ./properties { chars_with }

const desk_table = """
  abbreviation,full,short
  TOR WRNG,TORNADO WARNING,TORNADO WARNING
  ST.,SAINT,ST.
  CNTY,COUNTY,CO.
  #,NUMBER,NO
  I95,THE TURNPIKE,THE PIKE
  """

fn pieces_of(draft: Str) -> List<Piece> {
  entries = glossary.parse(desk_table)
  split(draft, search.find_hits(draft, entries))
}

// The draft with a bar in place of each break.
fn barred(draft: Str) -> Text {
  pieces_of(draft).map(piece => draft[piece.start..piece.end]).join("|")
}

fn sentence_ends(draft: Str) -> List<Text> {
  pieces_of(draft)
    .filter(piece => piece.ends_sentence)
    .map(piece => copy draft[piece.start..piece.end])
}

test "a page may break at a space, but not inside an abbreviation" {
  expect barred("NEW TOR WRNG FOR POLK") == "NEW|TOR WRNG|FOR|POLK"
  expect barred("TOR WRNGS") == "TOR|WRNGS"
  expect barred("NB/SB-ONLY") == "NB/SB-ONLY"
}

test "a digit stays with a letter on either side of it" {
  expect barred("TAKE RTE 9 UNTIL 9:45 PM TODAY") == "TAKE|RTE 9 UNTIL 9:45 PM|TODAY"
  expect barred("ж 9 避 𐐨 0") == "ж 9 避|𐐨 0"
  expect barred("9 9 - 9, A ٣ E\u{301} 9") == "9|9|-|9,|A|٣|E\u{301}|9"
}

test "a letter of any script holds on to a digit" {
  for char in chars_with("Letter") { expect split("{char} 9 {char}", []).size == 1 }
}

test "digits and letters are those of the draft, and not of the forms" {
  expect barred("# 9") == "#|9"
  expect barred("I95 NORTH") == "I95 NORTH"
}

test "a sentence ends with a mark that's part of no abbreviation" {
  expect sentence_ends("GO. NOW! WHY? SO, AT: IT") == ["GO.", "NOW!", "WHY?"]
  expect sentence_ends("ST. PAUL CNTY IN CNTY. \"GO.\" U.S. A") == ["CNTY.", "U.S."]
}

test "a piece knows how many hits come before it" {
  expect pieces_of("CNTY/CNTY IN ST. PAUL").map(piece => piece.first_hit) == [0, 2, 2, 3]
}
