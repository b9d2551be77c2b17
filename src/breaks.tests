import ./glossary
import ./properties { chars_with }

const desk_table = """
  abbreviation,full,short
  TOR WRNG,TORNADO WARNING,TORNADO WARNING
  ST.,SAINT,ST.
  CNTY,COUNTY,CO.
  #,NUMBER,NO
  I95,THE TURNPIKE,THE PIKE
  PLS DO NOT,PLEASE REFUSE TO,REFUSE TO
  DNT,DO NOT,DON'T
  """

fn pieces_of(draft: Str) -> List<Piece> {
  entries = glossary.parse(desk_table)
  split(draft, search.find_hits(draft, entries))
}

// The draft with a bar in place of each break.
fn barred(draft: Str) -> Text {
  pieces_of(draft).map(piece => draft[piece.start..piece.end]).join("|")
}

fn sentence_ends(draft: Str) -> List<Text> {
  pieces_of(draft)
    .filter(piece => piece.ends_sentence)
    .map(piece => copy draft[piece.start..piece.end])
}

test "a page may break at a space, but not inside an abbreviation" {
  expect barred("NEW TOR WRNG FOR POLK") == "NEW|TOR WRNG|FOR|POLK"
  expect barred("TOR WRNGS") == "TOR|WRNGS"
  expect barred("NB/SB-ONLY") == "NB/SB-ONLY"
}

test "a digit stays with a letter on either side of it" {
  expect barred("TAKE RTE 9 UNTIL 9:45 PM TODAY") == "TAKE|RTE 9 UNTIL 9:45 PM|TODAY"
  expect barred("ж 9 避 𐐨 0") == "ж 9 避|𐐨 0"
  expect barred("9 9 - 9, A ٣ E\u{301} 9") == "9 9|-|9,|A|٣|E\u{301}|9"
}

test "a digit stays with a digit, but only if both are 0 to 9 and right beside the space" {
  (left, right) = (each(0..=9), each(0..=9))
  expect barred("({left} {right})") == "({left} {right})"
  expect barred("{left}, {right} ({left}) {right} ٣ {left}")
    == "{left},|{right}|({left})|{right}|٣|{left}"
}

test "a letter of any script holds on to a digit" {
  for char in chars_with("Letter") { expect split("{char} 9 {char}", []).size == 1 }
}

test "digits and letters are those of the draft, and not of the forms" {
  expect barred("# 9") == "#|9"
  expect barred("I95 NORTH") == "I95 NORTH"
  expect barred("I95 2") == "I95 2"
}

const negative_words: List<Str> = ["NO", "NOT", "NEVER", "CANNOT", "DON'T", "DON’T"]

test "a negative stays with what follows it, in any mix of capitals" {
  var typed = ""
  for char in each(negative_words).chars { typed.push_char(each(char, char.lower_ascii())) }
  for front in ["", "(", "'", "YES/", "WAIT...", "—", "é\u{200b}"] {
    expect barred("{front}{typed} GO OUT") == "{front}{typed} GO|OUT"
    expect barred("WE {front}{typed} {typed} - GO") == "WE|{front}{typed} {typed} -|GO"
  }
}

test "a negative holds nothing if it's part of a word, or isn't right before the space" {
  word = each(negative_words)
  for front in ["K", "é", "9", "A.", "L’", "K\u{ad}"] {
    expect barred("{front}{word} GO") == "{front}{word}|GO"
  }

  for back in [".", ",", ")", "S", "é", "'S", "\u{200e}"] {
    expect barred("{word}{back} GO") == "{word}{back}|GO"
  }
}

test "negatives are those of the draft, matched or not, and only those five" {
  expect barred("PLS DO NOT GO OUT") == "PLS DO NOT GO|OUT"
  expect barred("DNT GO") == "DNT|GO"
  expect barred("CAN'T WON'T DONT DON`T NONE NOR GO") == "CAN'T|WON'T|DONT|DON`T|NONE|NOR|GO"
}

test "a sentence ends with a mark that's part of no abbreviation" {
  expect sentence_ends("GO. NOW! WHY? SO, AT: IT") == ["GO.", "NOW!", "WHY?"]
  expect sentence_ends("ST. PAUL CNTY IN CNTY. \"GO.\" U.S. A") == ["CNTY.", "U.S."]
}

test "a piece knows how many hits come before it" {
  expect pieces_of("CNTY/CNTY IN ST. PAUL").map(piece => piece.first_hit) == [0, 2, 2, 3]
}
