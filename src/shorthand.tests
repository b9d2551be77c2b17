import ./properties { chars_with }

const desk_table = """
  abbreviation,full,short
  EVAC,EVACUATE,LEAVE
  SVR TSTM,SEVERE THUNDERSTORM,T-STORM
  PLK,Polk County,POLK
  AMES,AMES,AMES
  OR,OREGON,ORE
  EL,ÉL,ÉL
  ACTS,ACTIVITIES,ACTS
  """

fn listed(draft: Str) -> Text {
  entries = glossary.parse(desk_table)
  unrecognized(draft, entries, search.find_hits(draft, entries)).map(word => word.text).join(" ")
}

const alphabet = "ABCDEFGHIJKLMNOPQRSTUVWXYZ"

const no_table: Vocabulary = Vocabulary([])

fn is_listed_alone(word: Str) -> Bool { no_table.is_shorthand(word) }

test "a word in capitals is listed each time, unless it's expanded or plain" {
  expect listed("SVR TSTM WRNG FOR N AREA, EVAC NOW. WRNG!") == "WRNG N WRNG"
  expect listed("EVACUEES DON’T DRIVE ON THE COUNTY'S ROADS") == ""
  expect listed("INS AÑO") == "INS AÑO"
}

test "the table's full forms are plain, and a row can vouch for a name" {
  expect listed("POLK AND AMES AND BOONE") == "BOONE"
}

test "part of an entry, or an entry that's run into another word, is listed" {
  expect listed("SVR  TSTM EVAC9 EVAC.NOW EVAC'S") == "SVR TSTM EVAC9 EVAC.NOW EVAC'S"
}

test "with small letters, a word is listed if it has no vowel or is an abbreviation" {
  expect listed("Residents by Boone cnty Hwy 9 should evac, per NWS") == "cnty Hwy evac NWS"
  expect listed("避難 está") == ""
}

test "an abbreviation that's run into small letters is listed" {
  expect listed("Leave now.EVAC by the EVACs route, Evac9") == "now.EVAC EVACs Evac9"
  expect listed("Ev\u{ad}ac the cn\u{ad}ty") == "Ev\u{ad}ac cn\u{ad}ty"
}

test "the table's shorthand never airs as typed without the desk being told" {
  abbreviation = each("EVAC", "Rte", "ÁVE", "I80", "4WD", "GOV'T", "O’Fal", "N.E", "U.S.1A")
  entries = [Entry { abbreviation, full: "-", short: "-" }]
  typed = each(abbreviation, unicode.lower(abbreviation), unicode.upper(abbreviation))
  front = each("", "now.", "l’", "a-", "9.", "exit4", "a٣")
  back = each("", "s", "'s", "'d", ".now", ".9", "s.Go", "/a", "9a", "s9", "\u{ff0e}a")
  draft = "Go {front}{typed}{back} now"

  hits = search.find_hits(draft, entries)
  expect hits.size == 1 or unrecognized(draft, entries, hits).any(word => word.text.contains(typed))
}

test "an abbreviation that touches a number is listed" {
  word = each("evac9", "9Evac", "Exit9evacs", "evac٣")
  expect listed("Go {word} now") == word
}

test "an abbreviation is noticed even where it overlaps one that isn't set apart" {
  vocabulary =
    Vocabulary(["E9E", "E9E9EO"].map(abbreviation => Entry { abbreviation, full: "-", short: "-" }))
  expect vocabulary.is_shorthand(each("oe9e9e", "oe9e9e9oo", "e9e9eoo"))
  expect not vocabulary.is_shorthand("oe9e9eo")
}

test "words that are too large for one search are found just the same" {
  sought: List<Text> = ["E", "É9", "E9E", "E.É", "ES"]
  expect Finder(sought) is :all_at_once(_)
  expect Finder.one_by_one(sought).finds_in("O.É9S")

  glyphs = ["", "E", "É", "S", "9", "."]
  var keys: List<Text> = [""]
  for _ in 0..5 {
    keys = keys.flat_map(key => glyphs.map(glyph => key + glyph))
  }

  from = each(0..sought.size)
  (quick, slow) = (Finder(sought[from..]), Finder.one_by_one(sought[from..]))
  expect keys.first_where(key => quick.finds_in(key) != slow.finds_in(key)) is none
}

test "no number, ordinal or time in an abbreviation gets another word listed" {
  number = each("9", "101", "٣", "5TH", "9PM")
  vocabulary = Vocabulary([Entry { abbreviation: "RTE {number}", full: "-", short: "-" }])
  word = each("{number}.Avoid", "exit.{number}", "exit’{number}s")
  expect not vocabulary.is_shorthand(word)
  expect vocabulary.is_shorthand(word.replace(number, "Rte"))
}

test "no invisible character changes whether a word is listed" {
  vocabulary = Vocabulary(glossary.parse(desk_table))
  (front, back) = each(("ev", "ac"), ("cn", "ty"), ("NO", "W"), ("5", "TH"), ("Bo", "one"))
  is_listed = vocabulary.is_shorthand("{front}{back}")
  unseen = chars_with("Default_Ignorable_Code_Point").filter(char => char != '\u{200b}')
  expect unseen.all(char => vocabulary.is_shorthand("{front}{char}{back}") == is_listed)
}

test "a word isn't listed just for containing an abbreviation, or a plain word that's one" {
  expect listed("Elm evacuees medevac. Ames.or9 Polks") == ""
}

test "a plain word isn't listed just because an abbreviation is spelled like it" {
  expect listed("Ames or Polk") == ""
}

test "numbers, ordinals and times aren't shorthand, but units are" {
  expect listed("9 1.75 5TH 2nd 9PM 9:30 P.M. 60MPH 2IN I80 ST") == "60MPH 2IN I80 ST"
}

test "the plural of a plain word is plain, if that word has three letters" {
  expect listed("CARS PETS DAMS ROADS POLKS") == ""
  expect listed("INS ORS ÉLS A.MS CARSS CNTYS") == "INS ORS ÉLS A.MS CARSS CNTYS"
}

test "an abbreviation in the wrong case is listed even if it could be a plural" {
  expect listed("acts") == "acts"
}

test "a possessive is as plain as its word, however short" {
  expect listed("IT'S HE’S Polk's it's CNTY'S nws’s") == "CNTY'S nws’s"
}

test "a word is as plain with any other apostrophe" {
  mark = each("‘", "‛", "`", "´", "′", "＇")
  expect listed("DON{mark}T USE POLK{mark}S OR CNTY{mark}S") == "CNTY{mark}S"
}

test "of all two letters after a number, only those of an ordinal or a time pass" {
  var passed = List<Text>()
  for first in alphabet.chars {
    for second in alphabet.chars {
      if not is_listed_alone("10{first}{second}") { passed.push("{first}{second}") }
    }
  }

  expect passed == ["AM", "PM", "TH"]
  expect listed("1ST 3RD 9AM 9am 9A.M. 9:30p.m. 1.5TH 10FT 10ft 9STS X9TH TH")
    == "10FT 10ft 9STS X9TH TH"
}

test "each number passes with the ending that it's spoken with, and no other" {
  spoken = "hundredth first second third fourth fifth sixth seventh eighth ninth tenth eleventh"
    + " twelfth thirteenth fourteenth fifteenth sixteenth seventeenth eighteenth nineteenth"
  front = each("", "0", "1.", "99999999999999999999")
  for number in 0..=1200 {
    last_word = spoken.words().list()[if number % 100 < 20 { number % 100 } else { number % 10 }]
    passed =
      ["st", "nd", "rd", "th"].filter(ending => not is_listed_alone("{front}{number}{ending}"))
    expect (number, passed) == (number, [last_word.last_bytes(2)])
  }
}

test "an ending that isn't right after its digits makes no ordinal, but still makes a time" {
  number = each("1", "2", "3", "9", "11")
  expect is_listed_alone("{number}.{each("ST", "ND", "RD", "TH")}")
  expect not is_listed_alone("{number}.{each("AM", "PM", "A.M", "P.M")}")
}

test "of all letters, only the five vowels make a word with small letters pass" {
  passed = alphabet.char_list().filter(letter => not is_listed_alone("zz{letter}z"))
  expect passed == ['A', 'E', 'I', 'O', 'U']
  expect listed("Smith trust Lynn") == "Lynn"
}

test "no common word is listed, in capitals or in small letters" {
  expect listed(common_words) == "" and listed(common_words.lower_ascii()) == ""
}
