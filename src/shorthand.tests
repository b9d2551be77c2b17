const desk_table = """
  abbreviation,full,short
  EVAC,EVACUATE,LEAVE
  SVR TSTM,SEVERE THUNDERSTORM,T-STORM
  PLK,Polk County,POLK
  AMES,AMES,AMES
  OR,OREGON,ORE
  """

fn listed(draft: Str) -> Text {
  entries = glossary.parse(desk_table)
  unrecognized(draft, entries, search.find_hits(draft, entries)).map(word => word.text).join(" ")
}

test "a word in capitals is listed each time, unless it's expanded or plain" {
  expect listed("SVR TSTM WRNG FOR N AREA, EVAC NOW. WRNG!") == "WRNG N WRNG"
  expect listed("EVACUEES DON’T DRIVE ON THE COUNTY'S ROADS") == ""
  expect listed("INS AÑO") == "INS AÑO"
}

test "the table's full forms are plain, and a row can vouch for a name" {
  expect listed("POLK AND AMES AND BOONE") == "BOONE"
}

test "part of an entry, or an entry that's run into another word, is listed" {
  expect listed("SVR  TSTM EVAC9 EVAC.NOW EVAC'S") == "SVR TSTM EVAC9 EVAC.NOW EVAC'S"
}

test "with small letters, a word is listed if it has no vowel or is an abbreviation" {
  expect listed("Residents by Boone cnty Hwy 9 should evac, per NWS") == "cnty Hwy evac NWS"
  expect listed("避難 está") == ""
}

test "a plain word isn't listed just because an abbreviation is spelled like it" {
  expect listed("Ames or Polk") == ""
}

test "numbers, ordinals and times aren't shorthand, but units are" {
  expect listed("9 1.75 5TH 2nd 9PM 9:30 P.M. 60MPH 2IN I80 ST") == "60MPH 2IN I80 ST"
}
