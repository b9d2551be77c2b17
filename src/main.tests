// These tests run the real main on a simulated machine.
import server/scenarios { CommandResult, run_command, start_command, write_file }
import ./command/harness { csv_of, desk_rows, expand, road_rows }
import ./command/model { Row, refused }
import ./properties { chars_with }

// Runs the scene on a new machine that has the command and these files.
pub fn with_tool(files: [(Str, [u8])], scene: fn()) {
  scenarios.run(main, autostart: false, files: files, scene)
}

// For a test that spells out its own command line.
fn with_desk_files(scene: fn()) {
  with_tool([("desk.csv", csv_of(desk_rows)), ("draft.txt", "EVAC RTE 9\n")], scene)
}

test "the draft comes from a file or from standard input" with scenarios {
  aired = CommandResult { stdout: "EVACUATE ROUTE 9\n" }
  with_desk_files(() => {
    expect run_command("-t desk.csv -b 16 draft.txt") == aired
    expect run_command("-t desk.csv -b 16 -", input: "EVAC RTE 9") == aired
  })

  expect expand(desk_rows, "EVAC RTE 9\r\n", 16) == aired
  expect expand(desk_rows, "SVR TSTM\nWRNG\n", 80)
    == CommandResult { stdout: "SEVERE THUNDERSTORM WARNING\n" }
  expect expand(desk_rows, "", 0) == refused("the draft is empty")
}

test "positions count the characters of the joined draft" with scenarios {
  expect expand(desk_rows, "\u{feff} ÉVAC?\r\n\r\nEVAC;\rRTE\u{2028}9\n", 17) == CommandResult {
    stdout: "ÉVAC? LEAVE; RT 9\n",
    stderr: """
      fallback at character 7: EVAC is written as "LEAVE", not "EVACUATE"
      fallback at character 13: RTE is written as "RT", not "ROUTE"
      unrecognized at character 1: ÉVAC

      """,
  }
}

test "spacing in the draft doesn't hide an entry" with scenarios {
  rows = [
    Row("ST", "STREET", "ST"),
    Row("ST LOUIS", "SAINT LOUIS", "ST LOUIS"),
    Row("WRNG", "WARNING", "WARNING"),
    Row("TOR WRNG", "TORNADO WARNING", "TORNADO WARNING"),
    Row("CNTY", "COUNTY", "CO."),
  ]
  expect expand(rows, "  TOR  WRNG\tFOR ST\u{a0}LOUIS \u{a0} CNTY\n", 38)
    == CommandResult { stdout: "TORNADO WARNING FOR SAINT LOUIS COUNTY\n" }
}

test "spacing in the table doesn't hide an entry" with scenarios {
  rows = [
    Row("ST", "STREET", "ST"),
    Row("ST\u{a0} LOUIS", "SAINT LOUIS", "ST LOUIS"),
    Row("EVAC", "EVACUATE", "LEAVE"),
  ]
  expect expand(rows, "EVAC    ST LOUIS\n", 19) == CommandResult {
    stdout: "EVACUATE ST LOUIS\n",
    stderr: "fallback at character 6: ST LOUIS is written as \"ST LOUIS\", not \"SAINT LOUIS\"\n",
  }
}

test "no kind or amount of white space changes the crawl or its report" with scenarios {
  typed = "SVR TSTM WRNG BRDG EVAC RTE 9"
  budget = each(55, 46, 10)
  usual = expand(desk_rows, typed, budget)
  for char in chars_with("White_Space") {
    for gap in ["{char}", "{char} {char}"] {
      expect expand(desk_rows, "{gap}{typed.replace(" ", gap)}{gap}", budget) == usual
    }
  }
}

test "an overrun is reported, and the crawl is still written" with scenarios {
  expect expand(desk_rows, "SVR", 5) == CommandResult {
    exit_code: 1,
    stdout: "SEVERE\n",
    stderr: "overrun: 1 character over the budget of 5\n",
  }
}

test "every fallback is listed, with its place in the draft" with scenarios {
  expect expand(desk_rows, "RTE 9 — EVAC RTE 4", 21) == CommandResult {
    stdout: "ROUTE 9 — LEAVE RT 4\n",
    stderr: """
      fallback at character 9: EVAC is written as "LEAVE", not "EVACUATE"
      fallback at character 14: RTE is written as "RT", not "ROUTE"

      """,
  }
}

test "an overrun lists its fallbacks, but not an entry whose two forms are the same"
    with scenarios {
  expect expand(desk_rows, "SVR EVAC", 10) == CommandResult {
    exit_code: 1,
    stdout: "SEVERE LEAVE\n",
    stderr: """
      fallback at character 5: EVAC is written as "LEAVE", not "EVACUATE"
      overrun: 2 characters over the budget of 10

      """,
  }
}

test "unrecognized shorthand is listed, and airs as it was typed" with scenarios {
  expect expand(desk_rows, "EVAC CNTY RTE 9 TO HWY 4", 27) == CommandResult {
    stdout: "EVACUATE CNTY RT 9 TO HWY 4\n",
    stderr: """
      fallback at character 11: RTE is written as "RT", not "ROUTE"
      unrecognized at character 6: CNTY
      unrecognized at character 20: HWY

      """,
  }
}

test "a number from an abbreviation isn't shorthand when it's run into a word" with scenarios {
  expect expand([Row("RTE 9", "COAST ROAD", "COAST RD")], "Use exit 9.Avoid RTE 9\n", 80)
    == CommandResult { stdout: "Use exit 9.Avoid COAST ROAD\n" }
}

test "an abbreviation with a mark or a digit of its own is listed when it's run into a word"
    with scenarios {
  rows = [
    Row("GOV'T", "GOVERNMENT", "GOVERNMENT"),
    Row("N.E.", "NORTHEAST", "NE"),
    Row("I95", "INTERSTATE 95", "I-95"),
  ]
  typed = "Stay home.GOV'T and local GOV'Ts say go home.N.E. roads and Exit4I95 are closed\n"
  expect expand(rows, typed, 80) == CommandResult {
    stdout: typed,
    stderr: """
      unrecognized at character 6: home.GOV'T
      unrecognized at character 27: GOV'Ts
      unrecognized at character 41: home.N.E
      unrecognized at character 61: Exit4I95

      """,
  }
}

test "ST or RD after a number is listed if it isn't that number's ordinal" with scenarios {
  typed = "AVOID 42ST, 21ST, 112TH, 85RD, 103RD, 11ST, 9PM AND 9.RD\n"
  expect expand([Row("ST", "STREET", "ST"), Row("RD", "ROAD", "RD")], typed, 80) == CommandResult {
    stdout: typed,
    stderr: """
      unrecognized at character 7: 42ST
      unrecognized at character 26: 85RD
      unrecognized at character 39: 11ST
      unrecognized at character 53: 9.RD

      """,
  }
}

test "half of a compound is expanded, but is reported as doubtful" with scenarios {
  expect expand(road_rows, "SHELTER N/A ON RTE-9 NB/SB\n", 80) == CommandResult {
    stdout: "SHELTER NORTH/A ON ROUTE-9 NORTHBOUND/SOUTHBOUND\n",
    stderr: "doubtful at character 9: N is written as \"NORTH\", but is joined to another word\n",
  }
}

test "a doubtful expansion is reported in the form that aired" with scenarios {
  expect expand(road_rows, "SEE ready.gov/EVAC\n", 18) == CommandResult {
    exit_code: 1,
    stdout: "SEE ready.gov/LEAVE\n",
    stderr: """
      fallback at character 15: EVAC is written as "LEAVE", not "EVACUATE"
      doubtful at character 15: EVAC is written as "LEAVE", but is joined to another word
      overrun: 1 character over the budget of 18

      """,
  }
}

test "a letter of any script makes a compound, but a digit or a symbol doesn't" with scenarios {
  expect expand(road_rows, "避-N N/ж 𐐨/N ٣-N N-⚠ N--a", 80).stderr == """
    doubtful at character 3: N is written as "NORTH", but is joined to another word
    doubtful at character 5: N is written as "NORTH", but is joined to another word
    doubtful at character 11: N is written as "NORTH", but is joined to another word

    """
}

test "an entry that airs as it was typed isn't doubtful" with scenarios {
  expect expand(road_rows + [Row("N/A", "N/A", "N/A")], "SHELTER N/A", 80)
    == CommandResult { stdout: "SHELTER N/A\n" }
  expect expand(road_rows, "N/A", 3) == CommandResult {
    stdout: "N/A\n",
    stderr: "fallback at character 1: N is written as \"N\", not \"NORTH\"\n",
  }
}

test "a direction mark goes to air, but can't reorder a line of the report" with scenarios {
  expect expand(desk_rows, "BR\u{202e}DG", 80) == CommandResult {
    stdout: "BR\u{202e}DG\n",
    stderr: "unrecognized at character 1: BR\u{fffd}DG\n",
  }
}

test "a form airs with its direction marks" with scenarios {
  short = "\u{200e}LEAVE\u{200e}"
  expect expand([Row("EVAC", "EVACUATE", short)], "EVAC NOW\n", 11) == CommandResult {
    stdout: "{short} NOW\n",
    stderr: "fallback at character 1: EVAC is written as \"\u{fffd}LEAVE\u{fffd}\", not \"EVACUATE\"\n",
  }
}

test "bad input puts nothing on air" with scenarios {
  with_desk_files(() => {
    write_file("twice.csv", csv_of(desk_rows + [Row("RTE", "RATE", "RT")]))
    write_file("latin1", [0xd1])
    expect run_command("-t twice.csv -b 9 draft.txt")
      == refused("bad table: line 6: RTE is already on line 5")
    expect run_command("-t x -b 9 draft.txt")
      == refused("can't read the table: \"x\": no such file or folder")
    expect run_command("-t desk.csv -b 9 x")
      == refused("can't read the draft: \"x\": no such file or folder")
    expect run_command("-t desk.csv -b 9 latin1") == refused("the draft isn't UTF-8")

    for arguments in [
      "-t latin1 -b 9", "-t desk.csv", "-b 9", "-t desk.csv -b -1", "-t desk.csv -b x",
    ] {
      outcome = run_command("{arguments} draft.txt")
      expect outcome.exit_code == 2 and outcome.stdout == ""
    }
  })
}

test "a draft with a control character is refused" with scenarios {
  expect expand(road_rows, "EVAC\n\n  RTE 8\u{8}9\u{1b}\n", 80)
    == refused("the draft has control character U+0008 at character 11")
}

test "every control character but white space is refused, and none of its neighbors"
    with scenarios {
  for code in 0..=0xa1 {
    char = Char(u8(code))
    outcome = expand(desk_rows, "\u{feff}\tÉ  \u{200e}{char}", 80)
    if code is 0x00..=0x08 | 0x0e..=0x1f | 0x7f..=0x84 | 0x86..=0x9f {
      name = "U+00{code.hex(2).upper_ascii()}"
      expect outcome == refused("the draft has control character {name} at character 4")
    } else {
      expect (code, outcome.exit_code) == (code, 0)
    }
  }
}

test "a draft that was lost doesn't blank the crawl" with scenarios {
  expect expand(road_rows, each("", " \r\n\t\u{200b}\n"), 80) == refused("the draft is empty")
}

test "a draft that a viewer couldn't see is refused, but not one with a single mark"
    with scenarios {
  chars = chars_with(each("White_Space", "Default_Ignorable_Code_Point", "Format"))
  unseen = chars.map(char => "{char}").join(each("", " "))
  expect expand(desk_rows, unseen, 80) == refused("the draft is empty")
  expect expand(desk_rows, "{unseen}.{unseen}", 100_000).exit_code == 0
}

test "a crawl that can't be written isn't a success" with scenarios {
  with_desk_files(() => {
    process = start_command("-t desk.csv -b 80 draft.txt")
    process.close_output()
    expect process.wait_for_exit(1m) == 3
  })
}

const storm_rows: List<Row> = [
  Row("SVR TSTM WRNG", "SEVERE THUNDERSTORM WARNING", "SEVERE T-STORM WARNING"),
  Row("TOR WRNG", "TORNADO WARNING", "TORNADO WARNING"),
  Row("EVAC", "EVACUATE", "LEAVE"),
  Row("IMMED", "IMMEDIATELY", "NOW"),
  Row("RTE", "ROUTE", "RT"),
  Row("CNTY", "COUNTY", "CO."),
  Row("NB", "NORTHBOUND", "NORTH"),
  Row("ST.", "SAINT", "ST."),
]

test "a crawl that fits one line by falling back isn't paged" with scenarios {
  expect expand(storm_rows, "SVR TSTM WRNG. EVAC RTE 9 IMMED\n", 49, pages: 3) == CommandResult {
    stdout: "SEVERE THUNDERSTORM WARNING. EVACUATE ROUTE 9 NOW\n",
    stderr: "fallback at character 27: IMMED is written as \"NOW\", not \"IMMEDIATELY\"\n",
  }
}

test "a page ends with its sentence, if the rest still fits" with scenarios {
  typed = "TOR WRNG. GO TO A BASEMENT IMMED\n"
  expect expand(storm_rows, typed, 34, pages: 3).stdout
    == "(1/2) TORNADO WARNING.\n(2/2) GO TO A BASEMENT IMMEDIATELY\n"
  expect expand(storm_rows, typed, 33, pages: 3).stdout
    == "(1/2) TORNADO WARNING. GO TO A\n(2/2) BASEMENT IMMEDIATELY\n"
  expect expand(storm_rows, typed, each(33, 34), pages: 3).exit_code == 0
}

test "the period of an abbreviation doesn't end a sentence" with scenarios {
  typed = "TOR WRNG! GO NOW! DO NOT WAIT\nSHELTER AT ST. PAUL HIGH SCHOOL GYM\n"
  outcome = expand(storm_rows, typed, 40, pages: 4)
  expect outcome.exit_code == 0
  expect outcome.stdout == """
    (1/3) TORNADO WARNING! GO NOW!
    (2/3) DO NOT WAIT SHELTER AT SAINT PAUL
    (3/3) HIGH SCHOOL GYM

    """
}

const polk_draft = "TOR WRNG FOR POLK CNTY UNTIL 9 PM. EVAC RTE 9 NB IMMED\n"

test "expansions fall back to save a page, and are listed by their place in the draft"
    with scenarios {
  expect expand(storm_rows, polk_draft, 44, pages: 9) == CommandResult {
    stdout: """
      (1/2) TORNADO WARNING FOR POLK COUNTY
      (2/2) UNTIL 9 PM. EVACUATE ROUTE 9 NORTH NOW

      """,
    stderr: """
      fallback at character 47: NB is written as "NORTH", not "NORTHBOUND"
      fallback at character 50: IMMED is written as "NOW", not "IMMEDIATELY"
      unrecognized at character 14: POLK

      """,
  }
}

test "the last page allowed takes all that's left, and its overrun is reported" with scenarios {
  expect expand(storm_rows, polk_draft, 30, pages: 2) == CommandResult {
    exit_code: 1,
    stdout: "(1/2) TORNADO WARNING FOR POLK\n(2/2) CO. UNTIL 9 PM. LEAVE RT 9 NORTH NOW\n",
    stderr: """
      fallback at character 19: CNTY is written as "CO.", not "COUNTY"
      fallback at character 36: EVAC is written as "LEAVE", not "EVACUATE"
      fallback at character 41: RTE is written as "RT", not "ROUTE"
      fallback at character 47: NB is written as "NORTH", not "NORTHBOUND"
      fallback at character 50: IMMED is written as "NOW", not "IMMEDIATELY"
      unrecognized at character 14: POLK
      overrun on page 2: 12 characters over the budget of 30

      """,
  }
}

test "an expansion that's longer than a page overruns alone" with scenarios {
  outcome = expand(storm_rows, "NEW SVR TSTM WRNG FOR POLK CNTY\n", 27, pages: 9)
  expect outcome.exit_code == 1
  expect outcome.stdout == "(1/3) NEW\n(2/3) SEVERE T-STORM WARNING\n(3/3) FOR POLK CO.\n"
  expect outcome.stderr.ends_with("POLK\noverrun on page 2: 1 character over the budget of 27\n")
}

test "each page that's too long is reported, but a crawl of one line names no page" with scenarios {
  expect expand(storm_rows, "Shelter in place", 10, pages: 3) == CommandResult {
    exit_code: 1,
    stdout: "(1/3) Shelter\n(2/3) in\n(3/3) place\n",
    stderr: """
      overrun on page 1: 3 characters over the budget of 10
      overrun on page 3: 1 character over the budget of 10

      """,
  }

  expect expand(storm_rows, "Shelter in place", 10, pages: 1)
    == expand(desk_rows, "Shelter in place", 10)
  expect expand(storm_rows, "Exit 9 closed", 10, pages: 3) == expand(desk_rows, "Exit 9 closed", 10)
}

test "a page doesn't part NOT from the order that it reverses" with scenarios {
  typed = "RESIDENTS SHOULD NOT EVAC AT THIS TIME\n"
  expect expand(storm_rows, typed, 31, pages: 2)
    == CommandResult { stdout: "(1/2) RESIDENTS SHOULD\n(2/2) NOT EVACUATE AT THIS TIME\n" }
  expect expand(storm_rows, typed, 27, pages: 2) == CommandResult {
    exit_code: 1,
    stdout: "(1/2) RESIDENTS SHOULD\n(2/2) NOT LEAVE AT THIS TIME\n",
    stderr: """
      fallback at character 22: EVAC is written as "LEAVE", not "EVACUATE"
      overrun on page 2: 1 character over the budget of 27

      """,
  }
}

test "a page may end with KNOT or a sentence's NO, but not with don’t or never" with scenarios {
  typed = "Boaters, don’t go out. Expect 40 KNOT gusts. Say NO. You can never tell.\n"
  expect expand(storm_rows, typed, 22, pages: 9) == CommandResult {
    stdout: """
      (1/6) Boaters,
      (2/6) don’t go out.
      (3/6) Expect 40 KNOT
      (4/6) gusts. Say NO.
      (5/6) You can
      (6/6) never tell.

      """,
    stderr: "unrecognized at character 34: KNOT\n",
  }
}

test "a page doesn't split a fraction or a phone number" with scenarios {
  expect expand(storm_rows, "HAIL UP TO 1 1/2 INCHES\n", 21, pages: 2)
    == CommandResult { stdout: "(1/2) HAIL UP\n(2/2) TO 1 1/2 INCHES\n" }
  expect expand(storm_rows, "FOR HELP, CALL 515 555 1234\n", 26, pages: 2)
    == CommandResult { stdout: "(1/2) FOR HELP,\n(2/2) CALL 515 555 1234\n" }
}

test "the number of pages is from 1 to 9" with scenarios {
  with_desk_files(() => {
    pages = each("10", "0", "-1", "2.5", "x")
    outcome = run_command("-t desk.csv -b 80 --pages {pages} draft.txt")
    expect outcome.exit_code == 2 and outcome.stdout == "" and outcome.stderr.contains("pages")
  })
}

const period_rows: List<Row> = [
  Row("TOR WRNG", "TORNADO WARNING", "TORNADO WARNING"),
  Row("EVAC", "EVACUATE", "LEAVE"),
  Row("IMMED", "IMMEDIATELY", "NOW"),
  Row("RTE", "ROUTE", "RT"),
  Row("CNTY", "COUNTY", "CO."),
  Row("PM", "P.M.", "PM"),
  Row("U.S.", "U.S.", "U.S."),
]

test "a form and its sentence share a period, but the report quotes the table" with scenarios {
  expect expand(period_rows, "TOR WRNG FOR POLK CNTY.\n", 30) == CommandResult {
    stdout: "TORNADO WARNING FOR POLK CO.\n",
    stderr: """
      fallback at character 19: CNTY is written as "CO.", not "COUNTY"
      unrecognized at character 14: POLK

      """,
  }
}

test "a full form shares its period too, and positions are still the draft's" with scenarios {
  typed = "EVAC POLK CNTY. BY 9 PM. BRDG OUT UNTIL 11 PM\n"
  expect expand(period_rows, typed, 80) == CommandResult {
    stdout: "EVACUATE POLK COUNTY. BY 9 P.M. BRDG OUT UNTIL 11 P.M.\n",
    stderr: "unrecognized at character 6: POLK\nunrecognized at character 26: BRDG\n",
  }
}

test "every period that was typed outside an abbreviation airs" with scenarios {
  expect expand(period_rows, "TOR WRNG UNTIL 9 PM...EVAC IMMED\n", 80)
    == CommandResult { stdout: "TORNADO WARNING UNTIL 9 P.M...EVACUATE IMMEDIATELY\n" }
  expect expand(period_rows, "EVAC.. GO BY 8 PM, NOT 9 PM! WAIT.. (10 PM). 11 PM .\n", 80)
    == CommandResult {
      stdout: "EVACUATE.. GO BY 8 P.M., NOT 9 P.M.! WAIT.. (10 P.M.). 11 P.M. .\n",
    }

  expect expand(period_rows, "U.S. RTE 9 IS CLOSED. STAY IN THE U.S..\n", 80)
    == CommandResult { stdout: "U.S. ROUTE 9 IS CLOSED. STAY IN THE U.S.\n" }
}

test "a form that's only a period is refused, and so can't double the draft's" with scenarios {
  sign = Row("#", "NO.", "NO.")
  expect expand([sign, Row("*", "DOT", each(".", " . "))], "#*.\n", 80)
    == refused("bad table: line 3: the short cell is only a period")
  expect expand([sign, Row("*", ".", each(".", "DOT"))], "#*.\n", 80)
    == refused("bad table: line 3: the full cell is only a period")
}

test "a period that a form shares still ends a page's sentence" with scenarios {
  typed = "TOR WRNG UNTIL 9 PM. GO TO A BASEMENT IMMED\n"
  expect expand(period_rows, typed, 42, pages: 3) == CommandResult {
    stdout: "(1/2) TORNADO WARNING UNTIL 9 P.M.\n(2/2) GO TO A BASEMENT IMMEDIATELY\n",
  }
}

test "a short form that only drops the same period is a fallback only in an overrun"
    with scenarios {
  rows = [Row("RTE", "ROUTE", "RT"), Row("JR", "JR.", "JR")]
  fallback = "fallback at character 1: RTE is written as \"RT\", not \"ROUTE\"\n"
  expect expand(rows, "RTE JR.", each(8, 6))
    == CommandResult { stdout: "RT JR.\n", stderr: fallback }
  expect expand(rows, "RTE JR.", 5) == CommandResult {
    exit_code: 1,
    stdout: "RT JR.\n",
    stderr: fallback + """
      fallback at character 5: JR is written as "JR", not "JR."
      overrun: 1 character over the budget of 5

      """,
  }
}

test "an expansion is doubtful by its form in the table, and not by what's left of it"
    with scenarios {
  rows = [Row("JR", "JR.", "JR."), Row("U.S.", "U.S.", "U.S.")]
  expect expand(rows, "non-U.S.. ex-JR.", 80) == CommandResult {
    stdout: "non-U.S. ex-JR.\n",
    stderr: "doubtful at character 14: JR is written as \"JR.\", but is joined to another word\n",
  }
}
