// Crawls that may take several pages.
import server/scenarios { CommandResult }
import ./harness { desk_rows, expand }
import ./model { Row }

const storm_rows: List<Row> = [
  Row("SVR TSTM WRNG", "SEVERE THUNDERSTORM WARNING", "SEVERE T-STORM WARNING"),
  Row("TOR WRNG", "TORNADO WARNING", "TORNADO WARNING"),
  Row("EVAC", "EVACUATE", "LEAVE"),
  Row("IMMED", "IMMEDIATELY", "NOW"),
  Row("RTE", "ROUTE", "RT"),
  Row("CNTY", "COUNTY", "CO."),
  Row("NB", "NORTHBOUND", "NORTH"),
  Row("ST.", "SAINT", "ST."),
]

const polk_draft = "TOR WRNG FOR POLK CNTY UNTIL 9 PM. EVAC RTE 9 NB IMMED\n"

test "a crawl that fits one line by falling back isn't paged" with scenarios {
  expect expand(storm_rows, "SVR TSTM WRNG. EVAC RTE 9 IMMED\n", 49, pages: 3) == CommandResult {
    stdout: "SEVERE THUNDERSTORM WARNING. EVACUATE ROUTE 9 NOW\n",
    stderr: "fallback at character 27: IMMED is written as \"NOW\", not \"IMMEDIATELY\"\n",
  }
}

test "expansions fall back to save a page, and are listed by their place in the draft"
    with scenarios {
  expect expand(storm_rows, polk_draft, 44, pages: 9) == CommandResult {
    stdout: """
      (1/2) TORNADO WARNING FOR POLK COUNTY
      (2/2) UNTIL 9 PM. EVACUATE ROUTE 9 NORTH NOW

      """,
    stderr: """
      fallback at character 47: NB is written as "NORTH", not "NORTHBOUND"
      fallback at character 50: IMMED is written as "NOW", not "IMMEDIATELY"
      unrecognized at character 14: POLK

      """,
  }
}

test "a page ends with its sentence, if the rest still fits" with scenarios {
  typed = "TOR WRNG. GO TO A BASEMENT IMMED\n"
  expect expand(storm_rows, typed, 34, pages: 3).stdout
    == "(1/2) TORNADO WARNING.\n(2/2) GO TO A BASEMENT IMMEDIATELY\n"
  expect expand(storm_rows, typed, 33, pages: 3).stdout
    == "(1/2) TORNADO WARNING. GO TO A\n(2/2) BASEMENT IMMEDIATELY\n"
  expect expand(storm_rows, typed, each(33, 34), pages: 3).exit_code == 0
}

test "a crawl with no break overruns as one line, even with pages to spare" with scenarios {
  expect expand([Row("RTE", "ROUTE", "RT")], "RTE 9 CLOSED\n", 10, pages: 3) == CommandResult {
    exit_code: 1,
    stdout: "RT 9 CLOSED\n",
    stderr: """
      fallback at character 1: RTE is written as "RT", not "ROUTE"
      overrun: 1 character over the budget of 10

      """,
  }
}

test "a page doesn't part NOT from the order that it reverses" with scenarios {
  typed = "RESIDENTS SHOULD NOT EVAC AT THIS TIME\n"
  expect expand(storm_rows, typed, 31, pages: 2)
    == CommandResult { stdout: "(1/2) RESIDENTS SHOULD\n(2/2) NOT EVACUATE AT THIS TIME\n" }
  expect expand(storm_rows, typed, 27, pages: 2) == CommandResult {
    exit_code: 1,
    stdout: "(1/2) RESIDENTS SHOULD\n(2/2) NOT LEAVE AT THIS TIME\n",
    stderr: """
      fallback at character 22: EVAC is written as "LEAVE", not "EVACUATE"
      overrun on page 2: 1 character over the budget of 27

      """,
  }
}

test "a page may end with KNOT or a sentence's NO, but not with don’t or never" with scenarios {
  typed = "Boaters, don’t go out. Expect 40 KNOT gusts. Say NO. You can never tell.\n"
  expect expand(storm_rows, typed, 22, pages: 9) == CommandResult {
    stdout: """
      (1/6) Boaters,
      (2/6) don’t go out.
      (3/6) Expect 40 KNOT
      (4/6) gusts. Say NO.
      (5/6) You can
      (6/6) never tell.

      """,
    stderr: "unrecognized at character 34: KNOT\n",
  }
}

test "a page doesn't split a fraction or a phone number" with scenarios {
  expect expand(storm_rows, "HAIL UP TO 1 1/2 INCHES\n", 21, pages: 2)
    == CommandResult { stdout: "(1/2) HAIL UP\n(2/2) TO 1 1/2 INCHES\n" }
  expect expand(storm_rows, "FOR HELP, CALL 515 555 1234\n", 26, pages: 2)
    == CommandResult { stdout: "(1/2) FOR HELP,\n(2/2) CALL 515 555 1234\n" }
}

test "the period of an abbreviation doesn't end a sentence" with scenarios {
  typed = "TOR WRNG! GO NOW! DO NOT WAIT\nSHELTER AT ST. PAUL HIGH SCHOOL GYM\n"
  outcome = expand(storm_rows, typed, 40, pages: 4)
  expect outcome.exit_code == 0
  expect outcome.stdout == """
    (1/3) TORNADO WARNING! GO NOW!
    (2/3) DO NOT WAIT SHELTER AT SAINT PAUL
    (3/3) HIGH SCHOOL GYM

    """
}

test "the last page allowed takes all that's left, and its overrun is reported" with scenarios {
  expect expand(storm_rows, polk_draft, 30, pages: 2) == CommandResult {
    exit_code: 1,
    stdout: "(1/2) TORNADO WARNING FOR POLK\n(2/2) CO. UNTIL 9 PM. LEAVE RT 9 NORTH NOW\n",
    stderr: """
      fallback at character 19: CNTY is written as "CO.", not "COUNTY"
      fallback at character 36: EVAC is written as "LEAVE", not "EVACUATE"
      fallback at character 41: RTE is written as "RT", not "ROUTE"
      fallback at character 47: NB is written as "NORTH", not "NORTHBOUND"
      fallback at character 50: IMMED is written as "NOW", not "IMMEDIATELY"
      unrecognized at character 14: POLK
      overrun on page 2: 12 characters over the budget of 30

      """,
  }
}

test "an expansion that's longer than a page overruns alone" with scenarios {
  outcome = expand(storm_rows, "NEW SVR TSTM WRNG FOR POLK CNTY\n", 27, pages: 9)
  expect outcome.exit_code == 1
  expect outcome.stdout == "(1/3) NEW\n(2/3) SEVERE T-STORM WARNING\n(3/3) FOR POLK CO.\n"
  expect outcome.stderr.ends_with("POLK\noverrun on page 2: 1 character over the budget of 27\n")
}

test "each page that's too long is reported, but a crawl of one line names no page" with scenarios {
  expect expand(storm_rows, "Shelter in place", 10, pages: 3) == CommandResult {
    exit_code: 1,
    stdout: "(1/3) Shelter\n(2/3) in\n(3/3) place\n",
    stderr: """
      overrun on page 1: 3 characters over the budget of 10
      overrun on page 3: 1 character over the budget of 10

      """,
  }

  expect expand(storm_rows, "Shelter in place", 10, pages: 1)
    == expand(desk_rows, "Shelter in place", 10)
  expect expand(storm_rows, "Exit 9 closed", 10, pages: 3) == expand(desk_rows, "Exit 9 closed", 10)
}
