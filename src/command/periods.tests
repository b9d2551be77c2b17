// Forms that end in a period.
import server/scenarios { CommandResult }
import ./harness { expand }
import ./model { Row, refused }

const period_rows: List<Row> = [
  Row("TOR WRNG", "TORNADO WARNING", "TORNADO WARNING"),
  Row("EVAC", "EVACUATE", "LEAVE"),
  Row("IMMED", "IMMEDIATELY", "NOW"),
  Row("RTE", "ROUTE", "RT"),
  Row("CNTY", "COUNTY", "CO."),
  Row("PM", "P.M.", "PM"),
  Row("U.S.", "U.S.", "U.S."),
]

test "a form and its sentence share a period, but the report quotes the table" with scenarios {
  expect expand(period_rows, "TOR WRNG FOR POLK CNTY.\n", 30) == CommandResult {
    stdout: "TORNADO WARNING FOR POLK CO.\n",
    stderr: """
      fallback at character 19: CNTY is written as "CO.", not "COUNTY"
      unrecognized at character 14: POLK

      """,
  }
}

test "a full form shares its period too, and positions are still the draft's" with scenarios {
  typed = "EVAC POLK CNTY. BY 9 PM. BRDG OUT UNTIL 11 PM\n"
  expect expand(period_rows, typed, 80) == CommandResult {
    stdout: "EVACUATE POLK COUNTY. BY 9 P.M. BRDG OUT UNTIL 11 P.M.\n",
    stderr: "unrecognized at character 6: POLK\nunrecognized at character 26: BRDG\n",
  }
}

test "every period that was typed outside an abbreviation airs" with scenarios {
  expect expand(period_rows, "TOR WRNG UNTIL 9 PM...EVAC IMMED\n", 80)
    == CommandResult { stdout: "TORNADO WARNING UNTIL 9 P.M...EVACUATE IMMEDIATELY\n" }
  expect expand(period_rows, "EVAC.. GO BY 8 PM, NOT 9 PM! WAIT.. (10 PM). 11 PM .\n", 80)
    == CommandResult {
      stdout: "EVACUATE.. GO BY 8 P.M., NOT 9 P.M.! WAIT.. (10 P.M.). 11 P.M. .\n",
    }

  expect expand(period_rows, "U.S. RTE 9 IS CLOSED. STAY IN THE U.S..\n", 80)
    == CommandResult { stdout: "U.S. ROUTE 9 IS CLOSED. STAY IN THE U.S.\n" }
}

test "a form that's only a period is refused, and so can't double the draft's" with scenarios {
  sign = Row("#", "NO.", "NO.")
  expect expand([sign, Row("*", "DOT", each(".", " . "))], "#*.\n", 80)
    == refused("bad table: line 3: the short cell is only a period")
  expect expand([sign, Row("*", ".", each(".", "DOT"))], "#*.\n", 80)
    == refused("bad table: line 3: the full cell is only a period")
}

test "a period that a form shares still ends a page's sentence" with scenarios {
  typed = "TOR WRNG UNTIL 9 PM. GO TO A BASEMENT IMMED\n"
  expect expand(period_rows, typed, 42, pages: 3) == CommandResult {
    stdout: "(1/2) TORNADO WARNING UNTIL 9 P.M.\n(2/2) GO TO A BASEMENT IMMEDIATELY\n",
  }
}

test "a short form that only drops the same period is a fallback only in an overrun"
    with scenarios {
  rows = [Row("RTE", "ROUTE", "RT"), Row("JR", "JR.", "JR")]
  fallback = "fallback at character 1: RTE is written as \"RT\", not \"ROUTE\"\n"
  expect expand(rows, "RTE JR.", each(8, 6))
    == CommandResult { stdout: "RT JR.\n", stderr: fallback }
  expect expand(rows, "RTE JR.", 5) == CommandResult {
    exit_code: 1,
    stdout: "RT JR.\n",
    stderr: fallback + """
      fallback at character 5: JR is written as "JR", not "JR."
      overrun: 1 character over the budget of 5

      """,
  }
}

test "an expansion is doubtful by its form in the table, and not by what's left of it"
    with scenarios {
  rows = [Row("JR", "JR.", "JR."), Row("U.S.", "U.S.", "U.S.")]
  expect expand(rows, "non-U.S.. ex-JR.", 80) == CommandResult {
    stdout: "non-U.S. ex-JR.\n",
    stderr: "doubtful at character 14: JR is written as \"JR.\", but is joined to another word\n",
  }
}
