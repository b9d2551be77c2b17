// Answers that follow the rules but could mislead a viewer, and that the desk is warned of in
// README.md. If one of these changes, so should that warning.
import server/scenarios { CommandResult, run_command }
import /src/main { with_tool }
import ./harness { desk_rows, expand }
import ./model { Row }

test "an entry is expanded wherever it's a whole word, and the draft's lines run together"
    with scenarios {
  rows = [Row("EVAC", "EVACUATE", "LEAVE"), Row("ST.", "STREET", "ST."), Row("S", "SOUTH", "S")]
  typed = "AVOID MAIN ST. RIGHT LANE(S) OPEN: NO\nEVAC OR CALL 1-800-555-EVAC\n"
  expect expand(rows, typed, 100) == CommandResult {
    stdout: "AVOID MAIN STREET RIGHT LANE(SOUTH) OPEN: NO EVACUATE OR CALL 1-800-555-EVACUATE\n",
  }

  expect expand(rows, "Text EVAC to John S. Doe", 100)
    == CommandResult { stdout: "Text EVACUATE to John SOUTH. Doe\n" }
}

test "a period that's typed after an abbreviation can end a page" with scenarios {
  expect expand(desk_rows, "ALL RESIDENTS MUST AVOID RTE. 9 UNTIL NOON", 40, pages: 2)
    == CommandResult { stdout: "(1/2) ALL RESIDENTS MUST AVOID ROUTE.\n(2/2) 9 UNTIL NOON\n" }
}

const ditto_table = """
  abbreviation,full,short,notes
  EVAC,EVACUATE,LEAVE,"
  NB,NORTHBOUND,NORTH,
  RTE,ROUTE,RT,"
  """

const combined_table = """
  abbreviation,full,short
  EVAC,EVACUATE,LEAVE
  abbreviation,short,full
  RTE,RT,ROUTE
  """

test "ditto marks lose rows, and a second row of headings is an entry" with scenarios {
  with_tool([("ditto.csv", ditto_table), ("combined.csv", combined_table)], () => {
    expect run_command("-t ditto.csv -b 80", input: "EVAC NB RTE 9") == CommandResult {
      stdout: "EVACUATE NB RTE 9\n",
      stderr: "unrecognized at character 6: NB\nunrecognized at character 9: RTE\n",
    }

    expect run_command("-t combined.csv -b 80", input: "EVAC RTE 9 abbreviation")
      == CommandResult { stdout: "EVACUATE RT 9 short\n" }
  })
}
