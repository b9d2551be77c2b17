// What the desk is told, in the order that the report has it.
import server/scenarios { CommandResult }
import ./harness { desk_rows, expand, road_rows }
import ./model { Row }

test "every fallback is listed, with its place in the draft" with scenarios {
  expect expand(desk_rows, "RTE 9 — EVAC RTE 4", 21) == CommandResult {
    stdout: "ROUTE 9 — LEAVE RT 4\n",
    stderr: """
      fallback at character 9: EVAC is written as "LEAVE", not "EVACUATE"
      fallback at character 14: RTE is written as "RT", not "ROUTE"

      """,
  }
}

test "a short form that's longer is a fallback only in an overrun" with scenarios {
  rows = [Row("EVAC", "EVACUATE", "LEAVE"), Row("CYN", "CAÑÓN", "CAÑ"), Row("HR", "HOUR", "60 MIN")]
  expect expand(rows, "EVAC CYN 1 HR\n", 19) == CommandResult {
    stdout: "EVACUATE CAÑ 1 HOUR\n",
    stderr: "fallback at character 6: CYN is written as \"CAÑ\", not \"CAÑÓN\"\n",
  }

  expect expand(rows, "EVAC CYN 1 HR\n", 15) == CommandResult {
    exit_code: 1,
    stdout: "LEAVE CAÑ 1 60 MIN\n",
    stderr: """
      fallback at character 1: EVAC is written as "LEAVE", not "EVACUATE"
      fallback at character 6: CYN is written as "CAÑ", not "CAÑÓN"
      fallback at character 12: HR is written as "60 MIN", not "HOUR"
      overrun: 3 characters over the budget of 15

      """,
  }
}

test "half of a compound is expanded, but is reported as doubtful" with scenarios {
  expect expand(road_rows, "SHELTER N/A ON RTE-9 NB/SB\n", 80) == CommandResult {
    stdout: "SHELTER NORTH/A ON ROUTE-9 NORTHBOUND/SOUTHBOUND\n",
    stderr: "doubtful at character 9: N is written as \"NORTH\", but is joined to another word\n",
  }
}

test "a doubtful expansion is reported in the form that aired" with scenarios {
  expect expand(road_rows, "SEE ready.gov/EVAC\n", 18) == CommandResult {
    exit_code: 1,
    stdout: "SEE ready.gov/LEAVE\n",
    stderr: """
      fallback at character 15: EVAC is written as "LEAVE", not "EVACUATE"
      doubtful at character 15: EVAC is written as "LEAVE", but is joined to another word
      overrun: 1 character over the budget of 18

      """,
  }
}

test "a letter of any script makes a compound, but a digit or a symbol doesn't" with scenarios {
  expect expand(road_rows, "避-N N/ж 𐐨/N ٣-N N-⚠ N--a", 80).stderr == """
    doubtful at character 3: N is written as "NORTH", but is joined to another word
    doubtful at character 5: N is written as "NORTH", but is joined to another word
    doubtful at character 11: N is written as "NORTH", but is joined to another word

    """
}

test "an entry that airs as it was typed isn't doubtful" with scenarios {
  expect expand(road_rows + [Row("N/A", "N/A", "N/A")], "SHELTER N/A", 80)
    == CommandResult { stdout: "SHELTER N/A\n" }
  expect expand(road_rows, "N/A", 3) == CommandResult {
    stdout: "N/A\n",
    stderr: "fallback at character 1: N is written as \"N\", not \"NORTH\"\n",
  }
}

test "unrecognized shorthand is listed, and airs as it was typed" with scenarios {
  expect expand(desk_rows, "EVAC CNTY RTE 9 TO HWY 4", 27) == CommandResult {
    stdout: "EVACUATE CNTY RT 9 TO HWY 4\n",
    stderr: """
      fallback at character 11: RTE is written as "RT", not "ROUTE"
      unrecognized at character 6: CNTY
      unrecognized at character 20: HWY

      """,
  }
}

test "a row for S doesn't get a possessive listed" with scenarios {
  expect expand([Row("S", "SOUTH", "S")], "Brdg at Boone's farm is out, use Hwy 9 S\n", 80)
    == CommandResult {
      stdout: "Brdg at Boone's farm is out, use Hwy 9 SOUTH\n",
      stderr: "unrecognized at character 1: Brdg\nunrecognized at character 34: Hwy\n",
    }
}

test "a number from an abbreviation isn't shorthand when it's run into a word" with scenarios {
  expect expand([Row("RTE 9", "COAST ROAD", "COAST RD")], "Use exit 9.Avoid RTE 9\n", 80)
    == CommandResult { stdout: "Use exit 9.Avoid COAST ROAD\n" }
}

test "an abbreviation with a mark or a digit of its own is listed when it's run into a word"
    with scenarios {
  rows = [
    Row("GOV'T", "GOVERNMENT", "GOVERNMENT"),
    Row("N.E.", "NORTHEAST", "NE"),
    Row("I95", "INTERSTATE 95", "I-95"),
  ]
  typed = "Stay home.GOV'T and local GOV'Ts say go home.N.E. roads and Exit4I95 are closed\n"
  expect expand(rows, typed, 80) == CommandResult {
    stdout: typed,
    stderr: """
      unrecognized at character 6: home.GOV'T
      unrecognized at character 27: GOV'Ts
      unrecognized at character 41: home.N.E
      unrecognized at character 61: Exit4I95

      """,
  }
}

test "ST or RD after a number is listed if it isn't that number's ordinal" with scenarios {
  typed = "AVOID 42ST, 21ST, 112TH, 85RD, 103RD, 11ST, 9PM AND 9.RD\n"
  expect expand([Row("ST", "STREET", "ST"), Row("RD", "ROAD", "RD")], typed, 80) == CommandResult {
    stdout: typed,
    stderr: """
      unrecognized at character 7: 42ST
      unrecognized at character 26: 85RD
      unrecognized at character 39: 11ST
      unrecognized at character 53: 9.RD

      """,
  }
}

test "an overrun is reported, and the crawl is still written" with scenarios {
  expect expand(desk_rows, "SVR", 5) == CommandResult {
    exit_code: 1,
    stdout: "SEVERE\n",
    stderr: "overrun: 1 character over the budget of 5\n",
  }
}

test "an overrun lists its fallbacks, but not an entry whose two forms are the same"
    with scenarios {
  expect expand(desk_rows, "SVR EVAC", 10) == CommandResult {
    exit_code: 1,
    stdout: "SEVERE LEAVE\n",
    stderr: """
      fallback at character 5: EVAC is written as "LEAVE", not "EVACUATE"
      overrun: 2 characters over the budget of 10

      """,
  }
}

test "a direction mark goes to air, but can't reorder a line of the report" with scenarios {
  expect expand(desk_rows, "BR\u{202e}DG", 80) == CommandResult {
    stdout: "BR\u{202e}DG\n",
    stderr: "unrecognized at character 1: BR\u{fffd}DG\n",
  }
}

test "a form airs with its direction marks" with scenarios {
  short = "\u{200e}LEAVE\u{200e}"
  expect expand([Row("EVAC", "EVACUATE", short)], "EVAC NOW\n", 11) == CommandResult {
    stdout: "{short} NOW\n",
    stderr: "fallback at character 1: EVAC is written as \"\u{fffd}LEAVE\u{fffd}\", not \"EVACUATE\"\n",
  }
}
