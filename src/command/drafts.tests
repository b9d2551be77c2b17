// How a draft is joined, and which drafts are refused.
import server/scenarios { CommandResult }
import /src/properties { chars_with }
import ./harness { desk_rows, expand, road_rows }
import ./model { Row, refused }

test "positions count the characters of the joined draft" with scenarios {
  expect expand(desk_rows, "\u{feff} ÉVAC?\r\n\r\nEVAC;\rRTE\u{2028}9\n", 17) == CommandResult {
    stdout: "ÉVAC? LEAVE; RT 9\n",
    stderr: """
      fallback at character 7: EVAC is written as "LEAVE", not "EVACUATE"
      fallback at character 13: RTE is written as "RT", not "ROUTE"
      unrecognized at character 1: ÉVAC

      """,
  }
}

test "spacing in the draft doesn't hide an entry" with scenarios {
  rows = [
    Row("ST", "STREET", "ST"),
    Row("ST LOUIS", "SAINT LOUIS", "ST LOUIS"),
    Row("WRNG", "WARNING", "WARNING"),
    Row("TOR WRNG", "TORNADO WARNING", "TORNADO WARNING"),
    Row("CNTY", "COUNTY", "CO."),
  ]
  expect expand(rows, "  TOR  WRNG\tFOR ST\u{a0}LOUIS \u{a0} CNTY\n", 38)
    == CommandResult { stdout: "TORNADO WARNING FOR SAINT LOUIS COUNTY\n" }
}

test "spacing in the table doesn't hide an entry" with scenarios {
  rows = [
    Row("ST", "STREET", "ST"),
    Row("ST\u{a0} LOUIS", "SAINT LOUIS", "ST LOUIS"),
    Row("EVAC", "EVACUATE", "LEAVE"),
  ]
  expect expand(rows, "EVAC    ST LOUIS\n", 19) == CommandResult {
    stdout: "EVACUATE ST LOUIS\n",
    stderr: "fallback at character 6: ST LOUIS is written as \"ST LOUIS\", not \"SAINT LOUIS\"\n",
  }
}

test "no kind or amount of white space changes the crawl or its report" with scenarios {
  typed = "SVR TSTM WRNG BRDG EVAC RTE 9"
  budget = each(55, 46, 10)
  usual = expand(desk_rows, typed, budget)
  for char in chars_with("White_Space") {
    for gap in ["{char}", "{char} {char}"] {
      expect expand(desk_rows, "{gap}{typed.replace(" ", gap)}{gap}", budget) == usual
    }
  }
}

test "a draft with a control character is refused" with scenarios {
  expect expand(road_rows, "EVAC\n\n  RTE 8\u{8}9\u{1b}\n", 80)
    == refused("the draft has control character U+0008 at character 11")
}

test "every control character but white space is refused, and none of its neighbors"
    with scenarios {
  for code in 0..=0xa1 {
    char = Char(u8(code))
    outcome = expand(desk_rows, "\u{feff}\tÉ  \u{200e}{char}", 80)
    if code is 0x00..=0x08 | 0x0e..=0x1f | 0x7f..=0x84 | 0x86..=0x9f {
      name = "U+00{code.hex(2).upper_ascii()}"
      expect outcome == refused("the draft has control character {name} at character 4")
    } else {
      expect (code, outcome.exit_code) == (code, 0)
    }
  }
}

test "a draft that was lost doesn't blank the crawl" with scenarios {
  expect expand(road_rows, each("", " \r\n\t\u{200b}\n"), 80) == refused("the draft is empty")
}

test "a draft that a viewer couldn't see is refused, but not one with a single mark"
    with scenarios {
  chars = chars_with(each("White_Space", "Default_Ignorable_Code_Point", "Format"))
  unseen = chars.map(char => "{char}").join(each("", " "))
  expect expand(desk_rows, unseen, 80) == refused("the draft is empty")
  expect expand(desk_rows, "{unseen}.{unseen}", 100_000).exit_code == 0
}
