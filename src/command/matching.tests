// Which entries are expanded.
import server/scenarios { CommandResult }
import ./harness { expand }
import ./model { Row, refused }

test "the longest whole word is expanded, and its expansion isn't searched again" with scenarios {
  rows = [
    Row("EVAC", "EVACUATE", "LEAVE"),
    Row("EVAC RTE", "EVACUATION ROUTE", "WAY OUT"),
    Row("RTE", "ROUTE", "RT"),
    Row("GO", "EVAC NOW", "EVAC"),
  ]
  expect expand(rows, "EVAC RTE 9, EVAC RTES, MEDEVAC RTE, EVACUEE. GO\n", 120) == CommandResult {
    stdout: "EVACUATION ROUTE 9, EVACUATE RTES, MEDEVAC ROUTE, EVACUEE. EVAC NOW\n",
    stderr: "unrecognized at character 18: RTES\nunrecognized at character 24: MEDEVAC\n",
  }
}

test "two entries that differ only in their spacing are a repeat" with scenarios {
  rows = [
    Row("ST LOUIS", "SAINT LOUIS", "ST LOUIS"),
    Row("RTE", "ROUTE", "RT"),
    Row("ST  LOUIS", "ST. LOUIS", "STL"),
  ]
  expect expand(rows, "RTE 9\n", 80) == refused("bad table: line 4: ST LOUIS is already on line 2")
}
