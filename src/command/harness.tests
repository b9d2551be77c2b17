// What the tests of the whole command share. They run the real main on a simulated machine.
import server/scenarios { CommandResult, run_command }
import /src/main { with_tool }
import ./model { Row }

pub const desk_rows: List<Row> = [
  Row("SVR", "SEVERE", "SEVERE"),
  Row("SVR TSTM WRNG", "SEVERE THUNDERSTORM WARNING", "SEVERE STORM WARNING"),
  Row("EVAC", "EVACUATE", "LEAVE"),
  Row("RTE", "ROUTE", "RT"),
]

pub const road_rows: List<Row> = [
  Row("N", "NORTH", "N"),
  Row("NB", "NORTHBOUND", "NORTH"),
  Row("SB", "SOUTHBOUND", "SOUTH"),
  Row("RTE", "ROUTE", "RT"),
  Row("EVAC", "EVACUATE", "LEAVE"),
]

pub fn csv_of(rows: [Row]) -> Text {
  lines = rows.map(row => "{row.abbreviation},{row.full},{row.short}\n")
  "abbreviation,full,short\n{lines.join("")}"
}

// Runs the command on a table of these rows. Without `pages`, it isn't given --pages.
pub fn expand(rows: [Row], typed: Str, budget: Int, pages: Int? = none) -> CommandResult {
  var arguments = "--table table.csv --budget {budget}", outcome = CommandResult {}
  if pages is some(count) { arguments.add(" --pages {count}") }
  with_tool([("table.csv", csv_of(rows))], () => { outcome = run_command(arguments, input: typed) })
  outcome
}
