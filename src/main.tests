// The command line, the files and the streams. The other tests of the whole command are in
// command/, by subject.
import server/scenarios { CommandResult, run_command, start_command, write_file }
import ./command/harness { csv_of, desk_rows, expand }
import ./command/model { Row, refused }

// Runs the scene on a new machine that has the command and these files.
pub fn with_tool(files: [(Str, [u8])], scene: fn()) {
  scenarios.run(main, autostart: false, files: files, scene)
}

// For a test that spells out its own command line.
fn with_desk_files(scene: fn()) {
  with_tool([("desk.csv", csv_of(desk_rows)), ("draft.txt", "EVAC RTE 9\n")], scene)
}

test "the draft comes from a file or from standard input" with scenarios {
  aired = CommandResult { stdout: "EVACUATE ROUTE 9\n" }
  with_desk_files(() => {
    expect run_command("-t desk.csv -b 16 draft.txt") == aired
    expect run_command("-t desk.csv -b 16 -", input: "EVAC RTE 9") == aired
  })

  expect expand(desk_rows, "EVAC RTE 9\r\n", 16) == aired
  expect expand(desk_rows, "SVR TSTM\nWRNG\n", 80)
    == CommandResult { stdout: "SEVERE THUNDERSTORM WARNING\n" }
  expect expand(desk_rows, "", 0) == refused("the draft is empty")
}

test "the table may come from a spreadsheet" with scenarios {
  saved = "\u{feff}Short,Notes, Abbreviation ,FULL\r\n,,,\r\n"
    + "DC,capital,DC,\"WASHINGTON, DC\"\r\nRT ,,RTE, ROUTE\r\n"
  with_tool([("table.csv", saved), ("draft.txt", "RTE 9 TO DC\r\n")], () => {
    expect run_command("-t table.csv -b 80 draft.txt")
      == CommandResult { stdout: "ROUTE 9 TO WASHINGTON, DC\n" }
  })
}

test "bad input puts nothing on air" with scenarios {
  with_desk_files(() => {
    write_file("twice.csv", csv_of(desk_rows + [Row("RTE", "RATE", "RT")]))
    write_file("latin1", [0xd1])
    expect run_command("-t twice.csv -b 9 draft.txt")
      == refused("bad table: line 6: RTE is already on line 5")
    expect run_command("-t x -b 9 draft.txt")
      == refused("can't read the table: \"x\": no such file or folder")
    expect run_command("-t desk.csv -b 9 x")
      == refused("can't read the draft: \"x\": no such file or folder")
    expect run_command("-t desk.csv -b 9 latin1") == refused("the draft isn't UTF-8")

    for arguments in [
      "-t latin1 -b 9", "-t desk.csv", "-b 9", "-t desk.csv -b -1", "-t desk.csv -b x",
    ] {
      outcome = run_command("{arguments} draft.txt")
      expect outcome.exit_code == 2 and outcome.stdout == ""
    }
  })
}

test "the number of pages is from 1 to 9" with scenarios {
  with_desk_files(() => {
    pages = each("10", "0", "-1", "2.5", "x")
    outcome = run_command("-t desk.csv -b 80 --pages {pages} draft.txt")
    expect outcome.exit_code == 2 and outcome.stdout == "" and outcome.stderr.contains("pages")
  })
}

test "a crawl that can't be written isn't a success" with scenarios {
  with_desk_files(() => {
    process = start_command("-t desk.csv -b 80 draft.txt")
    process.close_output()
    expect process.wait_for_exit(1m) == 3
  })
}
