// crawl --table FILE --budget N [DRAFT]
//
// Writes the text for air to standard output, and what the desk should know to standard error.
must be proved

import cli
import io
import system
import ./crawl
import ./draft
import ./glossary { Entry }
import ./report
import ./search

// Expands the abbreviations in an alert crawl, and keeps it within its character budget.
data Options {
  table: cli.File,         // a CSV file with the columns abbreviation, full and short
  budget: Size,            // the most characters that the crawl may have
  draft: cli.FileOrDash?,  // the drafted crawl, which is otherwise read from standard input
}

Options is cli.Cli {
  table as "-t --table FILE", budget as "-b --budget N", draft as "DRAFT"
}

// The ways that a run can fail. Each one holds the message for the user.
type Failure = bad_input(Text) | lost_output(Text)

fn read_table(file: cli.File) -> List<Entry> {
  text = io.read_text(file.path()) catch e { fail Failure.bad_input("can't read the table: {e}") }
  glossary.parse(text) catch e { fail Failure.bad_input("bad table: {e.message()}") }
}

fn read_draft(file: cli.FileOrDash?) -> Text {
  bytes = io.reader_or_stdin(file?.path()).read_all() catch e {
    fail Failure.bad_input("can't read the draft: {e}")
  }

  draft.as_one_line(bytes.utf8() else fail Failure.bad_input("the draft isn't UTF-8"))
}

// Returns whether the crawl fits its budget.
fn run(options: Options) -> Bool {
  entries = read_table(options.table)
  drafted = read_draft(options.draft)
  hits = search.find_hits(drafted, entries) catch _ {
    fail Failure.bad_input("bad table: it's too large to search")
  }

  fitted = crawl.fit(drafted, hits, options.budget)

  io.write_stdout("{fitted.text}\n") catch e {
    fail Failure.lost_output("the crawl wasn't written in full: {e}")
  }

  for line in report.lines(drafted, entries, hits, fitted, options.budget) { io.print_error(line) }

  fitted.overrun == 0
}

fn report_error(exit_code: u8, message: Str) -> u8 {
  io.report(exit_code, "crawl: {system.unquoted_line(message)}")
}

fn main() -> u8 {
  options = cli.read<Options>("crawl") catch e { return cli.report(e) }
  fits = run(options) catch failure {
    return match failure {
      :bad_input(message) => report_error(2, message)
      :lost_output(message) => report_error(3, message)
    }
  }

  if fits { 0 } else { 1 }
}
