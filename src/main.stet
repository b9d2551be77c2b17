// crawl --table FILE --budget N [--pages M] [DRAFT]
//
// Writes the text for air to standard output, and what the desk should know to standard error.
must be proved
must not panic

import cli
import io
import printf
import system
import ./airing
import ./draft
import ./glossary { Entry }
import ./paging { PageCount }
import ./report
import ./search

// Expands the abbreviations in an alert crawl, and keeps it within its character budget.
data Options {
  table: cli.File,         // a CSV file with the columns abbreviation, full and short
  budget: Size,            // the most characters that the crawl, or each page of it, may have
  pages: PageCount = 1,    // the most pages that the crawl may take
  draft: cli.FileOrDash?,  // the drafted crawl, which is otherwise read from standard input
}

Options is cli.Cli {
  table as "-t --table FILE", budget as "-b --budget N", pages as "--pages M", draft as "DRAFT"
}

// The ways that a run can fail. Each one holds the message for the user.
type Failure = bad_input(Text) | lost_output(Text)

// The ways that a run can end once the crawl is written. A crawl that's too long is an overrun even
// if its report is lost, so that `lost_report` always means a crawl that can be aired.
type Outcome = fits | overrun | lost_report

fn read_table(file: cli.File) -> List<Entry> {
  claim if succeeds { glossary.is_good_table(result) }

  text = io.read_text(file.path()) catch e { fail Failure.bad_input("can't read the table: {e}") }
  glossary.parse(text) catch e { fail Failure.bad_input("bad table: {e.message()}") }
}

fn read_draft(file: cli.FileOrDash?) -> Text {
  claim if succeeds {
    draft.is_clean_line(utf8_chars(result)) and not draft.is_blank(result)
  }

  bytes = io.reader_or_stdin(file?.path()).read_all() catch e {
    fail Failure.bad_input("can't read the draft: {e}")
  }

  joined = draft.join(bytes.utf8() else fail Failure.bad_input("the draft isn't UTF-8"))
  if draft.refusal(joined) is some(reason) { fail Failure.bad_input(reason.message()) }
  joined
}

// Returns whether all of it was written, which `io.print_error` wouldn't say.
fn print_report(lines: [Text]) -> Bool {
  // Each line is printed once, and in order.
  claim before Stderr.write(bytes) {
    lines.get(Stderr.write.calls.size) is some(line)
      and bytes == printf.replace_control_chars(line).bytes + "\n"
  }

  claim if result { Stderr.write.calls.size == lines.size }
  claim result == is_report_intact()

  for line in lines {
    if Stderr.write("{printf.replace_control_chars(line)}\n") is :failed(_) { return false }
  }

  true
}

fn run(options: Options) -> Outcome {
  claim if succeeds {
    has_aired(result is not :overrun) and print_report.calls.size == 1
  }

  claim if succeeds and result is not :overrun { (result is :fits) == is_report_intact() }

  entries = read_table(options.table)
  drafted = read_draft(options.draft)
  hits = search.find_hits(drafted, entries) catch _ {
    fail Failure.bad_input("bad table: it's too large to search")
  }

  prove airing.are_clean_lines(drafted, hits)
  fitted = paging.fit(drafted, hits, options.budget, options.pages)

  io.write_stdout("{fitted.lines.join("\n")}\n") catch e {
    fail Failure.lost_output("the crawl wasn't written in full: {e}")
  }

  is_reported = print_report(report.lines(drafted, entries, hits, fitted, options.budget))

  if fitted.is_too_long() { :overrun } else if is_reported { :fits } else { :lost_report }
}

fn report_error(exit_code: u8, message: Str) -> u8 {
  io.report(exit_code, "crawl: {system.unquoted_line(message)}")
}

fn main() -> u8 {
  // With 0, 1 or 4, the crawl was written and then its report, and the code says whether it fits.
  claim if result is 0 | 1 | 4 and cli.report never called {
    has_aired(result != 1) and print_report.calls.size == 1
  }

  // A run is never a success if any of its report was lost, and 4 means that some was.
  claim if result == 0 { is_report_intact() }
  claim if result == 4 { not is_report_intact() }

  // A bad command line, or --help, exits with the code that cli chose for it.
  claim every cli.report(_) returned code { result == code }

  // With 2, an input was refused and no crawl was written.
  claim before cli.report(_) { cli.read<Options> failed _ and io.write_stdout never called }
  claim if result == 2 and cli.report never called {
    io.printed() == "" and (read_table failed _ or read_draft failed _ or search.find_hits failed _)
  }

  claim (result == 3) == (io.write_stdout failed _)
  claim result <= 4

  options = cli.read<Options>("crawl") catch e { return cli.report(e) }
  outcome = run(options) catch failure {
    return match failure {
      :bad_input(message) => report_error(2, message)
      :lost_output(message) => report_error(3, message)
    }
  }

  match outcome {
    :fits => 0
    :overrun => 1
    :lost_report => 4
  }
}

// These rules tie the steps together, so that each step's claims are about the real input. The
// search is of the whole draft that the options name, for the entries of the table that they name.
claim before search.find_hits(drafted, entries) {
  any cli.read<Options>(_, _, _, _, _) returned options {
    is_the_draft(options, drafted) and is_the_table(options, entries)
  }
}

// Its hits are fitted once, to the budget and the pages that were asked for.
claim before paging.fit(drafted, hits, max_chars, max_pages) {
  paging.fit never called
    and (any cli.read<Options>(_, _, _, _, _) returned options {
      max_chars == options.budget and max_pages == options.pages
    })
    and any search.find_hits(searched, _) returned found { searched == drafted and found == hits }
}

// No abbreviation airs as nothing, which would let the form before it double the draft's period.
claim before paging.fit(drafted, hits, _, _) { airing.none_vanishes(drafted, hits) }

// Nothing is written for a draft that's blank or has a control character.
claim before io.write_stdout(_) {
  any paging.fit(drafted, _, _, _) returned _ {
    not draft.is_blank(drafted) and draft.is_clean_line(utf8_chars(drafted))
  }
}

// There's one report, and it's about that search and that crawl.
claim before report.lines(drafted, entries, hits, fitted, max_chars) {
  report.lines never called
    and (any search.find_hits(searched, sought) returned found {
      searched == drafted and sought == entries and found == hits
    })
    and any paging.fit(written, expanded, budget, _) returned made {
      written == drafted and expanded == hits and budget == max_chars and made == fitted
    }
}

// That's what is printed, and standard error gets nothing else but an error's message.
claim never uses Log except [print_report, report_error, cli.report]

claim before print_report(printed) {
  any report.lines(_, _, _, _, _) returned lines { printed == lines }
}

spec fn is_the_table(options: Options, entries: [Entry]) -> Bool {
  any io.read_text(path, _) returned text {
    path == options.table.path()
      and any glossary.parse(parsed) returned rows { parsed == text and rows == entries }
  }
}

spec fn is_the_draft(options: Options, drafted: [u8]) -> Bool {
  any io.reader_or_stdin(path) returned opened {
    path == options.draft?.path() and any io.Reader.read_all(input, _) returned bytes {
      identical(input, opened) and any draft.join(typed) returned joined {
        typed.bytes == bytes and joined.bytes == drafted
      }
    }
  }
}

spec fn is_report_intact() -> Bool {
  every Stderr.write(_) returned answer { answer is :done }
}

// Whether standard output has the fitted pages, each as one clean line, and nothing else.
spec fn has_aired(fits: Bool) -> Bool {
  any paging.fit(_, _, max_chars, _) returned fitted {
    io.printed() == fitted.lines.join("\n").bytes + "\n"
      and paging.are_clean(fitted.lines)
      and fits == paging.all_fit(fitted.lines, max_chars)
  }
}
