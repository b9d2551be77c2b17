// Compares the whole command with the model, on tables and drafts that are drawn or built.
import random
import server/scenarios
import /src/paging { PageCount }
import ./harness { expand }
import ./model { Control, Row, Separator, Spelling, Term, Token }

// The budget is drawn near the crawl's own length, since that's where the choice of forms matters.
type Squeeze = Int where -2 <= it <= 12

fn compare_with_model(drawn: [Row], typed: Str, squeeze: Squeeze) {
  var rows = List<Row>()
  for row in drawn {
    abbreviation = model.joined(row.abbreviation)
    if rows.any(earlier => model.joined(earlier.abbreviation) == abbreviation) { continue }
    rows.push(row)
  }

  unlimited = model.expected(typed, rows, Int.max_value())
  budget = max(unlimited.stdout.char_count() - squeeze, 0)
  expect expand(rows, typed, budget) == model.expected(typed, rows, budget)
}

test "matches a plain model" (
  drawn: List<(Spelling, Spelling, Spelling)>,
  parts: List<(Spelling, Separator)>,
  squeeze: Squeeze,
) with scenarios {
  rows = drawn.map(row => Row(row.0.text, row.1.text, row.2.text))
  typed = parts.map(part => "{part.0.text}{part.1.text}").join("")
  compare_with_model(rows, typed, squeeze)

  // A form that's only a period gets the whole table refused, so the other rows are tried without
  // it.
  accepted = rows.filter(row => row.full != "." and row.short != ".")
  if accepted.size < rows.size { compare_with_model(accepted, typed, squeeze) }
}

test "matches a plain model on a draft with control characters" (
  parts: List<(Spelling, Separator, Control?)>,
) with scenarios {
  typed = parts.map(part => "{part.0.text}{part.1.text}{part.2?.text else ""}").join("")
  compare_with_model([], typed, 0)
}

test "matches a plain model on words in any case" (
  drawn: List<(Term, Term, Term)>,
  terms: List<Term>,
  squeeze: Squeeze,
) with scenarios {
  rows = drawn.map(row => Row(row.0.spelled(), row.1.spelled(), row.2.spelled()))

  compare_with_model(rows, terms.map(term => term.spelled()).join(" "), squeeze)
}

test "matches a plain model on every word that can be drawn" with scenarios {
  var terms = List<Text>()
  for stem in model.Stem.all {
    for ending in model.Ending.all {
      for casing in model.Casing.all { terms.push(Term { stem, ending, casing }.spelled()) }
    }
  }

  rows = [Row("EVAC", "Él Polk's", "GO"), Row("WINDS ROAD", "X", "X")]
  compare_with_model(rows[..each(0..=2)], terms.join(" "), 0)
}

// Each word has a small vowel, so it's listed only if the abbreviation is noticed in it.
test "matches a plain model on an abbreviation with every short run on each side" with scenarios {
  abbreviation = each("E", "ES", "E'E", "E.E.", "E9", "9E", "9.E’E9", "E9 E.S")
  glyphs = ["o", "s", "'", ".", "9"]
  runs = [copy ""] + glyphs.flat_map(first => [copy first] + glyphs.map(second => first + second))
  typed = runs.flat_map(front => runs.map(back => "{front}{abbreviation.lower_ascii()}{back}"))
  compare_with_model([Row(abbreviation, "-", "-")], typed.join(" "), 0)
}

// Drawn drafts seldom have a compound on both sides of an entry, so this tries each kind of side.
test "matches a plain model on every short compound" with scenarios {
  sides = ["", "a", "É", "9", "N", "SB", "ST É", "N/A", " a", "-a"]
  (before, after) = (each("/", "-", "—"), each("/", "-", " "))
  var compounds = List<Text>()
  for front in sides {
    for back in sides { compounds.push("{front}{before}N{after}{back}") }
  }

  rows = [Row("N", "NORTH", "N"), Row("SB", "SB", "SOUTH"), Row("ST É", "SAINT É", "S. É")]
  compare_with_model(rows, compounds.join(" "), each(0, 12))
}

const token_rows: List<Row> = [
  Row("EVAC", "EVACUATE", "GO!"),
  Row("RTE", "ROUTE", "RT"),
  Row("HR", "HOUR", "60 MIN"),
  Row("FF WRNG", "FLASH FLOOD", "É FLOOD"),
  Row("ST.", "SAINT", "ST."),
  Row("#", "NO", "N."),
]

// The model tries every choice of forms and breaks, so the drafts are short. Each is run at every
// budget from less than a label up to the one where it fits one line.
fn compare_pages_with_model(rows: [Row], words: [Str], max_pages: Int) {
  typed = words.join(" ")
  for budget in 5..100 {
    expected = model.expected(typed, rows, budget, max_pages)
    outcome = expand(rows, typed, budget, pages: max_pages)
    expect (typed, budget, outcome) == (typed, budget, expected)
    if expected.exit_code == 0 and expected.stdout.lines().size == 1 { return }
  }
}

type Tokens = List<Token> where 1 <= it.size <= 6

test "matches a plain model over several pages" (tokens: Tokens, max_pages: PageCount)
    with scenarios {
  compare_pages_with_model(token_rows, tokens.map(token => token.text), max_pages)
}

// Drawn drafts are mostly too short to need a third page.
test "matches a plain model on drafts of many pages" with scenarios {
  var rng = random.new(each(0..8))
  for max_pages in [2, 3, 4, 9] {
    tokens = List.filled_by(10, _ => Token.all[rng.below(Token.all.size)])
    compare_pages_with_model(token_rows, tokens.map(token => token.text), max_pages)
  }
}

// A dropped period makes the saving of these rows larger, smaller, nothing, something, or the same.
const dotted_rows: List<Row> = [
  Row("CNTY", "COUNTY", "CO."),
  Row("PM", "P.M.", "PM"),
  Row("JR", "JR.", "JR"),
  Row("MT", "MTN", "MT."),
  Row("U.S.", "U.S.A.", "U.S."),
  Row("#", "NO..", ".."),
  Row(".5", "0.5", ".5"),
]

test "matches a plain model on forms that end in a period" with scenarios {
  var rng = random.new(each(0..8))
  endings = ["", ".", ".", ".", "..", "!", ".5"]
  for max_pages in [1, 2, 3, 9] {
    words = List.filled_by(6, _ => {
      row = dotted_rows[rng.below(dotted_rows.size)]
      "{row.abbreviation}{endings[rng.below(endings.size)]}"
    })

    compare_pages_with_model(dotted_rows, words.map(word => word[..]), max_pages)
  }
}
