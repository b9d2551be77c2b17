// A slow, plain version of the whole command, which calls none of the program's code.
import unicode
import server/scenarios { CommandResult }

// So few spellings that entries often nest, overlap, and appear in each other's forms.
pub table Spelling | text: Str {
  x                | "X"
  e                | "É"
  xx               | "XX"
  x_x              | "X X"
  x_wide_x         | "X\u{a0} X"
  x_e              | "X É"
  e_x_xx           | "É X XX"
  x_dash           | "X-"
  dash             | "-"
  x_quote_e        | "X'É"
  x_period         | "X."
  period_x         | ".X"
  period           | "."
}

pub table Separator | text: Str {
  space             | " "
  tab               | "\t"
  line_break        | "\r\n"
  wide_space        | "\u{3000} "
  nothing           | ""
  dash              | "—"
  hyphen            | "-"
  slash             | "/"
  quote             | "'"
  period            | "."
  sentence_end      | ". "
}

pub table Control | text: Str {
  null            | "\u{0}"
  escape          | "\u{1b}"
  next_line       | "\u{85}"
  last            | "\u{9f}"
}

// Words as a desk might type them, on both sides of each part of the shorthand rule.
pub data Term { stem: Stem, ending: Ending, casing: Casing }

pub type Stem = car | it | road | cnty | brdg | bus | wind | evac | polk | nine | el

pub table Ending | text: Str {
  nothing        | ""
  plural         | "S"
  possessive     | "'S"
  curly          | "’S"
  ordinal        | "TH"
  wrong_ordinal  | "RD"
  after_period   | ".TH"
  time           | "A.M."
  unit           | "FT"
  vowel          | "U"
}

pub type Casing = capitals | small | capital_first

pub fn Term.spelled(self) -> Text {
  stem = match @stem {
    :nine => "9"
    :el => "él"
    else => @stem.name
  }

  chars = unicode.lower("{stem}{@ending.text}").char_list()
  match @casing {
    :capitals => unicode.upper(text_of(chars))
    :small => text_of(chars)
    :capital_first => unicode.upper(text_of(chars[..1])) + text_of(chars[1..])
  }
}

// Words on both sides of each rule about breaks and sentence ends.
pub table Token | text: Str {
  evac          | "EVAC"
  rte           | "RTE"
  hour          | "HR"
  two_words     | "FF WRNG"
  saint         | "ST."
  sign          | "#"
  pair          | "RTE/EVAC!"
  stop          | "GO."
  question      | "é?"
  nine          | "9"
  fraction      | "1/2"
  dash          | "—"
  plain         | "Shelter"
  negative      | "Not"
  contraction   | "(DON’T"
  knot          | "KNOT"
}

pub data Row { abbreviation: Text, full: Text, short: Text }

pub fn Row.new(abbreviation: Str, full: Str, short: Str) -> Row {
  Row { abbreviation, full, short }
}

// The row that's expanded, and the index of its first character in the draft.
type Use { at: Int, row: Row }

// The model knows only ASCII and the few other characters that are drawn.
fn is_letter(char: Char) -> Bool { char is 'A'..='Z' | 'a'..='z' | 'É' | 'é' }

fn is_letter_or_digit(chars: [Char], at: Int) -> Bool {
  chars.get(at) is some(char) and (is_letter(char) or char is '0'..='9')
}

fn is_in_word(chars: [Char], at: Int) -> Bool {
  is_letter_or_digit(chars, at)
    or (chars.get(at) is some('\'' | '’' | '.')
      and is_letter_or_digit(chars, at - 1)
      and is_letter_or_digit(chars, at + 1))
}

fn stands_at(chars: [Char], at: Int, word: Str) -> Bool {
  end = at + word.char_count()
  end <= chars.size
    and chars[at..end] == word.char_list()
    and not is_in_word(chars, at - 1)
    and not is_in_word(chars, end)
}

pub fn joined(typed: Str) -> Text { unicode.words(typed).join(" ") }

fn find_uses(chars: [Char], rows: [Row]) -> List<Use> {
  var found = List<Use>(), at = 0
  while at < chars.size {
    standing = rows.filter(row => stands_at(chars, at, row.abbreviation))
    if standing.max_by(row => row.abbreviation.size) is some(row) {
      found.push(Use { at, row })
      at += row.abbreviation.char_count()
    } else {
      at += 1
    }
  }

  found
}

fn text_of(chars: [Char]) -> Text { chars.map(char => "{char}").join("") }

fn written(chars: [Char], found: [Use], is_short: [Bool]) -> Text {
  var text = "", at = 0
  for index, use in found {
    text.add(text_of(chars[at..use.at]))
    at = use.at + use.row.abbreviation.char_count()
    var form = (if is_short[index] { use.row.short } else { use.row.full }).char_list()
    if form is [.., '.'] and chars[at..] is ['.', ..] and not is_matched(found, at) {
      _ = form.pop()
    }

    text.add(text_of(form))
  }

  text + text_of(chars[at..])
}

// Makes one more fallback, if the crawl is then shorter.
fn fall_back(chars: [Char], found: [Use], edit is_short: List<Bool>, index: Int) {
  before = written(chars, found, is_short).char_count()
  is_short[index] = true
  if written(chars, found, is_short).char_count() >= before { is_short[index] = false }
}

// Tries no fallback, then one more at a time from the end, and at last every short form.
fn choose(chars: [Char], found: [Use], budget: Int) -> List<Bool> {
  var is_short = List.filled(found.size, false)
  for index in reverse 0..found.size {
    if written(chars, found, is_short).char_count() <= budget { break }
    fall_back(chars, found, edit is_short, index)
  }

  if written(chars, found, is_short).char_count() <= budget { return is_short }
  List.filled(found.size, true)
}

fn is_matched(found: [Use], at: Int) -> Bool {
  found.any(use => use.at <= at < use.at + use.row.abbreviation.char_count())
}

// Looks one character beyond each end of the abbreviation for the mark, and two for the letter.
fn is_in_a_compound(chars: [Char], found: [Use], use: Use) -> Bool {
  last = use.at + use.row.abbreviation.char_count() - 1
  [(use.at - 1, use.at - 2), (last + 1, last + 2)].any(((mark, beyond)) => {
    chars.get(mark) is some('/' | '-')
      and chars.get(beyond) is some(char)
      and is_letter(char)
      and not is_matched(found, beyond)
  })
}

// A joined draft and its abbreviations. A break is the index of its space.
type Draft { chars: List<Char>, found: List<Use> }

fn Draft.breaks_from(self, from: Int) -> List<Int> {
  var breaks = List<Int>()
  for at in from..@chars.size {
    if @chars[at] != ' ' or is_matched(@found, at) { continue }
    if @word_before(at) is "NO" | "NOT" | "NEVER" | "CANNOT" | "DON'T" | "DON’T" { continue }
    sides = [@chars[at - 1], @chars[at + 1]]
    digits = sides.count(char => char is '0'..='9')
    if not (digits == 2 or (digits == 1 and sides.any(is_letter))) { breaks.push(at) }
  }

  breaks
}

// The word that ends at `end`, in capitals. It's empty if none does.
fn Draft.word_before(self, end: Int) -> Text {
  var start = end
  while is_in_word(@chars, start - 1) { start -= 1 }
  text_of(@chars[start..end]).upper_ascii()
}

fn Draft.is_sentence_end(self, at: Int) -> Bool {
  @chars[at - 1] is '.' | '!' | '?' and not is_matched(@found, at - 1)
}

// Page `number` of `count`, if it holds the characters `from..to`.
fn Draft.page(self, is_short: [Bool], from: Int, to: Int, number: Int, count: Int) -> Text {
  first = @found.count(use => use.at < from)
  inside = @found.filter(use => from <= use.at < to).map(use => Use { ..use, at: use.at - from })
  "({number}/{count}) {written(@chars[from..to], inside, is_short[first..])}"
}

// Whether some choice of breaks fits all from `from` on to pages `number` to `count`.
fn Draft.fits(self, is_short: [Bool], from: Int, number: Int, count: Int, budget: Int) -> Bool {
  if number == count {
    return @page(is_short, from, @chars.size, number, count).char_count() <= budget
  }

  @breaks_from(from).any(at => {
    @page(is_short, from, at, number, count).char_count() <= budget
      and @fits(is_short, at + 1, number + 1, count, budget)
  })
}

// Tries every choice of forms.
fn Draft.fewest_pages(self, max_pages: Int, budget: Int) -> Int? {
  var choices: List<List<Bool>> = [[]]
  for _ in @found {
    choices = choices.flat_map(earlier => [earlier + [false], earlier + [true]])
  }

  for count in 2..=max_pages {
    if choices.any(is_short => @fits(is_short, 0, 1, count, budget)) { return count }
  }

  none
}

fn Draft.fitted(self, count: Int, budget: Int) -> (List<Bool>, List<Text>) {
  var is_short = List.filled(@found.size, false)
  for index in reverse 0..@found.size {
    if @fits(is_short, 0, 1, count, budget) { break }
    fall_back(@chars, @found, edit is_short, index)
  }

  var pages = List<Text>(), from = 0
  for number in 1..count {
    fitting = @breaks_from(from)
      .filter(at => @page(is_short, from, at, number, count).char_count() <= budget)
    sentence_ends = fitting.filter(
      at => @is_sentence_end(at) and @fits(is_short, at + 1, number + 1, count, budget)
    )
    end = sentence_ends.last() else fitting[fitting.size - 1]
    pages.push(@page(is_short, from, end, number, count))
    from = end + 1
  }

  pages.push(@page(is_short, from, @chars.size, count, count))
  (is_short, pages)
}

fn Draft.overrun(self, max_pages: Int, budget: Int) -> (List<Bool>, List<Text>) {
  is_short = List.filled(@found.size, true)
  var spans = List<(Int, Int)>(), from = 0
  while from < @chars.size {
    number = spans.size + 1
    ends = (if number < max_pages { @breaks_from(from) } else { [] }) + [@chars.size]
    fitting = ends.filter(at => @page(is_short, from, at, number, max_pages).char_count() <= budget)
    end = fitting.last() else ends[0]
    spans.push((from, end))
    from = end + 1
  }

  var pages = List<Text>()
  for index, span in spans {
    pages.push(@page(is_short, span.0, span.1, index + 1, spans.size))
  }

  (is_short, pages)
}

// Returns which expansions are short, and the lines that air.
fn Draft.lay_out(self, max_pages: Int, budget: Int) -> (List<Bool>, List<Text>) {
  is_short = choose(@chars, @found, budget)
  line = written(@chars, @found, is_short)
  if line.char_count() <= budget or max_pages == 1 or @breaks_from(0).is_empty() {
    return (is_short, [line])
  }

  count = @fewest_pages(max_pages, budget) else return @overrun(max_pages, budget)
  @fitted(count, budget)
}

// Each word, with the index of its first character.
fn words_of(chars: [Char]) -> List<(Int, Text)> {
  var found = List<(Int, Text)>()
  for at in 0..chars.size {
    if not is_in_word(chars, at) { continue }
    if not is_in_word(chars, at - 1) { found.push((at, "")) }
    found[found.size - 1].1.push_char(chars[at])
  }

  found
}

const common_words: Str = embed "../plain_words.txt"

fn without_possessive(word: Str) -> Text {
  chars = unicode.upper(word).char_list().map(char => if char == '’' { Char('\'') } else { char })
  text_of(if chars is [.., '\'', 'S'] { chars[..chars.size - 2] } else { chars[..] })
}

fn has_word(text: Str, spelling: Str) -> Bool {
  words_of(text.char_list()).any(word => without_possessive(word.1) == spelling)
}

fn is_plain(spelling: Str, rows: [Row]) -> Bool {
  common_words.words().has(spelling) or rows.any(row => has_word(row.full, spelling))
}

// Whether any stretch of the word that has an end, a mark or a digit on each side is from an
// abbreviation.
fn has_abbreviated_part(chars: [Char], rows: [Row]) -> Bool {
  for start in 0..chars.size {
    for end in start + 1..=chars.size {
      part = chars[start..end]
      edges = chars[..start].last_items(1) + chars[end..].first_items(1)
      if not edges.all(char => char is '\'' | '.' | '0'..='9') { continue }

      for spelling in [text_of(part), copy text_of(part).trim_suffix("S")] {
        is_abbreviated = rows.any(row => has_word(row.abbreviation, spelling))
        if is_abbreviated
            and not is_plain(spelling, rows)
            and not is_number_ordinal_or_time(spelling.char_list()) {
          return true
        }
      }
    }
  }

  false
}

fn is_number_ordinal_or_time(chars: [Char]) -> Bool {
  first_letter = chars.find_where(is_letter) else return true
  (number, ending) = (chars[..first_letter], text_of(chars[first_letter..]))
  first_letter > 0
    and number.all(char => char is '0'..='9' | '.')
    and (ending is "AM" | "PM" | "A.M" | "P.M" or is_ordinal(text_of(number), ending))
}

fn is_ordinal(number: Str, ending: Str) -> Bool {
  value = (number.cut_last('.').1 else number).to_int() else return false
  is_regular = value % 100 is 11 | 12 | 13 or value % 10 is not 1 | 2 | 3
  ending == if is_regular { "TH" } else { ["ST", "ND", "RD"][value % 10 - 1] }
}

// The rule in README.md and NOTES.md.
fn is_shorthand(word: Str, rows: [Row]) -> Bool {
  spelling = without_possessive(word)
  chars = spelling.char_list()
  if is_number_ordinal_or_time(chars) or is_plain(spelling, rows) { return false }

  is_plural = chars is [.., 'S']
    and chars.count(is_letter) > 3
    and is_plain(text_of(chars[..chars.size - 1]), rows)
  has_vowel = chars.any(char => char is 'A' | 'E' | 'I' | 'O' | 'U' | 'É')
  rows.any(row => has_word(row.abbreviation, spelling))
    or (not is_plural
      and (word == unicode.upper(word) or not has_vowel or has_abbreviated_part(chars, rows)))
}

pub fn refused(message: Str) -> CommandResult {
  CommandResult { exit_code: 2, stderr: "crawl: {message}\n" }
}

pub fn expected(typed: Str, typed_rows: [Row], budget: Int, max_pages: Int = 1) -> CommandResult {
  for index, row in typed_rows {
    column = if row.full == "." { "full" } else if row.short == "." { "short" } else { continue }
    return refused("bad table: line {index + 2}: the {column} cell is only a period")
  }

  chars = joined(typed).char_list()
  if chars.is_empty() { return refused("the draft is empty") }
  if chars.find_where(char => unicode.category(char).label == "Cc") is some(at) {
    code = Int(chars[at]).hex(4).upper_ascii()
    return refused("the draft has control character U+{code} at character {at + 1}")
  }

  rows = typed_rows.map(row => Row { ..row, abbreviation: joined(row.abbreviation) })
  found = find_uses(chars, rows)
  (is_short, lines) = Draft { chars, found }.lay_out(max_pages, budget)

  var stderr = ""
  for index, use in found {
    if is_short[index] and use.row.short != use.row.full {
      stderr.add("fallback at character {use.at + 1}: {use.row.abbreviation} is written as ")
      stderr.add("\"{use.row.short}\", not \"{use.row.full}\"\n")
    }
  }

  for index, use in found {
    table_form = if is_short[index] { use.row.short } else { use.row.full }
    if table_form != use.row.abbreviation and is_in_a_compound(chars, found, use) {
      stderr.add("doubtful at character {use.at + 1}: {use.row.abbreviation} is written as ")
      stderr.add("\"{table_form}\", but is joined to another word\n")
    }
  }

  for (at, word) in words_of(chars) {
    if not is_matched(found, at) and is_shorthand(word, rows) {
      stderr.add("unrecognized at character {at + 1}: {word}\n")
    }
  }

  var stdout = "", exit_code = 0
  for index, line in lines {
    stdout.add("{line}\n")
    over = line.char_count() - budget
    if over > 0 {
      exit_code = 1
      stderr.add(if lines.size == 1 { "overrun: " } else { "overrun on page {index + 1}: " })
      stderr.add("{over} character{if over > 1 { "s" } else { "" }} over the budget of {budget}\n")
    }
  }

  CommandResult { exit_code, stdout, stderr }
}
