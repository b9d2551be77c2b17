// A slow, plain version of the whole command, which calls none of the program's code.
import server/scenarios { CommandResult }

// So few spellings that entries often nest, overlap, and appear in each other's forms.
pub table Spelling | text: Str {
  x                | "X"
  e                | "É"
  xx               | "XX"
  x_x              | "X X"
  x_e              | "X É"
  e_x_xx           | "É X XX"
  x_dash           | "X-"
  dash             | "-"
  x_quote_e        | "X'É"
}

pub table Separator | text: Str {
  space             | " "
  nothing           | ""
  dash              | "—"
  quote             | "'"
}

pub data Row { abbreviation: Spelling, full: Spelling, short: Spelling }

// The row that's expanded, and the index of its first character in the draft.
type Use { at: Int, row: Row }

fn is_letter(chars: [Char], at: Int) -> Bool { chars.get(at) is some('X' | 'É') }

fn is_in_word(chars: [Char], at: Int) -> Bool {
  is_letter(chars, at)
    or (chars.get(at) is some('\'') and is_letter(chars, at - 1) and is_letter(chars, at + 1))
}

fn stands_at(chars: [Char], at: Int, word: Str) -> Bool {
  end = at + word.char_count()
  end <= chars.size
    and chars[at..end] == word.char_list()
    and not is_in_word(chars, at - 1)
    and not is_in_word(chars, end)
}

fn find_uses(chars: [Char], rows: [Row]) -> List<Use> {
  var found = List<Use>(), at = 0
  while at < chars.size {
    standing = rows.filter(row => stands_at(chars, at, row.abbreviation.text))
    if standing.max_by(row => row.abbreviation.text.size) is some(row) {
      found.push(Use { at, row })
      at += row.abbreviation.text.char_count()
    } else {
      at += 1
    }
  }

  found
}

fn text_of(chars: [Char]) -> Text { chars.map(char => "{char}").join("") }

fn written(chars: [Char], found: [Use], is_short: [Bool]) -> Text {
  var text = "", at = 0
  for index, use in found {
    text.add(text_of(chars[at..use.at]))
    text.add(if is_short[index] { use.row.short.text } else { use.row.full.text })
    at = use.at + use.row.abbreviation.text.char_count()
  }

  text + text_of(chars[at..])
}

// Tries no fallback, then one more at a time from the end, and at last every short form.
fn choose(chars: [Char], found: [Use], budget: Int) -> List<Bool> {
  var is_short = List.filled(found.size, false)
  for index, use in reverse found {
    if written(chars, found, is_short).char_count() <= budget { break }
    is_short[index] = use.row.short.text.char_count() < use.row.full.text.char_count()
  }

  if written(chars, found, is_short).char_count() <= budget { return is_short }
  List.filled(found.size, true)
}

// Each word, with the index of its first character.
fn words_of(chars: [Char]) -> List<(Int, Text)> {
  var found = List<(Int, Text)>()
  for at in 0..chars.size {
    if not is_in_word(chars, at) { continue }
    if not is_in_word(chars, at - 1) { found.push((at, "")) }
    found[found.size - 1].1.push_char(chars[at])
  }

  found
}

pub fn expected(draft: Str, rows: [Row], budget: Int) -> CommandResult {
  chars = draft.char_list()
  found = find_uses(chars, rows)
  is_short = choose(chars, found, budget)
  text = written(chars, found, is_short)

  var stderr = ""
  for index, use in found {
    if is_short[index] and use.row.short != use.row.full {
      stderr.add("fallback at character {use.at + 1}: {use.row.abbreviation.text} is written as ")
      stderr.add("\"{use.row.short.text}\", not \"{use.row.full.text}\"\n")
    }
  }

  // Every word here is in capitals, and none is a common one.
  plain = rows.flat_map(row => words_of(row.full.text.char_list()).map(word => word.1))
  for (at, word) in words_of(chars) {
    was_expanded = found.any(use => use.at <= at < use.at + use.row.abbreviation.text.char_count())
    if not was_expanded and not plain.has(word) {
      stderr.add("unrecognized at character {at + 1}: {word}\n")
    }
  }

  over = text.char_count() - budget
  if over > 0 {
    stderr.add("overrun: {over} character{if over > 1 { "s" } else { "" }} ")
    stderr.add("over the budget of {budget}\n")
  }

  CommandResult { exit_code: if over > 0 { 1 } else { 0 }, stdout: "{text}\n", stderr }
}
