// Picks out the words that look like shorthand and weren't expanded. A crawl may be all in
// capitals, so this leans toward listing a word unless it's known to be plain.
import unicode
import extra/multi_search { Searcher }
import ./glossary { Entry }
import ./search { Hit, is_matched_spec }
import ./words { Word }

// Everyday words, and those that alerts often use, in capitals.
const common_words: Str = embed "plain_words.txt"

// These may follow a number with no space, as in 9PM.
const time_endings: List<Text> = ["AM", "PM", "A.M", "P.M"]

// Each word is kept as its key. `plain` has the common words and the words of the full forms, and
// `abbreviated` has the words of the abbreviations. `finder` looks for those of them that aren't
// plain, and aren't numbers, ordinals or times.
type Vocabulary { plain: Set<Text>, abbreviated: Set<Text>, finder: Finder }

// Finds some words inside another. A search can't be built if it would take over four gigabytes,
// and this one may be larger than that of the abbreviations, since capitals can take more bytes.
// The words are then tried one by one, which is slow but gives the same answers.
type Finder = all_at_once(Searcher) | one_by_one(List<Text>)

fn Finder.new(take sought: List<Text>) -> Finder {
  searcher = multi_search.compile(sought.map(key => key.bytes), :overlapping, ignore_case: false)
    else return :one_by_one(sought)
  :all_at_once(searcher)
}

fn Vocabulary.new(entries: [Entry]) -> Vocabulary {
  var plain = Set.of(keys_of_words(common_words)), abbreviated = Set<Text>()
  for entry in entries {
    plain.extend(keys_of_words(entry.full))
    abbreviated.extend(keys_of_words(entry.abbreviation))
  }

  sought =
    abbreviated.keys().filter(key => not plain.has(key) and not is_number_ordinal_or_time(key))
  Vocabulary { plain, abbreviated, finder: Finder(sought) }
}

fn keys_of_words(text: Str) -> List<Text> { words.split(text).map(word => key_of(word.text)) }

// The spelling by which a word is looked up: in capitals, with straight apostrophes, and without
// invisible characters or a possessive's 'S.
fn key_of(word: Str) -> Text {
  var spelling = ""
  for char in word.chars {
    if words.is_invisible(char) { continue }
    spelling.push_char(if words.is_apostrophe(char) { '\'' } else { char })
  }

  unicode.upper(spelling).trim_suffix("'S")
}

fn Vocabulary.is_shorthand(self, word: Str) -> Bool {
  key = key_of(word)
  if is_number_ordinal_or_time(key) or @plain.has(key) { return false }
  if @abbreviated.has(key) { return true }

  // A shorter stem would pass INS or ORS as a plural.
  if key.strip_suffix("S") is some(stem) and @plain.has(stem) and letter_count(stem) >= 3 {
    return false
  }

  is_all_capitals(word) or has_no_vowel(key) or @finder.finds_in(key)
}

// Whether one of the words is run into something else, as in now.EVAC, Rte9 and RTEs. The key is
// searched whole, since an abbreviation may have marks and digits of its own.
fn Finder.finds_in(self, key: Str) -> Bool {
  var is_found = false
  match self {
    :all_at_once(searcher) => searcher.each_end(key, (end, index) => {
      is_found = is_found or is_set_apart(key, end - searcher.needle_size(index), end)
    })
    :one_by_one(sought) => for start in 0..key.size {
      is_found = is_found or sought.any(word => {
        key.bytes[start..].starts_with(word) and is_set_apart(key, start, start + word.size)
      })
    }
  }

  is_found
}

// Whether `key[start..end]` has an edge on each side, with a plural S allowed after it. There's no
// edge inside a character.
fn is_set_apart(key: Str, start: Int, end: Int) -> Bool {
  if not (key.is_boundary(start) and key.is_boundary(end)) { return false }
  var before = key[..start], after = key[end..].trim_prefix("S")
  is_edge(before.next_back()) and is_edge(after.next_char())
}

// An apostrophe, a period or a digit, or none where the word ends.
fn is_edge(beside: Char?) -> Bool {
  char = beside else return true
  words.is_apostrophe_or_period(char) or unicode.is_digit(char)
}

fn letter_count(word: Str) -> Int { word.char_list().count(unicode.is_letter) }

fn is_number_ordinal_or_time(key: Str) -> Bool {
  size = key.skip(0, ascii_set("0123456789."))
  ending = key[size..]
  not key.chars.any(unicode.is_letter)
    or (size > 0 and time_endings.has(ending))
    or ordinal_ending(key[..size]) == ending
}

// The ending that English gives a number, or none if it doesn't end in a digit.
fn ordinal_ending(number: [u8]) -> Str? {
  match number {
    [.., '1', '1'..='3'] => "TH"
    [.., '1'] => "ST"
    [.., '2'] => "ND"
    [.., '3'] => "RD"
    [.., '0'..='9'] => "TH"
    else => none
  }
}

fn is_all_capitals(word: Str) -> Bool {
  word.chars.any(unicode.is_upper) and not word.chars.any(unicode.is_lower)
}

// Y doesn't count, or Hwy and Cnty would pass.
fn has_no_vowel(key: Str) -> Bool { key.is_ascii() and key.find_in(ascii_set("AEIOU")) is none }

spec fn left_over(found: [Word], vocabulary: Vocabulary, hits: [Hit]) -> [Word] {
  found.filter(word => not is_matched_spec(hits, word.start) and vocabulary.is_shorthand(word.text))
}

// Returns those words in the draft's order. `hits` are the draft's own, as `find_hits` gives them.
pub fn unrecognized(draft: Str, entries: [Entry], hits: [Hit]) -> List<Word> {
  from draft
  proved require search.are_in_order(draft, hits)

  // Every word that looks like shorthand and wasn't expanded is listed once, and no other is.
  claim result == left_over(words.split(draft), Vocabulary(entries), hits)
  claim words.are_apart(result) and every word in result { draft.is_boundary(word.start) }

  vocabulary = Vocabulary(entries)
  var found = List<Word>(), passed = 0
  drafted = words.split(draft)
  for index, word in drafted {
    invariant found == left_over(drafted[..index], vocabulary, hits)
    invariant words.are_apart(found) and every listed in found { draft.is_boundary(listed.start) }
    invariant if found.last() is some(last) and index < drafted.size {
      last.start + last.text.size < drafted[index].start
    }

    invariant if index < drafted.size { search.have_ended(hits, passed, drafted[index].start) }

    was_expanded = search.is_matched_in_turn(draft, hits, edit passed, word.start)
    if not was_expanded and vocabulary.is_shorthand(word.text) { found.push(word) }
  }

  found
}
