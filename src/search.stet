// Finds the table's abbreviations in a draft, in one pass from left to right.
import extra/multi_search { Match, Searcher }
import ./glossary { Entry }
import ./words

// A place where an abbreviation stands. `start` and `end` are byte offsets in the draft.
pub data Hit { start: Size, end: Size, entry: read Entry }

// The search can't be built if an abbreviation is empty, or if it would take over four gigabytes.
pub type Unsearchable {}

// Whether the abbreviation is spelled out at `start`, as a whole word.
pub spec fn stands_at(draft: Str, abbreviation: [u8], start: Int) -> Bool {
  appears_at(draft, abbreviation, start)
    and words.is_clear_before(draft, start)
    and words.is_clear_after(draft, start + abbreviation.size)
}

// Whether the hit is the longest of the entries that stand where it starts.
pub spec fn is_longest_whole_word(draft: Str, entries: [Entry], hit: Hit) -> Bool {
  entries.has(hit.entry)
    and hit.end == hit.start + hit.entry.abbreviation.size
    and stands_at(draft, hit.entry.abbreviation, hit.start)
    and every other in entries {
      if stands_at(draft, other.abbreviation, hit.start) {
        other.abbreviation.size <= hit.entry.abbreviation.size
      }
    }
}

// Where the text before hit number `index` begins. With `hits.size`, it's the text after the last.
pub spec fn gap_start(hits: [Hit], index: Int) -> Int {
  if 0 < index <= hits.size { hits[index - 1].end } else { 0 }
}

// Whether the hits follow each other in the draft, and none cuts a character in two.
pub spec fn are_in_order(draft: [u8], hits: [Hit]) -> Bool {
  every index, hit in hits {
    gap_start(hits, index) <= hit.start <= hit.end <= draft.size
      and draft.is_boundary(hit.start)
      and draft.is_boundary(hit.end)
  }
}

pub spec fn is_matched_spec(hits: [Hit], at: Int) -> Bool {
  any hit in hits { hit.start <= at < hit.end }
}

// Whether the byte at `at` is part of a hit. The draft's hits are in order, so only the first that
// ends after it can hold it.
pub fn is_matched(draft: Str, hits: [Hit], at: Int) -> Bool {
  proved require are_in_order(draft, hits)
  claim result == is_matched_spec(hits, at)

  hits.get(hits.partition_point(hit => hit.end <= at)) is some(hit) and hit.start <= at
}

// The same, for a caller that goes through the draft in order. `passed` starts at 0 and keeps its
// place in the hits, since a binary search for every word makes a long draft about 30% slower.
pub fn is_matched_in_turn(draft: Str, hits: [Hit], edit passed: Int, at: Int) -> Bool {
  proved require are_in_order(draft, hits), have_ended(hits, passed, at)
  claim result == is_matched_spec(hits, at) and have_ended(hits, passed, at)

  while passed < hits.size and hits[passed].end <= at { passed += 1 }

  hits.get(passed) is some(hit) and hit.start <= at
}

// Whether the first `count` hits have all ended by `at`.
pub spec fn have_ended(hits: [Hit], count: Int, at: Int) -> Bool {
  0 <= count <= hits.size and every index in 0..count { hits[index].end <= at }
}

pub spec fn none_starts_in(draft: Str, entries: [Entry], from: Int, to: Int) -> Bool {
  every at in from..to {
    every entry in entries { not stands_at(draft, entry.abbreviation, at) }
  }
}

pub fn find_hits(draft: Str, entries: [Entry]) -> List<Hit> {
  from entries
  claim if succeeds {
    every hit in result { is_longest_whole_word(draft, entries, hit) }
  }

  // The hits are in order, they don't overlap, and nothing is missed between them or after them.
  claim if succeeds { are_in_order(draft, result) }
  claim if succeeds {
    every index, hit in result {
      none_starts_in(draft, entries, gap_start(result, index), hit.start)
    }
  }

  claim if succeeds {
    none_starts_in(draft, entries, gap_start(result, result.size), draft.size)
  }

  searcher = compile(entries) else fail Unsearchable {}
  var hits = List<Hit>(), at = 0
  while at < draft.size and next_match(searcher, entries, draft, at) is some(found) {
    invariant gap_start(hits, hits.size) <= at
    invariant none_starts_in(draft, entries, gap_start(hits, hits.size), at)

    if longest_whole_word(searcher, entries, draft, found) is some(hit) {
      at = hit.end
      hits.push(hit)
    } else {
      at = found.start + 1
    }
  }

  hits
}

fn compile(entries: [Entry]) -> Searcher? {
  // The library refuses these too, but its claims don't say so.
  if entries.any(entry => entry.abbreviation.is_empty()) { return none }

  multi_search.compile(entries.map(entry => entry.abbreviation.bytes), :longest, ignore_case: false)
}

spec fn is_match(draft: [u8], entries: [Entry], found: Match) -> Bool {
  0 <= found.index < entries.size
    and found.start < found.end
    and appears_at(draft, entries[found.index].abbreviation, found.start)
    and found.end == found.start + entries[found.index].abbreviation.size
}

// The leftmost match from `at` on, and the longest of those, whether or not it's a whole word.
fn next_match(searcher: Searcher, entries: [Entry], text: [u8], at: Int) -> Match? {
  require 0 <= at <= text.size
  proved require compile(entries) is some(compiled) and identical(compiled, searcher)
  claim if result is some(found) { at <= found.start and is_match(text, entries, found) }
  claim every start in at..=text.size {
    every entry in entries {
      if appears_at(text, entry.abbreviation, start) {
        result is some(found)
          and found.start <= start
          and if found.start == start { start + entry.abbreviation.size <= found.end }
      }
    }
  }

  searcher.find(text, at)
}

// The longest match may stop in the middle of a word while a shorter one doesn't, as EVAC RTE and
// EVAC do in EVAC RTES. So this tries each match that starts where `longest` does, longest first.
fn longest_whole_word(searcher: Searcher, entries: [Entry], draft: Str, longest: Match) -> Hit? {
  from entries
  proved require compile(entries) is some(compiled) and identical(compiled, searcher)
  proved require is_match(draft, entries, longest)
  proved require none_ends_after(draft, entries, longest.start, longest.end)
  claim match result {
    some(hit) => hit.start == longest.start and is_longest_whole_word(draft, entries, hit)
    none => every entry in entries { not stands_at(draft, entry.abbreviation, longest.start) }
  }

  start = longest.start
  if not words.is_clear_before(draft, start) { return none }

  var found = longest
  while not words.is_clear_after(draft, found.end) {
    // Every longer match has been tried, so the first that ends cleanly is the longest whole word.
    invariant none_ends_after(draft, entries, start, found.end)

    shorter = draft.bytes[..found.end - 1]
    prove every entry in entries {
      if stands_at(draft, entry.abbreviation, start) {
        appears_at(shorter, entry.abbreviation, start)
      }
    }

    found = try next_match(searcher, entries, shorter, start)
    if found.start != start { return none }
  }

  Hit { start, end: found.end, entry: entries[found.index] }
}

spec fn none_ends_after(draft: Str, entries: [Entry], start: Int, end: Int) -> Bool {
  every entry in entries {
    if stands_at(draft, entry.abbreviation, start) { start + entry.abbreviation.size <= end }
  }
}
