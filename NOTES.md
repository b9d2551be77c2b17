# Notes

## Open questions

- **What counts as shorthand that isn't recognized?** Crawls are often typed all in capitals, so spelling alone can't tell CNTY from POLK. A missed abbreviation costs more than a false alarm, so every word in capitals is listed unless it's known to be plain. README.md has the whole rule.
- **May a short form be longer than its full form?** The spec doesn't forbid it, so the table may have one, and it's never used to make room. But when nothing fits, the spec says to write every entry short, so it's used then, and the overrun is that of the text as written.
- **Does "the longest entry that fits" mean that it fits the budget?** It's read as fitting the draft's words. The budget chooses between an entry's two forms, and never between entries.
- **What is a character?** A Unicode code point. A letter typed with a separate combining accent counts as two, so the count is never below what a viewer sees.

## Rules that must always hold

1. An abbreviation is expanded only where it stands as a whole word. EVAC is never found inside EVACUEE.
2. Where several entries stand at the same place, the longest wins, and no abbreviation is passed over unless it starts inside an earlier one.
3. What goes to air is the draft with each abbreviation replaced by one of its own two forms. Nothing else changes, and an expansion is never expanded again.
4. If any choice of full and short forms fits the budget, the crawl fits it.
5. Later expansions fall back before earlier ones, and falling back stops as soon as the crawl fits.
6. If nothing fits, every entry is short, nothing is cut off, and the overrun is reported to the character.
7. The desk is told of every fallback, and of any shorthand that wasn't recognized.
