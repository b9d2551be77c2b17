# Notes

## Rules that must always hold

1. An abbreviation is expanded only where it stands as a whole word. EVAC is never found inside EVACUEE.
2. Where several entries stand at the same place, the longest wins. No abbreviation is passed over unless it starts inside an earlier one, which wins even if it's shorter.
3. What goes to air is the joined draft with each abbreviation replaced by one of its own two forms. A form loses its last period directly before a period that's part of no matched abbreviation, and nothing else changes. So every period that was typed outside an abbreviation airs, no abbreviation airs as nothing, and an expansion is never expanded again. A crawl of several pages is that text once its labels are taken off and its pages are joined by single spaces.
4. If any choice of forms and breaks fits within the pages allowed, every page fits the budget, label included, and no choice takes fewer pages.
5. Later expansions fall back before earlier ones, and falling back stops as soon as the crawl fits on that fewest number of pages.
6. If nothing fits, every entry is short, nothing is cut off, and each page's overrun is reported to the character.
7. The desk is told of every fallback, every doubtful expansion and any shorthand that wasn't recognized, and no other expansion is called doubtful. If it can't be told, the exit code isn't 0.
8. Joining the draft loses none of its words, and the amount or kind of white space between them never changes its crawl or its report.
9. No crawl is written for a draft that's blank or has a control character other than white space.
10. A page breaks only at a space of the joined draft, and never inside a matched abbreviation or its expansion, between a digit and a letter or another digit, or directly after the whole word NO, NOT, NEVER, CANNOT or DON'T.
11. Each page is one line. A crawl that fits one line, has no break or is allowed only one page has no label, and its report names no page.

## Other rules

### Counting and the budget

- A character is a Unicode code point. A letter typed with a separate combining accent counts as two, so the count is never below what a viewer sees. Positions in the report count from 1, and the line ending after a page doesn't count against the budget.
- "The longest entry that fits" is the longest that fits the draft's words. The budget chooses between an entry's two forms, and never between entries.
- When nothing fits, a short form is written even if it airs longer than its full form, and the overrun is that of the text as written.
- Once a later expansion has fallen back it stays short, even if an earlier fallback then leaves room for it, or its own page had room all along.

### Words

- Punctuation in an abbreviation doesn't let it touch a word: W/ is found in "W/ HAIL", but not in "W/HAIL".
- The marks ‘ ‛ ´ ′ and the backtick count as apostrophes, and so do Unicode's other forms of the apostrophe. Its small and fullwidth periods and its one dot leader count as periods inside a word.
- Invisible characters, such as the soft hyphen, the zero-width joiner and variation selectors, are ignored in deciding where a word ends and in guessing at shorthand, but not in matching. So EVAC with a soft hyphen inside it is listed, and isn't expanded. A zero-width space does end a word.
- An emoji is no part of a word, though a keycap's digit carries on a word that's right before it.
- Accents aren't normalized, so the table and the draft have to encode them the same way.

### The table

- A table is refused if it repeats an abbreviation or one of its three columns, if a row has more or fewer cells than the first, or if one of a row's three cells is blank or has a line break, a tab or another control character. U+2028 and U+2029 are line breaks too, and a cell that has only white space and invisible characters is blank.
- Cells are trimmed, and so are the format characters around an abbreviation, such as a byte order mark or a direction mark. Column names may be in any case and order, and other columns and empty rows are ignored.
- A form whose period has an invisible character after it, such as a direction mark, doesn't end in a period, and so keeps it. With one on either side, a form isn't only a period, and so isn't refused.

### Pages

- Only the two characters right beside a space decide whether it holds a number or ends a sentence. A separate accent or an invisible character is neither a letter nor a digit, so a page may break in CAFÉ 9 if the É is an E with a separate accent.
- A negative is found as an abbreviation is, but in any case. So it's a whole word in YES/NO and WAIT...NOT, but not in home.NOT, and an invisible character inside it, or between it and the space, hides it.
- A page takes at least as far as its first break even if the budget has no room for its label.

### The report

- A mark that changes the direction of text is shown as U+FFFD.
- An entry whose two forms are the same text in the table is never listed as a fallback. One whose forms differ only by a dropped period is listed in an overrun, though the two air alike.
- An expansion airs as it was typed if its form, as the table has it, is the same text as its abbreviation in the joined draft. So an N that falls back to N isn't doubtful.
- A word is judged without its last 'S. So a plain word is still plain with it, and a row for S doesn't get Boone's listed.
- A plain word is also plain with S after it, if it has at least three letters and that doesn't make it a word of an abbreviation.
- A word of an abbreviation isn't looked for inside other words if it's a number, an ordinal, a time or a plain word, so a row for OR doesn't get Ames.or9 listed.
- An ordinal's ending goes by the digits after its last period, so 1.5TH is one, and 1.1TH isn't.
- Only an ASCII word is listed for having no vowel.
