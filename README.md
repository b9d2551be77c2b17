# crawl

This command prepares the emergency crawls that run along the bottom of a television screen. It's for a broadcaster's alert desk, whose operators type a draft in shorthand, such as SVR TSTM WRNG or EVAC RTE 9, for a slot that holds only so many characters.

The desk keeps a table that gives each abbreviation a full form and a short form. The command expands the draft's abbreviations, uses short forms where the full ones would overrun the slot's budget, and reports what the desk should check before the crawl airs. Anyone who puts its output on air should also read its [limits](#limits).

## Expanding a draft

Build the command with `stet release -o out/crawl`. Then give it a table, a budget in characters and a draft. These examples run from the top of this project, with the table in [examples/desk.csv](examples/desk.csv).

    $ echo 'SVR TSTM WRNG. EVAC RTE 9 IMMED' | out/crawl --table examples/desk.csv --budget 80
    SEVERE THUNDERSTORM WARNING. EVACUATE ROUTE 9 IMMEDIATELY

When the full forms are too long, expansions fall back to their short forms, starting from the last, until the crawl fits. The first line below is the crawl. The others are the report, which lists each fallback, and each word that looks like shorthand but wasn't expanded.

    $ echo 'SVR TSTM WRNG. EVAC RTE 9 BRDG IMMED' | out/crawl --table examples/desk.csv --budget 52
    SEVERE THUNDERSTORM WARNING. EVACUATE RT 9 BRDG NOW
    fallback at character 21: RTE is written as "RT", not "ROUTE"
    fallback at character 32: IMMED is written as "NOW", not "IMMEDIATELY"
    unrecognized at character 27: BRDG

If nothing fits, the whole crawl is still written, with every entry short.

    $ echo 'EVAC RTE 9' | out/crawl --table examples/desk.csv --budget 8
    LEAVE RT 9
    fallback at character 1: EVAC is written as "LEAVE", not "EVACUATE"
    fallback at character 6: RTE is written as "RT", not "ROUTE"
    overrun: 2 characters over the budget of 8

The whole command line looks like this.

    crawl --table FILE --budget N [--pages M] [DRAFT]

It reads the draft from the file DRAFT, or from standard input. The text for air goes to standard output, as one line unless you allow [several pages](#pages), and the report for the desk goes to standard error.

The exit code says whether the crawl can air. A script that airs it on 0 should accept 4 too.

| Exit code | Meaning |
|-|-|
| 0 | The crawl fits, on every page. There may still be fallbacks, doubtful expansions or unrecognized shorthand to look at. |
| 1 | The crawl, or a page of it, is over its budget. |
| 2 | An option, the table or the draft is bad, and no crawl was written. |
| 3 | The crawl couldn't be written in full. |
| 4 | The crawl fits and was written, but its report couldn't be. It can air, but nobody has seen what the desk should check. |

## The table

The table is a UTF-8 CSV file whose first row names the columns `abbreviation`, `full` and `short`. Each row after that is one entry.

    abbreviation,full,short
    EVAC,EVACUATE,LEAVE
    RTE,ROUTE,RT
    SVR TSTM WRNG,SEVERE THUNDERSTORM WARNING,SEVERE T-STORM WARNING

An abbreviation is expanded only where it stands as a whole word, so EVAC isn't found in EVACUEE. It may be several words, and where several entries start at the same place, the longest wins. It's matched exactly as it's spelled, capitals included, so an entry for OR leaves "or" alone. Text that came from an expansion is never expanded again.

A word is made of letters, digits and accents, in any script. An apostrophe or a period between two of those is part of it, so an entry for S isn't found in COUNTY'S or U.S. Any other punctuation, such as a hyphen or a slash, ends a word.

An abbreviation's spacing is joined as a [draft's](#the-draft) is, so two rows that differ only in that are a repeat, and the table is refused. The two forms keep their own spacing.

A table is refused if a full or short form, once trimmed, is just one ordinary period. The message is like `line 3: the short cell is only a period`, and names the full cell if both are.

## The draft

The draft is first joined: each run of Unicode white space, line breaks included, becomes one ordinary space, with none at either end. Matching, the budget and the report's positions all go by that joined draft.

A draft is refused if it has a control character (U+0000 to U+001F, or U+007F to U+009F) other than white space. The message names the first, as in `control character U+0008 at character 11`. Direction marks air as typed. A draft that's blank, with only white space and invisible characters, is refused too, with `the draft is empty`.

## Pages

`--pages M` lets the crawl take up to M pages, from 1 to 9. Each page is one line, and the budget applies to each, label included.

    $ echo 'TOR WRNG. GO TO A BASEMENT IMMED' | out/crawl --table examples/desk.csv --budget 34 --pages 3
    (1/2) TORNADO WARNING.
    (2/2) GO TO A BASEMENT IMMEDIATELY

A page may break at a space of the joined draft, which is then dropped. It doesn't break inside a matched abbreviation or its expansion, nor at a space with a digit (0 to 9) on one side and, on the other, another such digit or a letter in any script. So RTE 9, 9:45 PM, 1 1/2 and 555 1234 stay together. Nor does it break at the space directly after the whole word NO, NOT, NEVER, CANNOT or DON'T, in any mix of capitals and small letters, with a straight or curly (U+2019) apostrophe, even if that word is part of a matched abbreviation. It may break after KNOT, or after "NO." with its period. A break is a sentence end if it follows a `.`, `!` or `?` that's part of no matched abbreviation. All of this goes by the joined draft, and not by the forms that air.

The layout is settled in this order:

1. A crawl that fits one line, even by falling back, is written as it is without `--pages`, with no label. So is one that has no break.
2. Otherwise it takes the fewest pages that any choice of forms and breaks allows.
3. Expansions fall back, from the last in the whole draft, until the crawl can be laid out on that many pages.
4. Each page but the last ends at the last sentence end that fits on it and lets the rest fit on the pages that are left. If there's none, it ends at the last break that fits.

If nothing fits M pages, every entry is short and nothing is cut off. Each page takes all that fits, and at least as far as its first break, and page M takes all that's left. Each page that's too long is reported. The rest of the report is one list for the whole draft.

    $ echo 'TOR WRNG. GO TO A BASEMENT IMMED' | out/crawl --table examples/desk.csv --budget 22 --pages 2
    (1/2) TORNADO WARNING.
    (2/2) GO TO A BASEMENT NOW
    fallback at character 28: IMMED is written as "NOW", not "IMMEDIATELY"
    overrun on page 2: 4 characters over the budget of 22

## A form that ends in a period

Where the form that airs ends in a period, and the very next character of the joined draft is a period that's part of no matched abbreviation, the form airs without its last period. That goes for full and short forms, on one line or over pages, and the budget counts only what airs. The report still quotes and compares forms as the table has them.

    $ echo 'TOR WRNG FOR POLK CNTY.' | out/crawl --table examples/desk.csv --budget 30
    TORNADO WARNING FOR POLK CO.
    fallback at character 19: CNTY is written as "CO.", not "COUNTY"
    unrecognized at character 14: POLK

Just that one period goes, and only the ordinary one, U+002E, counts. With the row `PM,P.M.,PM`, "9 PM...EVAC" airs as "9 P.M...EVACUATE". A form keeps its period before anything else, and at the end of the draft. The draft's period still ends a sentence for a page, and periods that were doubled elsewhere air as typed.

## Doubtful expansions

Since a slash or a hyphen ends a word, half of a compound may be expanded. It airs that way, and the desk is told, after the fallbacks and before the unrecognized words. That doesn't change the exit code.

    $ echo 'SEE ready.gov/EVAC' | out/crawl --table examples/desk.csv --budget 80
    SEE ready.gov/EVACUATE
    doubtful at character 15: EVAC is written as "EVACUATE", but is joined to another word

An expansion is doubtful if its abbreviation has `/` or `-` directly before or after it, and the next character beyond that is a letter, in any script, that's part of no matched abbreviation. So NB/SB and RTE-9 aren't doubtful. Nor is an entry that airs exactly as it was typed.

## Unrecognized shorthand

A word that wasn't expanded is listed if it's all in capitals, has none of the vowels A, E, I, O and U, or is a word of an abbreviation that's in the wrong case or run into something else, as in Rte9, RTEs and now.EVAC. It airs as it was typed. A word of an abbreviation is noticed inside another if each side of it has that word's edge, an apostrophe, a period or a digit, with a plural S allowed after it. That holds whatever marks or digits it has of its own, as in home.GOV'T and Exit4I95. These words are never listed:

- numbers, ordinals and times, such as 9, 5TH and 9PM
- the common words in [src/plain_words.txt](src/plain_words.txt)
- the words of the table's full forms, even shorthand such as the HWY in a full form US HWY 9, wherever in the draft it stands

ST, ND, RD or TH makes an ordinal only if it comes directly after digits, and is the ending that English gives them, as in 21ST, 22ND, 103RD, 11TH and 112TH. So 42ST and 9.RD are listed.

## Limits

The command follows its rules without knowing what a draft means, so read the crawl before it airs. It can be wrong even when the report is empty and the exit code is 0.

### The text can change its meaning

- **A keyword or a phone number is expanded.** "Text EVAC to 888777" airs as "Text EVACUATE to 888777", and 1-800-555-EVAC airs as 1-800-555-EVACUATE.
- **An abbreviation that ends in a period takes a sentence's period with it.** With the row `ST.,STREET,ST.`, "AVOID MAIN ST. BRIDGE IS OPEN" airs as "AVOID MAIN STREET BRIDGE IS OPEN".
- **The draft's lines run together.** The two lines "OPEN: NO" and "EVAC RTE 9" become one order, "OPEN: NO EVACUATE ROUTE 9". End each line with a period.
- **A one-letter row changes plurals and initials.** With a row for S, LANE(S) airs as LANE(SOUTH), and John S. Doe airs as John SOUTH. Doe.
- **An invisible character between an entry's words hides it.** A zero-width space or a direction mark isn't white space, so joining keeps it. With one beside the space in ST LOUIS, and a row for ST, that airs as STREET LOUIS.

### A page can end in a bad place

- **A page can reverse an order.** Only the five negatives above are known. Others, such as CAN'T, aren't, and nor are those that only an expansion brings. NOT is kept only with the word after it, so a page may end with DO NOT YET, and the next begin with EVACUATE.
- **A period that's typed after an abbreviation can end a page.** With RTE. 9 in the draft, one page may end with "ROUTE." and the next begin with "9". Type RTE 9, which stays together.
- **Other sentence ends are a guess too.** The last period of U.S. is taken for one, so a page may end there, in the middle of a sentence. The cure is to give it a row, such as `U.S.,U.S.,U.S.`, which airs as it was typed. The guess also misses a sentence that ends with such a row, or with a quote or a bracket after its mark.
- **A page can look empty.** An invisible character that stands alone between two spaces, such as a zero-width space or a direction mark, is a word of the joined draft. So it can get a page of its own, which shows only its label.

### The report can miss things, or list too many

- **Doubtful expansions are a guess.** The report lists some that are right, as in NB-ONLY. It misses a compound whose other half is a number or is itself in the table, so with rows for N and A, N/A is expanded and isn't reported. It also misses one that's held together by any other mark, such as a dash, a non-breaking hyphen (U+2011) or an underscore, and one with a separate accent or an invisible character beside its slash or hyphen, such as CAFÉ-N if the É is an E and an accent. The cure is to give the compound its own row, such as `N/A,N/A,N/A`, which airs as it was typed.
- **Unrecognized shorthand is a guess.** In a draft that's all capitals, the report also lists names and less common words. To stop a name from being listed, give it a row, such as `POLK,POLK,POLK`. It misses shorthand that has small letters and a vowel, such as Brdge, and an abbreviation with an ending other than S, such as EVACing. It always takes 21ST for an ordinal, even where that means 21 STREET.

### A damaged table can be accepted

- **Ditto marks in a notes column lose rows.** A lone `"` on two rows makes one quoted cell of all that lies between them. The second of those rows is lost, and so is every row between the two.
- **A second row of headings is read as an entry.** That happens when two tables are pasted together. If the second has its columns in another order, its rows are still read in the first's, so their full and short forms may be swapped.

## What's proved, and what's tested

These are proved for every draft, table, budget and number of pages that the command accepts. That it accepts good input, and reads it rightly, is only tested.

- **Joining.** The joined draft is the words that were typed, in order, with one ordinary space between them and nothing else. No word is lost, changed, split or run into the next, though a byte order mark at the start is dropped. So the spacing between words can't change the crawl or the report.
- **Blank drafts and control characters.** No crawl is written if the joined draft is blank or has a control character, and no crawl has one. A refusal for a control character is about the first one, and has its position right.
- **Word edges.** An ASCII letter or digit is always part of a word. So is a straight apostrophe, a backtick or a period between two of those. In ASCII text, any other character ends a word, and so does either end of the draft.
- **Matching.** Each abbreviation that's expanded stands as a whole word, and is the longest entry that does so at that place. None that stands as a whole word is missed, unless it starts inside an earlier one.
- **The text for air** is the joined draft with each of those abbreviations replaced by its own full or short form. Nothing else changes but the period below, so an expansion is never expanded again. Pages give that same text if you take off their labels and join them with single spaces.
- **Periods.** A form loses its last period exactly when the draft's next character is a period that's part of no matched abbreviation. Otherwise it airs whole. The budget counts only what airs. Every period that was typed outside an abbreviation airs in its place, and another airs right before it only if the draft or the form had two together.
- **One line.** A crawl is one line, with no label, in just three cases: some choice of forms fits one line, the draft has no place to break, or only one page is allowed. That line is the one you'd get without `--pages`.
- **Breaks.** A page breaks only where that's allowed, and so never between two digits of the draft, or directly after one of the five negatives that stands as a whole word in it. Each label has the right two numbers, and there are no more pages than you allowed.
- **The budget.** If any choice of forms and breaks fits within the pages allowed, every page fits, label included, and no choice takes fewer pages. Otherwise every entry is short.
- **Fallbacks.** In a crawl that fits, expansions fall back from the last, skipping any that wouldn't get shorter. They stop as soon as the crawl fits on that fewest number of pages.
- **The report** lists every fallback, then every doubtful expansion, then every unexpanded word that the guess takes for shorthand, then every page that's too long. It lists nothing else. Its positions and numbers are right, and it quotes forms as the table has them. The guess is asked about every unexpanded word that has an ASCII letter or digit, but its answers are only tested.
- **The table.** No abbreviation or form that's read from it is empty, or has a line break or a control character. No form is only a period, so no abbreviation airs as nothing. No abbreviation is repeated, and each is spaced as a joined draft is. Other columns aren't checked.
- **Exit codes.** With 0, 1 or 4, standard output has the crawl and nothing else, with one line for each page.
  - 0 means that every page fits, and the whole report was written.
  - 1 means that a page is too long. Its report is written too, as far as standard error will take it.
  - 2 means that no crawl was written.
  - 3 means that writing the crawl failed, and a failed write always gives 3.
  - 4 means that every page fits, but a line of the report couldn't be written.
  - `--help` and a bad command line write no crawl. Their codes come from Stet's library, and aren't covered here.
- **No crash.** The program never panics, in its own code or in the libraries that it calls.

The proofs rely on the claims of Stet's libraries. They don't rule out running out of memory or a fault in Stet's runtime, and they don't show that a run ends.

The rest is only tested.

- **Where a word ends beside a character that isn't ASCII,** such as an accented letter or the curly apostrophe in COUNTY’S. Every character in Unicode is tried, at the edge of a word and inside one, and so is every emoji character with its selectors.
- **Which of the allowed breaks a page ends at:** what counts as a sentence end, including a period that a form shares, that a page prefers one, and how the pages of an overrun are filled. Short drafts are compared, at each budget, with a model that tries every choice of forms and breaks.
- **The guess at what's shorthand.** Nothing proves that the desk is told of an abbreviation that wasn't expanded. The guess is tried on every two-letter ending of a number, every ordinal up to 1200TH and every letter as a vowel. It's compared with a plain model on words in any case, and on abbreviations with each short run of letters, marks and digits on either side.
- **That good input is accepted and read rightly:** that the options mean what they say, that one page is the default, that a good draft or table isn't refused, and that each row of the table becomes an entry with the right two forms.
- **That bad input is refused:** that a bad command line exits with 2, the wording of a refusal, and that a cell or a draft with only invisible characters counts as blank.

The tests also compare the whole command with a plain model on generated tables and drafts, and run the built program on 50,000 entries and 500,000 abbreviations, and on a million words over several pages.

## Working on the code

[NOTES.md](NOTES.md) has the rules that must always hold, and the finer ones that this page leaves out. `stet prove` proves the claims, and `stet test --scripts` runs the tests. The script in slow/ is run by hand, with the built command's full path in `PROGRAM`.

Start at `run` in [src/main.stet](src/main.stet), which calls each step in order. A function whose name ends in `_spec` says what the function without that ending has to return, and is kept apart from it so that one slip can't change both. A module's tests are beside it, and those of the whole command are in src/main.tests and src/command/, along with the plain model.
