# crawl

Expands the abbreviations in an alert crawl, and keeps it within its character budget. Build it with `stet release -o out/crawl`.

    crawl --table FILE --budget N [--pages M] [DRAFT]

It reads the draft from the file DRAFT, or from standard input. The text for air goes to standard output, as one line unless you allow [several pages](#pages), and the report for the desk goes to standard error.

The draft is first joined: each run of Unicode white space, line breaks included, becomes one ordinary space, with none at either end. Matching, the budget and the report's positions all go by that joined draft.

A draft is refused if it has a control character (U+0000 to U+001F, or U+007F to U+009F) other than white space. The message names the first, as in `control character U+0008 at character 11`. Direction marks air as typed. A draft that's blank, with only white space and invisible characters, is refused too, with `the draft is empty`.

    $ echo 'SVR TSTM WRNG. EVAC RTE 9 IMMED' | out/crawl --table examples/desk.csv --budget 80
    SEVERE THUNDERSTORM WARNING. EVACUATE ROUTE 9 IMMEDIATELY

When the full forms are too long, expansions fall back to their short forms, starting from the last, until the crawl fits.

    $ echo 'SVR TSTM WRNG. EVAC RTE 9 BRDG IMMED' | out/crawl --table examples/desk.csv --budget 52
    SEVERE THUNDERSTORM WARNING. EVACUATE RT 9 BRDG NOW
    fallback at character 21: RTE is written as "RT", not "ROUTE"
    fallback at character 32: IMMED is written as "NOW", not "IMMEDIATELY"
    unrecognized at character 27: BRDG

If nothing fits, the whole crawl is still written, with every entry short.

    $ echo 'EVAC RTE 9' | out/crawl --table examples/desk.csv --budget 8
    LEAVE RT 9
    fallback at character 1: EVAC is written as "LEAVE", not "EVACUATE"
    fallback at character 6: RTE is written as "RT", not "ROUTE"
    overrun: 2 characters over the budget of 8

| Exit code | Meaning |
|-|-|
| 0 | The crawl fits, on every page. There may still be fallbacks, doubtful expansions or unrecognized shorthand to look at. |
| 1 | The crawl, or a page of it, is over its budget. |
| 2 | An option, the table or the draft is bad, and no crawl was written. |
| 3 | The crawl couldn't be written in full. |
| 4 | The crawl fits and was written, but its report couldn't be. It can air, but nobody has seen what the desk should check. |

## A form that ends in a period

Where the form that airs ends in a period, and the very next character of the joined draft is a period that's part of no matched abbreviation, the form airs without its last period. That goes for full and short forms, on one line or over pages, and the budget counts only what airs. The report still quotes and compares forms as the table has them.

    $ echo 'TOR WRNG FOR POLK CNTY.' | out/crawl --table examples/desk.csv --budget 30
    TORNADO WARNING FOR POLK CO.
    fallback at character 19: CNTY is written as "CO.", not "COUNTY"
    unrecognized at character 14: POLK

Just that one period goes, and only the ordinary one, U+002E, counts. With the row `PM,P.M.,PM`, "9 PM...EVAC" airs as "9 P.M...EVACUATE". A form keeps its period before anything else, and at the end of the draft. The draft's period still ends a sentence for a page, and periods that were doubled elsewhere air as typed.

## Pages

`--pages M` lets the crawl take up to M pages, from 1 to 9. Each page is one line, and the budget applies to each, label included.

    $ echo 'TOR WRNG. GO TO A BASEMENT IMMED' | out/crawl --table examples/desk.csv --budget 34 --pages 3
    (1/2) TORNADO WARNING.
    (2/2) GO TO A BASEMENT IMMEDIATELY

A page may break at a space of the joined draft, which is then dropped. It doesn't break inside a matched abbreviation or its expansion, nor at a space with a digit (0 to 9) on one side and a letter, in any script, on the other. So RTE 9 and 9:45 PM stay together. A break is a sentence end if it follows a `.`, `!` or `?` that's part of no matched abbreviation. All of this goes by the joined draft, and not by the forms that air.

The layout is settled in this order:

1. A crawl that fits one line, even by falling back, is written as it is without `--pages`, with no label. So is one that has no break.
2. Otherwise it takes the fewest pages that any choice of forms and breaks allows.
3. Expansions fall back, from the last in the whole draft, until the crawl can be laid out on that many pages.
4. Each page but the last ends at the last sentence end that fits on it and lets the rest fit on the pages that are left. If there's none, it ends at the last break that fits.

If nothing fits M pages, every entry is short and nothing is cut off. Each page takes all that fits, and at least as far as its first break, and page M takes all that's left. Each page that's too long is reported. The rest of the report is one list for the whole draft.

    $ echo 'TOR WRNG. GO TO A BASEMENT IMMED' | out/crawl --table examples/desk.csv --budget 22 --pages 2
    (1/2) TORNADO WARNING.
    (2/2) GO TO A BASEMENT NOW
    fallback at character 28: IMMED is written as "NOW", not "IMMEDIATELY"
    overrun on page 2: 4 characters over the budget of 22

Sentence ends are a guess. The last period of U.S. is taken for one, so a page may end there, in the middle of a sentence. The cure is to give it a row, such as `U.S.,U.S.,U.S.`, which airs as it was typed. The guess also misses a sentence that ends with such a row, or with a quote or a bracket after its mark.

A page can look empty. An invisible character that stands alone between two spaces, such as a zero-width space or a direction mark, is a word of the joined draft. So it can get a page of its own, which shows only its label.

## The table

The table is a UTF-8 CSV file whose first row names the columns `abbreviation`, `full` and `short`, as in [examples/desk.csv](examples/desk.csv). An abbreviation may be several words. It's matched exactly as it's spelled, capitals included, so an entry for OR leaves "or" alone. Its spacing is joined as a draft's is, so two rows that differ only in that are a repeat. The two forms keep their own spacing.

An invisible character between an entry's words hides it. A zero-width space or a direction mark isn't white space, so joining keeps it. With one beside the space in ST LOUIS, and a row for ST, that airs as STREET LOUIS, and nothing is reported.

A word is made of letters, digits and accents, in any script. An apostrophe or a period between two of those is part of it, so an entry for S isn't found in COUNTY'S or U.S. Any other punctuation, such as a hyphen or a slash, ends a word.

## Doubtful expansions

Since a slash or a hyphen ends a word, half of a compound may be expanded. It airs that way, and the desk is told, after the fallbacks and before the unrecognized words. That doesn't change the exit code.

    $ echo 'SEE ready.gov/EVAC' | out/crawl --table examples/desk.csv --budget 80
    SEE ready.gov/EVACUATE
    doubtful at character 15: EVAC is written as "EVACUATE", but is joined to another word

An expansion is doubtful if its abbreviation has `/` or `-` directly before or after it, and the next character beyond that is a letter, in any script, that's part of no matched abbreviation. So NB/SB and RTE-9 aren't doubtful. Nor is an entry that airs exactly as it was typed.

This is a guess. It lists some expansions that are right, as in NB-ONLY. It misses a compound whose other half is a number or is itself in the table, so with rows for N and A, N/A is expanded without a word. It also misses one that's joined by any other mark, such as a dash, a non-breaking hyphen (U+2011) or an underscore, and one with a separate accent or an invisible character beside its slash or hyphen, such as CAFÉ-N if the É is an E and an accent. The cure is to give the compound its own row, such as `N/A,N/A,N/A`, which airs as it was typed.

## Unrecognized shorthand

A word that wasn't expanded is listed if it's all in capitals, has none of the vowels A, E, I, O and U, or is a word of an abbreviation that's in the wrong case or run into something else, as in Rte9, RTEs and now.EVAC. It airs as it was typed. These are never listed:

- numbers, ordinals and times, such as 9, 5TH and 9PM
- the common words in [src/plain_words.txt](src/plain_words.txt)
- the words of the table's full forms, even shorthand such as the HWY in a full form US HWY 9, wherever in the draft it stands

This is a guess. In a draft that's all capitals it also lists names and less common words, and it misses shorthand such as "Brdge" that has small letters and a vowel. To stop a name from being listed, give it a row, such as `POLK,POLK,POLK`.

## What's proved, and what's tested

Proved, for every draft, table, budget and number of pages:

- **Joining.** The joined draft is the words that were typed, in order, with one ordinary space between them and nothing else. None is lost, changed, split or run into the next, though a byte order mark at the start is dropped. So the spacing between them can't change the crawl or the report.
- **Refusing a draft.** No crawl is written if the joined draft is blank or has a control character, and no crawl has one. The character and the position that go into the message are those of the first. Which invisible characters count as blank is only tested.
- **Word edges.** An ASCII letter or digit always carries a word on, and so does an apostrophe, a backtick or a period between two of those. In ASCII text, every other character and each end of the draft sets a word apart.
- **Matching.** Each abbreviation that's expanded stands as a whole word, and is the longest entry that does so at that place. None that stands as a whole word is missed, unless it starts inside an earlier one.
- **The text for air** is the joined draft with each of those abbreviations replaced by its own full or short form, and nothing else changed but the period below. So an expansion is never expanded again. Several pages are that text once their labels are taken off and they're joined by single spaces.
- **Periods.** A form airs without its last period exactly when the draft's next character is a period that's part of no matched abbreviation. Otherwise it airs whole, and the budget counts it as it airs. Every period that was typed outside an abbreviation airs in its place.
- **One line.** A crawl is one line, with no label, exactly when some choice of forms fits one, it has no break, or only one page is allowed. It's then the same whatever `--pages` says.
- **Breaks.** Every break is an allowed one, each label has the right two numbers, and there are no more pages than were allowed.
- **The budget.** If any choice of forms and breaks fits within the pages allowed, every page fits, label included, and no choice takes fewer pages. Otherwise every entry is short. In a crawl that fits, the fallbacks are the latest ones that make it shorter, and it wouldn't fit on that many pages without the earliest of them.
- **The report** has a line for each fallback, and for no other expansion. Then it has one for each doubtful expansion, and for no other, with the form that aired as the table has it. Then it has one for each unexpanded word that the guess takes for shorthand, and one for each page that's too long, which names the page if there are several. Each position and number is right, and no ASCII letter or digit is left out of the words that the guess is asked about.
- **The table.** One that's accepted has no empty cell, no line break or control character in a cell and no repeated abbreviation, and its abbreviations are spaced as a joined draft is.
- **The command** applies all of that to the table, the draft, the budget and the number of pages that it was given. If it exits with 0, 1 or 4, it has printed each page as one line and nothing else, and it's 1 exactly when a page is too long. It then sends that report to standard error, and stops only if a line is refused. With 0 none was, and with 4 one was. With 2 it has written no crawl, and 3 means exactly that writing the crawl failed. `--help` and a bad command line are apart from all this: they write no crawl, and their exit codes come from Stet's library.
- **No crash** comes from an index, a slice or an overflow in the program's own code.

The proofs rely on the claims of Stet's libraries. They don't rule out a crash inside one, or running out of memory, and they don't show that a run ends.

Only tested:

- **Where a word ends beside a character that isn't ASCII.** Every character in Unicode is tried, at the edge of a word and inside one, and so is every emoji character with its selectors.
- **Which of the allowed breaks a page ends at:** what counts as a sentence end, including a period that a form shares, that a page prefers one, and how the pages of an overrun are filled. Short drafts are compared, at each budget, with a model that tries every choice of forms and breaks.
- **The guess at what's shorthand.** It's tried on every two-letter ending of a number and every letter as a vowel, and is compared with a plain model on words in any case.
- **That good input is accepted and read rightly:** the options, that one page is the default, the draft, the table's rows and cells, and that a table can be searched at all.
- **That bad input is refused:** that a bad command line exits with 2, the wording of a refusal, and that a cell or a draft with only invisible characters counts as blank.

The tests also compare the whole command with a plain model on generated tables and drafts, and run the built program on 50,000 entries and 500,000 abbreviations, and on a million words over several pages.
