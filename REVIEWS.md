# Reviews

## 2027-01-07, of commit 00590a4

One bug, in the report. I found none in the text that airs, the budget, the pages or the exit codes.

### What I tried

- 19,500 random tables and drafts, against a separate model written from README.md, with overlapping entries, forms that end in periods, budgets from 0 to 32 and 1 to 9 pages. The crawl, the exit code and the fallback, doubtful and overrun lines all agreed. Unrecognized words were tried by hand.
- Tables with a byte order mark, CR or CRLF endings, stray quotes or UTF-16, and ones that were empty, cut short or given twice. Drafts with web addresses, phone numbers, other scripts, invisible characters and an earlier crawl's labels.
- Links and pipes as files, a closed standard input, a full or closed standard output or error, and the limits of each option.
- Drafts of a million words, with no break or as one word, and nested or very long entries: each took under 3 s. A table of 500,000 rows took 5 s.

### Bug: an abbreviation with its own apostrophe, period or digit can air unexpanded and unreported

With `--budget 80` and this table:

    abbreviation,full,short
    GOV'T,GOVERNMENT,GOVERNMENT
    N.E.,NORTHEAST,NE
    I95,INTERSTATE 95,I-95

| Draft | The report should be |
|-|-|
| `Stay home.GOV'T offices are closed` | `unrecognized at character 6: home.GOV'T` |
| `Local GOV'Ts are closed` | `unrecognized at character 7: GOV'Ts` |
| `Stay home.N.E. roads are closed` | `unrecognized at character 6: home.N.E` |
| `Take Exit4I95` | `unrecognized at character 6: Exit4I95` |

**Why.** README.md says that a word of an abbreviation is listed if it's "run into something else, as in Rte9, RTEs and now.EVAC". NOTES.md says that this is noticed "across an apostrophe, a period or a digit, and before a plural S", and its rule 7 is that the desk is told. With rows for GOVT and NE, `home.GOVT`, `GOVTs` and `home.NE` are all listed.

**What the program did.** Each draft aired as typed, with an empty report and exit code 0. So the desk's own shorthand goes to air with no warning.

### For the owner to decide

I saw each of these. They follow the rules as written, but could hurt a viewer or the desk. The rows are those of examples/desk.csv unless others are given.

1. **A keyword or a phone number is expanded without a word.** `Text EVAC to 888777 or call 1-800-555-EVAC` airs as `Text EVACUATE to 888777 or call 1-800-555-EVACUATE`. The EVAC of `ready.gov/?q=EVAC` is expanded too, and isn't called doubtful.
2. **An abbreviation that ends in a period takes the sentence's period with it.** With `ST.,STREET,ST.`, `AVOID MAIN ST. BRIDGE IS OPEN` airs as `AVOID MAIN STREET BRIDGE IS OPEN`, with no report.
3. **Other compounds are expanded without a word.** With rows for N and A, `N/A` airs as `NORTH/AVENUE`. Nor is the N doubtful in `9-N` or `Zone_N`, or after a non-breaking hyphen.
4. **An invisible character hides a longer entry.** With rows for ST and ST LOUIS, and a zero-width space before LOUIS, `STREET LOUIS` airs with no report.
5. **A damaged table can pass for a good one.** A lone `"` as a ditto mark in a notes column, on two rows, makes one quoted cell of all that lies between. The second row and any between are lost, with no message. A file that's cut inside its last cell is accepted too, so `IMMED,IMMEDIATELY,NO` airs `EVACUATE NO`, as an ordinary fallback.
6. **A page can end in a misleading place.** `HAIL UP TO 1 1/2 INCHES`, on 2 pages of 18, airs as `(1/2) HAIL UP TO 1` and `(2/2) 1/2 INCHES`. `CALL 555 1234` can be split the same way, and `U.S.` is taken for a sentence end.
7. **The guess at shorthand has misses.** `Brdge` and `EVACing` aren't listed. Nor is `Hwy`, despite its row, once any full form has the word HWY. With a row for `&`, `wind&hail` is neither expanded nor listed.
8. **A page falls back though it has room.** `PER NWS. EVAC IMMED`, on 2 pages of 28, ends with `(2/2) LEAVE NOW`, where `(2/2) EVACUATE IMMEDIATELY` would fit.
9. **An overrun can be larger than it need be.** With `JCT,JUNCTION,INTERSECTION` and a budget of 7, `JCT` airs 5 over, where its full form is 1 over.
10. **A doubled period can still air.** NOTES.md's open question gives `NO..` as it says. A form that ends in two periods also keeps one before the draft's own, so `ETC.` airs as `ETC..` with the form `ETC..`.
11. **A blank line above the table's headings is ignored, but a line of commas isn't.** A spreadsheet saves an empty row as `,,`, and that table is refused with `the first row has no column named abbreviation`.

An invisible character that gets a page of its own does so as README.md says, and the last ticket settled that.

## 2027-01-07, second review, of commit b4ffbf1

One new bug, a small one in the report. The bug above is still there. I found none in the text that airs or in the exit codes.

### What I tried

I looked where the first review didn't, and left the budget and the layout of pages to its model.

- The unrecognized words and the aired text of 10,000 random cases, against a separate model, on both the ordinary and the release build. The drafts had up to 300 words, with other scripts, accents, emoji, invisible characters and every mark that counts as an apostrophe or a period. The tables had up to 112 rows, in any column order and quoting. They differed only by the bug above. The model shared the new bug, which I found by hand.
- A real terminal, with Ctrl-D, Ctrl-C and a hang-up. A signal halfway through a draft, which aired nothing. Slow and non-blocking pipes, a draft that came a byte at a time, and a limit on file size.
- The ways to spell, order and repeat options, odd file names, the line numbers in a table's errors, and each direction mark in the report.
- Drafts of 300,000 words against tables of 1 to 1,000 rows: each took under 1 s.

### Bug: ST or RD after a number airs unexpanded and unreported, though it's no ordinal

With `--budget 80` and this table:

    abbreviation,full,short
    ST,STREET,ST
    RD,ROAD,RD
    AVE,AVENUE,AVE

| Draft | The report should be |
|-|-|
| `AVOID 42ST` | `unrecognized at character 7: 42ST` |
| `AVOID 85RD` | `unrecognized at character 7: 85RD` |
| `TAKE EXIT 9.RD IS CLOSED` | `unrecognized at character 11: 9.RD` |

**Why.** README.md lists a word that's all in capitals, or is an abbreviation run into something else, and NOTES.md says that this is noticed across a period or a digit. The exception is for "numbers, ordinals and times", and these are none of those: the ordinals are 42ND, 85TH and 9TH. `42AVE` and `9.AVE` are both listed.

**What the program did.** Each draft aired as typed, with an empty report and exit code 0.

### For the owner to decide

I saw each of these, and the list goes on from the one above. They follow the rules as written. The rows are those of examples/desk.csv unless others are given, and each has exit code 0 and an empty report unless it says otherwise.

12. **A page can reverse an order.** `RESIDENTS SHOULD NOT EVAC AT THIS TIME`, on 2 pages of 27, airs as `(1/2) RESIDENTS SHOULD NOT` and `(2/2) EVACUATE AT THIS TIME`. A viewer who sees only the second is told to leave.
13. **So can joining the draft's lines.** The two lines `SHELTER OPEN: NO` and `EVAC RTE 9` air as `SHELTER OPEN: NO EVACUATE ROUTE 9`.
14. **A one-letter row changes initials and plurals.** With rows for S and E, `RIGHT LANE(S) CLOSED` airs as `RIGHT LANE(SOUTH) CLOSED`, `John S. Doe` as `John SOUTH. Doe`, and `E. coli` as `EAST. coli`.
15. **A period typed after an abbreviation becomes a sentence end.** `ALL RESIDENTS MUST AVOID RTE. 9 UNTIL NOON`, on 2 pages of 40, airs as `(1/2) ALL RESIDENTS MUST AVOID ROUTE.` and `(2/2) 9 UNTIL NOON`.
16. **A list of numbers can overrun with pages to spare.** No page may break inside `EXITS 1 TO 9 AND 12 TO 15 ON`. So `CLOSED AT EXITS 1 TO 9 AND 12 TO 15 ON RTE 9`, allowed 9 pages of 30, takes 3 and is 4 over on the second. That's reported, with exit code 1.
17. **Two tables don't combine safely.** If `--table` is given twice, only the last is read. If two files are joined and the second's headings are `abbreviation,short,full`, those are taken for a row and its forms are swapped. So `TSU,WAVE,TSUNAMI` airs `TSU WRNG` as `WAVE WARNING`, with room to spare.
18. **A table with no rows is accepted.** `Evac Rte 9` then airs as typed.
19. **A right-to-left override airs.** A pasted U+202E before the 19 of `EVAC RTE 19` goes out as typed, and a display that obeys it would show route 91.
