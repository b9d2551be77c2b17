#!/bin/sh
# Tests the built program, $PROGRAM, on real files and pipes. It runs in an empty folder.
set -eu

# Runs the program, saves what it prints in the files out and err, and checks its exit code.
expect_exit() {
  expected_code=$1
  shift
  code=0
  "$PROGRAM" "$@" > out 2> err || code=$?
  if [ "$code" != "$expected_code" ]; then
    echo "$*: expected exit code $expected_code, but got $code: $(tail -n 3 err)"
    exit 1
  fi
}

# The examples in README.md.
cp "$(dirname "$0")/../examples/desk.csv" desk.csv
echo 'SVR TSTM WRNG. EVAC RTE 9 IMMED' | expect_exit 0 --table desk.csv --budget 80
echo 'SEVERE THUNDERSTORM WARNING. EVACUATE ROUTE 9 IMMEDIATELY' | diff - out
diff /dev/null err

echo 'SVR TSTM WRNG. EVAC RTE 9 BRDG IMMED' | expect_exit 0 --table desk.csv --budget 52
echo 'SEVERE THUNDERSTORM WARNING. EVACUATE RT 9 BRDG NOW' | diff - out
diff - err <<'END'
fallback at character 21: RTE is written as "RT", not "ROUTE"
fallback at character 32: IMMED is written as "NOW", not "IMMEDIATELY"
unrecognized at character 27: BRDG
END

echo 'SEE ready.gov/EVAC' | expect_exit 0 --table desk.csv --budget 80
echo 'SEE ready.gov/EVACUATE' | diff - out
diff - err <<'END'
doubtful at character 15: EVAC is written as "EVACUATE", but is joined to another word
END

echo 'EVAC RTE 9' > draft.txt
expect_exit 1 --table desk.csv --budget 8 draft.txt
echo 'LEAVE RT 9' | diff - out
tail -n 1 err | grep -qx 'overrun: 2 characters over the budget of 8'

echo 'TOR WRNG FOR POLK CNTY.' | expect_exit 0 --table desk.csv --budget 30
echo 'TORNADO WARNING FOR POLK CO.' | diff - out
diff - err <<'END'
fallback at character 19: CNTY is written as "CO.", not "COUNTY"
unrecognized at character 14: POLK
END

echo 'TOR WRNG. GO TO A BASEMENT IMMED' > tornado.txt
expect_exit 0 --table desk.csv --budget 34 --pages 3 tornado.txt
diff - out <<'END'
(1/2) TORNADO WARNING.
(2/2) GO TO A BASEMENT IMMEDIATELY
END

expect_exit 1 --table desk.csv --budget 22 --pages 2 tornado.txt
diff - out <<'END'
(1/2) TORNADO WARNING.
(2/2) GO TO A BASEMENT NOW
END
tail -n 1 err | grep -qx 'overrun on page 2: 4 characters over the budget of 22'

# A sentence end is a guess, and a row for U.S. cures it.
echo 'ALL U.S. ROADS ARE CLOSED TODAY' > roads.txt
expect_exit 0 --table desk.csv --budget 28 --pages 2 roads.txt
head -n 1 out | grep -qxF '(1/2) ALL U.S.'
{ cat desk.csv; echo 'U.S.,U.S.,U.S.'; } > cured.csv
expect_exit 0 --table cured.csv --budget 28 --pages 2 roads.txt
head -n 1 out | grep -qxF '(1/2) ALL U.S. ROADS ARE'

# A negative stays with the word after it, but with no more than that.
echo 'RESIDENTS, DO NOT YET EVAC THE AREA' | expect_exit 0 --table desk.csv --budget 27 --pages 2
printf '(1/2) RESIDENTS, DO NOT YET\n(2/2) EVACUATE THE AREA\n' | diff - out

# A zero-width space that stands alone can get a page of its own.
printf 'Shelter \342\200\213 indoors' | expect_exit 0 --table desk.csv --budget 13 --pages 3
printf '(1/3) Shelter\n(2/3) \342\200\213\n(3/3) indoors\n' | diff - out

expect_exit 2 --table missing.csv --budget 8 draft.txt
diff /dev/null out

# Far more than a desk would have: 50,000 entries, and a draft with 500,000 abbreviations.
# Each is 13 characters in full and 3 in short, with its space.
awk 'BEGIN {
  print "abbreviation,full,short"
  for (i = 0; i < 50000; i++) print "Q" i ",THUNDERSTORM,TS"
}' > large.csv
awk 'BEGIN { for (i = 0; i < 500000; i++) print "Q" i % 50000 }' > large.txt
expect_exit 0 --table large.csv --budget 3999999 large.txt
[ "$(wc -c < out)" -eq 4000000 ]
[ "$(grep -c '^fallback' err)" -eq 250000 ]

expect_exit 1 --table large.csv --budget 1000000 large.txt
tail -n 1 err | grep -qx 'overrun: 499999 characters over the budget of 1000000'

# As many abbreviations again, in pairs. Only the second of each pair is joined to another word.
awk 'BEGIN { for (i = 0; i < 250000; i++) print "Q" i % 50000 "/Q1-a" }' > compounds.txt
expect_exit 0 --table large.csv --budget 7000000 compounds.txt
[ "$(grep -c '^doubtful' err)" -eq 250000 ]

# A million words, which are 9 characters in full and 6 in short, with the space. Each page has room
# for 900,000, so it takes seven, and only the first 100,000 words can stay full.
awk 'BEGIN { for (i = 0; i < 1000000; i++) print "EVAC" }' > million.txt
expect_exit 0 --table desk.csv --budget 900005 --pages 9 million.txt
[ "$(wc -l < out)" -eq 7 ]
[ "$(awk 'length != 900005' out | wc -l)" -eq 0 ]
[ "$(grep -c '^fallback' err)" -eq 900000 ]

expect_exit 1 --table desk.csv --budget 900005 --pages 6 million.txt
[ "$(grep '^overrun' err)" = 'overrun on page 6: 600000 characters over the budget of 900005' ]

# A million sentences, which fit four pages only if each is "CO." and a space.
awk 'BEGIN { for (i = 0; i < 1000000; i++) print "CNTY." }' > sentences.txt
expect_exit 0 --table desk.csv --budget 1000005 --pages 4 sentences.txt
[ "$(awk 'length == 1000005' out | wc -l)" -eq 4 ]
[ "$(grep -cF '..' out)" -eq 0 ]

# A million negatives, or a million numbers, have no break at all.
for word in NOT 555; do
  awk -v word=$word 'BEGIN { for (i = 0; i < 1000000; i++) print word }' > unbroken.txt
  expect_exit 1 --table desk.csv --budget 900000 --pages 9 unbroken.txt
  [ "$(cat err)" = 'overrun: 3099999 characters over the budget of 900000' ]
done

# A word that's split by a million soft hyphens is still one word, and they're skipped in one pass.
awk 'BEGIN { printf "EVAC"; for (i = 0; i < 1000000; i++) printf "\302\255"; print "UEE" }' > soft.txt
expect_exit 0 --table desk.csv --budget 1000007 soft.txt
cmp soft.txt out

# A word of a million characters is searched in one pass too, even for an abbreviation of 100,000
# that could start after any of its digits.
awk 'BEGIN {
  print "abbreviation,full,short"
  for (i = 0; i < 50000; i++) printf "E1"
  print "Z,X,X"
}' > long.csv
awk 'BEGIN { for (i = 0; i < 500000; i++) printf "e1"; print "z" }' > long.txt
expect_exit 0 --table long.csv --budget 1000001 long.txt
{ printf 'unrecognized at character 1: '; cat long.txt; } | cmp - err

# Runs the program with a standard error that can't be written, and checks its code and its crawl.
expect_without_report() {
  code=0
  "$PROGRAM" --table desk.csv --budget "$1" draft.txt > out 2< /dev/null || code=$?
  if [ "$code" != "$2" ]; then
    echo "budget $1, with the report lost: expected exit code $2, but got $code"
    exit 1
  fi
  echo "$3" | diff - out
}

# The crawl still airs when its report is lost, but that isn't a success. An overrun keeps its own
# code, and with nothing to report, nothing is lost.
expect_without_report 10 4 'LEAVE RT 9'
expect_without_report 9 1 'LEAVE RT 9'
expect_without_report 16 0 'EVACUATE ROUTE 9'
