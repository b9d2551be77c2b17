#!/bin/sh
# Tests the built program, $PROGRAM, on a table whose abbreviations fit in a search, though their
# words in capitals don't. It takes nearly 2 GB of memory, so the gate doesn't run it.
set -eu
folder=$(mktemp -d)
trap 'rm -r "$folder"' EXIT

# A search grows with its length and with how many different bytes it has. U+0390 is two bytes, and
# its capital is six.
LC_ALL=C awk 'BEGIN {
  print "abbreviation,full,short"
  print "EVAC,EVACUATE,LEAVE"
  for (i = 128; i < 192; i++) printf "\344\270%c", i
  print "ABCDEFGHIJKLMNOPQRSTUVWXYZ0123456789,X,X"
  for (i = 0; i < 1800000; i++) printf "\316\220"
  print ",X,X"
}' > "$folder/huge.csv"

echo 'EVAC now.Evac' | "$PROGRAM" -t "$folder/huge.csv" -b 80 > "$folder/out" 2> "$folder/err"
echo 'EVACUATE now.Evac' | diff - "$folder/out"
echo 'unrecognized at character 6: now.Evac' | diff - "$folder/err"
