#!/bin/sh
# Runs the built program, $PROGRAM, on a large region. It starts in an empty folder.
set -e

# 40 offices, each of which measures a district of its own at 30% of normal. The last 14, which
# is f + 1, also measure Wide as normal, and the last 13 Narrow.
awk 'BEGIN {
  printf "{\"normal_mm\": {"
  for (i = 1; i <= 40; i++) printf "%s\"district%d\": 100", (i > 1 ? "," : ""), i
  printf ", \"Wide\": 100, \"Narrow\": 100}, \"offices\": {"
  for (i = 1; i <= 40; i++) {
    printf "%s\"office%d\": {\"district%d\": 30", (i > 1 ? "," : ""), i, i
    printf "%s%s}", (i > 26 ? ", \"Wide\": 90" : ""), (i > 27 ? ", \"Narrow\": 90" : "")
  }
  print "}}"
}' > survey.json

# Prints an option for each office from $2 to $3.
options() {
  for i in $(seq "$2" "$3"); do printf -- '--%s office%s ' "$1" "$i"; done
}

expect_lines() {
  found=$(grep -cE -- "$2" out || true)
  [ "$found" = "$1" ] || { echo "expected $1 lines with '$2', but got:"; cat out; exit 1; }
}

# With the most silent offices that 40 tolerate, every other report has to be included.
"$PROGRAM" survey.json $(options silent 1 13) --slow office14 > out
expect_lines 1 '^Agreed reports \(27 of 40\)$'
expect_lines 27 'warning +30.0 mm, 30% of normal'
expect_lines 13 'unknown +no agreed figure'
expect_lines 1 ' normal  '
expect_lines 1 '^  Wide  normal  '
expect_lines 1 '^  Narrow  unconfirmed  .*\(13 of the 14 figures needed\)$'

# Every kind of fault at once, twice over, since a seed repeats its run.
faults="$(options silent 1 3) $(options conflicting 4 8) $(options erratic 9 13)"
"$PROGRAM" survey.json $faults --seed 7 > out
"$PROGRAM" survey.json $faults --seed 7 | diff out -
expect_lines 1 'All 27 honest offices agreed'
expect_lines 1 '^Agreed reports \((2[7-9]|3[0-7]) of 40\)$'

# One more is refused.
code=0
"$PROGRAM" survey.json $(options silent 1 14) > out 2> err || code=$?
[ "$code" = 2 ]
[ ! -s out ]
grep -q 'at most 13 faulty' err
