#!/bin/sh
# Runs the built program, $PROGRAM, on a large region. It starts in an empty folder.
set -e

# 40 offices, each of which measures a district of its own at 30% of normal. The last 14, which
# is f + 1, also measure Wide as normal, and the last 13 Narrow.
awk 'BEGIN {
  printf "{\"normal_mm\": {"
  for (i = 1; i <= 40; i++) printf "%s\"district%d\": 100", (i > 1 ? "," : ""), i
  printf ", \"Wide\": 100, \"Narrow\": 100}, \"offices\": {"
  for (i = 1; i <= 40; i++) {
    printf "%s\"office%d\": {\"district%d\": 30", (i > 1 ? "," : ""), i, i
    printf "%s%s}", (i > 26 ? ", \"Wide\": 90" : ""), (i > 27 ? ", \"Narrow\": 90" : "")
  }
  print "}}"
}' > survey.json

# Prints an option for each office from $2 to $3.
options() {
  for i in $(seq "$2" "$3"); do printf -- '--%s office%s ' "$1" "$i"; done
}

expect_lines() {
  found=$(grep -cE -- "$2" out || true)
  [ "$found" = "$1" ] || { echo "expected $1 lines with '$2', but got:"; cat out; exit 1; }
}

# With the most silent offices that 40 tolerate, every other report has to be included.
"$PROGRAM" survey.json $(options silent 1 13) --slow office14 > out
expect_lines 1 '^Agreed reports \(27 of 40\)$'
expect_lines 27 'warning +30.0 mm, 30% of normal'
expect_lines 13 'unknown +no agreed figure'
expect_lines 1 ' normal  '
expect_lines 1 '^  Wide  normal  '
expect_lines 1 '^  Narrow  unconfirmed  .*\(13 of the 14 figures needed\)$'

# Every kind of fault at once, twice over, since a seed repeats its run.
faults="$(options silent 1 3) $(options conflicting 4 8) $(options erratic 9 13)"
"$PROGRAM" survey.json $faults --seed 7 > out
"$PROGRAM" survey.json $faults --seed 7 | diff out -
expect_lines 1 'All 27 honest offices agreed'
expect_lines 1 '^Agreed reports \((2[7-9]|3[0-7]) of 40\)$'

# One more is refused.
code=0
"$PROGRAM" survey.json $(options silent 1 14) > out 2> err || code=$?
[ "$code" = 2 ]
[ ! -s out ]
grep -q 'at most 13 faulty' err

# A record of that month, and then a month in which every office's own district has good rain.
sed 's/^{/{"month": "2026-11", /; s/: 90/: 10/g' survey.json > november.json
sed 's/^{/{"month": "2026-12", /; s/: 30/: 95/g' survey.json > december.json
silent=$(options silent 1 13)
"$PROGRAM" november.json $silent --save record.json > out
cp record.json before.json

expect_refusal() {
  message=$1
  shift
  code=0
  "$PROGRAM" "$@" > out 2> err || code=$?
  [ "$code" = 2 ]
  [ ! -s out ]
  grep -q -- "$message" err
  cmp record.json before.json
}

# The input is safe under any of its names.
ln -s december.json symbolic.json
ln december.json hard.json
for name in symbolic.json hard.json "$PWD/december.json"; do
  expect_refusal 'would overwrite the input' december.json --save "$name"
done

mkdir folder
expect_refusal "can't be written" december.json $silent --last record.json --save folder
expect_refusal "isn't before" november.json --last record.json --save record.json

# So is a record that the run doesn't follow. One that's read from a pipe counts as followed.
ln record.json second.json
for name in record.json second.json; do
  expect_refusal "would replace $name" december.json --trace --save "$name"
done

cp record.json piped.json
cat record.json | "$PROGRAM" december.json $silent --last /dev/stdin --save piped.json > out
grep -q '"month": "2026-12"' piped.json
"$PROGRAM" december.json $silent --save /dev/null > out

# Wide has the 14 figures that it takes to ease it, and Narrow is one short. A save follows a link.
ln -s record.json latest.json
"$PROGRAM" december.json $silent --last record.json --save latest.json --lift district40 > out
expect_lines 26 'warning +since 2026-11 \(1 of the 14 figures needed to ease it\)$'
expect_lines 1 '^  Narrow +emergency  since 2026-11 \(13 of the 14 figures needed to ease it\)$'
expect_lines 1 '^  Wide +eased +emergency to normal$'
expect_lines 1 '^  district40  lifted  warning to unconfirmed$'
grep -q '"month": "2026-12"' record.json

# The same month as a notice saves the same record, and its long lines aren't wrapped.
"$PROGRAM" december.json $silent --last before.json --save brief.json --lift district40 --brief > out
cmp brief.json record.json
diff out - <<END
Drought notice for 2026-12
Emergency: Narrow (kept in force).
Warning: $(seq -s ', ' -f 'district%g (kept in force)' 14 39).
Rainfall unconfirmed: district40.
Rainfall unknown: $(seq -s ', ' -f 'district%g' 1 13).
Rainfall was normal everywhere else.
END
