#!/bin/sh
# Looks back at the examples in the built program, $PROGRAM, whose lanes are real vector instructions.
set -eu
examples=$(dirname "$0")/../examples

# Looking back changes no sale, and each season's revenue and losses add up to its ceiling.
for example in two-fares slump ladder; do
  "$PROGRAM" csv "$examples/$example.json" --lanes 66 --seed 7 | cut -d, -f1-4 > revenues.csv
  "$PROGRAM" losses "$examples/$example.json" --lanes 66 --seed 7 --csv > losses.csv
  cut -d, -f1-4 losses.csv | cmp - revenues.csv
  awk -F, 'NR > 1 && $4 + $5 + $6 + $7 != $8 { exit 1 }' losses.csv
done

"$PROGRAM" losses "$examples/two-fares.json" --lanes 16 > report
grep -qxF 'measured       $17,698.19  $2,466.21      $659.94      $144.04     45.2%' report

# Output that's lost has the exit code that it does in a run.
if [ -w /dev/full ]; then
  code=0
  "$PROGRAM" losses "$examples/two-fares.json" --lanes 1 > /dev/full 2> error || code=$?
  [ "$code" = 3 ]
  grep -q 'output was lost' error
fi
