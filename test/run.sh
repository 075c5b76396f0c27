#!/bin/sh
# Runs the examples through the built program, $PROGRAM, whose lanes are real vector instructions.
set -eu
examples=$(dirname "$0")/../examples

"$PROGRAM" run "$examples/two-fares.json" --lanes 128 > report
grep -q '^1\. measured' report
grep -q '^raw-sales  *spirals down' report
grep -q '^unconstrained  *spirals down' report
grep -q '^sell-up  *holds steady' report

"$PROGRAM" run "$examples/slump.json" --lanes 128 > report
grep -q '^raw-sales  *spirals down' report
grep -q '^sell-up  *recovers after' report

# The first shock lifts raw-sales far above its spiral, and it takes a while to sink back.
"$PROGRAM" run "$examples/ladder.json" > ladder
grep -q '^raw-sales  *rejoins its spiral after 4 seasons  *+30\.2%' ladder

# A seed gives the same output every time, and another seed doesn't.
"$PROGRAM" run "$examples/slump.json" --lanes 128 | cmp - report
"$PROGRAM" run "$examples/slump.json" --lanes 128 --seed 2 > other
[ "$(tail -n 1 other)" != "$(tail -n 1 report)" ]

# Each method's total is, to the cent, the sum of its lanes replayed alone.
# Arguments: a scenario and the number of lanes.
compare_with_replays() {
  "$PROGRAM" csv "$1" --lanes "$2" --seed 7 > seasons.csv
  for method in $(tail -n +2 seasons.csv | cut -d, -f1 | uniq); do
    together=$(awk -F, -v m="$method" '$1 == m { sum += $4 } END { printf "%.0f", sum }' seasons.csv)
    alone=0
    for lane in $(seq 0 $(($2 - 1))); do
      cents=$("$PROGRAM" replay "$1" "$method" "$lane" --seed 7 | tail -n 1 | tr -dc 0-9)
      alone=$((alone + cents))
    done
    [ "$alone" = "$together" ] || { echo "$method: $together together, but $alone alone"; exit 1; }
  done
}

compare_with_replays "$examples/slump.json" 66
compare_with_replays "$examples/ladder.json" 5

# So it is when a sale and a surcharge take fares past others, and to another's price.
prices='{"from_season": 4, "to_season": 9, "fare": "Main", "price": 119.99},'
prices=$prices'{"from_season": 8, "to_season": 14, "fare": "Saver", "price": 199},'
sed "s/\"shocks\": \[/&$prices/" "$examples/slump.json" > priced.json
"$PROGRAM" run priced.json --lanes 16 | grep -q '^SHOCK in seasons 4 to 15'
compare_with_replays priced.json 5

# As README.md warns, a middle fare that never sells makes `measured` spiral.
sed 's/"fares": \[/&{"name": "Mid", "price": 249.98, "opening_forecast": [0]},/' \
  "$examples/two-fares.json" > middle.json
"$PROGRAM" run middle.json --lanes 128 | grep -q '^measured  *spirals down  *-12\.6%'
