#!/bin/sh
# Runs two scenarios that lie very near a threshold through the built program, $PROGRAM, with many
# seeds. A run may need more lanes, but at most one in twenty may give a wrong verdict.
set -eu

# Arguments: the seasons, the cheap fare's price, the full fare's forecast and the other fields.
scenario() {
  cat <<END
{"seats": 60, "seasons": $1, "departures_per_season": 4,
 "fares": [{"name": "Cheap", "price": $2, "opening_forecast": [30, 0]},
           {"name": "Full", "price": 486, "opening_forecast": [0, $3]}],
 "customers": [{"name": "leisure", "travelers": [30, 0], "pays_from": $2, "pays_up_to": 200},
               {"name": "business", "travelers": [0, 30], "pays_from": 486, "pays_up_to": 900,
                "cheapest_fare": "Full"}],
 $4}
END
}

# Arguments: a scenario, the heading of one of its tables, and the right verdict there.
expect_seldom_wrong() {
  for lanes in 16 64 1024; do
    sound=$(for seed in $(seq 200); do
      "$PROGRAM" run "$1" --lanes "$lanes" --seed "$seed" | grep -A 3 "^$2"
    done | grep -cE "^m +($3|needs more lanes)")
    [ "$sound" -ge 190 ] || { echo "$1, $lanes lanes: $((200 - sound)) of 200 are wrong"; exit 1; }
  done
}

# This loses 1.996% on average.
scenario 10 99 51 '"methods": [{"name": "m", "forecast": "sell_up", "memory": 4,
  "sell_up_percent": [50, 50]}]' > steady.json
expect_seldom_wrong steady.json SPIRALS 'holds steady'

# This ends just under 1% behind its twin.
scenario 6 155 50 '"methods": [{"name": "m", "forecast": "unconstrained", "memory": 600}],
  "shocks": [{"from_season": 1, "to_season": 5, "customer": "business", "demand_percent": 200}]' \
  > recovers.json
expect_seldom_wrong recovers.json SHOCK 'recovers at once'
