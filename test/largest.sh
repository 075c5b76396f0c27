#!/bin/sh
# Takes the scenario's numbers to their limits, in the built program, $PROGRAM.
set -eu

# Arguments: seats, seasons, departures, moments and the list of fares. Every moment has a traveler.
scenario() {
  cat <<END
{"seats": $1, "seasons": $2, "departures_per_season": $3, "moments_per_period": $4, "fares": [$5],
 "customers": [{"name": "rich", "travelers": [$4], "pays_from": 10000000, "pays_up_to": 10000000}],
 "methods": [{"name": "m", "forecast": "sell_up", "sell_up_percent": [50]}]}
END
}

top='{"name": "top", "price": 9999999.99, "opening_forecast": [65535]}'

# The largest cabin fills at the highest price. slow/huge_total.sh takes this much further.
scenario 65535 1 10 65535 "$top" > cabin.json
"$PROGRAM" run cabin.json --lanes 128 | grep -qF '$838,847,999,161,152.00'
"$PROGRAM" losses cabin.json --lanes 128 | grep -qF 'the ceiling is $655,349,999,344.65 and'

scenario 2 65535 1 3 "$top" > seasons.json
"$PROGRAM" run seasons.json --lanes 128 | grep -qF '$167,769,599,832,230.40'
"$PROGRAM" replay seasons.json m 4294967295 | grep -qF 'Total revenue: $1,310,699,998,689.30'
"$PROGRAM" losses seasons.json --only-lane 4294967295 --csv | tail -n 1 |
  grep -qx 'm,65535,1,1999999998,0,0,0,1999999998,1999999998'

scenario 2 1 65535 3 "$top" > departures.json
"$PROGRAM" run departures.json --lanes 128 | grep -qF '$167,769,599,832,230.40'
"$PROGRAM" losses departures.json --lanes 128 --csv | grep -q '^m,1,8388480,16776959983223040,0,0,0,'

# With the most fares, lane 0 still earns the same in a vector as it does alone.
fares=$(for n in $(seq 254); do printf '{"name": "f%s", "price": %s, "opening_forecast": [1]},' "$n" "$n"; done)
scenario 400 3 20 600 "$fares $top" > fares.json
alone=$("$PROGRAM" replay fares.json m 0 | tail -n 1 | cut -d' ' -f3)
"$PROGRAM" run fares.json --lanes 1 | grep -qF "$alone"

# Everyone there would pay the top fare, and with no limits they'd all pay the cheapest.
"$PROGRAM" losses fares.json --lanes 1 |
  grep -qF 'the ceiling is $3,999,999,996.00 and all open earns $400.00.'

# Adds some shocks to the scenario on standard input.
with_shocks() { printf '{"shocks": [%s],' "$1"; tail -c +2; }

# The largest cabin fills at the highest price that a shock can set.
surcharge='{"from_season": 1, "to_season": 1, "fare": "top", "price": 10000000}'
with_shocks "$surcharge" < cabin.json > surcharge.json
"$PROGRAM" run surcharge.json --lanes 128 | grep -qF '$838,848,000,000,000.00'
"$PROGRAM" losses surcharge.json --lanes 128 | grep -qF 'the ceiling is $655,350,000,000.00 and'

# For one season, the most fares are in reverse order.
reversed=$(for n in $(seq 254); do
  printf '{"from_season": 2, "to_season": 2, "fare": "f%s", "price": %s},' "$n" $((256 - n))
done)
with_shocks "$reversed"'{"from_season": 2, "to_season": 2, "fare": "top", "price": 0.01}' \
  < fares.json > reversed.json
alone=$("$PROGRAM" replay reversed.json m 0 | tail -n 1 | cut -d' ' -f3)
"$PROGRAM" run reversed.json --lanes 1 | grep -qF "$alone"
"$PROGRAM" losses reversed.json --lanes 1 --season 2 |
  grep -qF 'the ceiling is $102,000.00 and all open earns $4.00.'

# For one season, the most fares all cost the same, so the first of them never closes.
tied=$(for n in $(seq 254); do
  printf '{"from_season": 2, "to_season": 2, "fare": "f%s", "price": 1},' "$n"
done)
with_shocks "$tied"'{"from_season": 2, "to_season": 2, "fare": "top", "price": 1}' \
  < fares.json > tied.json
"$PROGRAM" csv tied.json --lanes 2 | grep -q '^m,2,40,1600000,[0-9]*,[0-9.]*,16000,0,'
"$PROGRAM" replay tied.json m 0 | grep -qE '^ +2 +8,000 +0 '

# For one season, they make the most separate ties, and a lane earns the same in a vector as alone.
pairs=$(for n in $(seq 2 2 252); do
  printf '{"from_season": 2, "to_season": 2, "fare": "f%s", "price": %s},' "$n" $((n - 1))
done)
with_shocks "$pairs"'{"from_season": 2, "to_season": 2, "fare": "f254", "price": 253}' \
  < fares.json > pairs.json
alone=$("$PROGRAM" replay pairs.json m 0 | tail -n 1 | cut -d' ' -f3)
"$PROGRAM" run pairs.json --lanes 1 | grep -qF "$alone"
