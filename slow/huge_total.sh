#!/bin/sh
# Fills the largest cabin at the highest price until the total passes what 64 bits can hold. It takes
# a few seconds if $PROGRAM is an optimized build, and minutes if not.
set -eu

scenario() {
  cat <<END
{"seats": 65535, "seasons": 1, "departures_per_season": 2500, "moments_per_period": 65535,
 "fares": [{"name": "top", "price": 9999999.99, "opening_forecast": [65535]}],
 "customers": [{"name": "rich", "travelers": [65535], "pays_from": 10000000, "pays_up_to": 10000000}],
 "methods": [{"name": "m", "forecast": "sales"}]}
END
}

scenario | "$PROGRAM" run /dev/stdin --lanes 128 | grep -qF '$209,711,999,790,288,000.00'

cents=20971199979028800000
scenario | "$PROGRAM" losses /dev/stdin --lanes 128 --csv |
  grep -qx "m,1,320000,$cents,0,0,0,$cents,$cents"
