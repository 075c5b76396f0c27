// The reports of `run` and `csv`. Their verdicts are in spirals.tests, recoveries.tests and
// luck.tests.
import server/scenarios
import ../main { output_on, result_on }
import ../samples
import ./flights { rivals }

test "run ranks the methods by exact revenue" with scenarios {
  expect output_on(rivals, "run flight --lanes 100").contains("""
    Method    Total revenue  Per departure     Gap to above  Worst lane
    1. still    $540,000.00         $1,350                            0
    2. raw      $460,000.00         $1,150  $200.00 ± $0.00           0
    """)
}

test "a market with no travelers, one fare and one season still gets a report" with scenarios {
  empty = `
    {"seats": 1, "seasons": 1, "departures_per_season": 1, "moments_per_period": 1,
      "fares": [{"name": "Y", "price": 0.01, "opening_forecast": [0]}],
      "customers": [{"name": "c", "travelers": [0], "pays_from": 0, "pays_up_to": 0}],
      "methods": [{"name": "m", "forecast": "measured"}]}
    `
  expect output_on(empty, "run flight --lanes 1").contains("needs more lanes      n/a")
  expect output_on(empty, "run flight --lanes 16").contains("holds steady      n/a")
}

test "csv prints each season's totals over all lanes" with scenarios {
  expect output_on(samples.certain, "csv flight --lanes 100").lines()[1..] == [
    "raw,1,100,18000000,18000000,8.00,200,800",
    "raw,2,100,0,18000000,4.00,0,0",
    "raw,3,100,14000000,18000000,4.00,600,400",
    "raw,4,100,14000000,18000000,4.00,600,400",
  ]
  expect result_on(samples.certain, "csv flight --lanes 0").exit_code == 2
}
