// What `losses` prints, as a table and as CSV.
import server/scenarios
import ../main { output_on }
import ../samples { slump, two_fares }
import ./flights { losses_header, three_waves }

// The families are a cent short of the full fare, and the students a cent short of any.
const cent_short: Str = `
  {
    "seats": 6, "seasons": 1, "departures_per_season": 1, "moments_per_period": 4,
    "fares": [
      {"name": "Cheap", "price": 100, "opening_forecast": [4, 4, 0]},
      {"name": "Mid", "price": 150, "opening_forecast": [0, 0, 0]},
      {"name": "Full", "price": 400, "opening_forecast": [0, 0, 2]}
    ],
    "customers": [
      {"name": "holiday", "travelers": [4, 0, 0], "pays_from": 120, "pays_up_to": 120},
      {"name": "family", "travelers": [0, 4, 0], "pays_from": 399.99, "pays_up_to": 399.99},
      {"name": "student", "travelers": [0, 0, 4], "pays_from": 99.99, "pays_up_to": 99.99}
    ],
    "methods": [{"name": "still", "forecast": "fixed"}]
  }
  `

test "losses shows a method that earns less than it would with no limits" with scenarios {
  expect output_on(cent_short, "losses flight") == """
    1,024 lanes, season 1. Seed 1.
    Per departure, the ceiling is $800.00 and all open earns $600.00.

    Method  Revenue  Buy-down  Empty seats  Crowded out  Captured
    still   $450.00     $0.00      $300.00       $50.00    -75.0%

    """
}

const one_fare: Str = `
  {
    "seats": 5, "seasons": 2, "departures_per_season": 2, "moments_per_period": 12,
    "fares": [{"name": "Only", "price": 99.99, "opening_forecast": [4]}],
    "customers": [{"name": "all", "travelers": [8], "pays_from": 50, "pays_up_to": 150}],
    "methods": [
      {"name": "zed", "forecast": "fixed"}, {"name": "abe", "forecast": "sales", "memory": 2}
    ]
  }
  `

test "with one fare there's nothing to capture, and the methods tie" with scenarios {
  expect output_on(one_fare, "losses flight --lanes 2") == """
    2 lanes, seasons 1 to 2. Seed 1.
    Per departure, the ceiling is $324.97 and all open earns $324.97.

    Method  Revenue  Buy-down  Empty seats  Crowded out  Captured
    zed     $324.97     $0.00        $0.00        $0.00       n/a
    abe     $324.97     $0.00        $0.00        $0.00       n/a

    """

  expect output_on(one_fare, "losses flight --lanes 1 --seed 8")
    .starts_with("1 lane, seasons 1 to 2. Seed 8.\n")
}

test "losses puts the method that earned most first" with scenarios {
  expect output_on(two_fares, "losses flight --lanes 16") == """
    16 lanes, seasons 1 to 32. Seed 1.
    Per departure, the ceiling is $20,968.38 and all open earns $14,999.00.

    Method            Revenue   Buy-down  Empty seats  Crowded out  Captured
    measured       $17,698.19  $2,466.21      $659.94      $144.04     45.2%
    sell-up        $17,649.13  $2,356.25      $859.15      $103.86     44.4%
    unconstrained  $15,155.98  $3,916.65        $3.37    $1,892.38      2.6%
    raw-sales      $15,050.34  $3,958.98        $2.86    $1,956.20      0.9%

    """
}

test "losses shows one season of one lane" with scenarios {
  expect output_on(slump, "losses flight --only-lane 910 --season 30") == """
    Lane 910, season 30. Seed 1.
    Per departure, the ceiling is $41,865.38 and all open earns $20,642.31.

    Method             Revenue   Buy-down  Empty seats  Crowded out  Captured
    never-learn     $31,364.08  $8,853.08      $789.77      $858.46     50.5%
    unconstrained   $30,538.77  $9,953.08      $138.92    $1,234.62     46.6%
    sell-up         $30,380.92  $8,993.85    $2,258.31      $232.31     45.9%
    measured        $29,678.46  $4,418.46    $6,880.00      $888.46     42.6%
    raw-sales       $20,810.77  $8,886.92        $0.00   $12,167.69      0.8%
    raw-sales-fast  $20,768.46  $8,860.00        $0.00   $12,236.92      0.6%

    """
}

test "losses ranks the methods by the seasons that it shows" with scenarios {
  expect output_on(three_waves, "losses flight --only-lane 4294967295 --season 2") == """
    Lane 4294967295, season 2. Seed 1.
    Per departure, the ceiling is $1,000.00 and all open earns $600.00.

    Method  Revenue  Buy-down  Empty seats  Crowded out  Captured
    raw     $500.00   $300.00      $200.00        $0.00    -25.0%
    still   $500.00   $300.00      $200.00        $0.00    -25.0%

    """

  expect output_on(three_waves, "losses flight --lanes 3 --season 3") == """
    3 lanes, season 3. Seed 1.
    Per departure, the ceiling is $2,000.00 and all open earns $600.00.

    Method    Revenue  Buy-down  Empty seats  Crowded out  Captured
    still   $1,300.00   $300.00        $0.00      $400.00     50.0%
    raw       $600.00   $400.00        $0.00    $1,000.00      0.0%

    """
}

test "losses prints each method's seasons as CSV, in the scenario's order" with scenarios {
  expect output_on(three_waves, "losses flight --lanes 1 --csv") == losses_header + """
    raw,1,1,130000,30000,0,40000,200000,60000
    raw,2,1,50000,30000,20000,0,100000,60000
    raw,3,1,60000,40000,0,100000,200000,60000
    still,1,1,130000,30000,0,40000,200000,60000
    still,2,1,50000,30000,20000,0,100000,60000
    still,3,1,130000,30000,0,40000,200000,60000

    """

  expect output_on(three_waves, "losses flight --only-lane 70 --season 3 --csv")
    == losses_header + """
      raw,3,1,60000,40000,0,100000,200000,60000
      still,3,1,130000,30000,0,40000,200000,60000

      """
}

// Its periods have two stretches, and some of its travelers won't take the cheapest fare.
const long_periods: Str = `
  {
    "seats": 14, "seasons": 3, "departures_per_season": 2, "moments_per_period": 130,
    "fares": [
      {"name": "Flex", "price": 410.55, "opening_forecast": [1, 4]},
      {"name": "Saver", "price": 89.99, "opening_forecast": [9, 4]},
      {"name": "Main", "price": 199.01, "opening_forecast": [3, 4]}
    ],
    "customers": [
      {"name": "holiday", "travelers": [11, 4], "pays_from": 60, "pays_up_to": 240},
      {"name": "business", "travelers": [1, 5], "pays_from": 180, "pays_up_to": 600},
      {"name": "corporate", "travelers": [1, 3], "pays_from": 150, "pays_up_to": 500,
        "cheapest_fare": "Main"}
    ],
    "shocks": [{"from_season": 2, "to_season": 2, "demand_percent": 50}],
    "methods": [
      {"name": "raw", "forecast": "sales", "memory": 2},
      {"name": "sell-up", "forecast": "sell_up", "memory": 2, "sell_up_percent": [40, 60]},
      {"name": "measured", "forecast": "measured", "memory": 2}
    ]
  }
  `

test "losses prints exact totals over all lanes" with scenarios {
  expect output_on(long_periods, "losses flight --lanes 70 --seed 7 --csv") == losses_header + """
    raw,1,140,30024375,12284006,1766223,2056134,46130738,20164014
    raw,2,140,16501871,11256296,548939,398824,28705930,15764374
    raw,3,140,22576291,10804410,8999,12849140,46238840,19816182
    sell-up,1,140,31923540,10439116,3244284,523798,46130738,20164014
    sell-up,2,140,17574070,6033588,5098272,0,28705930,15764374
    sell-up,3,140,33174992,9233544,2850070,980234,46238840,19816182
    measured,1,140,31735370,9750134,3987362,657872,46130738,20164014
    measured,2,140,16539549,6197208,5860153,109020,28705930,15764374
    measured,3,140,30494146,7346526,5238834,3159334,46238840,19816182

    """
}

test "losses quotes a method's name as csv does" with scenarios {
  (name, cell) = each((`a, \"b\"`, `"a, ""b"""`), ("=1+1", `"'=1+1"`))
  flight = cent_short.replace("still", name)
  row = output_on(flight, "losses flight --lanes 1 --csv").lines()[1]
  plain_row = output_on(flight, "csv flight --lanes 1").lines()[1]
  expect row.cut_text("45000").0 == plain_row.cut_text("45000").0
  expect row.starts_with(cell)
}
