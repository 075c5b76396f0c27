// When `run` holds back a verdict, because luck could have decided it.
import server/scenarios
import ../main { output_on }
import ./flights { chancy_windfall, lasting, raw_sales, two_crowds, windfall }

test "15 lanes get a whole report but no verdict, even if they all agree" with scenarios {
  expect output_on(windfall, "run flight --lanes 15") == """
    15 lanes, each with 19 seasons of 1 departure. Seed 1.

    REVENUE per departure (╧ marks a shock, and ░ the revenue that it cost)
             raw                   still
    $6,250  ┤     █▁              ┤     █             
            │     ██▂             │     █             
    $5,906  ┤     ███▄            ┤     █             
            │     ████▆▂          │     █             
    $5,563  ┤     ██████▅         ┤     █             
            │     ████████▅▁      │     █             
    $5,219  ┤▅▂   ██████████▆▄▁   ┤▅▅▅▅▅█▅▅▅▅▅▅▅▅▅▅▅▅▅
            │███▇▆██████████████  │███████████████████
    $4,875  └─────╧─────────────  └─────╧─────────────
    season   1                19   1                19

    SPIRALS: the last season with no shocks, against the opening limits
    Method            Verdict           Revenue  Average fare  High payers
    (opening limits)                                  $103.00          8.0
    raw               needs more lanes    -2.9%       $100.00          0.0
    still             needs more lanes    +0.0%       $103.00          8.0

    "High payers" is how many travelers the forecast thinks would pay more than the
    cheapest fare. There are really 50.0.

    SHOCK in season 6: revenue after it, against the same run with no shocks
    Method  Verdict           Season 7  Season 19
    raw     needs more lanes    +22.0%      +1.0%
    still   needs more lanes     +0.0%      +0.0%

    RANKING: all seasons, on identical travelers (± is two standard errors)
    Method    Total revenue  Per departure     Gap to above  Worst lane
    1. raw    $1,539,750.00         $5,403                            0
    2. still  $1,484,250.00         $5,208  $194.74 ± $0.00           0

    """

  expect output_on(lasting(windfall, 6), "run flight --lanes 15")
    .contains("SHOCK in season 6: no season follows it, so there's no recovery to judge")
}

test "luck doesn't decide whether a method has sunk back to its spiral" with scenarios {
  flight = lasting(chancy_windfall, 11).replace("[0, 8]", "[0, 9]").replace("[0, 50]", "[0, 31]")
  report = output_on(flight, "run flight --lanes 16")
  expect report.contains("raw               spirals down    -2.9%")
  expect report.contains("raw     needs more lanes    +10.4%      +0.8%")
}

test "a method that may be in a spiral rejoins its path only by sinking back" with scenarios {
  flight = lasting(chancy_windfall, 12).replace("[0, 8]", "[0, 6]").replace("[0, 50]", "[0, 30]")
  report = output_on(flight.replace(`"seats": 50`, `"seats": 48`), "run flight --lanes 16 --seed 4")
  expect report.contains("raw               needs more lanes    -2.0%")
  expect report.contains("raw     rejoins its path after 4 seasons    +10.2%      +0.0%")
}

// The method gives up three cheap seats, which is 1.996% of the average revenue.
const barely_steady: Str = `
  {
    "seats": 60, "seasons": 10, "departures_per_season": 4,
    "fares": [
      {"name": "Cheap", "price": 99, "opening_forecast": [30, 0]},
      {"name": "Full", "price": 486, "opening_forecast": [0, 51]}
    ],
    "customers": [
      {"name": "leisure", "travelers": [30, 0], "pays_from": 99, "pays_up_to": 200},
      {"name": "business", "travelers": [0, 30], "pays_from": 486, "pays_up_to": 900,
        "cheapest_fare": "Full"}
    ],
    "methods": [
      {"name": "sell-up", "forecast": "sell_up", "memory": 4, "sell_up_percent": [50, 50]}
    ]
  }
  `

test "luck in the opening limits' revenue doesn't decide that a method loses 2%" with scenarios {
  expect output_on(barely_steady, "run flight --seed 8").contains("""
    (opening limits)                                  $450.73         51.0
    sell-up           needs more lanes    -2.0%       $486.00         45.8
    """)
}

// After the shock the method gives up one cheap seat, which is just under 1% of the average
// revenue.
const barely_recovers: Str = `
  {
    "seats": 60, "seasons": 6, "departures_per_season": 4,
    "fares": [
      {"name": "Cheap", "price": 155, "opening_forecast": [30, 0]},
      {"name": "Full", "price": 486, "opening_forecast": [0, 50]}
    ],
    "customers": [
      {"name": "leisure", "travelers": [30, 0], "pays_from": 155, "pays_up_to": 200},
      {"name": "business", "travelers": [0, 30], "pays_from": 486, "pays_up_to": 900,
        "cheapest_fare": "Full"}
    ],
    "shocks": [{"from_season": 1, "to_season": 5, "customer": "business", "demand_percent": 200}],
    "methods": [{"name": "slow", "forecast": "unconstrained", "memory": 600}]
  }
  `

test "luck in a twin's revenue doesn't decide that a method hasn't recovered" with scenarios {
  report = output_on(barely_recovers, "run flight --lanes 64 --seed 5")
  expect report.contains("slow              holds steady    +0.0%       $422.50         49.2")
  expect report.contains("slow    needs more lanes     -1.0%")
}

test "luck in one block of lanes counts, though the last block matches its control" with scenarios {
  // Lane 64 is alone in its block, and earns just what the opening limits do.
  flight = two_crowds(seasons: 3, departures: 1, shocks: "", methods: raw_sales)
  expect output_on(flight, "run flight --lanes 65 --seed 7") == """
    65 lanes, each with 3 seasons of 1 departure. Seed 7.

    REVENUE per departure
             raw-sales
    $3,288  ┤██████████                    
            │██████████          ▆▆▆▆▆▆▆▆▆▆
    $3,206  ┤██████████████████████████████
            │██████████████████████████████
    $3,124  ┤██████████████████████████████
            │██████████████████████████████
    $3,042  ┤██████████████████████████████
            │██████████████████████████████
    $2,960  └──────────────────────────────
    season   1                            3

    SPIRALS: the last season with no shocks, against the opening limits
    Method            Verdict           Revenue  Average fare  High payers
    (opening limits)                                  $177.12         10.0
    raw-sales         needs more lanes    -1.3%       $172.72          9.2

    "High payers" is how many travelers the forecast thinks would pay more than the
    cheapest fare. There are really 10.0.

    RANKING: all seasons, on identical travelers (± is two standard errors)
    Method        Total revenue  Per departure  Gap to above  Worst lane
    1. raw-sales    $632,800.00         $3,245                         7

    """
}
