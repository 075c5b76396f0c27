// When `run` says that a method spirals down, and when it keeps too many seats.
import server/scenarios
import ../main { output_on }
import ../samples { two_fares }
import ./flights { doubting }

test "run shows a forecast that talks itself down" with scenarios {
  report = output_on(doubting, "run flight --lanes 16")
  expect report.contains("""
    Method            Verdict       Revenue  Average fare  High payers
    (opening limits)                              $184.00          8.0
    still             holds steady    +0.0%       $184.00          8.0
    raw               spirals down   -10.9%       $164.00          1.0
    """)
  expect report.contains("There are really 10.0.")
}

test "a shock in the last season isn't taken for a spiral" with scenarios {
  endless = doubting.replace(`"to_season": 2`, `"to_season": 4`)
  report = output_on(endless, "run flight --lanes 16")
  expect report.contains("still             holds steady    +0.0%")
  expect report.contains("raw               spirals down   -10.9%")
}

test "a method that flies nearly empty keeps too many seats" with scenarios {
  unaffordable = `[60]}, {"name": "Flex", "price": 999, "opening_forecast": [0]}`
  expect output_on(two_fares.replace("[60]}", unaffordable), "run flight --lanes 128").contains("""
    Method            Verdict               Revenue  Average fare  High payers
    (opening limits)                                      $178.81         60.0
    measured          holds steady            +0.8%       $185.75         59.6
    unconstrained     spirals down           -14.7%       $149.99          0.0
    raw-sales         spirals down           -14.7%       $149.99          0.0
    sell-up           keeps too many seats   -95.1%       $149.99         14.2
    """)
}

// The opening limits carry 16 passengers, and the method comes to carry 14.
const emptier_and_cheaper: Str = `
  {
    "seats": 16, "seasons": 2, "departures_per_season": 1, "moments_per_period": 12,
    "fares": [
      {"name": "Cheap", "price": 50, "opening_forecast": [6, 0, 0]},
      {"name": "Full", "price": 150, "opening_forecast": [0, 11, 0]},
      {"name": "Flex", "price": 999, "opening_forecast": [0, 0, 0]}
    ],
    "customers": [
      {"name": "leisure", "travelers": [12, 0, 0], "pays_from": 50, "pays_up_to": 50},
      {"name": "business", "travelers": [0, 12, 0], "pays_from": 150, "pays_up_to": 150}
    ],
    "methods": [{"name": "unconstrained", "forecast": "unconstrained", "memory": 1}]
  }
  `

test "a spiral can lose passengers, if its average fare falls by more" with scenarios {
  expect output_on(emptier_and_cheaper, "run flight --lanes 16").contains("""
    (opening limits)                              $125.00         11.0
    unconstrained     spirals down   -65.0%        $50.00          0.0
    """)
}

// The method's passengers and its average fare both fall by exactly a quarter.
const equal_falls: Str = `
  {
    "seats": 20, "seasons": 2, "departures_per_season": 1, "moments_per_period": 12,
    "fares": [
      {"name": "Cheap", "price": 100, "opening_forecast": [2, 0, 0]},
      {"name": "Full", "price": 300, "opening_forecast": [0, 0, 0]},
      {"name": "Flex", "price": 999, "opening_forecast": [0, 0, 7]}
    ],
    "customers": [
      {"name": "leisure", "travelers": [12, 0, 0], "pays_from": 100, "pays_up_to": 100},
      {"name": "business", "travelers": [0, 12, 0], "pays_from": 300, "pays_up_to": 300,
        "cheapest_fare": "Full"}
    ],
    "methods": [
      {"name": "sell-up", "forecast": "sell_up", "memory": 2, "sell_up_percent": [10, 60, 60]}
    ]
  }
  `

test "a loss isn't a spiral if fares and passengers fall by the same share" with scenarios {
  expect output_on(equal_falls, "run flight --lanes 16").contains("""
    (opening limits)                                      $133.33          7.0
    sell-up           keeps too many seats   -43.8%       $100.00          4.8
    """)
}
