// Fares that cost the same in a season, in each command.
import server/scenarios
import ../main { output_on }
import ../samples { slump }
import ./flights { four_fares }

// For one season, a sale brings the full fare down to the cheap one's price.
const tied_at_top: Str = `
  {
    "seats": 100, "seasons": 3, "departures_per_season": 13,
    "fares": [
      {"name": "Cheap", "price": 319, "opening_forecast": [90.3, 0]},
      {"name": "Full", "price": 638, "opening_forecast": [0, 80]}
    ],
    "customers": [
      {"name": "leisure", "travelers": [90, 0], "pays_from": 319, "pays_up_to": 319},
      {"name": "business", "travelers": [0, 80], "pays_from": 638, "pays_up_to": 638,
        "cheapest_fare": "Full"}
    ],
    "shocks": [{"from_season": 2, "to_season": 2, "fare": "Full", "price": 319}],
    "methods": [
      {"name": "fixed", "forecast": "fixed"},
      {"name": "measured", "forecast": "measured", "memory": 4}
    ]
  }
  `

test "fares that share the top price are open while any seat is left" with scenarios {
  expect output_on(tied_at_top, "replay flight measured 1 --season 2") == """
    Lane 1 of measured, with seed 1, in season 2
    Seats sold at each fare, and in brackets how many passengers close it

    Departure  Period      Cheap      Full     Revenue
            1       1   86 (100)   0 (100)
                    2    0 (100)  14 (100)  $31,900.00
            2       1   90 (100)   0 (100)
                    2    0 (100)  10 (100)  $31,900.00
            3       1   86 (100)   0 (100)
                    2    0 (100)  14 (100)  $31,900.00
            4       1   85 (100)   0 (100)
                    2    0 (100)  15 (100)  $31,900.00
            5       1   82 (100)   0 (100)
                    2    0 (100)  18 (100)  $31,900.00
            6       1   83 (100)   0 (100)
                    2    0 (100)  17 (100)  $31,900.00
            7       1   95 (100)   0 (100)
                    2    0 (100)   5 (100)  $31,900.00
            8       1  100 (100)   0 (100)
                    2    0 (100)   0 (100)  $31,900.00
            9       1   89 (100)   0 (100)
                    2    0 (100)  11 (100)  $31,900.00
           10       1   91 (100)   0 (100)
                    2    0 (100)   9 (100)  $31,900.00
           11       1   95 (100)   0 (100)
                    2    0 (100)   5 (100)  $31,900.00
           12       1   90 (100)   0 (100)
                    2    0 (100)  10 (100)  $31,900.00
           13       1   86 (100)   0 (100)
                    2    0 (100)  14 (100)  $31,900.00

    Season's revenue: $414,700.00

    """
}

test "a method recovers at once from a tie at the top price, whatever that is" with scenarios {
  expect output_on(tied_at_top, "run flight --lanes 128").ends_with("""
    SHOCK in season 2: revenue after it, against the same run with no shocks
    Method    Verdict           Season 3
    fixed     recovers at once     +0.0%
    measured  recovers at once     +0.0%

    RANKING: all seasons, on identical travelers (± is two standard errors)
    Method         Total revenue  Per departure     Gap to above  Worst lane
    1. fixed     $239,978,596.00        $48,073                          127
    2. measured  $239,672,675.00        $48,011  $61.28 ± $10.16         127

    """)

  in_other_money = tied_at_top.replace("319", "100").replace("638", "200")
  expect output_on(in_other_money, "run flight --lanes 128")
    .contains("measured  recovers at once     +0.0%")
}

// For one season, a surcharge takes the saver fare up to the middle one's price.
const tied_below: Str = `
  {
    "seats": 100, "seasons": 3, "departures_per_season": 3,
    "fares": [
      {"name": "Saver", "price": 129, "opening_forecast": [50, 0]},
      {"name": "Value", "price": 199, "opening_forecast": [40, 0]},
      {"name": "Full", "price": 499, "opening_forecast": [0, 30]}
    ],
    "customers": [
      {"name": "holiday", "travelers": [70, 0], "pays_from": 129, "pays_up_to": 260},
      {"name": "family", "travelers": [30, 0], "pays_from": 199, "pays_up_to": 300,
        "cheapest_fare": "Value"},
      {"name": "business", "travelers": [0, 30], "pays_from": 499, "pays_up_to": 900,
        "cheapest_fare": "Full"}
    ],
    "shocks": [{"from_season": 2, "to_season": 2, "fare": "Saver", "price": 199}],
    "methods": [{"name": "fixed", "forecast": "fixed"}]
  }
  `

test "fares at one price share a limit, which keeps seats only for dearer ones" with scenarios {
  expect output_on(tied_below, "replay flight fixed 0 --season 2") == """
    Lane 0 of fixed, with seed 1, in season 2
    Seats sold at each fare, and in brackets how many passengers close it

    Departure  Period    Saver    Value      Full     Revenue
            1       1  35 (69)  27 (69)   0 (100)
                    2   0 (99)   0 (99)  27 (100)  $25,811.00
            2       1  33 (69)  31 (69)   0 (100)
                    2   0 (99)   0 (99)  23 (100)  $24,213.00
            3       1  45 (69)  24 (69)   0 (100)
                    2   0 (69)   0 (69)  23 (100)  $25,208.00

    Season's revenue: $75,232.00

    """
}

// slump.json, with some seasons and with other shocks in place of its own.
fn slump_with(seasons: Int, shocks: Str) -> Text {
  slump
    .replace(`"seasons": 32`, "\"seasons\": {seasons}")
    .replace(`{"from_season": 13, "to_season": 15, "demand_percent": 60}`, shocks)
}

// slump.json has each method on a line of its own.
fn without_method(flight: Str, name: Str) -> Text {
  flight.lines().filter(line => not line.contains("\"{name}\"")).join("\n")
}

const main_matches_value: Text =
  slump_with(32, `{"from_season": 13, "to_season": 15, "fare": "Main", "price": 199}`)

test "a sale that matches the next fare's price doesn't close them both" with scenarios {
  expect output_on(main_matches_value, "replay flight sell-up 0 --season 14 --seed 2") == """
    Lane 0 of sell-up, with seed 2, in season 14
    Seats sold at each fare, and in brackets how many passengers close it

    Departure  Period    Saver     Value     Main      Flex     Revenue
            1       1  28 (28)  13 (116)  0 (116)   0 (150)
                    2   0 (36)  23 (121)  0 (121)   0 (150)
                    3   0 (64)  35 (129)  0 (129)   2 (150)
                    4   0 (99)  31 (145)  0 (145)   5 (150)  $27,613.00
            2       1  28 (28)  16 (116)  0 (116)   0 (150)
                    2   0 (37)  28 (121)  0 (121)   1 (150)
                    3   0 (64)  31 (129)  0 (129)   2 (150)
                    4  0 (100)  29 (144)  0 (144)   9 (150)  $30,656.00
            3       1  28 (28)  11 (117)  0 (117)   0 (150)
                    2   0 (37)  22 (121)  0 (121)   2 (150)
                    3   4 (67)  31 (129)  0 (129)   1 (150)
                    4  2 (101)  27 (145)  0 (145)  10 (150)  $29,372.00
            4       1  29 (29)  14 (117)  0 (117)   0 (150)
                    2   0 (37)  23 (121)  0 (121)   1 (150)
                    3   0 (64)  34 (129)  0 (129)   2 (150)
                    4  0 (100)  33 (145)  0 (145)  11 (150)  $31,843.00
            5       1  29 (29)   9 (117)  0 (117)   0 (150)
                    2   0 (37)  35 (121)  0 (121)   0 (150)
                    3   0 (64)  46 (129)  0 (129)   3 (150)
                    4  0 (100)   7 (133)  0 (133)  13 (150)  $31,508.00
            6       1  28 (28)  13 (117)  0 (117)   0 (150)
                    2   0 (37)  26 (121)  0 (121)   1 (150)
                    3   0 (64)  30 (129)  0 (129)   5 (150)
                    4  0 (100)  33 (146)  0 (146)   8 (150)  $31,316.00
            7       1  28 (28)  13 (117)  0 (117)   0 (150)
                    2   0 (37)  31 (121)  0 (121)   0 (150)
                    3   0 (64)  42 (129)  0 (129)   4 (150)
                    4  0 (100)  14 (136)  0 (136)  17 (150)  $34,621.00
            8       1  28 (28)   7 (117)  0 (117)   0 (150)
                    2   4 (39)  26 (121)  0 (121)   1 (150)
                    3   0 (64)  35 (129)  0 (129)   3 (150)
                    4  0 (100)  34 (146)  0 (146)   8 (150)  $30,774.00
            9       1  28 (28)   9 (117)  0 (117)   0 (150)
                    2   0 (37)  20 (121)  0 (121)   1 (150)
                    3  15 (74)  22 (129)  0 (129)   3 (150)
                    4  4 (103)  29 (146)  0 (146)   9 (150)  $28,860.00
           10       1  28 (28)  14 (117)  0 (117)   0 (150)
                    2   0 (37)  22 (121)  0 (121)   2 (150)
                    3   0 (64)  39 (129)  0 (129)   3 (150)
                    4  0 (100)  26 (143)  0 (143)  12 (150)  $32,704.00
           11       1  28 (28)  14 (117)  0 (117)   0 (150)
                    2   0 (37)  27 (121)  0 (121)   1 (150)
                    3   0 (63)  35 (129)  0 (129)   2 (150)
                    4   0 (99)  26 (144)  0 (144)  10 (150)  $30,787.00
           12       1  28 (28)   9 (117)  0 (117)   0 (150)
                    2   0 (37)  31 (121)  0 (121)   0 (150)
                    3   0 (64)  38 (129)  0 (129)   5 (150)
                    4  0 (100)  26 (141)  0 (141)  13 (150)  $33,830.00
           13       1  27 (27)  11 (116)  0 (116)   0 (150)
                    2   0 (37)  35 (121)  0 (121)   0 (150)
                    3   0 (63)  29 (129)  0 (129)   3 (150)
                    4   0 (99)  34 (145)  0 (145)   6 (150)  $29,935.00

    Season's revenue: $403,819.00

    """
}

test "a sale that matches the next fare's price doesn't leave seats empty" with scenarios {
  var flight = main_matches_value
  for name in ["never-learn", "raw-sales", "raw-sales-fast", "unconstrained"] {
    flight = without_method(flight, name)
  }

  expect output_on(flight, "losses flight --lanes 2 --season 14 --seed 2") == """
    2 lanes, season 14. Seed 2.
    Per departure, the ceiling is $37,973.85 and all open earns $20,473.08.

    Method       Revenue   Buy-down  Empty seats  Crowded out  Captured
    sell-up   $31,087.38  $5,752.31      $919.54      $214.62     60.7%
    measured  $30,342.31  $3,501.15    $3,535.38      $595.00     56.4%

    """
}

test "every method plans three fares at one price as one" with scenarios {
  shocks = `
    {"from_season": 5, "to_season": 5, "fare": "Value", "price": 129},
    {"from_season": 5, "to_season": 5, "fare": "Main", "price": 129}
    `
  flight = without_method(without_method(slump_with(6, shocks), "never-learn"), "raw-sales-fast")
  expect output_on(flight, "csv flight --lanes 2") == """
    method,season,departures,revenue_cents,revenue_cents_without_shocks,high_payers_expected,sold_Saver,sold_Value,sold_Main,sold_Flex
    raw-sales,1,26,81033800,81033800,106.04,1340,1960,313,279
    raw-sales,2,26,77510000,77510000,96.90,1606,1761,307,226
    raw-sales,3,26,74334000,74334000,84.07,2040,1349,279,232
    raw-sales,4,26,72477000,72477000,73.08,2289,1106,275,230
    raw-sales,5,26,61630000,69069000,42.90,3617,0,0,283
    raw-sales,6,26,61649000,64757000,33.27,3283,319,134,164
    unconstrained,1,26,81774800,81774800,114.01,1207,2091,300,284
    unconstrained,2,26,79977200,79977200,114.50,1182,2205,244,247
    unconstrained,3,26,80463300,80463300,114.99,1136,2333,130,288
    unconstrained,4,26,80658000,80658000,118.90,1026,2430,135,279
    unconstrained,5,26,68417100,80428700,97.86,3446,0,0,453
    unconstrained,6,26,78844600,78299500,107.47,1312,2113,210,249
    sell-up,1,26,83127900,83127900,120.27,1197,1961,406,297
    sell-up,2,26,83103700,83103700,123.94,1105,2008,438,282
    sell-up,3,26,83606900,83606900,126.16,1009,2202,287,333
    sell-up,4,26,84502800,84502800,128.88,838,2314,321,329
    sell-up,5,26,74648500,81991700,131.39,3113,0,0,652
    sell-up,6,26,80139200,80803900,128.63,824,2509,113,302
    measured,1,26,82614400,82614400,114.01,1234,1948,393,291
    measured,2,26,83529100,83529100,115.47,1127,1897,515,280
    measured,3,26,84858000,84858000,116.85,1097,1869,505,329
    measured,4,26,86048800,86048800,119.44,1053,1765,625,329
    measured,5,26,74355600,85151800,118.92,3119,0,0,645
    measured,6,26,84363200,84406600,118.57,1049,1636,704,299

    """
}

test "a fare that passes one and matches another is planned with that one" with scenarios {
  flight = slump_with(5, `{"from_season": 4, "to_season": 4, "fare": "Flex", "price": 199}`)
    .replace(`"departures_per_season": 13`, `"departures_per_season": 5`)
  expect output_on(flight, "replay flight measured 0 --season 4") == """
    Lane 0 of measured, with seed 1, in season 4
    Seats sold at each fare, and in brackets how many passengers close it

    Departure  Period    Saver     Value      Main     Flex     Revenue
            1       1  46 (46)   1 (111)   0 (150)  0 (111)
                    2   0 (46)  35 (119)   0 (150)  1 (119)
                    3   0 (66)  37 (132)   0 (150)  2 (132)
                    4    0 (0)  15 (140)  10 (150)  3 (140)  $27,830.00
            2       1  46 (46)   6 (111)   0 (150)  0 (111)
                    2   0 (45)  29 (119)   0 (150)  0 (119)
                    3   0 (64)  45 (132)   0 (150)  0 (132)
                    4    0 (0)  10 (137)  13 (150)  1 (137)  $28,190.00
            3       1  45 (45)   7 (110)   0 (150)  0 (110)
                    2   0 (44)  35 (119)   0 (150)  1 (119)
                    3   0 (57)  39 (131)   0 (150)  2 (131)
                    4    0 (0)   2 (133)  17 (150)  2 (133)  $28,740.00
            4       1  44 (44)   9 (110)   0 (150)  0 (110)
                    2   0 (43)  31 (118)   0 (150)  1 (118)
                    3    0 (0)  33 (131)   0 (150)  3 (131)
                    4    0 (0)  16 (140)  10 (150)  3 (140)  $27,970.00
            5       1  43 (43)   9 (110)   0 (150)  0 (110)
                    2   0 (43)  25 (118)   0 (150)  0 (118)
                    3    0 (0)  37 (131)   0 (150)  2 (131)
                    4    0 (0)  26 (144)   6 (150)  2 (144)  $27,560.00

    Season's revenue: $140,290.00

    """
}

// In season 2, two fares at $199 expect 90 buyers between them.
const tied_in_one_period: Str = `
  {
    "seats": 100, "seasons": 3, "departures_per_season": 4, "moments_per_period": 600,
    "fares": [
      {"name": "Saver", "price": 129, "opening_forecast": [80]},
      {"name": "Value", "price": 199, "opening_forecast": [10]},
      {"name": "Full", "price": 499, "opening_forecast": [60]}
    ],
    "customers": [
      {"name": "holiday", "travelers": [80], "pays_from": 199, "pays_up_to": 260},
      {"name": "family", "travelers": [10], "pays_from": 199, "pays_up_to": 300,
        "cheapest_fare": "Value"},
      {"name": "business", "travelers": [60], "pays_from": 499, "pays_up_to": 900,
        "cheapest_fare": "Full"}
    ],
    "shocks": [{"from_season": 2, "to_season": 2, "fare": "Saver", "price": 199}],
    "methods": [{"name": "fixed", "forecast": "fixed"}]
  }
  `

test "tied fares get no looser a limit than one fare with their demand" with scenarios {
  expect output_on(tied_in_one_period, "replay flight fixed 0 --season 2") == """
    Lane 0 of fixed, with seed 1, in season 2
    Seats sold at each fare, and in brackets how many passengers close it

    Departure  Period    Saver   Value      Full     Revenue
            1       1  33 (63)  4 (63)  63 (100)  $38,800.00
            2       1  22 (63)  8 (63)  66 (100)  $38,904.00
            3       1  39 (63)  2 (63)  59 (100)  $37,600.00
            4       1  32 (63)  4 (63)  56 (100)  $35,108.00

    Season's revenue: $150,412.00

    """
}

// By season 3, the method has learned that many of the value fare's buyers would buy down.
const tied_after_buy_down: Str = `
  {
    "seats": 100, "seasons": 3, "departures_per_season": 6, "moments_per_period": 600,
    "fares": [
      {"name": "Saver", "price": 129, "opening_forecast": [70]},
      {"name": "Value", "price": 199, "opening_forecast": [45]},
      {"name": "Full", "price": 499, "opening_forecast": [50]}
    ],
    "customers": [
      {"name": "holiday", "travelers": [90], "pays_from": 129, "pays_up_to": 330},
      {"name": "family", "travelers": [20], "pays_from": 199, "pays_up_to": 300,
        "cheapest_fare": "Value"},
      {"name": "business", "travelers": [50], "pays_from": 499, "pays_up_to": 900,
        "cheapest_fare": "Full"}
    ],
    "shocks": [{"from_season": 3, "to_season": 3, "fare": "Value", "price": 129}],
    "methods": [{"name": "measured", "forecast": "measured", "memory": 3}]
  }
  `

test "those who'd buy down from one tied fare to another are counted once" with scenarios {
  expect output_on(tied_after_buy_down, "replay flight measured 0 --season 3") == """
    Lane 0 of measured, with seed 1, in season 3
    Seats sold at each fare, and in brackets how many passengers close it

    Departure  Period    Saver    Value      Full     Revenue
            1       1  36 (64)   7 (64)  50 (100)  $30,497.00
            2       1  29 (65)  11 (65)  54 (100)  $32,106.00
            3       1  33 (66)  12 (66)  55 (100)  $33,250.00
            4       1  40 (64)   8 (64)  36 (100)  $24,156.00
            5       1  42 (67)   9 (67)  45 (100)  $29,034.00
            6       1  39 (67)  11 (67)  50 (100)  $31,400.00

    Season's revenue: $180,443.00

    """
}

// The method takes most of the tied fares' shoppers to be willing to pay the full one.
const tied_at_a_loss: Str = `
  {
    "seats": 100, "seasons": 2, "departures_per_season": 5, "moments_per_period": 600,
    "fares": [
      {"name": "Saver", "price": 129, "opening_forecast": [20]},
      {"name": "Value", "price": 199, "opening_forecast": [20]},
      {"name": "Full", "price": 249, "opening_forecast": [10]}
    ],
    "customers": [{"name": "shoppers", "travelers": [60], "pays_from": 200, "pays_up_to": 600}],
    "shocks": [{"from_season": 2, "to_season": 2, "fare": "Value", "price": 129}],
    "methods": [{"name": "sell-up", "forecast": "sell_up", "memory": 2, "sell_up_percent": [90]}]
  }
  `

test "tied fares all stay closed if together they aren't worth opening" with scenarios {
  expect output_on(tied_at_a_loss, "replay flight sell-up 0 --season 2") == """
    Lane 0 of sell-up, with seed 1, in season 2
    Seats sold at each fare, and in brackets how many passengers close it

    Departure  Period  Saver  Value      Full     Revenue
            1       1  0 (0)  0 (0)  53 (100)  $13,197.00
            2       1  0 (0)  0 (0)  56 (100)  $13,944.00
            3       1  0 (0)  0 (0)  54 (100)  $13,446.00
            4       1  0 (0)  0 (0)  60 (100)  $14,940.00
            5       1  0 (0)  0 (0)  55 (100)  $13,695.00

    Season's revenue: $69,222.00

    """
}

test "two ties in a season each have a limit, and a fare a cent dearer has its own" with scenarios {
  shocks = `
    {"from_season": 2, "to_season": 2, "fare": "Value", "price": 129},
    {"from_season": 2, "to_season": 2, "fare": "Flex", "price": 319},
    {"from_season": 2, "to_season": 2, "fare": "Top", "price": 319.01}
    `
  top = `[1, 7]}, {"name": "Top", "price": 599, "opening_forecast": [0, 2]}`
  flight = four_fares(2, shocks).replace("[1, 7]}", top)
  expect output_on(flight, "replay flight measured 0 --season 2") == """
    Lane 0 of measured, with seed 1, in season 2
    Seats sold at each fare, and in brackets how many passengers close it

    Departure  Period    Saver   Value     Main    Flex     Top    Revenue
            1       1  25 (26)  0 (26)   1 (40)  0 (40)  0 (40)
                    2   0 (23)  0 (23)  14 (40)  0 (40)  0 (40)  $8,010.00
            2       1  25 (26)  0 (26)   1 (40)  0 (40)  0 (40)
                    2    0 (0)   0 (0)   7 (40)  0 (40)  0 (40)  $5,777.00
            3       1  27 (27)  0 (27)   2 (40)  0 (40)  0 (40)
                    2   0 (22)  0 (22)  11 (40)  0 (40)  0 (40)  $7,630.00

    Season's revenue: $21,417.00

    """
}
