// Shocks that change a fare's price, in each command.
import server/scenarios
import ../main { output_on }
import ../samples
import ./flights { four_fares, losses_header, three_fares, value_sale }

// A sale that also brings more holidaymakers, a surcharge and a slump, each overlapping the next.
const mixed_shocks: Text = three_fares(
  seasons: 5,
  shocks: `
    {"from_season": 2, "to_season": 3, "fare": "Saver", "price": 99.5, "demand_percent": 150,
      "customer": "holiday"},
    {"from_season": 3, "to_season": 4, "fare": "Flex", "price": 549.99},
    {"from_season": 4, "to_season": 4, "demand_percent": 70}
    `,
  methods: `
    {"name": "never-learn", "forecast": "fixed"},
    {"name": "unconstrained", "forecast": "unconstrained", "memory": 3},
    {"name": "measured", "forecast": "measured", "memory": 4}
    `,
)

test "replay sets limits and counts revenue at the season's prices" with scenarios {
  expect output_on(mixed_shocks, "replay flight never-learn 69 --seed 7 --season 3") == """
    Lane 69 of never-learn, with seed 7, in season 3
    Seats sold at each fare, and in brackets how many passengers close it

    Departure  Period    Saver    Value    Flex    Revenue
            1       1  19 (19)   9 (30)  0 (40)
                    2   0 (21)   3 (32)  4 (40)  $6,478.46
            2       1  19 (19)   9 (30)  0 (40)
                    2   0 (21)   4 (32)  3 (40)  $6,127.47
            3       1  19 (19)   6 (30)  0 (40)
                    2   0 (21)  10 (36)  1 (40)  $5,624.49

    Season's revenue: $18,230.42

    """
}

// For one season the full fare is the cheaper, so the holidaymakers take it and fill the cabin.
const undercut: Text = samples.certain.replace(`"demand_percent": 0`, `"fare": "Full", "price": 90`)

test "an undercutting fare is sold first, and keeps its column and forecast" with scenarios {
  // It expects 2 at the saver fare, but at these prices they aren't worth keeping a seat for.
  expect output_on(undercut, "replay flight raw 0 --season 2").contains("""
    Departure  Period   Saver     Full  Revenue
            1       1  0 (10)  10 (10)
                    2  0 (10)   0 (10)  $900.00
    """)

  // That halves the late full fares that it expects, from 8 to 4, and adds 5 early ones.
  expect output_on(undercut, "replay flight raw 0").contains("""
    Season  Saver  Full  High payers expected    Revenue
         1      2     8                   8.0  $1,800.00
         2      0    10                   1.0    $900.00
         3      6     4                   6.5  $1,400.00
    """)
}

// Four shoppers with $150 each come for three seats.
const seat_sale: Str = `
  {
    "seats": 3, "seasons": 3, "departures_per_season": 1, "moments_per_period": 4,
    "fares": [
      {"name": "Cheap", "price": 100, "opening_forecast": [4]},
      {"name": "Full", "price": 200, "opening_forecast": [0]}
    ],
    "customers": [{"name": "shoppers", "travelers": [4], "pays_from": 150, "pays_up_to": 150}],
    "shocks": [{"from_season": 2, "to_season": 2, "fare": "Cheap", "price": 79.99}],
    "methods": [{"name": "never-learn", "forecast": "fixed"}]
  }
  `

test "csv counts a sale's tickets at its price, and those with no shocks as listed" with scenarios {
  expect output_on(seat_sale, "csv flight --lanes 1") == """
    method,season,departures,revenue_cents,revenue_cents_without_shocks,high_payers_expected,sold_Cheap,sold_Full
    never-learn,1,1,30000,30000,0.00,3,0
    never-learn,2,1,23997,30000,0.00,3,0
    never-learn,3,1,30000,30000,0.00,3,0

    """
}

test "csv keeps each fare in its column, when another undercuts it or matches it" with scenarios {
  (change, row) = each(
    (`"Full", "price": 99.99`, "29997,30000,4.00,0,3"),
    (`"Full", "price": 100`, "30000,30000,0.00,3,0"),
    (`"Cheap", "price": 200.01`, "0,30000,4.00,0,0"),
  )

  rows = output_on(seat_sale.replace(`"Cheap", "price": 79.99`, change), "csv flight --lanes 1")
  expect rows.lines()[2..] == ["never-learn,2,1,{row}", "never-learn,3,1,30000,30000,0.00,3,0"]
}

test "forecasts carry over through changes in price and demand" with scenarios {
  expect output_on(mixed_shocks, "csv flight --lanes 70 --seed 7") == """
    method,season,departures,revenue_cents,revenue_cents_without_shocks,high_payers_expected,sold_Saver,sold_Value,sold_Flex
    never-learn,1,210,145691200,145691200,24.00,4761,2728,699
    never-learn,2,210,153050300,144584600,24.00,3992,2983,1258
    never-learn,3,210,154683956,146089000,24.00,3991,2754,1094
    never-learn,4,210,108142974,145180800,24.00,5554,933,326
    never-learn,5,210,145671100,145671100,24.00,4758,2716,705
    unconstrained,1,210,145294300,145294300,20.24,4841,2695,681
    unconstrained,2,210,145289950,142264500,26.10,4031,3438,857
    unconstrained,3,210,155831199,142024600,29.01,2949,4557,651
    unconstrained,4,210,106147471,141174000,11.25,6019,523,329
    unconstrained,5,210,126500200,141390600,9.86,7045,919,404
    measured,1,210,148268800,148268800,24.68,4652,2635,835
    measured,2,210,157763300,150007400,28.44,3358,3207,1411
    measured,3,210,156977587,152436700,31.04,1964,4383,913
    measured,4,210,104470184,151901600,27.52,3239,1724,516
    measured,5,210,148817500,150489700,28.28,3907,2917,941

    """
}

test "run marks and judges a change in price like any other shock" with scenarios {
  expect output_on(value_sale, "run flight --lanes 128") == """
    128 lanes, each with 8 seasons of 3 departures. Seed 1.

    REVENUE per departure (╧ marks a shock, and ░ the revenue that it cost)
             measured                           sell-up
    $7,434  ┤    ▃▃▃▃▄▄▄▄████    ▂▂▂▂          ┤                                
            │    ████████████▄▄▄▄████▅▅▅▅████  │▁▁▁▁▆▆▆▆████░░░░▁▁▁▁▇▇▇▇▄▄▄▄▆▆▆▆
    $6,950  ┤████████████████████████████████  ┤████████████▅▅▅▅████████████████
            │████████████████████████████████  │████████████████████████████████
    $6,467  ┤████████████████████████████████  ┤████████████████████████████████
            │████████████████████████████████  │████████████████████████████████
    $5,983  ┤████████████████████████████████  ┤████████████████████████████████
            │████████████████████████████████  │████████████████████████████████
    $5,499  └────────╧╧╧╧╧╧╧╧────────────────  └────────╧╧╧╧╧╧╧╧────────────────
    season   1                              8   1                              8

             never-learn                        raw-sales
    $7,434  ┤                                  ┤                                
            │    ▂▂▂▂    ▄▄▄▄    ▁▁▁▁          │                                
    $6,950  ┤▅▅▅▅████████████▆▆▆▆████▆▆▆▆▇▇▇▇  ┤                                
            │████████████████████████████████  │▅▅▅▅                            
    $6,467  ┤████████████████████████████████  ┤████                            
            │████████████████████████████████  │████                            
    $5,983  ┤████████████████████████████████  ┤████████▂▂▂▂▃▃▃▃                
            │████████████████████████████████  │████████████████▇▇▇▇▇▇▇▇▇▇▇▇▆▆▆▆
    $5,499  └────────╧╧╧╧╧╧╧╧────────────────  └────────╧╧╧╧╧╧╧╧────────────────
    season   1                              8   1                              8

    SPIRALS: the last season with no shocks, against the opening limits
    Method            Verdict       Revenue  Average fare  High payers
    (opening limits)                              $177.38         24.0
    measured          improves        +4.1%       $209.30         27.6
    sell-up           improves        +2.9%       $195.70         28.9
    never-learn       holds steady    +0.0%       $177.38         24.0
    raw-sales         spirals down   -18.0%       $142.20          2.4

    "High payers" is how many travelers the forecast thinks would pay more than the
    cheapest fare. There are really 29.6.

    SHOCK in seasons 3 to 4: revenue after it, against the same run with no shocks
    Method       Verdict                     Season 5  Season 8
    measured     recovers after 1 season        -1.4%     -0.2%
    sell-up      recovers at once               -0.7%     +0.2%
    never-learn  recovers at once               +0.0%     +0.0%
    raw-sales    rejoins its spiral at once     +0.3%     +0.0%

    RANKING: all seasons, on identical travelers (± is two standard errors)
    Method           Total revenue  Per departure        Gap to above  Worst lane
    1. measured     $22,119,605.00         $7,200                              23
    2. sell-up      $21,714,635.00         $7,069    $131.83 ± $20.54          43
    3. never-learn  $21,326,682.00         $6,942    $126.29 ± $24.24          78
    4. raw-sales    $18,058,796.00         $5,879  $1,063.76 ± $26.83          19

    """
}

test "a season's price decides, to the cent, whose top fare it is" with scenarios {
  shocks = `
    {"from_season": 2, "to_season": 2, "fare": "Full", "price": 150},
    {"from_season": 3, "to_season": 3, "fare": "Full", "price": 150.01},
    {"from_season": 4, "to_season": 4, "fare": "Cheap", "price": 150.01}
    `
  flight = seat_sale
    .replace(`"seasons": 3`, `"seasons": 4`)
    .replace(`{"from_season": 2, "to_season": 2, "fare": "Cheap", "price": 79.99}`, shocks)

  expect output_on(flight, "losses flight --lanes 1 --csv") == losses_header + """
    never-learn,1,1,30000,0,0,0,30000,30000
    never-learn,2,1,30000,15000,0,0,45000,30000
    never-learn,3,1,30000,0,0,0,30000,30000
    never-learn,4,1,0,0,0,0,0,0

    """
}

test "losses adds up seasons that have different prices" with scenarios {
  expect output_on(mixed_shocks, "losses flight --lanes 70 --seed 7") == """
    70 lanes, seasons 1 to 5. Seed 7.
    Per departure, the ceiling is $9,492.44 and all open earns $4,866.73.

    Method           Revenue   Buy-down  Empty seats  Crowded out  Captured
    measured       $6,821.88  $1,758.52      $620.69      $291.35     42.3%
    never-learn    $6,735.61  $2,013.62      $229.78      $513.42     40.4%
    unconstrained  $6,467.27  $2,203.10      $105.25      $716.82     34.6%

    """
}

// In each of seasons 2 to 5, the fares have another order or other ties.
const reshuffles: Str = `
  {"from_season": 2, "to_season": 3, "fare": "Main", "price": 119},
  {"from_season": 3, "to_season": 5, "fare": "Flex", "price": 199},
  {"from_season": 4, "to_season": 4, "fare": "Main", "price": 129},
  {"from_season": 5, "to_season": 5, "fare": "Saver", "price": 349}
  `

test "replay keeps each forecast with its fare, as orders and ties keep changing" with scenarios {
  expect output_on(four_fares(7, reshuffles), "replay flight measured 64 --seed 3") == """
    Lane 64 of measured, with seed 3
    Seats sold at each fare

    Season  Saver  Value  Main  Flex  High payers expected     Revenue
         1     60     37    23     0                  25.9  $22,440.00
         2     74     15     1    17                  42.8  $19,943.00
         3     78     39     0     0                  42.8  $17,823.00
         4     67     52     1     0                  14.7  $19,120.00
         5      3     66    10     0                  29.9  $17,371.00
         6     27     74     5     3                  31.0  $21,091.00
         7     32     66     6     4                  31.9  $20,892.00

    Total revenue: $138,680.00

    """
}

test "csv keeps each forecast with its fare, as orders and ties keep changing" with scenarios {
  expect output_on(four_fares(7, reshuffles), "csv flight --lanes 65 --seed 3") == """
    method,season,departures,revenue_cents,revenue_cents_without_shocks,high_payers_expected,sold_Saver,sold_Value,sold_Main,sold_Flex
    sell-up,1,195,135032800,135032800,28.72,3918,2779,915,0
    sell-up,2,195,129313200,133205500,46.64,5386,1293,144,755
    sell-up,3,195,112327900,136266100,47.52,5743,1734,314,0
    sell-up,4,195,112228100,136307900,32.65,5781,1697,301,0
    sell-up,5,195,97218200,136442700,30.42,342,60,2636,0
    sell-up,6,195,133010900,136340700,25.52,3616,1740,1595,20
    sell-up,7,195,139633600,137352400,27.58,3713,2302,1437,2
    measured,1,195,134738400,134738400,25.09,4045,2691,834,56
    measured,2,195,134294700,136194700,42.99,4870,1042,316,1095
    measured,3,195,117940500,140520200,41.84,4759,2627,359,0
    measured,4,195,121888700,141077500,14.07,4262,3254,167,0
    measured,5,195,113629600,139236000,28.72,272,3848,864,0
    measured,6,195,138441800,140570000,29.32,2775,3190,796,321
    measured,7,195,138737100,140077000,29.58,2723,3083,694,469
    raw-sales,1,195,131300600,131300600,18.60,4482,2415,797,0
    raw-sales,2,195,99974400,119670000,15.59,501,744,6513,28
    raw-sales,3,195,93610000,114068200,5.39,182,76,7542,0
    raw-sales,4,195,100558800,111589800,12.85,7266,6,520,0
    raw-sales,5,195,126946500,110409700,14.62,0,5092,803,0
    raw-sales,6,195,119186000,110691500,13.37,6093,1129,568,0
    raw-sales,7,195,113405800,110321800,7.23,6825,457,510,0

    """
}

test "losses follows changing orders and ties, in departures that are sold in legs" with scenarios {
  flight = four_fares(5, reshuffles)
    .replace(`3, "moments_per_period": 80`, `2, "moments_per_period": 13000`)
  expect output_on(flight, "losses flight --only-lane 70 --csv") == """
    method,season,departures,revenue_cents,buy_down_cents,empty_seats_cents,crowded_out_cents,ceiling_cents,all_open_cents
    sell-up,1,2,1136800,563000,0,60000,1759800,1061800
    sell-up,2,2,1258400,511000,79600,49000,1898000,952000
    sell-up,3,2,1175000,219000,0,163000,1557000,952000
    sell-up,4,2,1165000,224000,0,63000,1452000,1032000
    sell-up,5,2,957000,87000,557200,0,1601200,1274200
    measured,1,2,1136800,563000,0,60000,1759800,1061800
    measured,2,2,1244300,538000,59700,56000,1898000,952000
    measured,3,2,1139000,255000,0,163000,1557000,952000
    measured,4,2,1221000,189000,0,42000,1452000,1032000
    measured,5,2,898300,285000,417900,0,1601200,1274200
    raw-sales,1,2,1136800,563000,0,60000,1759800,1061800
    raw-sales,2,2,1008000,695000,0,195000,1898000,952000
    raw-sales,3,2,975000,352000,0,230000,1557000,952000
    raw-sales,4,2,1032000,322000,0,98000,1452000,1032000
    raw-sales,5,2,1274200,327000,0,0,1601200,1274200

    """
}
