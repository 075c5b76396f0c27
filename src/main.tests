// These tests run the real main on a simulated machine.
import server/scenarios { CommandResult, run_command }
import ./figures { money }
import ./samples { slump, two_fares }

// Runs a command on a new machine, whose only file is named `flight`.
fn result_on(flight: Str, command: Str) -> CommandResult {
  var result = CommandResult {}
  scenarios.run(main, autostart: false, files: [("flight", flight.bytes)], () => {
    result = run_command(command)
  })

  result
}

// Returns what a command prints. It has to succeed, with nothing on standard error.
fn output_on(flight: Str, command: Str) -> Text {
  result = result_on(flight, command)
  expect result.exit_code == 0 and result.stderr == ""
  result.stdout
}

const rivals: Text = samples.certain.replace("2}]", `2}, {"name": "still", "forecast": "fixed"}]`)

// With the saver fare this close to the full one, each forecast keeps fewer seats than it expects
// to sell: 6 for 8, then 4, 2 and 1.
const doubting: Text =
  rivals.replace(`"price": 100`, `"price": 160`).replace(`"memory": 2`, `"memory": 1`)

test "replay prints a lane's seasons" with scenarios {
  expect output_on(samples.certain, "replay flight raw 7") == """
    Lane 7 of raw, with seed 1
    Seats sold at each fare

    Season  Saver  Full  High payers expected    Revenue
         1      2     8                   8.0  $1,800.00
         2      0     0                   4.0      $0.00
         3      6     4                   4.0  $1,400.00
         4      6     4                   4.0  $1,400.00

    Total revenue: $4,600.00

    """
}

test "replay prints one season's limits" with scenarios {
  expect output_on(samples.certain, "replay flight raw 7 --season 3 --seed 9") == """
    Lane 7 of raw, with seed 9, in season 3
    Seats sold at each fare, and in brackets how many passengers close it

    Departure  Period  Saver    Full    Revenue
            1       1  6 (6)  0 (10)
                    2  0 (6)  4 (10)  $1,400.00

    Season's revenue: $1,400.00

    """
}

test "run ranks the methods by exact revenue" with scenarios {
  expect output_on(rivals, "run flight --lanes 100").contains("""
    Method    Total revenue  Per departure     Gap to above  Worst lane
    1. still    $540,000.00         $1,350                            0
    2. raw      $460,000.00         $1,150  $200.00 ± $0.00           0
    """)
}

test "run shows a forecast that talks itself down" with scenarios {
  report = output_on(doubting, "run flight --lanes 16")
  expect report.contains("""
    Method            Verdict       Revenue  Average fare  High payers
    (opening limits)                              $184.00          8.0
    still             holds steady    +0.0%       $184.00          8.0
    raw               spirals down   -10.9%       $164.00          1.0
    """)
  expect report.contains("There are really 10.0.")
}

test "a shock in the last season isn't taken for a spiral" with scenarios {
  endless = doubting.replace(`"to_season": 2`, `"to_season": 4`)
  report = output_on(endless, "run flight --lanes 16")
  expect report.contains("still             holds steady    +0.0%")
  expect report.contains("raw               spirals down   -10.9%")
}

test "run says who recovers from each shock" with scenarios {
  expect output_on(rivals, "run flight --lanes 16").contains("""
    SHOCK in season 2: revenue after it, against the same run with no shocks
    Method  Verdict           Season 3  Season 4
    still   recovers at once     +0.0%     +0.0%
    raw     hasn't recovered    -22.2%    -22.2%
    """)

  endless = rivals.replace(`"to_season": 2`, `"to_season": 4`)
  expect output_on(endless, "run flight --lanes 16").contains("2 to 4: no season follows it")
}

test "a method that was already at the bottom isn't said to recover" with scenarios {
  late = doubting.replace(`"seasons": 4`, `"seasons": 9`).replace(`_season": 2`, `_season": 7`)
  expect output_on(late, "run flight --lanes 16").contains("raw     rejoins its spiral at once")

  // One lane can't show that it's a spiral, but that doesn't make it a recovery.
  expect not output_on(late, "run flight --lanes 1").contains("raw     recovers")
}

// Each moment has a traveler, so all lanes are alike. A season without the holiday crowd teaches
// `raw` to keep every seat for the full fare, and it takes many seasons to sink back.
const windfall: Str = `
  {
    "seats": 50, "seasons": 19, "departures_per_season": 1, "moments_per_period": 50,
    "fares": [
      {"name": "Cheap", "price": 100, "opening_forecast": [50, 0]},
      {"name": "Full", "price": 125, "opening_forecast": [0, 8]}
    ],
    "customers": [
      {"name": "holiday", "travelers": [50, 0], "pays_from": 100, "pays_up_to": 100},
      {"name": "business", "travelers": [0, 50], "pays_from": 200, "pays_up_to": 200,
        "cheapest_fare": "Full"}
    ],
    "shocks": [{"from_season": 6, "to_season": 6, "demand_percent": 0, "customer": "holiday"}],
    "methods": [
      {"name": "raw", "forecast": "sales", "memory": 1}, {"name": "still", "forecast": "fixed"}
    ]
  }
  `

const raw_windfall: Text = windfall.replace(`, {"name": "still", "forecast": "fixed"}`, "")

// The same with half-full periods, so that the lanes differ.
const chancy_windfall: Text = raw_windfall
  .replace(`1, "moments_per_period": 50`, `2, "moments_per_period": 120`)
  .replace("[50, 0]", "[60, 0]")

fn lasting(flight: Str, seasons: Int) -> Text {
  flight.replace(`"seasons": 19`, "\"seasons\": {seasons}")
}

test "a method rejoins its spiral only once it has sunk back to 101% of it" with scenarios {
  expect output_on(windfall, "run flight --lanes 16").contains("""
    Method  Verdict                              Season 7  Season 19
    raw     rejoins its spiral after 12 seasons    +22.0%      +1.0%
    still   recovers at once                        +0.0%      +0.0%
    """)
  expect output_on(lasting(raw_windfall, 18), "run flight --lanes 16").contains("""
    Method  Verdict     Season 7  Season 18
    raw     ends ahead    +22.0%      +1.5%
    """)
}

test "a method can end ahead before one shock, and rejoin its spiral after it" with scenarios {
  second = `{"from_season": 10, "to_season": 10, "demand_percent": 0, "customer": "holiday"}`
  flight = lasting(windfall, 24).replace(`"holiday"}]`, "\"holiday\"}, {second}]")
  expect output_on(flight, "run flight --lanes 16").contains("""
    Method  Verdict           Season 7  Season 9
    raw     ends ahead          +22.0%    +16.5%
    still   recovers at once     +0.0%     +0.0%

    SHOCK in season 10: revenue after it, against the same run with no shocks
    Method  Verdict                              Season 11  Season 24
    raw     rejoins its spiral after 12 seasons     +22.0%      +0.5%
    still   recovers at once                         +0.0%      +0.0%
    """)
}

test "a method that holds steady has recovered, however far ahead it is" with scenarios {
  report = output_on(lasting(raw_windfall, 10).replace("[0, 8]", "[0, 6]"), "run flight --lanes 16")
  expect report.contains("raw               holds steady    -2.0%")
  expect report.contains("raw     recovers at once    +22.0%     +14.0%")
}

test "luck doesn't decide whether a method has sunk back to its spiral" with scenarios {
  flight = lasting(chancy_windfall, 11).replace("[0, 8]", "[0, 9]").replace("[0, 50]", "[0, 31]")
  report = output_on(flight, "run flight --lanes 16")
  expect report.contains("raw               spirals down    -2.9%")
  expect report.contains("raw     needs more lanes    +10.4%      +0.8%")
}

test "a method that may be in a spiral has to sink back to its path too" with scenarios {
  flight = lasting(chancy_windfall, 12).replace("[0, 8]", "[0, 6]").replace("[0, 50]", "[0, 30]")
  report = output_on(flight.replace(`"seats": 50`, `"seats": 48`), "run flight --lanes 16 --seed 4")
  expect report.contains("raw               needs more lanes    -2.0%")
  expect report.contains("raw     rejoins its path after 4 seasons    +10.2%      +0.0%")
}

test "15 lanes get a whole report but no verdict, even if they all agree" with scenarios {
  expect output_on(windfall, "run flight --lanes 15") == """
    15 lanes, each with 19 seasons of 1 departure. Seed 1.

    REVENUE per departure (╧ marks a shock, and ░ the revenue that it cost)
             raw                   still
    $6,250  ┤     █▁              ┤     █             
            │     ██▂             │     █             
    $5,906  ┤     ███▄            ┤     █             
            │     ████▆▂          │     █             
    $5,563  ┤     ██████▅         ┤     █             
            │     ████████▅▁      │     █             
    $5,219  ┤▅▂   ██████████▆▄▁   ┤▅▅▅▅▅█▅▅▅▅▅▅▅▅▅▅▅▅▅
            │███▇▆██████████████  │███████████████████
    $4,875  └─────╧─────────────  └─────╧─────────────
    season   1                19   1                19

    SPIRALS: the last season with no shocks, against the opening limits
    Method            Verdict           Revenue  Average fare  High payers
    (opening limits)                                  $103.00          8.0
    raw               needs more lanes    -2.9%       $100.00          0.0
    still             needs more lanes    +0.0%       $103.00          8.0

    "High payers" is how many travelers the forecast thinks would pay more than the
    cheapest fare. There are really 50.0.

    SHOCK in season 6: revenue after it, against the same run with no shocks
    Method  Verdict           Season 7  Season 19
    raw     needs more lanes    +22.0%      +1.0%
    still   needs more lanes     +0.0%      +0.0%

    RANKING: all seasons, on identical travelers (± is two standard errors)
    Method    Total revenue  Per departure     Gap to above  Worst lane
    1. raw    $1,539,750.00         $5,403                            0
    2. still  $1,484,250.00         $5,208  $194.74 ± $0.00           0

    """

  expect output_on(lasting(windfall, 6), "run flight --lanes 15")
    .contains("SHOCK in season 6: no season follows it, so there's no recovery to judge")
}

test "a market with no travelers, one fare and one season still gets a report" with scenarios {
  empty = `
    {"seats": 1, "seasons": 1, "departures_per_season": 1, "moments_per_period": 1,
      "fares": [{"name": "Y", "price": 0.01, "opening_forecast": [0]}],
      "customers": [{"name": "c", "travelers": [0], "pays_from": 0, "pays_up_to": 0}],
      "methods": [{"name": "m", "forecast": "measured"}]}
    `
  expect output_on(empty, "run flight --lanes 1").contains("needs more lanes      n/a")
  expect output_on(empty, "run flight --lanes 16").contains("holds steady      n/a")
}

test "csv prints each season's totals over all lanes" with scenarios {
  expect output_on(samples.certain, "csv flight --lanes 100").lines()[1..] == [
    "raw,1,100,18000000,18000000,8.00,200,800",
    "raw,2,100,0,18000000,4.00,0,0",
    "raw,3,100,14000000,18000000,4.00,600,400",
    "raw,4,100,14000000,18000000,4.00,600,400",
  ]
  expect result_on(samples.certain, "csv flight --lanes 0").exit_code == 2
}

const broken: Text = `{"seats": 0}`

test "each mistake has its message and exit code" with scenarios {
  expect result_on(broken, "replay flight raw 0")
    == CommandResult { exit_code: 1, stderr: "spiral: \"seats\": must be 1 to 65535\n" }
  expect result_on(samples.small, "replay x raw 0")
    == CommandResult { exit_code: 2, stderr: "spiral: \"x\": no such file or folder\n" }
  expect result_on(samples.small, "replay flight best 0") == CommandResult {
    exit_code: 2,
    stderr: "spiral: no method is named best. The scenario has: raw, aware\n",
  }

  expect result_on(samples.small, "replay flight raw 0 --season 5")
    == CommandResult { exit_code: 2, stderr: "spiral: the last season is 4\n" }
}

fn replayed_revenues(seed: u64, number: u32) -> List<i128> {
  small = samples.read(samples.small)
  lane = replay.Lane { seed, number, method: small.methods[0] }
  replay.run(small, Market(small), lane, (_, _) => {}).map(totals => totals.revenue)
}

fn total_of(revenues: [i128]) -> Text { money(revenues.sum(cents => Int(cents))) }

test "each command uses the seed and the lane that it's given" with scenarios {
  first = replayed_revenues(9, 0)
  expect total_of(first) != total_of(replayed_revenues(1, 0))
  expect output_on(samples.small, "run flight --lanes 1 --seed 9").contains(total_of(first))
  rows = output_on(samples.small, "csv flight --lanes 1 --seed 9")
  for season, cents in first { expect rows.contains("raw,{season + 1},3,{cents},") }

  last = total_of(replayed_revenues(9, u32.max_value()))
  expect output_on(samples.small, "replay flight raw 4294967295 --seed 9").ends_with("{last}\n")
}

// The families are a cent short of the full fare, and the students a cent short of any.
const cent_short: Str = `
  {
    "seats": 6, "seasons": 1, "departures_per_season": 1, "moments_per_period": 4,
    "fares": [
      {"name": "Cheap", "price": 100, "opening_forecast": [4, 4, 0]},
      {"name": "Mid", "price": 150, "opening_forecast": [0, 0, 0]},
      {"name": "Full", "price": 400, "opening_forecast": [0, 0, 2]}
    ],
    "customers": [
      {"name": "holiday", "travelers": [4, 0, 0], "pays_from": 120, "pays_up_to": 120},
      {"name": "family", "travelers": [0, 4, 0], "pays_from": 399.99, "pays_up_to": 399.99},
      {"name": "student", "travelers": [0, 0, 4], "pays_from": 99.99, "pays_up_to": 99.99}
    ],
    "methods": [{"name": "still", "forecast": "fixed"}]
  }
  `

test "losses shows a method that earns less than it would with no limits" with scenarios {
  expect output_on(cent_short, "losses flight") == """
    1,024 lanes, season 1. Seed 1.
    Per departure, the ceiling is $800.00 and all open earns $600.00.

    Method  Revenue  Buy-down  Empty seats  Crowded out  Captured
    still   $450.00     $0.00      $300.00       $50.00    -75.0%

    """
}

const one_fare: Str = `
  {
    "seats": 5, "seasons": 2, "departures_per_season": 2, "moments_per_period": 12,
    "fares": [{"name": "Only", "price": 99.99, "opening_forecast": [4]}],
    "customers": [{"name": "all", "travelers": [8], "pays_from": 50, "pays_up_to": 150}],
    "methods": [
      {"name": "zed", "forecast": "fixed"}, {"name": "abe", "forecast": "sales", "memory": 2}
    ]
  }
  `

test "with one fare there's nothing to capture, and the methods tie" with scenarios {
  expect output_on(one_fare, "losses flight --lanes 2") == """
    2 lanes, seasons 1 to 2. Seed 1.
    Per departure, the ceiling is $324.97 and all open earns $324.97.

    Method  Revenue  Buy-down  Empty seats  Crowded out  Captured
    zed     $324.97     $0.00        $0.00        $0.00       n/a
    abe     $324.97     $0.00        $0.00        $0.00       n/a

    """

  expect output_on(one_fare, "losses flight --lanes 1 --seed 8")
    .starts_with("1 lane, seasons 1 to 2. Seed 8.\n")
}

test "losses puts the method that earned most first" with scenarios {
  expect output_on(two_fares, "losses flight --lanes 16") == """
    16 lanes, seasons 1 to 32. Seed 1.
    Per departure, the ceiling is $20,968.38 and all open earns $14,999.00.

    Method            Revenue   Buy-down  Empty seats  Crowded out  Captured
    measured       $17,698.19  $2,466.21      $659.94      $144.04     45.2%
    sell-up        $17,649.13  $2,356.25      $859.15      $103.86     44.4%
    unconstrained  $15,155.98  $3,916.65        $3.37    $1,892.38      2.6%
    raw-sales      $15,050.34  $3,958.98        $2.86    $1,956.20      0.9%

    """
}

test "losses treats a bad scenario or file as run does" with scenarios {
  crowded = samples.certain.replace(`"demand_percent": 0`, `"demand_percent": 200`)
  (flight, file, exit_code) = each((broken, "flight", 1), (crowded, "flight", 1), (crowded, "x", 2))
  ran = result_on(flight, "losses {file}")
  expect ran == result_on(flight, "run {file}") and ran.exit_code == exit_code
  expect result_on(flight, "losses {file} --season 1") == ran
  expect result_on(samples.small, "losses flight --lanes 0").exit_code == 2
}

test "losses shows one season of one lane" with scenarios {
  expect output_on(slump, "losses flight --only-lane 910 --season 30") == """
    Lane 910, season 30. Seed 1.
    Per departure, the ceiling is $41,865.38 and all open earns $20,642.31.

    Method             Revenue   Buy-down  Empty seats  Crowded out  Captured
    never-learn     $31,364.08  $8,853.08      $789.77      $858.46     50.5%
    unconstrained   $30,538.77  $9,953.08      $138.92    $1,234.62     46.6%
    sell-up         $30,380.92  $8,993.85    $2,258.31      $232.31     45.9%
    measured        $29,678.46  $4,418.46    $6,880.00      $888.46     42.6%
    raw-sales       $20,810.77  $8,886.92        $0.00   $12,167.69      0.8%
    raw-sales-fast  $20,768.46  $8,860.00        $0.00   $12,236.92      0.6%

    """
}

// Families, then holidaymakers, then business travelers, who stay away in the second season.
const three_waves: Str = `
  {
    "seats": 6, "seasons": 3, "departures_per_season": 1, "moments_per_period": 4,
    "fares": [
      {"name": "Cheap", "price": 100, "opening_forecast": [4, 4, 0]},
      {"name": "Mid", "price": 200, "opening_forecast": [0, 0, 0]},
      {"name": "Full", "price": 400, "opening_forecast": [0, 0, 2]}
    ],
    "customers": [
      {"name": "family", "travelers": [4, 0, 0], "pays_from": 250, "pays_up_to": 250},
      {"name": "holiday", "travelers": [0, 4, 0], "pays_from": 120, "pays_up_to": 120},
      {"name": "business", "travelers": [0, 0, 4], "pays_from": 500, "pays_up_to": 500}
    ],
    "shocks": [{"from_season": 2, "to_season": 2, "demand_percent": 0, "customer": "business"}],
    "methods": [
      {"name": "raw", "forecast": "sales", "memory": 1}, {"name": "still", "forecast": "fixed"}
    ]
  }
  `

test "losses ranks the methods by the seasons that it shows" with scenarios {
  expect output_on(three_waves, "losses flight --only-lane 4294967295 --season 2") == """
    Lane 4294967295, season 2. Seed 1.
    Per departure, the ceiling is $1,000.00 and all open earns $600.00.

    Method  Revenue  Buy-down  Empty seats  Crowded out  Captured
    raw     $500.00   $300.00      $200.00        $0.00    -25.0%
    still   $500.00   $300.00      $200.00        $0.00    -25.0%

    """

  expect output_on(three_waves, "losses flight --lanes 3 --season 3") == """
    3 lanes, season 3. Seed 1.
    Per departure, the ceiling is $2,000.00 and all open earns $600.00.

    Method    Revenue  Buy-down  Empty seats  Crowded out  Captured
    still   $1,300.00   $300.00        $0.00      $400.00     50.0%
    raw       $600.00   $400.00        $0.00    $1,000.00      0.0%

    """
}

test "losses refuses a season after the last, and one lane with many" with scenarios {
  expect result_on(three_waves, "losses flight --season 4")
    == CommandResult { exit_code: 2, stderr: "spiral: the last season is 3\n" }
  expect result_on(three_waves, "losses flight --season 0").exit_code == 2
  expect result_on(three_waves, "losses flight --only-lane 4294967296").exit_code == 2

  both = result_on(three_waves, "losses flight --only-lane 3 --lanes 1024")
  expect both.exit_code == 2 and both.stdout == ""
  expect both.stderr.contains("--only-lane can't be used with --lanes")
}

const losses_header: Text = "method,season,departures,revenue_cents,buy_down_cents,"
  + "empty_seats_cents,crowded_out_cents,ceiling_cents,all_open_cents\n"

test "losses prints each method's seasons as CSV, in the scenario's order" with scenarios {
  expect output_on(three_waves, "losses flight --lanes 1 --csv") == losses_header + """
    raw,1,1,130000,30000,0,40000,200000,60000
    raw,2,1,50000,30000,20000,0,100000,60000
    raw,3,1,60000,40000,0,100000,200000,60000
    still,1,1,130000,30000,0,40000,200000,60000
    still,2,1,50000,30000,20000,0,100000,60000
    still,3,1,130000,30000,0,40000,200000,60000

    """

  expect output_on(three_waves, "losses flight --only-lane 70 --season 3 --csv")
    == losses_header + """
      raw,3,1,60000,40000,0,100000,200000,60000
      still,3,1,130000,30000,0,40000,200000,60000

      """
}

// Its periods have two stretches, and some of its travelers won't take the cheapest fare.
const long_periods: Str = `
  {
    "seats": 14, "seasons": 3, "departures_per_season": 2, "moments_per_period": 130,
    "fares": [
      {"name": "Flex", "price": 410.55, "opening_forecast": [1, 4]},
      {"name": "Saver", "price": 89.99, "opening_forecast": [9, 4]},
      {"name": "Main", "price": 199.01, "opening_forecast": [3, 4]}
    ],
    "customers": [
      {"name": "holiday", "travelers": [11, 4], "pays_from": 60, "pays_up_to": 240},
      {"name": "business", "travelers": [1, 5], "pays_from": 180, "pays_up_to": 600},
      {"name": "corporate", "travelers": [1, 3], "pays_from": 150, "pays_up_to": 500,
        "cheapest_fare": "Main"}
    ],
    "shocks": [{"from_season": 2, "to_season": 2, "demand_percent": 50}],
    "methods": [
      {"name": "raw", "forecast": "sales", "memory": 2},
      {"name": "sell-up", "forecast": "sell_up", "memory": 2, "sell_up_percent": [40, 60]},
      {"name": "measured", "forecast": "measured", "memory": 2}
    ]
  }
  `

test "losses prints exact totals over all lanes" with scenarios {
  expect output_on(long_periods, "losses flight --lanes 70 --seed 7 --csv") == losses_header + """
    raw,1,140,30024375,12284006,1766223,2056134,46130738,20164014
    raw,2,140,16501871,11256296,548939,398824,28705930,15764374
    raw,3,140,22576291,10804410,8999,12849140,46238840,19816182
    sell-up,1,140,31923540,10439116,3244284,523798,46130738,20164014
    sell-up,2,140,17574070,6033588,5098272,0,28705930,15764374
    sell-up,3,140,33174992,9233544,2850070,980234,46238840,19816182
    measured,1,140,31735370,9750134,3987362,657872,46130738,20164014
    measured,2,140,16539549,6197208,5860153,109020,28705930,15764374
    measured,3,140,30494146,7346526,5238834,3159334,46238840,19816182

    """
}

test "losses quotes a method's name as csv does" with scenarios {
  (name, cell) = each((`a, \"b\"`, `"a, ""b"""`), ("=1+1", `"'=1+1"`))
  flight = cent_short.replace("still", name)
  row = output_on(flight, "losses flight --lanes 1 --csv").lines()[1]
  plain_row = output_on(flight, "csv flight --lanes 1").lines()[1]
  expect row.cut_text("45000").0 == plain_row.cut_text("45000").0
  expect row.starts_with(cell)
}

// A flight with three fares and three types of customer. It takes its lists as JSON.
fn three_fares(seasons: Int, shocks: Str, methods: Str) -> Text {
  flight = `
    "seats": 40, "departures_per_season": 3, "moments_per_period": 80,
    "fares": [
      {"name": "Saver", "price": 129, "opening_forecast": [20, 8]},
      {"name": "Value", "price": 199, "opening_forecast": [7, 7]},
      {"name": "Flex", "price": 429, "opening_forecast": [1, 9]}
    ],
    "customers": [
      {"name": "holiday", "travelers": [28, 10], "pays_from": 110, "pays_up_to": 240},
      {"name": "business", "travelers": [3, 12], "pays_from": 190, "pays_up_to": 750},
      {"name": "corporate", "travelers": [0, 3], "pays_from": 400, "pays_up_to": 900,
        "cheapest_fare": "Flex"}
    ]
    `
  "\{{flight}, \"seasons\": {seasons}, \"shocks\": [{shocks}], \"methods\": [{methods}]}"
}

// A sale that also brings more holidaymakers, a surcharge and a slump, each overlapping the next.
const mixed_shocks: Text = three_fares(
  seasons: 5,
  shocks: `
    {"from_season": 2, "to_season": 3, "fare": "Saver", "price": 99.5, "demand_percent": 150,
      "customer": "holiday"},
    {"from_season": 3, "to_season": 4, "fare": "Flex", "price": 549.99},
    {"from_season": 4, "to_season": 4, "demand_percent": 70}
    `,
  methods: `
    {"name": "never-learn", "forecast": "fixed"},
    {"name": "unconstrained", "forecast": "unconstrained", "memory": 3},
    {"name": "measured", "forecast": "measured", "memory": 4}
    `,
)

test "replay sets limits and counts revenue at the season's prices" with scenarios {
  expect output_on(mixed_shocks, "replay flight never-learn 69 --seed 7 --season 3") == """
    Lane 69 of never-learn, with seed 7, in season 3
    Seats sold at each fare, and in brackets how many passengers close it

    Departure  Period    Saver    Value    Flex    Revenue
            1       1  19 (19)   9 (30)  0 (40)
                    2   0 (21)   3 (32)  4 (40)  $6,478.46
            2       1  19 (19)   9 (30)  0 (40)
                    2   0 (21)   4 (32)  3 (40)  $6,127.47
            3       1  19 (19)   6 (30)  0 (40)
                    2   0 (21)  10 (36)  1 (40)  $5,624.49

    Season's revenue: $18,230.42

    """
}

// For one season the full fare is the cheaper, so the holidaymakers take it and fill the cabin.
const undercut: Text = samples.certain.replace(`"demand_percent": 0`, `"fare": "Full", "price": 90`)

test "an undercutting fare is sold first, and keeps its column and forecast" with scenarios {
  // It expects 2 at the saver fare, but at these prices they aren't worth keeping a seat for.
  expect output_on(undercut, "replay flight raw 0 --season 2").contains("""
    Departure  Period   Saver     Full  Revenue
            1       1  0 (10)  10 (10)
                    2  0 (10)   0 (10)  $900.00
    """)

  // That halves the late full fares that it expects, from 8 to 4, and adds 5 early ones.
  expect output_on(undercut, "replay flight raw 0").contains("""
    Season  Saver  Full  High payers expected    Revenue
         1      2     8                   8.0  $1,800.00
         2      0    10                   1.0    $900.00
         3      6     4                   6.5  $1,400.00
    """)
}

// Four shoppers with $150 each come for three seats.
const seat_sale: Str = `
  {
    "seats": 3, "seasons": 3, "departures_per_season": 1, "moments_per_period": 4,
    "fares": [
      {"name": "Cheap", "price": 100, "opening_forecast": [4]},
      {"name": "Full", "price": 200, "opening_forecast": [0]}
    ],
    "customers": [{"name": "shoppers", "travelers": [4], "pays_from": 150, "pays_up_to": 150}],
    "shocks": [{"from_season": 2, "to_season": 2, "fare": "Cheap", "price": 79.99}],
    "methods": [{"name": "never-learn", "forecast": "fixed"}]
  }
  `

test "csv counts a sale's tickets at its price, and those with no shocks as listed" with scenarios {
  expect output_on(seat_sale, "csv flight --lanes 1") == """
    method,season,departures,revenue_cents,revenue_cents_without_shocks,high_payers_expected,sold_Cheap,sold_Full
    never-learn,1,1,30000,30000,0.00,3,0
    never-learn,2,1,23997,30000,0.00,3,0
    never-learn,3,1,30000,30000,0.00,3,0

    """
}

test "csv keeps each fare in its column, when another undercuts it or matches it" with scenarios {
  (change, row) = each(
    (`"Full", "price": 99.99`, "29997,30000,4.00,0,3"),
    (`"Full", "price": 100`, "30000,30000,0.00,3,0"),
    (`"Cheap", "price": 200.01`, "0,30000,4.00,0,0"),
  )

  rows = output_on(seat_sale.replace(`"Cheap", "price": 79.99`, change), "csv flight --lanes 1")
  expect rows.lines()[2..] == ["never-learn,2,1,{row}", "never-learn,3,1,30000,30000,0.00,3,0"]
}

test "forecasts carry over through changes in price and demand" with scenarios {
  expect output_on(mixed_shocks, "csv flight --lanes 70 --seed 7") == """
    method,season,departures,revenue_cents,revenue_cents_without_shocks,high_payers_expected,sold_Saver,sold_Value,sold_Flex
    never-learn,1,210,145691200,145691200,24.00,4761,2728,699
    never-learn,2,210,153050300,144584600,24.00,3992,2983,1258
    never-learn,3,210,154683956,146089000,24.00,3991,2754,1094
    never-learn,4,210,108142974,145180800,24.00,5554,933,326
    never-learn,5,210,145671100,145671100,24.00,4758,2716,705
    unconstrained,1,210,145294300,145294300,20.24,4841,2695,681
    unconstrained,2,210,145289950,142264500,26.10,4031,3438,857
    unconstrained,3,210,155831199,142024600,29.01,2949,4557,651
    unconstrained,4,210,106147471,141174000,11.25,6019,523,329
    unconstrained,5,210,126500200,141390600,9.86,7045,919,404
    measured,1,210,148268800,148268800,24.68,4652,2635,835
    measured,2,210,157763300,150007400,28.44,3358,3207,1411
    measured,3,210,156977587,152436700,31.04,1964,4383,913
    measured,4,210,104470184,151901600,27.52,3239,1724,516
    measured,5,210,148817500,150489700,28.28,3907,2917,941

    """
}

const value_sale: Text = three_fares(
  seasons: 8,
  shocks: `{"from_season": 3, "to_season": 4, "fare": "Value", "price": 149}`,
  methods: `
    {"name": "never-learn", "forecast": "fixed"},
    {"name": "raw-sales", "forecast": "sales", "memory": 2},
    {"name": "sell-up", "forecast": "sell_up", "memory": 4, "sell_up_percent": [40, 55]},
    {"name": "measured", "forecast": "measured", "memory": 4}
    `,
)

test "run marks and judges a change in price like any other shock" with scenarios {
  expect output_on(value_sale, "run flight --lanes 128") == """
    128 lanes, each with 8 seasons of 3 departures. Seed 1.

    REVENUE per departure (╧ marks a shock, and ░ the revenue that it cost)
             measured                           sell-up
    $7,434  ┤    ▃▃▃▃▄▄▄▄████    ▂▂▂▂          ┤                                
            │    ████████████▄▄▄▄████▅▅▅▅████  │▁▁▁▁▆▆▆▆████░░░░▁▁▁▁▇▇▇▇▄▄▄▄▆▆▆▆
    $6,950  ┤████████████████████████████████  ┤████████████▅▅▅▅████████████████
            │████████████████████████████████  │████████████████████████████████
    $6,467  ┤████████████████████████████████  ┤████████████████████████████████
            │████████████████████████████████  │████████████████████████████████
    $5,983  ┤████████████████████████████████  ┤████████████████████████████████
            │████████████████████████████████  │████████████████████████████████
    $5,499  └────────╧╧╧╧╧╧╧╧────────────────  └────────╧╧╧╧╧╧╧╧────────────────
    season   1                              8   1                              8

             never-learn                        raw-sales
    $7,434  ┤                                  ┤                                
            │    ▂▂▂▂    ▄▄▄▄    ▁▁▁▁          │                                
    $6,950  ┤▅▅▅▅████████████▆▆▆▆████▆▆▆▆▇▇▇▇  ┤                                
            │████████████████████████████████  │▅▅▅▅                            
    $6,467  ┤████████████████████████████████  ┤████                            
            │████████████████████████████████  │████                            
    $5,983  ┤████████████████████████████████  ┤████████▂▂▂▂▃▃▃▃                
            │████████████████████████████████  │████████████████▇▇▇▇▇▇▇▇▇▇▇▇▆▆▆▆
    $5,499  └────────╧╧╧╧╧╧╧╧────────────────  └────────╧╧╧╧╧╧╧╧────────────────
    season   1                              8   1                              8

    SPIRALS: the last season with no shocks, against the opening limits
    Method            Verdict       Revenue  Average fare  High payers
    (opening limits)                              $177.38         24.0
    measured          improves        +4.1%       $209.30         27.6
    sell-up           improves        +2.9%       $195.70         28.9
    never-learn       holds steady    +0.0%       $177.38         24.0
    raw-sales         spirals down   -18.0%       $142.20          2.4

    "High payers" is how many travelers the forecast thinks would pay more than the
    cheapest fare. There are really 29.6.

    SHOCK in seasons 3 to 4: revenue after it, against the same run with no shocks
    Method       Verdict                     Season 5  Season 8
    measured     recovers after 1 season        -1.4%     -0.2%
    sell-up      recovers at once               -0.7%     +0.2%
    never-learn  recovers at once               +0.0%     +0.0%
    raw-sales    rejoins its spiral at once     +0.3%     +0.0%

    RANKING: all seasons, on identical travelers (± is two standard errors)
    Method           Total revenue  Per departure        Gap to above  Worst lane
    1. measured     $22,119,605.00         $7,200                              23
    2. sell-up      $21,714,635.00         $7,069    $131.83 ± $20.54          43
    3. never-learn  $21,326,682.00         $6,942    $126.29 ± $24.24          78
    4. raw-sales    $18,058,796.00         $5,879  $1,063.76 ± $26.83          19

    """
}

test "a price for an unknown fare, or a second one in a season, is a mistake" with scenarios {
  unknown = value_sale.replace(`"fare": "Value"`, `"fare": "Bargain"`)
  expect result_on(unknown, "run flight")
    == CommandResult { exit_code: 1, stderr: "spiral: shocks: no fare is named Bargain\n" }

  second = `{"from_season": 4, "to_season": 6, "fare": "Value", "price": 149}`
  twice = value_sale.replace("149}", "149}, {second}")
  expect result_on(twice, "losses flight --season 1")
    == CommandResult { exit_code: 1, stderr: "spiral: two shocks price Value in season 4\n" }
}

test "a season's price decides, to the cent, whose top fare it is" with scenarios {
  shocks = `
    {"from_season": 2, "to_season": 2, "fare": "Full", "price": 150},
    {"from_season": 3, "to_season": 3, "fare": "Full", "price": 150.01},
    {"from_season": 4, "to_season": 4, "fare": "Cheap", "price": 150.01}
    `
  flight = seat_sale
    .replace(`"seasons": 3`, `"seasons": 4`)
    .replace(`{"from_season": 2, "to_season": 2, "fare": "Cheap", "price": 79.99}`, shocks)

  expect output_on(flight, "losses flight --lanes 1 --csv") == losses_header + """
    never-learn,1,1,30000,0,0,0,30000,30000
    never-learn,2,1,30000,15000,0,0,45000,30000
    never-learn,3,1,30000,0,0,0,30000,30000
    never-learn,4,1,0,0,0,0,0,0

    """
}

test "losses adds up seasons that have different prices" with scenarios {
  expect output_on(mixed_shocks, "losses flight --lanes 70 --seed 7") == """
    70 lanes, seasons 1 to 5. Seed 7.
    Per departure, the ceiling is $9,492.44 and all open earns $4,866.73.

    Method           Revenue   Buy-down  Empty seats  Crowded out  Captured
    measured       $6,821.88  $1,758.52      $620.69      $291.35     42.3%
    never-learn    $6,735.61  $2,013.62      $229.78      $513.42     40.4%
    unconstrained  $6,467.27  $2,203.10      $105.25      $716.82     34.6%

    """
}

test "a method that flies nearly empty keeps too many seats" with scenarios {
  unaffordable = `[60]}, {"name": "Flex", "price": 999, "opening_forecast": [0]}`
  expect output_on(two_fares.replace("[60]}", unaffordable), "run flight --lanes 128").contains("""
    Method            Verdict               Revenue  Average fare  High payers
    (opening limits)                                      $178.81         60.0
    measured          holds steady            +0.8%       $185.75         59.6
    unconstrained     spirals down           -14.7%       $149.99          0.0
    raw-sales         spirals down           -14.7%       $149.99          0.0
    sell-up           keeps too many seats   -95.1%       $149.99         14.2
    """)
}

// The opening limits carry 16 passengers, and the method comes to carry 14.
const emptier_and_cheaper: Str = `
  {
    "seats": 16, "seasons": 2, "departures_per_season": 1, "moments_per_period": 12,
    "fares": [
      {"name": "Cheap", "price": 50, "opening_forecast": [6, 0, 0]},
      {"name": "Full", "price": 150, "opening_forecast": [0, 11, 0]},
      {"name": "Flex", "price": 999, "opening_forecast": [0, 0, 0]}
    ],
    "customers": [
      {"name": "leisure", "travelers": [12, 0, 0], "pays_from": 50, "pays_up_to": 50},
      {"name": "business", "travelers": [0, 12, 0], "pays_from": 150, "pays_up_to": 150}
    ],
    "methods": [{"name": "unconstrained", "forecast": "unconstrained", "memory": 1}]
  }
  `

test "a spiral can lose passengers, if its average fare falls by more" with scenarios {
  expect output_on(emptier_and_cheaper, "run flight --lanes 16").contains("""
    (opening limits)                              $125.00         11.0
    unconstrained     spirals down   -65.0%        $50.00          0.0
    """)
}

// The method's passengers and its average fare both fall by exactly a quarter.
const equal_falls: Str = `
  {
    "seats": 20, "seasons": 2, "departures_per_season": 1, "moments_per_period": 12,
    "fares": [
      {"name": "Cheap", "price": 100, "opening_forecast": [2, 0, 0]},
      {"name": "Full", "price": 300, "opening_forecast": [0, 0, 0]},
      {"name": "Flex", "price": 999, "opening_forecast": [0, 0, 7]}
    ],
    "customers": [
      {"name": "leisure", "travelers": [12, 0, 0], "pays_from": 100, "pays_up_to": 100},
      {"name": "business", "travelers": [0, 12, 0], "pays_from": 300, "pays_up_to": 300,
        "cheapest_fare": "Full"}
    ],
    "methods": [
      {"name": "sell-up", "forecast": "sell_up", "memory": 2, "sell_up_percent": [10, 60, 60]}
    ]
  }
  `

test "it isn't a spiral if they fall by the same share" with scenarios {
  expect output_on(equal_falls, "run flight --lanes 16").contains("""
    (opening limits)                                      $133.33          7.0
    sell-up           keeps too many seats   -43.8%       $100.00          4.8
    """)
}

// For one season, a sale brings the full fare down to the cheap one's price.
const tied_at_top: Str = `
  {
    "seats": 100, "seasons": 3, "departures_per_season": 13,
    "fares": [
      {"name": "Cheap", "price": 319, "opening_forecast": [90.3, 0]},
      {"name": "Full", "price": 638, "opening_forecast": [0, 80]}
    ],
    "customers": [
      {"name": "leisure", "travelers": [90, 0], "pays_from": 319, "pays_up_to": 319},
      {"name": "business", "travelers": [0, 80], "pays_from": 638, "pays_up_to": 638,
        "cheapest_fare": "Full"}
    ],
    "shocks": [{"from_season": 2, "to_season": 2, "fare": "Full", "price": 319}],
    "methods": [
      {"name": "fixed", "forecast": "fixed"},
      {"name": "measured", "forecast": "measured", "memory": 4}
    ]
  }
  `

test "fares that share the top price are open while any seat is left" with scenarios {
  expect output_on(tied_at_top, "replay flight measured 1 --season 2") == """
    Lane 1 of measured, with seed 1, in season 2
    Seats sold at each fare, and in brackets how many passengers close it

    Departure  Period      Cheap      Full     Revenue
            1       1   86 (100)   0 (100)
                    2    0 (100)  14 (100)  $31,900.00
            2       1   90 (100)   0 (100)
                    2    0 (100)  10 (100)  $31,900.00
            3       1   86 (100)   0 (100)
                    2    0 (100)  14 (100)  $31,900.00
            4       1   85 (100)   0 (100)
                    2    0 (100)  15 (100)  $31,900.00
            5       1   82 (100)   0 (100)
                    2    0 (100)  18 (100)  $31,900.00
            6       1   83 (100)   0 (100)
                    2    0 (100)  17 (100)  $31,900.00
            7       1   95 (100)   0 (100)
                    2    0 (100)   5 (100)  $31,900.00
            8       1  100 (100)   0 (100)
                    2    0 (100)   0 (100)  $31,900.00
            9       1   89 (100)   0 (100)
                    2    0 (100)  11 (100)  $31,900.00
           10       1   91 (100)   0 (100)
                    2    0 (100)   9 (100)  $31,900.00
           11       1   95 (100)   0 (100)
                    2    0 (100)   5 (100)  $31,900.00
           12       1   90 (100)   0 (100)
                    2    0 (100)  10 (100)  $31,900.00
           13       1   86 (100)   0 (100)
                    2    0 (100)  14 (100)  $31,900.00

    Season's revenue: $414,700.00

    """
}

test "so a method recovers from that sale, whatever the price" with scenarios {
  expect output_on(tied_at_top, "run flight --lanes 128").ends_with("""
    SHOCK in season 2: revenue after it, against the same run with no shocks
    Method    Verdict           Season 3
    fixed     recovers at once     +0.0%
    measured  recovers at once     +0.0%

    RANKING: all seasons, on identical travelers (± is two standard errors)
    Method         Total revenue  Per departure     Gap to above  Worst lane
    1. fixed     $239,978,596.00        $48,073                          127
    2. measured  $239,672,675.00        $48,011  $61.28 ± $10.16         127

    """)

  in_other_money = tied_at_top.replace("319", "100").replace("638", "200")
  expect output_on(in_other_money, "run flight --lanes 128")
    .contains("measured  recovers at once     +0.0%")
}

// For one season, a surcharge takes the saver fare up to the middle one's price.
const tied_below: Str = `
  {
    "seats": 100, "seasons": 3, "departures_per_season": 3,
    "fares": [
      {"name": "Saver", "price": 129, "opening_forecast": [50, 0]},
      {"name": "Value", "price": 199, "opening_forecast": [40, 0]},
      {"name": "Full", "price": 499, "opening_forecast": [0, 30]}
    ],
    "customers": [
      {"name": "holiday", "travelers": [70, 0], "pays_from": 129, "pays_up_to": 260},
      {"name": "family", "travelers": [30, 0], "pays_from": 199, "pays_up_to": 300,
        "cheapest_fare": "Value"},
      {"name": "business", "travelers": [0, 30], "pays_from": 499, "pays_up_to": 900,
        "cheapest_fare": "Full"}
    ],
    "shocks": [{"from_season": 2, "to_season": 2, "fare": "Saver", "price": 199}],
    "methods": [{"name": "fixed", "forecast": "fixed"}]
  }
  `

test "fares at one price share a limit, which keeps seats only for dearer ones" with scenarios {
  expect output_on(tied_below, "replay flight fixed 0 --season 2") == """
    Lane 0 of fixed, with seed 1, in season 2
    Seats sold at each fare, and in brackets how many passengers close it

    Departure  Period    Saver    Value      Full     Revenue
            1       1  35 (69)  27 (69)   0 (100)
                    2   0 (99)   0 (99)  27 (100)  $25,811.00
            2       1  33 (69)  31 (69)   0 (100)
                    2   0 (99)   0 (99)  23 (100)  $24,213.00
            3       1  45 (69)  24 (69)   0 (100)
                    2   0 (69)   0 (69)  23 (100)  $25,208.00

    Season's revenue: $75,232.00

    """
}

// slump.json, with some seasons and with other shocks in place of its own.
fn slump_with(seasons: Int, shocks: Str) -> Text {
  slump
    .replace(`"seasons": 32`, "\"seasons\": {seasons}")
    .replace(`{"from_season": 13, "to_season": 15, "demand_percent": 60}`, shocks)
}

const main_matches_value: Text =
  slump_with(32, `{"from_season": 13, "to_season": 15, "fare": "Main", "price": 199}`)

test "a sale that matches the next fare's price doesn't close them both" with scenarios {
  expect output_on(main_matches_value, "replay flight sell-up 0 --season 14 --seed 2") == """
    Lane 0 of sell-up, with seed 2, in season 14
    Seats sold at each fare, and in brackets how many passengers close it

    Departure  Period    Saver     Value     Main      Flex     Revenue
            1       1  28 (28)  13 (116)  0 (116)   0 (150)
                    2   0 (36)  23 (121)  0 (121)   0 (150)
                    3   0 (64)  35 (129)  0 (129)   2 (150)
                    4   0 (99)  31 (145)  0 (145)   5 (150)  $27,613.00
            2       1  28 (28)  16 (116)  0 (116)   0 (150)
                    2   0 (37)  28 (121)  0 (121)   1 (150)
                    3   0 (64)  31 (129)  0 (129)   2 (150)
                    4  0 (100)  29 (144)  0 (144)   9 (150)  $30,656.00
            3       1  28 (28)  11 (117)  0 (117)   0 (150)
                    2   0 (37)  22 (121)  0 (121)   2 (150)
                    3   4 (67)  31 (129)  0 (129)   1 (150)
                    4  2 (101)  27 (145)  0 (145)  10 (150)  $29,372.00
            4       1  29 (29)  14 (117)  0 (117)   0 (150)
                    2   0 (37)  23 (121)  0 (121)   1 (150)
                    3   0 (64)  34 (129)  0 (129)   2 (150)
                    4  0 (100)  33 (145)  0 (145)  11 (150)  $31,843.00
            5       1  29 (29)   9 (117)  0 (117)   0 (150)
                    2   0 (37)  35 (121)  0 (121)   0 (150)
                    3   0 (64)  46 (129)  0 (129)   3 (150)
                    4  0 (100)   7 (133)  0 (133)  13 (150)  $31,508.00
            6       1  28 (28)  13 (117)  0 (117)   0 (150)
                    2   0 (37)  26 (121)  0 (121)   1 (150)
                    3   0 (64)  30 (129)  0 (129)   5 (150)
                    4  0 (100)  33 (146)  0 (146)   8 (150)  $31,316.00
            7       1  28 (28)  13 (117)  0 (117)   0 (150)
                    2   0 (37)  31 (121)  0 (121)   0 (150)
                    3   0 (64)  42 (129)  0 (129)   4 (150)
                    4  0 (100)  14 (136)  0 (136)  17 (150)  $34,621.00
            8       1  28 (28)   7 (117)  0 (117)   0 (150)
                    2   4 (39)  26 (121)  0 (121)   1 (150)
                    3   0 (64)  35 (129)  0 (129)   3 (150)
                    4  0 (100)  34 (146)  0 (146)   8 (150)  $30,774.00
            9       1  28 (28)   9 (117)  0 (117)   0 (150)
                    2   0 (37)  20 (121)  0 (121)   1 (150)
                    3  15 (74)  22 (129)  0 (129)   3 (150)
                    4  4 (103)  29 (146)  0 (146)   9 (150)  $28,860.00
           10       1  28 (28)  14 (117)  0 (117)   0 (150)
                    2   0 (37)  22 (121)  0 (121)   2 (150)
                    3   0 (64)  39 (129)  0 (129)   3 (150)
                    4  0 (100)  26 (143)  0 (143)  12 (150)  $32,704.00
           11       1  28 (28)  14 (117)  0 (117)   0 (150)
                    2   0 (37)  27 (121)  0 (121)   1 (150)
                    3   0 (63)  35 (129)  0 (129)   2 (150)
                    4   0 (99)  26 (144)  0 (144)  10 (150)  $30,787.00
           12       1  28 (28)   9 (117)  0 (117)   0 (150)
                    2   0 (37)  31 (121)  0 (121)   0 (150)
                    3   0 (64)  38 (129)  0 (129)   5 (150)
                    4  0 (100)  26 (141)  0 (141)  13 (150)  $33,830.00
           13       1  27 (27)  11 (116)  0 (116)   0 (150)
                    2   0 (37)  35 (121)  0 (121)   0 (150)
                    3   0 (63)  29 (129)  0 (129)   3 (150)
                    4   0 (99)  34 (145)  0 (145)   6 (150)  $29,935.00

    Season's revenue: $403,819.00

    """
}

test "so it doesn't leave the seats empty" with scenarios {
  var flight = main_matches_value
  for name in ["never-learn", "raw-sales", "raw-sales-fast", "unconstrained"] {
    flight = without_method(flight, name)
  }

  expect output_on(flight, "losses flight --lanes 2 --season 14 --seed 2") == """
    2 lanes, season 14. Seed 2.
    Per departure, the ceiling is $37,973.85 and all open earns $20,473.08.

    Method       Revenue   Buy-down  Empty seats  Crowded out  Captured
    sell-up   $31,087.38  $5,752.31      $919.54      $214.62     60.7%
    measured  $30,342.31  $3,501.15    $3,535.38      $595.00     56.4%

    """
}

// slump.json has each method on a line of its own.
fn without_method(flight: Str, name: Str) -> Text {
  flight.lines().filter(line => not line.contains("\"{name}\"")).join("\n")
}

test "every method plans three fares at one price as one" with scenarios {
  shocks = `
    {"from_season": 5, "to_season": 5, "fare": "Value", "price": 129},
    {"from_season": 5, "to_season": 5, "fare": "Main", "price": 129}
    `
  flight = without_method(without_method(slump_with(6, shocks), "never-learn"), "raw-sales-fast")
  expect output_on(flight, "csv flight --lanes 2") == """
    method,season,departures,revenue_cents,revenue_cents_without_shocks,high_payers_expected,sold_Saver,sold_Value,sold_Main,sold_Flex
    raw-sales,1,26,81033800,81033800,106.04,1340,1960,313,279
    raw-sales,2,26,77510000,77510000,96.90,1606,1761,307,226
    raw-sales,3,26,74334000,74334000,84.07,2040,1349,279,232
    raw-sales,4,26,72477000,72477000,73.08,2289,1106,275,230
    raw-sales,5,26,61630000,69069000,42.90,3617,0,0,283
    raw-sales,6,26,61649000,64757000,33.27,3283,319,134,164
    unconstrained,1,26,81774800,81774800,114.01,1207,2091,300,284
    unconstrained,2,26,79977200,79977200,114.50,1182,2205,244,247
    unconstrained,3,26,80463300,80463300,114.99,1136,2333,130,288
    unconstrained,4,26,80658000,80658000,118.90,1026,2430,135,279
    unconstrained,5,26,68417100,80428700,97.86,3446,0,0,453
    unconstrained,6,26,78844600,78299500,107.47,1312,2113,210,249
    sell-up,1,26,83127900,83127900,120.27,1197,1961,406,297
    sell-up,2,26,83103700,83103700,123.94,1105,2008,438,282
    sell-up,3,26,83606900,83606900,126.16,1009,2202,287,333
    sell-up,4,26,84502800,84502800,128.88,838,2314,321,329
    sell-up,5,26,74648500,81991700,131.39,3113,0,0,652
    sell-up,6,26,80139200,80803900,128.63,824,2509,113,302
    measured,1,26,82614400,82614400,114.01,1234,1948,393,291
    measured,2,26,83529100,83529100,115.47,1127,1897,515,280
    measured,3,26,84858000,84858000,116.85,1097,1869,505,329
    measured,4,26,86048800,86048800,119.44,1053,1765,625,329
    measured,5,26,74355600,85151800,118.92,3119,0,0,645
    measured,6,26,84363200,84406600,118.57,1049,1636,704,299

    """
}

test "a fare that passes one and matches another is planned with that one" with scenarios {
  flight = slump_with(5, `{"from_season": 4, "to_season": 4, "fare": "Flex", "price": 199}`)
    .replace(`"departures_per_season": 13`, `"departures_per_season": 5`)
  expect output_on(flight, "replay flight measured 0 --season 4") == """
    Lane 0 of measured, with seed 1, in season 4
    Seats sold at each fare, and in brackets how many passengers close it

    Departure  Period    Saver     Value      Main     Flex     Revenue
            1       1  46 (46)   1 (111)   0 (150)  0 (111)
                    2   0 (46)  35 (119)   0 (150)  1 (119)
                    3   0 (66)  37 (132)   0 (150)  2 (132)
                    4    0 (0)  15 (140)  10 (150)  3 (140)  $27,830.00
            2       1  46 (46)   6 (111)   0 (150)  0 (111)
                    2   0 (45)  29 (119)   0 (150)  0 (119)
                    3   0 (64)  45 (132)   0 (150)  0 (132)
                    4    0 (0)  10 (137)  13 (150)  1 (137)  $28,190.00
            3       1  45 (45)   7 (110)   0 (150)  0 (110)
                    2   0 (44)  35 (119)   0 (150)  1 (119)
                    3   0 (57)  39 (131)   0 (150)  2 (131)
                    4    0 (0)   2 (133)  17 (150)  2 (133)  $28,740.00
            4       1  44 (44)   9 (110)   0 (150)  0 (110)
                    2   0 (43)  31 (118)   0 (150)  1 (118)
                    3    0 (0)  33 (131)   0 (150)  3 (131)
                    4    0 (0)  16 (140)  10 (150)  3 (140)  $27,970.00
            5       1  43 (43)   9 (110)   0 (150)  0 (110)
                    2   0 (43)  25 (118)   0 (150)  0 (118)
                    3    0 (0)  37 (131)   0 (150)  2 (131)
                    4    0 (0)  26 (144)   6 (150)  2 (144)  $27,560.00

    Season's revenue: $140,290.00

    """
}

// In season 2, two fares at $199 expect 90 buyers between them.
const tied_in_one_period: Str = `
  {
    "seats": 100, "seasons": 3, "departures_per_season": 4, "moments_per_period": 600,
    "fares": [
      {"name": "Saver", "price": 129, "opening_forecast": [80]},
      {"name": "Value", "price": 199, "opening_forecast": [10]},
      {"name": "Full", "price": 499, "opening_forecast": [60]}
    ],
    "customers": [
      {"name": "holiday", "travelers": [80], "pays_from": 199, "pays_up_to": 260},
      {"name": "family", "travelers": [10], "pays_from": 199, "pays_up_to": 300,
        "cheapest_fare": "Value"},
      {"name": "business", "travelers": [60], "pays_from": 499, "pays_up_to": 900,
        "cheapest_fare": "Full"}
    ],
    "shocks": [{"from_season": 2, "to_season": 2, "fare": "Saver", "price": 199}],
    "methods": [{"name": "fixed", "forecast": "fixed"}]
  }
  `

test "tied fares get no looser a limit than one fare with their demand" with scenarios {
  expect output_on(tied_in_one_period, "replay flight fixed 0 --season 2") == """
    Lane 0 of fixed, with seed 1, in season 2
    Seats sold at each fare, and in brackets how many passengers close it

    Departure  Period    Saver   Value      Full     Revenue
            1       1  33 (63)  4 (63)  63 (100)  $38,800.00
            2       1  22 (63)  8 (63)  66 (100)  $38,904.00
            3       1  39 (63)  2 (63)  59 (100)  $37,600.00
            4       1  32 (63)  4 (63)  56 (100)  $35,108.00

    Season's revenue: $150,412.00

    """
}

// By season 3, the method has learned that many of the value fare's buyers would buy down.
const tied_after_buy_down: Str = `
  {
    "seats": 100, "seasons": 3, "departures_per_season": 6, "moments_per_period": 600,
    "fares": [
      {"name": "Saver", "price": 129, "opening_forecast": [70]},
      {"name": "Value", "price": 199, "opening_forecast": [45]},
      {"name": "Full", "price": 499, "opening_forecast": [50]}
    ],
    "customers": [
      {"name": "holiday", "travelers": [90], "pays_from": 129, "pays_up_to": 330},
      {"name": "family", "travelers": [20], "pays_from": 199, "pays_up_to": 300,
        "cheapest_fare": "Value"},
      {"name": "business", "travelers": [50], "pays_from": 499, "pays_up_to": 900,
        "cheapest_fare": "Full"}
    ],
    "shocks": [{"from_season": 3, "to_season": 3, "fare": "Value", "price": 129}],
    "methods": [{"name": "measured", "forecast": "measured", "memory": 3}]
  }
  `

test "those who'd buy down from one tied fare to another are counted once" with scenarios {
  expect output_on(tied_after_buy_down, "replay flight measured 0 --season 3") == """
    Lane 0 of measured, with seed 1, in season 3
    Seats sold at each fare, and in brackets how many passengers close it

    Departure  Period    Saver    Value      Full     Revenue
            1       1  36 (64)   7 (64)  50 (100)  $30,497.00
            2       1  29 (65)  11 (65)  54 (100)  $32,106.00
            3       1  33 (66)  12 (66)  55 (100)  $33,250.00
            4       1  40 (64)   8 (64)  36 (100)  $24,156.00
            5       1  42 (67)   9 (67)  45 (100)  $29,034.00
            6       1  39 (67)  11 (67)  50 (100)  $31,400.00

    Season's revenue: $180,443.00

    """
}

// The method takes most of the tied fares' shoppers to be willing to pay the full one.
const tied_at_a_loss: Str = `
  {
    "seats": 100, "seasons": 2, "departures_per_season": 5, "moments_per_period": 600,
    "fares": [
      {"name": "Saver", "price": 129, "opening_forecast": [20]},
      {"name": "Value", "price": 199, "opening_forecast": [20]},
      {"name": "Full", "price": 249, "opening_forecast": [10]}
    ],
    "customers": [{"name": "shoppers", "travelers": [60], "pays_from": 200, "pays_up_to": 600}],
    "shocks": [{"from_season": 2, "to_season": 2, "fare": "Value", "price": 129}],
    "methods": [{"name": "sell-up", "forecast": "sell_up", "memory": 2, "sell_up_percent": [90]}]
  }
  `

test "tied fares all stay closed if the one fare isn't worth opening" with scenarios {
  expect output_on(tied_at_a_loss, "replay flight sell-up 0 --season 2") == """
    Lane 0 of sell-up, with seed 1, in season 2
    Seats sold at each fare, and in brackets how many passengers close it

    Departure  Period  Saver  Value      Full     Revenue
            1       1  0 (0)  0 (0)  53 (100)  $13,197.00
            2       1  0 (0)  0 (0)  56 (100)  $13,944.00
            3       1  0 (0)  0 (0)  54 (100)  $13,446.00
            4       1  0 (0)  0 (0)  60 (100)  $14,940.00
            5       1  0 (0)  0 (0)  55 (100)  $13,695.00

    Season's revenue: $69,222.00

    """
}

// The method gives up three cheap seats, which is 1.996% of the average revenue.
const barely_steady: Str = `
  {
    "seats": 60, "seasons": 10, "departures_per_season": 4,
    "fares": [
      {"name": "Cheap", "price": 99, "opening_forecast": [30, 0]},
      {"name": "Full", "price": 486, "opening_forecast": [0, 51]}
    ],
    "customers": [
      {"name": "leisure", "travelers": [30, 0], "pays_from": 99, "pays_up_to": 200},
      {"name": "business", "travelers": [0, 30], "pays_from": 486, "pays_up_to": 900,
        "cheapest_fare": "Full"}
    ],
    "methods": [
      {"name": "sell-up", "forecast": "sell_up", "memory": 4, "sell_up_percent": [50, 50]}
    ]
  }
  `

test "luck in the opening limits' revenue doesn't decide that a method loses 2%" with scenarios {
  expect output_on(barely_steady, "run flight --seed 8").contains("""
    (opening limits)                                  $450.73         51.0
    sell-up           needs more lanes    -2.0%       $486.00         45.8
    """)
}

// After the shock the method gives up one cheap seat, which is just under 1% of the average
// revenue.
const barely_recovers: Str = `
  {
    "seats": 60, "seasons": 6, "departures_per_season": 4,
    "fares": [
      {"name": "Cheap", "price": 155, "opening_forecast": [30, 0]},
      {"name": "Full", "price": 486, "opening_forecast": [0, 50]}
    ],
    "customers": [
      {"name": "leisure", "travelers": [30, 0], "pays_from": 155, "pays_up_to": 200},
      {"name": "business", "travelers": [0, 30], "pays_from": 486, "pays_up_to": 900,
        "cheapest_fare": "Full"}
    ],
    "shocks": [{"from_season": 1, "to_season": 5, "customer": "business", "demand_percent": 200}],
    "methods": [{"name": "slow", "forecast": "unconstrained", "memory": 600}]
  }
  `

test "nor does luck in its twin's revenue decide that it hasn't recovered" with scenarios {
  report = output_on(barely_recovers, "run flight --lanes 64 --seed 5")
  expect report.contains("slow              holds steady    +0.0%       $422.50         49.2")
  expect report.contains("slow    needs more lanes     -1.0%")
}
