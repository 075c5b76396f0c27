// What `run` says of a method after a shock.
import server/scenarios
import ../main { output_on }
import ./flights { doubting, lasting, raw_windfall, rivals, two_crowds, windfall }

test "run says who recovers from each shock" with scenarios {
  expect output_on(rivals, "run flight --lanes 16").contains("""
    SHOCK in season 2: revenue after it, against the same run with no shocks
    Method  Verdict           Season 3  Season 4
    still   recovers at once     +0.0%     +0.0%
    raw     hasn't recovered    -22.2%    -22.2%
    """)

  endless = rivals.replace(`"to_season": 2`, `"to_season": 4`)
  expect output_on(endless, "run flight --lanes 16").contains("2 to 4: no season follows it")
}

test "a method that was already at the bottom isn't said to recover" with scenarios {
  late = doubting.replace(`"seasons": 4`, `"seasons": 9`).replace(`_season": 2`, `_season": 7`)
  expect output_on(late, "run flight --lanes 16").contains("raw     rejoins its spiral at once")

  // One lane can't show that it's a spiral, but that doesn't make it a recovery.
  expect not output_on(late, "run flight --lanes 1").contains("raw     recovers")
}

test "a method rejoins its spiral only once it has sunk back to 101% of it" with scenarios {
  expect output_on(windfall, "run flight --lanes 16").contains("""
    Method  Verdict                              Season 7  Season 19
    raw     rejoins its spiral after 12 seasons    +22.0%      +1.0%
    still   recovers at once                        +0.0%      +0.0%
    """)
  expect output_on(lasting(raw_windfall, 18), "run flight --lanes 16").contains("""
    Method  Verdict     Season 7  Season 18
    raw     ends ahead    +22.0%      +1.5%
    """)
}

test "a method can end ahead before one shock, and rejoin its spiral after it" with scenarios {
  second = `{"from_season": 10, "to_season": 10, "demand_percent": 0, "customer": "holiday"}`
  flight = lasting(windfall, 24).replace(`"holiday"}]`, "\"holiday\"}, {second}]")
  expect output_on(flight, "run flight --lanes 16").contains("""
    Method  Verdict           Season 7  Season 9
    raw     ends ahead          +22.0%    +16.5%
    still   recovers at once     +0.0%     +0.0%

    SHOCK in season 10: revenue after it, against the same run with no shocks
    Method  Verdict                              Season 11  Season 24
    raw     rejoins its spiral after 12 seasons     +22.0%      +0.5%
    still   recovers at once                         +0.0%      +0.0%
    """)
}

test "a method that holds steady has recovered, however far ahead it is" with scenarios {
  report = output_on(lasting(raw_windfall, 10).replace("[0, 8]", "[0, 6]"), "run flight --lanes 16")
  expect report.contains("raw               holds steady    -2.0%")
  expect report.contains("raw     recovers at once    +22.0%     +14.0%")
}

test "shocks that overlap or touch get one verdict, and one at the end gets none" with scenarios {
  shocks = `
    {"from_season": 9, "to_season": 11, "demand_percent": 50},
    {"from_season": 11, "to_season": 12, "demand_percent": 50, "customer": "business"},
    {"from_season": 13, "to_season": 13, "fare": "Cheap", "price": 89},
    {"from_season": 40, "to_season": 40, "demand_percent": 120}
    `
  methods = `
    {"name": "raw-sales", "forecast": "sales", "memory": 4},
    {"name": "still", "forecast": "fixed"},
    {"name": "also-still", "forecast": "fixed", "memory": 3}
    `
  flight = two_crowds(seasons: 40, departures: 2, shocks: shocks, methods: methods)
  expect output_on(flight, "run flight --lanes 32") == """
    32 lanes, each with 40 seasons of 2 departures. Seed 1.

    REVENUE per departure (╧ marks a shock, and ░ the revenue that it cost)
             still                              also-still
    $3,345  ┤▆▅▃▅█▄▅░ ░▃▄▆▅▄▅▅▃▅▇▅▂▄▇▃▄▃▄ ▅█▇  ┤▆▅▃▅█▄▅░ ░▃▄▆▅▄▅▅▃▅▇▅▂▄▇▃▄▃▄ ▅█▇
            │███████░░░██████████████████████  │███████░░░██████████████████████
    $2,774  ┤███████░░░██████████████████████  ┤███████░░░██████████████████████
            │███████░░░██████████████████████  │███████░░░██████████████████████
    $2,204  ┤███████▁░▄██████████████████████  ┤███████▁░▄██████████████████████
            │████████░███████████████████████  │████████░███████████████████████
    $1,633  ┤████████░███████████████████████  ┤████████░███████████████████████
            │████████▆███████████████████████  │████████▆███████████████████████
    $1,062  └───────╧╧╧╧────────────────────╧  └───────╧╧╧╧────────────────────╧
    season   1                             40   1                             40

             raw-sales
    $3,345  ┤▅▆▂▄▆▄▃   ░ ░  ░▁▁▃▃▃▂▂▅▃▃▃▃▁▂▅▅
            │███████░░░░▄▅▆▇█████████████████
    $2,774  ┤███████░░░▆█████████████████████
            │███████░░▇██████████████████████
    $2,204  ┤███████▃░███████████████████████
            │████████░███████████████████████
    $1,633  ┤████████░███████████████████████
            │████████▇███████████████████████
    $1,062  └───────╧╧╧╧────────────────────╧
    season   1                             40

    SPIRALS: the last season with no shocks, against the opening limits
    Method            Verdict           Revenue  Average fare  High payers
    (opening limits)                                  $174.74         10.0
    still             holds steady        +0.0%       $174.74         10.0
    also-still        holds steady        +0.0%       $174.74         10.0
    raw-sales         needs more lanes    -0.1%       $164.16          8.3

    "High payers" is how many travelers the forecast thinks would pay more than the
    cheapest fare. There are really 10.0.

    SHOCK in seasons 9 to 13: revenue after it, against the same run with no shocks
    Method      Verdict                            Season 14  Season 39
    still       recovers at once                       +0.0%      +0.0%
    also-still  recovers at once                       +0.0%      +0.0%
    raw-sales   rejoins its path after 11 seasons      -6.8%      -0.1%

    SHOCK in season 40: no season follows it, so there's no recovery to judge

    RANKING: all seasons, on identical travelers (± is two standard errors)
    Method         Total revenue  Per departure     Gap to above  Worst lane
    1. still       $7,909,314.00         $3,090                            4
    1. also-still  $7,909,314.00         $3,090    $0.00 ± $0.00           4
    3. raw-sales   $7,718,511.00         $3,015  $74.53 ± $12.33           4

    """
}
