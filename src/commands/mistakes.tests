// The messages and exit codes for a bad scenario, file or argument.
import server/scenarios { CommandResult }
import ../main { result_on }
import ../samples
import ./flights { four_fares, raw_sales, three_waves, two_crowds, value_sale }

const broken: Text = `{"seats": 0}`

test "each mistake has its message and exit code" with scenarios {
  expect result_on(broken, "replay flight raw 0")
    == CommandResult { exit_code: 1, stderr: "spiral: \"seats\": must be 1 to 65535\n" }
  expect result_on(samples.small, "replay x raw 0")
    == CommandResult { exit_code: 2, stderr: "spiral: \"x\": no such file or folder\n" }
  expect result_on(samples.small, "replay flight best 0") == CommandResult {
    exit_code: 2,
    stderr: "spiral: no method is named best. The scenario has: raw, aware\n",
  }

  expect result_on(samples.small, "replay flight raw 0 --season 5")
    == CommandResult { exit_code: 2, stderr: "spiral: the last season is 4\n" }
}

test "a price for an unknown fare, or a second one in a season, is a mistake" with scenarios {
  unknown = value_sale.replace(`"fare": "Value"`, `"fare": "Bargain"`)
  expect result_on(unknown, "run flight")
    == CommandResult { exit_code: 1, stderr: "spiral: shocks: no fare is named Bargain\n" }

  second = `{"from_season": 4, "to_season": 6, "fare": "Value", "price": 149}`
  twice = value_sale.replace("149}", "149}, {second}")
  expect result_on(twice, "losses flight --season 1")
    == CommandResult { exit_code: 1, stderr: "spiral: two shocks price Value in season 4\n" }
}

test "losses treats a bad scenario or file as run does" with scenarios {
  crowded = samples.certain.replace(`"demand_percent": 0`, `"demand_percent": 200`)
  (flight, file, exit_code) = each((broken, "flight", 1), (crowded, "flight", 1), (crowded, "x", 2))
  ran = result_on(flight, "losses {file}")
  expect ran == result_on(flight, "run {file}") and ran.exit_code == exit_code
  expect result_on(flight, "losses {file} --season 1") == ran
  expect result_on(samples.small, "losses flight --lanes 0").exit_code == 2
}

test "losses refuses a season after the last, and one lane with many" with scenarios {
  expect result_on(three_waves, "losses flight --season 4")
    == CommandResult { exit_code: 2, stderr: "spiral: the last season is 3\n" }
  expect result_on(three_waves, "losses flight --season 0").exit_code == 2
  expect result_on(three_waves, "losses flight --only-lane 4294967296").exit_code == 2

  both = result_on(three_waves, "losses flight --only-lane 3 --lanes 1024")
  expect both.exit_code == 2 and both.stdout == ""
  expect both.stderr.contains("--only-lane can't be used with --lanes")
}

test "shocks that only overfill a period together are a mistake" with scenarios {
  shocks = `
    {"from_season": 1, "to_season": 2, "demand_percent": 200},
    {"from_season": 2, "to_season": 3, "demand_percent": 150, "customer": "leisure"}
    `
  flight = two_crowds(seasons: 3, departures: 1, shocks: shocks, methods: raw_sales)
  expect result_on(flight, "csv flight") == CommandResult {
    exit_code: 1,
    stderr: "spiral: booking period 1 of season 2 has more travelers than moments: "
      + "raise moments_per_period well above 48\n",
  }
}

test "replay names the scenario's methods in their order, if it's given another" with scenarios {
  expect result_on(four_fares(7, ""), "replay flight best 0") == CommandResult {
    exit_code: 2,
    stderr: "spiral: no method is named best. The scenario has: sell-up, measured, raw-sales\n",
  }
}
