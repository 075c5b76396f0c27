import ./samples
import ./scenario { Shock }

test "any scenario gets a report that names each method in each section" (seed: u64) {
  scenario = samples.generated(seed)
  market = Market(scenario)
  report = text(scenario, market, study.run(scenario, market, seed, Int(1 + seed % 3)))
  sections = if scenario.has_shock(scenario.seasons - 1) { 3 } else { 4 }
  for method in scenario.methods { expect report.count(method.name) == sections }
  expect not report.contains("NaN")
}

const slump: Str = embed "../examples/slump.json"

test "a few lucky lanes don't make a recovery" {
  // Over many lanes, this method ends 1.4% behind its twin.
  all = samples.read(slump)
  scenario = Scenario { ..all, methods: all.methods.filter(method => method.name == "measured") }
  market = Market(scenario)
  report = text(scenario, market, study.run(scenario, market, u64(each(1..=6)), 16))
  expect not report.contains("recovers") and not report.contains("rejoins")
}

test "the luck that counts for a recovery is in the last season before the next shock" {
  // The lanes differ widely just after the first shock and in the second, but the first is
  // forgotten in between. Two lanes can't tell whether the method spirals.
  small = samples.read(samples.small)
  slumps = [2, 20].map(season => {
    Shock { from_season: season, to_season: season, demand_percent: 30, customer: none }
  })

  scenario = Scenario { ..small, seasons: 20, shocks: slumps, methods: [small.methods[0]] }
  market = Market(scenario)
  report = text(scenario, market, study.run(scenario, market, 1, 2))
  expect report.contains("raw     rejoins its path after 6 seasons")
}
