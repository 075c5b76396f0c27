import ./samples

test "any scenario gets a report that names each method in each section" (seed: u64) {
  scenario = samples.generated(seed)
  market = Market(scenario)
  report = text(scenario, market, study.run(scenario, market, seed, Int(1 + seed % 3)))
  sections = if scenario.has_shock(scenario.seasons - 1) { 3 } else { 4 }
  for method in scenario.methods { expect report.count(method.name) == sections }
  expect not report.contains("NaN")
}

const slump: Str = embed "../examples/slump.json"

test "a few lucky lanes don't make a recovery" {
  // Over many lanes, this method ends 1.4% behind its twin.
  all = samples.read(slump)
  scenario = Scenario { ..all, methods: all.methods.filter(method => method.name == "measured") }
  market = Market(scenario)
  report = text(scenario, market, study.run(scenario, market, u64(each(1..=6)), 16))
  expect not report.contains("recovers") and not report.contains("rejoins")
}
