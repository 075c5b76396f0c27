import ./samples

test "any scenario gets a report that names each method in each section" (seed: u64) {
  scenario = samples.generated(seed)
  market = Market(scenario)
  report = text(scenario, market, study.run(scenario, market, seed, Int(1 + seed % 3)))
  sections = if scenario.has_shock(scenario.seasons - 1) { 3 } else { 4 }
  for method in scenario.methods { expect report.count(method.name) == sections }
  expect not report.contains("NaN")
}
