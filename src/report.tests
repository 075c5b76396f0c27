import ./luck { Luck }
import ./replay
import ./samples
import ./scenario { Shock }

test "any scenario gets a report that names each method in each section" (seed: u64) {
  scenario = samples.generated(seed)
  market = Market(scenario)
  lanes = each(1, 16) + Int(seed % 3)
  report = text(scenario, market, study.run(scenario, market, seed, lanes))
  sections = if scenario.has_shock(scenario.seasons - 1) { 3 } else { 4 }
  for method in scenario.methods { expect report.count(method.name) == sections }
  expect not report.contains("NaN")
}

test "with fewer than 16 lanes, every verdict in any report asks for more" (seed: u64) {
  scenario = samples.generated(seed)
  market = Market(scenario)
  report = text(scenario, market, study.run(scenario, market, seed, each(1, 2, 4, 8, 15)))
  tables_of_verdicts = if scenario.has_shock(scenario.seasons - 1) { 1 } else { 2 }
  expect report.count("needs more lanes") == tables_of_verdicts * scenario.methods.size
}

test "a few lucky lanes don't make a recovery" {
  // Over many lanes, this method ends 1.4% behind its twin.
  all = samples.read(samples.slump)
  scenario = Scenario { ..all, methods: all.methods.filter(method => method.name == "measured") }
  market = Market(scenario)
  report = text(scenario, market, study.run(scenario, market, u64(each(1..=6)), 16))
  expect not report.contains("recovers") and not report.contains("rejoins")
}

test "four lanes that all miss a stuck forecast don't make a recovery" {
  all = samples.read(samples.slump)
  scenario = Scenario { ..all, methods: all.methods.filter(method => method.name == "measured") }
  market = Market(scenario)
  report = text(scenario, market, study.run(scenario, market, 9, 4))
  expect report.contains("\nmeasured  needs more lanes")
}

test "the luck that counts for a recovery is in the last season before the next shock" {
  // The first shock is forgotten well before the second.
  small = samples.read(samples.small)
  slumps = [(2, 50), (20, 98)].map(((season, demand_percent)) => {
    Shock { from_season: season, to_season: season, demand_percent, customer: none }
  })

  scenario = Scenario { ..small, seasons: 20, shocks: slumps, methods: [small.methods[0]] }
  market = Market(scenario)
  results = study.run(scenario, market, 1, 16)
  expect text(scenario, market, results).contains("raw     rejoins its spiral after 1 season ")

  // Luck could have decided it just after the first shock, and in the second.
  calm = Scenario { ..scenario, shocks: [] }
  var luck_in = List.filled(20, Luck.new<verdict.recovery_percent>())
  for number in 0..16 {
    lane = replay.Lane { seed: 1, number: u32(number), method: scenario.methods[0] }
    twin = replay.run(calm, Market(calm), lane, (_, _) => {})
    for season, totals in replay.run(scenario, market, lane, (_, _) => {}) {
      luck_in[season].add_lane(totals.revenue, twin[season].revenue)
    }
  }

  expect luck_in[2].could_cross_low() and luck_in[19].could_cross_high()
}
