import ./replay
import ./samples

fn study_of(scenario: Scenario, seed: u64, lane_count: LaneCount) -> Study {
  run(scenario, Market(scenario), seed, lane_count)
}

fn replayed(scenario: Scenario, method: Size, seed: u64, number: Int) -> List<Totals> {
  lane = replay.Lane { seed, number: u32(number), method: scenario.methods[method] }
  replay.run(scenario, Market(scenario), lane, _ => {})
}

fn expect_sum_of_replays(scenario: Scenario, seed: u64, lane_count: LaneCount) {
  for method, outcome in study_of(scenario, seed, lane_count).outcomes {
    alone = List.filled_by(lane_count, number => replayed(scenario, method, seed, number))
    for season, totals in outcome.seasons {
      var revenue: i128 = 0, high_payers = 0.0
      for lane in alone {
        revenue += lane[season].revenue
        high_payers += lane[season].high_payers
      }

      expect totals.revenue == revenue
      expect totals.high_payers.is_near(high_payers, 1e-9)  // They're added in another order.
      for fare, count in totals.sold { expect count == alone.sum(lane => lane[season].sold[fare]) }
    }
  }
}

test "a run is the sum of its lanes replayed alone, however they fill their blocks" {
  expect_sum_of_replays(samples.read(samples.small), 5, each(1, 64, 65, 130))
}

test "so is a run of any scenario" (seed: u64) {
  expect_sum_of_replays(samples.generated(seed), seed, 3)
}

test "a method's results don't depend on the other methods" (seed: u64) {
  all = samples.generated(seed)
  at = Int(seed % u64(all.methods.size))
  alone = Scenario { ..all, methods: [all.methods[at]] }
  expect study_of(alone, seed, 3).outcomes[0].seasons == study_of(all, seed, 3).outcomes[at].seasons
}

test "the twins do what the scenario would without its shocks" (seed: u64) {
  shocked = samples.generated(seed)
  expect study_of(shocked, seed, 3).outcomes.map(outcome => outcome.calm_seasons)
    == study_of(Scenario { ..shocked, shocks: [] }, seed, 3).outcomes
      .map(outcome => outcome.seasons)
}
