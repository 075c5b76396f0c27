import ./fare_gap { Takings }
import ./replay
import ./samples
import ./scenario { Method, Shock }

fn study_of(scenario: Scenario, seed: u64, lane_count: LaneCount) -> Study {
  run(scenario, Market(scenario), seed, lane_count)
}

fn replayed(scenario: Scenario, method: Size, seed: u64, number: Int) -> List<Totals> {
  lane = replay.Lane { seed, number: u32(number), method: scenario.methods[method] }
  replay.run(scenario, Market(scenario), lane, (_, _) => {})
}

fn expect_sum_of_replays(scenario: Scenario, seed: u64, lane_count: LaneCount) {
  for method, outcome in study_of(scenario, seed, lane_count).outcomes {
    alone = List.filled_by(lane_count, number => replayed(scenario, method, seed, number))
    for season, totals in outcome.seasons {
      var revenue: i128 = 0, high_payers = 0.0
      for lane in alone {
        revenue += lane[season].revenue
        high_payers += lane[season].high_payers
      }

      expect totals.revenue == revenue
      expect totals.high_payers.is_near(high_payers, 1e-9)  // They're added in another order.
      for fare, count in totals.sold { expect count == alone.sum(lane => lane[season].sold[fare]) }
    }
  }
}

test "a run is the sum of its lanes replayed alone, however they fill their blocks" {
  expect_sum_of_replays(samples.read(samples.small), 5, each(1, 64, 65, 130))
}

test "a run of any scenario is the sum of its lanes replayed alone" (seed: u64) {
  expect_sum_of_replays(samples.generated(seed), seed, 3)
}

test "a run is the sum of its replays when shocks change prices" (seed: u64) {
  expect_sum_of_replays(samples.repriced(seed), seed, 3)
}

test "a run is the sum of its replays when many fares cost the same" (seed: u64) {
  expect_sum_of_replays(samples.tied(seed), seed, 3)
}

test "a run is the sum of its replays when every season has a different demand" {
  small = samples.read(samples.small)
  shocks = [
    Shock { from_season: 2, to_season: 3, demand_percent: 50, customer: "holiday" },
    Shock { from_season: 3, to_season: 4, demand_percent: 150, customer: none },
  ]
  expect_sum_of_replays(Scenario { ..small, shocks }, 5, 3)
}

test "a run is the sum of its replays with a long ladder of fares, or with long periods" {
  sizes = each(
    samples.Sizes { periods: 9, fares: 14, customers: 8, seats: 60, moments: 33 },
    samples.Sizes { periods: 2, fares: 6, customers: 20, seats: 50, moments: 250 },
  )

  seed = u64(each(1..=4))
  expect_sum_of_replays(samples.generated(seed, sizes), seed, 3)
  expect_sum_of_replays(samples.repriced(seed, sizes), seed, 3)
}

test "every lane counts once, when a part has several blocks and the last has fewer" {
  lane_count = each(64 * lanes, 64 * lanes + 1, 130 * lanes - 5)
  outcome = study_of(samples.read(samples.certain), 1, lane_count).outcomes[0]
  expect outcome.seasons.map(totals => Int(totals.revenue))
    == [180_000, 0, 140_000, 140_000].map(cents => cents * lane_count)
}

test "a lane far into a run earns what it does alone" {
  scenario = samples.read(samples.small)
  number = 65 * lanes + 40
  (before, after) = (study_of(scenario, 2, number), study_of(scenario, 2, number + 1))
  for method, outcome in after.outcomes {
    for season, totals in replayed(scenario, method, 2, number) {
      expect outcome.seasons[season].revenue - before.outcomes[method].seasons[season].revenue
        == totals.revenue
    }
  }
}

test "a method's results don't depend on the other methods" (seed: u64) {
  all = samples.generated(seed)
  at = Int(seed % u64(all.methods.size))
  alone = Scenario { ..all, methods: [all.methods[at]] }
  expect study_of(alone, seed, 3).outcomes[0].seasons == study_of(all, seed, 3).outcomes[at].seasons
}

test "budgets that buy the same tickets teach every method the same" {
  // Holidaymakers meet a fare that closes midway, and work travelers a cabin that fills.
  rule = each(`"sales"`, `"unconstrained"`, `"measured"`, `"sell_up", "sell_up_percent": [60, 60]`)
  poorer = samples.certain.replace(`"sales"`, rule)
  richer = poorer.replace("180", "199.99").replace("500", "9000")
  expect study_of(samples.read(richer), 1, 3) == study_of(samples.read(poorer), 1, 3)
}

test "the twins do what the scenario would without its shocks" (seed: u64) {
  shocked = samples.generated(seed)
  expect study_of(shocked, seed, 3).outcomes.map(outcome => outcome.calm_seasons)
    == study_of(Scenario { ..shocked, shocks: [] }, seed, 3).outcomes
      .map(outcome => outcome.seasons)
}

test "the twins and the opening limits keep the listed prices" (seed: u64) {
  shocked = samples.repriced(seed)
  (study, calm) =
    (study_of(shocked, seed, 3), study_of(Scenario { ..shocked, shocks: [] }, seed, 3))
  expect study.outcomes.map(outcome => outcome.calm_seasons)
    == calm.outcomes.map(outcome => outcome.seasons)
  expect study.opening == calm.opening
}

test "the worst lane and the leads agree with the lanes replayed alone" {
  scenario = samples.read(samples.small)
  study = study_of(scenario, 3, 150)
  earned = [0, 1].map(method => {
    List.filled_by(150, number => {
      replayed(scenario, method, 3, number).sum(totals => Int(totals.revenue))
    })
  })

  for method, outcome in study.outcomes {
    expect earned[method].min() == Int(outcome.worst.cents)
    expect earned[method].find(Int(outcome.worst.cents)) == Int(outcome.worst.number)
  }

  var lead = Gap()
  for number, cents in earned[0] { lead.add_lane(cents - earned[1][number]) }
  expect study.outcomes[0].leads[1] == lead
}

fn takings(totals: Totals) -> Takings {
  Takings { cents: Int(totals.revenue), passengers: totals.passengers() }
}

test "the luck that the verdicts are judged by agrees with the lanes replayed alone" {
  scenario = samples.read(samples.small)
  still = Method { name: "still", forecast: :fixed }
  calm = Scenario { ..scenario, shocks: [], methods: scenario.methods + [still] }
  for method, outcome in study_of(scenario, 3, 70).outcomes {
    var drift_luck = Luck.new<drift_percent>(), fare_gap = FareGap()
    var recovery_luck = Map.of([Size(0), 3], season => (season, Luck.new<recovery_percent>()))

    // Each block is added up alone, as it is in the run, so that the floats round the same.
    for numbers in List.filled_by(70, number => number).chunks(lanes) {
      var block_drift_luck = Luck.new<drift_percent>()
      var block_recovery_luck = List.filled(4, Luck.new<recovery_percent>())
      for number in numbers {
        twin = replayed(calm, method, 3, number)
        for season, totals in replayed(scenario, method, 3, number) {
          block_recovery_luck[season].add_lane(totals.revenue, twin[season].revenue)
        }

        (last, opening) = (twin[3], replayed(calm, 2, 3, number)[3])
        block_drift_luck.add_lane(last.revenue, opening.revenue)
        fare_gap.add_lane(takings(last), takings(opening))
      }

      drift_luck.merge(block_drift_luck)
      for season, edit luck in recovery_luck { luck.merge(block_recovery_luck[season]) }
    }

    expect outcome.drift_luck == drift_luck and outcome.fare_gap == fare_gap
    expect outcome.recovery_luck == recovery_luck
  }
}

test "two copies of a method tie to the cent in every lane" {
  small = samples.read(samples.small)
  study = study_of(Scenario { ..small, methods: small.methods + [small.methods[0]] }, 1, 70)
  expect study.rank(0) == study.rank(2) and study.rank(0) != study.rank(1)
  expect study.outcomes[0].leads[2].margin() == 0.0
}

test "the opening limits meet the same travelers as a method that never learns" (seed: u64) {
  scenario = samples.generated(seed)
  study = study_of(scenario, seed, 3)
  expect scenario.methods[0].forecast is :fixed
  expect study.outcomes[0].calm_seasons.last() == study.opening
  expect not study.outcomes[0].drift_luck.differs
}

test "an opening forecast can be as small as a float can be" {
  var scenario = samples.generated(u64(each(1..=6)), samples.Sizes { fares: 6, seats: 40 })
  for at, edit fare in scenario.fares {
    for period, edit expected in fare.opening_forecast {
      expected = [1e-44, 0.000_001, 65_535.0, 0.0, 1e-30][(at + 2 * period) % 5]
    }
  }

  expect_sum_of_replays(scenario, 1, 3)
}

test "a run's parts add up the same in whatever order they finish" {
  scenario = samples.read(samples.small)
  var parts = Parts { count: 3 }
  while parts.start_next() is not none {}
  for number in each([0, 1, 2], [0, 2, 1], [1, 0, 2], [1, 2, 0], [2, 0, 1], [2, 1, 0]) {
    var part = Study.empty(scenario, Market(scenario).tariff, 1, 3 * lanes)
    part.add_block(scenario, Market(scenario), Block {
      seed: 1,
      first_lane: u32(number * lanes),
      size: lanes,
    })

    part.opening.high_payers = [1.0, 1e100, -1e100][number]
    parts.finish(number, part)
  }

  var expected = study_of(scenario, 1, 3 * lanes)
  expected.opening.high_payers = 0.0  // Adding the last two first would give 1.
  expect parts.total == expected and parts.waiting.is_empty()
}
