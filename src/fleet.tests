import ./samples

test "a twin flies from each shock until its method has forgotten it" {
  // No limit binds in so large a cabin, so a memory of one departure forgets a shock at once.
  small = samples.read(samples.small)
  calm = Scenario {
    ..small,
    seats: 500,
    seasons: 7,
    shocks: [],
    methods: [
      Method { name: "still", forecast: :fixed },
      Method { name: "quick", forecast: :sales, memory: 1 },
      Method { name: "slow", forecast: :sales, memory: 50 },
    ],
  }

  later = scenario.Shock { ..small.shocks[0], from_season: 5, to_season: 5 }
  shocked = Scenario { ..calm, shocks: [small.shocks[0], later] }
  block = Block { seed: 1, first_lane: 0, size: 64 }
  var fleet = Fleet(shocked), spared = Fleet(calm), twinned = List<List<Size>>()
  for season in 0..7 {
    flown = fleet.fly(shocked, Market(shocked), block, season)
    expected = spared.fly(calm, Market(calm), block, season)
    for method in 0..3 { expect flown.calm(method) == expected.actual(method) }
    expect (flown.opening is none) == (season < 6) and flown.opening == expected.opening
    twinned.push(fleet.twinned.sorted())
  }

  expect twinned == [[], [0, 1, 2], [1, 2], [2], [0, 1, 2], [1, 2], [2]]
}
