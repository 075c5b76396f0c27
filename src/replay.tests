import ./samples { certain }

fn first_lane(text: Str) -> List<Totals> {
  scenario = samples.read(text)
  lane = Lane { seed: 1, number: 0, method: scenario.methods[0] }
  run(scenario, Market(scenario), lane, (_, _) => {})
}

fn revenues(text: Str) -> List<i128> { first_lane(text).map(totals => totals.revenue) }

test "after an empty season, a forecast of sales keeps its own mistake alive" {
  // It keeps 4 seats in place of 8, so it sells 4 at the full fare, and so expects 4 again.
  expect revenues(certain) == [180_000, 0, 140_000, 140_000]
  expect revenues(certain.replace(`"sales"`, `"fixed"`)) == [180_000, 0, 180_000, 180_000]
}

test "a crowd that's turned away teaches no method anything" {
  // So much full-fare demand is expected that the saver fare stays closed.
  crowded = certain.replace("[0, 8]", "[0, 900]")
  closed = crowded.replace("[10, 0]", "[0, 0]")
  rule = each(`"sales"`, `"unconstrained"`, `"measured"`, `"sell_up", "sell_up_percent": [60, 60]`)
  expect first_lane(crowded.replace(`"sales"`, rule)) == first_lane(closed.replace(`"sales"`, rule))
}

test "a departure's record adds up to its revenue, and fits the cabin" (seed: u64, number: u32) {
  scenario = samples.read(samples.small)
  lane = Lane { seed, number, method: scenario.methods[Int(number % 2)] }
  _ = run(scenario, Market(scenario), lane, (_, departure) => {
    sold = [0, 1].map(fare => departure.sales.periods.sum(fares => Int(fares[fare].sold(0))))
    expect departure.revenue == 9999 * sold[0] + 30_001 * sold[1]
    expect sold.sum() <= 12
  })
}

const two_fares: Str = embed "../examples/two-fares.json"

// 150 shoppers come, and 60 would pay the full fare. With no luck involved, the best is to sell 67
// cheap ones in the first four ninths of the period, and 33 dear ones after: about $18,300.
test "a forecast that knows about buy-down nears the best revenue, and the others hit bottom" {
  scenario = samples.read(two_fares)
  for method in scenario.methods {
    late = run(scenario, Market(scenario), Lane { seed: 1, number: 0, method }, (_, _) => {})[16..]
    dollars = late.sum(totals => Int(totals.revenue)) / (16 * 4 * 100)
    if method.forecast is :measured | :sell_up {
      expect 17_400 < dollars < 18_300
    } else {
      expect dollars == 14_999
    }
  }
}
