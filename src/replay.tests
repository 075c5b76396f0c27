import random
import ./samples { certain }

fn first_lane(text: Str) -> List<Totals> {
  scenario = samples.read(text)
  lane = Lane { seed: 1, number: 0, method: scenario.methods[0] }
  run(scenario, Market(scenario), lane, (_, _) => {})
}

fn revenues(text: Str) -> List<i128> { first_lane(text).map(totals => totals.revenue) }

test "after an empty season, a forecast of sales keeps its own mistake alive" {
  // It keeps 4 seats in place of 8, so it sells 4 at the full fare, and so expects 4 again.
  expect revenues(certain) == [180_000, 0, 140_000, 140_000]
  expect revenues(certain.replace(`"sales"`, `"fixed"`)) == [180_000, 0, 180_000, 180_000]
}

test "a crowd that's turned away teaches no method anything" {
  // So much full-fare demand is expected that the saver fare stays closed.
  crowded = certain.replace("[0, 8]", "[0, 900]")
  closed = crowded.replace("[10, 0]", "[0, 0]")
  rule = each(`"sales"`, `"unconstrained"`, `"measured"`, `"sell_up", "sell_up_percent": [60, 60]`)
  expect first_lane(crowded.replace(`"sales"`, rule)) == first_lane(closed.replace(`"sales"`, rule))
}

fn sold_to(seats: u16, holds: [u16], travelers: [Traveler]) -> Departure {
  var departure = Departure {
    cabin: Cabin(seats, List.filled_by(holds.size, fare => u32(100 * (fare + 1)))),
    holds: [],
    sales: Sales(1, holds.size, u16(travelers.size)),
  }

  departure.sell_period(0, holds, travelers)
  departure
}

test "a fare that closes midway and a full cabin hide who was turned away, and what buyers had" {
  (none_came, low) = (cabin.nobody, Traveler { cheapest: 0, reach: 1 })
  (high, strict) = (Traveler { cheapest: 0, reach: 2 }, Traveler { cheapest: 1, reach: 2 })
  quiet = sold_to(4, [1, 0], [low, strict, low, none_came, none_came, strict, none_came, none_came])
  busy = sold_to(4, [1, 0], [high, strict, high, low, low, high, high, strict])
  expect busy == quiet and busy.cabin.tickets == [100, 200, 100, 200]

  counts = busy.sales.periods[0].map(fare => {
    [fare.moments_cheapest, fare.as_cheapest, fare.over_cheaper]
  })

  expect counts == [[3, 2, 0], [3, 1, 1]]
}

test "any two crowds that buy the same tickets leave the same record" (seed: u64) {
  var rng = random.new(seed), holds = List<u16>(), crowd = List<Traveler>()
  (seats, fares) = (u16(1 + rng.below(20)), 1 + rng.below(5))
  for _ in 0..fares { holds.push(u16(rng.below(Int(seats) + 1))) }
  for _ in 0..40 { crowd.push(samples.any_traveler(edit rng, fares)) }

  var watched = Cabin(seats, List.filled(fares, 1)), others = List<Traveler>()
  for traveler in crowd {
    others.push(samples.lookalike(edit rng, watched.serve(holds, traveler), fares))
  }

  expect sold_to(seats, holds, others) == sold_to(seats, holds, crowd)
}

test "a departure's record adds up to its revenue, and fits the cabin" (seed: u64, number: u32) {
  scenario = samples.read(samples.small)
  lane = Lane { seed, number, method: scenario.methods[Int(number % 2)] }
  _ = run(scenario, Market(scenario), lane, (_, departure) => {
    sold = [0, 1].map(fare => departure.sales.periods.sum(fares => Int(fares[fare].sold())))
    expect departure.cabin.revenue == 9999 * sold[0] + 30_001 * sold[1]
    expect sold.sum() <= 12
  })
}

// 150 shoppers come, and 60 would pay the full fare. With no luck involved, the best is to sell 67
// cheap ones in the first four ninths of the period, and 33 dear ones after: about $18,300.
test "a forecast that knows about buy-down nears the best revenue, and the others hit bottom" {
  scenario = samples.read(samples.two_fares)
  for method in scenario.methods {
    late = run(scenario, Market(scenario), Lane { seed: 1, number: 0, method }, (_, _) => {})[16..]
    dollars = late.sum(totals => Int(totals.revenue)) / (16 * 4 * 100)
    if method.forecast is :measured | :sell_up {
      expect 17_400 < dollars < 18_300
    } else {
      expect dollars == 14_999
    }
  }
}

test "each ticket costs what its fare did in that season" (seed: u64) {
  scenario = samples.repriced(seed)
  lane = Lane { seed, number: 0, method: scenario.methods[Int(seed % 5)] }
  for season, totals in run(scenario, Market(scenario), lane, (_, _) => {}) {
    var cents = 0
    for rung, price in samples.prices_in(scenario, season) { cents += price * totals.sold[rung] }

    expect totals.revenue == cents
  }
}

test "a method that never learns flies each season as if its prices were listed" (seed: u64) {
  scenario = samples.repriced(seed)
  lane = Lane { seed, number: 0, method: Method { name: "still", forecast: :fixed } }
  for season, totals in run(scenario, Market(scenario), lane, (_, _) => {}) {
    listed = samples.as_if_listed(scenario, season)
    expect totals == run(listed, Market(listed), lane, (_, _) => {})[season]
  }
}

test "any method flies as if a shock's prices were listed, if they last the whole run" (seed: u64) {
  var scenario = samples.repriced(seed)
  scenario.shocks.retain(shock => shock.covers(0))
  for edit shock in scenario.shocks { shock.to_season = scenario.seasons }
  listed = samples.as_if_listed(scenario, 0)
  lane = Lane { seed, number: 0, method: scenario.methods[Int(seed % 5)] }
  expect run(scenario, Market(scenario), lane, (_, _) => {})
    == run(listed, Market(listed), lane, (_, _) => {})
}

test "fares that cost the same open and close together, and the dearest never close" (seed: u64) {
  scenario = samples.tied(seed)
  market = Market(scenario)
  for method in scenario.methods {
    _ = run(scenario, market, Lane { seed, number: 0, method }, (season, departure) => {
      prices = samples.prices_in(scenario, season)
      for period, holds in departure.holds {
        for fare, price in prices {
          if price == prices.max() { expect holds[fare] == 0 }
          if fare > 0 and price == prices[fare - 1] {
            expect holds[fare] == holds[fare - 1]
            expect departure.sales.periods[period][fare].moments_cheapest == 0
          }
        }
      }
    })
  }
}

// The holds with which each season's first departure starts.
fn first_holds(scenario: Scenario) -> List<List<u16>> {
  var holds = List<List<u16>>()
  lane = Lane { seed: 1, number: 0, method: Method { name: "still", forecast: :fixed } }
  _ = run(scenario, Market(scenario), lane, (season, departure) => {
    if season == holds.size { holds.push(departure.holds[0]) }
  })

  holds
}

test "a season's tied fares get the limit of one listed fare with all their demand" (seed: u64) {
  scenario = samples.tied(seed)
  for season, holds in first_holds(scenario) {
    listed = samples.as_if_listed(scenario, season)
    var merged = Scenario { ..listed, fares: [], customers: [], shocks: [] }
    for fare in listed.fares {
      if edit merged.fares.first_where(other => other.price == fare.price) is some(one) {
        for period, buyers in fare.opening_forecast { one.opening_forecast[period] += buyers }
      } else {
        merged.fares.push(fare)
      }
    }

    expected = first_holds(merged)[0]
    expect holds == samples.listed_prices(listed)
      .map(price => expected[samples.listed_prices(merged).count(other => other < price)])
  }
}
