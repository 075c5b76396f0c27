import random
import ./samples
import ./scenario { Shock }

fn market_after(from: Str, to: Str) -> Market {
  Market(samples.read(samples.small.replace(from, to)))
}

fn first_period(demand: Demand, seed: u64, lane: u32, departure: u32) -> List<Traveler> {
  demand.travelers(0, Stream(seed, lane, departure))
}

test "travelers come as often as the scenario says" {
  market = Market(samples.read(samples.small))
  var counts = Map<Traveler, Int>()
  for departure in 0..2000 {
    for traveler in first_period(market.calm, 1, 0, u32(departure)) { counts.increment(traveler) }
  }

  // A fifth of the 10 on holiday would pay the full fare. Each margin is four standard errors.
  mean = [(0, 1), (0, 2), (1, 2)].map(((cheapest, reach)) => {
    F64(counts.get(Traveler { cheapest: u8(cheapest), reach: u8(reach) }) else 0) / 2000.0
  })

  expect mean[0].is_near(8.0, 0.2) and mean[1].is_near(2.0, 0.12) and mean[2].is_near(1.0, 0.09)
  expect counts.size == 4
}

test "the size of the crowd varies as it would for independent moments" {
  market = Market(samples.read(samples.small))
  var squares = 0
  for lane in 0..2000 {
    crowd = first_period(market.calm, 1, u32(lane), 0).count(traveler => traveler != nobody)
    squares += (crowd - 11) * (crowd - 11)
  }

  expect (F64(squares) / 2000.0).is_near(20.0 * 0.55 * 0.45, 0.6)
}

test "the seed, the lane and the departure each change who comes" {
  market = Market(samples.read(samples.small))
  (seed, lane, departure) = each((2, 0, 0), (1, 1, 0), (1, 0, 1))
  expect first_period(market.calm, u64(seed), u32(lane), u32(departure))
    != first_period(market.calm, 1, 0, 0)
}

test "a budget that equals a price buys it, and one cent less doesn't" {
  small = samples.read(samples.small)
  (budget, reaches) = each(("99.98", 0), ("99.99", 1), ("300.00", 1), ("300.01", 2))
  cents = scenario.Money.read(budget) else panic("that's an amount")
  customer = Customer { ..small.customers[0], pays_from: cents, pays_up_to: cents }
  parts = split_by_reach(small, Market(small).tariff.listed, customer)
  expect parts.map(part => Int(part.0.reach)) == if reaches == 0 { [] } else { [reaches] }
  expect parts.all(part => part.1 == 1.0)
}

test "each reach has the share of budgets that a count of them gives" (seed: u64) {
  scenario = samples.generated(seed)
  prices = samples.listed_prices(scenario)
  for customer in scenario.customers {
    (low, high) = (customer.pays_from.units, customer.pays_up_to.units)
    cheapest = scenario.fares.find_where(fare => customer.cheapest_fare == fare.name) else 0
    var counts = Map<Traveler, Int>()
    for cents in low..=high {
      reach = prices.count(price => price <= cents)
      if reach > cheapest {
        counts.increment(Traveler { cheapest: u8(cheapest), reach: u8(reach) })
      }
    }

    expect split_by_reach(scenario, Market(scenario).tariff.listed, customer)
      == counts.map((traveler, count) => (traveler, F64(count) / F64(high + 1 - low)))
  }
}

test "a shock changes only its own seasons and customers, and overlapping shocks multiply" {
  market = market_after(
    `"shocks": [`,
    `"shocks": [{"from_season": 2, "to_season": 3, "demand_percent": 150}, `,
  )

  expect market.seasons.map(demand => demand.high_payers.to_fixed(1))
    == ["6.8", "8.1", "10.2", "6.8"]
  expect market.seasons[3].periods == market.calm.periods
}

test "a season's travelers are drawn as if the scenario listed its prices" (seed: u64) {
  scenario = samples.repriced(seed)
  market = Market(scenario)
  for season, demand in market.seasons {
    expect demand.periods == Market(samples.as_if_listed(scenario, season)).seasons[season].periods
  }

  expect market.calm.periods == Market(Scenario { ..scenario, shocks: [] }).calm.periods
}

test "a shock's customer limits its change in demand, but not its price" {
  // The holidaymakers stay away, and the work travelers can't afford the one fare that they accept.
  market = market_after(`"demand_percent": 50`, `"demand_percent": 0, "fare": "Full", "price": 401`)
  expect first_period(market.seasons[1], 1, 0, 0).all(traveler => traveler == nobody)
  expect market.seasons[2].periods == market.calm.periods
}

test "a shock can start in the first season" {
  market = market_after(`"from_season": 2`, `"from_season": 1`)
  expect market.seasons.map(demand => demand.high_payers.to_fixed(1))
    == ["5.4", "5.4", "6.8", "6.8"]
}

test "a period can be full, but no more" {
  full = market_after("[10, 4]", "[19, 4]")
  expect not first_period(full.calm, 1, 0, 0).has(nobody)
  expect market_after("[10, 4]", "[19.5, 4]") fails Invalid { .. }
  expect market_after(`"demand_percent": 50`, `"demand_percent": 300`) fails Invalid {
    reason: "booking period 1 of season 2 has more travelers than moments: raise moments_per_period well above 31",
  }
}

// The small sample with no shock, and a type of holidaymaker for each number in its first period.
fn scenario_with_crowd(moments: Int, travelers: [F64]) -> Scenario {
  small = samples.read(samples.small)
  customers = travelers.map(count => Customer { ..small.customers[0], travelers: [count, 0.0] })
  Scenario { ..small, moments_per_period: moments, customers, shocks: [] }
}

test "a period is full, and no more, when its travelers' decimals add up to its moments" {
  expect Market(scenario_with_crowd(120, [53.6, 51.2, 15.2])) succeeds
}

test "a period is refused just when an exact count has more travelers than moments" (seed: u64) {
  var rng = random.new(seed), hundredths = List<Int>()
  (moments, percent) = (1 + rng.below(65_000), [100, 125, 200, 250][rng.below(4)])
  var room = moments * 100 * 100 / percent
  for _ in 0..rng.below(8) {
    count = rng.below(room + 1)
    hundredths.push(count)
    room -= count
  }

  extra = each(0, 1)
  hundredths.push(room + extra)
  crowded = Scenario {
    ..scenario_with_crowd(moments, hundredths.map(count => F64(count) / 100.0)),
    shocks: [Shock { from_season: 1, to_season: 1, demand_percent: percent, customer: none }],
  }

  if extra == 0 {
    expect Market(crowded).seasons[0].periods[0].last()?.below == draws
  } else {
    expect Market(crowded) fails Invalid { .. }
  }
}

fn expect_same_as_alone(demand: Demand, seed: u64, block: u32, departure: u32) {
  first_lane = block - block % lanes
  streams = Streams(seed, first_lane, departure)
  alone = List.filled_by(lanes, k => Stream(seed, first_lane + u32(k), departure))

  // Whatever was there before has to be replaced.
  stale = Marks { through: [[9; lanes]; 4], bits: [[9; lanes]; rows] }
  var drawn = List.filled(demand.sets(), stale), space = Draws()
  for span in demand.spans() {
    demand.draw(streams, span, edit space, edit drawn)
    stretch = demand.stretch(span, drawn)
    var affords = List.filled(demand.fares, Marks.empty())
    var insists = List.filled(stretch.floors.size, Marks.empty())
    for k, stream in alone {
      travelers = demand.travelers(span.period, stream)
      for moment, traveler in travelers[span.first..span.first + span.moments] {
        bit = u8(1) << (moment % 8)
        for edit set in affords[..traveler.reach] { set.bits[moment / 8][k] |= bit }
        for at, floor in stretch.floors {
          if traveler.cheapest >= floor { insists[at].bits[moment / 8][k] |= bit }
        }

        expect traveler.cheapest == 0 or stretch.floors.has(traveler.cheapest)
      }
    }

    for edit set in affords { set.recount() }
    for edit set in insists { set.recount() }
    expect stretch.affords == affords and stretch.insists[..insists.size] == insists
  }
}

test "each of 64 lanes meets the travelers that it would alone" (
  seed: u64,
  block: u32,
  departure: u32,
) {
  expect_same_as_alone(Market(samples.read(samples.small)).calm, seed, block, departure)
}

test "each lane meets the travelers that it would alone, with many kinds and long periods" {
  seed = u64(each(1..=12))
  sizes = samples.Sizes { periods: 2, fares: 40, customers: 30, moments: 131 }
  expect_same_as_alone(Market(samples.generated(seed, sizes)).calm, seed, u32.max_value(), 0)
}

test "a draw at the very edge of a band is placed exactly" {
  var stream = Stream(1, 0, 0), edges: List<u32> = [0, 0, 1, 1 << 23, (1 << 23) + 1]
  (count, width, is_full) = (each(1, 9, 70), each(1, 3, 12, 100), each(false, true))
  for _ in 0..count {
    stream.counter = stream.counter +% stream.stride
    draw = draw_at(stream.counter) / if is_full { 1 } else { 3 }
    if edges.size < 200 { edges.extend(List.filled_by(width, at => draw + u32(at))) }
  }

  if is_full { edges.push(draws) }
  bands = List.filled_by(edges.size, at => {
    Band {
      below: edges.sorted()[at],
      traveler: Traveler { cheapest: u8(at % 2), reach: u8(2 + at % 5) },
    }
  })

  expect_same_as_alone(Demand(75, 6, [bands], 0.0), 1, 0, 0)
}
