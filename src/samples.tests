// Scenarios that several modules' tests share.
import random
import ./cabin { Sighting, Traveler, nobody }
import ./scenario { Customer, Fare, Method, Money, People, Percent, Rule, Scenario, Shock }

pub const two_fares: Str = embed "../examples/two-fares.json"
pub const slump: Str = embed "../examples/slump.json"

pub const small = `
  {
    "seats": 12, "seasons": 4, "departures_per_season": 3, "moments_per_period": 20,
    "fares": [
      {"name": "Full", "price": 300.01, "opening_forecast": [1, 4]},
      {"name": "Saver", "price": 99.99, "opening_forecast": [8, 3]}
    ],
    "customers": [
      {"name": "holiday", "travelers": [10, 4], "pays_from": 100, "pays_up_to": 350},
      {"name": "work", "travelers": [1, 3], "pays_from": 400, "pays_up_to": 400,
        "cheapest_fare": "Full"}
    ],
    "shocks": [{"from_season": 2, "to_season": 2, "demand_percent": 50, "customer": "holiday"}],
    "methods": [
      {"name": "raw", "forecast": "sales", "memory": 2},
      {"name": "aware", "forecast": "sell_up", "sell_up_percent": [20, 60]}
    ]
  }
  `

// Ten travelers always come early for the saver fare, and ten come late for the full one.
pub const certain = `
  {
    "seats": 10, "seasons": 4, "departures_per_season": 1, "moments_per_period": 10,
    "fares": [
      {"name": "Saver", "price": 100, "opening_forecast": [2, 0]},
      {"name": "Full", "price": 200, "opening_forecast": [0, 8]}
    ],
    "customers": [
      {"name": "work", "travelers": [0, 10], "pays_from": 500, "pays_up_to": 500,
        "cheapest_fare": "Full"},
      {"name": "holiday", "travelers": [10, 0], "pays_from": 180, "pays_up_to": 180}
    ],
    "shocks": [{"from_season": 2, "to_season": 2, "demand_percent": 0}],
    "methods": [{"name": "raw", "forecast": "sales", "memory": 2}]
  }
  `

pub fn read(text: Str) -> Scenario {
  scenario.read(text) catch e { panic("{e.reason}") }
}

// In cents, and with no regard to shocks.
pub fn listed_prices(scenario: Scenario) -> List<u32> {
  scenario.fares.map(fare => u32(fare.price.units))
}

// The most that a generated scenario has of each thing, and the length of its periods.
pub data Sizes {
  periods: Size = 3,
  fares: Size = 4,
  customers: Size = 3,
  seats: Size = 15,
  moments: scenario.Count = 12,  // It has to be at least four for each type of customer.
}

// A random scenario, with every kind of forecast.
pub fn generated(seed: u64, sizes: Sizes = Sizes {}) -> Scenario {
  var rng = random.new(seed), fares = List<Fare>(), customers = List<Customer>(), cents = 0
  periods = 1 + rng.below(sizes.periods)
  for at in 0..1 + rng.below(sizes.fares) {
    cents += 1 + rng.below(2) * rng.below(20_000)
    opening_forecast = counts(edit rng, periods)
    fares.push(Fare { name: "f{at}", price: Money.units(cents), opening_forecast })
  }

  for at in 0..1 + rng.below(sizes.customers) {
    low = rng.below(cents + 1)
    customers.push(Customer {
      name: "c{at}",
      travelers: counts(edit rng, periods),
      pays_from: Money.units(low),
      pays_up_to: Money.units(low + rng.below(cents + 1)),
      cheapest_fare: if rng.below(2) == 0 { none } else { fares[rng.below(fares.size)].name },
    })
  }

  season = 1 + rng.below(3)
  shock = Shock {
    from_season: season,
    to_season: season,
    demand_percent: rng.below(130),
    customer: none,
  }

  var methods = List<Method>()
  for rule in Rule.all {
    var sell_up_percent = List<Percent>()
    if rule is :sell_up {
      for _ in 0..periods { sell_up_percent.push(rng.below(101)) }
    }

    methods.push(Method {
      name: rule.name,
      forecast: rule,
      memory: 1 + rng.below(3),
      sell_up_percent,
    })
  }

  Scenario {
    seats: 1 + rng.below(sizes.seats),
    seasons: 3,
    departures_per_season: 2,
    moments_per_period: sizes.moments,
    fares,
    customers,
    shocks: [shock],
    methods,
  }
}

// The same, with shocks that change prices. Many take a fare to another's price, or past it.
pub fn repriced(seed: u64, sizes: Sizes = Sizes {}) -> Scenario {
  var scenario = generated(seed, sizes), rng = random.new(~seed)
  listed = listed_prices(scenario)
  for at, fare in scenario.fares {
    var from_season = 1 + rng.below(4)
    while from_season <= scenario.seasons {
      to_season = from_season + rng.below(scenario.seasons + 1 - from_season)
      near = listed[if rng.below(2) == 0 { at } else { rng.below(listed.size) }]
      cents = if rng.below(3) == 0 { Int(near) } else { 1 + rng.below(2 * Int(near)) }
      price = Money.units(cents)
      scenario.shocks.push(Shock { from_season, to_season, fare: fare.name, price })
      from_season = to_season + 1 + rng.below(3)
    }
  }

  scenario
}

// The same, but after its first season the fares share three prices, so that most of them are tied.
pub fn tied(seed: u64) -> Scenario {
  var scenario = generated(seed, Sizes { fares: 7, seats: 25 }), rng = random.new(~seed)
  listed = listed_prices(scenario)
  prices = List.filled_by(3, _ => Money.units(listed[rng.below(listed.size)]))
  for fare in scenario.fares {
    price = prices[rng.below(3)]
    scenario.shocks.push(Shock { from_season: 2, to_season: 3, fare: fare.name, price })
  }

  scenario
}

// A scenario that lists one season's prices, and whose shocks only change demand.
pub fn as_if_listed(scenario: Scenario, season: Int) -> Scenario {
  var plain = Scenario { ..scenario, shocks: [] }
  for shock in scenario.shocks {
    if shock.demand_percent is not none {
      plain.shocks.push(Shock { ..shock, fare: none, price: none })
    }

    for edit fare in plain.fares {
      if shock.fare == fare.name and shock.from_season <= season + 1 <= shock.to_season {
        fare.price = shock.price else panic("a fare comes with a price")
      }
    }
  }

  plain.fares.sort_by(fare => fare.price.units)
  plain
}

// What the fares cost in a season, cheapest first.
pub fn prices_in(scenario: Scenario, season: Int) -> List<u32> {
  listed_prices(as_if_listed(scenario, season))
}

fn counts(edit rng: random.Rng, periods: Size) -> List<People> {
  var list = List<People>()
  for _ in 0..periods { list.push(F64(rng.below(7)) / 2.0) }
  list
}

pub fn any_traveler(edit rng: random.Rng, fares: Size) -> Traveler {
  reach = rng.below(fares + 1)
  if reach == 0 { return nobody }
  Traveler { cheapest: u8(rng.below(reach) * rng.below(2)), reach: u8(reach) }
}

// Any of the travelers who'd have bought the same in that moment, or would also have gone without.
pub fn lookalike(edit rng: random.Rng, seen: Sighting, fares: Size) -> Traveler {
  open = seen.cheapest_open else return any_traveler(edit rng, fares)
  fare = seen.bought else return any_traveler(edit rng, open)
  cheapest = if fare == open { rng.below(fare + 1) } else { fare }
  Traveler { cheapest: u8(cheapest), reach: u8(fare + 1 + rng.below(fares - fare)) }
}
