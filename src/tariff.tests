import ./samples

// Three fares, listed at $1, $2 and $3. Each shock is its seasons, its fare and its price in cents.
fn tariff_of(shocks: [(Count, Count, Str, Int)]) -> Tariff {
  fares =
    [1, 2, 3].map(n => Fare { name: "f{n}", price: Money.units(100 * n), opening_forecast: [] })
  priced = shocks.map(((from_season, to_season, fare, cents)) => {
    Shock { from_season, to_season, fare, price: Money.units(cents) }
  })

  Tariff(fares, priced, 4)
}

test "a fare has a shock's price in just its seasons, and shocks on different fares can overlap" {
  tariff = tariff_of([(1, 2, "f1", 50), (2, 3, "f3", 999), (3, 3, "f1", 150)])
  expect tariff.seasons.map(ladder => ladder.prices)
    == [[50, 200, 300], [50, 200, 999], [150, 200, 999], [100, 200, 300]]
  expect tariff.listed == tariff.seasons[3]
}

test "a fare that passes others changes its rung, and a tie keeps the listed order" {
  tariff = tariff_of([(1, 1, "f3", 99), (2, 2, "f3", 100), (3, 3, "f1", 300), (4, 4, "f1", 301)])
  expect tariff.seasons.map(ladder => ladder.rungs) == [[1, 2, 0], [0, 2, 1], [1, 0, 2], [2, 0, 1]]
  expect tariff.seasons[0].prices == [99, 100, 200]
}

test "what's known of a fare follows it from one ladder to another" {
  tariff = tariff_of([(1, 1, "f3", 99), (2, 2, "f1", 301)])
  (sale, surcharge) = (tariff.seasons[0], tariff.seasons[1])
  var items = [10, 20, 30]
  sale.rearrange(edit items, tariff.listed.rungs)
  expect items == [30, 10, 20]
  surcharge.rearrange(edit items, sale.rungs)
  expect items == [20, 30, 10]
  tariff.listed.rearrange(edit items, surcharge.rungs)
  expect items == [10, 20, 30]
}

test "each season has the fares of a scenario that lists its prices" (seed: u64) {
  scenario = samples.repriced(seed)
  tariff = Tariff(scenario.fares, scenario.shocks, scenario.seasons)
  for season, ladder in tariff.seasons {
    expect ladder.fares(scenario.fares) == samples.as_if_listed(scenario, season).fares
  }

  expect tariff.listed.fares(scenario.fares) == scenario.fares
}
