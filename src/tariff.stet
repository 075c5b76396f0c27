// What the fares cost in each season.
//
// The fares are numbered in three ways:
// - The scenario has them in the order of their listed prices, and so do printed columns.
// - A shock can move a fare past another, so each season has a *ladder*, on which a fare's place
//   from the cheapest is its *rung*. The forecasts go by rung. So do the market, the sale and the
//   losses, which know no other order, and where "fare 2" always means the one on rung 2.
// - Limits are set by *tier*, which is one number for all the fares at a price. See tiers.stet.
import ./scenario { Count, Fare, Money, Scenario, Shock, turning_points }

// The fares at one season's prices, cheapest first. Ties keep their listed order.
pub type Ladder {
  pub readonly prices: List<u32>,  // By rung, in cents.
  pub readonly rungs: List<Size>,  // Where each of the scenario's fares stands.
}
  // So the lowest open rung that a traveler accepts is the cheapest ticket that they could have.
  claim @prices.is_sorted()

  // Each fare has a rung of its own.
  claim @rungs.size == @prices.size and every at, rung in @rungs {
    rung < @prices.size and every other in 0..at { @rungs[other] != rung }
  }

// Whether each fare costs what a shock says for a season, or its listed price if none does.
spec fn Ladder.charges(self, fares: [Fare], shocks: [Shock], season: Int) -> Bool {
  @rungs.size == fares.size
    and every at, fare in fares { is_price(@prices[@rungs[at]], fare, shocks, season) }
}

spec fn is_price(cents: Int, fare: Fare, shocks: [Shock], season: Int) -> Bool {
  if any shock in shocks { reprices(shock, fare, season) } {
    any shock in shocks {
      reprices(shock, fare, season) and shock.price?.units == cents
    }
  } else {
    cents == fare.price.units
  }
}

spec fn reprices(shock: Shock, fare: Fare, season: Int) -> Bool {
  shock.fare == fare.name and shock.from_season <= season + 1 <= shock.to_season
}

// Takes the price of each of the scenario's fares.
fn Ladder.new(prices: [u32]) -> Ladder {
  claim result.rungs.size == prices.size
  claim every at, price in prices { result.prices[result.rungs[at]] == price }

  order = List.filled_by(prices.size, at => Size(at)).sorted_by(at => prices[at])
  var rungs: List<Size> = List.filled(prices.size, 0)
  for rung, at in order {
    invariant every done in order[..rung] { rungs[done] < rung and order[rungs[done]] == done }

    rungs[at] = rung
  }

  prove every at in 0..prices.size { order.has(at) }
  Ladder { prices: order.map(at => prices[at]), rungs }
}

fn prices_in(fares: [Fare], shocks: [Shock], season: Int) -> List<u32> {
  claim result.size == fares.size
  claim every at, fare in fares { is_price(result[at], fare, shocks, season) }

  present = shocks.filter(shock => shock.covers(season))
  fares.map(fare => {
    price = present.first_where(shock => shock.fare == fare.name)?.price else fare.price
    u32(price.units)
  })
}

// Returns the fares that a scenario would have if it listed these prices.
pub fn Ladder.fares(self, listed: [Fare]) -> List<Fare> {
  var fares = copy listed
  for at, rung in @rungs {
    fares[rung] = Fare { ..listed[at], price: Money.units(@prices[rung]) }
  }

  fares
}

// Moves each fare's item from where another ladder's `rungs` had it to its rung on this one.
pub fn Ladder.rearrange<T: Copy>(self, edit items: [T], rungs: [Size]) {
  before = copy items
  for at, rung in @rungs { items[rung] = before[rungs[at]] }
}

pub type Tariff {
  pub readonly listed: Frozen<Ladder>,         // With no shock.
  pub readonly seasons: List<Frozen<Ladder>>,  // With each season's shocks.
}

pub spec fn Tariff.follows(self, scenario: Scenario) -> Bool {
  @is_set_by(scenario.fares, scenario.shocks) and @seasons.size == scenario.seasons
}

// Whether each fare has a shock's price in just that shock's seasons, and otherwise its listed one.
spec fn Tariff.is_set_by(self, fares: [Fare], shocks: [Shock]) -> Bool {
  @listed.charges(fares, [], 0) and every season, ladder in @seasons {
    ladder.charges(fares, shocks, season)
      and (ladder == @listed or any shock in shocks { shock.covers(season) })
  }
}

// Forecasts are given its ladders, so don't give this the whole scenario.
pub fn Tariff.new(fares: [Fare], shocks: [Shock], season_count: Count) -> Tariff {
  claim result.is_set_by(fares, shocks) and result.seasons.size == season_count

  listed = Frozen.of(Ladder(prices_in(fares, [], 0)))
  priced = shocks.filter(shock => shock.price is not none)
  var seasons = List<Frozen<Ladder>>(), current = listed
  for season, is_turning in turning_points(priced, season_count) {
    invariant seasons.size == season and Tariff { listed, seasons }.is_set_by(fares, shocks)
    invariant current.charges(fares, shocks, season - 1)
    invariant current == listed or any shock in priced { shock.covers(season - 1) }

    if is_turning {
      is_priced = priced.any(shock => shock.covers(season))
      current = if is_priced { Frozen.of(Ladder(prices_in(fares, priced, season))) } else { listed }
    }

    seasons.push(current)
  }

  Tariff { listed, seasons }
}
