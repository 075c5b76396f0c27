// What the fares cost in each season.
//
// The market, the sale and the forecasts all number the fares from the cheapest. A shock can move a
// fare past another, so a fare's number, its *rung*, only holds for one season's ladder.
import ./scenario { Count, Fare, Money, Scenario, Shock }

// The fares at one season's prices, cheapest first. Ties keep their listed order.
pub type Ladder {
  pub readonly prices: List<u32>,  // By rung, in cents.
  pub readonly rungs: List<Size>,  // Where each of the scenario's fares stands.
}

// The shocks are those of one season.
fn Ladder.new(fares: [Fare], shocks: [Shock]) -> Ladder {
  prices = fares.map(fare => {
    price = shocks.first_where(shock => shock.fare == fare.name)?.price else fare.price
    u32(price.units)
  })

  order = List.filled_by(fares.size, at => Size(at)).sorted_by(at => prices[at])
  var rungs: List<Size> = List.filled(fares.size, 0)
  for rung, at in order { rungs[at] = rung }
  Ladder { prices: order.map(at => prices[at]), rungs }
}

// Returns the fares that a scenario would have if it listed these prices.
pub fn Ladder.fares(self, listed: [Fare]) -> List<Fare> {
  var fares = copy listed
  for at, rung in @rungs {
    fares[rung] = Fare { ..listed[at], price: Money.units(@prices[rung]) }
  }

  fares
}

// Moves each fare's item from where another ladder's `rungs` had it to its rung on this one.
pub fn Ladder.rearrange<T: Copy>(self, edit items: [T], rungs: [Size]) {
  before = copy items
  for at, rung in @rungs { items[rung] = before[rungs[at]] }
}

pub type Tariff {
  pub readonly listed: Frozen<Ladder>,         // With no shock.
  pub readonly seasons: List<Frozen<Ladder>>,  // With each season's shocks.
}

pub spec fn Tariff.follows(self, scenario: Scenario) -> Bool {
  every season, ladder in @seasons {
    if not scenario.shocks.any(shock => shock.covers(season)) { ladder == @listed }
  }
}

// Forecasts are given its ladders, so don't give this the whole scenario.
pub fn Tariff.new(fares: [Fare], shocks: [Shock], season_count: Count) -> Tariff {
  listed = Frozen.of(Ladder(fares, []))
  priced = shocks.filter(shock => shock.price is not none)
  var seasons = List<Frozen<Ladder>>(), current = listed
  for season in 0..season_count {
    if priced.any(shock => shock.covers(season) != shock.covers(season - 1)) {
      current = Frozen.of(Ladder(fares, priced.filter(shock => shock.covers(season))))
    }

    seasons.push(current)
  }

  Tariff { listed, seasons }
}
