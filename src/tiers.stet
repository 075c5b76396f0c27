// Finds the ties in a season's ladder. The fares at one price make up a *tier*, which is planned as
// one fare. Tiers are numbered from the cheapest, as rungs are.
pub type Tiers {
  pub readonly prices: List<u32>,    // By tier, in cents.
  pub readonly of_rung: List<Size>,  // The tier of the fare on each rung.
}
  claim every tier in @of_rung { tier < @prices.size }

  // No two tiers have the same price.
  claim every tier, price in @prices {
    every lower in 0..tier { @prices[lower] < price }
  }

// Takes the price on each rung.
pub fn Tiers.new(prices: [u32]) -> Tiers {
  require prices.is_sorted()
  claim result.fit(prices)

  // Each fare shares a tier with the one below it just when it costs the same.
  claim every rung in 1..prices.size {
    result.of_rung[rung] == result.of_rung[rung - 1] + Int(prices[rung] != prices[rung - 1])
  }

  var distinct = List<u32>(), of_rung = List<Size>()
  for rung, price in prices {
    invariant rung == 0
      or of_rung[rung - 1] == distinct.size - 1 and distinct.last() == prices[rung - 1]

    if distinct.last() != price { distinct.push(price) }
    of_rung.push(distinct.size - 1)
  }

  Tiers { prices: distinct, of_rung }
}

// Whether each rung is in the tier that has its price.
pub fn Tiers.fit(self, prices: [u32]) -> Bool {
  @of_rung.size == prices.size and every rung, tier in @of_rung { @prices[tier] == prices[rung] }
}

pub inline fn Tiers.have_ties(self) -> Bool { @prices.size < @of_rung.size }

test "fares share a tier just if they cost the same to the cent" {
  tiers = Tiers([100, 100, 101, 250, 250, 250])
  expect tiers.prices == [100, 101, 250] and tiers.of_rung == [0, 0, 1, 2, 2, 2]
  expect tiers.have_ties() and not Tiers([100, 101]).have_ties()
}
