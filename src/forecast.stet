// One lane's forecast of demand, and the fare limits that follow from it.
//
// This is the plain version, which `replay` uses. outlook.stet has to give the same answers.
part learning, pacing

import ./sales { FareSales, Sales }
import ./scenario { Fare, Method }
import ./tariff { Ladder }
import ./tiers { Tiers }

// What's expected of one fare in one booking period. The gap between the two is buy-down: people
// who would pay this fare, but take a cheaper one when it's open.
data Belief {
  buyers: F32,  // How many buy it if it's the cheapest one open.
  loyal: F32,   // How many buy it even when a cheaper one is open.
}

// Its beliefs are by period, and then by rung.
pub type Forecast { tiers: Tiers, periods: List<List<Belief>> }

// What a forecast advises for one tier, as one booking period starts.
pub data Target {
  keep: F32,    // The seats to keep back from it. That's infinite if it loses money.
  dearer: F32,  // The period's passengers if it's closed.
  extra: F32,   // How many more the period has if it's open.
}

// One departure's targets, by period and then by tier. The dearest tier has none.
pub type Plan { pub readonly tiers: Tiers, pub readonly periods: List<List<Target>> }

// Takes the fares cheapest first. The opening forecast expects no buy-down.
pub fn Forecast.new(fares: [Fare]) -> Forecast {
  periods = List.filled_by(fares[0].opening_forecast.size, period => {
    fares.map(fare => {
      expected = F32(fare.opening_forecast[period])
      Belief { buyers: expected, loyal: expected }
    })
  })

  Forecast { tiers: Tiers(fares.map(fare => u32(fare.price.units))), periods }
}

// Plans at new prices from now on. What's believed of each fare stays as it is.
pub fn Forecast.reprice(edit self, from: Ladder, to: Ladder) {
  @tiers = Tiers(to.prices)
  for edit beliefs in @periods { to.rearrange(edit beliefs, from.rungs) }
}

// Returns how many travelers a departure is expected to have who'd pay more than the cheapest fare.
pub fn Forecast.high_payers(self) -> F64 {
  var total = 0.0
  for beliefs in @periods {
    for rung in 1..beliefs.size {
      total += F64(if rung == 1 { beliefs[rung].buyers } else { beliefs[rung].loyal })
    }
  }

  total
}

// Plans a departure. Fares that cost the same are planned as one fare.
pub fn Forecast.plan(self) -> Plan {
  periods = if @tiers.have_ties() {
    targets(@tiers.prices, @periods.map(beliefs => merged(@tiers, beliefs)))
  } else {
    targets(@tiers.prices, @periods)
  }

  Plan { tiers: @tiers, periods }
}

// Turns a period's beliefs by rung into beliefs by tier. Tied fares open together, so a later one
// is never the cheapest one open, and sells only to those who are loyal to it.
fn merged(tiers: Tiers, beliefs: [Belief]) -> List<Belief> {
  var by_tier = List<Belief>()
  for rung, belief in beliefs {
    if edit by_tier.get(tiers.of_rung[rung]) is some(shared) {
      shared.buyers += belief.loyal
      shared.loyal += belief.loyal
    } else {
      by_tier.push(belief)
    }
  }

  by_tier
}

// This is EMSR-b, for the tiers' prices and their beliefs by period. In each period, a tier is
// weighed against the dearer demand that's still to come.
fn targets(prices: [u32], periods: [List<Belief>]) -> List<List<Target>> {
  blank = Target { keep: 0.0, dearer: 0.0, extra: 0.0 }
  var planned = List.filled(periods.size, List.filled(prices.size - 1, blank))
  var to_come = List.filled(prices.size, Belief { buyers: 0.0, loyal: 0.0 })

  for period, beliefs in reverse periods {
    // The loyal demand for the tiers above `tier + 1`: all that's to come, its revenue, and this
    // period's part.
    var loyal = F32(0), loyal_revenue = F32(0), loyal_now = F32(0)

    // What opening `tier` adds to the nearest dearer tier that's worth opening.
    var extra = F32(0), extra_revenue = F32(0)

    for tier, edit target in reverse planned[period] {
      (price, next_price) = (F32(prices[tier]), F32(prices[tier + 1]))
      (here, next) = (beliefs[tier], beliefs[tier + 1])
      edit ahead = to_come[tier + 1]
      ahead.buyers += next.buyers
      ahead.loyal += next.loyal
      demand = ahead.buyers + loyal
      revenue = ahead.buyers * next_price + loyal_revenue
      loyal += ahead.loyal
      loyal_revenue += ahead.loyal * next_price

      buy_down = at_least(next.buyers - next.loyal, 0.0)
      target.dearer = next.buyers + loyal_now
      target.extra = here.buyers - buy_down
      loyal_now += next.loyal

      extra += target.extra
      extra_revenue += here.buyers * price - buy_down * next_price
      worth = seat_worth(extra, extra_revenue, price)
      if worth > 0.0 {
        target.keep = seats_to_keep(worth, demand, revenue)
        (extra, extra_revenue) = (0.0, 0.0)
      } else {
        target.keep = F32.infinity()
      }
    }
  }

  planned
}

// What each extra passenger brings in when a tier is opened, after the loss from buy-down. A tier
// that's expected to change nothing is taken at its price.
fn seat_worth(passengers: F32, revenue: F32, price: F32) -> F32 {
  if passengers > 0.0 { revenue / passengers } else if revenue == 0.0 { price } else { 0.0 }
}

// Littlewood's rule: keep one more seat while the chance of selling it, times the average dearer
// fare, is above `worth`. Demand is taken to be normal, with a variance that equals its mean.
fn seats_to_keep(worth: F32, demand: F32, revenue: F32) -> F32 {
  chance_unsold = 1.0 - worth * demand / revenue
  is_any_kept = revenue > 0.0 and chance_unsold > 0.0
  if is_any_kept { demand + demand.sqrt() * normal_quantile(chance_unsold) } else { 0.0 }
}

// A fit that needs no logarithm, so that the vector lanes can match it. It's within 0.02 for
// chances from 1% to 99%, and stops at 2.64 standard deviations.
fn normal_quantile(chance: F32) -> F32 {
  q = 2.0 * chance - 1.0
  q * (1.298_22 - 0.896_74 * q * q) / (1.0 - 0.848 * q * q)
}

fn at_least(x: F32, low: F32) -> F32 {
  if x > low { x } else { low }
}
