// A forecast of demand, and the fare limits that follow from it. Each value here is a row, with one
// item for each of `n` lanes. Lanes never mix, so a lane's answers don't depend on `n`.
//
// This is the plain version, which `replay` uses. outlook.stet has to give the same answers.
part learning, pacing

import ./sales { FareSales, Sales }
import ./scenario { Fare, Method }
import ./tariff { Ladder }

// What's expected of one fare in one booking period. The gap between the two is buy-down: people
// who would pay this fare, but take a cheaper one when it's open.
data Belief<n> {
  buyers: [F32; n],  // How many buy it if it's the cheapest one open.
  loyal: [F32; n],   // How many buy it even when a cheaper one is open.
}

pub type Forecast<n> { prices: List<u32>, periods: List<List<Belief<n>>> }

// What a forecast advises for one fare, as one booking period starts.
pub data Target<n> {
  keep: [F32; n],    // The seats to keep back from it. That's infinite if it loses money.
  dearer: [F32; n],  // The period's passengers if it's closed.
  extra: [F32; n],   // How many more the period has if it's open.
}

// One departure's targets, by period and then by fare. Fares that cost the same have one between
// them, and the dearest have none. `prices` still has every fare's.
pub type Plan<n> { pub readonly prices: List<u32>, pub readonly periods: List<List<Target<n>>> }

// The opening forecast expects no buy-down.
pub fn Forecast.new<n>(fares: [Fare]) -> Forecast<n> {
  periods = List.filled_by(fares[0].opening_forecast.size, period => {
    fares.map(fare => {
      expected = [F32(fare.opening_forecast[period]); n]
      Belief<n> { buyers: expected, loyal: expected }
    })
  })

  Forecast<n> { prices: fares.map(fare => u32(fare.price.units)), periods }
}

// Plans at new prices from now on. What's believed of each fare stays as it is.
pub fn Forecast.reprice(edit self, from: Ladder, to: Ladder) {
  @prices = to.prices
  for edit beliefs in @periods { to.rearrange(edit beliefs, from.rungs) }
}

// Returns how many travelers a departure is expected to have who'd pay more than the cheapest fare.
pub fn Forecast.high_payers(self, lane: Size) -> F64 {
  var total = 0.0
  for beliefs in @periods {
    for fare in 1..beliefs.size {
      total += F64(if fare == 1 { beliefs[fare].buyers[lane] } else { beliefs[fare].loyal[lane] })
    }
  }

  total
}

// Plans a departure. Fares that cost the same are planned as one fare.
pub fn Forecast.plan(self) -> Plan<n> {
  has_ties = any fare in 1..@prices.size { @prices[fare - 1] == @prices[fare] }
  Plan<n> { prices: @prices, periods: if has_ties { @merged().targets() } else { @targets() } }
}

// Returns the forecast with one fare for each price. Tied fares open together, so a later one is
// never the cheapest one open, and sells only to those who are loyal to it.
fn Forecast.merged(self) -> Forecast<n> {
  var merged = Forecast<n> { prices: [], periods: List.filled(@periods.size, List<Belief<n>>()) }
  for fare, price in @prices {
    is_tied = merged.prices.last() == price
    if not is_tied { merged.prices.push(price) }

    for period, edit beliefs in merged.periods {
      belief = @periods[period][fare]
      if is_tied {
        edit shared = beliefs[beliefs.size - 1]
        for k in 0..n {
          shared.buyers[k] += belief.loyal[k]
          shared.loyal[k] += belief.loyal[k]
        }
      } else {
        beliefs.push(belief)
      }
    }
  }

  merged
}

// This is EMSR-b, for fares that all differ in price. In each period, a fare is weighed against the
// dearer demand that's still to come.
simd fn Forecast.targets(self) -> List<List<Target<n>>> {
  fares = @prices.size
  zeros = [F32(0); n]
  blank = Target<n> { keep: zeros, dearer: zeros, extra: zeros }
  var targets = List.filled(@periods.size, List.filled(fares - 1, blank))
  var to_come = List.filled(fares, Belief<n> { buyers: zeros, loyal: zeros })

  for period, beliefs in reverse @periods {
    // The loyal demand for the fares above `fare + 1`: all that's to come, its revenue, and this
    // period's part.
    var loyal = [F32(0); n], loyal_revenue = [F32(0); n], loyal_now = [F32(0); n]

    // What opening `fare` adds to the nearest dearer fare that's worth opening.
    var extra = [F32(0); n], extra_revenue = [F32(0); n]

    for fare in reverse 0..fares - 1 {
      (price, next_price) = (F32(@prices[fare]), F32(@prices[fare + 1]))
      here = beliefs[fare]
      next = beliefs[fare + 1]
      edit ahead = to_come[fare + 1]
      edit target = targets[period][fare]
      for k in 0..n {
        ahead.buyers[k] += next.buyers[k]
        ahead.loyal[k] += next.loyal[k]
        demand = ahead.buyers[k] + loyal[k]
        revenue = ahead.buyers[k] * next_price + loyal_revenue[k]
        loyal[k] += ahead.loyal[k]
        loyal_revenue[k] += ahead.loyal[k] * next_price

        buy_down = at_least(next.buyers[k] - next.loyal[k], 0.0)
        target.dearer[k] = next.buyers[k] + loyal_now[k]
        target.extra[k] = here.buyers[k] - buy_down
        loyal_now[k] += next.loyal[k]

        extra[k] += target.extra[k]
        extra_revenue[k] += here.buyers[k] * price - buy_down * next_price
        worth = seat_worth(extra[k], extra_revenue[k], price)
        keep = seats_to_keep(worth, demand, revenue)
        target.keep[k] = if worth > 0.0 { keep } else { F32.infinity() }
        extra[k] = if worth > 0.0 { 0.0 } else { extra[k] }
        extra_revenue[k] = if worth > 0.0 { 0.0 } else { extra_revenue[k] }
      }
    }
  }

  targets
}

// What each extra passenger brings in when a fare is opened, after the loss from buy-down. A fare
// that's expected to change nothing is taken at its price.
inline fn seat_worth(passengers: F32, revenue: F32, price: F32) -> F32 {
  if passengers > 0.0 { revenue / passengers } else if revenue == 0.0 { price } else { 0.0 }
}

// Littlewood's rule: keep one more seat while the chance of selling it, times the average dearer
// fare, is above `worth`. Demand is taken to be normal, with a variance that equals its mean.
inline fn seats_to_keep(worth: F32, demand: F32, revenue: F32) -> F32 {
  chance_unsold = 1.0 - worth * demand / revenue
  kept = demand + demand.sqrt() * normal_quantile(chance_unsold)
  if (revenue > 0.0) & (chance_unsold > 0.0) { kept } else { 0.0 }
}

// A fit that needs no logarithm, so that it vectorizes. It's within 0.02 for chances from 1% to
// 99%, and stops at 2.64 standard deviations.
inline fn normal_quantile(chance: F32) -> F32 {
  q = 2.0 * chance - 1.0
  q * (1.298_22 - 0.896_74 * q * q) / (1.0 - 0.848 * q * q)
}

inline fn at_least(x: F32, low: F32) -> F32 {
  if x > low { x } else { low }
}
