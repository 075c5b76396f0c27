// A forecast of demand, and the fare limits that follow from it. Each value here is a row, with one
// item for each of `n` lanes. Lanes never mix, so a lane's answers don't depend on `n`.
part learning

import ./sales { FareSales, Sales }
import ./scenario { Fare, Method }

// The seats that are kept back from each fare, by period and then by fare.
pub data Holds<n> { periods: List<List<[u16; n]>> }

// What's expected of one fare in one booking period. The gap between the two is buy-down: people
// who would pay this fare, but take a cheaper one when it's open.
data Belief<n> {
  buyers: [F32; n],  // How many buy it if it's the cheapest one open.
  loyal: [F32; n],   // How many buy it even when a cheaper one is open.
}

pub type Forecast<n> { prices: List<F32>, periods: List<List<Belief<n>>> }

// The opening forecast expects no buy-down.
pub fn Forecast.new<n>(fares: [Fare]) -> Forecast<n> {
  periods = List.filled_by(fares[0].opening_forecast.size, period => {
    fares.map(fare => {
      expected = [F32(fare.opening_forecast[period]); n]
      Belief<n> { buyers: expected, loyal: expected }
    })
  })

  Forecast<n> { prices: fares.map(fare => F32(fare.price.units)), periods }
}

// Returns how many travelers a departure is expected to have who'd pay more than the cheapest fare.
pub fn Forecast.high_payers(self, lane: Size) -> F64 {
  var total = 0.0
  for beliefs in @periods {
    for fare in 1..beliefs.size {
      total += F64(if fare == 1 { beliefs[fare].buyers[lane] } else { beliefs[fare].loyal[lane] })
    }
  }

  total
}

// Sets a departure's limits by EMSR-b. In each period, a fare is weighed against the dearer demand
// that's still to come. Nothing is ever kept back from the dearest fare.
pub simd fn Forecast.holds(self, seats: u16) -> Holds<n> {
  fares = @prices.size
  zeros = [F32(0); n]
  var holds = Holds<n> { periods: List.filled(@periods.size, List.filled(fares, [u16(0); n])) }
  var to_come = List.filled(fares, Belief<n> { buyers: zeros, loyal: zeros })

  for period, beliefs in reverse @periods {
    // The loyal demand to come for the fares above `fare + 1`, and its revenue.
    var loyal = [F32(0); n], loyal_revenue = [F32(0); n]

    // What opening `fare` adds to the nearest dearer fare that's worth opening.
    var extra = [F32(0); n], extra_revenue = [F32(0); n]

    for fare in reverse 0..fares - 1 {
      (price, next_price) = (@prices[fare], @prices[fare + 1])
      here = beliefs[fare]
      next = beliefs[fare + 1]
      edit ahead = to_come[fare + 1]
      edit hold = holds.periods[period][fare]
      for k in 0..n {
        ahead.buyers[k] += next.buyers[k]
        ahead.loyal[k] += next.loyal[k]
        demand = ahead.buyers[k] + loyal[k]
        revenue = ahead.buyers[k] * next_price + loyal_revenue[k]
        loyal[k] += ahead.loyal[k]
        loyal_revenue[k] += ahead.loyal[k] * next_price

        buy_down = at_least(next.buyers[k] - next.loyal[k], 0.0)
        extra[k] += here.buyers[k] - buy_down
        extra_revenue[k] += here.buyers[k] * price - buy_down * next_price
        worth = seat_worth(extra[k], extra_revenue[k], price)
        kept = if worth > 0.0 { seats_to_keep(worth, demand, revenue) } else { F32(seats) }
        hold[k] = u16(at_most(kept + 0.5, F32(seats)).to_int_clamped(0, 65_535))
        extra[k] = if worth > 0.0 { 0.0 } else { extra[k] }
        extra_revenue[k] = if worth > 0.0 { 0.0 } else { extra_revenue[k] }
      }
    }
  }

  holds
}

// What each extra passenger brings in when a fare is opened, after the loss from buy-down. A fare
// that's expected to change nothing is taken at its price.
inline fn seat_worth(passengers: F32, revenue: F32, price: F32) -> F32 {
  if passengers > 0.0 { revenue / passengers } else if revenue == 0.0 { price } else { 0.0 }
}

// Littlewood's rule: keep one more seat while the chance of selling it, times the average dearer
// fare, is above `worth`. Demand is taken to be normal, with a variance that equals its mean.
inline fn seats_to_keep(worth: F32, demand: F32, revenue: F32) -> F32 {
  chance_unsold = 1.0 - worth * demand / revenue
  kept = demand + demand.sqrt() * normal_quantile(chance_unsold)
  if (revenue > 0.0) & (chance_unsold > 0.0) { kept } else { 0.0 }
}

// A fit that needs no logarithm, so that it vectorizes. It's within 0.02 for chances from 1% to
// 99%, and stops at 2.64 standard deviations.
inline fn normal_quantile(chance: F32) -> F32 {
  q = 2.0 * chance - 1.0
  q * (1.298_22 - 0.896_74 * q * q) / (1.0 - 0.848 * q * q)
}

inline fn at_least(x: F32, low: F32) -> F32 {
  if x > low { x } else { low }
}

inline fn at_most(x: F32, high: F32) -> F32 {
  if x < high { x } else { high }
}
