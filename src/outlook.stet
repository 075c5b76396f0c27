// The forecasts of 64 lanes, and the limits that follow from them.
//
// It gives exactly the answers of forecast.stet, which explains the methods, but skips the work
// that can't change them. Floats are computed in the same order here as there.
part updating, ties, limits, proofs/limits

import masks
import ./forecast { Forecast, Plan }
import ./ledger { LaneSales, Ledger }
import ./marks { lanes }
import ./scenario { Count, Fare, Method }
import ./tariff { Ladder }
import ./tiers { Tiers }

type Row = [F32; lanes]

pub type Outlook {
  method: Method,
  pace: Pace,
  fare_count: Size,
  rungs: List<Size>,  // The rung of each of the scenario's fares, as in a `Ladder`.
  buyers: List<Row>,  // By period, and then by rung. It's empty if the method never learns.
  loyal: List<Row>,   // The same. It's empty if the method takes all buyers to be loyal.
  opening_high_payers: F64,
  has_learned: Bool = false,
}

// Don't give this the whole scenario, which says what the customers would pay.
pub fn Outlook.new(fares: [Fare], moments_per_period: Count, take method: Method) -> Outlook {
  rows = if method.forecast is :fixed { 0 } else { fares[0].opening_forecast.size * fares.size }
  buyers = List.filled_by(rows, at => {
    [F32(fares[at % fares.size].opening_forecast[at / fares.size]); lanes]
  })

  loyal = if method.forecast is :measured | :sell_up { copy buyers } else { List<Row>() }
  pace = Pace { gain: 1.0 / F32(method.memory), per_moment: 1.0 / F32(moments_per_period) }
  opening_high_payers = Forecast(fares).high_payers()
  rungs = List.filled_by(fares.size, at => Size(at))
  Outlook { method, pace, fare_count: fares.size, rungs, buyers, loyal, opening_high_payers }
}

// Call this as each season starts. What's believed of each fare moves with it, and stays as it is.
pub fn Outlook.reprice(edit self, ladder: Ladder, listed: [Fare]) {
  if @rungs == ladder.rungs { return }

  for period in 0..@buyers.size / @fare_count {
    ladder.rearrange(edit @buyers.chunk(period, @fare_count), @rungs)
    if not @loyal.is_empty() {
      ladder.rearrange(edit @loyal.chunk(period, @fare_count), @rungs)
    }
  }

  @rungs = ladder.rungs
  @opening_high_payers = Forecast(ladder.fares(listed)).high_payers()
}

// Returns how many travelers a departure is expected to have who'd pay more than the cheapest fare.
pub simd fn Outlook.high_payers(self) -> [F64; lanes] {
  if not @has_learned { return [@opening_high_payers; lanes] }

  loyal = @loyal_buyers()
  var totals = [0.0; lanes]
  for first in 0..@buyers.size by @fare_count {
    for rung in 1..@fare_count {
      row = if rung == 1 { @buyers[first + rung] } else { loyal[first + rung] }
      for k in 0..lanes { totals[k] += F64(row[k]) }
    }
  }

  totals
}

inline fn Outlook.loyal_buyers(self) -> [Row] {
  if @loyal.is_empty() { @buyers[..] } else { @loyal[..] }
}

inline fn at_least(x: F32, low: F32) -> F32 {
  if x > low { x } else { low }
}
