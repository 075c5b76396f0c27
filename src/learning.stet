// The forecasting methods. Each moves its beliefs toward what one departure's sales showed.
part of forecast

pub simd fn Forecast.learn(edit self, method: Method, sales: Sales<n>) {
  pace = Pace { gain: 1.0 / F32(method.memory), per_moment: 1.0 / F32(sales.moments) }
  for period, edit beliefs in @periods {
    seen = sales.periods[period]
    match method.forecast {
      :fixed => {}
      :sales => learn_sales(edit beliefs, seen, pace)
      :unconstrained => learn_unconstrained(edit beliefs, seen, pace)
      :measured => learn_measured(edit beliefs, seen, pace)
      :sell_up => {
        sell_up = F32(method.sell_up_percent[period]) / 100.0
        learn_sell_up(edit beliefs, seen, pace, sell_up)
      }
    }
  }
}

data Pace { gain: F32, per_moment: F32 }

// Returns a belief after a departure that sold `surprise` more than it expected.
inline fn Pace.corrected(self, belief: F32, surprise: F32) -> F32 {
  moved = belief + @gain * surprise

  // A belief that fades forever would become a subnormal float, which is very slow.
  if moved > 0.000_001 { moved } else { 0.0 }
}

inline fn Pace.share_of_period(self, moments: u16) -> F32 { F32(moments) * @per_moment }

// Takes each fare's sales to be its demand.
inline fn learn_sales<n>(edit beliefs: [Belief<n>], seen: [FareSales<n>], pace: Pace) {
  for fare, edit belief in beliefs {
    sales = seen[fare]
    for k in 0..n {
      belief.buyers[k] = pace.corrected(belief.buyers[k], F32(sales.sold(k)) - belief.buyers[k])
      belief.loyal[k] = belief.buyers[k]
    }
  }
}

// Allows for the time that a fare was closed, but still takes each fare to have its own customers.
inline fn learn_unconstrained<n>(edit beliefs: [Belief<n>], seen: [FareSales<n>], pace: Pace) {
  var moments_open = [u16(0); n]
  for fare, edit belief in beliefs {
    sales = seen[fare]
    for k in 0..n {
      moments_open[k] += sales.moments_cheapest[k]
      expected = belief.buyers[k] * pace.share_of_period(moments_open[k])
      belief.buyers[k] = pace.corrected(belief.buyers[k], F32(sales.sold(k)) - expected)
      belief.loyal[k] = belief.buyers[k]
    }
  }
}

// Measures buy-down, by comparing what a fare sells with and without a cheaper one beside it.
inline fn learn_measured<n>(edit beliefs: [Belief<n>], seen: [FareSales<n>], pace: Pace) {
  learn_loyal(edit beliefs, seen, pace)
  for fare, edit belief in beliefs {
    sales = seen[fare]
    for k in 0..n {
      expected = belief.buyers[k] * pace.share_of_period(sales.moments_cheapest[k])
      belief.buyers[k] = pace.corrected(belief.buyers[k], F32(sales.as_cheapest[k]) - expected)
    }
  }
}

// Forecasts one pool of shoppers who want the cheapest fare, and assumes that the share `sell_up`
// of those who'd pay one fare would also pay the next. The pool is the cheapest fare's buyers.
inline fn learn_sell_up<n>(
  edit beliefs: [Belief<n>],
  seen: [FareSales<n>],
  pace: Pace,
  sell_up: F32,
) {
  learn_loyal(edit beliefs, seen, pace)

  pool = beliefs[0].buyers
  var surprise = [F32(0); n], willing = F32(1)
  for fare, belief in beliefs {
    sales = seen[fare]
    for k in 0..n {
      buyers = pool[k] * willing + if fare == 0 { 0.0 } else { belief.loyal[k] }
      expected = buyers * pace.share_of_period(sales.moments_cheapest[k])
      surprise[k] += F32(sales.as_cheapest[k]) - expected
    }

    willing *= sell_up
  }

  willing = 1.0
  for fare, edit belief in beliefs {
    for k in 0..n {
      shoppers = at_least(pool[k] + surprise[k], 0.0) * willing
      buyers = shoppers + if fare == 0 { 0.0 } else { belief.loyal[k] }
      belief.buyers[k] = pace.corrected(belief.buyers[k], buyers - belief.buyers[k])
    }

    willing *= sell_up
  }
}

inline fn learn_loyal<n>(edit beliefs: [Belief<n>], seen: [FareSales<n>], pace: Pace) {
  var moments_undercut = [u16(0); n]
  for fare, edit belief in beliefs {
    sales = seen[fare]
    for k in 0..n {
      expected = belief.loyal[k] * pace.share_of_period(moments_undercut[k])
      belief.loyal[k] = pace.corrected(belief.loyal[k], F32(sales.over_cheaper[k]) - expected)
      moments_undercut[k] += sales.moments_cheapest[k]
    }
  }
}
