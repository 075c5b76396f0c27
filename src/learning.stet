// The forecasting methods. Each moves its beliefs toward what one departure's sales showed.
part of forecast

pub fn Forecast.learn(edit self, method: Method, sales: Sales) {
  pace = Pace { gain: 1.0 / F32(method.memory), per_moment: 1.0 / F32(sales.moments) }
  for period, edit beliefs in @periods {
    seen = sales.periods[period]
    match method.forecast {
      :fixed => {}
      :sales => learn_sales(edit beliefs, seen, pace)
      :unconstrained => learn_unconstrained(edit beliefs, seen, pace)
      :measured => learn_measured(edit beliefs, seen, pace)
      :sell_up => {
        sell_up = F32(method.sell_up_percent[period]) / 100.0
        learn_sell_up(edit beliefs, seen, pace, sell_up)
      }
    }
  }
}

data Pace { gain: F32, per_moment: F32 }

// Returns a belief after a departure that sold `surprise` more than it expected.
fn Pace.corrected(self, belief: F32, surprise: F32) -> F32 {
  moved = belief + @gain * surprise

  // A belief that fades forever would become a subnormal float, which is very slow.
  if moved > 0.000_001 { moved } else { 0.0 }
}

fn Pace.share_of_period(self, moments: u16) -> F32 { F32(moments) * @per_moment }

// Takes each fare's sales to be its demand.
fn learn_sales(edit beliefs: [Belief], seen: [FareSales], pace: Pace) {
  for rung, edit belief in beliefs {
    sales = seen[rung]
    belief.buyers = pace.corrected(belief.buyers, F32(sales.sold()) - belief.buyers)
    belief.loyal = belief.buyers
  }
}

// Allows for the time that a fare was closed, but still takes each fare to have its own customers.
fn learn_unconstrained(edit beliefs: [Belief], seen: [FareSales], pace: Pace) {
  var moments_open = u16(0)
  for rung, edit belief in beliefs {
    sales = seen[rung]
    moments_open += sales.moments_cheapest
    expected = belief.buyers * pace.share_of_period(moments_open)
    belief.buyers = pace.corrected(belief.buyers, F32(sales.sold()) - expected)
    belief.loyal = belief.buyers
  }
}

// Measures buy-down, by comparing what a fare sells with and without a cheaper one beside it.
fn learn_measured(edit beliefs: [Belief], seen: [FareSales], pace: Pace) {
  learn_loyal(edit beliefs, seen, pace)
  for rung, edit belief in beliefs {
    sales = seen[rung]
    expected = belief.buyers * pace.share_of_period(sales.moments_cheapest)
    belief.buyers = pace.corrected(belief.buyers, F32(sales.as_cheapest) - expected)
  }
}

// Forecasts one pool of shoppers who want the cheapest fare, and assumes that the share `sell_up`
// of those who'd pay one fare would also pay the next. The pool is the cheapest fare's buyers.
fn learn_sell_up(edit beliefs: [Belief], seen: [FareSales], pace: Pace, sell_up: F32) {
  learn_loyal(edit beliefs, seen, pace)

  pool = beliefs[0].buyers
  var surprise = F32(0), willing = F32(1)
  for rung, belief in beliefs {
    sales = seen[rung]
    buyers = pool * willing + if rung == 0 { 0.0 } else { belief.loyal }
    expected = buyers * pace.share_of_period(sales.moments_cheapest)
    surprise += F32(sales.as_cheapest) - expected
    willing *= sell_up
  }

  willing = 1.0
  for rung, edit belief in beliefs {
    shoppers = at_least(pool + surprise, 0.0) * willing
    buyers = shoppers + if rung == 0 { 0.0 } else { belief.loyal }
    belief.buyers = pace.corrected(belief.buyers, buyers - belief.buyers)
    willing *= sell_up
  }
}

fn learn_loyal(edit beliefs: [Belief], seen: [FareSales], pace: Pace) {
  var moments_undercut = u16(0)
  for rung, edit belief in beliefs {
    sales = seen[rung]
    expected = belief.loyal * pace.share_of_period(moments_undercut)
    belief.loyal = pace.corrected(belief.loyal, F32(sales.over_cheaper) - expected)
    moments_undercut += sales.moments_cheapest
  }
}
