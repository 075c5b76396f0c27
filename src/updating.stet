// Learns from one period's sales, as learning.stet does. A belief that met no sales, and expected
// none, is left alone.
part of outlook

// Call this for each period in turn, and then `end_departure`.
pub inline fn Outlook.learn(edit self, period: Size, edit ledger: Ledger) {
  claim ledger.has_passengers_of(old ledger)

  if @method.forecast is :fixed { return }

  // Only an opening forecast can be so small that it goes to zero with nothing to correct it.
  if not @has_learned { ledger.show_all() }

  pace = @pace
  edit buyers = @buyers.chunk(period, @fare_count)
  match @method.forecast {
    :fixed => {}
    :sales => learn_sales(edit buyers, ledger, pace)
    :unconstrained => learn_unconstrained(edit buyers, ledger, pace)
    :measured => learn_measured(edit buyers, edit @loyal.chunk(period, @fare_count), ledger, pace)
    :sell_up => {
      sell_up = F32(@method.sell_up_percent[period]) / 100.0
      learn_sell_up(edit buyers, edit @loyal.chunk(period, @fare_count), ledger, pace, sell_up)
    }
  }
}

pub fn Outlook.end_departure(edit self) { @has_learned = @method.forecast is not :fixed }

data Pace { gain: F32, per_moment: F32 }

inline fn Pace.corrected(self, belief: F32, surprise: F32) -> F32 {
  without_traces(belief + @gain * surprise)
}

// Corrects a belief that expected some sales and met none.
inline fn Pace.faded(self, belief: F32, expected: F32) -> F32 {
  without_traces(belief - @gain * expected)
}

// Every belief that has been learned is either 0 or above this.
const least_belief: F32 = 0.000_001

inline fn without_traces(belief: F32) -> F32 {
  if belief > least_belief { belief } else { 0.0 }
}

inline fn sold(sales: LaneSales, k: Size) -> F32 {
  F32(u32(sales.as_cheapest[k]) + sales.over_cheaper[k])
}

simd fn learn_sales(edit buyers: [Row], ledger: Ledger, pace: Pace) {
  for rung, edit belief in buyers {
    if ledger.entries[rung].is_blank() {
      for k in 0..lanes { belief[k] = pace.faded(belief[k], belief[k]) }
    } else {
      sales = ledger.fares[rung]
      for k in 0..lanes {
        belief[k] = pace.corrected(belief[k], sold(sales, k) - belief[k])
      }
    }
  }
}

simd fn learn_unconstrained(edit buyers: [Row], ledger: Ledger, pace: Pace) {
  var moments_open = [F32(0); lanes], share = [F32(0); lanes]
  for rung in ledger.first..buyers.size {
    edit belief = buyers[rung]
    if ledger.entries[rung].is_blank() {
      for k in 0..lanes { belief[k] = pace.faded(belief[k], belief[k] * share[k]) }
      continue
    }

    sales = ledger.fares[rung]
    for k in 0..lanes {
      moments_open[k] += F32(sales.moments_cheapest[k])
      share[k] = moments_open[k] * pace.per_moment
      belief[k] = pace.corrected(belief[k], sold(sales, k) - belief[k] * share[k])
    }
  }
}

simd fn learn_measured(edit buyers: [Row], edit loyal: [Row], ledger: Ledger, pace: Pace) {
  var undercut = Undercut { moments: [0.0; lanes], share: [0.0; lanes] }
  for rung in ledger.first..buyers.size {
    undercut.learn_loyal(edit loyal[rung], ledger, rung, pace)
    if not ledger.entries[rung].was_cheapest { continue }

    sales = ledger.fares[rung]
    edit belief = buyers[rung]
    for k in 0..lanes {
      moments = F32(sales.moments_cheapest[k])
      undercut.add(k, moments, pace)
      expected = belief[k] * (moments * pace.per_moment)
      belief[k] = pace.corrected(belief[k], F32(sales.as_cheapest[k]) - expected)
    }
  }
}

const nobody: Row = [0.0; lanes]

// Nobody counts as loyal to the cheapest fare. Its belief is kept, since a shock may undercut it.
simd fn learn_sell_up(
  edit buyers: [Row],
  edit loyal: [Row],
  ledger: Ledger,
  pace: Pace,
  sell_up: F32,
) {
  var undercut = Undercut { moments: [0.0; lanes], share: [0.0; lanes] }
  var surprise = [F32(0); lanes], willing = F32(1)
  for _ in 0..ledger.first { willing *= sell_up }
  pool = buyers[0]
  for rung in ledger.first..buyers.size {
    undercut.learn_loyal(edit loyal[rung], ledger, rung, pace)
    if ledger.entries[rung].was_cheapest {
      sales = ledger.fares[rung]
      steady = if rung == 0 { nobody[..] } else { loyal[rung][..] }
      for k in 0..lanes {
        moments = F32(sales.moments_cheapest[k])
        undercut.add(k, moments, pace)
        expected = (pool[k] * willing + steady[k]) * (moments * pace.per_moment)
        surprise[k] += F32(sales.as_cheapest[k]) - expected
      }
    }

    willing *= sell_up
  }

  var shoppers = [F32(0); lanes]
  for k in 0..lanes { shoppers[k] = at_least(pool[k] + surprise[k], 0.0) }

  willing = 1.0
  for rung, edit belief in buyers {
    steady = if rung == 0 { nobody[..] } else { loyal[rung][..] }
    for k in 0..lanes {
      belief[k] = pace.corrected(belief[k], shoppers[k] * willing + steady[k] - belief[k])
    }

    willing *= sell_up
  }
}

// How long a cheaper fare than the present one was open, and that as a share of the period.
data Undercut { moments: Row, share: Row }

inline fn Undercut.add(edit self, k: Size, moments: F32, pace: Pace) {
  @moments[k] += moments
  @share[k] = @moments[k] * pace.per_moment
}

inline fn Undercut.learn_loyal(self, edit loyal: Row, ledger: Ledger, rung: Size, pace: Pace) {
  if ledger.entries[rung].was_undercut {
    sales = ledger.fares[rung]
    for k in 0..lanes {
      loyal[k] = pace.corrected(loyal[k], F32(sales.over_cheaper[k]) - loyal[k] * @share[k])
    }
  } else {
    for k in 0..lanes { loyal[k] = pace.faded(loyal[k], loyal[k] * @share[k]) }
  }
}
