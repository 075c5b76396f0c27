// What one method did in one season, added up over any number of lanes.
pub data Totals {
  revenue: i128 = 0,       // In cents.
  sold: List<Int>,         // By fare, on that season's ladder.
  high_payers: F64 = 0.0,  // How many the forecasts expected of a departure, as the season ended.
}

// What the tickets at the cheapest `fares` are worth, in cents.
pub spec fn worth(prices: [u32], sold: [Int], fares: Int) -> Int {
  decreases fares

  if fares <= 0 { return 0 }
  worth(prices, sold, fares - 1) + (prices.get(fares - 1) else 0) * (sold.get(fares - 1) else 0)
}

// Whether the revenue is exactly the sum of the tickets.
pub spec fn Totals.is_exact(self, prices: [u32]) -> Bool {
  @sold.size == prices.size and @revenue == worth(prices, @sold, prices.size)
}

pub spec fn Totals.is_sum_of(self, a: Totals, b: Totals) -> Bool {
  @revenue == a.revenue + b.revenue
    and @sold.size == a.sold.size
    and every fare, count in @sold { count == a.sold[fare] + (b.sold.get(fare) else 0) }
}

pub fn Totals.new(fares: Size) -> Totals {
  claim result.revenue == 0
    and result.sold.size == fares
    and every count in result.sold { count == 0 }
  claim every prices: List<u32> {
    if prices.size == fares { result.is_exact(prices) }
  }

  Totals { sold: List.filled(fares, 0) }
}

pub fn Totals.add(edit self, other: Totals) {
  claim @is_sum_of(old self, other)
  claim every prices: List<u32> {
    if (old self).is_exact(prices) and other.is_exact(prices) { @is_exact(prices) }
  } by {
    worth_adds_up(prices, old @sold, other.sold, @sold, prices.size)
  }

  @revenue += other.revenue
  for fare, count in other.sold { @sold[fare] += count }
  @high_payers += other.high_payers
}

pub fn Totals.passengers(self) -> Int { @sold.sum() }

pub proof fn worth_adds_up(prices: [u32], a: [Int], b: [Int], both: [Int], fares: Int) {
  require fares <= a.size, fares <= b.size, fares <= both.size
  require every fare in 0..fares { both[fare] == a[fare] + b[fare] }
  claim worth(prices, both, fares) == worth(prices, a, fares) + worth(prices, b, fares)
  decreases fares

  if fares > 0 { worth_adds_up(prices, a, b, both, fares - 1) }
}
