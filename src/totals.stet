// What one method did in one season, added up over any number of lanes.
pub data Totals {
  revenue: i128 = 0,       // In cents.
  sold: List<Int>,         // By fare.
  high_payers: F64 = 0.0,  // How many the forecasts expected of a departure, as the season ended.
}

pub fn Totals.new(fares: Size) -> Totals { Totals { sold: List.filled(fares, 0) } }

pub fn Totals.add(edit self, other: Totals) {
  @revenue += other.revenue
  for fare, count in other.sold { @sold[fare] += count }
  @high_payers += other.high_payers
}

pub fn Totals.passengers(self) -> Int { @sold.sum() }
