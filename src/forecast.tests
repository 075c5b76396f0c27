import ./scenario { Money }

// Each fare is its price in dollars, and its opening forecast.
fn opening(fares: [(Int, List<F64>)]) -> Forecast<1> {
  Forecast.new<1>(fares.map(((dollars, expected)) => {
    Fare { name: "fare", price: Money.units(100 * dollars), opening_forecast: expected.map(x => x) }
  }))
}

fn Forecast.kept(self, seats: u16, period: Size) -> List<Int> {
  @holds(seats).periods[period].map(row => Int(row[0]))
}

fn normal_chance_below(z: F64) -> F64 { 0.5 * (1.0 + (z / F64(2).sqrt()).erf()) }

test "the normal quantile is as close as its comment says" {
  for step in -232..=232 {
    z = F64(step) / 100.0
    expect F64(normal_quantile(F32(normal_chance_below(z)))).is_near(z, 0.02)
  }
}

test "at half the price, the whole of the dearer demand is kept" {
  expect opening([(100, [80.0]), (200, [36.0])]).kept(100, 0) == [36, 0]
}

test "a period keeps seats only for the demand that's still to come" {
  forecast = opening([(100, [80.0, 10.0]), (200, [11.0, 25.0])])
  expect forecast.kept(100, 0) == [36, 0] and forecast.kept(100, 1) == [25, 0]
  expect forecast.high_payers(0) == 36.0
}

test "no demand keeps no seats, and a flood keeps no more than the cabin" {
  expect opening([(100, [0.0]), (200, [0.0]), (300, [0.0])]).kept(100, 0) == [0, 0, 0]
  expect opening([(100, [0.0]), (200, [36.0])]).kept(100, 0) == [36, 0]
  expect opening([(1, [0.0]), (10_000_000, [65_535.0])]).kept(65_535, 0) == [65_535, 0]
  expect opening([(100, [50.0])]).kept(100, 0) == [0]
}

test "limits match a seat-by-seat EMSR-b" (counts: [u8; 3], steps: [u8; 2]) {
  prices = [100, 110 + Int(steps[0]), 120 + Int(steps[0]) + Int(steps[1])]
  kept =
    opening([0, 1, 2].map(at => (prices[at], [F64(counts[at]) + 1.0].map(x => x)))).kept(999, 0)
  for fare in 0..2 {
    var demand = 0.0, revenue = 0.0, seats = 0
    for dearer in fare + 1..3 {
      demand += F64(counts[dearer]) + 1.0
      revenue += (F64(counts[dearer]) + 1.0) * F64(prices[dearer])
    }

    loop {
      chance_sold = normal_chance_below((demand - F64(seats) - 0.5) / demand.sqrt())
      if chance_sold * revenue / demand <= F64(prices[fare]) { break }
      seats += 1
    }

    expect (kept[fare] - seats).abs() <= 1  // The fitted quantile can round the other way.
  }
}

test "buy-down keeps more seats, and closes a fare that loses money" {
  (buyers, kept) = each((F32(108), 40), (F32(72), 100), (F32(30), 100))
  var forecast = opening([(100, [0.0]), (200, [36.0])])
  forecast.periods[0][0].buyers = [buyers]
  forecast.periods[0][1].loyal = [0.0]
  expect forecast.kept(100, 0) == [kept, 0]
}

test "a fare that loses money doesn't close a cheaper one that pays" {
  var forecast = opening([(100, [108.0]), (190, [36.0]), (200, [36.0])])
  for fare in 1..3 { forecast.periods[0][fare].loyal = [0.0] }
  expect forecast.kept(100, 0) == [40, 100, 0]
}
