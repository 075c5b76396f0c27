import random
import ./scenario { Money, Rule }

// Each fare is its price in dollars, and its opening forecast.
fn opening(fares: [(Int, List<F64>)]) -> Forecast {
  Forecast(fares.map(((dollars, expected)) => {
    Fare { name: "fare", price: Money.units(100 * dollars), opening_forecast: expected.map(x => x) }
  }))
}

// The seats that the plan keeps from each fare as a period starts, out of `seats`.
fn Forecast.kept(self, seats: u16, period: Size) -> List<Int> {
  @plan().periods[period].map(target => target.keep.round().to_int_clamped(0, seats)) + [0]
}

fn Forecast.holds(self, period: Size, left: u16) -> List<Int> {
  @plan().holds(period, left).map(hold => Int(hold))
}

fn normal_chance_below(z: F64) -> F64 { 0.5 * (1.0 + (z / F64(2).sqrt()).erf()) }

test "the normal quantile is as close as its comment says" {
  for step in -232..=232 {
    z = F64(step) / 100.0
    expect F64(normal_quantile(F32(normal_chance_below(z)))).is_near(z, 0.02)
  }
}

test "at half the price, the whole of the dearer demand is kept" {
  expect opening([(100, [80.0]), (200, [36.0])]).kept(100, 0) == [36, 0]
}

test "a period keeps seats only for the demand that's still to come" {
  forecast = opening([(100, [80.0, 10.0]), (200, [11.0, 25.0])])
  expect forecast.kept(100, 0) == [36, 0] and forecast.kept(100, 1) == [25, 0]
  expect forecast.high_payers() == 36.0
}

test "no demand keeps no seats, and a flood keeps no more than the cabin" {
  expect opening([(100, [0.0]), (200, [0.0]), (300, [0.0])]).kept(100, 0) == [0, 0, 0]
  expect opening([(100, [0.0]), (200, [36.0])]).kept(100, 0) == [36, 0]
  expect opening([(1, [0.0]), (10_000_000, [65_535.0])]).kept(65_535, 0) == [65_535, 0]
  expect opening([(100, [50.0])]).kept(100, 0) == [0]
}

test "limits match a seat-by-seat EMSR-b" (counts: [u8; 3], steps: [u8; 2]) {
  prices = [100, 110 + Int(steps[0]), 120 + Int(steps[0]) + Int(steps[1])]
  kept =
    opening([0, 1, 2].map(at => (prices[at], [F64(counts[at]) + 1.0].map(x => x)))).kept(999, 0)
  for fare in 0..2 {
    var demand = 0.0, revenue = 0.0, seats = 0
    for dearer in fare + 1..3 {
      demand += F64(counts[dearer]) + 1.0
      revenue += (F64(counts[dearer]) + 1.0) * F64(prices[dearer])
    }

    loop {
      chance_sold = normal_chance_below((demand - F64(seats) - 0.5) / demand.sqrt())
      if chance_sold * revenue / demand <= F64(prices[fare]) { break }
      seats += 1
    }

    expect (kept[fare] - seats).abs() <= 1  // The fitted quantile can round the other way.
  }
}

test "buy-down keeps more seats, and closes a fare that loses money" {
  (buyers, kept) = each((F32(108), 40), (F32(72), 100), (F32(30), 100))
  var forecast = opening([(100, [0.0]), (200, [36.0])])
  forecast.periods[0][0].buyers = buyers
  forecast.periods[0][1].loyal = 0.0
  expect forecast.kept(100, 0) == [kept, 0]
}

test "a fare that loses money doesn't close a cheaper one that pays" {
  var forecast = opening([(100, [108.0]), (190, [36.0]), (200, [36.0])])
  for fare in 1..3 { forecast.periods[0][fare].loyal = 0.0 }
  expect forecast.kept(100, 0) == [40, 100, 0]
}

test "no seat is kept for a high payer who will already have boarded" {
  // With 76 seats, the cheap fare closes halfway: 40 + 18 have boarded, and 18 are still to come.
  forecast = opening([(100, [80.0]), (200, [36.0])])
  expect forecast.holds(0, 76) == [18, 0]
  expect forecast.holds(0, 30) == [36, 0]
  expect forecast.holds(0, 500) == [0, 0]
}

test "a low forecast for a cheap fare loosens its limit, where EMSR-b keeps as many seats" {
  (cheap, hold) = each((90.0, 80), (30.0, 60), (5.0, 0))
  forecast = opening([(100, [cheap]), (200, [90.0])])
  expect forecast.kept(100, 0) == [90, 0] and forecast.holds(0, 100) == [hold, 0]
}

test "each fare's hold allows for the time that the cheaper ones took" {
  // Half the period sells 58 of the 70 seats. Then 8 more go in a quarter, which leaves 4.
  target = Target { keep: 28.0, dearer: 32.0, extra: 84.0 }
  next = Target { keep: 16.0, dearer: 16.0, extra: 16.0 }
  plan = Plan { tiers: Tiers([100, 200, 300]), periods: [[target, next]] }
  expect plan.holds(0, 70) == [12, 4, 0]
}

test "fares that cost the same to the cent have one target, and all take its hold" {
  (prices, holds): (List<u32>, List<u16>) = each(
    ([100, 100, 100, 200], [30, 30, 30, 0]),
    ([100, 100, 200, 200], [30, 30, 0, 0]),
    ([100, 200, 200, 200], [30, 0, 0, 0]),
    ([100, 200, 200, 300], [30, 20, 20, 0]),
    ([100, 100, 100, 100], [0, 0, 0, 0]),
    ([100, 999_999_998, 999_999_999, 1_000_000_000], [30, 20, 10, 0]),  // An F32 would tie these.
  )

  beliefs = List.filled(4, Belief { buyers: 1.0, loyal: 1.0 })
  tiers = Tiers(prices)
  count = Forecast { tiers, periods: [beliefs] }.plan().periods[0].size
  expect count == Set.of(prices).size - 1

  wanted = [30, 20, 10].map(seats => Target { keep: F32(seats), dearer: 0.0, extra: 1.0 })
  expect Plan { tiers, periods: [wanted[..count]] }.holds(0, 99) == holds
}

test "a tied fare that nobody is expected to buy leaves the limit as it was" (seed: u64) {
  var rng = random.new(seed)
  for _ in 0..50 {
    seats = 10 + rng.below(1 << rng.below(16))
    cheap = (1 + rng.below(500), [F64(seats) * (1.0 + rng.float()) * 0.9])
    dear = (cheap.0 + 1 + rng.below(500), [F64(seats) * rng.float()])
    tied = (cheap.0, [[0.0, 0.000_002][rng.below(2)]])  // A belief can fade this far.
    alone = opening([cheap, dear]).holds(0, u16(seats))[0]
    shared = opening([cheap, tied, dear]).holds(0, u16(seats))[0]
    expect (shared - alone).abs() <= 1  // Half a seat can round the other way.
  }
}

// Beliefs are drawn in quarters, which an F32 adds up exactly.
fn quarters_up_to(edit rng: random.Rng, most: F32) -> F32 {
  quarters = (4.0 * most).to_int() else panic("a belief is finite")
  F32(rng.below(quarters + 1)) / 4.0
}

fn any_belief(edit rng: random.Rng) -> Belief {
  buyers = quarters_up_to(edit rng, 60.0)
  loyal = if rng.below(3) == 0 { buyers } else { quarters_up_to(edit rng, 20.0) }
  Belief { buyers, loyal }
}

fn Forecast.prices_by_rung(self) -> List<u32> { @tiers.of_rung.map(tier => @tiers.prices[tier]) }

// Hands some of a fare's loyal buyers to a new fare just above it. How many would buy that one if
// it were the cheapest open can be anything, since it never is.
fn split_fare(edit forecast: Forecast, rung: Size, edit rng: random.Rng) {
  prices = forecast.prices_by_rung()
  forecast.tiers = Tiers(prices[..rung + 1] + prices[rung..])
  for edit beliefs in forecast.periods {
    moved = quarters_up_to(edit rng, min(beliefs[rung].buyers, beliefs[rung].loyal))
    beliefs[rung].buyers -= moved
    beliefs[rung].loyal -= moved
    beliefs.insert(rung + 1, Belief { ..any_belief(edit rng), loyal: moved })
  }
}

test "splitting fares into several at the same price changes no limit" (seed: u64) {
  var rng = random.new(seed), prices = List<u32>(), cents = 0
  for _ in 0..1 + rng.below(5) {
    cents += 1 + rng.below(20_000)
    prices.push(u32(cents))
  }

  var whole = Forecast {
    tiers: Tiers(prices),
    periods: List.filled(1 + rng.below(4), List<Belief>()),
  }

  for edit beliefs in whole.periods {
    for _ in prices { beliefs.push(any_belief(edit rng)) }
  }

  var split = copy whole
  for _ in 0..6 {
    split_fare(edit split, rng.below(split.tiers.of_rung.size), edit rng)
    (period, left) = (rng.below(whole.periods.size), u16(rng.below(300)))
    holds = whole.holds(period, left)
    expect split.holds(period, left)
      == split.prices_by_rung().map(price => holds[prices.count(other => other < price)])
  }
}

test "with seats to spare, tied fares are open if that earns more, and closed if less" (seed: u64) {
  var rng = random.new(seed)
  for _ in 0..50 {
    (cheap, dear) = (1 + rng.below(300), 301 + rng.below(300))
    var forecast = opening([(cheap, [0.0]), (cheap, [0.0]), (dear, [0.0])])
    for edit belief in forecast.periods[0] { belief = any_belief(edit rng) }
    [first, second, full] = forecast.periods[0] else panic("there are three fares")

    stay_at_full = min(full.loyal, full.buyers)
    if_open = (first.buyers + second.loyal) * F32(cheap) + stay_at_full * F32(dear)
    if_closed = full.buyers * F32(dear)
    for hold in forecast.holds(0, 1000)[..2] {
      if if_open != if_closed { expect (hold < 1000) == (if_open > if_closed) }
    }
  }
}

test "a fare that loses money stays closed in the largest empty cabin" {
  var forecast = opening([(100, [30.0]), (200, [36.0])])
  forecast.periods[0][1].loyal = 0.0
  expect forecast.holds(0, 65_535) == [65_535, 0]
}

// A period of 64 moments. The cheap fare sold 20 in the first half, beside 2 at the dear fare. The
// dear fare then sold 6 alone, and the cabin was full for the last quarter.
fn busy_departure() -> Sales {
  cheap = FareSales { moments_cheapest: 32, as_cheapest: 20, over_cheaper: 0 }
  dear = FareSales { moments_cheapest: 16, as_cheapest: 6, over_cheaper: 2 }
  Sales { moments: 64, periods: [[cheap, dear]] }
}

fn method(rule: Rule, memory: scenario.Count) -> Method {
  Method {
    name: "m",
    forecast: rule,
    memory,
    sell_up_percent: if rule is :sell_up { [50] } else { [] },
  }
}

// Returns the cheap fare's buyers, the dear fare's, and how many of those are loyal.
fn after_busy_departures(rule: Rule, count: Int) -> [F32; 3] {
  var forecast = opening([(100, [32.0]), (200, [16.0])])
  for _ in 0..count { forecast.learn(method(rule, 2), busy_departure()) }
  beliefs = forecast.periods[0]
  [beliefs[0].buyers, beliefs[1].buyers, beliefs[1].loyal]
}

test "each method's first step matches one worked by hand" {
  expect after_busy_departures(:fixed, 1) == [32.0, 16.0, 16.0]
  expect after_busy_departures(:sales, 1) == [26.0, 12.0, 12.0]
  expect after_busy_departures(:unconstrained, 1) == [34.0, 14.0, 14.0]
  expect after_busy_departures(:measured, 1) == [34.0, 17.0, 13.0]
  expect after_busy_departures(:sell_up, 1) == [33.375, 23.1875, 13.0]
}

test "each method settles where its own assumptions explain the sales" {
  (rule, settled) = each(
    (Rule.sales, [F32(20), 8.0, 8.0]),
    (Rule.unconstrained, [F32(40), 10.667, 10.667]),
    (Rule.measured, [F32(40), 24.0, 4.0]),
    (Rule.sell_up, [F32(40), 24.0, 4.0]),
  )

  for at, belief in after_busy_departures(rule, 200) { expect belief.is_near(settled[at], 0.001) }
}

test "each period has its own sell-up" {
  var forecast = opening([(100, [32.0, 32.0]), (200, [16.0, 16.0])]), sales = busy_departure()
  sales.periods.push(sales.periods[0])
  forecast.learn(Method { ..method(:sell_up, 2), sell_up_percent: [0, 50] }, sales)
  expect forecast.periods.map(beliefs => beliefs[1].buyers) == [14.5, 23.1875]
}

test "with no buyers, a forecast fades to exactly nothing" {
  rule = each(Rule.sales, Rule.unconstrained)
  var forecast = opening([(100, [32.0]), (200, [16.0])]), empty = Sales(1, 2, 64)
  empty.periods[0][0].moments_cheapest = 64
  for _ in 0..40 { forecast.learn(method(rule, 2), empty) }
  expect forecast.high_payers() == 0.0 and forecast.kept(100, 0) == [0, 0]
}
