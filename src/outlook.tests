import random
import ./sales { Sales }
import ./samples
import ./scenario { Money, Scenario }

test "an average price is the one that dividing gives" (seed: u64) {
  var rng = random.new(seed)
  for _ in 0..2000 {
    near_power = (2 << rng.below(29)) + rng.below(3) - 1
    cents = F32(if rng.below(4) == 0 { near_power } else { 1 + rng.below(1 << rng.below(31)) })
    buyers = F32(1.0 + rng.float()).ldexp(rng.below(60) - 19)
    expect average_price(buyers, cents) == buyers * cents / buyers
    expect average_price(0.0, cents) == cents
  }
}

test "a fare is only taken to be closed if its limit closes it" (seed: u64) {
  var rng = random.new(seed), closed = 0
  for _ in 0..2000 {
    demand = F32(1.0 + rng.float()).ldexp(rng.below(20) - 4)
    edge = [1, 1 << 23, (1 << 24) - 20][rng.below(3)] + rng.below(20)
    unsold = F32(if rng.below(2) == 0 { edge } else { 1 + rng.below(1 << 24) }) / F32(1 << 24)
    keep = demand + demand.sqrt() * normal_quantile(unsold)
    expect not surely_keeps(keep.floor() + 1.0, demand, unsold)
    closed += Int(surely_keeps(keep.floor() - 1.0, demand, unsold))
  }

  expect closed > 1000
}

test "each lane has the plain forecast's limits and high payers" (seed: u64) {
  sizes = samples.Sizes { periods: 7, fares: 6, moments: 60 }
  expect_plain_limits(samples.generated(seed, sizes), seed)
}

test "each lane has the plain limits where fares tie, or an F32 can't tell them apart" (seed: u64) {
  var scenario = samples.generated(seed, samples.Sizes { periods: 7, fares: 6, moments: 60 })
  var rng = random.new(~seed), cents = each(31_900, 999_000_000)
  for edit fare in scenario.fares {
    cents += [0, 0, 1, 20_000][rng.below(4)]
    fare.price = Money.units(cents)
  }

  expect_plain_limits(scenario, seed)
}

// Each lane learns from random sales, which leave some fares blank, and starts each period with a
// random number of seats. Limits that are no lower than those seats all mean the same.
fn expect_plain_limits(scenario: Scenario, seed: u64) {
  method = scenario.methods[Int(seed % 5)]
  (periods, fares) = (scenario.periods(), scenario.fares.size)
  var rng = random.new(seed), plain = List.filled(lanes, Forecast(scenario.fares))
  var outlook = Outlook(scenario.fares, 60, method), limits = Limits(scenario.fares)
  var sums = TierSums(Tiers(samples.listed_prices(scenario))), ledger = Ledger(fares)
  for _ in 0..3 {
    plans = plain.map(forecast => forecast.plan())
    var sales = List.filled(lanes, Sales(periods, fares, 60))
    sums.add_up(outlook)
    limits.start_departure(sums.beliefs(outlook))
    for period in 0..periods {
      var left = [u16(0); lanes]
      most = 1 + rng.below(20)
      for k in 0..lanes { left[k] = u16(rng.below(most + 1)) }
      limits.start_period(sums.beliefs(outlook), period, left)
      expected = List.filled_by(lanes, k => plans[k].holds(period, left[k]))
      for rung in 0..fares {
        hold = limits.hold(sums.beliefs(outlook), rung)
        for k in 0..lanes {
          expect min(hold[k], left[k]) == min(expected[k][rung], left[k])
        }
      }

      add_random_sales(edit rng, edit ledger, edit sales, period)
      outlook.learn(period, edit ledger)
      ledger.end_period()
    }

    outlook.end_departure()
    for k, edit forecast in plain { forecast.learn(method, sales[k]) }
    for k, expected in outlook.high_payers() { expect expected == plain[k].high_payers() }
  }
}

// Writes the same sales to a ledger and to each lane's plain record.
fn add_random_sales(edit rng: random.Rng, edit ledger: Ledger, edit plain: [Sales], period: Size) {
  for fare in 0..ledger.fares.size {
    var moments = [u8(0); lanes], bought = [u8(0); lanes]
    if ledger.first < fare and rng.below(2) == 0 {
      for k in 0..lanes { bought[k] = u8(rng.below(3)) }
      ledger.add_over_cheaper(fare, bought)
      for k in 0..lanes { plain[k].periods[period][fare].over_cheaper = bought[k] }
    }

    if rng.below(2) == 0 { continue }
    for k in 0..lanes {
      moments[k] = u8(rng.below(11))
      bought[k] = u8(rng.below(Int(moments[k]) + 1))
      edit sales = plain[k].periods[period][fare]
      (sales.moments_cheapest, sales.as_cheapest) = (moments[k], bought[k])
    }

    ledger.add_as_cheapest(fare, moments, bought)
  }
}
