import random
import ./ledger { Entry }
import ./sales { Sales }
import ./samples

test "an average price is the one that dividing gives" (seed: u64) {
  var rng = random.new(seed)
  for _ in 0..2000 {
    near_power = (2 << rng.below(29)) + rng.below(3) - 1
    cents = F32(if rng.below(4) == 0 { near_power } else { 1 + rng.below(1 << rng.below(31)) })
    buyers = F32(1.0 + rng.float()).ldexp(rng.below(60) - 19)
    expect average_price(buyers, Price(cents)) == buyers * cents / buyers
    expect average_price(0.0, Price(cents)) == cents
  }
}

test "a fare is only taken to be closed if its limit closes it" (seed: u64) {
  var rng = random.new(seed), closed = 0
  for _ in 0..2000 {
    demand = F32(1.0 + rng.float()).ldexp(rng.below(20) - 4)
    edge = [1, 1 << 23, (1 << 24) - 20][rng.below(3)] + rng.below(20)
    unsold = F32(if rng.below(2) == 0 { edge } else { 1 + rng.below(1 << 24) }) / F32(1 << 24)
    keep = demand + demand.sqrt() * normal_quantile(unsold)
    expect not surely_keeps(keep.floor() + 1.0, demand, unsold)
    closed += Int(surely_keeps(keep.floor() - 1.0, demand, unsold))
  }

  expect closed > 1000
}

// Each lane learns from random sales, which leave some fares blank, and starts each period with a
// random number of seats. Limits that are no lower than those seats all mean the same.
test "each lane has the plain forecast's limits and high payers" (seed: u64) {
  scenario = samples.generated(seed, samples.Limits { periods: 7, fares: 6 })
  method = scenario.methods[Int(seed % 5)]
  (periods, fares) = (scenario.periods(), scenario.fares.size)
  var rng = random.new(seed), plain = Forecast.new<lanes>(scenario.fares)
  var outlook = Outlook(scenario, method), limits = Limits(scenario)
  for _ in 0..3 {
    plan = plain.plan()
    var sales = Sales.new<lanes>(periods, fares, 60)
    limits.start_departure(outlook)
    for period in 0..periods {
      var left = [u16(0); lanes]
      most = 1 + rng.below(20)
      for k in 0..lanes { left[k] = u16(rng.below(most + 1)) }
      limits.start_period(outlook, period, left)
      for fare, expected in plan.holds(period, left) {
        hold = limits.hold(outlook, fare)
        for k in 0..lanes { expect min(hold[k], left[k]) == min(expected[k], left[k]) }
      }

      var ledger = random_ledger(edit rng, fares)
      sales.periods[period] = ledger.fares
      outlook.learn(period, edit ledger)
    }

    outlook.end_departure()
    plain.learn(method, sales)
    for k, expected in outlook.high_payers() { expect expected == plain.high_payers(k) }
  }
}

fn random_ledger(edit rng: random.Rng, fares: Size) -> Ledger {
  var ledger = Ledger(fares, 60)
  for fare, edit sales in ledger.fares {
    entry = Entry {
      was_cheapest: rng.below(2) == 0,
      was_undercut: ledger.first < fare and rng.below(2) == 0,
    }

    ledger.entries[fare] = entry
    if entry.was_cheapest { ledger.first = min(ledger.first, fare) }
    for k in 0..lanes {
      if entry.was_cheapest {
        sales.moments_cheapest[k] = u16(rng.below(11))
        sales.as_cheapest[k] = u16(rng.below(Int(sales.moments_cheapest[k]) + 1))
      }

      if entry.was_undercut { sales.over_cheaper[k] = u16(rng.below(3)) }
    }
  }

  ledger
}
