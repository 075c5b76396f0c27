// What it means for a replay to follow the model of a sale, and what follows from that.
part of replay

// The model's sale of one period, after it has sold the earlier ones. Only the `holds` come from
// the forecast.
spec fn sale_of(
  seats: Int,
  demand: Demand,
  stream: Stream,
  holds: [List<u16>],
  period: Int,
) -> Sale {
  decreases period

  var left = seats
  if period > 0 {
    earlier = sale_of(seats, demand, stream, holds, period - 1)
    left = earlier.left(earlier.travelers.size)
  }

  Sale {
    holds: holds.get(period) else [],
    seats: left,
    travelers: demand.arrivals(stream, period, 0, demand.moments),
  }
}

spec fn Departure.has_sold(self, demand: Demand, stream: Stream, periods: Int) -> Bool {
  every period, fares in @sales.periods {
    sale = sale_of(@cabin.seats, demand, stream, @holds, period)
    every fare, sales in fares {
      sales.record()
        == if period < periods { sale.record(fare, demand.moments) } else { Record.blank() }
    }
  }
}

// A period's sale doesn't depend on the holds of later periods.
proof fn later_holds_come_later(
  seats: Int,
  demand: Demand,
  stream: Stream,
  holds: [List<u16>],
  more: [List<u16>],
  period: Int,
) {
  require 0 <= period < holds.size, holds.is_prefix_of(more)
  claim sale_of(seats, demand, stream, more, period)
    == sale_of(seats, demand, stream, holds, period)
  decreases period

  if period > 0 {
    later_holds_come_later(seats, demand, stream, holds, more, period - 1)
  }
}

// Whether fares that cost the same have one hold, so that they open and close together.
spec fn ties_agree(prices: [u32], holds: [u16]) -> Bool {
  holds.size == prices.size and every rung, price in prices {
    every other in 0..rung { prices[other] != price or holds[other] == holds[rung] }
  }
}

spec fn Departure.sale(self, holds: [u16], travelers: [Traveler]) -> Sale {
  Sale { holds, seats: @cabin.seats - @cabin.tickets.size, travelers }
}

// Whether this is what `before` becomes, by the model, in the first `moments` of a period's sale.
spec fn Departure.follows(self, before: Departure, period: Int, sale: Sale, moments: Int) -> Bool {
  (periods, earlier) = (@sales.periods, before.sales.periods)
  @cabin.seats == before.cabin.seats
    and @cabin.prices == before.cabin.prices
    and @cabin.tickets == before.cabin.tickets + sale.tickets(@cabin.prices, moments)
    and @cabin.seats - @cabin.tickets.size == sale.left(moments)
    and @sales.moments == before.sales.moments
    and 0 <= period < periods.size
    and periods == earlier.with_item_at(period, periods[period])
    and periods[period].size == earlier[period].size
    and every fare, sales in periods[period] {
      sales.record() == earlier[period][fare].record().plus(sale.record(fare, moments))
    }
}

// Sells a departure to two different crowds. If they buy the same tickets in the same moments, the
// airline ends with the same record, and so learns the same. This is here for its claim.
pub fn shows_only_the_purchases(
  start: Departure,
  plan: Plan,
  crowds: [(List<Traveler>, List<Traveler>)],
) -> ProofOnly<Bool> {
  claim result

  var a = copy start, b = copy start
  spec var buy_alike = true
  for period, crowd in crowds {
    // Equal records get equal holds, so the next period starts the same for both.
    invariant if buy_alike { a == b }

    (holds_a, holds_b) = (a.holds_of(plan, period), b.holds_of(plan, period))
    spec sale_a = a.sale(holds_a, crowd.0)
    spec sale_b = b.sale(holds_b, crowd.1)
    spec buy_alike = buy_alike and sale_a.has_purchases_of(sale_b)
    a.sell_period(period, holds_a, crowd.0)
    b.sell_period(period, holds_b, crowd.1)
    prove if buy_alike { a == b } by {
      model.only_purchases_are_recorded(sale_a, sale_b, crowd.0.size)
    }
  }

  proof_only(if buy_alike { a == b })
}
