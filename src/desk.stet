// Sells one airline's departure in 64 lanes, and has its forecasts learn from that.
part of block

// The space in which an airline sells a departure.
type Desk { seats: u16, sums: TierSums, limits: Limits, ledger: Ledger, left: [u16; lanes] }
  // No lane ever has more passengers than seats.
  claim every k in 0..lanes { @ledger.aboard(k) + @left[k] == @seats }

fn Desk.new(scenario: Scenario, ladder: Ladder) -> Desk {
  claim result.seats == scenario.seats

  Desk {
    seats: u16(scenario.seats),
    sums: TierSums(Tiers(ladder.prices)),
    limits: Limits(ladder.fares(scenario.fares)),
    ledger: Ledger(scenario.fares.size),
    left: [u16(scenario.seats); lanes],
  }
}

// An airline's first limits owe nothing to the customers, or to the shocks but for their prices.
pub proof fn a_new_desk_knows_no_customers(a: Scenario, b: Scenario, ladder: Ladder) {
  require a.seats == b.seats, identical(a.fares, b.fares)
  claim if Desk(a, ladder) returns first and Desk(b, ladder) returns second {
    identical(first, second)
  }
}

// Sells a leg, and learns from each period as it ends. That can't change the departure's later
// limits, which don't depend on what was expected of an earlier period.
simd fn Desk.sell(
  edit self,
  edit outlook: Outlook,
  leg: Leg,
  edit sold: [[u32; lanes]],
  see_sale: fn(Stretch, u16, Ledger),
) {
  // Every method meets the same travelers.
  proved require leg.is_drawn()

  claim @seats == old @seats
  claim every k in 0..lanes {
    flown(sold, k) <= flown(old sold, k) + if leg.is_last { @seats } else { 0 }
  }

  if leg.is_first {
    @sums.add_up(outlook)
    @limits.start_departure(@sums.beliefs(outlook))
  }

  for at, span in leg.spans {
    if has_seats(@left) {
      beliefs = @sums.beliefs(outlook)
      if span.first == 0 { @limits.start_period(beliefs, span.period, @left) }
      stretch = leg.demand.stretch(span, leg.marks.chunk(at, leg.sets))

      // So the claims of `sell_stretch` are about those travelers.
      prove every k in 0..lanes {
        stream = Stream(leg.block.seed, u32(leg.block.first_lane + k), leg.departure)
        stretch.shows(k, leg.demand.arrivals(stream, span.period, span.first, span.moments))
      }

      _ = booking.sell_stretch(
        stretch,
        edit @left,
        edit @ledger,
        rung => @limits.hold(beliefs, rung),
      )

      see_sale(stretch, u16(span.first), @ledger)
    }

    if span.ends_period {
      outlook.learn(span.period, edit @ledger)
      @ledger.end_period()
    }
  }

  if leg.is_last {
    outlook.end_departure()
    @ledger.end_departure(@seats, edit sold)
    @left = [@seats; lanes]
  }
}

inline fn has_seats(left: [u16; lanes]) -> Bool {
  claim result == any k in 0..lanes { left[k] > 0 }

  masks.bitmask_x32(k => left[k] | left[k + 32] != 0) != 0
}
