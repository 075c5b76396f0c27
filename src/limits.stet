// Works out a period's holds one fare at a time, as the sale reaches each. In most periods it never
// reaches the dearer ones.
part of outlook

// The demand that's still to come is added up once for each group of this many periods, and the
// rest of a group's is added as it's needed. Saving it for every period would overflow the cache.
const group_size = 4

// What EMSR-b weighs for one fare. A method with no buy-down only fills in the first three.
data Weighing {
  demand: Row,   // The dearer demand that's still to come.
  revenue: Row,  // What that would pay.
  dearer: Row,   // The period's passengers if the fare is closed.
  extra: Row,    // How many more it has if the fare is open.
  gain: Row,     // A seat at this fare is worth `gain / passengers`.
  passengers: Row,
}

// The space in which a departure's limits are worked out.
pub type Limits {
  prices: List<F32>,
  opening: Plan<1>,         // Every lane has this plan until it has learned something.
  later_buyers: List<Row>,  // By group and then by fare, the sum over all later groups.
  later_loyal: List<Row>,
  weighings: List<Weighing>,
  holds: List<[u16; lanes]>,
  period: Size = 0,
  known: Size = 0,  // How many of the period's holds have been worked out.
  seats: Row,       // The seats that are expected to be left when the last of those fares closes.
  passed: Row,      // The share of the period that will have passed by then.
}

pub fn Limits.new(scenario: Scenario) -> Limits {
  fares = scenario.fares.size
  zeros = [F32(0); lanes]
  sums = List.filled(scenario.periods().ceil_div(group_size) * fares, zeros)
  blank = Weighing {
    demand: zeros,
    revenue: zeros,
    dearer: zeros,
    extra: zeros,
    gain: zeros,
    passengers: zeros,
  }

  Limits {
    prices: scenario.fares.map(fare => F32(fare.price.units)),
    opening: Forecast.new<1>(scenario.fares).plan(),
    later_buyers: sums,
    later_loyal: sums,
    weighings: List.filled(fares - 1, blank),
    holds: List.filled(fares, [u16(0); lanes]),
    seats: zeros,
    passed: zeros,
  }
}

pub inline fn Limits.start_departure(edit self, outlook: Outlook) {
  if not outlook.has_learned { return }
  add_up_groups(outlook.buyers, outlook.fares, edit @later_buyers)
  add_up_groups(outlook.loyal, outlook.fares, edit @later_loyal)
}

// The last group's sums stay at zero.
simd fn add_up_groups(beliefs: [Row], fares: Size, edit later: [Row]) {
  for group in reverse 1..beliefs.size.ceil_div(group_size * fares) {
    periods = beliefs.chunk_up_to(group, group_size * fares)
    for fare in 1..fares {
      var sum = copy later[group * fares + fare]
      add_periods(periods, fares, fare, edit sum)
      later[(group - 1) * fares + fare] = sum
    }
  }
}

// Adds a fare's beliefs in some periods, with the latest first.
inline fn add_periods(periods: [Row], fares: Size, fare: Size, edit sum: Row) {
  var at = periods.size - fares + fare
  while at >= 0 {
    row = periods[at]
    for k in 0..lanes { sum[k] += row[k] }
    at -= fares
  }
}

// Starts a period that has `left` seats. An outlook mustn't yet have learned from it, or from any
// later period of the departure.
pub inline fn Limits.start_period(edit self, outlook: Outlook, period: Size, left: [u16; lanes]) {
  (@period, @known, @passed) = (period, 0, [0.0; lanes])
  for k in 0..lanes { @seats[k] = F32(left[k]) }
  if not outlook.has_learned { return }

  (fares, group) = (outlook.fares, period / group_size)
  (from, to) = (period * fares, min((group + 1) * group_size * fares, outlook.buyers.size))
  buyers = Ahead { periods: outlook.buyers[from..to], later: @later_buyers.chunk(group, fares) }
  if outlook.loyal.is_empty() {
    weigh_loyal_buyers(@prices, buyers, edit @weighings)
  } else {
    loyal = Ahead { periods: outlook.loyal[from..to], later: @later_loyal.chunk(group, fares) }
    weigh_with_buy_down(@prices, buyers, loyal, edit @weighings)
  }
}

// The beliefs of the present period and the rest of its group, and the sums of the later groups.
data Ahead { periods: [Row], later: [Row] }

simd fn weigh_loyal_buyers(prices: [F32], buyers: Ahead, edit weighings: [Weighing]) {
  var demand = [F32(0); lanes], revenue = [F32(0); lanes], dearer = [F32(0); lanes]
  for fare, edit weighing in reverse weighings {
    (next, next_price) = (buyers.periods[fare + 1], prices[fare + 1])
    var ahead = copy buyers.later[fare + 1]
    add_periods(buyers.periods, prices.size, fare + 1, edit ahead)
    for k in 0..lanes {
      demand[k] += ahead[k]
      revenue[k] += ahead[k] * next_price
      dearer[k] += next[k]
    }

    weighing.demand = demand
    weighing.revenue = revenue
    weighing.dearer = dearer
  }
}

simd fn weigh_with_buy_down(
  prices: [F32],
  buyers: Ahead,
  loyal: Ahead,
  edit weighings: [Weighing],
) {
  // This takes two passes, since one would have more sums than there are registers.
  var demand = [F32(0); lanes], revenue = [F32(0); lanes]
  for fare, edit weighing in reverse weighings {
    next_price = prices[fare + 1]
    var all_buyers = copy buyers.later[fare + 1], all_loyal = copy loyal.later[fare + 1]
    add_periods(buyers.periods, prices.size, fare + 1, edit all_buyers)
    add_periods(loyal.periods, prices.size, fare + 1, edit all_loyal)
    for k in 0..lanes {
      weighing.demand[k] = all_buyers[k] + demand[k]
      weighing.revenue[k] = all_buyers[k] * next_price + revenue[k]
      demand[k] += all_loyal[k]
      revenue[k] += all_loyal[k] * next_price
    }
  }

  var loyal_now = [F32(0); lanes], passengers = [F32(0); lanes], gain = [F32(0); lanes]
  for fare, edit weighing in reverse weighings {
    (price, next_price) = (prices[fare], prices[fare + 1])
    here = buyers.periods[fare]
    next = buyers.periods[fare + 1]
    next_loyal = loyal.periods[fare + 1]
    for k in 0..lanes {
      buy_down = at_least(next[k] - next_loyal[k], 0.0)
      extra = here[k] - buy_down
      weighing.dearer[k] = next[k] + loyal_now[k]
      weighing.extra[k] = extra
      loyal_now[k] += next_loyal[k]

      more = passengers[k] + extra
      gained = gain[k] + (here[k] * price - buy_down * next_price)
      weighing.passengers[k] = more
      weighing.gain[k] = gained

      // Beliefs are never small enough for a positive gain to be worth 0 a seat.
      is_worth_opening = if more > 0.0 { gained > 0.0 } else { gained == 0.0 }
      passengers[k] = if is_worth_opening { 0.0 } else { more }
      gain[k] = if is_worth_opening { 0.0 } else { gained }
    }
  }
}

// Returns the seats to keep back from a fare. The fares below it have to have been asked for.
pub inline fn Limits.hold(edit self, outlook: Outlook, fare: Size) -> [u16; lanes] {
  if fare == @known and fare < @weighings.size { @add_hold(outlook) }
  @holds[fare]
}

simd fn Limits.add_hold(edit self, outlook: Outlook) {
  (fare, price) = (@known, @prices[@known])
  if not outlook.has_learned {
    target = @opening.periods[@period][fare]
    @pace([target.keep[0]; lanes], [target.dearer[0]; lanes], [target.extra[0]; lanes])
    return
  }

  weighing = @weighings[fare]
  var worth = [F32(0); lanes]
  if outlook.loyal.is_empty() {
    buyers = outlook.buyers[@period * outlook.fares + fare]
    for k in 0..lanes {
      worth[k] = if buyers[k] > 0.0 { buyers[k] * price / buyers[k] } else { price }
    }

    @pace(seats_to_keep(worth, weighing), weighing.dearer, buyers)
  } else {
    for k in 0..lanes {
      (gain, passengers) = (weighing.gain[k], weighing.passengers[k])
      worth[k] = if passengers > 0.0 {
        gain / passengers
      } else if gain == 0.0 {
        price
      } else {
        0.0
      }
    }

    var keep = seats_to_keep(worth, weighing)
    for k in 0..lanes {
      keep[k] = if worth[k] > 0.0 { keep[k] } else { F32.infinity() }
    }

    @pace(keep, weighing.dearer, weighing.extra)
  }
}

inline fn seats_to_keep(worth: Row, weighing: Weighing) -> Row {
  var chance = [F32(0); lanes], spread = [F32(0); lanes], keep = [F32(0); lanes]
  for k in 0..lanes {
    chance[k] = 1.0 - worth[k] * weighing.demand[k] / weighing.revenue[k]
  }

  for k in 0..lanes { spread[k] = weighing.demand[k].sqrt() }
  for k in 0..lanes {
    // With no demand, the chance is NaN.
    kept = weighing.demand[k] + spread[k] * normal_quantile(chance[k])
    keep[k] = if chance[k] > 0.0 { kept } else { 0.0 }
  }

  keep
}

inline fn normal_quantile(chance: F32) -> F32 {
  q = 2.0 * chance - 1.0
  q * (1.298_22 - 0.896_74 * q * q) / (1.0 - 0.848 * q * q)
}

// Follows the period, as pacing.stet does, until the next fare is expected to close.
inline fn Limits.pace(edit self, keep: Row, dearer: Row, extra: Row) {
  edit hold = @holds[@known]
  for k in 0..lanes {
    surplus = @seats[k] - (keep[k] - @passed[k] * dearer[k])
    rest = 1.0 - @passed[k]
    lasts = if surplus < rest * extra[k] { surplus / extra[k] } else { rest }
    open_for = if surplus > 0.0 { lasts } else { 0.0 }
    @passed[k] += open_for
    @seats[k] -= open_for * (dearer[k] + extra[k])
    needed = keep[k] - @passed[k] * dearer[k]
    hold[k] = u16((needed + 0.5).to_int_clamped(0, 65_535))
  }

  @known += 1
}
