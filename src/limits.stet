// Works out a period's holds one tier at a time, as the sale reaches each. In most periods it never
// reaches the dearer ones.
part of outlook

// The demand that's still to come is added up once for each group of this many periods, and the
// rest of a group's is added as it's needed. Saving it for every period would overflow the cache.
const group_size = 4

// What EMSR-b weighs for one tier. A method with no buy-down leaves out `worth`.
data Weighing {
  demand: Row,   // The dearer demand that's still to come.
  revenue: Row,  // What that would pay.
  dearer: Row,   // The period's passengers if the tier is closed.
  worth: Row,    // What each extra passenger brings in if it's open.
}

// The space in which a departure's limits are worked out. All that it keeps is by tier.
pub type Limits {
  prices: List<F32>,
  opening: Plan,            // Every lane has this plan until it has learned something.
  later_buyers: List<Row>,  // By group and then by tier, the sum over all later groups.
  later_loyal: List<Row>,
  weighings: List<Weighing>,
  holds: List<[u16; lanes]>,
  period: Size = 0,

  // How far the period has been worked out.
  known: Size = 0,  // How many tiers have their holds.
  all_closed: Bool = true,  // Whether those tiers are closed in every lane.
  unsold: Row,  // For the next tier, the chance that the last seat worth keeping goes unsold.
  spread: Row,  // The root of its demand. It isn't worked out while `all_closed`.
  seats: Row,  // The seats that are expected to be left when the last of those tiers closes.
  passed: Row,  // The share of the period that will have passed by then.
}
  claim every method { @opening.tiers == old @opening.tiers }

// Whether this is a tier's hold for the rest of the period.
spec fn Limits.has_hold(self, tier: Int, hold: [u16; lanes]) -> Bool {
  (tier < @known or tier >= @weighings.size) and @holds.get(tier) == hold
}

// Whether every hold that `before` had for the rest of the period still stands.
spec fn Limits.keeps_holds(self, before: Limits) -> Bool {
  every tier, hold in before.holds { not before.has_hold(tier, hold) or @has_hold(tier, hold) }
}

// Takes a season's fares, cheapest first.
pub fn Limits.new(fares: [Fare]) -> Limits {
  claim result.opening.tiers.fit(fares.map(fare => u32(fare.price.units)))

  opening = Forecast(fares).plan()
  prices = opening.tiers.prices
  zeros = [F32(0); lanes]
  sums = List.filled(opening.periods.size.ceil_div(group_size) * prices.size, zeros)
  blank = Weighing { demand: zeros, revenue: zeros, dearer: zeros, worth: zeros }
  Limits {
    prices: prices.map(price => F32(price)),
    opening,
    later_buyers: sums,
    later_loyal: sums,
    weighings: List.filled(prices.size - 1, blank),
    holds: List.filled(prices.size, [u16(0); lanes]),
    unsold: zeros,
    spread: zeros,
    seats: zeros,
    passed: zeros,
  }
}

pub inline fn Limits.start_departure(edit self, beliefs: TierBeliefs) {
  if not beliefs.has_learned { return }
  add_up_groups(beliefs.buyers, @prices.size, edit @later_buyers)
  add_up_groups(beliefs.loyal, @prices.size, edit @later_loyal)
}

// The last group's sums stay at zero.
inline fn add_up_groups(rows: [Row], tiers: Size, edit later: [Row]) {
  for group in reverse 1..rows.size.ceil_div(group_size * tiers) {
    from = group * tiers
    for tier in 1..tiers {
      var sum = [F32(0); lanes]
      for k in 0..lanes { sum[k] = later[from + tier][k] }
      add_periods(rows.chunk_up_to(group, group_size * tiers), tiers, tier, edit sum)
      for k in 0..lanes { later[from - tiers + tier][k] = sum[k] }
    }
  }
}

// Adds a tier's beliefs in some periods, with the latest first.
inline fn add_periods(periods: [Row], tiers: Size, tier: Size, edit sum: Row) {
  var at = periods.size - tiers + tier
  while at >= 0 {
    row = periods[at]
    for k in 0..lanes { sum[k] += row[k] }
    at -= tiers
  }
}

// Starts a period that has `left` seats. An outlook mustn't yet have learned from it, or from any
// later period of the departure.
pub inline fn Limits.start_period(
  edit self,
  beliefs: TierBeliefs,
  period: Size,
  left: [u16; lanes],
) {
  (@period, @known, @all_closed, @passed) = (period, 0, true, [0.0; lanes])
  for k in 0..lanes { @seats[k] = F32(left[k]) }
  if beliefs.has_learned { @weigh(beliefs, period) }
}

inline fn Limits.weigh(edit self, beliefs: TierBeliefs, period: Size) {
  (tiers, group) = (@prices.size, period / group_size)
  (from, to) = (period * tiers, min((group + 1) * group_size * tiers, beliefs.buyers.size))
  buyers = Ahead { periods: beliefs.buyers[from..to], later: @later_buyers.chunk(group, tiers) }
  if beliefs.loyal.is_empty() {
    weigh_loyal_buyers(@prices, buyers, edit @weighings)
    @look_ahead(beliefs, 0, false)
  } else {
    loyal = Ahead { periods: beliefs.loyal[from..to], later: @later_loyal.chunk(group, tiers) }
    weigh_with_buy_down(@prices, buyers, loyal, edit @weighings)
    @look_ahead(beliefs, 0, true)
  }
}

// The beliefs of the present period and the rest of its group, and the sums of the later groups.
data Ahead { periods: [Row], later: [Row] }

// With no buy-down, every tier is worth opening, and its seats are worth its price.
simd fn weigh_loyal_buyers(prices: [F32], buyers: Ahead, edit weighings: [Weighing]) {
  var demand = [F32(0); lanes], revenue = [F32(0); lanes], dearer = [F32(0); lanes]
  for tier, edit weighing in reverse weighings {
    (next, next_price) = (buyers.periods[tier + 1], prices[tier + 1])
    var ahead = [F32(0); lanes]
    for k in 0..lanes { ahead[k] = buyers.later[tier + 1][k] }
    add_periods(buyers.periods, prices.size, tier + 1, edit ahead)
    for k in 0..lanes {
      demand[k] += ahead[k]
      revenue[k] += ahead[k] * next_price
      dearer[k] += next[k]
    }

    weighing.demand = demand
    weighing.revenue = revenue
    weighing.dearer = dearer
  }
}

// This is one period of `forecast.targets`, as far as it has to go from the dearest tier down. It's
// faster as one loop than as two, since the sums load while the divider works.
simd fn weigh_with_buy_down(
  prices: [F32],
  buyers: Ahead,
  loyal: Ahead,
  edit weighings: [Weighing],
) {
  var demand = [F32(0); lanes], revenue = [F32(0); lanes]
  var loyal_now = [F32(0); lanes], passengers = [F32(0); lanes], gain = [F32(0); lanes]
  for tier, edit weighing in reverse weighings {
    (price, next_price) = (prices[tier], prices[tier + 1])
    here = buyers.periods[tier]
    next = buyers.periods[tier + 1]
    next_loyal = loyal.periods[tier + 1]
    for k in 0..lanes {
      buy_down = at_least(next[k] - next_loyal[k], 0.0)
      extra = here[k] - buy_down
      weighing.dearer[k] = next[k] + loyal_now[k]
      loyal_now[k] += next_loyal[k]

      more = passengers[k] + extra
      gained = gain[k] + (here[k] * price - buy_down * next_price)
      worth = if more > 0.0 { gained / more } else if gained == 0.0 { price } else { 0.0 }
      weighing.worth[k] = worth
      passengers[k] = if worth > 0.0 { 0.0 } else { more }
      gain[k] = if worth > 0.0 { 0.0 } else { gained }
    }

    var ahead = [F32(0); lanes]
    for k in 0..lanes { ahead[k] = buyers.later[tier + 1][k] }
    add_periods(buyers.periods, prices.size, tier + 1, edit ahead)
    for k in 0..lanes {
      weighing.demand[k] = ahead[k] + demand[k]
      weighing.revenue[k] = ahead[k] * next_price + revenue[k]
    }

    for k in 0..lanes { ahead[k] = loyal.later[tier + 1][k] }
    add_periods(loyal.periods, prices.size, tier + 1, edit ahead)
    for k in 0..lanes {
      demand[k] += ahead[k]
      revenue[k] += ahead[k] * next_price
    }
  }
}

// Returns the seats to keep back from the fare on a rung. Those below it have to have been asked
// for. A hold that closes its fare for the whole period may be any number that does so.
pub inline fn Limits.hold(edit self, beliefs: TierBeliefs, rung: Size) -> [u16; lanes] {
  require @opening.tiers.of_rung[rung] <= @known

  // Every fare of the tier has this hold until the period ends.
  claim @has_hold(@opening.tiers.of_rung[rung], result) and @keeps_holds(old self)

  tier = @opening.tiers.of_rung[rung]
  if tier == @known and tier < @weighings.size { @add_hold(beliefs) }
  @holds[tier]
}

inline fn Limits.add_hold(edit self, beliefs: TierBeliefs) {
  tier = @known
  @known += 1
  if not beliefs.has_learned {
    target = @opening.periods[@period][tier]
    @pace(tier, [target.keep; lanes], [target.dearer; lanes], [target.extra; lanes])
  } else if beliefs.loyal.is_empty() {
    @add_weighed_hold(beliefs, tier, false)
  } else {
    @add_weighed_hold(beliefs, tier, true)
  }
}

// Works out a tier's `unsold`, if there is such a tier. That's done a tier ahead, so that the
// divider has work while the tier below is sold.
inline fn Limits.look_ahead(edit self, beliefs: TierBeliefs, tier: Size, has_buy_down: Bool) {
  if tier >= @weighings.size { return }
  weighing = @weighings[tier]
  if has_buy_down {
    for k in 0..lanes {
      @unsold[k] = 1.0 - weighing.worth[k] * weighing.demand[k] / weighing.revenue[k]
    }
  } else {
    (buyers, price) = (beliefs.buyers[@period * @prices.size + tier], @prices[tier])
    for k in 0..lanes {
      @unsold[k] = 1.0 - average_price(buyers[k], price) * weighing.demand[k] / weighing.revenue[k]
    }
  }
}

// Rounding can move this off the price, and it has to round as `forecast.targets` does.
inline fn average_price(buyers: F32, price: F32) -> F32 {
  if buyers > 0.0 { buyers * price / buyers } else { price }
}

// Tiers that are closed from the start, in every lane, take no time and no seats. So they need no
// exact hold.
inline fn Limits.add_weighed_hold(edit self, beliefs: TierBeliefs, tier: Size, has_buy_down: Bool) {
  if @all_closed {
    @all_closed = @is_surely_closed(@weighings[tier], has_buy_down)
    if @all_closed {
      @holds[tier] = [u16.max_value(); lanes]
      @look_ahead(beliefs, tier + 1, has_buy_down)
      return
    }

    for k in 0..lanes { @spread[k] = @weighings[tier].demand[k].sqrt() }
  }

  var keep = [F32(0); lanes]
  weighing = @weighings[tier]
  for k in 0..lanes {
    // With no demand, `unsold` is NaN, which isn't above 0.
    kept = weighing.demand[k] + @spread[k] * normal_quantile(@unsold[k])
    keep[k] = if @unsold[k] > 0.0 { kept } else { 0.0 }
    keep[k] = if has_buy_down & (weighing.worth[k] <= 0.0) { F32.infinity() } else { keep[k] }
  }

  if has_buy_down {
    at = @period * @prices.size + tier
    (here, next, next_loyal) = (beliefs.buyers[at], beliefs.buyers[at + 1], beliefs.loyal[at + 1])
    var extra = [F32(0); lanes]
    for k in 0..lanes { extra[k] = here[k] - at_least(next[k] - next_loyal[k], 0.0) }
    @pace(tier, keep, @weighings[tier].dearer, extra)
  } else {
    @pace(tier, keep, @weighings[tier].dearer, beliefs.buyers[@period * @prices.size + tier])
  }

  if tier + 1 < @weighings.size {
    @look_ahead(beliefs, tier + 1, has_buy_down)
    for k in 0..lanes { @spread[k] = @weighings[tier + 1].demand[k].sqrt() }
  }
}

inline fn Limits.is_surely_closed(self, weighing: Weighing, has_buy_down: Bool) -> Bool {
  var open = [u32(0); 16]
  for row in 0..4 {
    for k in 0..16 {
      lane = 16 * row + k
      is_closed = (has_buy_down & (weighing.worth[lane] <= 0.0))
        | (@seats[lane] == 0.0)
        | surely_keeps(@seats[lane], weighing.demand[lane], @unsold[lane])
      open[k] = if is_closed { open[k] } else { 1 }
    }

    // A tier that's open in some lane usually is in one of the first.
    if (row == 0 or row == 3) and masks.bitmask_x16(k => open[k] != 0) != 0 { return false }
  }

  true
}

// Whether a tier would have all the `seats` kept back from it, by a bound that needs no root or
// division. `normal_quantile` is `q` times a number from 1.298 to 2.642, and both sides of the test
// are squared with their signs kept. The thousandth to spare keeps the proof clear of tiny numbers.
inline fn surely_keeps(seats: F32, demand: F32, unsold: F32) -> Bool {
  claim if result and are_in_range(seats, demand, unsold) {
    unsold > 0.0 and seats <= demand + demand.sqrt() * normal_quantile(unsold)
  }

  q = 2.0 * unsold - 1.0
  shortfall = seats - demand
  is_covered = q * q * demand * (if q > 0.0 { 1.68 } else { -7.0 })
    >= shortfall.mul_add(shortfall.abs(), 0.001)
  prove if unsold > 0.0 and is_covered and are_in_range(seats, demand, unsold) {
    seats <= demand + demand.sqrt() * normal_quantile(unsold)
  } by {
    if q > 0.0 {
      a_high_chance_covers(seats, demand, q, normal_quantile(unsold))
    } else {
      a_low_chance_covers(seats, demand, q, normal_quantile(unsold))
    }
  }

  (unsold > 0.0) & is_covered
}

inline fn normal_quantile(chance: F32) -> F32 {
  q = 2.0 * chance - 1.0
  q * (1.298_22 - 0.896_74 * q * q) / (1.0 - 0.848 * q * q)
}

// Follows the period, as pacing.stet does, until the next tier is expected to close.
inline fn Limits.pace(edit self, tier: Size, keep: Row, dearer: Row, extra: Row) {
  edit hold = @holds[tier]
  for k in 0..lanes {
    surplus = @seats[k] - (keep[k] - @passed[k] * dearer[k])
    rest = 1.0 - @passed[k]
    lasts = if surplus < rest * extra[k] { surplus / extra[k] } else { rest }
    open_for = if surplus > 0.0 { lasts } else { 0.0 }
    @passed[k] += open_for
    @seats[k] -= open_for * (dearer[k] + extra[k])
    needed = keep[k] - @passed[k] * dearer[k]
    hold[k] = u16((needed + 0.5).to_int_clamped(0, 65_535))
  }
}
