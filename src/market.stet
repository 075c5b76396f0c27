// The travelers. This module turns the scenario's budgets into the fares that each could afford.
// A sale acts on that, and hindsight.stet keeps it for `losses`, but no forecast sees it.
//
// Who comes in a moment depends only on the seed, the lane, the departure and the moment. So every
// method meets the same people, and a lane doesn't need the lanes before it.
part crowd, sorter, proofs/streams, proofs/slots, proofs/search, proofs/drawing

import masks
import cpu/simd512
import ./booking { Stretch }
import ./cabin { Traveler, nobody }
import ./marks { Bytes, Marks, lanes, max_moments, rows }
import ./scenario { Customer, Invalid, Scenario, Shock, turning_points }
import ./tariff { Ladder, Tariff }

// A moment's draw is an even chance of each number below this.
const draws = 1 << 31

// Decimals that add up to a full period can come to a hair more as floats. This share of a period
// is under half a draw, so the last band still ends within the draws.
const rounding_slack = 1e-10

// A moment brings the traveler of the first band that its draw is below, or else nobody. People who
// can't afford any fare that they accept have no band, since they could never buy.
data Band { below: u32, traveler: Traveler }

// The chances of each kind of traveler during one season.
pub type Demand {
  pub readonly moments: Size,
  fares: Size,
  periods: List<List<Band>>,
  sorters: List<List<Sorter>>,    // By period.
  floors: List<List<u8>>,         // By period, as in a `Stretch`.
  pub readonly high_payers: F64,  // How many per departure would pay more than the cheapest fare.
}
  claim @periods.size == @sorters.size == @floors.size and @fares <= scenario.max_fares
  claim every floors in @floors { booking.are_in_order(floors) }
  claim every period, bands in @periods {
    are_bands(bands, @fares, @floors[period])
      and sort_like(@sorters[period], bands, @fares, @floors[period])
  }

pub type Market {
  pub readonly calm: Frozen<Demand>,           // With no shock.
  pub readonly seasons: List<Frozen<Demand>>,  // With each season's shocks.
  pub readonly shocked: List<Bool>,            // Whether it has any.
  pub readonly tariff: Frozen<Tariff>,         // The prices at which those travelers are drawn.
}

pub spec fn Market.follows(self, scenario: Scenario) -> Bool {
  @tariff.follows(scenario)
    and every season, has_shock in @shocked { has_shock == scenario.has_shock(season) }
}

pub fn Market.new(scenario: Scenario) -> Market {
  claim if succeeds { result.follows(scenario) }

  tariff = Frozen.of(Tariff(scenario.fares, scenario.shocks, scenario.seasons))
  calm = Frozen.of(Demand.of(scenario, tariff.listed, [], none))
  var seasons = List<Frozen<Demand>>(), current = calm, shocked = List<Bool>(), has_shock = false
  for season, is_turning in turning_points(scenario.shocks, scenario.seasons) {
    invariant shocked.size == season and has_shock == scenario.has_shock(season - 1)

    if is_turning {
      shocks = scenario.shocks.filter(shock => shock.covers(season))
      current = Frozen.of(Demand.of(scenario, tariff.seasons[season], shocks, season))
      has_shock = not shocks.is_empty()
    }

    seasons.push(current)
    shocked.push(has_shock)
  }

  Market { calm, seasons, shocked, tariff }
}

// The ladder and the shocks are the season's. There's no season for the demand with no shocks.
fn Demand.of(scenario: Scenario, ladder: Ladder, shocks: [Shock], season: Int?) -> Demand {
  moments = F64(scenario.moments_per_period)
  var periods = List<List<Band>>(), high_payers = 0.0
  for period in 0..scenario.periods() {
    var kinds = Map<Traveler, F64>(), crowd = 0.0
    for customer in scenario.customers {
      count = expected_count(customer, period, shocks)
      crowd += count
      for (traveler, share) in split_by_reach(scenario, ladder, customer) {
        kinds.get_or_insert(traveler, 0.0) += count * share
      }
    }

    if not (crowd <= moments * (1.0 + rounding_slack)) { fail too_crowded(crowd, period, season) }

    var bands = List<Band>(), so_far = 0.0
    for traveler, count in kinds {
      so_far += count
      below = (so_far / moments * F64(draws)).round().to_int(0, draws)
        else panic("the crowd fits in the period")
      bands.push(Band { below: u32(below), traveler })
      if traveler.reach > 1 { high_payers += count }
    }

    periods.push(bands)
  }

  Demand(scenario.moments_per_period, scenario.fares.size, periods, high_payers)
}

fn Demand.new(
  moments: Size,
  fares: Size,
  take periods: List<List<Band>>,
  high_payers: F64,
) -> Demand {
  require fares <= scenario.max_fares
  require periods.all(
    bands => bands.all(band => band.below <= draws and band.traveler.reach <= fares)
  )
  require periods.all(bands => bands.map(band => band.below).is_sorted())

  floors = periods.map(bands => floors_of(bands))
  sorters = List.filled_by(periods.size, at => sorters_of(periods[at], fares, floors[at]))
  Demand { moments, fares, periods, sorters, floors, high_payers }
}

fn too_crowded(crowd: F64, period: Int, season: Int?) -> Invalid {
  when = if season is some(at) { " of season {at + 1}" } else { "" }
  reason = "booking period {period + 1}{when} has more travelers than moments: "
    + "raise moments_per_period well above {crowd.to_fixed(0)}"
  Invalid { reason }
}

fn expected_count(customer: Customer, period: Int, shocks: [Shock]) -> F64 {
  var count: F64 = customer.travelers[period]
  for shock in shocks {
    if shock.customer is none or shock.customer == customer.name {
      if shock.demand_percent is some(percent) { count = count * F64(percent) / 100.0 }
    }
  }

  count
}

// Splits a type of customer by the dearest fare that they can afford, and gives each part's share.
fn split_by_reach(scenario: Scenario, ladder: Ladder, customer: Customer) -> List<(Traveler, F64)> {
  cheapest = if customer.cheapest_fare is some(name) {
    ladder.rungs[scenario.find_fare(name) else panic("the scenario's names were checked")]
  } else {
    0
  }

  budgets = Budgets { from: customer.pays_from.units, end: customer.pays_up_to.units + 1 }
  group_budgets(ladder.prices, u8(cheapest), budgets).map(group => {
    (group.traveler, F64(group.budgets.size()) / F64(budgets.size()))
  })
}

// The budgets `from..end`, in cents.
data Budgets { from: Int, end: Int }

fn Budgets.size(self) -> Int { @end - @from }

spec fn Budgets.has(self, cents: Int) -> Bool { @from <= cents < @end }

// Some budgets that all afford the same fares.
data Group { traveler: Traveler, budgets: Budgets }

// Leaves out the budgets that can't afford the `cheapest` fare that their owners accept.
fn group_budgets(prices: [u32], cheapest: u8, budgets: Budgets) -> List<Group> {
  require cheapest < prices.size, prices.is_sorted()

  // A traveler can reach a fare if its price is within their budget, and not otherwise.
  claim every group in result {
    group.traveler.cheapest == cheapest
      and group.traveler.reach <= prices.size
      and every cents in group.budgets.from..group.budgets.end {
        every fare, price in prices { (fare < group.traveler.reach) == (price <= cents) }
      }
  }

  // Each budget that could buy is in one group, and no other is in any.
  claim every cents: Int {
    result.count(group => group.budgets.has(cents))
      == Int(budgets.has(cents) and prices[cheapest] <= cents)
  }

  var groups = List<Group>()
  for fare in Int(cheapest)..prices.size {
    invariant every cents: Int {
      groups.count(group => group.budgets.has(cents)) == Int(
        budgets.has(cents)
          and prices[cheapest] <= cents
          and (fare == prices.size or cents < prices[fare])
      )
    }

    next_price = if fare + 1 < prices.size { Int(prices[fare + 1]) } else { budgets.end }
    part = Budgets { from: max(Int(prices[fare]), budgets.from), end: min(next_price, budgets.end) }
    if part.size() > 0 {
      groups.push(Group { traveler: Traveler { cheapest, reach: u8(fare + 1) }, budgets: part })
    }
  }

  groups
}

// The draws of one departure in one lane. Each has its own stride, so two that happen to share a
// counter don't go on to share a run of travelers.
pub type Stream { counter: u32, stride: u32 }

pub fn Stream.new(seed: u64, lane: u32, departure: u32) -> Stream {
  key = mix64(mix64(seed) +% ((u64(lane) << 32) | departure) *% 0x9e37_79b9_7f4a_7c15)
  Stream { counter: u32.wrap(key), stride: u32(key >> 32) | 1 }
}

// SplitMix64's finalizer.
inline fn mix64(n: u64) -> u64 {
  a = (n ^ (n >> 30)) *% 0xbf58_476d_1ce4_e5b9
  b = (a ^ (a >> 27)) *% 0x94d0_49bb_1331_11eb
  b ^ (b >> 31)
}

// The hash known as lowbias32, which needs only 32-bit lanes. Its last step is left out, since that
// only mixes the low bits.
inline fn draw_at(counter: u32) -> u32 { finish_hash(start_hash(counter)) >> 1 }

inline fn start_hash(n: u32) -> u32 { (n ^ (n >> 16)) *% 0x7feb_352d }

inline fn finish_hash(n: u32) -> u32 { (n ^ (n >> 15)) *% 0x846c_a68b }

// The stream once some moments have passed.
pub spec fn Stream.after(self, moments: Int) -> Stream {
  opaque

  Stream {
    counter: u32((Int(@counter) + Int(@stride) * max(moments, 0)) % (1 << 32)),
    stride: @stride,
  }
}

// The draw of one of the stream's next moments, counting from 0.
spec fn Stream.draw(self, moment: Int) -> u32 { draw_at(@after(moment + 1).counter) }

spec fn traveler_at(bands: [Band], draw: u32) -> Traveler {
  if bands.find_where(band => draw < band.below) is some(at) { bands[at].traveler } else { nobody }
}

// Who comes in some moments of a period, given the stream as their departure begins. Both `replay`
// and the vector lanes are proved to meet these travelers, whom no method can affect.
pub spec fn Demand.arrivals(
  self,
  stream: Stream,
  period: Int,
  first: Int,
  moments: Int,
) -> [Traveler] {
  claim result.size == max(moments, 0)

  bands = @periods.get(period) else []
  range_list(0, moments).map(at => traveler_at(bands, stream.draw(period * @moments + first + at)))
}

// Returns who comes in each moment of a period, given the stream as their departure begins.
pub fn Demand.travelers(self, period: Size, stream: Stream) -> List<Traveler> {
  claim result == @arrivals(stream, period, 0, @moments)

  bands = @periods[period]
  coming = List.filled_by(@moments, at => stream.draw_in(period * @moments + at))
  coming.map(draw => bands.first_where(band => draw < band.below)?.traveler else nobody)
}

inline fn Stream.draw_in(self, moment: Size) -> u32 {
  claim result == @draw(moment)

  proof a_counter_wraps(self, moment + 1)
  draw_at(@counter +% @stride *% u32.wrap(moment + 1))
}
