// Flies 64 lanes through a season, under several methods at once.
part legs, desk, proofs/block

import masks
import ./booking { Stretch }
import ./fare_gap { Takings }
import ./ledger { Ledger, flown }
import ./market { Demand, Draws, Span, Stream, Streams }
import ./marks { Marks, lanes }
import ./outlook { Limits, Outlook, TierSums }
import ./scenario { Scenario }
import ./tariff { Ladder }
import ./tiers { Tiers }
import ./totals { Totals, worth }

// The last block of a run may use only its first `size` lanes.
pub data Block { seed: u64, first_lane: u32, size: Size } where size <= lanes

// One airline's season.
pub data Season { totals: Totals, lane_revenues: List<Int>, lane_passengers: List<u32> }

pub fn Season.takings(self, lane: Size) -> Takings {
  Takings { cents: @lane_revenues[lane], passengers: @lane_passengers[lane] }
}

// Whether its revenue is the sum of its tickets, and also the sum of its lanes' revenues.
pub spec fn Season.is_exact(self, prices: [u32]) -> Bool {
  @totals.is_exact(prices) and @totals.revenue == @lane_revenues.sum()
}

// Is shown every traveler and every sale of a season. It can only read them, so it changes no sale.
pub trait Watcher {
  // Called once for each stretch, even if every cabin is full.
  see_travelers(edit self, stretch: Stretch)
    proved require booking.are_in_order(stretch.floors)

  // Called as soon as an airline has sold a stretch, which began `first` moments into its period.
  // Nothing more is shown of a departure once that airline's cabins are all full.
  see_sale(edit self, airline: Size, stretch: Stretch, first: u16, ledger: Ledger)

  // Called once every airline has sold the whole departure.
  end_departure(edit self)
}

// The watcher of a season that nobody looks back at.
data Unwatched {}

Unwatched is Watcher {
  fn see_travelers(edit self, _stretch: Stretch) {}
  fn see_sale(edit self, _airline: Size, _stretch: Stretch, _first: u16, _ledger: Ledger) {}
  fn end_departure(edit self) {}
}

// The space in which a block's seasons are flown.
pub type Workspace {
  max_sets: Size,  // The most marks that a leg should have.
  desks: List<Desk> = [],
  ladder: Ladder? = none,  // The desks set their limits from this one.
  draws: Draws,
  marks: List<Marks> = [],
}

// A departure that's sold in legs needs a desk for each airline, and a desk is about as large as
// two sets of marks for each fare. So a leg may be that large too.
pub fn Workspace.new(scenario: Scenario) -> Workspace {
  Workspace { max_sets: max(2 * scenario.methods.size * scenario.fares.size, 1024), draws: Draws() }
}

// Makes room for a season. The airlines can share a desk if each sells a departure in one go.
fn Workspace.prepare(edit self, scenario: Scenario, ladder: Ladder, legs: Legs, airlines: Size) {
  claim if have_seats(old @desks, scenario.seats) { have_seats(@desks, scenario.seats) }

  if @ladder != ladder { (@ladder, @desks) = (ladder, []) }
  desks = if legs.size == legs.spans.size { 1 } else { airlines }
  while @desks.size < desks { @desks.push(Desk(scenario, ladder)) }
  @marks.grow_to(legs.size * legs.sets, Marks.empty())
}

spec fn have_seats(desks: [Desk], seats: Int) -> Bool {
  every desk in desks { desk.seats == seats }
}

pub fn Block.fly_season(
  self,
  scenario: Scenario,
  ladder: Ladder,
  demand: Demand,
  season: Int,
  edit airlines: [Outlook],
  edit space: Workspace,
) -> List<Season> {
  var nobody = Unwatched {}
  @watch_season(scenario, ladder, demand, season, edit airlines, edit space, edit nobody)
}

// Flies a season, and shows it to a watcher.
pub fn Block.watch_season(
  self,
  scenario: Scenario,
  ladder: Ladder,
  demand: Demand,
  season: Int,
  edit airlines: [Outlook],
  edit space: Workspace,
  edit watcher: any Watcher,
) -> List<Season> {
  require space.desks.all(desk => desk.seats == scenario.seats)
  claim result.size == airlines.size
  claim every books in result {
    books.totals.sold.sum() <= scenario.seats * scenario.departures_per_season * @size
  }

  claim every books in result {
    books.is_exact(ladder.prices) and books.lane_revenues.size == @size
  }

  for edit airline in airlines { airline.reprice(ladder, scenario.fares) }
  legs = Legs(demand, space.max_sets)
  space.prepare(scenario, ladder, legs, airlines.size)

  var sold = List.filled(airlines.size, List.filled(scenario.fares.size, [u32(0); lanes]))
  for departure in 0..scenario.departures_per_season {
    invariant have_seats(space.desks, scenario.seats)
    invariant every counts in sold { fits(counts, scenario.seats * departure) }

    number = scenario.departure_number(season, departure)
    @fly_departure(legs, number, edit airlines, edit sold, edit space, edit watcher)
  }

  prove every counts in sold {
    sold_by(counts, @size).sum() <= scenario.seats * scenario.departures_per_season * @size
  } by {
    lanes_fit(counts, scenario.seats * scenario.departures_per_season, @size)
  }

  List.filled_by(airlines.size, at => @close_books(ladder.prices, sold[at], airlines[at]))
}

spec fn fits(sold: [[u32; lanes]], seats: Int) -> Bool {
  every k in 0..lanes { flown(sold, k) <= seats }
}

// The travelers are drawn once, and every airline sells to them. `sold` has each one's tickets so
// far in the season, by fare.
fn Block.fly_departure(
  self,
  legs: Legs,
  departure: u32,
  edit airlines: [Outlook],
  edit sold: [List<[u32; lanes]>],
  edit space: Workspace,
  edit watcher: any Watcher,
) {
  claim every seats: Size {
    if have_seats(old space.desks, seats) {
      have_seats(space.desks, seats) and has_gained(sold, old sold, seats)
    }
  }

  for first in 0..legs.spans.size by legs.size {
    // The passengers are only counted once the last leg is sold.
    invariant every seats: Size {
      if have_seats(old space.desks, seats) {
        have_seats(space.desks, seats)
          and has_gained(sold, old sold, if first < legs.spans.size { 0 } else { seats })
      }
    }

    @draw_leg(legs, departure, first, edit space.draws, edit space.marks, edit watcher)
    leg = @leg(legs, departure, first, space.marks)
    sell_leg(leg, edit space.desks, edit airlines, edit sold, edit watcher)
  }

  watcher.end_departure()
}

// Whether no airline has gained more than `most` passengers in any lane.
spec fn has_gained(sold: [List<[u32; lanes]>], before: [List<[u32; lanes]>], most: Int) -> Bool {
  sold.size == before.size and every at, counts in sold {
    every k in 0..lanes { flown(counts, k) <= flown(before[at], k) + most }
  }
}

fn sell_leg(
  leg: Leg,
  edit desks: [Desk],
  edit airlines: [Outlook],
  edit sold: [List<[u32; lanes]>],
  edit watcher: any Watcher,
) {
  proved require leg.is_drawn()
  claim every seats: Size {
    if have_seats(old desks, seats) {
      have_seats(desks, seats) and has_gained(sold, old sold, if leg.is_last { seats } else { 0 })
    }
  }

  for at, edit airline in airlines {
    edit desk = desks[if leg.is_first and leg.is_last { 0 } else { at }]
    desk.sell(edit airline, leg, edit sold[at], (stretch, first, ledger) => {
      watcher.see_sale(at, stretch, first, ledger)
    })
  }
}

// By fare, what one lane sold, and what the first `count` lanes sold together.
spec fn sold_in(sold: [[u32; lanes]], lane: Int) -> [Int] {
  sold.map(counts => Int(counts.get(lane) else 0))
}

spec fn sold_by(sold: [[u32; lanes]], count: Int) -> [Int] {
  sold.map(counts => counts[..count.clamp(0, lanes)].sum())
}

simd fn Block.close_books(self, prices: [u32], sold: [[u32; lanes]], outlook: Outlook) -> Season {
  require sold.size == prices.size

  // Each lane earns just what its own tickets are worth, and the spare lanes count for nothing.
  claim result.lane_revenues.size == @size
  claim every k, cents in result.lane_revenues {
    cents == worth(prices, sold_in(sold, k), prices.size)
  }

  claim result.totals.sold == sold_by(sold, @size)
  claim result.is_exact(prices)

  var totals = Totals(prices.size), revenues = [u64(0); lanes], passengers = [u32(0); lanes]
  for fare, price in prices {
    invariant totals.revenue == worth(prices, sold_by(sold, @size), fare)
    invariant every k in 0..lanes { revenues[k] == worth(prices, sold_in(sold, k), fare) }

    counts = sold[fare]
    for k in 0..lanes { revenues[k] += u64(price) * counts[k] }
    for k in 0..lanes { passengers[k] += counts[k] }
    var count = 0
    for k in 0..lanes {
      invariant count == counts[..min(k, @size)].sum()

      count += if k < @size { counts[k] } else { 0 }
    }

    totals.sold[fare] = count
    totals.revenue += i128(price) * totals.sold[fare]
  }

  for expected in outlook.high_payers()[..@size] { totals.high_payers += expected }
  lane_revenues = revenues[..@size].map(cents => Int(cents))
  proof lanes_add_up(prices, sold, lane_revenues, @size)
  Season { totals, lane_revenues, lane_passengers: passengers[..@size] }
}
