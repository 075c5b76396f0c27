// Flies 64 lanes through a season, under several methods at once.
import masks
import ./booking
import ./ledger { Ledger }
import ./market { Demand, Draws, Span, Streams }
import ./marks { Marks, lanes }
import ./outlook { Limits, Outlook }
import ./scenario { Scenario }
import ./totals { Totals }

// The last block of a run may use only its first `size` lanes.
pub data Block { seed: u64, first_lane: u32, size: Size } where size <= lanes

// One airline's season.
pub data Season { totals: Totals, lane_revenues: List<Int> }

// The space in which an airline sells a departure.
type Desk { seats: u16, limits: Limits, ledger: Ledger, left: [u16; lanes] }

fn Desk.new(scenario: Scenario) -> Desk {
  Desk {
    seats: u16(scenario.seats),
    limits: Limits(scenario),
    ledger: Ledger(scenario.fares.size, u16(scenario.moments_per_period)),
    left: [0; lanes],
  }
}

// The space in which a block's seasons are flown.
pub type Workspace { desk: Desk, draws: Draws, marks: List<Marks> = [] }

pub fn Workspace.new(scenario: Scenario) -> Workspace {
  Workspace { desk: Desk(scenario), draws: Draws() }
}

// Each departure's travelers are drawn once, and every airline sells to them.
pub fn Block.fly_season(
  self,
  scenario: Scenario,
  demand: Demand,
  season: Int,
  edit airlines: [Outlook],
  edit space: Workspace,
) -> List<Season> {
  (spans, sets) = (demand.spans(), demand.sets())
  space.marks.grow_to(spans.size * sets, Marks.empty())
  edit marks = space.marks[..spans.size * sets]
  var sold = List.filled(airlines.size, List.filled(scenario.fares.size, [u32(0); lanes]))

  for departure in 0..scenario.departures_per_season {
    streams = Streams(@seed, @first_lane, scenario.departure_number(season, departure))
    for at, span in spans {
      demand.draw(streams, span, edit space.draws, edit marks.chunk(at, sets))
    }

    for at, edit airline in airlines {
      space.desk.sell(edit airline, demand, spans, marks, edit sold[at])
    }
  }

  prices = scenario.prices()
  List.filled_by(airlines.size, at => @close_books(prices, sold[at], airlines[at]))
}

// Sells a departure, and learns from each period as it ends. No later period's limits depend on
// what was expected of an earlier one.
simd fn Desk.sell(
  edit self,
  edit outlook: Outlook,
  demand: Demand,
  spans: [Span],
  marks: [Marks],
  edit sold: [[u32; lanes]],
) {
  sets = marks.size / spans.size
  @left = [@seats; lanes]
  @limits.start_departure(outlook)
  for at, span in spans {
    if has_seats(@left) {
      if span.first == 0 { @limits.start_period(outlook, span.period, @left) }
      stretch = demand.stretch(span, marks.chunk(at, sets))
      booking.sell_stretch(stretch, edit @left, edit @ledger, fare => @limits.hold(outlook, fare))
    }

    if span.first + span.moments == @ledger.moments {
      outlook.learn(span.period, edit @ledger)
      @ledger.end_period()
    }
  }

  outlook.end_departure()
  @ledger.end_departure(@seats, edit sold)
}

inline fn has_seats(left: [u16; lanes]) -> Bool {
  masks.bitmask_x32(k => left[k] | left[k + 32] != 0) != 0
}

simd fn Block.close_books(self, prices: [u32], sold: [[u32; lanes]], outlook: Outlook) -> Season {
  var totals = Totals(prices.size), revenues = [u64(0); lanes]
  for fare, price in prices {
    counts = sold[fare]
    for k in 0..lanes { revenues[k] += u64(price) * counts[k] }
    var count = 0
    for k in 0..lanes {
      count += if k < @size { counts[k] } else { 0 }
    }

    totals.sold[fare] = count
    totals.revenue += i128(price) * totals.sold[fare]
  }

  for expected in outlook.high_payers()[..@size] { totals.high_payers += expected }
  Season { totals, lane_revenues: revenues[..@size].map(cents => Int(cents)) }
}
