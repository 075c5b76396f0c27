import random
import ./cabin { Cabin, Traveler }
import ./marks { max_moments }
import ./outlook { Outlook }
import ./sales { FareSales, Sales }
import ./samples
import ./scenario { Scenario }

// The traveler of one moment in each lane, as in `cabin.Traveler`.
data Arrival { cheapest: Bytes, reach: Bytes }

fn marks_where(arrivals: [Arrival], is_marked: fn(Arrival, Int) -> Bool) -> Marks {
  var set = Marks.empty()
  for moment, arrival in arrivals {
    for k in 0..lanes {
      set.bits[moment / 8][k] |= u8(is_marked(arrival, k)) << (moment % 8)
    }
  }

  set.recount()
  set
}

fn floors_in(arrivals: [Arrival]) -> List<u8> {
  Set.of(arrivals.flat_map(arrival => arrival.cheapest.map(fare => fare)))
    .keys()
    .filter(fare => fare > 0)
    .sorted()
}

fn ledger_of(
  period: [Arrival],
  floors: [u8],
  holds: [[u16; lanes]],
  edit left: [u16; lanes],
) -> Ledger {
  var ledger = Ledger(holds.size)
  for arrivals in period.chunks(max_moments) {
    affords = List.filled_by(holds.size, fare => marks_where(arrivals, (a, k) => a.reach[k] > fare))
    insists = floors.map(floor => marks_where(arrivals, (a, k) => a.cheapest[k] >= floor))
    stretch = Stretch { moments: u8(arrivals.size), floors, affords, insists }
    _ = sell_stretch(stretch, edit left, edit ledger, fare => holds[fare])
  }

  ledger
}

// One lane's record of the period. It has only what the entries say that a reader has to look at.
fn record_in(ledger: Ledger, k: Size) -> List<FareSales> {
  var fares = List.filled(ledger.fares.size, FareSales {})
  for fare in ledger.first..fares.size {
    (entry, sales) = (ledger.entries[fare], ledger.fares[fare])
    if entry.was_cheapest {
      fares[fare].moments_cheapest = sales.moments_cheapest[k]
      fares[fare].as_cheapest = sales.as_cheapest[k]
    }

    if entry.was_undercut { fares[fare].over_cheaper = sales.over_cheaper[k] }
  }

  fares
}

data Shape { seats: u16, fares: Size, periods: Size, moments: u16, busy_percent: Int }

// Sells random travelers under random limits, which needn't be in order, and compares each lane
// with a Cabin.
fn compare_with_cabins(shape: Shape, seed: u64) {
  var rng = random.new(seed), arrivals = List<Arrival>()
  for _ in 0..shape.periods * shape.moments {
    var arrival = Arrival { cheapest: [0; lanes], reach: [0; lanes] }
    for k in 0..lanes {
      if rng.below(100) >= shape.busy_percent { continue }
      reach = if k % 4 == 0 { shape.fares } else { 1 + rng.below(shape.fares) }
      arrival.reach[k] = u8(reach)
      arrival.cheapest[k] = u8(rng.below(reach) * rng.below(2))
    }

    arrivals.push(arrival)
  }

  var holds = List.filled(shape.periods, List.filled(shape.fares, [u16(0); lanes]))
  for edit rows in holds {
    for edit row in rows {
      for k in 1..lanes { row[k] = u16(rng.below(Int(shape.seats) + 1)) }
    }
  }

  floors = floors_in(arrivals)
  var left = [shape.seats; lanes], ledgers = List<Ledger>()
  for period, moments in arrivals.chunks(shape.moments) {
    ledgers.push(ledger_of(moments, floors, holds[period], edit left))
  }

  for k in 0..lanes {
    var cabin = Cabin(shape.seats, List.filled(shape.fares, 1))
    var plain = Sales(shape.periods, shape.fares, shape.moments)
    for period, rows in holds {
      kept = rows.map(row => row[k])
      for arrival in arrivals[period * shape.moments..(period + 1) * shape.moments] {
        traveler = Traveler { cheapest: arrival.cheapest[k], reach: arrival.reach[k] }
        plain.record(period, cabin.serve(kept, traveler))
      }
    }

    expect ledgers.map(ledger => record_in(ledger, k)) == plain.periods
  }
}

test "each lane sells what a cabin would" (seats: u8, fares: u8, moments: u8, busy: u8, seed: u64) {
  shape = Shape {
    seats: u16(seats % 40),
    fares: 1 + fares % 6,
    periods: Int(1 + seed % 3),
    moments: u16(1 + moments % 30),
    busy_percent: 100 - busy % 100,
  }

  compare_with_cabins(shape, seed)
}

test "counts that fill a byte, or pass it, are exact" {
  seats: u16 = each(254, 255, 256, 700, 65_535)
  moments: u16 = each(120, 121, 255, 256, 511)
  compare_with_cabins(Shape { seats, fares: 3, periods: 2, moments, busy_percent: 100 }, 1)
}

test "the most fares that a scenario can have are sold" {
  compare_with_cabins(
    Shape { seats: 90, fares: 255, periods: 1, moments: 120, busy_percent: 90 },
    1,
  )
}

// Returns what a method believes after two departures that start with this period.
fn lesson(scenario: Scenario, method: Size, ledger: Ledger) -> Outlook {
  var outlook = Outlook(scenario.fares, scenario.moments_per_period, scenario.methods[method])
  for _ in 0..2 {
    var seen = copy ledger
    outlook.learn(0, edit seen)
    outlook.end_departure()
  }

  outlook
}

// The cabin fills in some lanes, and fares close midway in most. The second crowd's floors include
// every fare, as if some customers who never buy insisted on each.
test "two crowds that buy the same tickets teach every method the same" (seed: u64) {
  scenario = samples.generated(seed, samples.Sizes { periods: 1, fares: 6, seats: 30, moments: 40 })
  (seats, fares) = (u16(scenario.seats), scenario.fares.size)
  var rng = random.new(seed), holds = List.filled(fares, [u16(0); lanes])
  var crowd = List.filled(40, Arrival { cheapest: [0; lanes], reach: [0; lanes] })
  var others = copy crowd
  is_flexible = rng.below(2) == 0
  for k in 0..lanes {
    for edit row in holds[..fares - 1] { row[k] = u16(rng.below(Int(seats) + 1)) }
    var cabin = Cabin(seats, List.filled(fares, 1))
    for moment in 0..40 {
      var first = samples.any_traveler(edit rng, fares)
      if is_flexible { first = Traveler { ..first, cheapest: 0 } }
      second = samples.lookalike(edit rng, cabin.serve(holds.map(row => row[k]), first), fares)
      (crowd[moment].cheapest[k], crowd[moment].reach[k]) = (first.cheapest, first.reach)
      (others[moment].cheapest[k], others[moment].reach[k]) = (second.cheapest, second.reach)
    }
  }

  var left = [seats; lanes], others_left = [seats; lanes]
  var seen = ledger_of(crowd, floors_in(crowd), holds, edit left)
  var others_seen =
    ledger_of(others, List.filled_by(fares - 1, at => u8(at + 1)), holds, edit others_left)
  for method in 0..scenario.methods.size {
    expect lesson(scenario, method, others_seen) == lesson(scenario, method, seen)
  }

  seen.show_all()
  others_seen.show_all()
  expect others_seen == seen and others_left == left
}
