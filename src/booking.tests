import random
import ./cabin { Cabin, Traveler }
import ./marks { max_moments }
import ./sales { FareSales, Sales }

// The traveler of one moment in each lane, as in `cabin.Traveler`.
data Arrival { cheapest: Bytes, reach: Bytes }

fn marks_where(arrivals: [Arrival], is_marked: fn(Arrival, Int) -> Bool) -> Marks {
  var set = Marks.empty()
  for moment, arrival in arrivals {
    for k in 0..lanes {
      set.bits[moment / 8][k] |= u8(is_marked(arrival, k)) << (moment % 8)
    }
  }

  set.recount()
  set
}

fn sell_period(
  period: [Arrival],
  floors: [u8],
  holds: [[u16; lanes]],
  edit left: [u16; lanes],
  edit fares: [FareSales<lanes>],
) {
  var ledger = Ledger(fares.size)
  for arrivals in period.chunks(max_moments) {
    affords = List.filled_by(fares.size, fare => marks_where(arrivals, (a, k) => a.reach[k] > fare))
    insists = floors.map(floor => marks_where(arrivals, (a, k) => a.cheapest[k] >= floor))
    stretch = Stretch { moments: u8(arrivals.size), floors, affords, insists }
    _ = sell_stretch(stretch, edit left, edit ledger, fare => holds[fare])
  }

  // This keeps only what the entries say that a reader has to look at.
  fares.fill(FareSales.empty<lanes>())
  for fare in ledger.first..fares.size {
    (entry, sales) = (ledger.entries[fare], ledger.fares[fare])
    if entry.was_cheapest {
      fares[fare] = FareSales<lanes> { ..sales, over_cheaper: [0; lanes] }
    }

    if entry.was_undercut { fares[fare].over_cheaper = sales.over_cheaper }
  }
}

data Shape { seats: u16, fares: Size, periods: Size, moments: u16, busy_percent: Int }

// Sells random travelers under random limits, which needn't be in order, and compares each lane
// with a Cabin.
fn compare_with_cabins(shape: Shape, seed: u64) {
  var rng = random.new(seed), arrivals = List<Arrival>()
  for _ in 0..shape.periods * shape.moments {
    var arrival = Arrival { cheapest: [0; lanes], reach: [0; lanes] }
    for k in 0..lanes {
      if rng.below(100) >= shape.busy_percent { continue }
      reach = if k % 4 == 0 { shape.fares } else { 1 + rng.below(shape.fares) }
      arrival.reach[k] = u8(reach)
      arrival.cheapest[k] = u8(rng.below(reach) * rng.below(2))
    }

    arrivals.push(arrival)
  }

  var holds = List.filled(shape.periods, List.filled(shape.fares, [u16(0); lanes]))
  for edit rows in holds {
    for edit row in rows {
      for k in 1..lanes { row[k] = u16(rng.below(Int(shape.seats) + 1)) }
    }
  }

  floors = Set.of(arrivals.flat_map(arrival => arrival.cheapest.map(fare => fare)))
    .keys()
    .filter(fare => fare > 0)
    .sorted()
  var fast = Sales.new<lanes>(shape.periods, shape.fares, shape.moments), plain = copy fast

  // The second replaces the first.
  for _ in 0..2 {
    var left = [shape.seats; lanes]
    for period, moments in arrivals.chunks(shape.moments) {
      sell_period(moments, floors, holds[period], edit left, edit fast.periods[period])
    }
  }

  for k in 0..lanes {
    var cabin = Cabin(shape.seats, List.filled(shape.fares, 1))
    for period, rows in holds {
      kept = rows.map(row => row[k])
      for arrival in arrivals[period * shape.moments..(period + 1) * shape.moments] {
        traveler = Traveler { cheapest: arrival.cheapest[k], reach: arrival.reach[k] }
        plain.record(k, period, cabin.serve(kept, traveler))
      }
    }
  }

  expect fast == plain
}

test "each lane sells what a cabin would" (seats: u8, fares: u8, moments: u8, busy: u8, seed: u64) {
  shape = Shape {
    seats: u16(seats % 40),
    fares: 1 + fares % 6,
    periods: Int(1 + seed % 3),
    moments: u16(1 + moments % 30),
    busy_percent: 100 - busy % 100,
  }

  compare_with_cabins(shape, seed)
}

test "counts that fill a byte, or pass it, are exact" {
  seats: u16 = each(254, 255, 256, 700, 65_535)
  moments: u16 = each(120, 121, 255, 256, 511)
  compare_with_cabins(Shape { seats, fares: 3, periods: 2, moments, busy_percent: 100 }, 1)
}

test "the most fares that a scenario can have are sold" {
  compare_with_cabins(
    Shape { seats: 90, fares: 255, periods: 1, moments: 120, busy_percent: 90 },
    1,
  )
}
