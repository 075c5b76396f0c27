// Why the sorters' slots, turned into bits, are the marks of each lane's travelers.
part of market

spec fn Lookup.has(self, slot: u8, set: Int) -> Bool { has_bit(@early[slot % max_slots], set) }

spec fn exchanged(a: u8, b: u8, shift: Int, low: u8) -> (u8, u8) {
  require 0 < shift <= 2

  ((a & low) | ((b <<% shift) & ~low), ((a >> shift) & low) | (b & ~low))
}

spec fn transposed(bytes: [u8; 4]) -> [u8; 4] {
  (a, c) = exchanged(bytes[0], bytes[2], 2, 0x33)
  (b, d) = exchanged(bytes[1], bytes[3], 2, 0x33)
  (first, second) = exchanged(a, b, 1, 0x55)
  (third, fourth) = exchanged(c, d, 1, 0x55)
  [first, second, third, fourth]
}

proof fn transposes(bytes: [u8; 4], set: Int, moment: Int) {
  require 0 <= set < 4, 0 <= moment < 8
  claim has_bit(transposed(bytes)[set], moment)
    == has_bit(bytes[moment % 4], set + 4 * (moment / 4))
}

// Whether a lookup's sets have their first `moments` written, and the rest as they were.
spec fn Lookup.has_written(
  self,
  slots: [Bytes; max_moments],
  adds: Bool,
  before: [Marks],
  sets: [Marks],
  moments: Int,
) -> Bool {
  before.size == sets.size and every set, marks in sets {
    every k in 0..lanes {
      every moment in 0..max_moments {
        had = before[set].has(k, moment)
        marks.has(k, moment)
          == if moment < moments { adds and had or @has(slots[moment][k], set) } else { had }
      }
    }
  }
}

spec fn Sorter.has_written(
  self,
  slots: [Bytes; max_moments],
  adds: Bool,
  before: Marks,
  marks: Marks,
  set: Int,
) -> Bool {
  every k in 0..lanes {
    every moment in 0..max_moments {
      marks.has(k, moment)
        == (adds and before.has(k, moment)
          or is_marked(@lookups, set, slots[moment][k] % max_slots))
    }
  }
}

// Whether a set has just the moments to which one of the sorters gives a traveler who's in it.
spec fn has_drawn(
  marks: Marks,
  sorters: [Sorter],
  streams: Streams,
  moments: Int,
  set: Int,
  fares: Int,
  floors: [u8],
) -> Bool {
  every k in 0..lanes {
    every moment in 0..max_moments {
      marks.has(k, moment)
        == (moment < moments
          and is_given(sorters, streams.lane(k).draw(moment), set, fares, floors))
    }
  }
}

spec fn is_given(sorters: [Sorter], draw: u32, set: Int, fares: Int, floors: [u8]) -> Bool {
  opaque

  any sorter in sorters { is_in(traveler_in(sorter.slots, draw), set, fares, floors) }
}

proof fn one_more_sorter(
  sorters: [Sorter],
  at: Int,
  draw: u32,
  set: Int,
  fares: Int,
  floors: [u8],
) {
  require 0 <= at < sorters.size
  claim is_given(sorters[..at + 1], draw, set, fares, floors)
    == (at > 0 and is_given(sorters[..at], draw, set, fares, floors)
      or is_in(traveler_in(sorters[at].slots, draw), set, fares, floors))
}

proof fn a_sorter_adds_its_share(
  sorters: [Sorter],
  at: Int,
  streams: Streams,
  slots: [Bytes; max_moments],
  moments: Int,
  before: Marks,
  marks: Marks,
  set: Int,
  fares: Int,
  floors: [u8],
) {
  require 0 <= at < sorters.size, sorters[at].has_sets(fares, floors)
  require fares >= 0, 0 <= set < fares + floors.size, booking.are_in_order(floors)
  require at == 0 or has_drawn(before, sorters[..at], streams, moments, set, fares, floors)
  require sorters[at].has_written(slots, at > 0, before, marks, set)
  require every moment, row in slots {
    every k in 0..lanes {
      row[k]
        == if moment < moments {
          slot_of(sorters[at].slots, streams.lane(k).draw(moment))
        } else {
          sorters[at].slots.size
        }
    }
  }

  claim has_drawn(marks, sorters[..at + 1], streams, moments, set, fares, floors)

  prove every k in 0..lanes {
    every moment in 0..max_moments {
      marks.has(k, moment)
        == (moment < moments
          and is_given(sorters[..at + 1], streams.lane(k).draw(moment), set, fares, floors))
    }
  } by {
    one_more_sorter(sorters, at, streams.lane(k).draw(moment), set, fares, floors)
  }
}

proof fn the_sorters_give_the_traveler(demand: Demand, period: Int, draw: Draw, set: Int) {
  require 0 <= period < demand.periods.size, 0 <= set < demand.fares + demand.floors[period].size
  claim is_given(demand.sorters[period], draw, set, demand.fares, demand.floors[period])
    == is_in(traveler_at(demand.periods[period], draw), set, demand.fares, demand.floors[period])
}

proof fn the_marks_show_the_arrivals(
  demand: Demand,
  span: Span,
  marks: [Marks],
  coming: Streams,
  k: Int,
  stream: Stream,
) {
  require span.period < demand.periods.size, span.moments <= max_moments, 0 <= k < lanes
  require demand.fares + demand.floors[span.period].size <= marks.size
  require coming.lane(k) == stream.after(span.period * demand.moments + span.first)
  require every set in 0..demand.fares + demand.floors[span.period].size {
    marks[set].is_counted(k)
      and has_drawn(
        marks[set],
        demand.sorters[span.period],
        coming,
        span.moments,
        set,
        demand.fares,
        demand.floors[span.period],
      )
  }

  claim demand.shows(span, marks, k, stream)

  (bands, floors) = (demand.periods[span.period], demand.floors[span.period])
  travelers = demand.arrivals(stream, span.period, span.first, span.moments)
  prove every moment, traveler in travelers {
    traveler == traveler_at(bands, coming.lane(k).draw(moment))
  } by {
    moments_add_up(stream, span.period * demand.moments + span.first, moment + 1)
  }

  prove every set in 0..demand.fares + floors.size {
    every moment in 0..max_moments {
      marks[set].has(k, moment)
        == (moment < travelers.size and is_in(travelers[moment], set, demand.fares, floors))
    }
  } by {
    the_sorters_give_the_traveler(demand, span.period, coming.lane(k).draw(moment), set)
  }
}
