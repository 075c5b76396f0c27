// The airline's record of a booking period in 64 lanes. It's all that an outlook learns from.
import masks
import ./marks { Bytes, lanes }
import ./model { Record }

// One fare in one booking period. It has the counts of a `sales.FareSales` for each lane.
pub data LaneSales {
  moments_cheapest: [u16; lanes],
  as_cheapest: [u16; lanes],
  over_cheaper: [u16; lanes],
}

fn LaneSales.empty() -> LaneSales {
  LaneSales { moments_cheapest: [0; lanes], as_cheapest: [0; lanes], over_cheaper: [0; lanes] }
}

spec fn LaneSales.record(self, lane: Int) -> Record {
  require 0 <= lane < lanes

  Record {
    moments_cheapest: @moments_cheapest[lane],
    as_cheapest: @as_cheapest[lane],
    over_cheaper: @over_cheaper[lane],
  }
}

// Which of a fare's counts might not be zero, in some lane.
pub data Entry {
  was_cheapest: Bool = false,  // `moments_cheapest` and `as_cheapest`
  was_undercut: Bool = false,  // `over_cheaper`
}

pub inline fn Entry.is_blank(self) -> Bool { not (@was_cheapest | @was_undercut) }

pub type Ledger {
  pub readonly entries: List<Entry>,
  pub readonly first: Size,               // The entries before this one are blank.
  pub readonly fares: List<LaneSales>,    // A blank entry's counts are left from before.
  pub readonly sold: List<[u16; lanes]>,  // By fare, the whole departure's passengers.
}
  claim @entries.size == @fares.size == @sold.size
  claim every fare, entry in @entries { fare >= @first or entry.is_blank() }

  // An entry that isn't blank has no counts left from before.
  claim every fare, entry in @entries {
    every k in 0..lanes { entry.is_blank() or is_clean(entry, @fares[fare].record(k)) }
  }

spec fn is_clean(entry: Entry, record: Record) -> Bool {
  (entry.was_cheapest or record.moments_cheapest == 0 and record.as_cheapest == 0)
    and (entry.was_undercut or record.over_cheaper == 0)
}

// What the period's record says of a fare in one lane.
pub spec fn Ledger.record(self, fare: Int, lane: Int) -> Record {
  is_written = 0 <= fare < @fares.size and 0 <= lane < lanes and not @entries[fare].is_blank()
  if is_written { @fares[fare].record(lane) } else { Record.blank() }
}

// The departure's passengers so far in one lane, at one fare and at all of them.
pub spec fn Ledger.passengers(self, fare: Int, lane: Int) -> Int {
  if 0 <= fare < @sold.size and 0 <= lane < lanes { @sold[fare][lane] } else { 0 }
}

pub spec fn Ledger.aboard(self, lane: Int) -> Int {
  if 0 <= lane < lanes { @sold.sum(row => Int(row[lane])) } else { 0 }
}

pub spec fn Ledger.has_passengers_of(self, other: Ledger) -> Bool { @sold == other.sold }

// A lane's passengers in a season, which has a count for each fare.
pub spec fn flown(season: [[u32; lanes]], lane: Int) -> Int {
  if 0 <= lane < lanes { season.sum(counts => Int(counts[lane])) } else { 0 }
}

// Whether just `more` has been written for a fare and a lane, since the ledger was `before`.
pub spec fn Ledger.has_added(self, before: Ledger, fare: Int, lane: Int, more: Record) -> Bool {
  @record(fare, lane) == before.record(fare, lane).plus(more)
    and @passengers(fare, lane)
      == before.passengers(fare, lane) + more.as_cheapest + more.over_cheaper
}

pub fn Ledger.new(fares: Size) -> Ledger {
  claim result.fares.size == fares and result.first == fares
  claim every k in 0..lanes { result.aboard(k) == 0 }

  Ledger {
    entries: List.filled(fares, Entry {}),
    first: fares,
    fares: List.filled(fares, LaneSales.empty()),
    sold: List.filled(fares, [u16(0); lanes]),
  }
}

// Adds some `moments` in which a fare was the cheapest one open, and what it sold in them.
pub inline fn Ledger.add_as_cheapest(edit self, fare: Size, moments: Bytes, bought: Bytes) {
  claim @fares.size == (old @fares).size and @first == min(old @first, fare)
  claim every k in 0..lanes { @aboard(k) == (old self).aboard(k) + bought[k] }
  claim every other in 0..@fares.size {
    every k in 0..lanes {
      more = Record { moments_cheapest: moments[k], as_cheapest: bought[k], over_cheaper: 0 }
      @has_added(old self, other, k, if other == fare { more } else { Record.blank() })
    }
  }

  edit entry = @entries[fare]
  edit sales = @fares[fare]
  if entry.was_cheapest {
    add_to(edit sales.moments_cheapest, moments)
    add_to(edit sales.as_cheapest, bought)
  } else {
    widen_into(edit sales.moments_cheapest, moments)
    widen_into(edit sales.as_cheapest, bought)
    if entry.is_blank() { sales.over_cheaper = [0; lanes] }
  }

  entry.was_cheapest = true
  @first = min(@first, fare)
  add_to(edit @sold[fare], bought)
}

// Adds what a fare sold while a cheaper one was open.
pub inline fn Ledger.add_over_cheaper(edit self, fare: Size, bought: Bytes) {
  require @first < fare
  claim @fares.size == (old @fares).size and @first == old @first
  claim every k in 0..lanes { @aboard(k) == (old self).aboard(k) + bought[k] }
  claim every other in 0..@fares.size {
    every k in 0..lanes {
      more = Record { moments_cheapest: 0, as_cheapest: 0, over_cheaper: bought[k] }
      @has_added(old self, other, k, if other == fare { more } else { Record.blank() })
    }
  }

  edit entry = @entries[fare]
  edit sales = @fares[fare]
  if entry.was_undercut {
    add_to(edit sales.over_cheaper, bought)
  } else {
    widen_into(edit sales.over_cheaper, bought)
    if entry.is_blank() {
      (sales.moments_cheapest, sales.as_cheapest) = ([0; lanes], [0; lanes])
    }
  }

  entry.was_undercut = true
  add_to(edit @sold[fare], bought)
}

inline fn add_to(edit counts: [u16; lanes], more: Bytes) {
  claim every k in 0..lanes { counts[k] == (old counts)[k] + more[k] }

  for k in 0..lanes { counts[k] += more[k] }
}

inline fn widen_into(edit counts: [u16; lanes], bytes: Bytes) {
  claim every k in 0..lanes { counts[k] == bytes[k] }

  for k in 0..lanes { counts[k] = bytes[k] }
}

// Makes readers look at every count.
pub fn Ledger.show_all(edit self) {
  claim @has_passengers_of(old self)
  claim every fare in 0..@fares.size {
    every k in 0..lanes { @record(fare, k) == (old self).record(fare, k) }
  }

  for fare, edit entry in @entries {
    if entry.is_blank() { @fares[fare] = LaneSales.empty() }
    entry = Entry { was_cheapest: true, was_undercut: true }
  }

  @first = 0
}

pub inline fn Ledger.end_period(edit self) {
  claim @has_passengers_of(old self)
  claim every entry in @entries { entry.is_blank() }

  @entries.fill(Entry {})
  @first = @entries.size
}

// Adds the departure's passengers to a season's count for each fare, and checks that they fit.
pub inline fn Ledger.end_departure(edit self, seats: u16, edit season: [[u32; lanes]]) {
  claim every k in 0..lanes { (old self).aboard(k) <= seats and @aboard(k) == 0 }
  claim every k in 0..lanes {
    flown(season, k) == flown(old season, k) + (old self).aboard(k)
  }

  claim every fare in 0..@fares.size {
    every k in 0..lanes {
      season[fare][k] == (old season)[fare][k] + (old self).passengers(fare, k)
    }
  }

  var aboard = [u16(0); lanes]
  for fare, edit sold in @sold {
    invariant every k in 0..lanes { aboard[k] == (old @sold)[..fare].sum(row => Int(row[k])) }

    invariant every k in 0..lanes { flown(season, k) == flown(old season, k) + aboard[k] }

    edit count = season[fare]
    for k in 0..lanes { aboard[k] += sold[k] }
    for k in 0..lanes { count[k] += sold[k] }
    sold = [0; lanes]
  }

  if masks.bitmask_x32(k => max(aboard[k], aboard[k + 32]) > seats) != 0 {
    panic("a departure has more passengers than seats")
  }
}
