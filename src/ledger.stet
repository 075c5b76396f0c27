// The airline's record of a booking period in 64 lanes. It's all that an outlook learns from.
import masks
import ./marks { Bytes, lanes }
import ./sales { FareSales }

// Which of a fare's counts might not be zero, in some lane.
pub data Entry {
  was_cheapest: Bool = false,  // `moments_cheapest` and `as_cheapest`
  was_undercut: Bool = false,  // `over_cheaper`
}

pub inline fn Entry.is_blank(self) -> Bool { not (@was_cheapest | @was_undercut) }

pub type Ledger {
  pub readonly entries: List<Entry>,
  pub readonly first: Size,                    // The entries before this one are blank.
  pub readonly fares: List<FareSales<lanes>>,  // A blank entry's counts are left from before.
  sold: List<[u16; lanes]>,                    // By fare, the whole departure's passengers.
}

pub fn Ledger.new(fares: Size) -> Ledger {
  Ledger {
    entries: List.filled(fares, Entry {}),
    first: fares,
    fares: List.filled(fares, FareSales.empty<lanes>()),
    sold: List.filled(fares, [u16(0); lanes]),
  }
}

// Adds some `moments` in which a fare was the cheapest one open, and what it sold in them.
pub inline fn Ledger.add_as_cheapest(edit self, fare: Size, moments: Bytes, bought: Bytes) {
  edit entry = @entries[fare]
  edit sales = @fares[fare]
  if entry.was_cheapest {
    add_to(edit sales.moments_cheapest, moments)
    add_to(edit sales.as_cheapest, bought)
  } else {
    widen_into(edit sales.moments_cheapest, moments)
    widen_into(edit sales.as_cheapest, bought)
    if entry.is_blank() { sales.over_cheaper = [0; lanes] }
  }

  entry.was_cheapest = true
  @first = min(@first, fare)
  add_to(edit @sold[fare], bought)
}

// Adds what a fare sold while a cheaper one was open.
pub inline fn Ledger.add_over_cheaper(edit self, fare: Size, bought: Bytes) {
  require @first < fare

  edit entry = @entries[fare]
  edit sales = @fares[fare]
  if entry.was_undercut {
    add_to(edit sales.over_cheaper, bought)
  } else {
    widen_into(edit sales.over_cheaper, bought)
    if entry.is_blank() {
      (sales.moments_cheapest, sales.as_cheapest) = ([0; lanes], [0; lanes])
    }
  }

  entry.was_undercut = true
  add_to(edit @sold[fare], bought)
}

inline fn add_to(edit counts: [u16; lanes], more: Bytes) {
  for k in 0..lanes { counts[k] += more[k] }
}

inline fn widen_into(edit counts: [u16; lanes], bytes: Bytes) {
  for k in 0..lanes { counts[k] = bytes[k] }
}

// Makes readers look at every count.
pub fn Ledger.show_all(edit self) {
  for fare, edit entry in @entries {
    if entry.is_blank() { @fares[fare] = FareSales.empty<lanes>() }
    entry = Entry { was_cheapest: true, was_undercut: true }
  }

  @first = 0
}

pub inline fn Ledger.end_period(edit self) {
  @entries.fill(Entry {})
  @first = @entries.size
}

// Adds the departure's passengers to a season's count for each fare, and checks that they fit.
pub inline fn Ledger.end_departure(edit self, seats: u16, edit season: [[u32; lanes]]) {
  var aboard = [u16(0); lanes]
  for fare, edit sold in @sold {
    edit count = season[fare]
    for k in 0..lanes { aboard[k] += sold[k] }
    for k in 0..lanes { count[k] += sold[k] }
    sold = [0; lanes]
  }

  if masks.bitmask_x32(k => max(aboard[k], aboard[k + 32]) > seats) != 0 {
    panic("a departure has more passengers than seats")
  }
}
