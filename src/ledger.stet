// The airline's record of one booking period in 64 lanes. It's all that an outlook learns from.
import ./marks { lanes }
import ./sales { FareSales }

// Which of a fare's counts might not be zero, in some lane.
pub data Entry {
  was_cheapest: Bool = false,  // `moments_cheapest` and `as_cheapest`
  was_undercut: Bool = false,  // `over_cheaper`
}

pub inline fn Entry.is_blank(self) -> Bool { not (@was_cheapest | @was_undercut) }

pub data Ledger {
  moments: u16,  // The length of a period.
  fares: List<FareSales<lanes>>,
  entries: List<Entry>,
  first: Size,  // The entries before this one are blank.
}

pub fn Ledger.new(fares: Size, moments: u16) -> Ledger {
  Ledger {
    moments,
    fares: List.filled(fares, FareSales.empty<lanes>()),
    entries: List.filled(fares, Entry {}),
    first: fares,
  }
}

// Makes readers look at every count.
pub fn Ledger.show_all(edit self) {
  @entries.fill(Entry { was_cheapest: true, was_undercut: true })
  @first = 0
}

// Adds the period's passengers to a departure's count for each fare, and clears the ledger.
pub inline fn Ledger.post(edit self, edit sold: [[u16; lanes]]) {
  for fare in @first..@entries.size {
    if @entries[fare].is_blank() { continue }
    edit count = sold[fare]
    edit sales = @fares[fare]
    for k in 0..lanes { count[k] += sales.sold(k) }
    sales = FareSales.empty<lanes>()
    @entries[fare] = Entry {}
  }

  @first = @entries.size
}
