// Sells a departure in 64 lanes at once. It follows the same rules as cabin.stet.
//
// Seats only run down, so within a period the cheapest open fare only rises. That lets the fares
// take turns, each starting in a lane where the one below it closed. A turn doesn't visit its
// moments, since it only has to count marks between two of them.
import masks
import ./ledger { Ledger }
import ./marks { Bytes, Marks, lanes }

// The travelers of some moments in a row, all in one period.
pub data Stretch {
  moments: u8,
  floors: [u8],  // In order, each fare above the first that's the cheapest that somebody accepts.
  affords: [Marks],  // For each fare, who could afford it.
  insists: [Marks],  // For each floor, who accepts no fare below it.
}

// Sells a stretch from the seats that are `left`, and adds its sales to the ledger. It asks for the
// fares' holds in order, and stops once every lane has run out of moments or of seats.
pub inline fn sell_stretch(
  stretch: Stretch,
  edit left: [u16; lanes],
  edit ledger: Ledger,
  hold_of: fn(Size) -> [u16; lanes],
) {
  var till = Till { now: [0; lanes], insisted: [0; lanes], floor: 0, is_split: false }
  for fare in 0..ledger.fares.size {
    if stretch.floors.get(till.floor) == u8(fare) { till.pass_floor(stretch, edit ledger) }
    if till.take_turn(stretch, fare, hold_of(fare), edit left, edit ledger)
        and till.is_over(stretch, left) {
      break
    }
  }

  while till.floor < stretch.floors.size { till.pass_floor(stretch, edit ledger) }
}

// How far the sale of a stretch has come.
data Till {
  now: Bytes,       // The moment at which the last fare closed.
  floor: Size,      // The first floor that's above the fare whose turn it is.
  insisted: Bytes,  // How many have come before `now` who insist on that floor.
  is_split: Bool,   // Unless this is true, each lane is at the stretch's start or at its end.
}

inline fn Till.is_over(self, stretch: Stretch, left: [u16; lanes]) -> Bool {
  var seats = [u8(0); lanes]
  for k in 0..lanes { seats[k] = u8(min(left[k], 1)) }
  masks.bitmask_x64(k => (@now[k] < stretch.moments) & (seats[k] != 0)) == 0
}

inline fn Till.count_so_far(self, marks: Marks) -> Bytes {
  if @is_split { return marks.count_before(@now) }

  var counts = [u8(0); lanes]
  for k in 0..lanes {
    counts[k] = if @now[k] == 0 { 0 } else { marks.total(k) }
  }

  counts
}

inline fn Till.count_insisting(self, stretch: Stretch) -> Bytes {
  if @floor < stretch.floors.size { @count_so_far(stretch.insists[@floor]) } else { [0; lanes] }
}

// Records who has bought the next floor's fare because they wouldn't accept the cheaper ones. Their
// seats were already taken in those fares' turns.
inline fn Till.pass_floor(edit self, stretch: Stretch, edit ledger: Ledger) {
  fare = stretch.floors[@floor]
  @floor += 1
  if ledger.first >= fare { return }  // No cheaper fare has been open.

  ledger.entries[fare].was_undercut = true
  edit record = ledger.fares[fare]
  higher = @count_insisting(stretch)
  for k in 0..lanes { record.over_cheaper[k] += @insisted[k] - higher[k] }
  @insisted = higher
}

// Sells the moments in which `fare` is the cheapest one open. Returns false if there are none.
inline fn Till.take_turn(
  edit self,
  stretch: Stretch,
  fare: Size,
  hold: [u16; lanes],
  edit left: [u16; lanes],
  edit ledger: Ledger,
) -> Bool {
  // The passengers that it takes to close the fare. A stretch never has as many as 127.
  var room = [u8(0); lanes]
  for k in 0..lanes { room[k] = u8(min(left[k].saturating_sub(hold[k]), 127)) }
  for k in 0..lanes {
    room[k] = if @now[k] < stretch.moments { room[k] } else { 0 }
  }

  if masks.bitmask_x64(k => room[k] != 0) == 0 { return false }

  affords = stretch.affords[fare]
  asked = @count_so_far(affords)
  var to_come = [u8(0); lanes], end = [stretch.moments; lanes]
  for k in 0..lanes { to_come[k] = affords.total(k) - asked[k] }
  if masks.bitmask_x64(k => (room[k] != 0) & (room[k] <= to_come[k])) != 0 {
    var last_in = [u8(0); lanes]
    for k in 0..lanes { last_in[k] = asked[k] + room[k] }
    closed = affords.moments_to_reach(last_in)
    for k in 0..lanes {
      end[k] = if room[k] <= to_come[k] { closed[k] } else { end[k] }
    }

    @is_split = true
  }

  var lasted = [u8(0); lanes], boarded = [u8(0); lanes]
  for k in 0..lanes {
    lasted[k] = if room[k] != 0 { end[k] - @now[k] } else { 0 }
    boarded[k] = min(room[k], to_come[k])
    @now[k] += lasted[k]
  }

  ledger.entries[fare].was_cheapest = true
  ledger.first = min(ledger.first, fare)
  edit record = ledger.fares[fare]
  insisted = @count_insisting(stretch)
  for k in 0..lanes {
    record.moments_cheapest[k] += lasted[k]
    record.as_cheapest[k] += boarded[k] - (insisted[k] - @insisted[k])
    left[k] -= boarded[k]
  }

  @insisted = insisted
  true
}
