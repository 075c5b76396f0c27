// Sells a departure in 64 lanes at once. It follows the same rules as cabin.stet.
//
// Seats only run down, so within a period the cheapest open fare only rises. That lets the fares
// take turns, each starting in a lane where the one below it closed. A turn doesn't visit its
// moments, since it only has to count marks between two of them.
import masks
import ./ledger { Ledger }
import ./marks { Bytes, Marks, lanes }

// The travelers of some moments in a row, all in one period.
pub data Stretch {
  moments: u8,
  floors: [u8],  // In order, each fare above the first that's the cheapest that somebody accepts.
  affords: [Marks],  // For each fare, who could afford it.
  insists: [Marks],  // For each floor, who accepts no fare below it.
}

// Sells a stretch from the seats that are `left`, and adds its sales to the ledger. It asks for the
// fares' holds in order, and stops once every lane has run out of moments or of seats.
pub inline fn sell_stretch(
  stretch: Stretch,
  edit left: [u16; lanes],
  edit ledger: Ledger,
  hold_of: fn(Size) -> [u16; lanes],
) {
  zeros = [u8(0); lanes]
  var till = Till { now: zeros, taken: zeros, insisted: zeros, floor: 0, is_split: false }
  seats = seats_above(left, [0; lanes])
  for fare in 0..ledger.fares.size {
    if till.floor < stretch.floors.size and stretch.floors[till.floor] == fare {
      till.pass_floor(stretch, edit ledger)
    }

    // The passengers that it takes to close the fare.
    var room = seats_above(left, hold_of(fare))
    for k in 0..lanes {
      room[k] = if till.now[k] < stretch.moments {
        room[k].saturating_sub(till.taken[k])
      } else {
        0
      }
    }

    if masks.bitmask_x64(k => room[k] != 0) == 0 { continue }
    till.take_turn(stretch, fare, room, edit ledger)
    if masks.bitmask_x64(k => (till.now[k] < stretch.moments) & (till.taken[k] < seats[k])) == 0 {
      break
    }
  }

  while till.floor < stretch.floors.size { till.pass_floor(stretch, edit ledger) }
  for k in 0..lanes { left[k] -= till.taken[k] }
}

// The seats that are left beyond a hold. A stretch can't sell 255, so that stands for any more.
inline fn seats_above(left: [u16; lanes], hold: [u16; lanes]) -> Bytes {
  var seats = [u8(0); lanes]
  for k in 0..lanes { seats[k] = u8(min(left[k].saturating_sub(hold[k]), 255)) }
  seats
}

// How far the sale of a stretch has come.
data Till {
  now: Bytes,       // The moment at which the last fare closed.
  taken: Bytes,     // The seats that were sold before it.
  floor: Size,      // The first floor that's above the fare whose turn it is.
  insisted: Bytes,  // How many have come before `now` who insist on that floor.
  is_split: Bool,   // Unless this is true, each lane is at the stretch's start or at its end.
}

inline fn Till.count_so_far(self, marks: Marks) -> Bytes {
  if @is_split { return marks.count_before(@now) }

  var counts = [u8(0); lanes]
  for k in 0..lanes {
    counts[k] = if @now[k] == 0 { 0 } else { marks.total(k) }
  }

  counts
}

inline fn Till.count_insisting(self, stretch: Stretch) -> Bytes {
  if @floor < stretch.floors.size { @count_so_far(stretch.insists[@floor]) } else { [0; lanes] }
}

// Records who has bought the next floor's fare because they wouldn't accept the cheaper ones. Their
// seats were already taken in those fares' turns.
inline fn Till.pass_floor(edit self, stretch: Stretch, edit ledger: Ledger) {
  fare = stretch.floors[@floor]
  @floor += 1
  if ledger.first >= fare { return }  // No cheaper fare has been open.

  higher = @count_insisting(stretch)
  ledger.add_over_cheaper(fare, difference(@insisted, higher))
  @insisted = higher
}

// Sells the moments in which `fare` is the cheapest one open, until its `room` is used up.
inline fn Till.take_turn(
  edit self,
  stretch: Stretch,
  fare: Size,
  room: Bytes,
  edit ledger: Ledger,
) {
  affords = stretch.affords[fare]
  asked = @count_so_far(affords)
  var last_in = [u8(0); lanes], end = [stretch.moments; lanes]
  for k in 0..lanes { last_in[k] = asked[k].saturating_add(room[k]) }
  if masks.bitmask_x64(k => (room[k] != 0) & (last_in[k] <= affords.total(k))) != 0 {
    closed = affords.moments_to_reach(last_in)
    for k in 0..lanes {
      end[k] = if last_in[k] <= affords.total(k) { closed[k] } else { end[k] }
    }

    @is_split = true
  }

  for k in 0..lanes {
    end[k] = if room[k] != 0 { end[k] } else { @now[k] }
    last_in[k] = min(last_in[k], affords.total(k))
  }

  (lasted, boarded) = (difference(end, @now), difference(last_in, asked))
  for k in 0..lanes { @taken[k] += boarded[k] }
  @now = end

  insisted = @count_insisting(stretch)
  ledger.add_as_cheapest(fare, lasted, difference(boarded, difference(insisted, @insisted)))
  @insisted = insisted
}

inline fn difference(a: Bytes, b: Bytes) -> Bytes {
  var rest = [u8(0); lanes]
  for k in 0..lanes { rest[k] = a[k] - b[k] }
  rest
}
