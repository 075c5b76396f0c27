// Sells a departure in 64 lanes at once. It follows the same rules as cabin.stet.
//
// Seats only run down, so within a period the cheapest open fare only rises. That lets the fares
// take turns, each starting in a lane where the one below it closed. A turn doesn't visit its
// moments, since it only has to count marks between two of them.
import masks
import ./ledger { Ledger }
import ./marks { Bytes, Marks, lanes }

// The travelers of some moments in a row, all in one period.
pub data Stretch {
  moments: u8,
  floors: [u8],  // In order, each fare above the first that's the cheapest that somebody accepts.
  affords: [Marks],  // For each fare, who could afford it.
  insists: [Marks],  // For each floor, who accepts no fare below it.
}

pub spec fn are_in_order(floors: [u8]) -> Bool {
  every at, floor in floors {
    floor > 0 and every below in 0..at { floors[below] < floor }
  }
}

// Sells a stretch from the seats that are `left`, and adds its sales to the ledger. It asks for the
// fares' holds in order, and stops once every lane has run out of moments or of seats.
pub inline fn sell_stretch(
  stretch: Stretch,
  edit left: [u16; lanes],
  edit ledger: Ledger,
  hold_of: fn(Size) -> [u16; lanes],
) {
  proved require are_in_order(stretch.floors)

  // Each passenger that's written down takes one of the seats that were left.
  claim every k in 0..lanes {
    left[k] + ledger.aboard(k) == (old left)[k] + (old ledger).aboard(k)
  }

  claim ledger.fares.size == (old ledger).fares.size

  zeros = [u8(0); lanes]
  var till = Till { now: zeros, taken: zeros, insisted: zeros, floor: 0, is_split: false }
  seats = seats_above(left, [0; lanes])
  for fare in 0..ledger.fares.size {
    invariant till.is_sound(stretch, ledger) and ledger.fares.size == (old ledger).fares.size
    invariant fare <= till.next_floor(stretch) or till.floor == stretch.floors.size
    invariant every k in 0..lanes {
      till.earlier(ledger, k) == (old ledger).aboard(k) and till.taken[k] <= left[k]
    }

    if till.floor < stretch.floors.size and stretch.floors[till.floor] == fare {
      till.pass_floor(stretch, edit ledger)
    }

    // The passengers that it takes to close the fare.
    var room = seats_above(left, hold_of(fare))
    for k in 0..lanes {
      room[k] = if till.now[k] < stretch.moments {
        room[k].saturating_sub(till.taken[k])
      } else {
        0
      }
    }

    if masks.bitmask_x64(k => room[k] != 0) == 0 { continue }
    till.take_turn(stretch, fare, room, edit ledger)
    if masks.bitmask_x64(k => (till.now[k] < stretch.moments) & (till.taken[k] < seats[k])) == 0 {
      break
    }
  }

  while till.floor < stretch.floors.size {
    invariant till.is_sound(stretch, ledger) and ledger.fares.size == (old ledger).fares.size
    invariant every k in 0..lanes {
      till.earlier(ledger, k) == (old ledger).aboard(k) and till.taken[k] <= left[k]
    }

    till.pass_floor(stretch, edit ledger)
  }

  // So no lane sells a seat that it hasn't got, even without the guard on this subtraction.
  prove every k in 0..lanes { till.taken[k] <= left[k] }
  for k in 0..lanes { left[k] -= till.taken[k] }
}

// The seats that are left beyond a hold. A stretch can't sell 255, so that stands for any more.
inline fn seats_above(left: [u16; lanes], hold: [u16; lanes]) -> Bytes {
  claim every k in 0..lanes { result[k] == min(max(Int(left[k]) - hold[k], 0), 255) }

  var seats = [u8(0); lanes]
  for k in 0..lanes { seats[k] = u8(min(left[k].saturating_sub(hold[k]), 255)) }
  seats
}

// How far the sale of a stretch has come.
data Till {
  now: Bytes,       // The moment at which the last fare closed.
  taken: Bytes,     // The seats that were sold before it.
  floor: Size,      // The first floor that's above the fare whose turn it is.
  insisted: Bytes,  // How many have come before `now` who insist on that floor.
  is_split: Bool,   // Unless this is true, each lane is at the stretch's start or at its end.
}

// Nobody insists on a fare this high.
const no_floor = 256

spec fn Till.next_floor(self, stretch: Stretch) -> Int {
  if @floor < stretch.floors.size { stretch.floors[@floor] } else { no_floor }
}

// Only those who insist on a later floor have still to be written down, and only after some turn.
spec fn Till.is_sound(self, stretch: Stretch, ledger: Ledger) -> Bool {
  are_in_order(stretch.floors)
    and @floor <= stretch.floors.size
    and (@floor < stretch.floors.size or every k in 0..lanes { @insisted[k] == 0 })
    and (@floor == stretch.floors.size
      or ledger.first < @next_floor(stretch)
      or every k in 0..lanes { @now[k] == 0 and @insisted[k] == 0 })
}

// A lane's passengers from before the stretch. Nothing changes this.
spec fn Till.earlier(self, ledger: Ledger, lane: Int) -> Int {
  require 0 <= lane < lanes

  ledger.aboard(lane) + @insisted[lane] - @taken[lane]
}

inline fn Till.count_so_far(self, marks: Marks) -> Bytes {
  if @is_split { return marks.count_before(@now) }

  var counts = [u8(0); lanes]
  for k in 0..lanes {
    counts[k] = if @now[k] == 0 { 0 } else { marks.total(k) }
  }

  counts
}

inline fn Till.count_insisting(self, stretch: Stretch) -> Bytes {
  if @floor < stretch.floors.size { @count_so_far(stretch.insists[@floor]) } else { [0; lanes] }
}

// Records who has bought the next floor's fare because they wouldn't accept the cheaper ones. Their
// seats were already taken in those fares' turns.
inline fn Till.pass_floor(edit self, stretch: Stretch, edit ledger: Ledger) {
  proved require @is_sound(stretch, ledger)
  claim @is_sound(stretch, ledger) and ledger.fares.size == (old ledger).fares.size
  claim @floor == old @floor + 1 and @now == old @now and @taken == old @taken
  claim every k in 0..lanes { @earlier(ledger, k) == (old self).earlier(old ledger, k) }

  fare = stretch.floors[@floor]
  @floor += 1
  if ledger.first >= fare { return }  // No cheaper fare has been open.

  higher = @count_insisting(stretch)
  ledger.add_over_cheaper(fare, difference(@insisted, higher))
  @insisted = higher
}

// Sells the moments in which `fare` is the cheapest one open, until its `room` is used up.
inline fn Till.take_turn(
  edit self,
  stretch: Stretch,
  fare: Size,
  room: Bytes,
  edit ledger: Ledger,
) {
  proved require @is_sound(stretch, ledger),
    fare < @next_floor(stretch) or @floor == stretch.floors.size
  claim @is_sound(stretch, ledger) and ledger.fares.size == (old ledger).fares.size
  claim @floor == old @floor
  claim every k in 0..lanes { @earlier(ledger, k) == (old self).earlier(old ledger, k) }
  claim every k in 0..lanes { @taken[k] <= (old @taken)[k] + room[k] }

  affords = stretch.affords[fare]
  asked = @count_so_far(affords)
  var last_in = [u8(0); lanes], end = [stretch.moments; lanes]
  for k in 0..lanes { last_in[k] = asked[k].saturating_add(room[k]) }
  if masks.bitmask_x64(k => (room[k] != 0) & (last_in[k] <= affords.total(k))) != 0 {
    closed = affords.moments_to_reach(last_in)
    for k in 0..lanes {
      end[k] = if last_in[k] <= affords.total(k) { closed[k] } else { end[k] }
    }

    @is_split = true
  }

  for k in 0..lanes {
    end[k] = if room[k] != 0 { end[k] } else { @now[k] }
    last_in[k] = min(last_in[k], affords.total(k))
  }

  (lasted, boarded) = (difference(end, @now), difference(last_in, asked))
  for k in 0..lanes { @taken[k] += boarded[k] }
  @now = end

  insisted = @count_insisting(stretch)
  ledger.add_as_cheapest(fare, lasted, difference(boarded, difference(insisted, @insisted)))
  @insisted = insisted
}

inline fn difference(a: Bytes, b: Bytes) -> Bytes {
  claim every k in 0..lanes { result[k] == a[k] - b[k] }

  var rest = [u8(0); lanes]
  for k in 0..lanes { rest[k] = a[k] - b[k] }
  rest
}
