// Sells a departure in 64 lanes at once. It follows the same rules as cabin.stet.
//
// Seats only run down, so within a period the cheapest open fare only rises. That lets each fare
// take one pass over the moments, starting in each lane where the fare below it closed. A pass
// covers at most 255 moments, so that every count in it is a byte.
import ./sales { FareSales }

pub const lanes = 64
const max_stretch = 255
const moments_per_look = 32  // How often a pass looks whether its fare has closed in every lane.

type Bytes = [u8; lanes]

// The traveler of one moment in each lane, as in `cabin.Traveler`.
pub data Arrival { cheapest: Bytes, reach: Bytes }

// Sells one period from the seats that are `left`, and replaces `fares` with its record. `floors`
// lists each fare that's the cheapest that one of the travelers accepts.
pub simd fn sell_period(
  arrivals: [Arrival],
  floors: [u8],
  holds: [[u16; lanes]],
  edit left: [u16; lanes],
  edit fares: [FareSales<lanes>],
) {
  fares.fill(FareSales.empty<lanes>())
  for stretch in arrivals.chunks(max_stretch) {
    sell_stretch(stretch, floors, holds, edit left, edit fares)
  }
}

inline fn sell_stretch(
  arrivals: [Arrival],
  floors: [u8],
  holds: [[u16; lanes]],
  edit left: [u16; lanes],
  edit fares: [FareSales<lanes>],
) {
  require arrivals.size <= max_stretch

  // The seats that this stretch has sold, and the moment at which the last fare closed.
  var taken = [u8(0); lanes], start = [u8(0); lanes]
  for at, edit record in fares {
    fare = u8(at)
    hold = holds[at]

    // The fare is open while `taken` is below `room`.
    var room = [u8(0); lanes]
    for k in 0..lanes {
      room[k] = u8(min(left[k].saturating_sub(hold[k]), max_stretch))
    }

    var first = u8(arrivals.size), last: u8 = 0
    for k in 0..lanes {
      first = min(first, if taken[k] < room[k] { start[k] } else { max_stretch })
      last = max(last, start[k])
    }

    undercut = arrivals[..if floors.has(fare) { last } else { 0 }]
    over_cheaper = count_over_cheaper(undercut, fare, start)
    pass = pass_as_cheapest(arrivals, first, fare, start, room, taken)
    for k in 0..lanes {
      record.moments_cheapest[k] += pass.moments[k]
      record.as_cheapest[k] += pass.sold[k]
      record.over_cheaper[k] += over_cheaper[k]
      start[k] += pass.moments[k]
      taken[k] = max(taken[k], min(pass.asked[k], room[k]))
    }
  }

  for k in 0..lanes { left[k] -= taken[k] }
}

// Counts who bought `fare` before `start`, because they wouldn't accept the cheaper ones. Their
// seats were already counted in those fares' passes.
inline fn count_over_cheaper(arrivals: [Arrival], fare: u8, start: Bytes) -> Bytes {
  require arrivals.size <= max_stretch

  var sold = [u8(0); lanes], now = [u8(0); lanes]
  for arrival in arrivals {
    for k in 0..lanes {
      buys = (now[k] < start[k]) & (arrival.cheapest[k] == fare)
      sold[k] = if buys { sold[k] +% 1 } else { sold[k] }
      now[k] = now[k] +% 1
    }
  }

  sold
}

data Pass { moments: Bytes, sold: Bytes, asked: Bytes }

// Runs the moments in which `fare` is the cheapest one open. No lane opens it before `first`.
//
// `asked` counts on after the fare closes, so that a moment needn't wait for the last one's test.
// No count can wrap, since each grows by at most one in a moment.
inline fn pass_as_cheapest(
  arrivals: [Arrival],
  first: u8,
  fare: u8,
  start: Bytes,
  room: Bytes,
  taken: Bytes,
) -> Pass {
  require arrivals.size <= max_stretch

  var moments = [u8(0); lanes], sold = [u8(0); lanes], asked = copy taken, now = [first; lanes]
  for at in Int(first)..arrivals.size by moments_per_look {
    for arrival in arrivals[at..min(at + moments_per_look, arrivals.size)] {
      for k in 0..lanes {
        has_started = now[k] >= start[k]
        is_open = has_started & (asked[k] < room[k])
        asks = has_started & (arrival.reach[k] > fare)
        buys = is_open & (arrival.reach[k] > fare) & (arrival.cheapest[k] <= fare)
        moments[k] = if is_open { moments[k] +% 1 } else { moments[k] }
        sold[k] = if buys { sold[k] +% 1 } else { sold[k] }
        asked[k] = if asks { asked[k] +% 1 } else { asked[k] }
        now[k] = now[k] +% 1
      }
    }

    var most_room: u8 = 0
    for k in 0..lanes { most_room = max(most_room, room[k].saturating_sub(asked[k])) }
    if most_room == 0 { break }
  }

  Pass { moments, sold, asked }
}
