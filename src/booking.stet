// Sells a departure in 64 lanes at once. It follows the same rules as cabin.stet.
//
// Seats only run down, so within a period the cheapest open fare only rises. That lets the fares
// take turns, each starting in a lane where the one below it closed. A turn doesn't visit its
// moments, since it only has to count marks between two of them.
part proofs/turns, proofs/till

import masks
import ./cabin { Traveler }
import ./ledger { Ledger }
import ./marks { Bytes, Marks, lanes, max_moments }
import ./model { Record, Sale }

// The travelers of some moments in a row, all in one period.
pub data Stretch {
  moments: u8,
  floors: [u8],  // In order, each fare above the first that's the cheapest that somebody accepts.
  affords: [Marks],  // For each fare, who could afford it.
  insists: [Marks],  // For each floor, who accepts no fare below it.
}

pub spec fn are_in_order(floors: [u8]) -> Bool {
  every at, floor in floors {
    floor > 0 and every below in 0..at { floors[below] < floor }
  }
}

// Whether a lane's marks stand for just these travelers, one in each moment.
pub spec fn Stretch.shows(self, lane: Int, travelers: [Traveler]) -> Bool {
  travelers.size == @moments
    and @moments <= max_moments
    and @affords.size <= 255
    and @insists.size >= @floors.size
    and (every traveler in travelers {
      traveler.reach <= @affords.size and (traveler.cheapest == 0 or @floors.has(traveler.cheapest))
    })
    and (every fare, marks in @affords {
      marks.is_counted(lane) and every at in 0..max_moments {
        marks.has(lane, at) == (at < travelers.size and travelers[at].reach > fare)
      }
    })
    and (every number, floor in @floors {
      @insists[number].is_counted(lane) and every at in 0..max_moments {
        @insists[number].has(lane, at) == (at < travelers.size and travelers[at].cheapest >= floor)
      }
    })
}

// Whether a sale has a lane's travelers, its seats, and each of its holds that was `asked` for.
pub spec fn Stretch.is_sale(
  self,
  lane: Int,
  left: [u16; lanes],
  asked: [[u16; lanes]],
  sale: Sale,
) -> Bool {
  0 <= lane < lanes
    and @shows(lane, sale.travelers)
    and sale.seats == left[lane]
    and asked.size <= sale.holds.size == @affords.size
    and every fare, holds in asked { sale.holds[fare] == holds[lane] }
}

// Sells a stretch from the seats that are `left`, and adds its sales to the ledger. It asks for the
// fares' holds in order, and stops once every lane has run out of moments or of seats. For its
// claims, it returns the holds that it was given.
pub inline fn sell_stretch(
  stretch: Stretch,
  edit left: [u16; lanes],
  edit ledger: Ledger,
  hold_of: fn(Size) -> [u16; lanes],
) -> ProofOnly<List<[u16; lanes]>> {
  require stretch.affords.size == ledger.fares.size
  proved require are_in_order(stretch.floors)

  // Each lane sells and records just what the model does, whatever the holds that weren't asked
  // for.
  claim every k in 0..lanes {
    every sale: Sale {
      if stretch.is_sale(k, old left, result, sale) {
        left[k] == sale.left(stretch.moments) and every fare in 0..ledger.fares.size {
          ledger.has_added(old ledger, fare, k, sale.record(fare, stretch.moments))
        }
      }
    }
  }

  // Each passenger that's written down takes one of the seats that were left.
  claim every k in 0..lanes {
    left[k] + ledger.aboard(k) == (old left)[k] + (old ledger).aboard(k)
  }

  claim ledger.fares.size == (old ledger).fares.size

  var till = Till(stretch, left, ledger)
  seats = seats_above(left, [0; lanes])
  for fare in 0..ledger.fares.size {
    // Each lane has sold what the model does, up to the moment when the fare below this one closed.
    invariant till.is_sound(stretch, ledger) and till.follows_the_model(stretch, ledger)
    invariant till.has_passed_floors(stretch, fare) and till.has_had_turns(stretch, fare)

    if till.floor < stretch.floors.size and stretch.floors[till.floor] == fare {
      till.pass_floor(stretch, edit ledger)
    }

    room = till.room_for(stretch, fare, left, hold_of(fare))
    if masks.bitmask_x64(k => room[k] != 0) == 0 {
      proof a_turn_is_skipped(till, stretch, ledger, fare, room)
      continue
    }

    till.take_turn(stretch, fare, room, edit ledger)
    if masks.bitmask_x64(k => (till.now[k] < stretch.moments) & (till.taken[k] < seats[k])) == 0 {
      proof the_seats_run_out(till, stretch, ledger)
      break
    }
  }

  while till.floor < stretch.floors.size { till.pass_floor(stretch, edit ledger) }

  proof a_sale_ends(till, stretch, ledger)
  for k in 0..lanes { left[k] -= till.taken[k] }
  till.asked
}

// Sells two stretches from the same start. In a lane where they have the same holds and sell the
// same tickets, they leave the same seats and the same record. This is here for its claim.
pub fn shows_only_the_purchases(
  a: Stretch,
  b: Stretch,
  left: [u16; lanes],
  ledger: Ledger,
  holds: [[u16; lanes]],
) -> ProofOnly<Bool> {
  proved require are_in_order(a.floors), are_in_order(b.floors)
  claim result

  var left_a = copy left, left_b = copy left, ledger_a = copy ledger, ledger_b = copy ledger
  asked_a = sell_stretch(a, edit left_a, edit ledger_a, fare => holds[fare])
  asked_b = sell_stretch(b, edit left_b, edit ledger_b, fare => holds[fare])
  prove every sale_a: Sale {
    every sale_b: Sale {
      if sale_a.holds == sale_b.holds
          and sale_a.seats == sale_b.seats
          and sale_a.has_purchases_of(sale_b) {
        sale_a.ends_like(sale_b, sale_a.travelers.size)
      }
    }
  } by {
    model.only_purchases_are_recorded(sale_a, sale_b, sale_a.travelers.size)
  }

  proof_only(
    every k in 0..lanes {
      every sale_a: Sale {
        every sale_b: Sale {
          if a.is_sale(k, left, asked_a, sale_a)
              and b.is_sale(k, left, asked_b, sale_b)
              and sale_a.holds == sale_b.holds
              and sale_a.has_purchases_of(sale_b) {
            left_a[k] == left_b[k] and every fare in 0..ledger.fares.size {
              ledger_a.record(fare, k) == ledger_b.record(fare, k)
                and ledger_a.passengers(fare, k) == ledger_b.passengers(fare, k)
            }
          }
        }
      }
    }
  )
}

// The seats that are left beyond a hold. A stretch can't sell 255, so that stands for any more.
inline fn seats_above(left: [u16; lanes], hold: [u16; lanes]) -> Bytes {
  claim every k in 0..lanes { result[k] == min(max(Int(left[k]) - hold[k], 0), 255) }

  var seats = [u8(0); lanes]
  for k in 0..lanes { seats[k] = u8(min(left[k].saturating_sub(hold[k]), 255)) }
  seats
}

// How far the sale of a stretch has come.
data Till {
  now: Bytes,       // The moment at which the last fare closed.
  taken: Bytes,     // The seats that were sold before it.
  floor: Size,      // The first floor that's above the fare whose turn it is.
  insisted: Bytes,  // How many have come before `now` who insist on that floor.
  is_split: Bool,   // Unless this is true, each lane is at the stretch's start or at its end.

  // For proofs: the ledger and the seats as the stretch began, and the holds so far.
  start: ProofOnly<Ledger>,
  left: ProofOnly<[u16; lanes]>,
  asked: ProofOnly<List<[u16; lanes]>>,
}

inline fn Till.new(stretch: Stretch, left: [u16; lanes], ledger: Ledger) -> Till {
  proved require are_in_order(stretch.floors), stretch.affords.size == ledger.fares.size
  claim result.is_sound(stretch, ledger) and result.follows_the_model(stretch, ledger)
  claim result.start == ledger and result.left == left and result.asked.is_empty()
  claim result.floor == 0 and result.has_had_turns(stretch, 0)

  Till {
    now: [0; lanes],
    taken: [0; lanes],
    floor: 0,
    insisted: [0; lanes],
    is_split: false,
    start: proof_only(ledger),
    left: proof_only(left),
    asked: proof_only([]),
  }
}

// Returns the passengers that it takes to close a fare.
inline fn Till.room_for(
  edit self,
  stretch: Stretch,
  fare: Size,
  left: [u16; lanes],
  hold: [u16; lanes],
) -> Bytes {
  proved require @left == left, @asked.size == fare
  claim self == Till { ..old self, asked: proof_only(old @asked + [hold]) }
  claim @has_room(stretch, fare, result)

  @asked = proof_only(@asked + [hold])
  var room = seats_above(left, hold)
  for k in 0..lanes {
    room[k] = if @now[k] < stretch.moments { room[k].saturating_sub(@taken[k]) } else { 0 }
  }

  room
}

inline fn Till.count_so_far(self, marks: Marks) -> Bytes {
  claim every k in 0..lanes {
    if @can_count(marks, k) { result[k] == marks.count(k, @now[k]) }
  }

  if @is_split { return marks.count_before(@now) }

  var counts = [u8(0); lanes]
  for k in 0..lanes {
    counts[k] = if @now[k] == 0 { 0 } else { marks.total(k) }
  }

  counts
}

inline fn Till.count_insisting(self, stretch: Stretch) -> Bytes {
  claim every k in 0..lanes { @counts_insisting(stretch, k, result[k]) }

  if @floor < stretch.floors.size { @count_so_far(stretch.insists[@floor]) } else { [0; lanes] }
}

// Records who has bought the next floor's fare because they wouldn't accept the cheaper ones. Their
// seats were already taken in those fares' turns.
inline fn Till.pass_floor(edit self, stretch: Stretch, edit ledger: Ledger) {
  proved require @is_sound(stretch, ledger), @follows_the_model(stretch, ledger)
  claim @is_sound(stretch, ledger) and @follows_the_model(stretch, ledger)
  claim self == Till { ..old self, floor: old @floor + 1, insisted: @insisted }

  fare = stretch.floors[@floor]
  @floor += 1
  if ledger.first < fare {  // Otherwise no cheaper fare has been open.
    higher = @count_insisting(stretch)
    ledger.add_over_cheaper(fare, difference(@insisted, higher))
    @insisted = higher
  }

  prove every k in 0..lanes {
    every sale: Sale {
      if @is_sale(stretch, k, sale) { @follows(stretch, ledger, k, sale) }
    }
  } by {
    a_floor_is_passed(old self, self, stretch, old ledger, ledger, k, sale)
  }
}

// Sells the moments in which `fare` is the cheapest one open, until its `room` is used up.
inline fn Till.take_turn(
  edit self,
  stretch: Stretch,
  fare: Size,
  room: Bytes,
  edit ledger: Ledger,
) {
  proved require @is_sound(stretch, ledger), @follows_the_model(stretch, ledger)
  proved require @has_passed_floors(stretch, fare + 1), @has_had_turns(stretch, fare)
  proved require @has_room(stretch, fare, room)
  claim @is_sound(stretch, ledger) and @follows_the_model(stretch, ledger)
  claim @has_had_turns(stretch, fare + 1)
  claim @floor == old @floor
    and @start == old @start
    and @left == old @left
    and @asked == old @asked

  (end, boarded) = @fill(stretch.affords[fare], stretch.moments, room)
  lasted = difference(end, @now)
  for k in 0..lanes { @taken[k] += boarded[k] }
  @now = end

  insisted = @count_insisting(stretch)
  ledger.add_as_cheapest(fare, lasted, difference(boarded, difference(insisted, @insisted)))
  @insisted = insisted

  prove every k in 0..lanes {
    every sale: Sale {
      if @is_sale(stretch, k, sale) {
        @follows(stretch, ledger, k, sale) and is_turn(sale, fare + 1, @now[k])
      }
    }
  } by {
    a_turn_is_taken(old self, self, stretch, old ledger, ledger, fare, room[k], k, sale)
  }
}

// Returns the moment at which each lane's `room` is used up, or else the stretch's end, and how
// many have boarded by then.
inline fn Till.fill(edit self, affords: Marks, moments: u8, room: Bytes) -> (Bytes, Bytes) {
  claim self == Till { ..old self, is_split: @is_split }
  claim every k in 0..lanes {
    (end, boarded) = (result.0[k], result.1[k])
    boarded <= room[k]
      and (@is_split or not old @is_split and (end == @now[k] or end == moments))
      and if (old self).can_count(affords, k) {
        fills(affords, k, moments, @now[k], room[k], end, boarded)
      }
  }

  asked = @count_so_far(affords)
  var last_in = [u8(0); lanes], end = [moments; lanes]
  for k in 0..lanes { last_in[k] = asked[k].saturating_add(room[k]) }
  if masks.bitmask_x64(k => (room[k] != 0) & (last_in[k] <= affords.total(k))) != 0 {
    closed = affords.moments_to_reach(last_in)
    for k in 0..lanes {
      end[k] = if last_in[k] <= affords.total(k) { closed[k] } else { end[k] }
    }

    @is_split = true
  }

  for k in 0..lanes {
    end[k] = if room[k] != 0 { end[k] } else { @now[k] }
    last_in[k] = min(last_in[k], affords.total(k))
  }

  (end, difference(last_in, asked))
}

inline fn difference(a: Bytes, b: Bytes) -> Bytes {
  claim every k in 0..lanes { result[k] == a[k] - b[k] }

  var rest = [u8(0); lanes]
  for k in 0..lanes { rest[k] = a[k] - b[k] }
  rest
}
