// What's true of a till between its steps, and why each step keeps it true.
part of booking

// Nobody insists on a fare this high.
const no_floor = 256

spec fn Till.next_floor(self, stretch: Stretch) -> Int {
  if @floor < stretch.floors.size { stretch.floors[@floor] } else { no_floor }
}

// The till has passed just the floors that are below a fare.
spec fn Till.has_passed_floors(self, stretch: Stretch, fare: Int) -> Bool {
  every at, floor in stretch.floors { (floor < fare) == (at < @floor) }
}

// This holds whatever the marks are. No lane has sold more seats than it had, and each passenger is
// in the ledger, except those who insist on a later floor.
spec fn Till.is_sound(self, stretch: Stretch, ledger: Ledger) -> Bool {
  are_in_order(stretch.floors)
    and @floor <= stretch.floors.size
    and stretch.affords.size == ledger.fares.size == @start.fares.size
    and (every k in 0..lanes {
      @taken[k] <= @left[k] and ledger.aboard(k) + @insisted[k] == @start.aboard(k) + @taken[k]
    })
    and if @floor == stretch.floors.size {
      every k in 0..lanes { @insisted[k] == 0 }
    } else {
      ledger.first < @next_floor(stretch)
        or every k in 0..lanes { @now[k] == 0 and @insisted[k] == 0 }
    }
}

spec fn Till.is_sale(self, stretch: Stretch, k: Int, sale: Sale) -> Bool {
  stretch.is_sale(k, @left, @asked, sale)
}

// A lane has sold what the model has by `now`, and the ledger has the fares below the next floor.
spec fn Till.follows(self, stretch: Stretch, ledger: Ledger, k: Int, sale: Sale) -> Bool {
  opaque

  if not (0 <= k < lanes) { return false }
  (now, floor) = (@now[k], @next_floor(stretch))
  now <= stretch.moments
    and (@is_split or now == 0 or now == stretch.moments)
    and sale.left(now) == sale.seats - @taken[k]
    and @insisted[k] == insisting(sale, floor, now)
    and every fare in 0..sale.holds.size {
      if fare < floor {
        ledger.has_added(@start, fare, k, sale.record(fare, now))
      } else {
        ledger.has_added(@start, fare, k, Record.blank())
          and sale.record(fare, now) == undercut(sale, fare, now)
      }
    }
}

spec fn Till.follows_the_model(self, stretch: Stretch, ledger: Ledger) -> Bool {
  every k in 0..lanes {
    every sale: Sale {
      if @is_sale(stretch, k, sale) { @follows(stretch, ledger, k, sale) }
    }
  }
}

spec fn Till.has_had_turns(self, stretch: Stretch, fares: Int) -> Bool {
  every k in 0..lanes {
    every sale: Sale {
      if @is_sale(stretch, k, sale) { is_turn(sale, fares, @now[k]) }
    }
  }
}

// Each lane is out of moments, or has no fare open.
spec fn Till.is_done(self, stretch: Stretch) -> Bool {
  every k in 0..lanes {
    every sale: Sale {
      if @is_sale(stretch, k, sale) {
        @now[k] == stretch.moments or sale.open(@now[k]) == sale.holds.size
      }
    }
  }
}

spec fn Till.room(self, stretch: Stretch, k: Int, hold: Int) -> Int {
  require 0 <= k < lanes

  if @now[k] < stretch.moments { max(min(@left[k] - hold, 255) - @taken[k], 0) } else { 0 }
}

spec fn Till.has_room(self, stretch: Stretch, fare: Int, room: Bytes) -> Bool {
  0 <= fare
    and @asked.size == fare + 1
    and every k in 0..lanes { room[k] == @room(stretch, k, @asked[fare][k]) }
}

spec fn Till.can_count(self, marks: Marks, k: Int) -> Bool {
  marks.is_counted(k)
    and @now[k] <= max_moments
    and (@is_split or @now[k] == 0 or marks.count(k, @now[k]) == marks.count(k, max_moments))
}

spec fn Till.counts_insisting(self, stretch: Stretch, k: Int, count: Int) -> Bool {
  if @floor >= stretch.floors.size { return count == 0 }
  marks = stretch.insists.get(@floor) else return true
  if @can_count(marks, k) { count == marks.count(k, @now[k]) } else { true }
}

// What `Till.fill` finds in one lane.
spec fn fills(
  marks: Marks,
  k: Int,
  moments: Int,
  now: Int,
  room: Int,
  end: Int,
  boarded: Int,
) -> Bool {
  (before, total) = (marks.count(k, now), marks.count(k, max_moments))
  boarded == min(before + room, total) - before
    and if room == 0 {
      end == now
    } else if before + room <= total {
      marks.reaches(k, before + room, end)
    } else {
      end == moments
    }
}

proof fn marks_count_affording(stretch: Stretch, k: Int, sale: Sale, fare: Int, moments: Int) {
  require stretch.shows(k, sale.travelers), 0 <= fare < stretch.affords.size, moments <= max_moments
  claim stretch.affords[fare].count(k, moments) == affording(sale, fare, moments)
  decreases moments

  if moments > 0 { marks_count_affording(stretch, k, sale, fare, moments - 1) }
}

proof fn the_count_is_the_models(till: Till, stretch: Stretch, k: Int, sale: Sale, count: Int) {
  require 0 <= k < lanes, stretch.shows(k, sale.travelers), are_in_order(stretch.floors)
  require till.now[k] <= stretch.moments, till.counts_insisting(stretch, k, count)
  require till.is_split or till.now[k] == 0 or till.now[k] == stretch.moments
  claim count == insisting(sale, till.next_floor(stretch), till.now[k])
}

// Between two floors, every fare has the same travelers who insist on it.
proof fn level_up_to_the_floor(
  till: Till,
  stretch: Stretch,
  k: Int,
  sale: Sale,
  low: Int,
  moments: Int,
) {
  require stretch.shows(k, sale.travelers), are_in_order(stretch.floors)
  require low > 0, till.has_passed_floors(stretch, low), till.floor <= stretch.floors.size
  claim every fare in low..=max(low, till.next_floor(stretch)) {
    insisting(sale, fare, moments) == insisting(sale, till.next_floor(stretch), moments)
  }
}

proof fn a_floor_is_passed(
  before: Till,
  after: Till,
  stretch: Stretch,
  earlier: Ledger,
  ledger: Ledger,
  k: Int,
  sale: Sale,
) {
  require before.is_sale(stretch, k, sale), before.follows(stretch, earlier, k, sale)
  require are_in_order(stretch.floors), before.floor < stretch.floors.size
  require after == Till { ..before, floor: before.floor + 1, insisted: after.insisted }
  require after.counts_insisting(stretch, k, after.insisted[k])
    or after.now[k] == 0 and after.insisted[k] == 0
  require every fare in 0..sale.holds.size {
    bought = if fare == before.next_floor(stretch) {
      Int(before.insisted[k]) - after.insisted[k]
    } else {
      0
    }

    ledger.has_added(earlier, fare, k, Record { ..Record.blank(), over_cheaper: bought })
  }

  claim after.follows(stretch, ledger, k, sale)

  the_count_is_the_models(after, stretch, k, sale, after.insisted[k])
  level_up_to_the_floor(after, stretch, k, sale, before.next_floor(stretch) + 1, after.now[k])
}

// The moments that `fill` finds are those in which the model has the fare as its cheapest.
proof fn a_fill_is_a_turn(
  till: Till,
  stretch: Stretch,
  fare: Int,
  end: Int,
  boarded: Int,
  k: Int,
  sale: Sale,
) {
  require till.is_sale(stretch, k, sale),
    0 <= fare < sale.holds.size,
    is_turn(sale, fare, till.now[k])
  require sale.left(till.now[k]) == sale.seats - till.taken[k]
  require fills(
    stretch.affords[fare],
    k,
    stretch.moments,
    till.now[k],
    till.room(stretch, k, sale.holds[fare]),
    end,
    boarded,
  )
  claim till.now[k] <= end <= stretch.moments
  claim boarded == affording(sale, fare, end) - affording(sale, fare, till.now[k])
  claim end == till.now[k]
    or affording(sale, fare, end - 1) - affording(sale, fare, till.now[k])
      < sale.left(till.now[k]) - sale.holds[fare]
  claim end == stretch.moments or sale.left(till.now[k]) - boarded <= sale.holds[fare]

  now = Int(till.now[k])
  a_moment_sells_one_seat(sale, now)
  marks_count_affording(stretch, k, sale, fare, now)
  marks_count_affording(stretch, k, sale, fare, end)
}

proof fn a_turn_is_taken(
  before: Till,
  after: Till,
  stretch: Stretch,
  earlier: Ledger,
  ledger: Ledger,
  turn: Int,
  room: Int,
  k: Int,
  sale: Sale,
) {
  require before.is_sale(stretch, k, sale), before.follows(stretch, earlier, k, sale)
  require are_in_order(stretch.floors), before.floor <= stretch.floors.size
  require 0 <= turn < sale.holds.size, is_turn(sale, turn, before.now[k])
  require before.has_passed_floors(stretch, turn + 1),
    room == before.room(stretch, k, sale.holds[turn])
  require after.floor == before.floor, after.start == before.start
  require after.is_split
    or not before.is_split and (after.now[k] == before.now[k] or after.now[k] == stretch.moments)
  require after.counts_insisting(stretch, k, after.insisted[k])
  require if before.can_count(stretch.affords[turn], k) {
    fills(
      stretch.affords[turn],
      k,
      stretch.moments,
      before.now[k],
      room,
      after.now[k],
      Int(after.taken[k]) - before.taken[k],
    )
  }

  require every fare in 0..sale.holds.size {
    more = Record {
      moments_cheapest: Int(after.now[k]) - before.now[k],
      as_cheapest: Int(after.taken[k]) - before.taken[k] - after.insisted[k] + before.insisted[k],
      over_cheaper: 0,
    }

    ledger.has_added(earlier, fare, k, if fare == turn { more } else { Record.blank() })
  }

  claim after.follows(stretch, ledger, k, sale)
  claim is_turn(sale, turn + 1, after.now[k])

  (now, end) = (Int(before.now[k]), Int(after.now[k]))
  a_fill_is_a_turn(before, stretch, turn, end, Int(after.taken[k]) - before.taken[k], k, sale)
  a_turn_sells(sale, turn, now, end)
  the_count_is_the_models(after, stretch, k, sale, after.insisted[k])
  level_up_to_the_floor(before, stretch, k, sale, turn + 1, now)
  level_up_to_the_floor(before, stretch, k, sale, turn + 1, end)
}

proof fn a_turn_is_skipped(till: Till, stretch: Stretch, ledger: Ledger, fare: Int, room: Bytes) {
  require till.follows_the_model(stretch, ledger), till.has_had_turns(stretch, fare)
  require till.has_room(stretch, fare, room), every k in 0..lanes { room[k] == 0 }
  claim every k in 0..lanes {
    every sale: Sale {
      if till.is_sale(stretch, k, sale) { is_turn(sale, fare + 1, till.now[k]) }
    }
  } by {
    a_moment_sells_one_seat(sale, till.now[k])
  }
}

proof fn the_seats_run_out(till: Till, stretch: Stretch, ledger: Ledger) {
  require till.follows_the_model(stretch, ledger)
  require every k in 0..lanes {
    till.now[k] >= stretch.moments or till.taken[k] >= min(till.left[k], 255)
  }

  claim till.is_done(stretch)

  prove every k in 0..lanes {
    every sale: Sale {
      if till.is_sale(stretch, k, sale) {
        till.now[k] == stretch.moments or sale.left(till.now[k]) <= 0
      }
    }
  } by {
    a_moment_sells_one_seat(sale, till.now[k])
  }
}

proof fn a_sale_ends(till: Till, stretch: Stretch, ledger: Ledger) {
  require till.follows_the_model(stretch, ledger),
    till.is_done(stretch),
    till.floor == stretch.floors.size
  claim every k in 0..lanes {
    every sale: Sale {
      if till.is_sale(stretch, k, sale) {
        till.left[k] - till.taken[k] == sale.left(stretch.moments)
          and every fare in 0..sale.holds.size {
            ledger.has_added(till.start, fare, k, sale.record(fare, stretch.moments))
          }
      }
    }
  } by {
    a_closed_sale_rests(sale, till.now[k], stretch.moments)
  }
}
