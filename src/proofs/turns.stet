// Why letting the fares take turns gives the model's sale. This is about the model alone.
part of booking

// How many of the first `moments` bring somebody who can afford a fare.
spec fn affording(sale: Sale, fare: Int, moments: Int) -> Int {
  decreases moments
  claim 0 <= result <= max(moments, 0)

  if moments <= 0 { return 0 }
  affording(sale, fare, moments - 1) + Int(sale.traveler(moments - 1).reach > fare)
}

// How many of them bring somebody who accepts no fare below it.
spec fn insisting(sale: Sale, fare: Int, moments: Int) -> Int {
  decreases moments
  claim 0 <= result <= max(moments, 0)

  if moments <= 0 { return 0 }
  insisting(sale, fare, moments - 1) + Int(sale.traveler(moments - 1).cheapest >= fare)
}

// The record of a fare that has been undercut in all of the first `moments`.
spec fn undercut(sale: Sale, fare: Int, moments: Int) -> Record {
  over_cheaper = insisting(sale, fare, moments) - insisting(sale, fare + 1, moments)
  Record { moments_cheapest: 0, as_cheapest: 0, over_cheaper }
}

// The fares below `turn` have had their turns, which ended at `now`, and the others haven't.
spec fn is_turn(sale: Sale, turn: Int, now: Int) -> Bool {
  0 <= now <= sale.travelers.size
    and (now == sale.travelers.size or sale.open(now) >= turn)
    and every fare in turn..sale.holds.size { sale.record(fare, now) == undercut(sale, fare, now) }
}

spec fn stays_in_the_fares(sale: Sale) -> Bool {
  every traveler in sale.travelers { traveler.reach <= sale.holds.size }
}

// From `now` to `end`, everyone who can afford the fare boards, so long as it has room for them.
proof fn a_turn_sells(sale: Sale, turn: Int, now: Int, end: Int) {
  require stays_in_the_fares(sale), 0 <= turn < sale.holds.size, is_turn(sale, turn, now)
  require now <= end <= sale.travelers.size
  require end == now
    or affording(sale, turn, end - 1) - affording(sale, turn, now)
      < sale.left(now) - sale.holds[turn]
  claim sale.left(now) - sale.left(end) == affording(sale, turn, end) - affording(sale, turn, now)
  claim every fare in 0..turn { sale.record(fare, end) == sale.record(fare, now) }
  claim sale.record(turn, end) == sale.record(turn, now).plus(Record {
    moments_cheapest: end - now,
    as_cheapest: sale.left(now)
      - sale.left(end)
      - (insisting(sale, turn + 1, end) - insisting(sale, turn + 1, now)),
    over_cheaper: 0,
  })

  claim every fare in turn + 1..sale.holds.size {
    sale.record(fare, end) == undercut(sale, fare, end)
  }

  claim if end < sale.travelers.size { sale.open(end) >= turn }
  decreases end

  if now < end { a_turn_sells(sale, turn, now, end - 1) }
}

// Once every fare is closed, nothing more is sold or recorded.
proof fn a_closed_sale_rests(sale: Sale, now: Int, end: Int) {
  require 0 <= now <= end, now == end or sale.open(now) == sale.holds.size
  claim sale.left(end) == sale.left(now)
  claim every fare in 0..sale.holds.size { sale.record(fare, end) == sale.record(fare, now) }
  decreases end

  if now < end { a_closed_sale_rests(sale, now, end - 1) }
}

proof fn a_moment_sells_one_seat(sale: Sale, moments: Int) {
  require moments >= 0
  claim 0 <= sale.seats - sale.left(moments) <= moments
  decreases moments

  if moments > 0 { a_moment_sells_one_seat(sale, moments - 1) }
}
