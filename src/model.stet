// The rules by which one lane sells its seats, for claims to use. None of this is ever run.
//
// Both the plain sale in replay.stet and the vector one in booking.stet are proved to follow it.
import ./cabin { Traveler }

// The cheapest fare that's open while `left` seats are, or the number of fares if none is.
pub spec fn cheapest_open(holds: [u16], left: Int) -> Int {
  claim 0 <= result <= holds.size
  claim every fare in 0..result { holds[fare] >= left }
  claim result == holds.size or holds[result] < left

  holds.find_where(hold => hold < left) else holds.size
}

// Some moments of one booking period. They start with `seats` unsold, and each has one of the
// `travelers`, who may be `nobody`.
pub spec data Sale { holds: List<u16>, seats: Int, travelers: List<Traveler> }

pub spec fn Sale.traveler(self, moment: Int) -> Traveler {
  @travelers.get(moment) else cabin.nobody
}

// What a moment's traveler buys if `left` seats are unsold: the cheapest open fare that they
// accept, if they can afford it.
pub spec fn Sale.choice(self, moment: Int, left: Int) -> Int? {
  traveler = @traveler(moment)
  fare = max(cheapest_open(@holds, left), Int(traveler.cheapest))
  if fare < traveler.reach and fare < @holds.size { fare } else { none }
}

// The seats that are unsold after some moments.
pub spec fn Sale.left(self, moments: Int) -> Int {
  decreases moments

  if moments <= 0 { return @seats }

  before = @left(moments - 1)
  if @choice(moments - 1, before) is none { before } else { before - 1 }
}

pub spec fn Sale.open(self, moment: Int) -> Int { cheapest_open(@holds, @left(moment)) }

pub spec fn Sale.bought(self, moment: Int) -> Int? { @choice(moment, @left(moment)) }

// What each passenger of the first `moments` paid.
pub spec fn Sale.tickets(self, prices: [u32], moments: Int) -> [u32] {
  decreases moments

  if moments <= 0 { return [] }

  before = @tickets(prices, moments - 1)
  if @bought(moments - 1) is some(fare) { before + [prices.get(fare) else 0] } else { before }
}

// The airline's record of one fare, as in `sales.FareSales`.
pub spec data Record { moments_cheapest: Int, as_cheapest: Int, over_cheaper: Int }

pub spec fn Record.blank() -> Record {
  Record { moments_cheapest: 0, as_cheapest: 0, over_cheaper: 0 }
}

pub spec fn Record.plus(self, other: Record) -> Record {
  Record {
    moments_cheapest: @moments_cheapest + other.moments_cheapest,
    as_cheapest: @as_cheapest + other.as_cheapest,
    over_cheaper: @over_cheaper + other.over_cheaper,
  }
}

// What the first `moments` add to a fare's record.
pub spec fn Sale.record(self, fare: Int, moments: Int) -> Record {
  decreases moments

  if moments <= 0 { return Record.blank() }

  (is_cheapest, is_bought) = (@open(moments - 1) == fare, @bought(moments - 1) == fare)
  @record(fare, moments - 1).plus(Record {
    moments_cheapest: Int(is_cheapest),
    as_cheapest: Int(is_bought and is_cheapest),
    over_cheaper: Int(is_bought and not is_cheapest),
  })
}

// The same fares are bought in the same moments. The two sales may still differ in who's turned
// away, and in what anyone would have paid.
pub spec fn Sale.has_purchases_of(self, other: Sale) -> Bool {
  @travelers.size == other.travelers.size
    and every moment in 0..@travelers.size { @bought(moment) == other.bought(moment) }
}

pub spec fn Sale.ends_like(self, other: Sale, moments: Int) -> Bool {
  @left(moments) == other.left(moments)
    and every fare in 0..@holds.size { @record(fare, moments) == other.record(fare, moments) }
}

// Nothing about the travelers reaches the record, except the tickets that they bought.
pub proof fn only_purchases_are_recorded(a: Sale, b: Sale, moments: Int) {
  require a.holds == b.holds, a.seats == b.seats, a.has_purchases_of(b)
  require 0 <= moments <= a.travelers.size
  claim a.ends_like(b, moments)
  claim every prices: List<u32> { a.tickets(prices, moments) == b.tickets(prices, moments) }
  decreases moments

  if moments > 0 { only_purchases_are_recorded(a, b, moments - 1) }
}

// Nobody pays more than they would, or gets a fare that they don't accept or a seat that's not
// there.
pub proof fn nobody_is_overcharged(sale: Sale, moment: Int) {
  claim if sale.bought(moment) is some(fare) {
    sale.traveler(moment).cheapest <= fare < sale.traveler(moment).reach and sale.left(moment) > 0
  }
}
