// One departure's cabin, sold to one traveler at a time. Fares are numbered from the cheapest.
//
// A fare's *hold* is the number of seats that are kept back from it for dearer fares. A fare is
// open while more seats than that are left, and whenever a cheaper fare is open.
import ./model

// A traveler accepts the conditions of fare `cheapest` and those above it, and can afford the fares
// below `reach`. At least one fare suits every traveler but `nobody`.
pub data Traveler { cheapest: u8, reach: u8 } where cheapest < reach or cheapest == 0

pub const nobody = Traveler { cheapest: 0, reach: 0 }

// All that the airline sees of one moment of booking. Both are none once the cabin is closed.
pub data Sighting { cheapest_open: Size?, bought: Size? }

pub type Cabin {
  pub readonly seats: u16,
  pub readonly prices: List<u32>,
  pub readonly tickets: List<u32> = [],  // What each passenger paid, in cents.
  pub readonly revenue: Int = 0,
}
  claim @tickets.size <= @seats
  claim @revenue == @tickets.sum()

pub fn Cabin.new(seats: u16, take prices: List<u32>) -> Cabin {
  claim result.seats == seats and result.prices == old prices and result.tickets.is_empty()

  Cabin { seats, prices }
}

spec fn is_open(cabin: Cabin, holds: [u16], fare: Int) -> Bool {
  any below, hold in holds { below <= fare and cabin.tickets.size + hold < cabin.seats }
}

spec fn suits(traveler: Traveler, fare: Int) -> Bool { traveler.cheapest <= fare < traveler.reach }

pub fn Cabin.serve(edit self, holds: [u16], traveler: Traveler) -> Sighting {
  require holds.size == @prices.size, traveler.reach <= @prices.size

  // They buy only a fare that's open and suits them, and its price goes on their ticket.
  claim if result.bought is some(fare) {
    suits(traveler, fare)
      and is_open(old self, holds, fare)
      and @tickets == old @tickets + [@prices[fare]]
  }

  // If any fare is open and suits them, they buy, and none of those is cheaper.
  claim every fare in 0..holds.size {
    if suits(traveler, fare) and is_open(old self, holds, fare) {
      result.bought is some(bought) and bought <= fare
    }
  }

  // The airline sees the cheapest open fare, whoever comes.
  claim (result.cheapest_open else holds.size)
    == model.cheapest_open(holds, @seats - (old @tickets).size)
  claim if result.cheapest_open is some(fare) { fare < holds.size }

  claim if result.bought is none { @tickets == old @tickets }
  claim @seats == old @seats and @prices == old @prices

  left = @seats - @tickets.size
  cheapest_open = holds.find_where(hold => hold < left)
    else return Sighting { cheapest_open: none, bought: none }
  fare = max(cheapest_open, Int(traveler.cheapest))
  if fare >= traveler.reach { return Sighting { cheapest_open, bought: none } }

  @tickets.push(@prices[fare])
  @revenue += @prices[fare]
  Sighting { cheapest_open, bought: fare }
}

// Two travelers who buy the same fare, or who both buy nothing, look the same to the airline. That
// includes `nobody`, so a traveler who's turned away leaves no trace. This is here for its claim.
pub fn shows_only_the_purchase(cabin: Cabin, holds: [u16], a: Traveler, b: Traveler) -> Bool {
  require holds.size == cabin.prices.size, a.reach <= holds.size, b.reach <= holds.size
  claim result

  var after_a = copy cabin, after_b = copy cabin
  seen_a = after_a.serve(holds, a)
  seen_b = after_b.serve(holds, b)
  seen_a.bought != seen_b.bought or (seen_a == seen_b and after_a == after_b)
}
