// A slow model of one departure's losses, which keeps a list of travelers and follows README.md's
// definitions word for word.
import ./cabin { Traveler }
import ./losses { Account }

// A traveler who has a top fare, and the fare that they bought, if they flew.
pub data Visit { traveler: Traveler, bought: Size? }

fn top_fares(prices: [u32], visits: [Visit]) -> List<Int> {
  visits.map(visit => Int(prices[visit.traveler.reach - 1])).sorted().reversed()
}

pub fn ceiling(seats: Size, prices: [u32], visits: [Visit]) -> Int {
  top_fares(prices, visits).first_items(seats).sum()
}

pub fn all_open(seats: Size, prices: [u32], visits: [Visit]) -> Int {
  visits.first_items(seats).sum(visit => Int(prices[visit.traveler.cheapest]))
}

pub fn account(seats: Size, prices: [u32], visits: [Visit]) -> Account {
  revenue = visits.filter_map(visit => visit.bought).sum(fare => Int(prices[fare]))
  passengers = top_fares(prices, visits.filter(visit => visit.bought is not none))
  others = top_fares(prices, visits.filter(visit => visit.bought is none))
  seated = others.first_items(seats - passengers.size)

  // The best of those who are still left behind takes the worst passenger's seat, and so on.
  var crowded_out = 0
  for at, worst in passengers.reversed() {
    if others.get(seated.size + at) is some(best) and best > worst { crowded_out += best - worst }
  }

  Account { revenue, buy_down: passengers.sum() - revenue, empty_seats: seated.sum(), crowded_out }
}
