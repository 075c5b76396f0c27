import random
import ./cabin { Traveler }
import ./plain_losses { Visit }
import ./samples

const lane = 37

// Counts one method's departure into a lane, and looks back at it.
fn losses_of(flight: Flight, visits: [Visit]) -> Losses {
  var turnout = Turnout(flight.prices.size), manifest = Manifest(flight.prices.size)
  for at, visit in visits {
    for fare in 0..visit.traveler.reach { turnout.reached[fare][lane] += 1 }
    if at < flight.seats { turnout.all_open[visit.traveler.cheapest][lane] += 1 }
    if visit.bought is some(fare) {
      manifest.top_fares[visit.traveler.reach - 1][lane] += 1
      manifest.tickets[fare][lane] += 1
    }
  }

  var losses = Losses(1)
  losses.add_departure(flight, turnout, [manifest], lane)
  losses
}

fn visit(top_fare: u8, bought: Size?) -> Visit {
  Visit { traveler: Traveler { cheapest: 0, reach: top_fare + 1 }, bought }
}

test "an empty seat goes to the best who's left behind, and only then is anyone swapped" {
  visits = [visit(0, 0), visit(1, 0), visit(1, none), visit(2, none), visit(0, none)]
  expect losses_of(Flight { seats: 3, prices: [100, 250, 700] }, visits) == Losses {
    departures: 1,
    ceiling: 1200,
    all_open: 300,
    accounts: [Account { revenue: 200, buy_down: 150, empty_seats: 700, crowded_out: 150 }],
  }
}

test "a seat that nobody wanted is no loss" {
  flight = Flight { seats: 9, prices: [100, 250] }
  expect losses_of(flight, []) == Losses { departures: 1, accounts: [Account {}] }
  expect losses_of(flight, [visit(1, 1), visit(0, none)]).accounts
    == [Account { revenue: 250, empty_seats: 100 }]
}

test "counting by steps agrees with a list of travelers, whoever flew" (seed: u64) {
  var rng = random.new(seed), prices = List<u32>(), visits = List<Visit>()
  for _ in 0..1 + rng.below(6) {
    prices.push((prices.last() else 0) + u32(1 + rng.below(999)))
  }

  seats = 1 + rng.below(12)
  for _ in 0..rng.below(30) {
    traveler = samples.any_traveler(edit rng, prices.size)
    if traveler == cabin.nobody { continue }
    flies = rng.below(2) == 0 and visits.count(visit => visit.bought is not none) < seats
    fare = Size(traveler.cheapest + rng.below(traveler.reach - traveler.cheapest))
    visits.push(Visit { traveler, bought: if flies { fare } else { none } })
  }

  expect losses_of(Flight { seats: u16(seats), prices }, visits) == Losses {
    departures: 1,
    ceiling: plain_losses.ceiling(seats, prices, visits),
    all_open: plain_losses.all_open(seats, prices, visits),
    accounts: [plain_losses.account(seats, prices, visits)],
  }
}

test "departures are worked out alone, so one's empty seat is no use to another" {
  flight = Flight { seats: 1, prices: [100, 250] }
  var both = losses_of(flight, [])
  both.add(losses_of(flight, [visit(0, 0), visit(1, none)]))
  expect both == Losses {
    departures: 2,
    ceiling: 250,
    all_open: 100,
    accounts: [Account { revenue: 100, crowded_out: 150 }],
  }
}

test "a cent decides the ranking, and ties keep their order" {
  revenues = [5, i128(1) << 70, 5, (i128(1) << 70) + 1, 5]
  expect Losses { accounts: revenues.map(revenue => Account { revenue }) }.ranking()
    == [3, 1, 0, 2, 4]
}
