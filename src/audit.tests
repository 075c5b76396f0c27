import ./cabin { Cabin, nobody }
import ./losses { Account }
import ./market { Stream }
import ./plain_losses { Visit }
import ./replay
import ./samples

fn audit_of(scenario: Scenario, seed: u64, chosen: Lanes) -> List<Losses> {
  scope = Scope { seed, lanes: chosen, from_season: 1, to_season: scenario.seasons }
  run(scenario, Market(scenario), scope)
}

// Adds to each season's amounts what the plain model makes of one lane's replay. The amounts are
// those of `amounts_of`.
fn add_replay(edit seasons: [List<i128>], scenario: Scenario, lane: replay.Lane) {
  (market, seats) = (Market(scenario), scenario.seats)
  var number: u32 = 0
  _ = replay.run(scenario, market, lane, (season, departure) => {
    stream = Stream(lane.seed, lane.number, number)
    number += 1

    prices = samples.prices_in(scenario, season)
    var cabin = Cabin(u16(seats), prices), visits = List<Visit>()
    for period, holds in departure.holds {
      for traveler in market.seasons[season].travelers(period, stream) {
        if traveler != nobody {
          visits.push(Visit { traveler, bought: cabin.serve(holds, traveler).bought })
        }
      }
    }

    expect cabin == departure.cabin
    amounts = amounts_of(
      1,
      plain_losses.ceiling(seats, prices, visits),
      plain_losses.all_open(seats, prices, visits),
      plain_losses.account(seats, prices, visits),
    )

    for at, amount in amounts { seasons[season][at] += amount }
  })
}

fn amounts_of(departures: i128, ceiling: i128, all_open: i128, account: Account) -> List<i128> {
  Account { revenue, buy_down, empty_seats, crowded_out } = account
  [departures, ceiling, all_open, revenue, buy_down, empty_seats, crowded_out]
}

fn expect_plain_losses(scenario: Scenario, seed: u64, chosen: Lanes) {
  numbers = match chosen {
    :first(count) => List.filled_by(count, number => u32(number))
    :only(number) => List.filled(1, number)
  }

  seasons = audit_of(scenario, seed, chosen)
  for at, method in scenario.methods {
    var expected = List.filled(scenario.seasons, List.filled(7, i128(0)))
    for number in numbers {
      add_replay(edit expected, scenario, replay.Lane { seed, number, method })
    }

    expect seasons.map(season => {
      amounts_of(season.departures, season.ceiling, season.all_open, season.accounts[at])
    }) == expected
  }
}

test "the losses are the plain model's, however the lanes fill their blocks" {
  expect_plain_losses(samples.read(samples.small), 5, :first(each(1, 64, 65, 130)))
}

test "the losses of any scenario are the plain model's" (seed: u64) {
  expect_plain_losses(samples.generated(seed), seed, :first(3))
}

test "the losses are the plain model's when shocks change prices" (seed: u64) {
  expect_plain_losses(samples.repriced(seed), seed, :first(3))
}

test "the losses are the plain model's with many fares, or with periods of several stretches" {
  sizes = each(
    samples.Sizes { periods: 9, fares: 14, customers: 8, seats: 60, moments: 33 },
    samples.Sizes { periods: 2, fares: 6, customers: 20, seats: 50, moments: 370 },
  )

  seed = u64(each(1..=4))
  expect_plain_losses(samples.generated(seed, sizes), seed, :first(3))
}

test "the losses are the plain model's in a cabin whose counts don't fit in a byte" {
  crowded = samples.small
    .replace(`"seats": 12`, `"seats": 700`)
    .replace(`"moments_per_period": 20`, `"moments_per_period": 700`)
    .replace("[10, 4]", "[600, 300]")
    .replace("[1, 3]", "[100, 300]")
    .replace("[1, 4]", "[100, 300]")
    .replace("[8, 3]", "[500, 200]")
  expect_plain_losses(samples.read(crowded), 1, :first(2))
}

test "the losses of any lane alone are the plain model's" {
  number = u32(each(0, 63, 64, 910, 4_294_967_232, 4_294_967_295))
  expect_plain_losses(samples.read(samples.small), 9, :only(number))
}

test "a season that's shown alone has learned from the earlier ones" (seed: u64) {
  scenario = each(samples.generated(seed), samples.repriced(seed))
  season = 1 + Int(seed % 3)
  scope = Scope { seed, lanes: :first(3), from_season: season, to_season: season }
  expect run(scenario, Market(scenario), scope) == [audit_of(scenario, seed, :first(3))[season - 1]]
}

fn expect_revenues_of_study(scenario: Scenario, seed: u64, lane_count: LaneCount) {
  seasons = audit_of(scenario, seed, :first(lane_count))
  for method, outcome in study.run(scenario, Market(scenario), seed, lane_count).outcomes {
    expect seasons.map(season => season.accounts[method].revenue)
      == outcome.seasons.map(totals => totals.revenue)
  }
}

test "looking back changes no sale" (seed: u64) {
  expect_revenues_of_study(each(samples.generated(seed), samples.repriced(seed)), seed, 66)
}

test "the losses count every lane once, when there are more blocks than parts" {
  expect_revenues_of_study(samples.read(samples.small), 1, 67 * lanes + 5)
}

test "no method or opening forecast moves the ceiling or all open" (seed: u64) {
  scenario = each(samples.generated(seed), samples.repriced(seed))
  var other = Scenario { ..scenario, methods: [scenario.methods[Int(seed % 5)]] }

  // This can fill the cabin as early as it can be, or keep most of it empty.
  for edit fare in other.fares {
    fare.opening_forecast.fill(if seed % 2 == 0 { 0.0 } else { 900.0 })
  }

  expect audit_of(other, seed, :first(3)).map(season => (season.ceiling, season.all_open))
    == audit_of(scenario, seed, :first(3)).map(season => (season.ceiling, season.all_open))
}
