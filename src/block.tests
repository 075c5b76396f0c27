import ./hindsight { Hindsight }
import ./losses { Flight }
import ./market { Market }
import ./samples

test "a departure that's sold in legs comes out as it does whole" {
  seed = u64(each(1..=3))
  scenario =
    samples.generated(seed, samples.Sizes { periods: 5, customers: 9, seats: 60, moments: 250 })
  market = Market(scenario)
  (ladder, demand) = (market.tariff.listed, market.calm)
  block = Block { seed, first_lane: 0, size: lanes }
  var whole = scenario.methods.map(method => Outlook(scenario.fares, 250, method)), cut = copy whole
  var roomy = Workspace(scenario)
  var cramped = Workspace { ..roomy, max_sets: each(0, 2 * demand.sets()) }
  for season in 0..2 {
    expected = block.fly_season(scenario, ladder, demand, season, edit whole, edit roomy)
    expect block.fly_season(scenario, ladder, demand, season, edit cut, edit cramped) == expected
  }

  expect cut == whole and roomy.desks.size == 1 and cramped.desks.size == cut.size
}

test "legs change no losses, and looking back changes nothing that's sold or learned" {
  seed = u64(each(1..=3))
  scenario =
    samples.generated(seed, samples.Sizes { periods: 5, customers: 9, seats: 60, moments: 250 })
  market = Market(scenario)
  (ladder, demand) = (market.tariff.listed, market.calm)
  block = Block { seed, first_lane: 0, size: lanes }
  opening = scenario.methods.map(method => Outlook(scenario.fares, 250, method))
  var unwatched = copy opening, space = Workspace(scenario)
  expected = block.fly_season(scenario, ladder, demand, 0, edit unwatched, edit space)

  flight = Flight { seats: u16(scenario.seats), prices: samples.listed_prices(scenario) }
  var found = List<losses.Losses>()
  for max_sets in [space.max_sets, 0, 2 * demand.sets()] {
    var airlines = copy opening
    var sized = Workspace { ..space, max_sets }
    var hindsight = Hindsight(flight, airlines.size, 0, lanes)
    expect expected
      == block.watch_season(scenario, ladder, demand, 0, edit airlines, edit sized, edit hindsight)
    expect airlines == unwatched
    found.push(hindsight.losses)
  }

  expect found == [found[0], found[0], found[0]]
}

test "legs change nothing as ties between fares come and go" (seed: u64) {
  scenario = samples.tied(seed)
  market = Market(scenario)
  block = Block { seed, first_lane: 0, size: 2 }
  moments = scenario.moments_per_period
  var whole = scenario.methods.map(method => Outlook(scenario.fares, moments, method))
  var cut = copy whole, roomy = Workspace(scenario)
  var cramped = Workspace { ..roomy, max_sets: 0 }
  for season in [0, 1, 0] {
    (ladder, demand) = (market.tariff.seasons[season], market.seasons[season])
    expected = block.fly_season(scenario, ladder, demand, season, edit whole, edit roomy)
    expect block.fly_season(scenario, ladder, demand, season, edit cut, edit cramped) == expected
  }
}
