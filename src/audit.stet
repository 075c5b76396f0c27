// Flies a run's lanes on all cores, and adds up each season's losses.
import parallel
import ./block { Block, Workspace }
import ./fleet
import ./hindsight { Hindsight }
import ./losses { Flight, Losses }
import ./market { Market }
import ./marks { lanes }
import ./scenario { Count, Scenario }
import ./study { LaneCount }

pub type Lanes = first(LaneCount) | only(u32)

fn Lanes.range(self) -> (Int, Int) {
  match self {
    :first(count) => (0, count)
    :only(lane) => (Int(lane), Int(lane) + 1)
  }
}

// What to look back at. Its seasons count from 1, and include both ends.
pub data Scope { seed: u64, lanes: Lanes, from_season: Count, to_season: Count }
  where from_season <= to_season

// Returns the losses of each season that's in scope.
pub fn run(scenario: Scenario, market: Market, scope: Scope) -> List<Losses> {
  (from, to) = scope.lanes.range()
  seasons = scope.to_season - scope.from_season + 1
  parallel.fold(
    to.ceil_div(lanes) - from / lanes,
    study.max_parts(scenario),
    List.filled(seasons, Losses(scenario.methods.size)),
    (edit totals, at) => add_block(edit totals, scenario, market, scope, from / lanes + at),
    (edit totals, take later) => {
      for at, edit season in totals { season.add(later[at]) }
    },
  )
}

// The blocks are the ones that a study flies, so a lane that's alone may not be its block's first.
fn add_block(edit totals: [Losses], scenario: Scenario, market: Market, scope: Scope, number: Int) {
  (from, to) = scope.lanes.range()
  first_lane = number * lanes
  block = Block { seed: scope.seed, first_lane: u32(first_lane), size: min(to - first_lane, lanes) }

  var airlines = scenario.methods.map(method => fleet.new_airline(scenario, method))
  var space = Workspace(scenario)

  // The seasons before the scope are only flown for the forecasts to learn from.
  first_season = scope.from_season - 1
  for season in 0..first_season {
    (ladder, demand) = (market.tariff.seasons[season], market.seasons[season])
    _ = block.fly_season(scenario, ladder, demand, season, edit airlines, edit space)
  }

  flight = Flight { seats: u16(scenario.seats), prices: market.tariff.listed.prices }
  var hindsight = Hindsight(flight, airlines.size, max(from - first_lane, 0), block.size)
  for season in first_season..scope.to_season {
    (ladder, demand) = (market.tariff.seasons[season], market.seasons[season])
    hindsight.start_season(ladder.prices)
    _ = block.watch_season(
      scenario,
      ladder,
      demand,
      season,
      edit airlines,
      edit space,
      edit hindsight,
    )
    totals[season - first_season].add(hindsight.losses)
  }
}
