// Runs every method in every lane, on all cores, and adds up what happened.
import parallel
import ./block { Airline, Block }
import ./booking { lanes }
import ./market { Market }
import ./scenario { Scenario }
import ./totals { Totals }

// The work is split the same way on any machine, so that sums of floats come out the same.
const max_parts = 64

pub type LaneCount = Int where 1 <= it <= 1 << 32

// What one method did.
pub data Outcome {
  seasons: List<Totals>,
  calm_seasons: List<Totals>,  // What the same lanes would have done with no shocks.
}

pub data Study {
  seed: u64,
  lane_count: LaneCount,
  outcomes: List<Outcome>,  // In the order of the scenario's methods.
}

pub fn run(scenario: Scenario, market: Market, seed: u64, lane_count: LaneCount) -> Study {
  seasons = List.filled(scenario.seasons, Totals(scenario.fares.size))
  outcome = Outcome { seasons, calm_seasons: seasons }
  empty = Study { seed, lane_count, outcomes: List.filled(scenario.methods.size, outcome) }

  blocks = lane_count.ceil_div(lanes)
  parallel.fold(
    blocks,
    min(blocks, max_parts),
    empty,
    (edit study, at) => {
      size = min(lanes, lane_count - at * lanes)
      study.add_block(scenario, market, Block { seed, first_lane: u32(at * lanes), size })
    },
    (edit study, take part) => study.merge(part),
  )
}

fn Study.add_block(edit self, scenario: Scenario, market: Market, block: Block) {
  var airlines = scenario.methods.map(method => Airline(scenario, method))

  // Each airline's twin is spared the shocks. It only has to fly once the first one has begun.
  var twins = List<Airline>()
  for season, demand in market.seasons {
    if twins.is_empty() and scenario.has_shock(season) { twins = copy airlines }
    flown = block.fly_season(scenario, demand, season, edit airlines)
    twinned = block.fly_season(scenario, market.calm, season, edit twins)
    calm = if twins.is_empty() { flown[..] } else { twinned[..] }
    for at, edit outcome in @outcomes {
      outcome.seasons[season].add(flown[at].totals)
      outcome.calm_seasons[season].add(calm[at].totals)
    }
  }
}

fn Study.merge(edit self, part: Study) {
  for at, edit outcome in @outcomes { outcome.merge(part.outcomes[at]) }
}

fn Outcome.merge(edit self, part: Outcome) {
  for season, totals in part.seasons { @seasons[season].add(totals) }
  for season, totals in part.calm_seasons { @calm_seasons[season].add(totals) }
}
