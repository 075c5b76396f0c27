// Runs every method in every lane, on all cores, and adds up what happened.
import parallel
import ./block { Block, Season }
import ./fleet { Fleet, Flown }
import ./gap { Gap }
import ./market { Market }
import ./marks { lanes }
import ./scenario { Scenario }
import ./totals { Totals }

pub type LaneCount = Int where 1 <= it <= 1 << 32

// A lane's revenue over all of its seasons.
pub data LaneRevenue { cents: i128, number: u32 }

// What one method did.
pub data Outcome {
  seasons: List<Totals>,
  calm_seasons: List<Totals>,  // What the same lanes would have done with no shocks.
  leads: List<Gap>,            // How far it's ahead of each method, over all seasons.
  drift: Gap,                  // How far its last calm season is ahead of the opening limits.
  worst: LaneRevenue,          // The lane that earned least, or the first of them.
}

pub data Study {
  seed: u64,
  lane_count: LaneCount,
  outcomes: List<Outcome>,  // In the order of the scenario's methods.
  opening: Totals,          // What the opening limits would do in the last season, with no shocks.
}

pub fn run(scenario: Scenario, market: Market, seed: u64, lane_count: LaneCount) -> Study {
  blocks = lane_count.ceil_div(lanes)
  part_size = blocks.ceil_div(max_parts(scenario))
  parts = blocks.ceil_div(part_size)
  finished = parallel.work_through(
    Parts { count: parts },
    at_once: parts,
    next: (edit all) => all.start_next(),
    run: (take number) => {
      var study = Study.empty(scenario, seed, lane_count)
      for at in number * part_size..min((number + 1) * part_size, blocks) {
        size = min(lanes, lane_count - at * lanes)
        study.add_block(scenario, market, Block { seed, first_lane: u32(at * lanes), size })
      }

      (number, study)
    },
    finish: (edit all, take part) => all.finish(part.0, take part.1),
  )

  (take finished.total) else panic("a run has a lane")
}

// The work is split the same way on any machine, so that sums of floats come out the same. Each
// part holds totals for every method and season, so a very long run gets fewer of them.
fn max_parts(scenario: Scenario) -> Int {
  if scenario.seasons * scenario.methods.size <= 50_000 { 64 } else { 8 }
}

// The parts of a run. Each is added to the total as soon as those before it have been, so only a
// few are held at once, and the order in which they finish changes nothing.
type Parts {
  count: Int,
  started: Int = 0,
  added: Int = 0,
  waiting: Map<Int, Study> = Map(),
  total: Study? = none,
}

fn Parts.start_next(edit self) -> Int? {
  if @started == @count { return none }
  @started += 1
  @started - 1
}

fn Parts.finish(edit self, number: Int, take part: Study) {
  @waiting[number] = part
  while @waiting.swap_remove(@added) is some(next) {
    if edit @total is some(total) { total.merge(next) } else { @total = next }
    @added += 1
  }
}

fn Study.empty(scenario: Scenario, seed: u64, lane_count: LaneCount) -> Study {
  outcomes = scenario.methods.map(_ => Outcome {
    seasons: List.filled(scenario.seasons, Totals(scenario.fares.size)),
    calm_seasons: List.filled(scenario.seasons, Totals(scenario.fares.size)),
    leads: List.filled(scenario.methods.size, Gap()),
    drift: Gap(),
    worst: LaneRevenue { cents: i128.max_value(), number: 0 },
  })

  Study { seed, lane_count, outcomes, opening: Totals(scenario.fares.size) }
}

fn Study.add_block(edit self, scenario: Scenario, market: Market, block: Block) {
  var fleet = Fleet(scenario)
  var earned = List.filled(scenario.methods.size, List.filled(block.size, i128(0)))
  for season in 0..scenario.seasons {
    flown = fleet.fly(scenario, market, block, season)
    for at, edit outcome in @outcomes {
      outcome.seasons[season].add(flown.actual(at).totals)
      outcome.calm_seasons[season].add(flown.calm(at).totals)
      for lane, cents in flown.actual(at).lane_revenues { earned[at][lane] += cents }
    }

    if flown.opening is some(opening) { @add_drift(flown, opening) }
  }

  @add_lanes(block, earned)
}

fn Study.add_drift(edit self, last: Flown, opening: Season) {
  @opening.add(opening.totals)
  for at, edit outcome in @outcomes {
    for lane, cents in last.calm(at).lane_revenues {
      outcome.drift.add_lane(cents - opening.lane_revenues[lane])
    }
  }
}

// `earned` has the revenue of each method, in each of the block's lanes.
fn Study.add_lanes(edit self, block: Block, earned: [List<i128>]) {
  for at, edit outcome in @outcomes {
    for lane, cents in earned[at] {
      outcome.keep_if_worst(LaneRevenue { cents, number: block.first_lane + u32(lane) })
      for rival, edit lead in outcome.leads { lead.add_lane(cents - earned[rival][lane]) }
    }
  }
}

fn Outcome.keep_if_worst(edit self, lane: LaneRevenue) {
  if (lane.cents, lane.number) < (@worst.cents, @worst.number) { @worst = lane }
}

fn Study.merge(edit self, part: Study) {
  for at, edit outcome in @outcomes { outcome.merge(part.outcomes[at]) }
  @opening.add(part.opening)
}

fn Outcome.merge(edit self, part: Outcome) {
  for season, totals in part.seasons { @seasons[season].add(totals) }
  for season, totals in part.calm_seasons { @calm_seasons[season].add(totals) }
  for rival, lead in part.leads { @leads[rival].merge(lead) }
  @drift.merge(part.drift)
  @keep_if_worst(part.worst)
}

pub fn Outcome.revenue(self) -> i128 {
  var cents: i128 = 0
  for totals in @seasons { cents += totals.revenue }
  cents
}

// Returns the methods' positions in the scenario, with the one that earned most first.
pub fn Study.ranking(self) -> List<Int> {
  revenues = @outcomes.map(outcome => outcome.revenue())
  List.filled_by(revenues.size, at => at).sorted_by(at => -revenues[at])
}

// Methods that earned exactly the same share a rank.
pub fn Study.rank(self, method: Size) -> Int {
  revenue = @outcomes[method].revenue()
  1 + @outcomes.count(outcome => outcome.revenue() > revenue)
}
