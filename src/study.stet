// Runs every method in every lane, on all cores, and adds up what happened.
import parallel
import ./block { Block, Season }
import ./fare_gap { FareGap }
import ./fleet { Fleet, Flown }
import ./gap { Gap }
import ./luck { Luck }
import ./market { Market }
import ./marks { lanes }
import ./scenario { Scenario }
import ./tariff { Tariff }
import ./totals { Totals }
import ./verdict { drift_percent, recovery_percent }

pub type LaneCount = Int where 1 <= it <= 1 << 32

// A lane's revenue over all of its seasons.
pub data LaneRevenue { cents: i128, number: u32 }

// What one method did.
pub data Outcome {
  seasons: List<Totals>,
  calm_seasons: List<Totals>,  // What the same lanes would have done with no shocks.
  leads: List<Gap>,            // How many cents it's ahead of each method, over all seasons.
  worst: LaneRevenue,          // The lane that earned least, or the first of them.

  // The luck in how it compares with its twin, in each season that ends a calm spell.
  recovery_luck: Map<Size, Luck<recovery_percent>>,

  // The luck in how its last calm season compares with the opening limits: in revenue, and in
  // whether its average fare or its passengers fell further.
  drift_luck: Luck<drift_percent>,
  fare_gap: FareGap,
}

pub type Study {
  pub readonly seed: u64,
  pub readonly lane_count: LaneCount,
  pub readonly outcomes: List<Outcome>,  // In the order of the scenario's methods.
  // What the opening limits would do in the last season, with no shocks.
  pub readonly opening: Totals,
  pub readonly tariff: Frozen<Tariff>,
}
  // Every revenue in it is exactly the sum of its tickets, at their season's prices. With no
  // shocks, those are the listed ones.
  claim @opening.is_exact(@tariff.listed.prices)
  claim every outcome in @outcomes { outcome.is_exact(@tariff) }

spec fn Outcome.is_exact(self, tariff: Tariff) -> Bool {
  @seasons.size == tariff.seasons.size
    and (every season, totals in @seasons { totals.is_exact(tariff.seasons[season].prices) })
    and every totals in @calm_seasons { totals.is_exact(tariff.listed.prices) }
}

pub fn run(scenario: Scenario, market: Market, seed: u64, lane_count: LaneCount) -> Study {
  proved require market.follows(scenario)

  split = Split(lane_count, max_parts(scenario))
  finished = parallel.work_through(
    Parts { count: split.parts },
    at_once: split.parts,
    next: (edit all) => all.start_next(),
    run: (take number) => {
      var study = Study.empty(scenario, market.tariff, seed, lane_count)
      for at in split.first_block(number)..split.first_block(number + 1) {
        study.add_block(scenario, market, split.block(seed, at))
      }

      (number, study)
    },
    finish: (edit all, take part) => all.finish(part.0, take part.1),
  )

  total = (take finished.total) else panic("a run has a lane")
  if total.outcomes.any(outcome => outcome.drift_luck.lanes != lane_count) {
    panic("a run's total doesn't have its number of lanes")
  }

  total
}

// How a run's lanes are cut into blocks, and those are shared among parts.
data Split { lane_count: LaneCount, blocks: Size, part_size: Size, parts: Size }

fn Split.new(lane_count: LaneCount, most_parts: Int) -> Split {
  blocks = lane_count.ceil_div(lanes)
  part_size = blocks.ceil_div(most_parts)
  Split { lane_count, blocks, part_size, parts: blocks.ceil_div(part_size) }
}

fn Split.first_block(self, part: Int) -> Int { min(part * @part_size, @blocks) }

fn Split.block(self, seed: u64, at: Int) -> Block {
  Block { seed, first_lane: u32(at * lanes), size: min(lanes, @lane_count - at * lanes) }
}

// The parts run on from the first block to the last, and the blocks from the first lane to the
// last.
pub proof fn each_lane_is_in_one_block(lane_count: LaneCount, most_parts: Int, seed: u64) {
  require 1 <= most_parts <= 64
  claim if Split(lane_count, most_parts) returns split {
    split.first_block(0) == 0
      and split.first_block(split.parts) == split.blocks
      and (every part in 0..split.parts { split.first_block(part) < split.first_block(part + 1) })
      and split.block(seed, 0).first_lane == 0
      and every at in 0..split.blocks {
        block = split.block(seed, at)
        next = if at + 1 < split.blocks {
          Int(split.block(seed, at + 1).first_lane)
        } else {
          lane_count
        }

        block.size > 0 and block.first_lane + block.size == next
      }
  }
}

// The work is split the same way on any machine, so that sums of floats come out the same. Each
// part holds totals for every method and season, so a very long run gets fewer of them.
pub fn max_parts(scenario: Scenario) -> Int {
  if scenario.seasons * scenario.methods.size <= 50_000 { 64 } else { 8 }
}

// The parts of a run. Each is added to the total as soon as those before it have been, so only a
// few are held at once, and the order in which they finish changes nothing.
type Parts {
  count: Int,
  started: Int = 0,
  added: Int = 0,
  waiting: Map<Int, Study> = Map(),
  total: Study? = none,
}

fn Parts.start_next(edit self) -> Int? {
  if @started == @count { return none }
  @started += 1
  @started - 1
}

spec fn Study.cents(self, method: Int, season: Int) -> Int {
  outcome = @outcomes.get(method) else return 0
  if outcome.seasons.get(season) is some(totals) { totals.revenue } else { 0 }
}

// A method's revenue in a season, over the parts that have finished.
spec fn Parts.cents(self, method: Int, season: Int) -> Int {
  added = if @total is some(total) { total.cents(method, season) } else { 0 }
  added + @waiting.values().sum(part => part.cents(method, season))
}

fn Parts.finish(edit self, number: Int, take part: Study) {
  require number >= @added, not @waiting.has(number)

  // No cent is lost or counted twice, in whatever order the parts finish.
  claim every method: Size {
    every season: Size {
      @cents(method, season) == (old self).cents(method, season) + (old part).cents(method, season)
    }
  }

  @waiting[number] = part
  while @waiting.swap_remove(@added) is some(next) {
    invariant every method: Size {
      every season: Size {
        @cents(method, season)
          == (old self).cents(method, season) + (old part).cents(method, season)
      }
    }

    if edit @total is some(total) { total.merge(next) } else { @total = next }
    @added += 1
  }
}

fn Study.empty(
  scenario: Scenario,
  tariff: Frozen<Tariff>,
  seed: u64,
  lane_count: LaneCount,
) -> Study {
  claim result.tariff == tariff

  outcomes = scenario.methods.map(_ => Outcome {
    seasons: tariff.seasons.map(ladder => Totals(ladder.prices.size)),
    calm_seasons: List.filled(scenario.seasons, Totals(tariff.listed.prices.size)),
    leads: List.filled(scenario.methods.size, Gap()),
    worst: LaneRevenue { cents: i128.max_value(), number: 0 },
    recovery_luck: Map(),
    drift_luck: Luck.new<drift_percent>(),
    fare_gap: FareGap(),
  })

  Study { seed, lane_count, outcomes, opening: Totals(tariff.listed.prices.size), tariff }
}

fn Study.add_block(edit self, scenario: Scenario, market: Market, block: Block) {
  proved require @tariff == market.tariff, market.follows(scenario)
  claim @tariff == old @tariff

  var fleet = Fleet(scenario)
  var earned = List.filled(scenario.methods.size, List.filled(block.size, i128(0)))
  for season in 0..scenario.seasons {
    flown = fleet.fly(scenario, market, block, season)
    @add_season(season, flown)
    if verdict.ends_calm_spell(market.shocked, season) { @add_recovery_luck(season, flown) }
    for at, edit revenues in earned {
      for lane, cents in flown.actual(at).lane_revenues { revenues[lane] += cents }
    }

    if flown.opening is some(opening) { @add_drift(flown, opening) }
  }

  @add_lanes(block, earned)
}

fn Study.add_season(edit self, season: Size, flown: Flown) {
  require season < @tariff.seasons.size
  proved require flown.is_exact(@tariff.seasons[season].prices, @tariff.listed.prices)
  claim @outcomes.size == (old @outcomes).size and every at, outcome in @outcomes {
    before = (old @outcomes)[at]
    has_gained(outcome.seasons, before.seasons, season, flown.actual(at).totals)
      and has_gained(outcome.calm_seasons, before.calm_seasons, season, flown.calm(at).totals)
  }

  for at, edit outcome in @outcomes {
    outcome.seasons[season].add(flown.actual(at).totals)
    outcome.calm_seasons[season].add(flown.calm(at).totals)
  }
}

// Whether just one season has changed, by gaining `more`.
spec fn has_gained(seasons: [Totals], before: [Totals], season: Int, more: Totals) -> Bool {
  seasons.size == before.size and every at, totals in seasons {
    if at == season { totals.is_sum_of(before[at], more) } else { identical(totals, before[at]) }
  }
}

fn Study.add_recovery_luck(edit self, season: Size, flown: Flown) {
  for at, edit outcome in @outcomes {
    edit luck = outcome.recovery_luck.get_or_insert(season, Luck.new<recovery_percent>())
    luck.add_lanes(flown.actual(at).lane_revenues, flown.calm(at).lane_revenues)
  }
}

fn Study.add_drift(edit self, last: Flown, opening: Season) {
  proved require opening.is_exact(@tariff.listed.prices)

  @opening.add(opening.totals)
  for at, edit outcome in @outcomes {
    calm = last.calm(at)
    outcome.drift_luck.add_lanes(calm.lane_revenues, opening.lane_revenues)
    for lane in 0..calm.lane_revenues.size {
      outcome.fare_gap.add_lane(calm.takings(lane), opening.takings(lane))
    }
  }
}

// `earned` has the revenue of each method, in each of the block's lanes.
fn Study.add_lanes(edit self, block: Block, earned: [List<i128>]) {
  for at, edit outcome in @outcomes {
    for lane, cents in earned[at] {
      outcome.keep_if_worst(LaneRevenue { cents, number: block.first_lane + u32(lane) })
      for rival, edit lead in outcome.leads { lead.add_lane(cents - earned[rival][lane]) }
    }
  }
}

fn Outcome.keep_if_worst(edit self, lane: LaneRevenue) {
  if (lane.cents, lane.number) < (@worst.cents, @worst.number) { @worst = lane }
}

fn Study.merge(edit self, part: Study) {
  require part.tariff == @tariff, part.outcomes.size == @outcomes.size
  claim @opening.is_sum_of(old @opening, part.opening)
  claim @outcomes.size == part.outcomes.size
    and every at, outcome in @outcomes { outcome.is_sum_of((old @outcomes)[at], part.outcomes[at]) }

  for at, edit outcome in @outcomes { outcome.merge(part.outcomes[at]) }
  @opening.add(part.opening)
}

spec fn are_sums(sums: [Totals], a: [Totals], b: [Totals]) -> Bool {
  sums.size == a.size == b.size
    and every season, sum in sums { sum.is_sum_of(a[season], b[season]) }
}

spec fn Outcome.is_sum_of(self, a: Outcome, b: Outcome) -> Bool {
  are_sums(@seasons, a.seasons, b.seasons)
    and are_sums(@calm_seasons, a.calm_seasons, b.calm_seasons)
}

fn Outcome.merge(edit self, part: Outcome) {
  require part.seasons.size == @seasons.size, part.calm_seasons.size == @calm_seasons.size
  claim @is_sum_of(old self, part)
  claim every tariff: Tariff {
    if (old self).is_exact(tariff) and part.is_exact(tariff) { @is_exact(tariff) }
  }

  for season, totals in part.seasons { @seasons[season].add(totals) }
  for season, totals in part.calm_seasons { @calm_seasons[season].add(totals) }
  for season, luck in part.recovery_luck { @recovery_luck[season].merge(luck) }
  for rival, lead in part.leads { @leads[rival].merge(lead) }
  @drift_luck.merge(part.drift_luck)
  @fare_gap.merge(part.fare_gap)
  @keep_if_worst(part.worst)
}

pub fn Outcome.revenue(self) -> i128 {
  claim result == @seasons.sum(totals => totals.revenue)

  var cents: i128 = 0
  for totals in @seasons { cents += totals.revenue }
  cents
}

// Returns the methods' positions in the scenario, with the one that earned most first.
pub fn Study.ranking(self) -> List<Int> {
  claim is_permutation(result, range_list(0, @outcomes.size))
  claim every at in 1..result.size {
    @outcomes[result[at - 1]].revenue() >= @outcomes[result[at]].revenue()
  }

  revenues = @outcomes.map(outcome => outcome.revenue())
  List.filled_by(revenues.size, at => at).sorted_by(at => -revenues[at])
}

// Methods that earned exactly the same share a rank.
pub fn Study.rank(self, method: Size) -> Int {
  revenue = @outcomes[method].revenue()
  1 + @outcomes.count(outcome => outcome.revenue() > revenue)
}
