// The airlines that a block flies: one for each method, and the controls that they're judged by.
//
// A method's *twin* is spared the shocks. It only has to fly while it could differ from the
// method's own airline, which is from the start of a shock until the two believe exactly the same
// again.
import ./block { Block, Season, Workspace }
import ./market { Market }
import ./outlook { Outlook }
import ./scenario { Method, Scenario }

const opening_limits = Method { name: "opening limits", forecast: :fixed }

pub type Fleet {
  airlines: List<Outlook>,   // The methods' own, and then the twins.
  twinned: List<Size> = [],  // Each twin's method.
  space: Workspace,
}

pub fn Fleet.new(scenario: Scenario) -> Fleet {
  Fleet {
    airlines: scenario.methods.map(method => new_airline(scenario, method)),
    space: Workspace(scenario),
  }
}

pub fn new_airline(scenario: Scenario, method: Method) -> Outlook {
  Outlook(scenario.fares, scenario.moments_per_period, method)
}

// An airline's first forecast owes nothing to the customers, the shocks or the other methods.
pub proof fn a_new_airline_knows_no_customers(a: Scenario, b: Scenario, method: Method) {
  require a.moments_per_period == b.moments_per_period, identical(a.fares, b.fares)
  claim if new_airline(a, method) returns first and new_airline(b, method) returns second {
    identical(first, second)
  }
}

// What the airlines did in one season.
pub type Flown {
  seasons: List<Season>,
  calm_airlines: List<Size>,      // By method, the airline that met no shocks.
  pub readonly opening: Season?,  // In the last season, what the opening limits did with no shocks.
}

// Whether the methods' tickets are counted at the season's prices, and the controls' as listed.
pub spec fn Flown.is_exact(self, prices: [u32], listed: [u32]) -> Bool {
  (every method, calm in @calm_airlines {
    every at, season in @seasons {
      (at != method or season.is_exact(prices)) and (at != calm or season.is_exact(listed))
    }
  }) and if @opening is some(season) { season.is_exact(listed) } else { true }
}

pub fn Flown.actual(self, method: Size) -> read Season { @seasons[method] }

pub fn Flown.calm(self, method: Size) -> read Season { @seasons[@calm_airlines[method]] }

// Call this for each season in turn.
pub fn Fleet.fly(
  edit self,
  scenario: Scenario,
  market: Market,
  block: Block,
  season: Size,
) -> Flown {
  require season < scenario.seasons, @airlines.size >= scenario.methods.size
  proved require market.follows(scenario)
  claim result.is_exact(market.tariff.seasons[season].prices, market.tariff.listed.prices)

  (methods, has_shock) = (scenario.methods.size, market.shocked[season])
  if has_shock { @add_twins(methods) } else { @drop_needless_twins(methods) }
  is_last = season == scenario.seasons - 1
  if is_last { @airlines.push(new_airline(scenario, opening_limits)) }

  // In a season with no shock, they can all share one draw of the travelers.
  var seasons = List<Season>()
  if has_shock {
    ladder = market.tariff.seasons[season]
    demand = market.seasons[season]
    seasons =
      block.fly_season(scenario, ladder, demand, season, edit @airlines[..methods], edit @space)
  }

  listed = market.tariff.listed
  edit calm = @airlines[seasons.size..]
  seasons.append(block.fly_season(scenario, listed, market.calm, season, edit calm, edit @space))

  var calm_airlines = List.filled_by(methods, method => Size(method))
  for twin, method in @twinned {
    invariant every done in @twinned[..twin] { calm_airlines[done] >= methods }

    calm_airlines[method] = methods + twin
  }

  opening = if is_last { seasons.pop() } else { none }
  Flown { seasons, calm_airlines, opening }
}

fn Fleet.add_twins(edit self, methods: Size) {
  claim @airlines.size >= (old @airlines).size
  claim every method in 0..methods { @twinned.has(method) }

  for method in 0..methods {
    if not @twinned.has(method) {
      @airlines.push(@airlines[method])
      @twinned.push(method)
    }
  }
}

fn Fleet.drop_needless_twins(edit self, methods: Size) {
  for twin in reverse 0..@twinned.size {
    if @airlines[methods + twin] == @airlines[@twinned[twin]] {
      _ = @airlines.swap_remove(methods + twin)
      _ = @twinned.swap_remove(twin)
    }
  }
}
