// Lives through one lane alone, a traveler at a time.
import ./cabin { Cabin, Traveler }
import ./figures { money }
import ./forecast { Forecast, Plan }
import ./market { Demand, Market, Stream }
import ./model { Record, Sale }
import ./sales { Sales }
import ./scenario { Method, Scenario }
import ./tables
import ./tariff { Ladder }
import ./totals { Totals }

pub data Lane { seed: u64, number: u32, method: Method }

// `holds` has the seats that were kept back, by period and then by rung.
pub data Departure { cabin: Cabin, holds: List<List<u16>>, sales: Sales<1> }

// Returns each season's totals, and passes each departure to `watch`, after its season.
pub fn run(
  scenario: Scenario,
  market: Market,
  lane: Lane,
  watch: fn(Int, Departure),
) -> List<Totals> {
  var forecast = Forecast.new<1>(scenario.fares), seasons = List<Totals>()
  for season, demand in market.seasons {
    ladder = market.tariff.seasons[season]
    before = if season == 0 { market.tariff.listed } else { market.tariff.seasons[season - 1] }
    if ladder != before { forecast.reprice(before, ladder) }

    var totals = Totals(scenario.fares.size)
    for at in 0..scenario.departures_per_season {
      stream = Stream(lane.seed, lane.number, scenario.departure_number(season, at))
      departure = sell(scenario, ladder, demand, stream, forecast.plan())
      forecast.learn(lane.method, departure.sales)

      totals.revenue += departure.cabin.revenue
      for fares in departure.sales.periods {
        for fare, record in fares { totals.sold[fare] += record.sold(0) }
      }

      watch(season, departure)
    }

    totals.high_payers = forecast.high_payers(0)
    seasons.push(totals)
  }

  seasons
}

// The model's sale of one period, after it has sold the earlier ones. Only the `holds` come from
// the forecast.
spec fn sale_of(
  seats: Int,
  demand: Demand,
  stream: Stream,
  holds: [List<u16>],
  period: Int,
) -> Sale {
  decreases period

  var left = seats
  if period > 0 {
    earlier = sale_of(seats, demand, stream, holds, period - 1)
    left = earlier.left(earlier.travelers.size)
  }

  Sale {
    holds: holds.get(period) else [],
    seats: left,
    travelers: demand.arrivals(stream, period, 0, demand.moments),
  }
}

spec fn Departure.has_sold(self, demand: Demand, stream: Stream, periods: Int) -> Bool {
  every period, fares in @sales.periods {
    sale = sale_of(@cabin.seats, demand, stream, @holds, period)
    every fare, sales in fares {
      sales.record(0)
        == if period < periods { sale.record(fare, demand.moments) } else { Record.blank() }
    }
  }
}

// A period's sale doesn't depend on the holds of later periods.
proof fn later_holds_come_later(
  seats: Int,
  demand: Demand,
  stream: Stream,
  holds: [List<u16>],
  more: [List<u16>],
  period: Int,
) {
  require 0 <= period < holds.size, holds.is_prefix_of(more)
  claim sale_of(seats, demand, stream, more, period)
    == sale_of(seats, demand, stream, holds, period)
  decreases period

  if period > 0 {
    later_holds_come_later(seats, demand, stream, holds, more, period - 1)
  }
}

// Whether fares that cost the same have one hold, so that they open and close together.
spec fn ties_agree(prices: [u32], holds: [u16]) -> Bool {
  holds.size == prices.size and every fare, price in prices {
    every other in 0..fare { prices[other] != price or holds[other] == holds[fare] }
  }
}

fn sell(
  scenario: Scenario,
  ladder: Ladder,
  demand: Demand,
  stream: Stream,
  plan: Plan<1>,
) -> Departure {
  require plan.prices == ladder.prices
  claim result.cabin.seats == scenario.seats and result.cabin.prices == ladder.prices
  claim result.has_sold(demand, stream, result.sales.periods.size)
  claim every holds in result.holds { ties_agree(ladder.prices, holds) }

  moments = u16(scenario.moments_per_period)
  var departure = Departure {
    cabin: Cabin(u16(scenario.seats), ladder.prices),
    holds: [],
    sales: Sales.new<1>(scenario.periods(), scenario.fares.size, moments),
  }

  for period in 0..scenario.periods() {
    invariant departure.holds.size == period and departure.sales.periods.size == scenario.periods()
    invariant departure.cabin.seats == scenario.seats and departure.cabin.prices == ladder.prices
    invariant departure.has_sold(demand, stream, period)
    invariant departure.cabin.seats - departure.cabin.tickets.size
      == sale_of(scenario.seats, demand, stream, departure.holds, period).seats

    spec before = departure.holds
    holds = departure.holds_of(plan, period)
    departure.sell_period(period, holds, demand.travelers(period, stream))
    prove every earlier in 0..period {
      sale_of(scenario.seats, demand, stream, departure.holds, earlier)
        == sale_of(scenario.seats, demand, stream, before, earlier)
    } by {
      later_holds_come_later(scenario.seats, demand, stream, before, departure.holds, earlier)
    }
  }

  departure
}

fn Departure.holds_of(self, plan: Plan<1>, period: Size) -> List<u16> {
  claim if plan.prices.is_sorted() { ties_agree(plan.prices, result) }

  plan.holds(period, [u16(@cabin.seats - @cabin.tickets.size)]).map(row => row[0])
}

spec fn Departure.sale(self, holds: [u16], travelers: [Traveler]) -> Sale {
  Sale { holds, seats: @cabin.seats - @cabin.tickets.size, travelers }
}

// Whether this is what `before` becomes, by the model, in the first `moments` of a period's sale.
spec fn Departure.follows(self, before: Departure, period: Int, sale: Sale, moments: Int) -> Bool {
  (periods, earlier) = (@sales.periods, before.sales.periods)
  @cabin.seats == before.cabin.seats
    and @cabin.prices == before.cabin.prices
    and @cabin.tickets == before.cabin.tickets + sale.tickets(@cabin.prices, moments)
    and @cabin.seats - @cabin.tickets.size == sale.left(moments)
    and @sales.moments == before.sales.moments
    and 0 <= period < periods.size
    and periods == earlier.with_item_at(period, periods[period])
    and periods[period].size == earlier[period].size
    and every fare, sales in periods[period] {
      sales.record(0) == earlier[period][fare].record(0).plus(sale.record(fare, moments))
    }
}

fn Departure.sell_period(edit self, period: Size, holds: [u16], travelers: [Traveler]) {
  require period < @sales.periods.size, holds.size == @sales.periods[period].size
  claim @follows(old self, period, (old self).sale(holds, travelers), travelers.size)
  claim @holds == old @holds + [holds]

  spec sale = @sale(holds, travelers)
  for moment, traveler in travelers {
    invariant @follows(old self, period, sale, moment)

    sighting = @cabin.serve(holds, traveler)
    prove sighting.bought == sale.bought(moment)
    @sales.record(0, period, sighting)
  }

  @holds.push(holds)
}

// Sells a departure to two different crowds. If they buy the same tickets in the same moments, the
// airline ends with the same record, and so learns the same. This is here for its claim.
pub fn shows_only_the_purchases(
  start: Departure,
  plan: Plan<1>,
  crowds: [(List<Traveler>, List<Traveler>)],
) -> ProofOnly<Bool> {
  claim result

  var a = copy start, b = copy start
  spec var buy_alike = true
  for period, crowd in crowds {
    // Equal records get equal holds, so the next period starts the same for both.
    invariant if buy_alike { a == b }

    (holds_a, holds_b) = (a.holds_of(plan, period), b.holds_of(plan, period))
    spec sale_a = a.sale(holds_a, crowd.0)
    spec sale_b = b.sale(holds_b, crowd.1)
    spec buy_alike = buy_alike and sale_a.has_purchases_of(sale_b)
    a.sell_period(period, holds_a, crowd.0)
    b.sell_period(period, holds_b, crowd.1)
    prove if buy_alike { a == b } by {
      model.only_purchases_are_recorded(sale_a, sale_b, crowd.0.size)
    }
  }

  proof_only(if buy_alike { a == b })
}

// A table with a row for each of the lane's seasons.
pub fn seasons_text(scenario: Scenario, market: Market, lane: Lane) -> Text {
  var rows: List<List<Text>> = [
    ["Season"] + fare_names(scenario) + ["High payers expected", "Revenue"],
  ]
  var revenue: i128 = 0
  for season, totals in run(scenario, market, lane, (_, _) => {}) {
    sold = market.tariff.seasons[season].rungs.map(rung => totals.sold[rung].with_commas())
    rows.push(["{season + 1}"] + sold + [totals.high_payers.to_fixed(1), money(totals.revenue)])
    revenue += totals.revenue
  }

  "Seats sold at each fare\n\n{tables.layout(rows)}\nTotal revenue: {money(revenue)}\n"
}

// A table with a row for each booking period of one season's departures.
pub fn departures_text(scenario: Scenario, market: Market, lane: Lane, season: Int) -> Text {
  var rows: List<List<Text>> = [["Departure", "Period"] + fare_names(scenario) + ["Revenue"]]
  var number = 0
  seasons = run(scenario, market, lane, (at, departure) => {
    if at != season { return }
    number += 1
    for period in 0..scenario.periods() {
      label = if period == 0 { "{number}" } else { "" }
      revenue = if period == scenario.periods() - 1 { money(departure.cabin.revenue) } else { "" }
      by_rung = period_cells(scenario.seats, departure, period)
      cells = market.tariff.seasons[season].rungs.map(rung => by_rung[rung])
      rows.push([label, "{period + 1}"] + cells + [revenue])
    }
  })

  """
    Seats sold at each fare, and in brackets how many passengers close it

    {tables.layout(rows)}
    Season's revenue: {money(seasons[season].revenue)}

    """
}

fn period_cells(seats: Int, departure: Departure, period: Size) -> List<Text> {
  var cells = List<Text>(), limit = 0
  for fare, record in departure.sales.periods[period] {
    limit = max(limit, seats - departure.holds[period][fare])
    cells.push("{record.sold(0)} ({limit})")
  }

  cells
}

fn fare_names(scenario: Scenario) -> List<Text> { scenario.fares.map(fare => fare.name) }
