// Lives through one lane alone, a traveler at a time.
part proofs/replay

import ./cabin { Cabin, Traveler }
import ./forecast { Forecast, Plan }
import ./market { Demand, Market, Stream }
import ./model { Record, Sale }
import ./sales { Sales }
import ./scenario { Method, Scenario }
import ./tariff { Ladder }
import ./totals { Totals }

pub data Lane { seed: u64, number: u32, method: Method }

// `holds` has the seats that were kept back, by period and then by rung.
pub data Departure { cabin: Cabin, holds: List<List<u16>>, sales: Sales }

// Returns each season's totals, and passes each departure to `watch`, after its season.
pub fn run(
  scenario: Scenario,
  market: Market,
  lane: Lane,
  watch: fn(Int, Departure),
) -> List<Totals> {
  var forecast = Forecast(scenario.fares), seasons = List<Totals>()
  for season, demand in market.seasons {
    ladder = market.tariff.seasons[season]
    before = if season == 0 { market.tariff.listed } else { market.tariff.seasons[season - 1] }
    if ladder != before { forecast.reprice(before, ladder) }

    var totals = Totals(scenario.fares.size)
    for at in 0..scenario.departures_per_season {
      stream = Stream(lane.seed, lane.number, scenario.departure_number(season, at))
      departure = sell(scenario, ladder, demand, stream, forecast.plan())
      forecast.learn(lane.method, departure.sales)

      totals.revenue += departure.cabin.revenue
      for fares in departure.sales.periods {
        for rung, record in fares { totals.sold[rung] += record.sold() }
      }

      watch(season, departure)
    }

    totals.high_payers = forecast.high_payers()
    seasons.push(totals)
  }

  seasons
}

fn sell(
  scenario: Scenario,
  ladder: Ladder,
  demand: Demand,
  stream: Stream,
  plan: Plan,
) -> Departure {
  require plan.tiers.fit(ladder.prices)
  claim result.cabin.seats == scenario.seats and result.cabin.prices == ladder.prices
  claim result.has_sold(demand, stream, result.sales.periods.size)
  claim every holds in result.holds { ties_agree(ladder.prices, holds) }

  moments = u16(scenario.moments_per_period)
  var departure = Departure {
    cabin: Cabin(u16(scenario.seats), ladder.prices),
    holds: [],
    sales: Sales(scenario.periods(), scenario.fares.size, moments),
  }

  for period in 0..scenario.periods() {
    invariant departure.holds.size == period and departure.sales.periods.size == scenario.periods()
    invariant departure.cabin.seats == scenario.seats and departure.cabin.prices == ladder.prices
    invariant departure.has_sold(demand, stream, period)
    invariant departure.cabin.seats - departure.cabin.tickets.size
      == sale_of(scenario.seats, demand, stream, departure.holds, period).seats

    spec before = departure.holds
    holds = departure.holds_of(plan, period)
    departure.sell_period(period, holds, demand.travelers(period, stream))
    prove every earlier in 0..period {
      sale_of(scenario.seats, demand, stream, departure.holds, earlier)
        == sale_of(scenario.seats, demand, stream, before, earlier)
    } by {
      later_holds_come_later(scenario.seats, demand, stream, before, departure.holds, earlier)
    }
  }

  departure
}

fn Departure.holds_of(self, plan: Plan, period: Size) -> List<u16> {
  claim every prices: List<u32> {
    if plan.tiers.fit(prices) { ties_agree(prices, result) }
  }

  plan.holds(period, u16(@cabin.seats - @cabin.tickets.size))
}

fn Departure.sell_period(edit self, period: Size, holds: [u16], travelers: [Traveler]) {
  require period < @sales.periods.size, holds.size == @sales.periods[period].size
  claim @follows(old self, period, (old self).sale(holds, travelers), travelers.size)
  claim @holds == old @holds + [holds]

  spec sale = @sale(holds, travelers)
  for moment, traveler in travelers {
    invariant @follows(old self, period, sale, moment)

    sighting = @cabin.serve(holds, traveler)
    prove sighting.bought == sale.bought(moment)
    @sales.record(period, sighting)
  }

  @holds.push(holds)
}
