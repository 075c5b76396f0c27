// Lives through one lane alone, a traveler at a time.
import ./cabin { Cabin }
import ./figures { money }
import ./forecast { Forecast, Plan }
import ./market { Demand, Market, Stream }
import ./sales { Sales }
import ./scenario { Method, Scenario }
import ./tables
import ./totals { Totals }

pub data Lane { seed: u64, number: u32, method: Method }

// `holds` has the seats that were kept back, by period and then by fare.
pub data Departure { holds: List<List<u16>>, sales: Sales<1>, revenue: Int }

// Returns each season's totals, and passes each departure to `watch`, after its season.
pub fn run(
  scenario: Scenario,
  market: Market,
  lane: Lane,
  watch: fn(Int, Departure),
) -> List<Totals> {
  var forecast = Forecast.new<1>(scenario.fares), seasons = List<Totals>()
  for season, demand in market.seasons {
    var totals = Totals(scenario.fares.size)
    for at in 0..scenario.departures_per_season {
      var stream = Stream(lane.seed, lane.number, scenario.departure_number(season, at))
      departure = sell(scenario, demand, edit stream, forecast.plan())
      forecast.learn(lane.method, departure.sales)

      totals.revenue += departure.revenue
      for fares in departure.sales.periods {
        for fare, record in fares { totals.sold[fare] += record.sold(0) }
      }

      watch(season, departure)
    }

    totals.high_payers = forecast.high_payers(0)
    seasons.push(totals)
  }

  seasons
}

fn sell(scenario: Scenario, demand: Demand, edit stream: Stream, plan: Plan<1>) -> Departure {
  moments = u16(scenario.moments_per_period)
  var cabin = Cabin(u16(scenario.seats), scenario.prices()), holds = List<List<u16>>()
  var sales = Sales.new<1>(scenario.periods(), scenario.fares.size, moments)
  for period in 0..scenario.periods() {
    kept = plan.holds(period, [u16(cabin.seats - cabin.tickets.size)]).map(row => row[0])
    for _ in 0..moments {
      traveler = demand.next_traveler(period, edit stream)
      sales.record(0, period, cabin.serve(kept, traveler))
    }

    holds.push(kept)
  }

  Departure { holds, sales, revenue: cabin.revenue }
}

// A table with a row for each of the lane's seasons.
pub fn seasons_text(scenario: Scenario, market: Market, lane: Lane) -> Text {
  var rows: List<List<Text>> = [
    ["Season"] + fare_names(scenario) + ["High payers expected", "Revenue"],
  ]
  var revenue: i128 = 0
  for season, totals in run(scenario, market, lane, (_, _) => {}) {
    sold = totals.sold.map(count => count.with_commas())
    rows.push(["{season + 1}"] + sold + [totals.high_payers.to_fixed(1), money(totals.revenue)])
    revenue += totals.revenue
  }

  "Seats sold at each fare\n\n{tables.layout(rows)}\nTotal revenue: {money(revenue)}\n"
}

// A table with a row for each booking period of one season's departures.
pub fn departures_text(scenario: Scenario, market: Market, lane: Lane, season: Int) -> Text {
  var rows: List<List<Text>> = [["Departure", "Period"] + fare_names(scenario) + ["Revenue"]]
  var number = 0
  seasons = run(scenario, market, lane, (at, departure) => {
    if at != season { return }
    number += 1
    for period in 0..scenario.periods() {
      label = if period == 0 { "{number}" } else { "" }
      revenue = if period == scenario.periods() - 1 { money(departure.revenue) } else { "" }
      cells = period_cells(scenario.seats, departure, period)
      rows.push([label, "{period + 1}"] + cells + [revenue])
    }
  })

  """
    Seats sold at each fare, and in brackets how many passengers close it

    {tables.layout(rows)}
    Season's revenue: {money(seasons[season].revenue)}

    """
}

fn period_cells(seats: Int, departure: Departure, period: Size) -> List<Text> {
  var cells = List<Text>(), limit = 0
  for fare, record in departure.sales.periods[period] {
    limit = max(limit, seats - departure.holds[period][fare])
    cells.push("{record.sold(0)} ({limit})")
  }

  cells
}

fn fare_names(scenario: Scenario) -> List<Text> { scenario.fares.map(fare => fare.name) }
