// One lane's replay, as text for a terminal.
import ./figures { money }
import ./market { Market }
import ./replay { Departure, Lane }
import ./scenario { Scenario }
import ./tables

// A table with a row for each of the lane's seasons.
pub fn seasons_text(scenario: Scenario, market: Market, lane: Lane) -> Text {
  var rows: List<List<Text>> = [
    ["Season"] + fare_names(scenario) + ["High payers expected", "Revenue"],
  ]
  var revenue: i128 = 0
  for season, totals in replay.run(scenario, market, lane, (_, _) => {}) {
    sold = market.tariff.seasons[season].rungs.map(rung => totals.sold[rung].with_commas())
    rows.push(["{season + 1}"] + sold + [totals.high_payers.to_fixed(1), money(totals.revenue)])
    revenue += totals.revenue
  }

  "Seats sold at each fare\n\n{tables.layout(rows)}\nTotal revenue: {money(revenue)}\n"
}

// A table with a row for each booking period of one season's departures.
pub fn departures_text(scenario: Scenario, market: Market, lane: Lane, season: Int) -> Text {
  var rows: List<List<Text>> = [["Departure", "Period"] + fare_names(scenario) + ["Revenue"]]
  var number = 0
  seasons = replay.run(scenario, market, lane, (at, departure) => {
    if at != season { return }
    number += 1
    for period in 0..scenario.periods() {
      label = if period == 0 { "{number}" } else { "" }
      revenue = if period == scenario.periods() - 1 { money(departure.cabin.revenue) } else { "" }
      by_rung = period_cells(scenario.seats, departure, period)
      cells = market.tariff.seasons[season].rungs.map(rung => by_rung[rung])
      rows.push([label, "{period + 1}"] + cells + [revenue])
    }
  })

  """
    Seats sold at each fare, and in brackets how many passengers close it

    {tables.layout(rows)}
    Season's revenue: {money(seasons[season].revenue)}

    """
}

fn period_cells(seats: Int, departure: Departure, period: Size) -> List<Text> {
  var cells = List<Text>(), limit = 0
  for rung, record in departure.sales.periods[period] {
    limit = max(limit, seats - departure.holds[period][rung])
    cells.push("{record.sold()} ({limit})")
  }

  cells
}

fn fare_names(scenario: Scenario) -> List<Text> { scenario.fares.map(fare => fare.name) }
