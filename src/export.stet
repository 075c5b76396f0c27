// A study's numbers as CSV, for analysts who want their own charts.
import csv
import ./scenario { Scenario }
import ./study { Study }

const columns: List<Text> = [
  "method",
  "season",
  "departures",
  "revenue_cents",
  "revenue_cents_without_shocks",
  "high_payers_expected",
]

// There's a row for each method and season, and its amounts are totals over all lanes.
pub fn csv_text(scenario: Scenario, study: Study) -> Text {
  var writer = csv.Writer.for_people(',', line_ending: :lf)
  writer.write_row(columns + scenario.fares.map(fare => "sold_{fare.name}"))
  for at, outcome in study.outcomes {
    for season, totals in outcome.seasons {
      cells: List<Text> = [
        scenario.methods[at].name,
        "{season + 1}",
        "{study.lane_count * scenario.departures_per_season}",
        "{totals.revenue}",
        "{outcome.calm_seasons[season].revenue}",
        (totals.high_payers / F64(study.lane_count)).to_fixed(2),
      ]

      writer.write_row(cells + totals.sold.map(count => "{count}"))
    }
  }

  writer.take_text()
}
