// A study's numbers or a flight's losses as CSV, for analysts who want their own charts.
import csv
import ./audit { Scope }
import ./losses { Losses }
import ./scenario { Scenario }
import ./study { Study }

const columns: List<Text> = [
  "method",
  "season",
  "departures",
  "revenue_cents",
  "revenue_cents_without_shocks",
  "high_payers_expected",
]

const loss_columns: List<Text> = [
  "method",
  "season",
  "departures",
  "revenue_cents",
  "buy_down_cents",
  "empty_seats_cents",
  "crowded_out_cents",
  "ceiling_cents",
  "all_open_cents",
]

fn start(header: [Text]) -> csv.Writer {
  var writer = csv.Writer.for_people(',', line_ending: :lf)
  writer.write_row(header)
  writer
}

// There's a row for each method and season, and its amounts are totals over all lanes.
pub fn csv_text(scenario: Scenario, study: Study) -> Text {
  var writer = start(columns + scenario.fares.map(fare => "sold_{fare.name}"))
  for at, outcome in study.outcomes {
    for season, totals in outcome.seasons {
      cells: List<Text> = [
        scenario.methods[at].name,
        "{season + 1}",
        "{study.lane_count * scenario.departures_per_season}",
        "{totals.revenue}",
        "{outcome.calm_seasons[season].revenue}",
        (totals.high_payers / F64(study.lane_count)).to_fixed(2),
      ]

      rungs = study.tariff.seasons[season].rungs
      writer.write_row(cells + rungs.map(rung => "{totals.sold[rung]}"))
    }
  }

  writer.take_text()
}

// The same, for the seasons and lanes that are in scope.
pub fn losses_text(scenario: Scenario, scope: Scope, seasons: [Losses]) -> Text {
  var writer = start(loss_columns)
  for number, method in scenario.methods {
    for at, season in seasons {
      account = season.accounts[number]
      cells: List<Text> = [
        method.name,
        "{scope.from_season + at}",
        "{season.departures}",
        "{account.revenue}",
        "{account.buy_down}",
        "{account.empty_seats}",
        "{account.crowded_out}",
        "{season.ceiling}",
        "{season.all_open}",
      ]

      writer.write_row(cells)
    }
  }

  writer.take_text()
}
