// Where a flight's ceiling went, as text for a terminal.
import ./audit { Scope }
import ./figures { average_money, percent }
import ./losses { Losses }
import ./scenario { Scenario }
import ./tables

pub fn text(scenario: Scenario, scope: Scope, seasons: [Losses]) -> Text {
  var total = Losses(scenario.methods.size)
  for season in seasons { total.add(season) }

  var rows: List<List<Text>> = [
    ["Method", "Revenue", "Buy-down", "Empty seats", "Crowded out", "Captured"],
  ]
  for at in total.ranking() {
    account = total.accounts[at]
    rows.push([
      scenario.methods[at].name,
      average_money(account.revenue, total.departures),
      average_money(account.buy_down, total.departures),
      average_money(account.empty_seats, total.departures),
      average_money(account.crowded_out, total.departures),
      percent(account.revenue - total.all_open, total.ceiling - total.all_open),
    ])
  }

  ceiling = average_money(total.ceiling, total.departures)
  all_open = average_money(total.all_open, total.departures)
  """
    {heading(scope)}
    Per departure, the ceiling is {ceiling} and all open earns {all_open}.

    {tables.layout(rows, word_columns: 1)}
    """
}

fn heading(scope: Scope) -> Text {
  lanes = match scope.lanes {
    :first(count) => count.with_noun("lane", "lanes")
    :only(number) => "Lane {number}"
  }

  (from, to) = (scope.from_season, scope.to_season)
  seasons = if from == to { "season {to}" } else { "seasons {from} to {to}" }
  "{lanes}, {seasons}. Seed {scope.seed}."
}
