// A study, as text for a terminal.
import ./chart { Panel }
import ./figures { change, dollars, money, rounded_money }
import ./market { Market }
import ./scenario { Scenario }
import ./study { Study }
import ./tables
import ./totals { Totals }
import ./verdict { Drift, Episode, Recovery }

pub fn text(scenario: Scenario, market: Market, study: Study) -> Text {
  var sections: List<Text> = [
    heading(scenario, study),
    charts(scenario, study, market.shocked),
    drifts(scenario, market, study),
  ]
  for episode in verdict.episodes(market.shocked) {
    sections.push(recoveries(scenario, study, episode))
  }

  sections.push(ranking(scenario, study))
  sections.join("\n")
}

fn heading(scenario: Scenario, study: Study) -> Text {
  lanes = study.lane_count.with_noun("lane", "lanes")
  seasons = scenario.seasons.with_noun("season", "seasons")
  departures = scenario.departures_per_season.with_noun("departure", "departures")
  "{lanes}, each with {seasons} of {departures}. Seed {study.seed}.\n"
}

fn charts(scenario: Scenario, study: Study, shocked: [Bool]) -> Text {
  departures = F64(study.lane_count * scenario.departures_per_season)
  panels = study.ranking().map(at => {
    outcome = study.outcomes[at]
    Panel {
      title: scenario.methods[at].name,
      values: outcome.seasons.map(totals => F64(totals.revenue) / departures),
      shadow: outcome.calm_seasons.map(totals => F64(totals.revenue) / departures),
    }
  })

  legend = if shocked.has(true) { " (╧ marks a shock, and ░ the revenue that it cost)" } else { "" }
  "REVENUE per departure{legend}\n{chart.draw(panels, shocked, dollars)}"
}

fn drifts(scenario: Scenario, market: Market, study: Study) -> Text {
  var rows: List<List<Text>> = [
    ["Method", "Verdict", "Revenue", "Average fare", "High payers"],
    ["(opening limits)", "", ""] + symptoms(study, study.opening),
  ]
  for at in study.ranking() {
    last = study.outcomes[at].calm_seasons[scenario.seasons - 1]
    drift = drift_of(study, at)
    revenue = change(last.revenue, study.opening.revenue)
    rows.push([scenario.methods[at].name, drift.text, revenue] + symptoms(study, last))
  }

  """
    SPIRALS: the last season with no shocks, against the opening limits
    {tables.layout(rows, word_columns: 2)}
    "High payers" is how many travelers the forecast thinks would pay more than the
    cheapest fare. There are really {market.calm.high_payers.to_fixed(1)}.

    """
}

fn drift_of(study: Study, method: Size) -> Drift {
  outcome = study.outcomes[method]
  last = outcome.calm_seasons[outcome.calm_seasons.size - 1]
  verdict.drift(last, study.opening, outcome.drift_luck, outcome.fare_gap)
}

// The two signs of a spiral: cheaper seats sold, and fewer high payers expected.
fn symptoms(study: Study, totals: Totals) -> List<Text> {
  passengers = totals.passengers()
  fare = if passengers == 0 { "n/a" } else { rounded_money(F64(totals.revenue) / F64(passengers)) }
  [fare, (totals.high_payers / F64(study.lane_count)).to_fixed(1)]
}

fn recoveries(scenario: Scenario, study: Study, episode: Episode) -> Text {
  Episode { start, end, next } = episode
  seasons = if end == start + 1 { "season {end}" } else { "seasons {start + 1} to {end}" }
  if end == next {
    return "SHOCK in {seasons}: no season follows it, so there's no recovery to judge\n"
  }

  var rows: List<List<Text>> = [["Method", "Verdict", "Season {end + 1}"]]
  if next > end + 1 { rows[0].push("Season {next}") }
  for at in study.ranking() {
    actual = study.outcomes[at].seasons[end..next].map(totals => totals.revenue)
    calm = study.outcomes[at].calm_seasons[end..next].map(totals => totals.revenue)
    last_luck = study.outcomes[at].recovery_luck[next - 1]
    recovery = recovery_text(verdict.recovery(actual, calm, last_luck, drift_of(study, at)))
    var row: List<Text> = [scenario.methods[at].name, recovery, change(actual[0], calm[0])]
    if next > end + 1 {
      row.push(change(actual[actual.size - 1], calm[calm.size - 1]))
    }

    rows.push(row)
  }

  title = "SHOCK in {seasons}: revenue after it, against the same run with no shocks"
  "{title}\n{tables.layout(rows, word_columns: 2)}"
}

fn recovery_text(recovery: Recovery) -> Text {
  match recovery {
    :unclear => Drift.unclear.text
    :still_behind => "hasn't recovered"
    :ends_ahead => "ends ahead"
    :recovers(seasons) => "recovers {delay_text(seasons)}"
    :rejoins_spiral(seasons) => "rejoins its spiral {delay_text(seasons)}"
    :rejoins_path(seasons) => "rejoins its path {delay_text(seasons)}"
  }
}

fn delay_text(seasons: Size) -> Text {
  if seasons == 0 { "at once" } else { "after {seasons.with_noun("season", "seasons")}" }
}

fn ranking(scenario: Scenario, study: Study) -> Text {
  departures = F64(scenario.seasons * scenario.departures_per_season)
  var rows: List<List<Text>> = [
    ["Method", "Total revenue", "Per departure", "Gap to above", "Worst lane"],
  ]
  var above: Size? = none
  for at in study.ranking() {
    outcome = study.outcomes[at]
    var behind = ""
    if above is some(better) {
      gap = study.outcomes[better].leads[at]
      behind = rounded_money(gap.mean() / departures)
      if gap.margin() is some(margin) { behind.add(" ± {rounded_money(margin / departures)}") }
    }

    rows.push([
      "{study.rank(at)}. {scenario.methods[at].name}",
      money(outcome.revenue()),
      dollars(F64(outcome.revenue()) / F64(study.lane_count) / departures),
      behind,
      "{outcome.worst.number}",
    ])
    above = at
  }

  title = "RANKING: all seasons, on identical travelers (± is two standard errors)"
  "{title}\n{tables.layout(rows, word_columns: 1)}"
}
