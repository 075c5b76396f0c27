// A study, as text for a terminal.
import ./figures { dollars, money, rounded_money }
import ./scenario { Scenario }
import ./study { Study }
import ./tables

pub fn text(scenario: Scenario, study: Study) -> Text {
  [heading(scenario, study), ranking(scenario, study)].join("\n")
}

fn heading(scenario: Scenario, study: Study) -> Text {
  lanes = study.lane_count.with_noun("lane", "lanes")
  seasons = scenario.seasons.with_noun("season", "seasons")
  departures = scenario.departures_per_season.with_noun("departure", "departures")
  "{lanes}, each with {seasons} of {departures}. Seed {study.seed}.\n"
}

fn ranking(scenario: Scenario, study: Study) -> Text {
  departures = F64(scenario.seasons * scenario.departures_per_season)
  var rows: List<List<Text>> = [
    ["Method", "Total revenue", "Per departure", "Behind next up", "Worst lane"],
  ]
  var above: Size? = none
  for at in study.ranking() {
    outcome = study.outcomes[at]
    var behind = ""
    if above is some(better) {
      gap = study.outcomes[better].leads[at]
      behind = rounded_money(gap.mean() / departures)
      if gap.margin() is some(margin) { behind.add(" ± {rounded_money(margin / departures)}") }
    }

    rows.push([
      "{study.rank(at)}. {scenario.methods[at].name}",
      money(outcome.revenue()),
      dollars(F64(outcome.revenue()) / F64(study.lane_count) / departures),
      behind,
      "{outcome.worst.number}",
    ])
    above = at
  }

  "RANKING, on identical travelers (± is two standard errors)\n{tables.layout(rows, word_columns: 1)}"
}
