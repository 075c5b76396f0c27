// The command line. Only this module reads files or prints.
import cli
import io
import system
import ./audit { Scope }
import ./export
import ./loss_report
import ./market { Market }
import ./replay
import ./replay_report
import ./report
import ./scenario { Count, Invalid, Scenario }
import ./study { LaneCount }

// Simulates seasons of airline demand forecasting, to show which methods spiral down.
type Command =
  | run(scenario: cli.File, Run)                      // chart, judge and rank the methods
  | csv(scenario: cli.File, Run)                      // print each method's seasons as CSV
  | replay(scenario: cli.File, method: Text, Replay)  // live through one lane alone
  | losses(scenario: cli.File, LookBack)              // show the ceiling, and the losses

const default_lanes = 1024

data Run {
  lanes: LaneCount = default_lanes,  // how many separate histories to simulate
  seed: u64 = 1,                     // chooses the travelers
}

data Replay {
  lane: u32,       // which lane, counting from 0
  seed: u64 = 1,   // the seed of the run that it was in
  season: Count?,  // show each departure of this season
}

data LookBack {
  lanes: LaneCount?,  // how many separate histories to simulate, 1024 by default
  seed: u64 = 1,      // chooses the travelers
  season: Count?,     // show this season alone
  only_lane: u32?,    // fly this lane alone, counting from 0
  csv: Bool,          // print each season's exact totals as CSV
} where lanes is none or only_lane is none, "--only-lane can't be used with --lanes"

Command is cli.Cli
Replay is cli.Cli { lane as "LANE" }

// An argument that doesn't fit the scenario.
data Misuse { reason: Text }

fn report_study(scenario: Scenario, options: Run) -> Text {
  market = Market(scenario)
  report.text(scenario, market, study.run(scenario, market, options.seed, options.lanes))
}

fn export_study(scenario: Scenario, options: Run) -> Text {
  export.csv_text(scenario, study.run(scenario, Market(scenario), options.seed, options.lanes))
}

fn check_season(scenario: Scenario, season: Count) {
  if season > scenario.seasons {
    fail Misuse { reason: "the last season is {scenario.seasons}" }
  }
}

fn replay_lane(scenario: Scenario, method_name: Str, options: Replay) -> Text {
  market = Market(scenario)
  method = scenario.methods.first_where(each => each.name == method_name) else {
    names = scenario.methods.map(each => each.name).join(", ")
    fail Misuse { reason: "no method is named {method_name}. The scenario has: {names}" }
  }

  lane = replay.Lane { seed: options.seed, number: options.lane, method }
  title = "Lane {lane.number} of {method.name}, with seed {lane.seed}"
  season =
    options.season else return "{title}\n{replay_report.seasons_text(scenario, market, lane)}"

  check_season(scenario, season)
  table = replay_report.departures_text(scenario, market, lane, season - 1)
  "{title}, in season {season}\n{table}"
}

fn look_back(scenario: Scenario, options: LookBack) -> Text {
  market = Market(scenario)
  if options.season is some(season) { check_season(scenario, season) }

  scope = Scope {
    seed: options.seed,
    lanes: if options.only_lane is some(lane) {
      :only(lane)
    } else {
      :first(options.lanes else default_lanes)
    },
    from_season: options.season else 1,
    to_season: options.season else scenario.seasons,
  }

  seasons = audit.run(scenario, market, scope)
  if options.csv { return export.losses_text(scenario, scope, seasons) }
  loss_report.text(scenario, scope, seasons)
}

fn load(file: cli.File) -> Scenario { scenario.read(io.read(file.path())) }

fn output_of(command: Command) -> Text {
  match command {
    :run(file, options) => report_study(load(file), options)
    :csv(file, options) => export_study(load(file), options)
    :replay(file, method, options) => replay_lane(load(file), method, options)
    :losses(file, options) => look_back(load(file), options)
  }
}

fn complain(exit_code: u8, message: Str) -> u8 {
  io.report(exit_code, "spiral: {system.unquoted_line(message)}")
}

fn main() -> u8 {
  command = cli.read<Command>("spiral") catch e { return cli.report(e) }
  output = output_of(command) catch e {
    return match e {
      Invalid(invalid) => complain(1, invalid.reason)
      Misuse(misuse) => complain(2, misuse.reason)
      io.Error(error) => complain(2, "{error}")
    }
  }

  io.with_stdout(print => print(output)) catch e { return complain(3, "output was lost: {e}") }
  0
}
