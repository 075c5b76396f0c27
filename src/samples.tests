// Scenarios that several modules' tests share.
import ./scenario { Scenario }

pub const small = `
  {
    "seats": 12, "seasons": 4, "departures_per_season": 3, "moments_per_period": 20,
    "fares": [
      {"name": "Full", "price": 300.01, "opening_forecast": [1, 4]},
      {"name": "Saver", "price": 99.99, "opening_forecast": [8, 3]}
    ],
    "customers": [
      {"name": "holiday", "travelers": [10, 4], "pays_from": 100, "pays_up_to": 350},
      {"name": "work", "travelers": [1, 3], "pays_from": 400, "pays_up_to": 400,
        "cheapest_fare": "Full"}
    ],
    "shocks": [{"from_season": 2, "to_season": 2, "demand_percent": 50, "customer": "holiday"}],
    "methods": [
      {"name": "raw", "forecast": "sales", "memory": 2},
      {"name": "aware", "forecast": "sell_up", "sell_up_percent": 20}
    ]
  }
  `

// Ten travelers come to every departure, and all would pay the full fare.
pub const certain = `
  {
    "seats": 10, "seasons": 4, "departures_per_season": 1, "moments_per_period": 10,
    "fares": [
      {"name": "Saver", "price": 100, "opening_forecast": [2]},
      {"name": "Full", "price": 200, "opening_forecast": [8]}
    ],
    "customers": [{"name": "rich", "travelers": [10], "pays_from": 500, "pays_up_to": 500}],
    "shocks": [{"from_season": 2, "to_season": 2, "demand_percent": 0}],
    "methods": [{"name": "raw", "forecast": "sales", "memory": 2}]
  }
  `

pub fn read(text: Str) -> Scenario {
  scenario.read(text) catch e { panic("{e.reason}") }
}
