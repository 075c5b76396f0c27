// The scenario files and headings that several of this folder's tests share.
import ../samples

pub const rivals: Text =
  samples.certain.replace("2}]", `2}, {"name": "still", "forecast": "fixed"}]`)

// With the saver fare this close to the full one, each forecast keeps fewer seats than it expects
// to sell: 6 for 8, then 4, 2 and 1.
pub const doubting: Text =
  rivals.replace(`"price": 100`, `"price": 160`).replace(`"memory": 2`, `"memory": 1`)

// Each moment has a traveler, so all lanes are alike. A season without the holiday crowd teaches
// `raw` to keep every seat for the full fare, and it takes many seasons to sink back.
pub const windfall: Str = `
  {
    "seats": 50, "seasons": 19, "departures_per_season": 1, "moments_per_period": 50,
    "fares": [
      {"name": "Cheap", "price": 100, "opening_forecast": [50, 0]},
      {"name": "Full", "price": 125, "opening_forecast": [0, 8]}
    ],
    "customers": [
      {"name": "holiday", "travelers": [50, 0], "pays_from": 100, "pays_up_to": 100},
      {"name": "business", "travelers": [0, 50], "pays_from": 200, "pays_up_to": 200,
        "cheapest_fare": "Full"}
    ],
    "shocks": [{"from_season": 6, "to_season": 6, "demand_percent": 0, "customer": "holiday"}],
    "methods": [
      {"name": "raw", "forecast": "sales", "memory": 1}, {"name": "still", "forecast": "fixed"}
    ]
  }
  `

pub const raw_windfall: Text = windfall.replace(`, {"name": "still", "forecast": "fixed"}`, "")

// The same with half-full periods, so that the lanes differ.
pub const chancy_windfall: Text = raw_windfall
  .replace(`1, "moments_per_period": 50`, `2, "moments_per_period": 120`)
  .replace("[50, 0]", "[60, 0]")

pub fn lasting(flight: Str, seasons: Int) -> Text {
  flight.replace(`"seasons": 19`, "\"seasons\": {seasons}")
}

// Families, then holidaymakers, then business travelers, who stay away in the second season.
pub const three_waves: Str = `
  {
    "seats": 6, "seasons": 3, "departures_per_season": 1, "moments_per_period": 4,
    "fares": [
      {"name": "Cheap", "price": 100, "opening_forecast": [4, 4, 0]},
      {"name": "Mid", "price": 200, "opening_forecast": [0, 0, 0]},
      {"name": "Full", "price": 400, "opening_forecast": [0, 0, 2]}
    ],
    "customers": [
      {"name": "family", "travelers": [4, 0, 0], "pays_from": 250, "pays_up_to": 250},
      {"name": "holiday", "travelers": [0, 4, 0], "pays_from": 120, "pays_up_to": 120},
      {"name": "business", "travelers": [0, 0, 4], "pays_from": 500, "pays_up_to": 500}
    ],
    "shocks": [{"from_season": 2, "to_season": 2, "demand_percent": 0, "customer": "business"}],
    "methods": [
      {"name": "raw", "forecast": "sales", "memory": 1}, {"name": "still", "forecast": "fixed"}
    ]
  }
  `

pub const losses_header: Text = "method,season,departures,revenue_cents,buy_down_cents,"
  + "empty_seats_cents,crowded_out_cents,ceiling_cents,all_open_cents\n"

// Completes a scenario's other `fields`. The shocks and the methods are the items of JSON lists.
fn file_of(fields: Str, seasons: Int, shocks: Str, methods: Str) -> Text {
  "\{{fields}, \"seasons\": {seasons}, \"shocks\": [{shocks}], \"methods\": [{methods}]}"
}

// Leisure travelers come early for the cheap fare, and business travelers late for the full one.
pub fn two_crowds(seasons: Int, departures: Int, shocks: Str, methods: Str) -> Text {
  fields = `
    "seats": 20, "moments_per_period": 40,
    "fares": [
      {"name": "Cheap", "price": 100, "opening_forecast": [16, 0]},
      {"name": "Full", "price": 250, "opening_forecast": [0, 10]}
    ],
    "customers": [
      {"name": "leisure", "travelers": [16, 0], "pays_from": 100, "pays_up_to": 200},
      {"name": "business", "travelers": [0, 10], "pays_from": 250, "pays_up_to": 500,
        "cheapest_fare": "Full"}
    ]
    `
  file_of("{fields}, \"departures_per_season\": {departures}", seasons, shocks, methods)
}

pub const raw_sales: Str = `{"name": "raw-sales", "forecast": "sales", "memory": 2}`

pub fn three_fares(seasons: Int, shocks: Str, methods: Str) -> Text {
  fields = `
    "seats": 40, "departures_per_season": 3, "moments_per_period": 80,
    "fares": [
      {"name": "Saver", "price": 129, "opening_forecast": [20, 8]},
      {"name": "Value", "price": 199, "opening_forecast": [7, 7]},
      {"name": "Flex", "price": 429, "opening_forecast": [1, 9]}
    ],
    "customers": [
      {"name": "holiday", "travelers": [28, 10], "pays_from": 110, "pays_up_to": 240},
      {"name": "business", "travelers": [3, 12], "pays_from": 190, "pays_up_to": 750},
      {"name": "corporate", "travelers": [0, 3], "pays_from": 400, "pays_up_to": 900,
        "cheapest_fare": "Flex"}
    ]
    `
  file_of(fields, seasons, shocks, methods)
}

pub const value_sale: Text = three_fares(
  seasons: 8,
  shocks: `{"from_season": 3, "to_season": 4, "fare": "Value", "price": 149}`,
  methods: `
    {"name": "never-learn", "forecast": "fixed"},
    {"name": "raw-sales", "forecast": "sales", "memory": 2},
    {"name": "sell-up", "forecast": "sell_up", "memory": 4, "sell_up_percent": [40, 55]},
    {"name": "measured", "forecast": "measured", "memory": 4}
    `,
)

pub fn four_fares(seasons: Int, shocks: Str) -> Text {
  fields = `
    "seats": 40, "departures_per_season": 3, "moments_per_period": 80,
    "fares": [
      {"name": "Saver", "price": 129, "opening_forecast": [20, 8]},
      {"name": "Value", "price": 199, "opening_forecast": [6, 5]},
      {"name": "Main", "price": 319, "opening_forecast": [2, 4]},
      {"name": "Flex", "price": 429, "opening_forecast": [1, 7]}
    ],
    "customers": [
      {"name": "holiday", "travelers": [28, 10], "pays_from": 110, "pays_up_to": 240},
      {"name": "business", "travelers": [3, 12], "pays_from": 190, "pays_up_to": 750},
      {"name": "corporate", "travelers": [1, 3], "pays_from": 300, "pays_up_to": 900,
        "cheapest_fare": "Main"}
    ]
    `
  methods = `
    {"name": "sell-up", "forecast": "sell_up", "memory": 4, "sell_up_percent": [40, 55]},
    {"name": "measured", "forecast": "measured", "memory": 4},
    {"name": "raw-sales", "forecast": "sales", "memory": 3}
    `
  file_of(fields, seasons, shocks, methods)
}
