{
  "seats": 150,
  "seasons": 32,
  "departures_per_season": 13,
  "fares": [
    {"name": "Saver", "price": 129.00, "opening_forecast": [37, 32, 19, 7]},
    {"name": "Value", "price": 199.00, "opening_forecast": [8, 14, 14, 9]},
    {"name": "Main", "price": 319.00, "opening_forecast": [4, 8, 13, 15]},
    {"name": "Flex", "price": 529.00, "opening_forecast": [0.5, 3, 8, 17]}
  ],
  "customers": [
    {"name": "holiday", "travelers": [55, 45, 25, 10], "pays_from": 110, "pays_up_to": 230},
    {"name": "family", "travelers": [8, 16, 20, 14], "pays_from": 170, "pays_up_to": 420},
    {"name": "business", "travelers": [1, 3, 10, 20], "pays_from": 300, "pays_up_to": 750},
    {"name": "corporate", "travelers": [0, 1, 3, 8], "pays_from": 529, "pays_up_to": 900,
      "cheapest_fare": "Flex"}
  ],
  "shocks": [{"from_season": 13, "to_season": 15, "demand_percent": 60}],
  "methods": [
    {"name": "never-learn", "forecast": "fixed"},
    {"name": "raw-sales", "forecast": "sales", "memory": 20},
    {"name": "raw-sales-fast", "forecast": "sales", "memory": 5},
    {"name": "unconstrained", "forecast": "unconstrained", "memory": 20},
    {"name": "sell-up", "forecast": "sell_up", "memory": 20, "sell_up_percent": [35, 42, 52, 60]},
    {"name": "measured", "forecast": "measured", "memory": 20}
  ]
}
