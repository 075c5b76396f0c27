{
  "seats": 100,
  "seasons": 32,
  "departures_per_season": 4,
  "moments_per_period": 600,
  "fares": [
    {"name": "Cheap", "price": 149.99, "opening_forecast": [90]},
    {"name": "Full", "price": 249.99, "opening_forecast": [60]}
  ],
  "customers": [
    {"name": "shoppers", "travelers": [150], "pays_from": 150, "pays_up_to": 316}
  ],
  "methods": [
    {"name": "raw-sales", "forecast": "sales", "memory": 4},
    {"name": "unconstrained", "forecast": "unconstrained", "memory": 4},
    {"name": "sell-up", "forecast": "sell_up", "memory": 4, "sell_up_percent": [40]},
    {"name": "measured", "forecast": "measured", "memory": 4}
  ]
}
