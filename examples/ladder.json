{
  "seats": 180,
  "seasons": 40,
  "departures_per_season": 26,
  "fares": [
    {"name": "V", "price": 79,
      "opening_forecast": [4.2, 4, 3.5, 2.9, 2, 1.4, 0.8, 0.4, 0.1, 0.1, 0, 0]},
    {"name": "T", "price": 99,
      "opening_forecast": [5, 4.9, 4.5, 3.9, 2.9, 2.2, 1.4, 0.9, 0.5, 0.3, 0.2, 0.1]},
    {"name": "S", "price": 119,
      "opening_forecast": [6.2, 6.3, 6, 5.4, 4.4, 3.4, 2.3, 1.6, 1, 0.7, 0.4, 0.2]},
    {"name": "Q", "price": 149,
      "opening_forecast": [2.7, 3.1, 3.4, 3.4, 3.1, 2.7, 2.1, 1.5, 1.2, 0.8, 0.4, 0.3]},
    {"name": "L", "price": 179,
      "opening_forecast": [3.6, 4.1, 4.5, 4.6, 4.2, 3.6, 2.7, 2, 1.6, 1, 0.6, 0.3]},
    {"name": "K", "price": 219,
      "opening_forecast": [2.4, 2.9, 3.5, 3.8, 3.8, 3.7, 3.1, 2.8, 2.6, 1.9, 1.3, 1]},
    {"name": "M", "price": 269,
      "opening_forecast": [1, 1.5, 2.2, 2.8, 3.1, 3.3, 3, 3, 2.9, 2.2, 1.6, 1.2]},
    {"name": "H", "price": 329,
      "opening_forecast": [0.5, 0.8, 1.2, 1.7, 2.1, 2.4, 2.6, 2.9, 3.1, 2.7, 2.3, 2]},
    {"name": "U", "price": 399,
      "opening_forecast": [0.1, 0.2, 0.4, 0.7, 1, 1.4, 1.9, 2.4, 2.8, 2.7, 2.6, 2.2]},
    {"name": "B", "price": 489,
      "opening_forecast": [0, 0.1, 0.2, 0.5, 0.7, 1.2, 1.8, 2.4, 3, 3.3, 3.5, 3.3]},
    {"name": "W", "price": 599,
      "opening_forecast": [0, 0, 0, 0.1, 0.2, 0.4, 0.7, 1.2, 1.7, 2.4, 2.9, 3.2]},
    {"name": "Y", "price": 749,
      "opening_forecast": [0, 0, 0, 0, 0.1, 0.3, 0.6, 1.1, 1.6, 2.5, 3.2, 4.1]}
  ],
  "customers": [
    {"name": "bargain", "pays_from": 60, "pays_up_to": 140,
      "travelers": [14, 13, 11, 9, 6, 4, 2, 1, 0, 0, 0, 0]},
    {"name": "holiday", "pays_from": 90, "pays_up_to": 240,
      "travelers": [11, 12, 12, 11, 9, 7, 5, 3, 2, 1, 0.5, 0]},
    {"name": "family", "pays_from": 130, "pays_up_to": 350,
      "travelers": [3, 4, 6, 7, 7, 7, 5, 4, 3, 2, 1, 0.5]},
    {"name": "visiting", "pays_from": 100, "pays_up_to": 420,
      "travelers": [1, 1.5, 2, 3, 4, 4, 4, 4, 4, 3, 2, 2]},
    {"name": "small-business", "pays_from": 220, "pays_up_to": 620,
      "travelers": [0, 0, 0.5, 1, 1, 2, 3, 4, 5, 5, 5, 4]},
    {"name": "conference", "pays_from": 230, "pays_up_to": 560, "cheapest_fare": "K",
      "travelers": [0, 0.5, 0.5, 1, 1.5, 2, 2.5, 3, 3, 2, 1, 0.5]},
    {"name": "business", "pays_from": 340, "pays_up_to": 850, "cheapest_fare": "H",
      "travelers": [0, 0, 0, 0.2, 0.5, 1, 1.5, 2.5, 3.5, 5, 6, 6]},
    {"name": "corporate", "pays_from": 500, "pays_up_to": 1100, "cheapest_fare": "B",
      "travelers": [0, 0, 0, 0, 0, 0.2, 0.5, 1, 1.5, 2.5, 3.5, 5]}
  ],
  "shocks": [
    {"from_season": 11, "to_season": 13, "demand_percent": 65},
    {"from_season": 25, "to_season": 28, "demand_percent": 50, "customer": "business"}
  ],
  "methods": [
    {"name": "never-learn", "forecast": "fixed"},
    {"name": "raw-sales", "forecast": "sales", "memory": 20},
    {"name": "raw-sales-fast", "forecast": "sales", "memory": 5},
    {"name": "unconstrained", "forecast": "unconstrained", "memory": 20},
    {"name": "measured", "forecast": "measured", "memory": 20},
    {"name": "measured-slow", "forecast": "measured", "memory": 60},
    {"name": "sell-up", "forecast": "sell_up", "memory": 20,
      "sell_up_percent": [60, 62, 64, 66, 68, 70, 72, 75, 78, 80, 82, 85]},
    {"name": "sell-up-timid", "forecast": "sell_up", "memory": 20,
      "sell_up_percent": [40, 40, 45, 45, 50, 50, 55, 55, 60, 60, 65, 65]}
  ]
}
