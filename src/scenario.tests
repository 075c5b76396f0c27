import random
import ./samples

// Returns why the small sample is refused after one edit.
fn refusal(from: Str, to: Str) -> Text {
  _ = read(samples.small.replace(from, to)) catch e { return e.reason }
  "accepted"
}

test "fares are put cheapest first, in exact cents" {
  small = read(samples.small)
  expect samples.listed_prices(small) == [9999, 30001]
  expect small.find_fare("Full") == 1
  expect small.periods() == 2
}

test "a shock covers its first and last seasons" {
  shock = Shock { from_season: 2, to_season: 3, demand_percent: 0, customer: none }
  expect [0, 1, 2, 3].map(season => shock.covers(season)) == [false, true, true, false]
}

test "a value that's out of range is refused by its name" {
  expect refusal(`"seats": 12`, `"seats": 0`).contains("seats")
  expect refusal(`"seats": 12`, `"seats": 65536`).contains("seats")
  expect refusal("99.99", "99.995").contains("fares[1].price")
  expect refusal("99.99", "0").contains("fares[1].price")
  expect refusal("[10, 4]", "[10, -4]").contains("customers[0].travelers[1]")
  expect refusal("[10, 4]", `[10, "NaN"]`).contains("customers[0].travelers[1]")
  expect refusal(`"memory"`, `"memroy"`).contains("memroy")
  expect refusal(`"raw"`, `"r\u001bw"`).contains("control characters")
}

test "a scenario whose parts don't fit together is refused" {
  expect refusal("99.99", "300.01") == "two fares cost 300.01"
  expect refusal(`"aware"`, `"raw"`) == "two methods are named raw"
  expect refusal("[8, 3]", "[]") == "fare Saver: opening_forecast can't be empty"
  expect refusal("[1, 4]", "[1]").starts_with("fare Full: opening_forecast needs one number")
  expect refusal("[1, 3]", "[1, 3, 5]").starts_with("customer work: travelers needs one number")
  expect refusal(`fare": "Full"`, `fare": "Flex"`) == "customer work: no fare is named Flex"
  expect refusal(`"holiday"}`, `"tour"}`) == "shocks: no customer is named tour"
  expect refusal(`"to_season": 2`, `"to_season": 5`).contains("past the last season")
  expect refusal(`"to_season": 2`, `"to_season": 1`).contains("from_season is after to_season")
  expect refusal("[20, 60]", "[20]").starts_with("method aware: sell_up_percent needs one number")
  expect refusal("350", "50").contains("pays_from is above pays_up_to")
  expect refusal(`, "sell_up_percent": [20, 60]`, "").contains("sell_up_percent goes with")
  expect refusal(`"memory": 2`, `"sell_up_percent": [1, 2]`).contains("sell_up_percent goes with")
}

// Returns why the small sample is refused if its shock has these fields beside its seasons.
fn shock_refusal(fields: Str) -> Text {
  refusal(`, "demand_percent": 50, "customer": "holiday"`, fields)
}

test "a shock's price has the form and range of a listed one" {
  for price in ["0.01", "99.99", "300.01", "10000000"] {
    expect shock_refusal(`, "fare": "Saver", "price": ` + price) == "accepted"
  }

  for price in ["0", "-1", "79.995", "10000000.01"] {
    expect shock_refusal(`, "fare": "Saver", "price": ` + price).contains("shocks[0].price")
  }
}

test "a shock's fields have to fit together" {
  sale = `, "fare": "Saver", "price": 80`
  expect shock_refusal(sale + `, "demand_percent": 50, "customer": "work"`) == "accepted"
  expect shock_refusal(`, "fare": "Saver", "demand_percent": 50`).contains("fare and price go")
  expect shock_refusal(`, "price": 80, "demand_percent": 50`).contains("fare and price go")
  expect shock_refusal("").contains("needs a price or a demand_percent")
  expect shock_refusal(sale + `, "customer": "work"`).contains("customer goes with demand_percent")
  expect shock_refusal(`, "fare": "Flex", "price": 80`) == "shocks: no fare is named Flex"
}

test "shocks are refused just when two price the same fare in the same season" (seed: u64) {
  var rng = random.new(seed), shocks = List<Shock>()
  for _ in 0..1 + rng.below(5) {
    from_season = 1 + rng.below(12)
    fare = ["Saver", "Full"][rng.below(2)]
    shocks.push(Shock { from_season, to_season: from_season + rng.below(4), fare, price: 80 })
  }

  var clashes = List<Text>()
  for name in ["Saver", "Full"] {
    for season in 0..15 {
      if shocks.count(shock => shock.fare == name and shock.covers(season)) > 1 {
        clashes.push("two shocks price {name} in season {season + 1}")
      }
    }
  }

  source = json.encode(Scenario { ..read(samples.small), seasons: 15, shocks })
  if clashes.first() is some(clash) {
    expect read(source) fails Invalid { reason: clash }
  } else {
    expect read(source).shocks == shocks
  }
}

test "a damaged file is read or refused, without a panic" (position: u16, new_byte: u8?) {
  var source = copy samples.small.bytes
  at = Int(position) % source.size
  if new_byte is some(byte) { source[at] = byte } else { source.truncate(at) }
  _ = read(source) catch _ { return }
}
