# Reviews

## 2027-01-09, of f75044d
One bug was found, and it's a narrow one. No wrong amount, panic or overfull cabin was seen.

### What was tried
- 20,000 random scenarios, with up to 40 fares, tied and reordered prices, tiny and huge forecasts,
  and lanes up to 2^32 - 1. `csv` matched its lanes' replays and `losses`, and the twins matched a
  run with no shocks and the methods reversed. A separate model, given only the limits that `replay`
  prints, got the same sales and the same amounts as `losses`.
- 1,000 more: the ranks, gaps, margins and worst lanes matched those worked out lane by lane, and
  `fixed` did in a priced season what it does with those prices listed.
- Verdicts over 100 or 200 seeds each, with 16 to 1,024 lanes.
- Odd prices, shocks, names and arguments; a file that's cut short, doubled, linked, piped or not
  UTF-8; and a full disk. Each was handled, or refused with the right exit code.
- 3,000 methods, 365 periods, 255 fares, 65,535 moments and 3,650 price shocks. Each run took under
  30 seconds.

### Bug: luck decides a verdict, and it doesn't say "needs more lanes"
    {"seats": 60, "seasons": 10, "departures_per_season": 4,
     "fares": [{"name": "Cheap", "price": 99, "opening_forecast": [30, 0]},
               {"name": "Full", "price": 486, "opening_forecast": [0, 51]}],
     "customers": [
       {"name": "leisure", "travelers": [30, 0], "pays_from": 99, "pays_up_to": 200},
       {"name": "business", "travelers": [0, 30], "pays_from": 486, "pays_up_to": 900,
        "cheapest_fare": "Full"}],
     "methods": [{"name": "sell-up", "forecast": "sell_up", "memory": 4, "sell_up_percent": [50, 50]}]}

**The right answer** is "needs more lanes", or else "holds steady". The opening limits sell 3 Cheap
seats and the method sells none, so it loses $297 of an average $14,877, which is 1.996%. Whether a
run shows more than 2% depends only on how many business travelers it happens to draw. README.md
says that a verdict is "needs more lanes" if luck could have decided it, and the project's own tests
allow one wrong verdict in twenty.

**What it did:** `run` says "holds steady" with `--seed 1`, and "keeps too many seats" with
`--seed 8`. For seeds 1 to 200:

| `--lanes` | holds steady | keeps too many seats | needs more lanes |
|-|-|-|-|
| 16 | 112 | 88 | 0 |
| 64 | 120 | 80 | 0 |
| 1,024, the default | 148 | 52 | 0 |

A recovery can go wrong too. In that scenario, use 6 seasons, 155 for Cheap's price and leisure's
`pays_from`, `[0, 50]` for Full's forecast, and these:

    "methods": [{"name": "slow", "forecast": "unconstrained", "memory": 600}],
    "shocks": [{"from_season": 1, "to_season": 5, "customer": "business", "demand_percent": 200}]

A million lanes say "recovers at once". With `--lanes 64`, 17 of the 200 seeds say "hasn't
recovered", as `--seed 5` does. Both cases were tuned to lie very near a threshold.

### For the owner to decide
1. **The limits can be far looser than EMSR-b's, and neither README.md nor NOTES.md says so.** It's
   deliberate: no seat is kept for high payers who are expected to have boarded already. Take 100
   seats, one period of 600 moments, 90 travelers who'll only pay Cheap ($100), and 90 who only
   accept Full ($200), with Full forecast at 90. EMSR-b allows 10 Cheap seats, whatever Cheap's
   forecast is. `fixed` sells 10 a departure if that forecast is 90, 20 if it's 30, and 50 if it's 5,
   when Cheap never closes and revenue is 18% lower. An analyst could take that for the forecast's
   own doing. Should it stay, and be described?
2. **A price that passes another fare's changes which fares a customer accepts** (the first question
   in NOTES.md). In slump.json, use 20 seats, only corporate customers, `[0, 0, 0, 100]` of them, and
   price Flex at 128 in season 1. Their `cheapest_fare` is Flex, yet they buy 17 Value and 3 Main
   seats a departure, and no Flex. One cent can also turn a verdict: in slump.json as it is, but with
   its shock replaced by Saver at 199 in seasons 13 to 15, `measured` "hasn't recovered", and at
   199.01 it "recovers at once". Nothing warns of either.
3. **How many seasons a recovery took is an estimate, which only NOTES.md says.** In slump.json at
   1,024 lanes, `unconstrained` rejoins after 7 seasons for 88 of 100 seeds, and after 8 for the rest.
   With 16 lanes, `sell-up` gets anything from "recovers at once" to "rejoins its path after 9
   seasons". Should the report say so?
4. **Two costs, seen only on very large scenarios.** With 26 fares, 365 periods and 26 customer types,
   a new price in each of 365 seasons takes 3 GB, even in `replay`. And `replay --season 1` is as slow
   as a whole replay: 8 seconds for ladder.json with 1,000 seasons of 365 departures, where
   `losses --only-lane 0 --season 1` takes 0.03.
