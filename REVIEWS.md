# Reviews

## 2027-01-09, of f75044d
One bug was found, and it's a narrow one. No wrong amount, panic or overfull cabin was seen.

### What was tried
- 20,000 random scenarios, with up to 40 fares, tied and reordered prices, tiny and huge forecasts,
  and lanes up to 2^32 - 1. `csv` matched its lanes' replays and `losses`, and the twins matched a
  run with no shocks and the methods reversed. A separate model, given only the limits that `replay`
  prints, got the same sales and the same amounts as `losses`.
- 1,000 more: the ranks, gaps, margins and worst lanes matched those worked out lane by lane, and
  `fixed` did in a priced season what it does with those prices listed.
- Verdicts over 100 or 200 seeds each, with 16 to 1,024 lanes.
- Odd prices, shocks, names and arguments; a file that's cut short, doubled, linked, piped or not
  UTF-8; and a full disk. Each was handled, or refused with the right exit code.
- 3,000 methods, 365 periods, 255 fares, 65,535 moments and 3,650 price shocks. Each run took under
  30 seconds.

### Bug: luck decides a verdict, and it doesn't say "needs more lanes"
    {"seats": 60, "seasons": 10, "departures_per_season": 4,
     "fares": [{"name": "Cheap", "price": 99, "opening_forecast": [30, 0]},
               {"name": "Full", "price": 486, "opening_forecast": [0, 51]}],
     "customers": [
       {"name": "leisure", "travelers": [30, 0], "pays_from": 99, "pays_up_to": 200},
       {"name": "business", "travelers": [0, 30], "pays_from": 486, "pays_up_to": 900,
        "cheapest_fare": "Full"}],
     "methods": [{"name": "sell-up", "forecast": "sell_up", "memory": 4, "sell_up_percent": [50, 50]}]}

**The right answer** is "needs more lanes", or else "holds steady". The opening limits sell 3 Cheap
seats and the method sells none, so it loses $297 of an average $14,877, which is 1.996%. Whether a
run shows more than 2% depends only on how many business travelers it happens to draw. README.md
says that a verdict is "needs more lanes" if luck could have decided it, and the project's own tests
allow one wrong verdict in twenty.

**What it did:** `run` says "holds steady" with `--seed 1`, and "keeps too many seats" with
`--seed 8`. For seeds 1 to 200:

| `--lanes` | holds steady | keeps too many seats | needs more lanes |
|-|-|-|-|
| 16 | 112 | 88 | 0 |
| 64 | 120 | 80 | 0 |
| 1,024, the default | 148 | 52 | 0 |

A recovery can go wrong too. In that scenario, use 6 seasons, 155 for Cheap's price and leisure's
`pays_from`, `[0, 50]` for Full's forecast, and these:

    "methods": [{"name": "slow", "forecast": "unconstrained", "memory": 600}],
    "shocks": [{"from_season": 1, "to_season": 5, "customer": "business", "demand_percent": 200}]

A million lanes say "recovers at once". With `--lanes 64`, 17 of the 200 seeds say "hasn't
recovered", as `--seed 5` does. Both cases were tuned to lie very near a threshold.

### For the owner to decide
1. **The limits can be far looser than EMSR-b's, and neither README.md nor NOTES.md says so.** It's
   deliberate: no seat is kept for high payers who are expected to have boarded already. Take 100
   seats, one period of 600 moments, 90 travelers who'll only pay Cheap ($100), and 90 who only
   accept Full ($200), with Full forecast at 90. EMSR-b allows 10 Cheap seats, whatever Cheap's
   forecast is. `fixed` sells 10 a departure if that forecast is 90, 20 if it's 30, and 50 if it's 5,
   when Cheap never closes and revenue is 18% lower. An analyst could take that for the forecast's
   own doing. Should it stay, and be described?
2. **A price that passes another fare's changes which fares a customer accepts** (the first question
   in NOTES.md). In slump.json, use 20 seats, only corporate customers, `[0, 0, 0, 100]` of them, and
   price Flex at 128 in season 1. Their `cheapest_fare` is Flex, yet they buy 17 Value and 3 Main
   seats a departure, and no Flex. One cent can also turn a verdict: in slump.json as it is, but with
   its shock replaced by Saver at 199 in seasons 13 to 15, `measured` "hasn't recovered", and at
   199.01 it "recovers at once". Nothing warns of either.
3. **How many seasons a recovery took is an estimate, which only NOTES.md says.** In slump.json at
   1,024 lanes, `unconstrained` rejoins after 7 seasons for 88 of 100 seeds, and after 8 for the rest.
   With 16 lanes, `sell-up` gets anything from "recovers at once" to "rejoins its path after 9
   seasons". Should the report say so?
4. **Two costs, seen only on very large scenarios.** With 26 fares, 365 periods and 26 customer types,
   a new price in each of 365 seasons takes 3 GB, even in `replay`. And `replay --season 1` is as slow
   as a whole replay: 8 seconds for ladder.json with 1,000 seasons of 365 departures, where
   `losses --only-lane 0 --season 1` takes 0.03.

## 2027-01-09, of 8f80f0e
This looked where the last review didn't: at the forecasts, limits, draws and charts, and at what the
verdicts mean. It found two bugs, both narrow. No wrong amount, panic or overfull cabin was seen.

### What was tried
- The limits of 3,000 random opening forecasts, against textbook EMSR-b. All but 26 of 11,806 were
  within a seat. The worst were 4 to 7 seats out in cabins of over 1,000, with fares a few dollars apart.
- Markets with a known answer, and examples with one more fare. `unconstrained` finds the true demand
  where nobody buys down, and `sell_up` finds it from a cold start where its percentage is right.
- 8,000 random scenarios with every price and budget multiplied by 3.19, which should change no sale.
  In 31, a season's revenue moved by over 1%. The worst few had tied fares, or a `sell_up` that just
  breaks even, both as below. The rest weren't traced.
- The draws' means, variances and correlations between departures and lanes, with 7 to 65,535 moments.
- 2,000 random charts, whose bars and marks all matched `csv`.
- 1,500 scenarios with no price shocks, against the program from before those (a7ec370). Every command
  printed the same, and slump.json and ladder.json ran no slower. Another 1,500 printed the same with
  `--no-avx512`.
- 65,535 seasons with a shock in every other one, which took 12 seconds for 16 lanes.

### Bug 1: a method that flies nearly empty "spirals down"
Add a fare that nobody can afford to examples/two-fares.json, and `run` it:

    {"name": "Flex", "price": 999, "opening_forecast": [0]}

**The right answer** for `sell-up` is "keeps too many seats". It keeps nearly every seat for Flex. In
the last season it sells 5 of 100 seats a departure, all Cheap, where the opening limits sell 70 Cheap
and 28 Full. `losses --season 32` puts $19,906 of its $20,194 loss down to empty seats, and
`replay` of lane 0 shows Cheap and Full closed from the start. SPEC.md's spiral is a policy that
teaches itself "to offer too many cheap fares", and this one does the opposite.

**What it did,** with the same verdict for each of seeds 1 to 50:

    sell-up           spirals down   -95.6%       $149.99         14.2

That does follow README.md's test, since the few tickets have a lower average fare, so README.md is
wrong here too. With 200 seats, or one traveler a departure who's forecast to buy Flex and does, the
same failure is called "keeps too many seats".

### Bug 2: when a shock makes two fares cost the same, rounding closes one, and can turn a verdict
    {"seats": 100, "seasons": 3, "departures_per_season": 13,
     "fares": [{"name": "Cheap", "price": 319, "opening_forecast": [90.3, 0]},
               {"name": "Full", "price": 638, "opening_forecast": [0, 80]}],
     "customers": [
       {"name": "leisure", "travelers": [90, 0], "pays_from": 319, "pays_up_to": 319},
       {"name": "business", "travelers": [0, 80], "pays_from": 638, "pays_up_to": 638,
        "cheapest_fare": "Full"}],
     "shocks": [{"from_season": 2, "to_season": 2, "fare": "Full", "price": 319}],
     "methods": [{"name": "fixed", "forecast": "fixed"},
                 {"name": "measured", "forecast": "measured", "memory": 4}]}

**The right answer:** in season 2, Cheap's limit is all 100 seats, since EMSR-b keeps none for a fare
that pays no more. README.md allows the tie. And `measured` "recovers at once". The program gives
both answers for the same market in other money, with 100 for each 319 and 200 for each 638.

**What it did:** `replay FILE fixed 0 --season 2` closes Cheap at 44 passengers. With 90.2 in place of
90.3, it's 100. For `measured` in lane 1, it goes 100, 45, 100, 100, 100, 39 from one departure to the
next, and gets as low as 9. The season's revenue is right, but its tickets go to the wrong fare, and
the forecast learns from that:

| Prices | `run` on `measured`, for each of seeds 1 to 100, and for 200,000 lanes |
|-|-|
| $100 and $200 | recovers at once, at about +0.0% |
| $319 and $638 | hasn't recovered, at about -1.5% |

With 8 seasons, the second "recovers after 1 season". It shows in slump.json too, by 3 seats, with
Flex at 319 in seasons 13 to 15: see the last departure of `replay FILE unconstrained 0 --season 13`.

### For the owner to decide
1. **A middle fare that never sells makes `measured` spiral.** Add
   `{"name": "Mid", "price": 249.98, "opening_forecast": [0]}` to two-fares.json. The opening limits
   earn the same, but `measured` goes from "holds steady" at +0.5% to "spirals down" at -12.6%, and its
   high payers from 59.4 to 7.1. It learns that Full's buyers buy down, but doesn't count them as
   buyers of Mid, so it sells 96 Cheap seats. README.md only warns of a fare that it has closed. Is
   this the method that's meant?
2. **Rounding also decides for `sell_up`, where its percentage exactly breaks even,** as 75 does with
   $600 and $800. Take those fares, opening forecasts of 0, 100 seats, 10 seasons of 3 departures, 300
   moments, and 80 travelers who pay just $600. It loses 82.9%, and 86.3% with the money multiplied by
   3.19. Opening or closing is as good by its forecast, so neither is wrong. Should a tie go one way?
3. **A method that surely doesn't spiral can be denied "recovers".** In slump.json, replace the shock
   by Main at 529.01 in seasons 13 to 15. With 64 lanes, `measured` is at +2.3%, in doubt only between
   "holds steady" and "improves", and it "rejoins its path". README.md's Verdicts keeps that for doubt
   over whether the twin spirals. That section also doesn't define "holds steady" or "improves".
