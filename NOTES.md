# Notes

## Open questions
- SPEC.md doesn't say what counts as a spiral or a recovery. We compare each method with controls
  that meet the same travelers: the opening limits for a spiral, and the same method without the
  shocks for a recovery. The thresholds of 2% and 1% are ours. If the opening limits already give
  every seat away, there's nowhere to fall, and a method that stays there holds steady.
- SPEC.md doesn't say what a forecast knows before its first departure. Working that out from the
  customer types would show it what people would pay, so the analyst supplies an opening forecast.
- SPEC.md doesn't say what a shock is. Here it's a change in how many travelers come, in a fare's
  price or in both, and never in their budgets.

## Rules that must always hold
1. A forecast never sees who was turned away, or what anyone would have paid.
2. A departure never has more passengers than seats.
3. Revenue is exactly the sum of the tickets sold, in whole cents.
4. A traveler buys the cheapest open fare that they accept, and never pays more than they would.
5. Every method meets the same travelers, so adding or reordering methods changes nobody's revenue.
6. A lane that's replayed alone does exactly what it did in the full run.
7. A method is only said to rejoin from a season after which it stays within 1% of its twin, on
   either side, in every season that's judged.
8. A run of fewer than 16 lanes gives no verdict but "needs more lanes".
9. In every departure, and so in every total, revenue and the three losses add up to the ceiling, to
   the cent. None is negative.
10. Looking back changes no sale: each revenue in `losses` is the one that `csv` or `replay` gives.
11. The ceiling and all open don't depend on any method or opening forecast.
12. Every ticket is counted at the price that its fare had in that season.
13. A scenario in which no shock has a price prints what it did before shocks had prices, but for the
    verdicts that rule 14 and the control's luck change, and runs no slower.
14. A method is only said to spiral down if its average fare fell by a larger share than its
    passengers did.
15. Fares that cost the same in a season open and close together, at the limit that one fare with all
    of their demand would get, for every method and in every command.
16. A scenario in which no two fares ever cost the same prints what it did before tied fares were
    planned as one, and runs no slower.

## Other rules
- A forecast sees, for each period and fare, how long it was the cheapest one open, and what it sold
  with and without a cheaper one open. It learns after every departure.
- Nobody cancels, fails to show up, or comes back after being turned away.
- The dearest fare is open while any seat is left. A closed fare can reopen when a period starts.
- None of today's methods retests a fare that it has closed, so a shock can leave `measured` or
  `sell_up` stuck for good. That's a result to show.
- A spiral needn't expect fewer high payers. That count lumps all of the dearer fares together, and so
  hides buy-down among them: in slump.json with no shocks, `unconstrained` ends up selling 2 Main
  seats a departure, where the opening limits sell 16.
- A nearly full period brings no warning, though demand then varies too little. The advice in
  README.md is enough.
- Overlapping changes in demand multiply. Shocks that touch or overlap get one verdict, which looks
  only at the seasons before the next shock.
- A shock that gives a fare its listed price is still marked and judged.
- "Listed order" is the order of the listed prices. Of fares at one price, the first counts as the
  cheaper, for `cheapest_fare` and "high payers" too.
- Tied fares that aren't worth opening are still open while a cheaper fare is, as any fare is.
- Columns of fares are always in the order of their listed prices, whatever a season's are.
- Luck could decide a verdict if a threshold is within two standard errors, or a little more with few
  lanes. That counts the luck in the revenue that the percentage is taken of, unless the method earns
  exactly that revenue in every lane. For a recovery, it's asked only of the last season that's
  judged: of 99%, and also of 101% if the method spirals down or may do so.
- A shock in the last season says that there's no recovery to judge, however few the lanes.
- Where a twin earns nothing in a season, earning nothing is level with it, and anything more is
  ahead. In the last season that's judged, luck can still leave that in doubt.
- The ranking is by revenue over all seasons, shocks included. Exact ties share a rank.
- Totals are exact. Averages are rounded only for display.
- `losses` shows money as the average for a departure. Each figure is rounded alone from its exact
  total, to the nearest cent with halves going up, so a row can miss the ceiling by a cent or two.
- Captured comes from the exact totals, and has one decimal. Halves go away from zero, and it's never
  "-0.0%". It has no lower limit.
- `losses` puts the highest exact revenue over the seasons shown first, and ties keep the scenario's
  order. With `--csv`, the methods are in the scenario's order.
- `losses` refuses `--only-lane` with `--lanes`, even with the default number. With `--season`, it
  still refuses a scenario whose mistake is in a later season.
- Lanes count from 0, and seasons from 1. A lane's travelers don't depend on how many lanes there are.
- The lanes' widths set these limits: 65,535 each of seats, seasons, departures in a season and
  moments in a period, 255 fares, a price or budget of $10,000,000, and 2^32 lanes.
- A scenario is refused if it has an unknown field, a repeated name or listed price, or a period
  that expects more travelers than it has moments.
- A chart has at most 32 columns, and averages the seasons that share one. Its scale needn't start at
  zero.
- The exit code is 1 for a mistake in the scenario, 2 for a wrong argument or a file that can't be
  read, and 3 if output was lost.
