# Notes

## Rules that must always hold
1. A forecast never sees who was turned away, or what anyone would have paid.
2. A departure never has more passengers than seats.
3. Revenue is exactly the sum of the tickets sold, in whole cents, each at the price that its fare
   had in that season. Only what's displayed is rounded.
4. A traveler buys the cheapest open fare that they accept, and never pays more than they would.
5. Every method meets the same travelers. So adding or reordering methods changes nobody's revenue,
   and the ceiling and all open don't depend on any method or opening forecast.
6. A lane does exactly the same in every command, whether it's replayed alone, flown in a full run or
   looked back at by `losses`.
7. In every departure, and so in every total, revenue and the three losses add up to the ceiling, to
   the cent. None is negative.
8. Fares that cost the same in a season open and close together, at the limit that one fare with all
   of their demand would get, for every method and in every command.
9. A run of fewer than 16 lanes gives no verdict but "needs more lanes".
10. A method is only said to spiral down if its average fare fell by a larger share than its
    passengers did.
11. A method is only said to rejoin from a season after which it stays within 1% of its twin, on
    either side, in every season that's judged.

## Other rules
These are the ones that neither SPEC.md nor README.md gives.

### Selling and learning
- A forecast sees, for each period and fare, how long it was the cheapest one open, and what it sold
  with and without a cheaper one open.
- No method retests a fare that it has closed, so a shock can leave `sell_up` stuck for good, as it
  can `measured`.
- Nobody cancels, fails to show up, or comes back after being turned away.
- A lane's travelers don't depend on how many lanes there are.
- The dearest fare is open while any seat is left. Any fare is open while a cheaper one is, even tied
  fares that aren't worth opening. A closed fare can reopen when a period starts.
- "Listed order" is the order of the listed prices, and columns of fares are always in it. Of fares
  at one price, the first counts as the cheaper, for `cheapest_fare` and "high payers" too.
- Overlapping changes in demand multiply.

### Verdicts
- If the opening limits already give every seat away, there's nowhere to fall, and a method that
  stays there holds steady.
- A spiral needn't expect fewer high payers. That count lumps all of the dearer fares together, and so
  hides buy-down among them.
- Shocks that touch or overlap get one verdict, which looks only at the seasons before the next shock.
- A shock that gives a fare its listed price is still marked and judged.
- A shock in the last season says that there's no recovery to judge, however few the lanes.
- Luck casts no doubt on a method that earns exactly what it's compared with in every lane.
- For a recovery, luck is allowed for at 99%, and also at 101% if the method spirals down or may do so.
- Where a twin earns nothing in a season, earning nothing is level with it, and anything more is
  ahead. In the last season that's judged, luck can still leave that in doubt.

### What's printed
- In the ranking of `run`, exact ties share a rank.
- A chart has at most 32 columns, and averages the seasons that share one. Its scale needn't start at
  zero.
- `losses` orders its table by exact revenue over the seasons shown. With `--csv`, the methods are in
  the scenario's order.
- Each amount in that table is rounded alone from its exact total, to the nearest cent with halves
  going up.
- Captured comes from the exact totals, and has one decimal. Halves go away from zero, and it's never
  "-0.0%". It has no lower limit.

### What's refused
- There can be at most 65,535 each of seats, seasons, departures in a season and moments in a period,
  255 fares, a price or budget of $10,000,000, and 2^32 lanes.
- A scenario is refused if it has an unknown field, a repeated name or listed price, or a period
  that expects more travelers than it has moments. A nearly full period brings no warning.
- `losses` refuses `--only-lane` with `--lanes`, even with the default number. With `--season`, it
  still refuses a scenario whose mistake is in a later season.
- The exit code is 1 for a mistake in the scenario, 2 for a wrong argument or a file that can't be
  read, and 3 if output was lost.
