# Notes

## Open questions
- SPEC.md doesn't say what counts as a spiral or a recovery. We compare each method with controls
  that meet the same travelers: the opening limits for a spiral, and the same method without the
  shocks for a recovery.
- SPEC.md doesn't say what a forecast knows before its first departure. Working that out from the
  customer types would show it what people would pay, so the analyst supplies an opening forecast.

## Rules that must always hold
1. A forecast never sees who was turned away, or what anyone would have paid.
2. A departure never has more passengers than seats.
3. Revenue is exactly the sum of the tickets sold, in whole cents.
4. A traveler buys the cheapest open fare that they accept, and never pays more than they would.
5. Every method meets the same travelers, so adding or reordering methods changes nobody's revenue.
6. A lane that's replayed alone does exactly what it did in the full run.
