// Judges whether a method spirals down.
import ./gap { Gap }
import ./totals { Totals }

// A smaller change in revenue than this counts as steady.
pub const drift_percent = 2

pub table Drift | text: Str {
  spirals       | "spirals down"
  overprotects  | "keeps too many seats"
  steady        | "holds steady"
  improves      | "improves"
  unclear       | "needs more lanes"
}

// Compares the last season of a method that met no shocks with what the opening limits earn from
// the same travelers. Its own first season wouldn't do, since a quick method falls within that one.
pub fn drift(last: Totals, opening: Totals, gap: Gap) -> Drift {
  margin = gap.margin() else return :unclear
  threshold = F64(opening.revenue) * F64(drift_percent) / 100.0 / F64(gap.lanes)
  if margin > threshold and margin >= gap.mean().abs() { return :unclear }

  change = last.revenue - opening.revenue
  if change.abs() * 100 <= opening.revenue * drift_percent { return :steady }
  if change > 0 { return :improves }

  // A spiral loses money by selling too cheaply, and not by selling too little.
  is_cheaper =
    F64(last.revenue) * F64(opening.passengers()) < F64(opening.revenue) * F64(last.passengers())
  if is_cheaper { :spirals } else { :overprotects }
}
