// How far luck could move the difference in average fare between two policies that met the same
// travelers. An average fare is a ratio of totals, so a `Gap` can't measure that.
import ./gap

// What one policy sold in one lane.
pub data Takings { cents: Int, passengers: Int }

// Each lane has four numbers: our cents and passengers, and then theirs. This adds up each of
// those, and the product of each pair.
pub type FareGap {
  lanes: Int = 0,
  sums: [F64; 4] = [0.0; 4],
  products: [[F64; 4]; 4] = [[0.0; 4]; 4],
}

pub fn FareGap.new() -> FareGap { FareGap {} }

pub fn FareGap.add_lane(edit self, ours: Takings, theirs: Takings) {
  sums = [F64(ours.cents), F64(ours.passengers), F64(theirs.cents), F64(theirs.passengers)]
  var lane = FareGap { lanes: 1, sums }
  for i in 0..4 {
    for j in 0..4 { lane.products[i][j] = sums[i] * sums[j] }
  }

  @merge(lane)
}

pub fn FareGap.merge(edit self, other: FareGap) {
  @lanes += other.lanes
  for i in 0..4 {
    @sums[i] += other.sums[i]
    for j in 0..4 { @products[i][j] += other.products[i][j] }
  }
}

// Whether luck could have decided whose average fare is lower. It can't if one has no passengers.
pub fn FareGap.is_in_doubt(self) -> Bool {
  if @lanes < 2 { return true }
  if @sums[1] == 0.0 or @sums[3] == 0.0 { return false }

  (@sums[0] / @sums[1] - @sums[2] / @sums[3]).abs() < @margin() * gap.widening(@lanes)
}

// Two standard errors of the difference, by the delta method. A lane moves an average fare by its
// cents, less what its passengers would have paid at that average, over all the passengers.
fn FareGap.margin(self) -> F64 {
  (ours, theirs) = (@sums[0] / @sums[1], @sums[2] / @sums[3])
  weights = [1.0 / @sums[1], -ours / @sums[1], -1.0 / @sums[3], theirs / @sums[3]]
  var spread = 0.0, scale = 0.0
  for i in 0..4 {
    for j in 0..4 {
      term = weights[i] * weights[j] * @products[i][j]
      spread += term
      scale += term.abs()
    }
  }

  // When every ticket has the same price, the terms cancel but for their rounding.
  if spread < 1e-9 * scale { return 0.0 }
  2.0 * (spread * F64(@lanes) / F64(@lanes - 1)).sqrt()
}
