// How far luck could move the gap between a policy's fall in average fare and its fall in
// passengers, against another policy that met the same travelers. Each fall is a ratio of totals,
// so a `Gap` can't measure that.
import ./gap

// What one policy sold in one lane.
pub data Takings { cents: Int, passengers: Int }

// Each lane has four numbers: our cents and passengers, and then theirs. This adds up each of
// those, and the product of each pair.
pub type FareGap {
  lanes: Int = 0,
  sums: [F64; 4] = [0.0; 4],
  products: [[F64; 4]; 4] = [[0.0; 4]; 4],
}

pub fn FareGap.new() -> FareGap { FareGap {} }

pub fn FareGap.add_lane(edit self, ours: Takings, theirs: Takings) {
  sums = [F64(ours.cents), F64(ours.passengers), F64(theirs.cents), F64(theirs.passengers)]
  var lane = FareGap { lanes: 1, sums }
  for i in 0..4 {
    for j in 0..4 { lane.products[i][j] = sums[i] * sums[j] }
  }

  @merge(lane)
}

pub fn FareGap.merge(edit self, other: FareGap) {
  @lanes += other.lanes
  for i in 0..4 {
    @sums[i] += other.sums[i]
    for j in 0..4 { @products[i][j] += other.products[i][j] }
  }
}

// Whether luck could have decided which fell further. It can't if one policy sold nothing.
pub fn FareGap.is_in_doubt(self) -> Bool {
  if @lanes < 2 { return true }
  if @sums[1] == 0.0 or @sums[3] == 0.0 { return false }

  (fare, flown) = @shares()
  (fare - flown).abs() < @margin() * gap.widening(@lanes)
}

// Our average fare as a share of theirs, and our passengers as a share of theirs.
fn FareGap.shares(self) -> (F64, F64) {
  flown = @sums[1] / @sums[3]
  (@sums[0] / @sums[2] / flown, flown)
}

// Two standard errors of the difference between the shares, by the delta method. Each weight is how
// far that difference moves for one more cent or passenger in its sum.
fn FareGap.margin(self) -> F64 {
  (fare, flown) = @shares()
  both = fare + flown
  weights = [fare / @sums[0], -both / @sums[1], -fare / @sums[2], both / @sums[3]]
  var spread = 0.0, scale = 0.0
  for i in 0..4 {
    for j in 0..4 {
      term = weights[i] * weights[j] * @products[i][j]
      spread += term
      scale += term.abs()
    }
  }

  // When every lane has the same shares, the terms cancel but for their rounding, which grows with
  // the number of lanes that were added up.
  if spread < F64(@lanes + 16) * F64.epsilon() * scale { return 0.0 }
  2.0 * (spread * F64(@lanes) / F64(@lanes - 1)).sqrt()
}
