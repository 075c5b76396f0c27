// How far luck could move the gap between a policy's fall in average fare and its fall in
// passengers, against another policy that met the same travelers. Each fall is a ratio of totals,
// so a `Gap` can't measure that.
import ./gap

// What one policy sold in one lane.
pub data Takings { cents: Int, passengers: Int }

// A number for each of the four amounts that a lane has.
data Amounts {
  our_cents: F64 = 0.0,
  our_passengers: F64 = 0.0,
  their_cents: F64 = 0.0,
  their_passengers: F64 = 0.0,
}

fn Amounts.row(self) -> [F64; 4] {
  [@our_cents, @our_passengers, @their_cents, @their_passengers]
}

fn Amounts.add(edit self, other: Amounts) {
  @our_cents += other.our_cents
  @our_passengers += other.our_passengers
  @their_cents += other.their_cents
  @their_passengers += other.their_passengers
}

pub type FareGap {
  lanes: Int = 0,
  sums: Amounts = Amounts {},
  products: [[F64; 4]; 4] = [[0.0; 4]; 4],  // The sum of each pair's product, in a row's order.
}

pub fn FareGap.new() -> FareGap { FareGap {} }

pub fn FareGap.add_lane(edit self, ours: Takings, theirs: Takings) {
  amounts = Amounts {
    our_cents: F64(ours.cents),
    our_passengers: F64(ours.passengers),
    their_cents: F64(theirs.cents),
    their_passengers: F64(theirs.passengers),
  }

  row = amounts.row()
  var lane = FareGap { lanes: 1, sums: amounts }
  for i in 0..4 {
    for j in 0..4 { lane.products[i][j] = row[i] * row[j] }
  }

  @merge(lane)
}

pub fn FareGap.merge(edit self, other: FareGap) {
  @lanes += other.lanes
  @sums.add(other.sums)
  for i in 0..4 {
    for j in 0..4 { @products[i][j] += other.products[i][j] }
  }
}

// Whether luck could have decided which fell further. It can't if one policy sold nothing.
pub fn FareGap.is_in_doubt(self) -> Bool {
  if @lanes < 2 { return true }
  if @sums.our_passengers == 0.0 or @sums.their_passengers == 0.0 { return false }

  (fare, flown) = @shares()
  (fare - flown).abs() < @margin() * gap.widening(@lanes)
}

// Our average fare as a share of theirs, and our passengers as a share of theirs.
fn FareGap.shares(self) -> (F64, F64) {
  flown = @sums.our_passengers / @sums.their_passengers
  (@sums.our_cents / @sums.their_cents / flown, flown)
}

// Two standard errors of the difference between the shares, by the delta method. Each weight is how
// far that difference moves for one more cent or passenger in its sum.
fn FareGap.margin(self) -> F64 {
  (fare, flown) = @shares()
  both = fare + flown
  weights = Amounts {
    our_cents: fare / @sums.our_cents,
    our_passengers: -both / @sums.our_passengers,
    their_cents: -fare / @sums.their_cents,
    their_passengers: both / @sums.their_passengers,
  }.row()

  var spread = 0.0, scale = 0.0
  for i in 0..4 {
    for j in 0..4 {
      term = weights[i] * weights[j] * @products[i][j]
      spread += term
      scale += term.abs()
    }
  }

  // When every lane has the same shares, the terms cancel but for their rounding, which grows with
  // the number of lanes that were added up.
  if spread < F64(@lanes + 16) * F64.epsilon() * scale { return 0.0 }
  2.0 * (spread * F64(@lanes) / F64(@lanes - 1)).sqrt()
}
