// The difference between two amounts that came from the same travelers, over many lanes. Pairing
// them lane by lane cancels most of the luck. Its mean and margin are in the unit that it's given.
pub type Gap { lanes: Int = 0, sum: i128 = 0, squares: F64 = 0.0 }

pub fn Gap.new() -> Gap { Gap {} }

pub fn Gap.add_lane(edit self, difference: i128) {
  @merge(Gap { lanes: 1, sum: difference, squares: F64(difference) * F64(difference) })
}

pub fn Gap.merge(edit self, other: Gap) {
  @lanes += other.lanes
  @sum += other.sum
  @squares += other.squares
}

// The average gap in a lane.
pub fn Gap.mean(self) -> F64 { F64(@sum) / F64(@lanes) }

// Two standard errors of the mean, which one lane can't give.
pub fn Gap.margin(self) -> F64? {
  if @lanes < 2 { return none }

  // Rounding can take this just below zero when every lane has the same gap.
  spread = max(@squares - F64(@sum) * @mean(), 0.0)
  2.0 * (spread / F64(@lanes - 1) / F64(@lanes)).sqrt()
}

// Whether luck could have put the mean on the wrong side of zero.
pub fn Gap.is_in_doubt(self) -> Bool {
  margin = @margin() else return true
  @mean().abs() < margin * widening(@lanes)
}

// A margin that's worked out from a few lanes is itself a matter of luck. This factor makes it as
// sure as one from many. It's a fit to Student's t, and is at most 7% too large.
pub fn widening(lanes: Int) -> F64 {
  x = 1.0 / F64(lanes - 1)
  1.0 + x * (1.25 + x * (1.54 + x * 3.2))
}

test "the widening is as close to Student's t as its comment says" {
  (lanes, t) = each((2, 13.97), (3, 4.527), (4, 3.307), (6, 2.649), (11, 2.284), (101, 2.025))
  expect t <= 2.0 * widening(lanes) <= 1.07 * t
}

test "a gap's mean and margin" {
  var gap = Gap()
  gap.add_lane(-700)
  expect gap.mean() == -700.0 and gap.margin() is none
  gap.add_lane(-300)
  expect gap.mean() == -500.0 and gap.margin() == 400.0
}
