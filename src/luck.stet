// Whether luck could have decided if a policy earns within some `percent` of a control that met the
// same travelers.
//
// The control has luck too, which moves the low and the high threshold with it. So every lane is
// measured from its own thresholds.
import ./gap { Gap }

pub type Luck<percent> {
  pub readonly lanes: Int = 0,
  pub readonly differs: Bool = false,  // Luck is no matter if the two earn the same in every lane.

  // How far the policy is above each threshold, in hundredths of a cent.
  over_low: Gap = Gap(),
  over_high: Gap = Gap(),
}

pub fn Luck.new<percent>() -> Luck<percent> { Luck<percent> {} }

pub fn Luck.add_lane(edit self, ours: i128, control: i128) {
  @lanes += 1
  @over_low.add_lane(100 * ours - (100 - percent) * control)
  @over_high.add_lane(100 * ours - (100 + percent) * control)
  @differs = @differs or ours != control
}

// Takes each one's revenue in each lane of a block.
pub fn Luck.add_lanes(edit self, ours: [Int], control: [Int]) {
  for lane, cents in ours { @add_lane(cents, control[lane]) }
}

pub fn Luck.merge(edit self, other: Luck<percent>) {
  @lanes += other.lanes
  @over_low.merge(other.over_low)
  @over_high.merge(other.over_high)
  @differs = @differs or other.differs
}

pub fn Luck.could_cross_low(self) -> Bool { @differs and @over_low.is_in_doubt() }

pub fn Luck.could_cross_high(self) -> Bool { @differs and @over_high.is_in_doubt() }
