// Turns a plan into one booking period's limits.
part of forecast

// By rung, returns the seats to keep back from each fare, in a period that starts with `left`
// seats.
pub fn Plan.holds(self, period: Size, left: u16) -> List<u16> {
  // The fares of a tier have one hold.
  claim result.size == @tiers.of_rung.size and every rung, tier in @tiers.of_rung {
    every other in 0..rung {
      @tiers.of_rung[other] != tier or result[other] == result[rung]
    }
  }

  by_tier = tier_holds(@periods[period], left)
  @tiers.of_rung.map(tier => by_tier[tier])
}

// Some of the dearer demand boards while a cheaper tier is still open, and needs no seat kept after
// that. So this follows the period as it's forecast, and finds when the seats that are left will
// fall to what's still needed. Nothing is ever kept back from the dearest tier.
fn tier_holds(targets: [Target], left: u16) -> List<u16> {
  var holds = List.filled(targets.size + 1, u16(0))

  // The seats that are expected to be left, and the share of the period that has passed.
  var seats = F32(left), passed = F32(0)
  for tier, target in targets {
    surplus = seats - (target.keep - passed * target.dearer)
    rest = 1.0 - passed
    lasts = if surplus < rest * target.extra { surplus / target.extra } else { rest }
    open_for = if surplus > 0.0 { lasts } else { 0.0 }
    passed += open_for
    seats -= open_for * (target.dearer + target.extra)
    needed = target.keep - passed * target.dearer
    holds[tier] = u16((needed + 0.5).to_int_clamped(0, 65_535))
  }

  holds
}
