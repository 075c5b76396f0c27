// Turns a plan into one booking period's limits.
part of forecast

// Returns the seats to keep back from each fare, in a period that starts with `left` seats.
//
// Some of the dearer demand boards while a cheaper fare is still open, and needs no seat kept after
// that. So this follows the period as it's forecast, and finds when the seats that are left will
// fall to what's still needed. Nothing is ever kept back from the dearest fare.
pub fn Plan.holds(self, period: Size, left: u16) -> List<u16> {
  claim result.size == @prices.size
  claim if @prices.is_sorted() {
    every fare, price in @prices {
      every other in 0..fare { @prices[other] != price or result[other] == result[fare] }
    }
  }

  targets = @periods[period]
  var holds = List.filled(@prices.size, u16(0))

  // The seats that are expected to be left, and the share of the period that has passed.
  var seats = F32(left), passed = F32(0)

  var next = 0
  for fare, price in @prices {
    // The fares below this one already agree.
    invariant if @prices.is_sorted() {
      every at in 0..fare {
        every other in 0..at { @prices[other] != @prices[at] or holds[other] == holds[at] }
      }
    }

    if fare > 0 and price == @prices[fare - 1] {
      holds[fare] = holds[fare - 1]
      continue
    }

    target = targets.get(next) else continue  // The dearest fares have none.
    next += 1
    surplus = seats - (target.keep - passed * target.dearer)
    rest = 1.0 - passed
    lasts = if surplus < rest * target.extra { surplus / target.extra } else { rest }
    open_for = if surplus > 0.0 { lasts } else { 0.0 }
    passed += open_for
    seats -= open_for * (target.dearer + target.extra)
    needed = target.keep - passed * target.dearer
    holds[fare] = u16((needed + 0.5).to_int_clamped(0, 65_535))
  }

  holds
}
