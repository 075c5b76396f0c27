import random
import ./gap { Gap }

test "with as many passengers in every lane, the margin is that of the lanes' own fares" {
  var fares = FareGap(), plain = Gap()
  for (ours, theirs) in [(100, 120), (130, 125), (90, 140), (150, 150)] {
    fares.add_lane(
      Takings { cents: 7 * ours, passengers: 7 },
      Takings { cents: 9 * theirs, passengers: 9 },
    )
    plain.add_lane(ours - theirs)
  }

  expect plain.margin() is some(margin) and fares.margin().is_near(margin, 1e-9)
}

test "tickets that all have one price leave no doubt, however many each lane sells" (seed: u64) {
  var rng = random.new(seed), fares = FareGap()
  price = 1 + rng.below(1_000_000_000)
  for _ in 0..2 + rng.below(50) {
    (ours, theirs) = (rng.below(100_000), rng.below(100_000))
    fares.add_lane(
      Takings { cents: price * ours, passengers: ours },
      Takings { cents: price * theirs, passengers: theirs },
    )
  }

  expect not fares.is_in_doubt()
}
