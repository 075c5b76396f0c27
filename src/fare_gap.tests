import random
import ./gap { Gap }

test "where only our fare varies, a fare gap's margin is that of the lanes' own shares" {
  var fares = FareGap(), plain = Gap()
  for percent in [80, 104, 65, 100] {
    fares.add_lane(
      Takings { cents: 7 * percent, passengers: 7 },
      Takings { cents: 9 * 100, passengers: 9 },
    )
    plain.add_lane(percent)
  }

  expect plain.margin() is some(margin) and fares.margin().is_near(margin / 100.0, 1e-9)
}

// How much further the average fare fell than the passengers did, with one lane left out.
fn further_without(lanes: [(Takings, Takings)], left_out: Size) -> F64 {
  others = lanes[..left_out] + lanes[left_out + 1..]
  (ours, theirs) = (others.map(lane => lane.0), others.map(lane => lane.1))
  flown = F64(ours.sum(lane => lane.passengers)) / F64(theirs.sum(lane => lane.passengers))
  average_fare(ours) / average_fare(theirs) - flown
}

fn average_fare(lanes: [Takings]) -> F64 {
  F64(lanes.sum(lane => lane.cents)) / F64(lanes.sum(lane => lane.passengers))
}

test "a fare gap's margin is what leaving out each lane in turn shows" (seed: u64) {
  var rng = random.new(seed), fares = FareGap()
  (most_ours, most_theirs) = (5 + rng.below(200), 5 + rng.below(200))
  lanes = List.filled_by(100, _ => {
    (ours, theirs) = (1 + rng.below(most_ours), 1 + rng.below(most_theirs))
    (
      Takings { cents: ours * (50 + rng.below(100)), passengers: ours },
      Takings { cents: theirs * (100 + rng.below(200)), passengers: theirs },
    )
  })

  for (ours, theirs) in lanes { fares.add_lane(ours, theirs) }
  estimates = List.filled_by(100, at => further_without(lanes, at))
  mean = estimates.sum() / 100.0
  jackknife = 2.0 * (0.99 * estimates.sum(estimate => (estimate - mean).powi(2))).sqrt()
  expect (fares.margin() / jackknife).is_near(1.0, 0.01)
}

test "lanes that all have the same shares leave no doubt, however many each sells" (seed: u64) {
  var rng = random.new(seed), fares = FareGap()
  price = 1 + rng.below(250_000_000)
  for _ in 0..2 + rng.below(50) {
    count = rng.below(25_000)
    fares.add_lane(
      Takings { cents: 3 * price * 3 * count, passengers: 3 * count },
      Takings { cents: 4 * price * 4 * count, passengers: 4 * count },
    )
  }

  expect not fares.is_in_doubt()
}
