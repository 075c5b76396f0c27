import random
import ./fare_gap { Takings }
import ./gap { Gap }

// Takes what a method sold in each lane, and what the opening limits did.
fn drift_of_pairs(lanes: [(Takings, Takings)]) -> Drift {
  var luck = Luck.new<drift_percent>(), fares = FareGap(), last = Totals(1), opening = Totals(1)
  for (ours, theirs) in lanes {
    luck.add_lane(ours.cents, theirs.cents)
    fares.add_lane(ours, theirs)
    last.add(Totals { revenue: ours.cents, sold: [ours.passengers] })
    opening.add(Totals { revenue: theirs.cents, sold: [theirs.passengers] })
  }

  drift(last, opening, luck, fares)
}

// Takes each lane's revenue and passengers. The opening limits earned 10,000 from 100 in each.
fn drift_of_lanes(lanes: [(Int, Int)]) -> Drift {
  opening = Takings { cents: 10_000, passengers: 100 }
  drift_of_pairs(lanes.map(((cents, passengers)) => (Takings { cents, passengers }, opening)))
}

fn drift_of(lane_revenues: [Int], passengers: Int) -> Drift {
  drift_of_lanes(lane_revenues.map(cents => (cents, passengers)))
}

// Repeats some lanes until there are `count` of them.
fn repeated<T: Copy>(lanes: [T], count: Size = 16) -> List<T> {
  List.filled_by(count, at => lanes[at % lanes.size])
}

test "a change in revenue has to pass 2% to be more than holding steady" {
  expect drift_of(repeated([9800]), 100) == :steady
  expect drift_of(repeated([9799]), 100) == :spirals
  expect drift_of(repeated([10_200]), 100) == :steady
  expect drift_of(repeated([10_201]), 100) == :improves
}

test "losing money on empty seats isn't a spiral" {
  expect drift_of(repeated([9000]), 60) == :overprotects
  expect drift_of(repeated([0]), 0) == :overprotects
}

test "a loss is put down to whichever fell by the larger share, on a flight of any size" (
  seed: u64,
) {
  var rng = random.new(seed)

  // These are 1% of the opening limits' passengers, and of their average fare.
  (people, cents) = (1 + rng.below(1 << rng.below(25)), 1 + rng.below(1 << rng.below(23)))
  opening = Takings { cents: 100 * people * 100 * cents, passengers: 100 * people }
  for _ in 0..50 {
    percent_flown = rng.below(150)
    percent_paid = if rng.below(3) == 0 { percent_flown } else { 1 + rng.below(150) }
    if percent_flown * percent_paid >= 98 * 100 { continue }

    passengers = percent_flown * people
    last = Takings { cents: passengers * percent_paid * cents, passengers }
    right = if 100 - percent_paid > 100 - percent_flown { Drift.spirals } else { :overprotects }
    expect drift_of_pairs(repeated([(last, opening)], 16 + rng.below(50))) == right
  }
}

test "luck isn't taken for a verdict" {
  expect drift_of(repeated([7000, 11_000]), 100) == :unclear
  expect drift_of(repeated([9000, 11_000]), 100) == :unclear
  expect drift_of(List.filled(15, 9800) + [9799], 100) == :unclear
  expect drift_of(List.filled(15, 10_200) + [10_201], 100) == :unclear

  // With 16 lanes this is 2.1 standard errors past 2%, which isn't enough for so few.
  expect drift_of(repeated([8260, 10_260]), 100) == :unclear
  expect drift_of(repeated([8260, 10_260], 32), 100) == :spirals
}

test "luck isn't taken for a verdict when the change in revenue is close to 2%" {
  // These average 2.1% down, 1.9% down and 2.1% up, and luck could move each by 0.2%.
  cents = each(9790, 9810, 10_210)
  expect drift_of(List.filled(50, cents - 100) + List.filled(50, cents + 100), 100) == :unclear
}

test "a clear loss gets no verdict if luck could decide whether fares or passengers fell more" {
  expect drift_of_lanes(repeated([(8100, 85), (8100, 96)])) == :unclear
  expect drift_of_lanes(repeated([(8100, 84), (8100, 95)])) == :unclear

  // With 16 lanes the fare fell 2.1 standard errors further, which isn't enough for so few.
  expect drift_of_lanes(repeated([(8205, 88), (8205, 99)])) == :unclear
  expect drift_of_lanes(repeated([(8205, 88), (8205, 99)], 32)) == :spirals

  // Luck in the passengers counts, even where every ticket has one price.
  expect drift_of_lanes(repeated([(6000, 75), (6880, 86)])) == :unclear

  // It's no matter whether the average fare rose or fell, if the passengers surely fell further.
  expect drift_of_lanes(repeated([(7000, 65), (7000, 76)])) == :overprotects
  expect drift_of_lanes(repeated([(7000, 70), (7100, 71), (6900, 69)])) == :overprotects
}

// A lane's revenue, which is `mean` on average.
fn lucky(edit rng: random.Rng, mean: Int, spread: F64) -> Int {
  mean + (spread * rng.normal()).round().to_int_clamped(-5000, 5000)
}

// Judges 400 runs whose right verdict is known. A run may say that it needs more lanes, but at most
// one in twenty may be wrong.
fn expect_seldom_wrong<T: Equal>(right: T, unclear: T, judge: fn(edit random.Rng) -> T) {
  var rng = random.new(1), wrong = 0
  for _ in 0..400 {
    verdict = judge(edit rng)
    wrong += Int(verdict != right and verdict != unclear)
  }

  expect wrong <= 20
}

test "the allowance for luck is seldom too small, however few the lanes" {
  (lanes, spread) = (each(1, 2, 3, 8), each(30.0, 300.0))
  var rng = random.new(1), wrong_revenues = 0, wrong_fares = 0
  for _ in 0..400 {
    // Over many lanes, ours would be a little ahead.
    var gap = Gap(), fares = FareGap()
    for _ in 0..lanes {
      cents = lucky(edit rng, 10_010, spread)
      gap.add_lane(cents - 10_000)
      fares.add_lane(Takings { cents, passengers: 100 }, Takings { cents: 10_000, passengers: 100 })
    }

    wrong_revenues += Int(gap.mean() < 0.0 and not gap.is_in_doubt())
    wrong_fares += Int(gap.mean() < 0.0 and not fares.is_in_doubt())
  }

  expect wrong_revenues <= 20 and wrong_fares <= 20
}

test "a verdict on revenue is seldom wrong, however close it is" {
  (mean, right) = each(
    (9790, Drift.spirals),
    (9810, Drift.steady),
    (10_190, Drift.steady),
    (10_210, Drift.improves),
  )

  (lanes, spread) = (each(16, 17, 24, 64), each(30.0, 300.0))
  expect_seldom_wrong(right, Drift.unclear, (edit rng) => {
    drift_of(List.filled_by(lanes, _ => lucky(edit rng, mean, spread)), 100)
  })

  // Enough lanes do settle it.
  var rng = random.new(2)
  expect drift_of(List.filled_by(1000, _ => lucky(edit rng, mean, 30.0)), 100) == right
}

test "a verdict on the average fare is seldom wrong, however close it is" {
  (mean, right) = each((6390, Drift.spirals), (6410, Drift.overprotects))
  (lanes, spread) = (each(16, 17, 24, 64), each(30.0, 300.0))
  expect_seldom_wrong(right, Drift.unclear, (edit rng) => {
    drift_of(List.filled_by(lanes, _ => lucky(edit rng, mean, spread)), 80)
  })

  var rng = random.new(2)
  expect drift_of(List.filled_by(1000, _ => lucky(edit rng, mean, 30.0)), 80) == right
}

test "shocks that touch are one episode, which is followed until the next" {
  expect episodes([false, false]) == []
  expect episodes([true, true, false, false, true, false, true]) == [
    Episode { start: 0, end: 2, next: 4 },
    Episode { start: 4, end: 5, next: 6 },
    Episode { start: 6, end: 7, next: 7 },
  ]
}

test "every recovery is judged in a season that ends a calm spell" (shocked: List<Bool>) {
  for episode in episodes(shocked) {
    for season in episode.start..episode.next {
      expect ends_calm_spell(shocked, season) == (episode.end <= season == episode.next - 1)
    }
  }
}

test "a recovery counts only if it lasts" {
  calm = [i128(1000); 4]
  expect seasons_to_recover([990, 1000, 1200, 990], calm, must_be_level: false) == 0
  expect seasons_to_recover([800, 989, 990, 1000], calm, must_be_level: false) == 2
  expect seasons_to_recover([800, 1000, 800, 1000], calm, must_be_level: false) == 3
  expect seasons_to_recover([1000, 1000, 1000, 989], calm, must_be_level: false) is none
}

test "being level, from 99% to 101% with both ends included, counts only if it lasts" {
  calm = [i128(1000); 4]
  expect seasons_to_recover([990, 1010, 1000, 1010], calm, must_be_level: true) == 0
  expect seasons_to_recover([1011, 989, 990, 1010], calm, must_be_level: true) == 2
  expect seasons_to_recover([800, 1000, 1011, 1000], calm, must_be_level: true) == 3
  expect seasons_to_recover([1000, 1000, 1000, 1011], calm, must_be_level: true) is none
  expect seasons_to_recover([1000, 1000, 1000, 989], calm, must_be_level: true) is none
}

// A method and its twin earn these amounts in every one of 16 lanes.
fn even_lanes(cents: Int, twin: Int) -> Luck<recovery_percent> {
  var luck = Luck.new<recovery_percent>()
  for _ in 0..16 { luck.add_lane(cents, twin) }
  luck
}

test "where the twin earns nothing, nothing is level and anything more is ahead" {
  expect recovery([0, 0], [0, 0], even_lanes(0, 0), :spirals) == :rejoins_spiral(0)
  expect recovery([1, 0], [0, 0], even_lanes(0, 0), :spirals) == :rejoins_spiral(1)
  expect recovery([0, 16], [0, 0], even_lanes(1, 0), :spirals) == :ends_ahead
  expect recovery([0, 16], [0, 0], even_lanes(1, 0), :steady) == :recovers(0)
}

test "catching up is named after the path that's rejoined" {
  (twin, expected) = each(
    (Drift.steady, Recovery.recovers(1)),
    (Drift.improves, Recovery.recovers(1)),
    (Drift.overprotects, Recovery.recovers(1)),
    (Drift.spirals, Recovery.rejoins_spiral(1)),
    (Drift.unclear, Recovery.rejoins_path(1)),
  )

  expect recovery([6400, 8000], [8000, 8000], even_lanes(500, 500), twin) == expected
  expect recovery([8000, 6400], [8000, 8000], even_lanes(400, 500), twin) == :still_behind
}

// One season follows the shock. This takes what a method and its twin earned in each lane.
fn recovery_of_pairs(lanes: [(Int, Int)], twin: Drift) -> Recovery {
  var luck = Luck.new<recovery_percent>()
  for (ours, theirs) in lanes { luck.add_lane(ours, theirs) }
  recovery([lanes.sum(lane => lane.0)], [lanes.sum(lane => lane.1)], luck, twin)
}

// The same, where the twin earned 10,000 in each.
fn recovery_of(lane_revenues: [Int], twin: Drift = :steady) -> Recovery {
  recovery_of_pairs(lane_revenues.map(cents => (cents, 10_000)), twin)
}

test "a verdict on recovery is seldom wrong" {
  (mean, right) = each((9890, Recovery.still_behind), (9910, Recovery.recovers(0)))
  (lanes, spread) = (each(16, 17, 24, 64), each(30.0, 300.0))
  expect_seldom_wrong(right, Recovery.unclear, (edit rng) => {
    recovery_of(List.filled_by(lanes, _ => lucky(edit rng, mean, spread)))
  })

  var rng = random.new(2)
  expect recovery_of(List.filled_by(1000, _ => lucky(edit rng, mean, 30.0))) == right
}

test "a verdict on rejoining is seldom wrong, from either side" {
  (twin, rejoins) =
    each((Drift.spirals, Recovery.rejoins_spiral(0)), (Drift.unclear, Recovery.rejoins_path(0)))

  (mean, right) = each(
    (9890, Recovery.still_behind),
    (9910, rejoins),
    (10_090, rejoins),
    (10_110, Recovery.ends_ahead),
  )

  (lanes, spread) = (each(16, 64), each(30.0, 300.0))
  expect_seldom_wrong(right, Recovery.unclear, (edit rng) => {
    recovery_of(List.filled_by(lanes, _ => lucky(edit rng, mean, spread)), twin)
  })

  var rng = random.new(2)
  expect recovery_of(List.filled_by(1000, _ => lucky(edit rng, mean, 30.0)), twin) == right
}

test "luck near 101% is no matter to a method that isn't in a spiral" {
  lanes = repeated([10_050, 10_150])
  expect recovery_of(lanes, each(Drift.spirals, Drift.unclear)) == :unclear
  expect recovery_of(lanes, each(Drift.steady, Drift.improves, Drift.overprotects)) == :recovers(0)
}

// Draws each lane's revenue and its control's, which average `mean` and 100,000. The gap between
// them has a little luck of its own, and takes on `percent` of the control's.
fn lucky_pairs(edit rng: random.Rng, lanes: Size, mean: Int, percent: Int) -> List<(Int, Int)> {
  List.filled_by(lanes, _ => {
    luck = 10 * lucky(edit rng, 0, 1000.0)
    (lucky(edit rng, mean + luck + luck * percent / 100, 10.0), 100_000 + luck)
  })
}

// Both carry as many passengers, so any loss is a spiral.
fn drift_of_revenues(lanes: [(Int, Int)]) -> Drift {
  drift_of_pairs(lanes.map(((ours, theirs)) => {
    (Takings { cents: ours, passengers: 100 }, Takings { cents: theirs, passengers: 100 })
  }))
}

test "at 2% either way, a verdict is seldom wrong when the control has luck too" {
  (mean, right) = each(
    (97_995, Drift.spirals),
    (98_005, Drift.steady),
    (101_995, Drift.steady),
    (102_005, Drift.improves),
  )

  (lanes, percent) = (each(16, 64), each(-2, -1, 0, 1, 2))
  expect_seldom_wrong(right, Drift.unclear, (edit rng) => {
    drift_of_revenues(lucky_pairs(edit rng, lanes, mean, percent))
  })
}

test "at 1% either way, a verdict on recovery is seldom wrong when the twin has luck too" {
  (mean, right) = each(
    (98_995, Recovery.still_behind),
    (99_005, Recovery.rejoins_spiral(0)),
    (100_995, Recovery.rejoins_spiral(0)),
    (101_005, Recovery.ends_ahead),
  )

  (lanes, percent) = (each(16, 64), each(-2, -1, 0, 1, 2))
  expect_seldom_wrong(right, Recovery.unclear, (edit rng) => {
    recovery_of_pairs(lucky_pairs(edit rng, lanes, mean, percent), :spirals)
  })
}

test "luck that leaves the percentage the same in every lane casts no doubt on it" (seed: u64) {
  var rng = random.new(seed)
  hundredths = List.filled_by(16 + rng.below(50), _ => (1 << 30) + rng.below(1 << 30))
  (percent, drifted, recovered) = each(
    (97, Drift.spirals, Recovery.still_behind),
    (98, Drift.steady, Recovery.still_behind),
    (99, Drift.steady, Recovery.rejoins_spiral(0)),
    (101, Drift.steady, Recovery.rejoins_spiral(0)),
    (102, Drift.steady, Recovery.ends_ahead),
    (103, Drift.improves, Recovery.ends_ahead),
  )

  lanes = hundredths.map(cents => (percent * cents, 100 * cents))
  expect drift_of_revenues(lanes) == drifted and recovery_of_pairs(lanes, :spirals) == recovered
}

test "a lucky sale casts no doubt if a method and its control earn the same in every lane" {
  lanes = List.filled(15, (0, 0)) + [(500, 500)]
  expect drift_of_revenues(lanes) == :steady and recovery_of_pairs(lanes, :steady) == :recovers(0)
}

test "the slight luck of a very large flight still counts between its fare and its passengers" {
  (mean, right) = each((63_999_999_000, Drift.spirals), (64_000_001_000, Drift.overprotects))
  opening = Takings { cents: 100_000_000_000, passengers: 10_000_000 }
  expect_seldom_wrong(right, Drift.unclear, (edit rng) => {
    drift_of_pairs(List.filled_by(16, _ => {
      (Takings { cents: mean + 1000 * lucky(edit rng, 0, 1000.0), passengers: 8_000_000 }, opening)
    }))
  })
}
