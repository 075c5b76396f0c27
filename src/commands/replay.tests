// What `replay` prints, and that its lanes are those of the other commands.
import server/scenarios
import ../figures { money }
import ../main { output_on }
import ../market { Market }
import ../replay
import ../samples

test "replay prints a lane's seasons" with scenarios {
  expect output_on(samples.certain, "replay flight raw 7") == """
    Lane 7 of raw, with seed 1
    Seats sold at each fare

    Season  Saver  Full  High payers expected    Revenue
         1      2     8                   8.0  $1,800.00
         2      0     0                   4.0      $0.00
         3      6     4                   4.0  $1,400.00
         4      6     4                   4.0  $1,400.00

    Total revenue: $4,600.00

    """
}

test "replay prints one season's limits" with scenarios {
  expect output_on(samples.certain, "replay flight raw 7 --season 3 --seed 9") == """
    Lane 7 of raw, with seed 9, in season 3
    Seats sold at each fare, and in brackets how many passengers close it

    Departure  Period  Saver    Full    Revenue
            1       1  6 (6)  0 (10)
                    2  0 (6)  4 (10)  $1,400.00

    Season's revenue: $1,400.00

    """
}

fn replayed_revenues(seed: u64, number: u32) -> List<i128> {
  small = samples.read(samples.small)
  lane = replay.Lane { seed, number, method: small.methods[0] }
  replay.run(small, Market(small), lane, (_, _) => {}).map(totals => totals.revenue)
}

fn total_of(revenues: [i128]) -> Text { money(revenues.sum(cents => Int(cents))) }

test "each command uses the seed and the lane that it's given" with scenarios {
  first = replayed_revenues(9, 0)
  expect total_of(first) != total_of(replayed_revenues(1, 0))
  expect output_on(samples.small, "run flight --lanes 1 --seed 9").contains(total_of(first))
  rows = output_on(samples.small, "csv flight --lanes 1 --seed 9")
  for season, cents in first { expect rows.contains("raw,{season + 1},3,{cents},") }

  last = total_of(replayed_revenues(9, u32.max_value()))
  expect output_on(samples.small, "replay flight raw 4294967295 --seed 9").ends_with("{last}\n")
}
