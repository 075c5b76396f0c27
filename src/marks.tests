import random

// Lane k has each moment marked with a chance of k in 63, so one is empty and one is full.
test "a set of marks counts the same as a pass over its moments" {
  var rng = random.new(u64(each(1..=3))), marks = Marks.empty()
  var running = List.filled(max_moments + 1, [u8(0); lanes])
  for moment in 0..max_moments {
    for k in 0..lanes {
      bit = u8(rng.below(63) < k)
      marks.bits[moment / 8][k] |= bit << (moment % 8)
      running[moment + 1][k] = running[moment][k] + bit
    }
  }

  marks.recount()
  for k in 0..lanes { expect marks.total(k) == running[max_moments][k] }
  for moment, counts in running {
    expect marks.count_before([u8(moment); lanes]) == counts
    for k, reached in marks.moments_to_reach(counts) {
      if counts[k] > 0 {
        expect running.find_where(row => row[k] == counts[k]) == Int(reached)
      }
    }
  }
}
