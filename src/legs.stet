// Draws a departure's travelers. One that's too long to hold at once is cut into *legs*.
part of block

// Some of a departure's stretches, in a row, and their travelers.
data Leg {
  spans: [Span],
  sets: Size,  // How many of the marks each stretch has.
  marks: [Marks],
  is_first: Bool,
  is_last: Bool,
}

// Whether the first `count` stretches have the travelers that each lane of a block meets in one
// departure. Nothing about the methods comes into it.
spec fn Block.meets(
  self,
  demand: Demand,
  departure: u32,
  spans: [Span],
  sets: Int,
  marks: [Marks],
  count: Int,
) -> Bool {
  0 <= sets
    and count <= spans.size
    and count * sets <= marks.size
    and @first_lane <= (1 << 32) - lanes
    and every at in 0..count {
      every k in 0..lanes {
        stream = Stream(@seed, u32(@first_lane + k), departure)
        demand.shows(spans[at], marks[at * sets..(at + 1) * sets], k, stream)
      }
    }
}
