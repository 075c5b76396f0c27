// Draws a departure's travelers. One that's too long to hold at once is cut into *legs*.
part of block

// How each of a season's departures is cut up.
data Legs {
  demand: read Demand,
  spans: List<Span>,
  sets: Size,  // How many sets of marks each stretch has.
  size: Size,  // How many stretches each leg has, but for the last.
}

// A leg has at most `max_sets` of marks, unless a single stretch needs more.
fn Legs.new(demand: Demand, max_sets: Size) -> Legs {
  (spans, sets) = (demand.spans(), demand.sets())
  size = (max_sets / sets).clamp(1, spans.size)
  Legs { demand, spans, sets, size }
}

inline fn Legs.spans_from(self, first: Size) -> [Span] { @spans[first..].first_items(@size) }

// Some of a departure's stretches, in a row, and their travelers.
data Leg {
  demand: read Demand,
  spans: [Span],
  sets: Size,
  marks: [Marks],
  is_first: Bool,
  is_last: Bool,
  block: ProofOnly<Block>,
  departure: ProofOnly<u32>,
}

// Whether it has the travelers that its block meets in its departure.
spec fn Leg.is_drawn(self) -> Bool {
  @block.meets(@demand, @departure, @spans, @sets, @marks, @spans.size)
}

// Whether the first `count` stretches have the travelers that each lane of a block meets in one
// departure. Nothing about the methods comes into it.
spec fn Block.meets(
  self,
  demand: Demand,
  departure: u32,
  spans: [Span],
  sets: Int,
  marks: [Marks],
  count: Int,
) -> Bool {
  0 <= sets
    and count <= spans.size
    and count * sets <= marks.size
    and @first_lane <= (1 << 32) - lanes
    and every at in 0..count {
      every k in 0..lanes {
        stream = Stream(@seed, u32(@first_lane + k), departure)
        demand.shows(spans[at], marks[at * sets..(at + 1) * sets], k, stream)
      }
    }
}

// Fills `marks` with the travelers of the leg that starts with the stretch `first`.
fn Block.draw_leg(
  self,
  legs: Legs,
  departure: u32,
  first: Size,
  edit draws: Draws,
  edit marks: [Marks],
  edit watcher: any Watcher,
) {
  (demand, spans, sets) = (legs.demand, legs.spans_from(first), legs.sets)
  streams = Streams(@seed, @first_lane, departure)
  for at, span in spans {
    invariant @meets(demand, departure, spans, sets, marks, at)

    demand.draw(streams, span, edit draws, edit marks.chunk(at, sets))
    watcher.see_travelers(demand.stretch(span, marks.chunk(at, sets)))
  }
}

// Reads what `draw_leg` left in `marks`.
inline fn Block.leg(self, legs: Legs, departure: u32, first: Size, marks: [Marks]) -> Leg {
  spans = legs.spans_from(first)
  Leg {
    demand: legs.demand,
    spans,
    sets: legs.sets,
    marks: marks[..spans.size * legs.sets],
    is_first: first == 0,
    is_last: first + spans.size == legs.spans.size,
    block: proof_only(self),
    departure: proof_only(departure),
  }
}
