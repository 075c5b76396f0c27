// Draws the travelers of 64 lanes at once, a stretch of moments at a time.
part of market

// One departure's stream in each lane. Row i has lanes i, i + 4, i + 8 and so on, which is the
// order that's cheapest to pack into bytes.
pub type Streams { counters: [[u32; 16]; 4], strides: [[u32; 16]; 4] }

pub spec fn Streams.lane(self, k: Int) -> Stream {
  at = k.clamp(0, lanes - 1)
  Stream { counter: @counters[at % 4][at / 4], stride: @strides[at % 4][at / 4] }
}

pub simd fn Streams.new(seed: u64, first_lane: u32, departure: u32) -> Streams {
  require first_lane <= (1 << 32) - lanes
  claim every k in 0..lanes {
    result.lane(k) == Stream(seed, u32(first_lane + k), departure)
  }

  var streams = Streams { counters: [[0; 16]; 4], strides: [[0; 16]; 4] }
  for row in 0..4 {
    for k in 0..16 {
      stream = Stream(seed, first_lane + u32(4 * k + row), departure)
      (streams.counters[row][k], streams.strides[row][k]) = (stream.counter, stream.stride)
    }
  }

  streams
}

inline fn Streams.after(self, moments: Size) -> Streams {
  claim every k in 0..lanes { result.lane(k) == @lane(k).after(moments) } by {
    a_counter_wraps(@lane(k), moments)
  }

  var later = copy self
  for row in 0..4 {
    for k in 0..16 {
      later.counters[row][k] = @counters[row][k] +% @strides[row][k] *% u32.wrap(moments)
    }
  }

  later
}

// Moves on a moment, and returns the first half of each lane's hash.
inline fn Streams.start_hashes(edit self) -> [[u32; 16]; 4] {
  claim every k in 0..lanes { @lane(k) == (old self).lane(k).after(1) } by {
    a_counter_wraps((old self).lane(k), 1)
  }

  claim every k in 0..lanes { result[k % 4][k / 4] == start_hash(@lane(k).counter) }

  var started = [[u32(0); 16]; 4]
  for row in 0..4 {
    for k in 0..16 {
      @counters[row][k] = @counters[row][k] +% @strides[row][k]
      started[row][k] = start_hash(@counters[row][k])
    }
  }

  started
}

// The top two bytes of a moment's draw, in each lane.
data Keys { first: Bytes, second: Bytes }

spec fn Keys.are_of(self, k: Int, draw: u32) -> Bool {
  0 <= k < lanes and @first[k] == bucket_of(draw) and @second[k] == second_byte(u8.wrap(draw >> 15))
}

inline fn Keys.of(started: [[u32; 16]; 4]) -> Keys {
  claim every k in 0..lanes { result.are_of(k, finish_hash(started[k % 4][k / 4]) >> 1) }

  var evens = [u16(0); 32], odds = [u16(0); 32]
  var hashes = [[u32(0); 16]; 4]
  for row in 0..4 {
    for k in 0..16 { hashes[row][k] = finish_hash(started[row][k]) }
  }

  for k in 0..16 {
    (evens[2 * k], evens[2 * k + 1]) = (u16(hashes[0][k] >> 16), u16(hashes[2][k] >> 16))
  }

  for k in 0..16 {
    (odds[2 * k], odds[2 * k + 1]) = (u16(hashes[1][k] >> 16), u16(hashes[3][k] >> 16))
  }

  var first = [u8(0); lanes], second = [u8(0); lanes]
  for k in 0..32 {
    (first[2 * k], first[2 * k + 1]) = (u8(evens[k] >> 8), u8(odds[k] >> 8))
  }

  for k in 0..32 {
    (second[2 * k], second[2 * k + 1]) = (u8.wrap(evens[k]), u8.wrap(odds[k]))
  }

  for k in 0..lanes { second[k] = second_byte(second[k]) }
  Keys { first, second }
}

// A lane's draw in one of the next moments, counting from 0.
fn Streams.draw(self, lane: Size, moment: Size) -> u32 {
  claim result == @lane(lane).draw(moment)

  (row, k) = (lane % 4, lane / 4)
  Stream { counter: @counters[row][k], stride: @strides[row][k] }.draw_in(moment)
}

// Where a stretch lies in a departure. It starts `first` moments into its period.
pub data Span { period: Size, first: Size, moments: u8, ends_period: Bool }

// Cuts a departure into stretches.
pub fn Demand.spans(self) -> List<Span> {
  // Each starts where the one before it ended, and the last ends the last period.
  claim if @moments > 0 { @run_up_to(result, @periods.size, 0) }

  var spans = List<Span>()
  for period in 0..@periods.size {
    for first in 0..@moments by max_moments {
      invariant if first < @moments {
        @run_up_to(spans, period, first)
      } else {
        @moments == 0 or @run_up_to(spans, period + 1, 0)
      }

      moments = u8(min(max_moments, @moments - first))
      spans.push(Span { period, first, moments, ends_period: first + moments == @moments })
    }
  }

  spans
}

spec fn Span.next(self) -> (Int, Int) {
  if @ends_period { (@period + 1, 0) } else { (@period, @first + @moments) }
}

spec fn Demand.run_up_to(self, spans: [Span], period: Int, first: Int) -> Bool {
  (spans.last()?.next() else (0, 0)) == (period, first) and every at, span in spans {
    (span.period, span.first) == (if at == 0 { (0, 0) } else { spans[at - 1].next() })
      and span.moments > 0
      and span.first + span.moments <= @moments
      and span.ends_period == (span.first + span.moments == @moments)
  }
}

// How many sets of marks a stretch can need.
pub fn Demand.sets(self) -> Size { @fares + (@floors.map(floors => floors.size).max() else 0) }

// Reads what `draw` left in `marks`.
pub inline fn Demand.stretch(self, span: Span, marks: [Marks]) -> Stretch {
  Stretch {
    moments: span.moments,
    floors: @floors[span.period],
    affords: marks[..@fares],
    insists: marks[@fares..],
  }
}

fn floors_of(bands: [Band]) -> List<u8> {
  claim booking.are_in_order(result)
  claim every band in bands {
    band.traveler.cheapest == 0 or result.has(band.traveler.cheapest)
  }

  Set.of(bands.map(band => band.traveler.cheapest)).keys().filter(fare => fare > 0).sorted()
}

// The space in which a stretch is drawn.
pub type Draws { slots: [Bytes; max_moments] }

pub fn Draws.new() -> Draws { Draws { slots: [[0; lanes]; max_moments] } }

// Whether a lane of `marks` stands for the travelers that a stream brings in a stretch.
pub spec fn Demand.shows(self, span: Span, marks: [Marks], lane: Int, stream: Stream) -> Bool {
  span.period < @periods.size
    and @fares <= marks.size
    and @stretch(span, marks).shows(lane, @arrivals(stream, span.period, span.first, span.moments))
}

// Fills `marks` with the travelers of one stretch.
pub simd fn Demand.draw(
  self,
  streams: Streams,
  span: Span,
  edit space: Draws,
  edit marks: [Marks],
) {
  // Each lane gets the travelers that it would alone, whatever was in `space` and `marks` before.
  claim every k in 0..lanes { @shows(span, marks, k, streams.lane(k)) }

  simd512.enable()

  moments = Int(span.moments)
  edit sets = marks[..@fares + @floors[span.period].size]
  coming = streams.after(span.period * @moments + span.first)
  spec floors = @floors[span.period]
  spec sorters = @sorters[span.period]
  for at, sorter in @sorters[span.period] {
    invariant at == 0 or every set, drawn in sets {
      has_drawn(drawn, sorters[..at], coming, moments, set, @fares, floors)
    }

    sorter.sort(coming, edit space.slots[..moments])

    // Nobody comes after the stretch's end, as nobody does after a sorter's last slot.
    space.slots[moments..].fill([u8(sorter.last_draws.size); lanes])
    spec before = sets
    sorter.write(space.slots, at > 0, edit sets)
    prove every set, drawn in sets {
      has_drawn(drawn, sorters[..at + 1], coming, moments, set, @fares, floors)
    } by {
      a_sorter_adds_its_share(
        sorters,
        at,
        coming,
        space.slots,
        moments,
        before[set],
        drawn,
        set,
        @fares,
        floors,
      )
    }
  }

  for edit set in sets { set.recount() }

  prove every k in 0..lanes { @shows(span, marks, k, streams.lane(k)) } by {
    the_marks_show_the_arrivals(self, span, marks, coming, k, streams.lane(k))
  }
}
