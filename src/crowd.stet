// Draws the travelers of 64 lanes at once, a stretch of moments at a time.
part of market

// One departure's stream in each lane.
pub type Streams { counters: [u32; lanes], strides: [u32; lanes] }

pub simd fn Streams.new(seed: u64, first_lane: u32, departure: u32) -> Streams {
  var streams = Streams { counters: [0; lanes], strides: [0; lanes] }
  for k in 0..lanes {
    stream = Stream(seed, first_lane + u32(k), departure)
    (streams.counters[k], streams.strides[k]) = (stream.counter, stream.stride)
  }

  streams
}

// Where a stretch lies in a departure. It starts `first` moments into its period.
pub data Span { period: Size, first: Size, moments: u8 }

// Cuts a departure into stretches.
pub fn Demand.spans(self) -> List<Span> {
  var spans = List<Span>()
  for period in 0..@periods.size {
    for first in 0..@moments by max_moments {
      spans.push(Span { period, first, moments: u8(min(max_moments, @moments - first)) })
    }
  }

  spans
}

// How many sets of marks a stretch can need.
pub fn Demand.sets(self) -> Size { @fares + (@floors.map(floors => floors.size).max() else 0) }

// Reads what `draw` left in `marks`.
pub inline fn Demand.stretch(self, span: Span, marks: [Marks]) -> Stretch {
  Stretch {
    moments: span.moments,
    floors: @floors[span.period],
    affords: marks[..@fares],
    insists: marks[@fares..],
  }
}

fn floors_of(bands: [Band]) -> List<u8> {
  Set.of(bands.map(band => band.traveler.cheapest)).keys().filter(fare => fare > 0).sorted()
}

// Fills `marks` with the travelers of one stretch.
pub simd fn Demand.draw(self, streams: Streams, span: Span, edit marks: [Marks]) {
  simd512.enable()

  marks.fill(Marks.empty())
  for moment in 0..Int(span.moments) {
    steps = u32.wrap(span.period * @moments + span.first + moment + 1)
    var drawn = [u32(0); lanes], codes = [u32(0); lanes]
    for k in 0..lanes {
      drawn[k] = draw_at(streams.counters[k] +% streams.strides[k] *% steps)
    }

    // The first band that matches is written last.
    for band in reverse @periods[span.period] {
      code = (u32(band.traveler.cheapest) << 8) | band.traveler.reach
      for k in 0..lanes {
        codes[k] = if drawn[k] < band.below { code } else { codes[k] }
      }
    }

    var cheapest = [u8(0); lanes], reach = [u8(0); lanes]
    for k in 0..lanes {
      (cheapest[k], reach[k]) = (u8.wrap(codes[k] >> 8), u8.wrap(codes[k]))
    }

    bit = u8(1) << (moment % 8)
    for fare in 0..u8(@fares) {
      edit row = marks[fare].bits[moment / 8]
      for k in 0..lanes {
        row[k] |= if reach[k] > fare { bit } else { 0 }
      }
    }

    for at, floor in @floors[span.period] {
      edit row = marks[@fares + at].bits[moment / 8]
      for k in 0..lanes {
        row[k] |= if cheapest[k] >= floor { bit } else { 0 }
      }
    }
  }

  for edit set in marks { set.recount() }
}
