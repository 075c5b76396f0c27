// Why a stream can skip ahead with one wrapping multiplication.
part of market

proof fn a_counter_wraps(stream: Stream, moments: Int) {
  require 0 <= moments <= 1 << 60
  claim stream.after(moments) == Stream {
    counter: stream.counter +% stream.stride *% u32.wrap(moments),
    stride: stream.stride,
  }
}

proof fn moments_add_up(stream: Stream, first: Int, second: Int) {
  require first >= 0, second >= 0
  claim stream.after(first).after(second) == stream.after(first + second)
}
