// Why a stream can skip ahead with one wrapping multiplication.
part of market

proof fn a_counter_wraps(stream: Stream, moments: Int) {
  require 0 <= moments <= 1 << 60
  claim stream.after(moments) == Stream {
    counter: stream.counter +% stream.stride *% u32.wrap(moments),
    stride: stream.stride,
  }
}
