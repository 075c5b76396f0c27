// A set of moments in each of 64 lanes, with a bit for each moment.
//
// It answers two questions without a pass over the moments: how many marks come before a moment,
// and when a given number of them have come.
pub const lanes = 64

// The most moments that a set has. It's the default length of a period, and a count fits in a byte.
pub const max_moments = 120

pub const rows = max_moments / 8

pub type Bytes = [u8; lanes]

// Bit j of `bits[row]` is moment 8 * row + j. Four rows make a word, and `through[word]` counts the
// marks up to that word's end.
pub data Marks { through: [Bytes; 4], bits: [Bytes; rows] }

pub fn Marks.empty() -> Marks { Marks { through: [[0; lanes]; 4], bits: [[0; lanes]; rows] } }

// Brings `through` up to date with `bits`.
pub inline fn Marks.recount(edit self) {
  var count = [u8(0); lanes]
  for row in 0..rows {
    for k in 0..lanes { count[k] += ones(@bits[row][k]) }
    if row % 4 == 3 or row == rows - 1 { @through[row / 4] = count }
  }
}

pub inline fn Marks.total(self, lane: Lane) -> u8 { @through[3][lane] }

// Counts each lane's marks before its moment, which is at most `max_moments`.
pub inline fn Marks.count_before(self, moments: Bytes) -> Bytes {
  var counts = [u8(0); lanes]
  for k in 0..lanes {
    word = @word(k, moments[k] & 64 != 0, moments[k] & 32 != 0)
    at = Int(moments[k] & 63)
    in_word = ones(word.bytes[0] & earlier[0][at])
      + ones(word.bytes[1] & earlier[1][at])
      + (ones(word.bytes[2] & earlier[2][at]) + ones(word.bytes[3] & earlier[3][at]))
    counts[k] = word.before + in_word
  }

  counts
}

// Returns how many moments it takes each lane to reach its count of marks. The answer means nothing
// in a lane whose count is 0, or is above its total.
pub inline fn Marks.moments_to_reach(self, counts: Bytes) -> Bytes {
  var moments = [u8(0); lanes]
  for k in 0..lanes {
    // Each step halves the moments that are left to search.
    is_late = @through[1][k] < counts[k]
    is_odd = (if is_late { @through[2][k] } else { @through[0][k] }) < counts[k]
    word = @word(k, is_late, is_odd)
    var search = Search { skipped: if is_late { 64 } else { 0 }, wanted: counts[k] - word.before }
    search.skipped = if is_odd { search.skipped + 32 } else { search.skipped }

    is_high = search.skips(16, ones(word.bytes[0]) + ones(word.bytes[1]))
    first = if is_high { word.bytes[2] } else { word.bytes[0] }
    second = if is_high { word.bytes[3] } else { word.bytes[1] }
    byte = if search.skips(8, ones(first)) { second } else { first }
    nibble = if search.skips(4, ones(byte & 15)) { byte >> 4 } else { byte & 15 }
    moments[k] = search.skipped + nibble_moments[Int(((nibble << 2) | (search.wanted & 3)) & 63)]
  }

  moments
}

type Lane = Int where 0 <= it < lanes

// 32 of a lane's moments, and how many marks come before them.
data Word { before: u8, bytes: [u8; 4] }

inline fn Marks.word(self, k: Lane, is_late: Bool, is_odd: Bool) -> Word {
  Word {
    before: choose(is_late, is_odd, 0, @through[0][k], @through[1][k], @through[2][k]),
    bytes: [
      choose(is_late, is_odd, @bits[0][k], @bits[4][k], @bits[8][k], @bits[12][k]),
      choose(is_late, is_odd, @bits[1][k], @bits[5][k], @bits[9][k], @bits[13][k]),
      choose(is_late, is_odd, @bits[2][k], @bits[6][k], @bits[10][k], @bits[14][k]),
      choose(is_late, is_odd, @bits[3][k], @bits[7][k], @bits[11][k], 0),
    ],
  }
}

inline fn choose(is_late: Bool, is_odd: Bool, a: u8, b: u8, c: u8, d: u8) -> u8 {
  early = if is_odd { b } else { a }
  late = if is_odd { d } else { c }
  if is_late { late } else { early }
}

// A search for the `wanted`th mark after the first `skipped` moments.
data Search { skipped: u8, wanted: u8 }

// Moves past the next `moments`, if their `marks` are too few.
inline fn Search.skips(edit self, moments: u8, marks: u8) -> Bool {
  is_beyond = marks < @wanted
  @wanted = if is_beyond { @wanted - marks } else { @wanted }
  @skipped = if is_beyond { @skipped + moments } else { @skipped }
  is_beyond
}

inline fn ones(byte: u8) -> u8 { u8(byte.count_ones()) }

// `earlier[byte][moment % 64]` has the bits of a word's byte that come before the moment.
const earlier: [[u8; 64]; 4] = earlier_bits()

fn earlier_bits() -> [[u8; 64]; 4] {
  var bits = [[u8(0); 64]; 4]
  for byte in 0..4 {
    for moment in 0..64 {
      bits[byte][moment] = u8.wrap(((1 << (moment % 32)) - 1) >> (8 * byte))
    }
  }

  bits
}

// `nibble_moments[4 * nibble + count % 4]` is how many of a nibble's bits it takes to reach a
// count.
const nibble_moments: [u8; 64] = moments_in_nibbles()

fn moments_in_nibbles() -> [u8; 64] {
  var moments = [u8(0); 64]
  for nibble in 0..16 {
    for bit in reverse 0..4 {
      count = (nibble % (2 << bit)).count_ones()
      if count > 0 { moments[4 * nibble + count % 4] = u8(bit + 1) }
    }
  }

  moments
}
