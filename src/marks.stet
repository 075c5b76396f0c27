// A set of moments in each of 64 lanes, with a bit for each moment.
//
// It answers two questions without a pass over the moments: how many marks come before a moment,
// and when a given number of them have come.
part proofs/marks

pub const lanes = 64

// The most moments that a set has. It's the default length of a period, and a count fits in a byte.
pub const max_moments = 120

pub const rows = max_moments / 8

pub type Bytes = [u8; lanes]

// Bit j of `bits[row]` is moment 8 * row + j. Four rows make a word, and `through[word]` counts the
// marks up to that word's end.
pub data Marks { through: [Bytes; 4], bits: [Bytes; rows] }

pub fn Marks.empty() -> Marks { Marks { through: [[0; lanes]; 4], bits: [[0; lanes]; rows] } }

pub spec fn Marks.has(self, lane: Int, moment: Int) -> Bool {
  0 <= lane < lanes and 0 <= moment < max_moments and has_bit(@bits[moment / 8][lane], moment % 8)
}

// How many of a lane's first `moments` are marked.
pub spec fn Marks.count(self, lane: Int, moments: Int) -> Int {
  decreases moments
  claim 0 <= result <= max(moments, 0)

  if moments <= 0 { 0 } else { @count(lane, moments - 1) + Int(@has(lane, moments - 1)) }
}

// Whether `through` is up to date in a lane.
pub spec fn Marks.is_counted(self, lane: Int) -> Bool {
  0 <= lane < lanes
    and @through[0][lane] == @count(lane, 32)
    and @through[1][lane] == @count(lane, 64)
    and @through[2][lane] == @count(lane, 96)
    and @through[3][lane] == @count(lane, max_moments)
}

// Whether it takes exactly these `moments` for a lane to have `count` marks.
pub spec fn Marks.reaches(self, lane: Int, count: Int, moments: Int) -> Bool {
  1 <= moments <= max_moments and @count(lane, moments) == count and @has(lane, moments - 1)
}

// Brings `through` up to date with `bits`.
pub inline fn Marks.recount(edit self) {
  claim @bits == old @bits
  claim every k in 0..lanes { @is_counted(k) }

  var count = [u8(0); lanes]
  for row in 0..rows {
    invariant every k in 0..lanes { count[k] == (old self).count(k, 8 * row) }
    invariant every word in 0..4 {
      every k in 0..lanes {
        if word < row / 4 or row == rows {
          @through[word][k] == (old self).count(k, min(32 * word + 32, max_moments))
        }
      }
    }

    prove every k in 0..lanes {
      (old self).count(k, 8 * row + 8) == (old self).count(k, 8 * row) + ones(@bits[row][k])
    } by {
      counts_a_row(old self, k, row)
    }

    for k in 0..lanes { count[k] += ones(@bits[row][k]) }
    if row % 4 == 3 or row == rows - 1 { @through[row / 4] = count }
  }
}

pub inline fn Marks.total(self, lane: Lane) -> u8 { @through[3][lane] }

// Counts each lane's marks before its moment, which is at most `max_moments`.
pub inline fn Marks.count_before(self, moments: Bytes) -> Bytes {
  claim every k in 0..lanes {
    if @is_counted(k) and moments[k] <= max_moments { result[k] == @count(k, moments[k]) }
  }

  var counts = [u8(0); lanes]
  for k in 0..lanes { counts[k] = @count_in_lane(k, moments[k]) }
  counts
}

inline fn Marks.count_in_lane(self, k: Lane, moment: u8) -> u8 {
  claim if @is_counted(k) and moment <= max_moments { result == @count(k, moment) }

  word = @word(k, moment & 64 != 0, moment & 32 != 0)
  proof counts_in_a_word(self, k, moment & 64 != 0, moment & 32 != 0, moment % 32)
  word.before + word.count_before(moment)
}

// Returns how many moments it takes each lane to reach its count of marks. The answer means nothing
// in a lane whose count is 0, or is above its total.
pub inline fn Marks.moments_to_reach(self, counts: Bytes) -> Bytes {
  claim every k in 0..lanes {
    if @is_counted(k) and 0 < counts[k] <= @total(k) { @reaches(k, counts[k], result[k]) }
  }

  var moments = [u8(0); lanes]
  for k in 0..lanes { moments[k] = @reach_in_lane(k, counts[k]) }
  moments
}

// Each step halves the moments that are left to search.
inline fn Marks.reach_in_lane(self, k: Lane, count: u8) -> u8 {
  claim if @is_counted(k) and 0 < count <= @total(k) { @reaches(k, count, result) }

  is_late = @through[1][k] < count
  is_odd = (if is_late { @through[2][k] } else { @through[0][k] }) < count
  word = @word(k, is_late, is_odd)
  var search = Search { skipped: if is_late { 64 } else { 0 }, wanted: count - word.before }
  search.skipped = if is_odd { search.skipped + 32 } else { search.skipped }

  moments = word.finish(search)
  proof counts_in_a_word(self, k, is_late, is_odd, 32)
  prove if @is_counted(k) and 0 < count <= @total(k) { @reaches(k, count, moments) } by {
    counts_in_a_word(self, k, is_late, is_odd, moments - search.skipped)
    counts_in_a_word(self, k, is_late, is_odd, moments - search.skipped - 1)
  }

  moments
}

type Lane = Int where 0 <= it < lanes

// 32 of a lane's moments, and how many marks come before them.
data Word { before: u8, bytes: [u8; 4] }

inline fn Marks.word(self, k: Lane, is_late: Bool, is_odd: Bool) -> Word {
  Word {
    before: choose(is_late, is_odd, 0, @through[0][k], @through[1][k], @through[2][k]),
    bytes: [
      choose(is_late, is_odd, @bits[0][k], @bits[4][k], @bits[8][k], @bits[12][k]),
      choose(is_late, is_odd, @bits[1][k], @bits[5][k], @bits[9][k], @bits[13][k]),
      choose(is_late, is_odd, @bits[2][k], @bits[6][k], @bits[10][k], @bits[14][k]),
      choose(is_late, is_odd, @bits[3][k], @bits[7][k], @bits[11][k], 0),
    ],
  }
}

// Counts the word's marks before a moment that's in it.
inline fn Word.count_before(self, moment: u8) -> u8 {
  claim result == @count(moment % 32)

  at = Int(moment & 63)
  proof masks_a_byte(@bytes[0], 0, at)
  proof masks_a_byte(@bytes[1], 1, at)
  proof masks_a_byte(@bytes[2], 2, at)
  proof masks_a_byte(@bytes[3], 3, at)
  ones(@bytes[0] & earlier[0][at])
    + ones(@bytes[1] & earlier[1][at])
    + (ones(@bytes[2] & earlier[2][at]) + ones(@bytes[3] & earlier[3][at]))
}

// Finishes a search that has come to the word's start.
inline fn Word.finish(self, start: Search) -> u8 {
  claim if 0 < start.wanted <= @count(32) {
    0 < result - start.skipped <= 32
      and @count(result - start.skipped) == start.wanted
      and @count(result - start.skipped - 1) == start.wanted - 1
  }

  var search = copy start
  is_high = search.skips(16, ones(@bytes[0]) + ones(@bytes[1]))
  first = if is_high { @bytes[2] } else { @bytes[0] }
  second = if is_high { @bytes[3] } else { @bytes[1] }
  byte = if search.skips(8, ones(first)) { second } else { first }
  finish_in_byte(byte, search)
}

inline fn finish_in_byte(byte: u8, start: Search) -> u8 {
  claim if 0 < start.wanted <= ones(byte) {
    0 < result - start.skipped <= 8
      and low_ones(byte, result - start.skipped) == start.wanted
      and low_ones(byte, result - start.skipped - 1) == start.wanted - 1
  }

  var search = copy start
  nibble = if search.skips(4, ones(byte & 15)) { byte >> 4 } else { byte & 15 }
  search.skipped + nibble_moments[Int(((nibble << 2) | (search.wanted & 3)) & 63)]
}

inline fn choose(is_late: Bool, is_odd: Bool, a: u8, b: u8, c: u8, d: u8) -> u8 {
  early = if is_odd { b } else { a }
  late = if is_odd { d } else { c }
  if is_late { late } else { early }
}

// A search for the `wanted`th mark after the first `skipped` moments.
data Search { skipped: u8, wanted: u8 }

// Moves past the next `moments`, if their `marks` are too few.
inline fn Search.skips(edit self, moments: u8, marks: u8) -> Bool {
  is_beyond = marks < @wanted
  @wanted = if is_beyond { @wanted - marks } else { @wanted }
  @skipped = if is_beyond { @skipped + moments } else { @skipped }
  is_beyond
}

inline fn ones(byte: u8) -> u8 {
  claim result == low_ones(byte, 8)

  u8(byte.count_ones())
}

// `earlier[byte][moment % 64]` has the bits of a word's byte that come before the moment.
const earlier: [[u8; 64]; 4] = earlier_bits()

fn earlier_bits() -> [[u8; 64]; 4] {
  var bits = [[u8(0); 64]; 4]
  for byte in 0..4 {
    for moment in 0..64 {
      bits[byte][moment] = u8.wrap(((1 << (moment % 32)) - 1) >> (8 * byte))
    }
  }

  bits
}

// `nibble_moments[4 * nibble + count % 4]` is how many of a nibble's bits it takes to reach a
// count.
const nibble_moments: [u8; 64] = moments_in_nibbles()

fn moments_in_nibbles() -> [u8; 64] {
  var moments = [u8(0); 64]
  for nibble in 0..16 {
    for bit in reverse 0..4 {
      count = (nibble % (2 << bit)).count_ones()
      if count > 0 { moments[4 * nibble + count % 4] = u8(bit + 1) }
    }
  }

  moments
}
