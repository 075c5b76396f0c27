// Why counting a word's bits counts its moments.
part of marks

// How many of a byte's lowest `bits` are set.
spec fn low_ones(byte: u8, bits: Int) -> Int {
  opaque

  claim if bits <= 0 { result == 0 }
  claim 0 <= result <= 8

  Int(bits > 0 and has_bit(byte, 0))
    + Int(bits > 1 and has_bit(byte, 1))
    + Int(bits > 2 and has_bit(byte, 2))
    + Int(bits > 3 and has_bit(byte, 3))
    + Int(bits > 4 and has_bit(byte, 4))
    + Int(bits > 5 and has_bit(byte, 5))
    + Int(bits > 6 and has_bit(byte, 6))
    + Int(bits > 7 and has_bit(byte, 7))
}

// How many of a word's first `moments` are marked.
spec fn Word.count(self, moments: Int) -> Int {
  low_ones(@bytes[0], moments)
    + low_ones(@bytes[1], moments - 8)
    + low_ones(@bytes[2], moments - 16)
    + low_ones(@bytes[3], moments - 24)
}

proof fn a_byte_has_eight_bits(byte: u8, bits: Int) {
  about low_ones(byte, bits)
  claim if bits >= 8 { low_ones(byte, bits) == low_ones(byte, 8) }
}

proof fn masks_a_byte(byte: u8, place: Int, at: Int) {
  require 0 <= place < 4, 0 <= at < 64
  claim ones(byte & earlier[place][at]) == low_ones(byte, at % 32 - 8 * place)
}

// A row after the last one has no marks.
proof fn counts_in_a_row(marks: Marks, k: Lane, row: Int, bits: Int) {
  require 0 <= row, 0 <= bits <= 8
  claim marks.count(k, 8 * row + bits)
    == marks.count(k, 8 * row) + low_ones(if row < rows { marks.bits[row][k] } else { 0 }, bits)
  decreases bits

  if bits > 0 { counts_in_a_row(marks, k, row, bits - 1) }
}

proof fn counts_a_row(marks: Marks, k: Lane, row: Int) {
  require 0 <= row < rows
  claim marks.count(k, 8 * row + 8) == marks.count(k, 8 * row) + ones(marks.bits[row][k])

  counts_in_a_row(marks, k, row, 8)
}

proof fn counts_in_a_word(marks: Marks, k: Lane, is_late: Bool, is_odd: Bool, moments: Int) {
  require 0 <= moments <= 32
  claim marks.count(k, 64 * Int(is_late) + 32 * Int(is_odd) + moments)
    == marks.count(k, 64 * Int(is_late) + 32 * Int(is_odd))
      + marks.word(k, is_late, is_odd).count(moments)

  first = 8 * Int(is_late) + 4 * Int(is_odd)

  counts_in_a_row(marks, k, first, moments.clamp(0, 8))
  counts_in_a_row(marks, k, first + 1, (moments - 8).clamp(0, 8))
  counts_in_a_row(marks, k, first + 2, (moments - 16).clamp(0, 8))
  counts_in_a_row(marks, k, first + 3, (moments - 24).clamp(0, 8))
}
