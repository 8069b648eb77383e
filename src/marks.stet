// A bit for each sample of a window, kept in bytes so that it can be written a row at a time.

pub spec fn has_mark(marks: [u8], sample: Int) -> Bool {
  opaque
  0 <= sample < 8 * marks.size and has_bit(marks[sample / 8], sample % 8)
}

// These 64 marks are those from `start` on.
pub spec fn are_marks_at(marks: [u8], start: Int, bits: u64) -> Bool {
  every sample in start..start + 64 { has_mark(marks, sample) == has_bit(bits, sample - start) }
}

pub inline fn load_word(marks: [u8], word: Size) -> u64 {
  claim are_marks_at(marks, 64 * word, result)

  bits = marks.load_le64(8 * word)
  proof word_has_marks(marks, 8 * word)
  bits
}

pub inline fn store_word(edit marks: [u8], at: Size, bits: u64) {
  claim are_marks_at(marks, 8 * at, bits)
  claim every sample: Int {
    if sample < 8 * at or sample >= 8 * at + 64 {
      has_mark(marks, sample) == has_mark(old marks, sample)
    }
  }

  marks.store_le64(at, bits)
}

pub inline fn store_row(edit marks: [u8], row: Size, bits: u16) {
  claim every sample in 16 * row..16 * row + 16 {
    has_mark(marks, sample) == has_bit(bits, sample - 16 * row)
  }

  claim every sample in 0..16 * row { has_mark(marks, sample) == has_mark(old marks, sample) }

  marks.store_le16(2 * row, bits)
  prove every k in 0..16 { has_bit(bits, k) == has_bit(marks[2 * row + k / 8], k % 8) }
}

pub inline fn with_bit(bits: u64, bit: Size, is_set: Bool) -> u64 {
  claim every k in 0..64 {
    has_bit(result, k) == (has_bit(bits, k) or (is_set and k == bit))
  }

  bits | (u64(is_set) << bit)
}

pub inline fn with_row(bits: u64, row: Size, marks: u16) -> u64 {
  require row < 4
  claim every k in 0..64 {
    has_bit(result, k) == (has_bit(bits, k) or has_bit(marks, k - 16 * row))
  }

  bits | (u64(marks) << (16 * row))
}

pub inline fn first_bits(bits: u64, count: Size) -> u64 {
  require 1 <= count <= 64
  claim every k in 0..64 { has_bit(result, k) == (k < count and has_bit(bits, k)) }

  bits & (u64.max_value() >> (64 - count))
}

proof fn word_has_marks(marks: [u8], at: Size) {
  require at + 8 <= marks.size
  claim are_marks_at(marks, 8 * at, marks.load_le64(at))

  bits = marks.load_le64(at)
  prove every k in 0..8 { marks[at + k] == u8.wrap(bits >> (8 * k)) }
  prove every sample in 8 * at..8 * at + 64 {
    has_mark(marks, sample) == has_bit(bits, sample - 8 * at)
  }
}
