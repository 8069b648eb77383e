// A bit for each sample of a window, kept in bytes so that it can be written a row at a time.

pub spec fn is_set(bitmap: [u8], sample: Int) -> Bool {
  opaque
  0 <= sample < 8 * bitmap.size and has_bit(bitmap[sample / 8], sample % 8)
}

// These 64 bits are those from `start` on.
pub spec fn is_word_at(bitmap: [u8], start: Int, bits: u64) -> Bool {
  every sample in start..start + 64 { is_set(bitmap, sample) == has_bit(bits, sample - start) }
}

pub inline fn load_word(bitmap: [u8], word: Size) -> u64 {
  claim is_word_at(bitmap, 64 * word, result)

  bits = bitmap.load_le64(8 * word)
  proof word_has_bits(bitmap, 8 * word)
  bits
}

pub inline fn store_word(edit bitmap: [u8], at: Size, bits: u64) {
  claim is_word_at(bitmap, 8 * at, bits)
  claim every sample: Int {
    if sample < 8 * at or sample >= 8 * at + 64 {
      is_set(bitmap, sample) == is_set(old bitmap, sample)
    }
  }

  bitmap.store_le64(at, bits)
}

pub inline fn store_row(edit bitmap: [u8], row: Size, bits: u16) {
  claim every sample in 16 * row..16 * row + 16 {
    is_set(bitmap, sample) == has_bit(bits, sample - 16 * row)
  }

  claim every sample in 0..16 * row { is_set(bitmap, sample) == is_set(old bitmap, sample) }

  bitmap.store_le16(2 * row, bits)
  prove every k in 0..16 { has_bit(bits, k) == has_bit(bitmap[2 * row + k / 8], k % 8) }
}

pub inline fn with_bit(bits: u64, bit: Size, value: Bool) -> u64 {
  claim every k in 0..64 {
    has_bit(result, k) == (has_bit(bits, k) or (value and k == bit))
  }

  bits | (u64(value) << bit)
}

pub inline fn with_row(bits: u64, row: Size, row_bits: u16) -> u64 {
  require row < 4
  claim every k in 0..64 {
    has_bit(result, k) == (has_bit(bits, k) or has_bit(row_bits, k - 16 * row))
  }

  bits | (u64(row_bits) << (16 * row))
}

pub inline fn first_bits(bits: u64, count: Size) -> u64 {
  require 1 <= count <= 64
  claim every k in 0..64 { has_bit(result, k) == (k < count and has_bit(bits, k)) }

  bits & (u64.max_value() >> (64 - count))
}

proof fn word_has_bits(bitmap: [u8], at: Size) {
  require at + 8 <= bitmap.size
  claim is_word_at(bitmap, 8 * at, bitmap.load_le64(at))

  bits = bitmap.load_le64(at)
  prove every k in 0..8 { bitmap[at + k] == u8.wrap(bits >> (8 * k)) }
  prove every sample in 8 * at..8 * at + 64 {
    is_set(bitmap, sample) == has_bit(bits, sample - 8 * at)
  }
}
