// Counts the bits that differ between bytes, paired in order.
import cpu/simd512

pub type BitCount = Int where 0 <= it <= 8 << 56

// The bits that differ in the `size` bytes from place `i` of `first` and place `j` of `second`.
pub spec fn flipped_bits(first: [u8], i: Int, second: [u8], j: Int, size: Int) -> Int {
  require 0 <= i, 0 <= j, 0 <= size, i + size <= first.size, j + size <= second.size
  decreases size
  claim 0 <= result <= 8 * size

  if size == 0 { return 0 }
  flipped_bits(first, i, second, j, size - 1)
    + (first[i + size - 1] ^ second[j + size - 1]).count_ones()
}

pub proof fn flips_join(
  first: [u8],
  i: Int,
  second: [u8],
  j: Int,
  done: Int,
  more: [u8],
  other: [u8],
  size: Int,
) {
  require 0 <= i, 0 <= j, 0 <= done, 0 <= size <= more.size, more.size == other.size
  require appears_at(first, more, i + done), appears_at(second, other, j + done)
  decreases size
  claim flipped_bits(first, i, second, j, done + size)
    == flipped_bits(first, i, second, j, done) + flipped_bits(more, 0, other, 0, size)

  if size > 0 { flips_join(first, i, second, j, done, more, other, size - 1) }
}

pub simd fn count(first: [u8], second: [u8]) -> BitCount {
  require first.size == second.size
  claim result == flipped_bits(first, 0, second, 0, first.size)
  claim never allocates

  simd512.enable()
  var bits = 0
  for at in 0..first.size { bits += (first[at] ^ second[at]).count_ones() }
  bits
}

test count {
  "", ""                     => 0
  "abc", "aBc"               => 1
  [0, 0xff], [0xff, 0]       => 16
  [0x0f, 0x55], [0x0e, 0x56] => 3
}
