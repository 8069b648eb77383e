// Quick looks for equal bytes and for the commonest differences, which spare most of the searching.
import masks
import cpu/simd512
import ./filler
import ./point { Point }
import ./rules { is_nearest }
import ./search { have_equal_runs_at }

// Returns the nearest agreement in windows that differ at their first bytes, if it comes straight
// after a byte that was lost, added or changed. No other point is as near as these.
pub inline fn after_one_byte(first: [u8], second: [u8], match_size: Size) -> Point? {
  claim if result is some(point) { have_equal_runs_at(first, second, point, match_size) }
  claim if result is some(point) and match_size > 0 and first[0] != second[0] {
    is_nearest(first, second, match_size, 0, point)
  }

  claim if result is some(point) {
    point.first <= 1 and point.second <= 1 and match_size < min(first.size, second.size)
  }

  claim never allocates

  if first.size <= match_size or second.size <= match_size { return none }
  if is_same_run(first[1..], second, match_size) and not filler.is_at_start(second, match_size) {
    return Point { first: 1, second: 0 }
  }

  if is_same_run(first, second[1..], match_size) and not filler.is_at_start(first, match_size) {
    return Point { first: 0, second: 1 }
  }

  if is_same_run(first[1..], second[1..], match_size) {
    Point { first: 1, second: 1 }
  } else {
    none
  }
}

inline fn is_same_run(first: [u8], second: [u8], size: Size) -> Bool {
  first.first_items(1) == second.first_items(1) and first[..size] == second[..size]
}

// Returns the size of a plain loss or addition, after which the start of one window turns up in the
// other. The first `skipped` places aren't tried. It's only a guess at how far to search, since a
// nearer point may lie inside both windows.
pub fn likely_shift(first: [u8], second: [u8], match_size: Size, skipped: Size) -> Size? {
  claim never allocates

  if min(first.size, second.size) - skipped < match_size { return none }
  if find_unless_filler(first[skipped..], second[..match_size]) is some(at) { return skipped + at }
  skipped + (try find_unless_filler(second[skipped..], first[..match_size]))
}

inline fn find_unless_filler(bytes: [u8], run: [u8]) -> Size? {
  if filler.is_at_start(run, run.size) { none } else { bytes.find_bytes(run) }
}

const vector_size = 64
const block_size = 4 * vector_size

// Returns how many bytes are equal at the start of both. It's `common_prefix` in wider words.
pub simd fn equal_count(first: [u8], second: [u8]) -> Size {
  claim result <= min(first.size, second.size), first[..result] == second[..result]
  claim result == min(first.size, second.size) or first[result] != second[result]
  claim never allocates

  simd512.enable()
  var at: Size = 0
  while at + block_size <= min(first.size, second.size) {
    if not is_same_block(first[at..at + block_size], second[at..at + block_size]) { break }
    at += block_size
  }

  at + first[at..].common_prefix(second[at..]).size
}

// Folds the four rows of each block into one, so that there's only one test.
inline fn is_same_block(first: [u8], second: [u8]) -> Bool {
  require first.size == block_size, second.size == block_size
  claim if result { first == second }

  var differences = [u8(0); vector_size]
  for k in 0..vector_size {
    invariant every i in 0..k { differences[i] == column_difference(first, second, i) }

    differences[k] = column_difference(first, second, k)
  }

  masks.bitmask_x64(k => differences[k] != 0) == 0
}

inline fn column_difference(first: [u8], second: [u8], k: Size) -> u8 {
  (first[k] ^ second[k])
    | (first[k + vector_size] ^ second[k + vector_size])
    | (first[k + 2 * vector_size] ^ second[k + 2 * vector_size])
    | (first[k + 3 * vector_size] ^ second[k + 3 * vector_size])
}
