// A Bloom filter of 32-bit hashes. It may seem to have a hash that wasn't added, but never lacks
// one that was. Each hash sets three bits of one word, so that a row of them can be tested at once.
import masks
import cpu/simd

pub const row_size = 16
pub type Row = [u32; row_size]

// Only the words up to `last_word` are in use, so that a small search stays in the nearest cache.
pub type Filter { words: List<u32>, last_word: u32 = 0 } where Int(last_word) < words.size

// With this many hashes in each word, about one test in 30 is a false alarm.
const most_per_word = 4

// With this many words for each hash, about one in 5,000 is.
const roomy_words = 2

pub fn Filter.new(most_hashes: Size) -> Filter {
  Filter { words: List.filled(power_of_two_above(most_hashes / most_per_word), u32.max_value()) }
}

fn power_of_two_above(n: Size) -> Size { 1 << u64(n).bit_width() }

// Empties the filter, and sizes it for this many hashes.
pub fn Filter.reset(edit self, count: Size) {
  size = min(power_of_two_above(roomy_words * count), @words.size)
  @words[..size].fill(0)
  @last_word = u32(size - 1)
}

pub inline fn Filter.add(edit self, hash: u32) { @words[@word_for(hash)] |= bits_for(hash) }

pub inline fn Filter.may_have(self, hash: u32) -> Bool {
  (bits_for(hash) & ~@words[@word_for(hash)]) == 0
}

// The words can only be changed one at a time, which goes quicker if many places are known by then.
const rows_per_batch = 8

pub inline fn Filter.add_rows(edit self, count: Size, row_at: fn(Size) -> Row) {
  var places = [u32(0); rows_per_batch * row_size], bits = [u32(0); rows_per_batch * row_size]
  for base in 0..count by rows_per_batch {
    rows = min(count - base, rows_per_batch)
    for row in 0..rows {
      hashes = row_at(base + row)
      for k in 0..row_size { places[row * row_size + k] = @word_for(hashes[k]) }
      for k in 0..row_size { bits[row * row_size + k] = bits_for(hashes[k]) }
    }

    for row in 0..rows {
      for k in 0..row_size {
        @words[places[row * row_size + k]] |= bits[row * row_size + k]
      }
    }
  }
}

// Returns a bit for each hash that the filter may have.
pub inline fn Filter.test_row(self, hashes: Row) -> u16 {
  simd.enable_gathers()
  var words = [u32(0); row_size]
  for k in 0..row_size { words[k] = @words[@word_for(hashes[k])] }
  masks.bitmask_x16(k => (bits_for(hashes[k]) & ~words[k]) == 0)
}

// The hashes are products, whose upper halves are the better mixed.
inline fn Filter.word_for(self, hash: u32) -> u32 { hash.rotate_left(16) & @last_word }

inline fn bits_for(hash: u32) -> u32 {
  mixed = hash *% 0x2c1b_3c6d
  (u32(1) << Int(mixed >> 27))
    | (u32(1) << Int((mixed >> 22) & 31))
    | (u32(1) << Int((mixed >> 17) & 31))
}
