// A Bloom filter of 32-bit hashes. It may seem to have a hash that wasn't added, but never lacks
// one that was. Each hash sets three bits of one word, so that a row of them can be tested at once.
import masks
import cpu/simd

pub const row_size = 16
pub type Row = [u32; row_size]

// Only the words up to `last_word` are in use, so that a small search stays in the nearest cache.
pub type Filter { words: List<u32>, last_word: u32 = 0 } where Int(last_word) < words.size

// With this many hashes in each word, about one test in 30 is a false alarm.
const most_per_word = 4

// With this many words for each hash, about one in 5,000 is.
const roomy_words = 2

pub fn Filter.new(most_hashes: Size) -> Filter {
  Filter { words: List.filled(power_of_two_above(most_hashes / most_per_word), u32.max_value()) }
}

fn power_of_two_above(n: Size) -> Size { 1 << u64(n).bit_width() }

// Empties the filter, and sizes it for this many hashes.
pub fn Filter.reset(edit self, count: Size) {
  size = min(power_of_two_above(roomy_words * count), @words.size)
  @words[..size].fill(0)
  @last_word = u32(size - 1)
}

pub inline fn Filter.add(edit self, hash: u32) {
  claim @may_have(hash), @has_all_of(old self)

  set_word(edit @words, @word_for(hash), bits_for(hash))
}

pub spec fn Filter.has_all_of(self, other: Filter) -> Bool {
  every hash: u32 {
    if other.may_have(hash) { @may_have(hash) }
  }
}

pub inline fn Filter.may_have(self, hash: u32) -> Bool {
  claim result == has_bits(@words, @word_for(hash), bits_for(hash))

  (bits_for(hash) & ~@words[@word_for(hash)]) == 0
}

// The words can only be changed one at a time, which goes quicker if many places are known by then.
const rows_per_batch = 8

type Batch = [u32; rows_per_batch * row_size]

pub inline fn Filter.add_rows(edit self, count: Size, row_at: fn(Size) -> Row) {
  claim every row in 0..count { @has_row(row_at(row)) }

  var places = [u32(0); rows_per_batch * row_size], bits = [u32(0); rows_per_batch * row_size]
  for base in 0..count by rows_per_batch {
    invariant every row in 0..min(base, count) { @has_row(row_at(row)) }

    rows = min(count - base, rows_per_batch)
    for row in 0..rows {
      invariant every done in base..base + row {
        is_located(places, bits, done - base, row_at(done), @last_word)
      }

      @locate(edit places, edit bits, row, row_at(base + row))
    }

    @set_bits(places, bits, rows)
  }
}

pub spec fn Filter.has_row(self, hashes: Row) -> Bool {
  opaque
  every k in 0..row_size { @may_have(hashes[k]) }
}

// This row of a batch has the words and the bits of these hashes.
spec fn is_located(places: Batch, bits: Batch, row: Int, hashes: Row, last_word: u32) -> Bool {
  opaque
  0 <= row < rows_per_batch and every k in 0..row_size {
    places[row * row_size + k] == hashes[k].rotate_left(16) & last_word
      and bits[row * row_size + k] == bits_for(hashes[k])
  }
}

inline fn Filter.locate(self, edit places: Batch, edit bits: Batch, row: Size, hashes: Row) {
  require row < rows_per_batch
  claim is_located(places, bits, row, hashes, @last_word)
  claim every earlier in 0..row {
    every other: Row {
      if is_located(old places, old bits, earlier, other, @last_word) {
        is_located(places, bits, earlier, other, @last_word)
      }
    }
  }

  for k in 0..row_size { places[row * row_size + k] = @word_for(hashes[k]) }
  for k in 0..row_size { bits[row * row_size + k] = bits_for(hashes[k]) }
}

inline fn Filter.set_bits(edit self, places: Batch, bits: Batch, rows: Size) {
  require rows <= rows_per_batch
  claim every hashes: Row {
    if (old self).has_row(hashes) { @has_row(hashes) }
  }

  claim every row in 0..rows {
    every hashes: Row {
      if is_located(places, bits, row, hashes, @last_word) { @has_row(hashes) }
    }
  }

  for row in 0..rows {
    invariant covers(@words, old @words)

    for k in 0..row_size {
      invariant every i in 0..row * row_size + k { has_bits(@words, places[i], bits[i]) }

      set_word(edit @words, places[row * row_size + k], bits[row * row_size + k])
    }
  }
}

spec fn has_bits(words: [u32], place: u32, bits: u32) -> Bool {
  opaque
  Int(place) < words.size and (bits & ~words[place]) == 0
}

spec fn covers(words: [u32], earlier: [u32]) -> Bool {
  every place: u32 {
    every bits: u32 {
      if has_bits(earlier, place, bits) { has_bits(words, place, bits) }
    }
  }
}

inline fn set_word(edit words: [u32], place: u32, bits: u32) {
  claim has_bits(words, place, bits), covers(words, old words)

  words[place] |= bits
}

// Returns a bit for each hash that the filter may have.
pub inline fn Filter.test_row(self, hashes: Row) -> u16 {
  claim every k in 0..row_size { has_bit(result, k) == @may_have(hashes[k]) }

  simd.enable_gathers()
  var words = [u32(0); row_size]
  for k in 0..row_size { words[k] = @words[@word_for(hashes[k])] }
  masks.bitmask_x16(k => (bits_for(hashes[k]) & ~words[k]) == 0)
}

// The hashes are products, whose upper halves are the better mixed.
inline fn Filter.word_for(self, hash: u32) -> u32 { hash.rotate_left(16) & @last_word }

inline fn bits_for(hash: u32) -> u32 {
  mixed = hash *% 0x2c1b_3c6d
  (u32(1) << Int(mixed >> 27))
    | (u32(1) << Int((mixed >> 22) & 31))
    | (u32(1) << Int((mixed >> 17) & 31))
}
