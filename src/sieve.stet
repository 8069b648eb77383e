// Quickly rules out most of the places where two windows might agree, so that the search only has
// to fingerprint the rest. It may keep a place that doesn't agree, but never drops one that does.
//
// It takes short *samples* of each window, a few bytes apart. The two strides have no common
// factor, so however the windows are shifted, the samples line up once in a *period*, which is
// their product. If runs have room for a period and a sample, equal ones then have a sample in
// common.
import masks
import cpu/simd512
import ./bitmap { is_set, load_word, store_row, store_word, with_bit }
import ./filter { Filter, Row, row_size }
import ./rules { are_equal_runs }
import ./ring { WindowSize }

part proofs/sieve

// The ways to sample. Fewer and shorter samples are quicker, but rule out less of repetitive data.
pub table Mesh | first_stride: Size | second_stride: Size | sample_words: Size {
  coarse       | 7                  | 3                   | 3
  fine         | 5                  | 2                   | 5
  short        | 5                  | 1                   | 3
}

fn Mesh.period(self) -> Size { @first_stride * @second_stride }

pub fn Mesh.fits(self, match_size: WindowSize) -> Bool {
  @period() - 1 + 4 * @sample_words <= match_size
}

// It's none if runs are too short for any.
pub fn Mesh.quickest_for(match_size: WindowSize) -> Mesh? {
  Mesh.all.first_where(mesh => mesh.fits(match_size))
}

// Ranges that are no further apart than this are joined.
const max_gap = 32

// Where the windows agree, one sample in five or seven of the second is kept, and elsewhere at most
// one in 30. They seem to agree once the kept samples have run this far ahead of one in 16.
const agreeing_lead = 32

pub data Range { start: Size, end: Size }

// The places in a window where an agreeing run may start. `kept` has a bit for each sample, which
// is set if the sample is kept. It then stands for the period of places that ends with it.
pub type Candidates {
  kept: List<u8>,
  stride: Size = 1,
  period: Size = 1,
  sample_count: Size = 0,
  pub readonly run_count: Size = 0,  // How many places were sifted.
  kept_count: Size? = none,          // It's none if there were no samples, so all are kept.
}

fn Candidates.new(window: WindowSize, least_stride: Size) -> Candidates {
  Candidates { kept: List.filled(window / least_stride / 8 + 16, u8(0xff)) }
}

fn Candidates.reset(edit self, run_count: Size, stride: Size, period: Size) {
  claim @run_count == run_count, @stride == stride, @period == period, @kept_count is none
  claim @has_enough_samples(), @sample_count * stride < run_count + period - 1 + stride

  (@run_count, @stride, @period, @kept_count) = (run_count, stride, period, none)
  @sample_count = (run_count + period - 1).ceil_div(stride)
}

// Each place has a whole period of samples.
spec fn Candidates.has_enough_samples(self) -> Bool {
  @run_count + @period - 1 <= @sample_count * @stride
}

// About how many places the ranges have.
pub fn Candidates.rough_count(self) -> Size {
  kept_count = @kept_count else return @run_count
  min(kept_count * @period, @run_count)
}

pub spec fn Candidates.keeps(self, place: Int) -> Bool {
  opaque
  0 <= place < @run_count
    and (@kept_count is none or any sample in 0..@sample_count { @stands_for(sample, place) })
}

spec fn Candidates.stands_for(self, sample: Int, place: Int) -> Bool {
  is_set(@kept, sample) and @start_of(sample) <= place < @end_of(sample)
}

pub fn Candidates.ranges(self) -> Ranges {
  claim result.done == 0, result.candidates == self

  Ranges { candidates: self }
}

// Goes through the candidates in rising order. `word` is the next 64 samples to look at, and `done`
// is where the ranges so far end.
pub type Ranges {
  pub readonly candidates: read Candidates,
  word: Size = 0,
  pub readonly done: ProofOnly<Int> = proof_only(0),
}
  claim @candidates.is_done_before(@word, @done)
  claim @candidates.goes_on_from(@word, @done)

pub Ranges is Iterator {
  fn next(edit self) -> Range? {
    // The ranges rise, and leave out no place that's kept.
    claim @candidates == old @candidates
    claim if result is some(range) {
      range.start >= old @done and @done == max(old @done, range.end)
    }

    claim every place: Int {
      if place >= old @done and @candidates.keeps(place) {
        result is some(range) and range.start <= place
      }
    }

    candidates = @candidates
    if candidates.kept_count is none {
      @word += 1
      if @word > 1 { return none }
      @done = proof_only(max(@done, candidates.run_count))
      return Range { start: 0, end: candidates.run_count }
    }

    (joined, word) = candidates.join_from(@word)
    @word = word
    @done = proof_only(max(@done, joined?.end else 0))
    joined
  }
}

// Returns the next range from this word on, and the word after it.
inline fn Candidates.join_from(self, first_word: Size) -> (Range?, Size) {
  spec found = result.0
  spec next_word = result.1
  proved require @kept_count is not none
  claim next_word >= first_word
  claim every sample in 64 * first_word..@sample_count {
    if is_set(@kept, sample) { found is some(range) and range.start <= @start_of(sample) }
  }

  claim every sample in 64 * first_word..64 * next_word {
    if is_set(@kept, sample) { found is some(range) and @end_of(sample) <= range.end }
  }

  claim @goes_on_from(next_word, found?.end else 0)
  claim every start: Int {
    if @goes_on_from(first_word, start) and found is some(range) { start <= range.start }
  }

  var joined: Range? = none, word = first_word
  word_count = @word_count()
  while word < word_count {
    invariant every sample in 64 * first_word..64 * word {
      if is_set(@kept, sample) {
        joined is some(range) and range.start <= @start_of(sample) and @end_of(sample) <= range.end
      }
    }

    invariant if joined is some(range) {
      range.start <= @start_of(64 * word) and range.end <= @end_of(64 * word)
    }

    if @range_in(word) is some(range) {
      if joined is some(earlier) and range.start > earlier.end + max_gap { break }
      joined = Range { start: joined?.start else range.start, end: range.end }
    }

    word += 1
  }

  (joined, word)
}

// The places that a sample stands for.
spec fn Candidates.start_of(self, sample: Int) -> Int {
  opaque
  max(sample * @stride - @period + 1, 0)
}

spec fn Candidates.end_of(self, sample: Int) -> Int {
  opaque
  min(sample * @stride + 1, @run_count)
}

fn Candidates.word_count(self) -> Size { @sample_count.ceil_div(64) }

// The places from the first sample that's kept in this word to the last.
inline fn Candidates.range_in(self, word: Size) -> Range? {
  claim every sample in 64 * word..64 * word + 64 {
    if is_set(@kept, sample) {
      result is some(range) and range.start <= @start_of(sample) and @end_of(sample) <= range.end
    }
  }

  claim if result is some(range) {
    any sample in 64 * word..64 * word + 64 {
      is_set(@kept, sample) and range.start == @start_of(sample)
    }
  }

  claim if result is some(range) { @end_of(64 * word) <= range.end <= @end_of(64 * word + 64) }

  bits = load_word(@kept, word)
  if bits == 0 { return none }
  (first, last) = (64 * word + bits.trailing_zeros(), 64 * word + bits.bit_width() - 1)
  prove every k in 0..64 {
    if has_bit(bits, k) { bits.trailing_zeros() <= k < bits.bit_width() }
  } by bits

  range = Range {
    start: max(first * @stride - @period + 1, 0),
    end: min(last * @stride + 1, @run_count),
  }

  prove is_set(@kept, first), range.start == @start_of(first), range.end == @end_of(last)
  range
}

pub type Sieve {
  pub readonly match_size: WindowSize,
  pub readonly first: Candidates,
  pub readonly second: Candidates,
}

pub fn Sieve.new(window: WindowSize, match_size: WindowSize) -> Sieve {
  claim result.match_size == match_size

  densest = if Mesh.fine.fits(match_size) { Mesh.fine } else { Mesh.short }
  Sieve {
    match_size,
    first: Candidates.new(window, densest.first_stride),
    second: Candidates.new(window, densest.second_stride),
  }
}

// A filter that's large enough to sift these windows.
pub fn filter_for(window: WindowSize) -> Filter { Filter.new(window / Mesh.fine.first_stride) }

pub spec fn Sieve.keeps_pair(self, i: Int, j: Int) -> Bool {
  @first.keeps(i)
    and @second.keeps(j)
    and j < @second.run_count
    and @second.kept_count != 0
    and @second.period > 0
}

// Wherever the windows have equal runs, both places are kept, as far as the second was sifted.
pub spec fn Sieve.keeps_equal_runs(self, first: [u8], second: [u8]) -> Bool {
  every i in 0..first.size {
    every j in 0..@second.run_count {
      if are_equal_runs(first, i, second, j, @match_size) { @keeps_pair(i, j) }
    }
  }
}

// Sets `@first` and `@second` to the candidates in these windows. With `may_stop`, it goes no
// further in the second than where they seem to start agreeing, which `@second.run_count` shows.
pub fn Sieve.sift(
  edit self,
  edit filter: Filter,
  mesh: Mesh?,
  first: [u8],
  second: [u8],
  may_stop: Bool,
) {
  require first.size >= @match_size, second.size >= @match_size
  proved require if mesh is some(chosen) { chosen.fits(@match_size) }
  claim @keeps_equal_runs(first, second), @match_size == old @match_size
  claim may_stop or @second.run_count == second.size - @match_size + 1

  period = mesh?.period() else 1
  @first.reset(first.size - @match_size + 1, mesh?.first_stride else 1, period)
  @second.reset(second.size - @match_size + 1, mesh?.second_stride else 1, period)

  // Vector code needs the mesh's sizes as constants.
  match mesh else return {
    :coarse => @sift_by<7, 3, 3>(edit filter, first, second, may_stop)
    :fine => @sift_by<5, 2, 5>(edit filter, first, second, may_stop)
    :short => @sift_by<5, 1, 3>(edit filter, first, second, may_stop)
  }
}

fn Sieve.sift_by<first_stride, second_stride, words>(
  edit self,
  edit filter: Filter,
  first: [u8],
  second: [u8],
  may_stop: Bool,
) {
  spec period = first_stride * second_stride
  proved require (first_stride, second_stride) is (7, 3) | (5, 2) | (5, 1)
  proved require period - 1 + 4 * words <= @match_size
  proved require @first.stride == first_stride, @first.period == period, @first.has_enough_samples()
  proved require @second.stride == second_stride,
    @second.period == period,
    @second.has_enough_samples()
  proved require @first.run_count == first.size - @match_size + 1
  proved require (@first.sample_count - 1) * first_stride + 4 * words <= first.size
  claim @keeps_equal_runs(first, second), @match_size == old @match_size
  claim may_stop or @second.run_count == old @second.run_count

  add_all<first_stride, words>(edit filter, first, @first.sample_count)
  @second.keep_likely<second_stride, words>(filter, second, may_stop)

  // That filter was crowded, so most of what it let through is false. These two have room.
  @second.add_kept<words>(edit filter, second)
  @first.keep_likely<first_stride, words>(filter, first, may_stop: false)
  @first.add_kept<words>(edit filter, first)
  @second.keep_only<words>(filter, second)

  // Two samples with the same hash get through every pass.
  prove every a in 0..@first.sample_count {
    every b in 0..@second.sample_count {
      if sample_hash(first, a, first_stride, words)
          == sample_hash(second, b, second_stride, words) {
        is_set(@first.kept, a) and is_set(@second.kept, b) and (@second.kept_count else 0) > 0
      }
    }
  }

  // And equal runs have two such samples.
  prove every i in 0..first.size {
    every j in 0..@second.run_count {
      if are_equal_runs(first, i, second, j, @match_size) { @keeps_pair(i, j) }
    }
  } by {
    at = lining_up(i, j, first_stride, second_stride)
    (a, b) = ((i + at) / first_stride, (j + at) / second_stride)
    prove a * first_stride == i + at, b * second_stride == j + at
    prove i < @first.run_count
    equal_runs_hash_alike(first, i, second, j, @match_size, at, words)
    prove sample_hash(first, a, first_stride, words) == sample_hash(second, b, second_stride, words)
    prove @first.stands_for(a, i), @second.stands_for(b, j)
  }
}

// Sets the filter to the first window's samples.
simd fn add_all<stride, words>(edit filter: Filter, bytes: [u8], count: Size) {
  proved require (count - 1) * stride + 4 * words <= bytes.size
  claim every sample in 0..count { filter.may_have(sample_hash(bytes, sample, stride, words)) }

  simd512.enable()
  filter.reset(count)
  filter.add_rows(count / row_size, row => hash_row<stride, words>(bytes, row))
  prove every sample in 0..count - count % row_size {
    filter.may_have(sample_hash(bytes, sample, stride, words))
  } by {
    hashes = hash_row<stride, words>(bytes, sample / row_size)
    prove filter.has_row(hashes), filter.may_have(hashes[sample % row_size])
  }

  for sample in count - count % row_size..count {
    invariant every done in 0..sample { filter.may_have(sample_hash(bytes, done, stride, words)) }

    filter.add(hash_at<words>(bytes, sample, stride))
  }
}

// Keeps the samples that the filter may have.
simd fn Candidates.keep_likely<stride, words>(
  edit self,
  filter: Filter,
  bytes: [u8],
  may_stop: Bool,
) {
  claim every sample in 0..@sample_count {
    if filter.may_have(sample_hash(bytes, sample, stride, words)) { is_set(@kept, sample) }
  }

  claim if @stride == stride and (old self).has_enough_samples() { @has_enough_samples() }
  claim may_stop or (@run_count == old @run_count and @sample_count == old @sample_count)

  simd512.enable()
  count = @sample_count
  var kept_count = 0, lead = 0, row = 0
  while row < count / row_size and not (may_stop and lead >= agreeing_lead) {
    invariant every sample in 0..row * row_size {
      if filter.may_have(sample_hash(bytes, sample, stride, words)) { is_set(@kept, sample) }
    }

    bits = filter.test_row(hash_row<stride, words>(bytes, row))
    store_row(edit @kept, row, bits)
    kept_count += bits.count_ones()
    lead = max(lead + bits.count_ones() - row_size / 16, 0)
    row += 1
  }

  var last_bits = u64(0)
  if row < count / row_size {
    @sample_count = row * row_size
    @run_count = @sample_count * stride - @period + 1
  } else {
    for k in 0..count % row_size {
      invariant every sample in row * row_size..row * row_size + k {
        if filter.may_have(sample_hash(bytes, sample, stride, words)) {
          has_bit(last_bits, sample - row * row_size)
        }
      }

      last_bits =
        with_bit(last_bits, k, filter.may_have(hash_at<words>(bytes, row * row_size + k, stride)))
    }
  }

  store_word(edit @kept, 2 * row, last_bits)
  @kept_count = kept_count + last_bits.count_ones()
}

// Sets the filter to the samples that are kept.
simd fn Candidates.add_kept<words>(self, edit filter: Filter, bytes: [u8]) {
  claim every sample in 0..@sample_count {
    if is_set(@kept, sample) { filter.may_have(sample_hash(bytes, sample, @stride, words)) }
  }

  filter.reset(@kept_count else panic("the samples haven't been tested"))
  for word in 0..@word_count() {
    invariant every sample in 0..64 * word {
      if is_set(@kept, sample) { filter.may_have(sample_hash(bytes, sample, @stride, words)) }
    }

    var bits = load_word(@kept, word)
    while bits != 0 {
      invariant every sample in 0..64 * word + 64 {
        if is_set(@kept, sample) {
          has_bit(bits, sample - 64 * word)
            or filter.may_have(sample_hash(bytes, sample, @stride, words))
        }
      }

      filter.add(hash_at<words>(bytes, 64 * word + masks.first_set_bit(bits), @stride))
      bits = masks.clear_first_set_bit(bits)
    }
  }
}

// Drops the kept samples that the filter doesn't have.
simd fn Candidates.keep_only<words>(edit self, filter: Filter, bytes: [u8]) {
  claim every sample in 0..@sample_count {
    if is_set(old @kept, sample) and filter.may_have(sample_hash(bytes, sample, @stride, words)) {
      is_set(@kept, sample) and (@kept_count else 0) > 0
    }
  }

  var kept_count = 0
  for word in 0..@word_count() {
    invariant kept_count >= 0
    invariant every sample in 0..64 * word {
      if is_set(old @kept, sample) and filter.may_have(sample_hash(bytes, sample, @stride, words)) {
        is_set(@kept, sample) and kept_count > 0
      }
    }

    invariant every sample in 64 * word..64 * @word_count() {
      is_set(@kept, sample) == is_set(old @kept, sample)
    }

    kept = @kept_in<words>(word, filter, bytes)
    store_word(edit @kept, 8 * word, kept)
    prove every sample in 64 * word..64 * word + 64 {
      is_set(@kept, sample) == has_bit(kept, sample - 64 * word)
    }

    kept_count += kept.count_ones()
  }

  @kept_count = kept_count
}

// The bits in this word whose samples the filter may have.
inline fn Candidates.kept_in<words>(self, word: Size, filter: Filter, bytes: [u8]) -> u64 {
  claim every sample in 64 * word..64 * word + 64 {
    if is_set(@kept, sample) and filter.may_have(sample_hash(bytes, sample, @stride, words)) {
      has_bit(result, sample - 64 * word)
    }
  }

  var bits = load_word(@kept, word), kept = u64(0)
  while bits != 0 {
    invariant every sample in 64 * word..64 * word + 64 {
      if is_set(@kept, sample) and filter.may_have(sample_hash(bytes, sample, @stride, words)) {
        has_bit(bits, sample - 64 * word) or has_bit(kept, sample - 64 * word)
      }
    }

    bit = masks.first_set_bit(bits)
    kept = with_bit(kept, bit, filter.may_have(hash_at<words>(bytes, 64 * word + bit, @stride)))
    bits = masks.clear_first_set_bit(bits)
  }

  kept
}

inline fn hash_row<stride, words>(bytes: [u8], row: Size) -> Row {
  require (row * row_size + row_size - 1) * stride + 4 * words <= bytes.size
  claim never panics
  claim every sample in row * row_size..row * row_size + row_size {
    result[sample - row * row_size] == sample_hash(bytes, sample, stride, words)
  }

  start = row * row_size * stride
  block = bytes[start..start + (row_size - 1) * stride + 4 * words]
  var hashes = [u32(0); row_size]
  for k in 0..row_size {
    hashes[k] = hash_at<words>(block, k, stride)
    proof equal_runs_hash_alike(block, 0, bytes, start, block.size, k * stride, words)
  }

  hashes
}

const multipliers: [u32; 5] = [0x9e37_79b1, 0x85eb_ca6b, 0xc2b2_ae35, 0x27d4_eb2f, 0x1656_67b1]

inline fn hash_at<words>(bytes: [u8], sample: Size, stride: Size) -> u32 {
  claim result == sample_hash(bytes, sample, stride, words)

  at = sample * stride
  var hash = u32(0)
  for word in 0..words { hash +%= bytes.load_le32(at + 4 * word) *% multipliers[word] }

  hash
}
