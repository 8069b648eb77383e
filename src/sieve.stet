// Quickly rules out most of the places where two windows might agree, so that the search only has
// to fingerprint the rest. It may keep a place that doesn't agree, but never drops one that does.
//
// It takes short *samples* of each window, a few bytes apart. The two strides have no common
// factor, so however the windows are shifted, the samples line up once in a *period*, which is
// their product. If runs have room for a period and a sample, equal ones then have a sample in
// common.
import masks
import cpu/simd512
import ./filter { Filter, Row, row_size }
import ./ring { WindowSize }

// The ways to sample. Fewer and shorter samples are quicker, but rule out less of repetitive data.
pub table Mesh | first_stride: Size | second_stride: Size | sample_words: Size {
  coarse       | 7                  | 3                   | 3
  fine         | 5                  | 2                   | 5
  short        | 5                  | 1                   | 3
}

fn Mesh.period(self) -> Size { @first_stride * @second_stride }

pub fn Mesh.fits(self, match_size: WindowSize) -> Bool {
  @period() - 1 + 4 * @sample_words <= match_size
}

// It's none if runs are too short for any.
pub fn Mesh.quickest_for(match_size: WindowSize) -> Mesh? {
  Mesh.all.first_where(mesh => mesh.fits(match_size))
}

// Ranges that are no further apart than this are joined.
const min_gap = 32

// Where the windows agree, one sample in five or seven of the second is kept, and elsewhere at most
// one in 30. They seem to agree once the kept samples have run this far ahead of one in 16.
const agreeing_lead = 32

pub data Range { start: Size, end: Size }

// The places in a window where an agreeing run may start. `marks` has a bit for each sample, which
// is set if the sample is kept. It then stands for the period of places that ends with it.
pub type Candidates {
  marks: List<u8>,
  gap: Size,
  stride: Size = 1,
  period: Size = 1,
  sample_count: Size = 0,
  pub readonly run_count: Size = 0,  // How many places were sifted.
  kept_count: Size? = none,          // It's none if there were no samples, so all are kept.
}

fn Candidates.new(window: WindowSize, match_size: WindowSize, least_stride: Size) -> Candidates {
  // Rolling a fingerprint across a gap that's shorter than a run is cheaper than starting a new
  // one.
  gap = max(match_size, min_gap)
  Candidates { marks: List.filled(window / least_stride / 8 + 16, u8(0xff)), gap }
}

fn Candidates.reset(edit self, run_count: Size, stride: Size, period: Size) {
  (@run_count, @stride, @period, @kept_count) = (run_count, stride, period, none)
  @sample_count = (run_count + period - 1).ceil_div(stride)
}

// About how many places the ranges have.
pub fn Candidates.rough_count(self) -> Size {
  kept_count = @kept_count else return @run_count
  min(kept_count * @period, @run_count)
}

pub fn Candidates.ranges(self) -> Ranges { Ranges { candidates: self } }

// Goes through the candidates in rising order. `word` is the next 64 marks to look at.
pub type Ranges { candidates: read Candidates, word: Size = 0 }

pub Ranges is Iterator {
  fn next(edit self) -> Range? {
    candidates = @candidates
    if candidates.kept_count is none {
      @word += 1
      return if @word == 1 { Range { start: 0, end: candidates.run_count } } else { none }
    }

    var joined: Range? = none
    word_count = candidates.word_count()
    while @word < word_count {
      if candidates.range_in(@word) is some(range) {
        if joined is some(earlier) and range.start > earlier.end + candidates.gap { break }
        joined = Range { start: joined?.start else range.start, end: range.end }
      }

      @word += 1
    }

    joined
  }
}

fn Candidates.word_count(self) -> Size { @sample_count.ceil_div(64) }

// The places from the first sample that's kept in this word to the last.
inline fn Candidates.range_in(self, word: Size) -> Range? {
  marks = @marks.load_le64(8 * word)
  if marks == 0 { return none }
  (first, last) = (64 * word + marks.trailing_zeros(), 64 * word + marks.bit_width() - 1)
  Range { start: max(first * @stride - @period + 1, 0), end: min(last * @stride + 1, @run_count) }
}

pub type Sieve {
  match_size: WindowSize,
  pub readonly first: Candidates,
  pub readonly second: Candidates,
}

pub fn Sieve.new(window: WindowSize, match_size: WindowSize) -> Sieve {
  densest = if Mesh.fine.fits(match_size) { Mesh.fine } else { Mesh.short }
  Sieve {
    match_size,
    first: Candidates.new(window, match_size, densest.first_stride),
    second: Candidates.new(window, match_size, densest.second_stride),
  }
}

// A filter that's large enough to sift these windows.
pub fn filter_for(window: WindowSize) -> Filter { Filter.new(window / Mesh.fine.first_stride) }

// Sets `@first` and `@second` to the candidates in these windows. With `may_stop`, it goes no
// further in the second than where they seem to start agreeing, which `@second.run_count` shows.
pub fn Sieve.sift(
  edit self,
  edit filter: Filter,
  mesh: Mesh?,
  first: [u8],
  second: [u8],
  may_stop: Bool,
) {
  require first.size >= @match_size, second.size >= @match_size

  period = mesh?.period() else 1
  @first.reset(first.size - @match_size + 1, mesh?.first_stride else 1, period)
  @second.reset(second.size - @match_size + 1, mesh?.second_stride else 1, period)

  // Vector code needs the mesh's sizes as constants.
  match mesh else return {
    :coarse => @sift_by<7, 3, 3>(edit filter, first, second, may_stop)
    :fine => @sift_by<5, 2, 5>(edit filter, first, second, may_stop)
    :short => @sift_by<5, 1, 3>(edit filter, first, second, may_stop)
  }
}

fn Sieve.sift_by<first_stride, second_stride, words>(
  edit self,
  edit filter: Filter,
  first: [u8],
  second: [u8],
  may_stop: Bool,
) {
  add_all<first_stride, words>(edit filter, first, @first.sample_count)
  @second.mark<second_stride, words>(filter, second, may_stop)

  // That filter was crowded, so most of what it let through is false. These two have room.
  @second.add_kept<words>(edit filter, second)
  @first.mark<first_stride, words>(filter, first, may_stop: false)
  @first.add_kept<words>(edit filter, first)
  @second.keep_only<words>(filter, second)
}

// Sets the filter to the first window's samples.
simd fn add_all<stride, words>(edit filter: Filter, bytes: [u8], count: Size) {
  simd512.enable()
  filter.reset(count)
  filter.add_rows(count / row_size, row => hash_row<stride, words>(bytes, row))
  for sample in count - count % row_size..count {
    filter.add(hash_at<words>(bytes, sample * stride))
  }
}

// Keeps the samples that the filter may have.
simd fn Candidates.mark<stride, words>(edit self, filter: Filter, bytes: [u8], may_stop: Bool) {
  simd512.enable()
  count = @sample_count
  var kept_count = 0, lead = 0, row = 0
  while row < count / row_size and not (may_stop and lead >= agreeing_lead) {
    marks = filter.test_row(hash_row<stride, words>(bytes, row))
    @marks.store_le16(2 * row, marks)
    kept_count += marks.count_ones()
    lead = max(lead + marks.count_ones() - row_size / 16, 0)
    row += 1
  }

  var last_marks = u64(0)
  if row < count / row_size {
    @sample_count = row * row_size
    @run_count = @sample_count * stride - @period + 1
  } else {
    for k in 0..count % row_size {
      last_marks |= u64(filter.may_have(hash_at<words>(bytes, (row * row_size + k) * stride))) << k
    }
  }

  @marks.store_le64(2 * row, last_marks)
  @kept_count = kept_count + last_marks.count_ones()
}

// Sets the filter to the samples that are kept.
simd fn Candidates.add_kept<words>(self, edit filter: Filter, bytes: [u8]) {
  filter.reset(@kept_count else panic("the samples haven't been marked"))
  for word in 0..@word_count() {
    var marks = @marks.load_le64(8 * word)
    while marks != 0 {
      filter.add(hash_at<words>(bytes, (64 * word + masks.first_set_bit(marks)) * @stride))
      marks = masks.clear_first_set_bit(marks)
    }
  }
}

// Drops the kept samples that the filter doesn't have.
simd fn Candidates.keep_only<words>(edit self, filter: Filter, bytes: [u8]) {
  var kept_count = 0
  for word in 0..@word_count() {
    var marks = @marks.load_le64(8 * word), kept = u64(0)
    while marks != 0 {
      bit = masks.first_set_bit(marks)
      kept |= u64(filter.may_have(hash_at<words>(bytes, (64 * word + bit) * @stride))) << bit
      marks = masks.clear_first_set_bit(marks)
    }

    @marks.store_le64(8 * word, kept)
    kept_count += kept.count_ones()
  }

  @kept_count = kept_count
}

inline fn hash_row<stride, words>(bytes: [u8], row: Size) -> Row {
  start = row * row_size * stride
  block = bytes[start..start + (row_size - 1) * stride + 4 * words]
  var hashes = [u32(0); row_size]
  for k in 0..row_size { hashes[k] = hash_at<words>(block, k * stride) }
  hashes
}

const multipliers: [u32; 5] = [0x9e37_79b1, 0x85eb_ca6b, 0xc2b2_ae35, 0x27d4_eb2f, 0x1656_67b1]

inline fn hash_at<words>(bytes: [u8], at: Size) -> u32 {
  var hash = u32(0)
  for word in 0..words { hash +%= bytes.load_le32(at + 4 * word) *% multipliers[word] }
  hash
}
