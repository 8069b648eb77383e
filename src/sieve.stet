// Quickly rules out most of the places where two windows might agree, so that the search only has
// to fingerprint the rest. It may keep a place that doesn't agree, but never drops one that does.
//
// It takes a short *sample* of the first window at every `stride` bytes. Each run of `match_size`
// bytes there has a whole sample among its first places, so an equal run in the second window has
// the same sample at the same place.
import ./ring { WindowSize }

// Below this, samples would be too short or too close together to rule much out.
const min_match_size = 16
const max_stride = 32

// Ranges that are no further apart than this are joined, which limits how many there can be.
const min_gap = 32

pub data Range { start: Size, end: Size }

// The places in a window where an agreeing run may start, as ranges in rising order.
pub type Candidates { slots: List<Range>, count: Size = 0, gap: Size }

fn Candidates.new(window: WindowSize, match_size: WindowSize) -> Candidates {
  // Rolling a fingerprint across a gap that's shorter than a run is cheaper than starting a new
  // one.
  gap = max(match_size, min_gap)
  Candidates { slots: List.filled(window / gap + 1, Range { start: 0, end: 1 }), gap }
}

pub fn Candidates.ranges(self) -> [Range] { @slots[..@count] }

fn Candidates.add(edit self, range: Range) {
  if @count > 0 and range.start <= @slots[@count - 1].end + @gap {
    @slots[@count - 1].end = range.end
  } else {
    @slots[@count] = range
    @count += 1
  }
}

pub type Sieve {
  match_size: WindowSize,
  sample_size: Size,
  stride: Size,
  in_first: List<u64>,  // A Bloom filter of the first window's samples.
  in_both: List<u64>,   // Another, of those that the second window seems to have too.
  pub readonly first: Candidates,
  pub readonly second: Candidates,
}

pub fn Sieve.new(window: WindowSize, match_size: WindowSize) -> Sieve {
  sample_size = min(match_size / 2, 16)
  stride = min(match_size - sample_size + 1, max_stride)
  filter_size = if match_size < min_match_size { 0 } else { window / stride + 2 }
  Sieve {
    match_size,
    sample_size,
    stride,
    in_first: List.filled(filter_size, u64.max_value()),
    in_both: List.filled(filter_size, u64.max_value()),
    first: Candidates.new(window, match_size),
    second: Candidates.new(window, match_size),
  }
}

// Sets `@first` and `@second` to the candidates in these windows.
pub fn Sieve.sift(edit self, first: [u8], second: [u8]) {
  require first.size >= @match_size, second.size >= @match_size

  (first_runs, second_runs) = (first.size - @match_size + 1, second.size - @match_size + 1)
  (@first.count, @second.count) = (0, 0)
  if @match_size < min_match_size {
    @first.add(Range { start: 0, end: first_runs })
    @second.add(Range { start: 0, end: second_runs })
    return
  }

  // With a word for each sample, about one test in 2,000 is a false alarm.
  (stride, sample_size) = (@stride, @sample_size)
  filter_size = first_runs / stride + 2
  edit in_first = @in_first[..filter_size]
  edit in_both = @in_both[..filter_size]
  in_first.fill(0)
  in_both.fill(0)

  for at in 0..first_runs + stride - 1 by stride {
    add(edit in_first, hash_at(first, at, sample_size))
  }

  for at in 0..second_runs + stride - 1 {
    hash = hash_at(second, at, sample_size)
    if may_have(in_first, hash) {
      add(edit in_both, hash)
      @second.add(starts_for(at, stride, second_runs))
    }
  }

  for at in 0..first_runs + stride - 1 by stride {
    if may_have(in_both, hash_at(first, at, sample_size)) {
      @first.add(starts_for(at, stride, first_runs))
    }
  }
}

// The runs whose first sample could be the one at this place.
fn starts_for(at: Size, stride: Size, run_count: Size) -> Range {
  Range { start: max(at - stride + 1, 0), end: min(at + 1, run_count) }
}

// A sample is 8 to 16 bytes, which two words cover.
inline fn hash_at(bytes: [u8], at: Size, sample_size: Size) -> u64 {
  head = bytes.load_le64(at) *% 0x9e37_79b9_7f4a_7c15
  (head.rotate_left(32) ^ bytes.load_le64(at + sample_size - 8)) *% 0xbf58_476d_1ce4_e5b9
}

inline fn add(edit filter: [u64], hash: u64) {
  filter[Int(hash.mul_high(u64(filter.size)))] |= bits_for(hash)
}

inline fn may_have(filter: [u64], hash: u64) -> Bool {
  (bits_for(hash) & ~filter[Int(hash.mul_high(u64(filter.size)))]) == 0
}

// The hash's top bits choose the word, so these come from further down.
inline fn bits_for(hash: u64) -> u64 {
  (u64(1) << Int((hash >> 20) & 63))
    | (u64(1) << Int((hash >> 26) & 63))
    | (u64(1) << Int((hash >> 32) & 63))
}
