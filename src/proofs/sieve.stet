// The terms and lemmas in the proof that the sieve keeps every place that agrees.
part of sieve

// All of the places that the earlier words keep are before `end`.
spec fn Candidates.is_done_before(self, word: Int, end: Int) -> Bool {
  if @kept_count is none { return word == 0 or end >= @run_count }
  every sample in 0..64 * word {
    if is_set(@kept, sample) { @end_of(sample) <= end }
  }
}

// The words from this one on keep no place before `start`.
spec fn Candidates.goes_on_from(self, word: Int, start: Int) -> Bool {
  if @kept_count is none { return word > 0 or start <= 0 }
  every sample in 64 * word..64 * @sample_count.ceil_div(64) {
    if is_set(@kept, sample) { start <= @start_of(sample) }
  }
}

proof fn places_rise(candidates: Candidates, earlier: Int, later: Int) {
  require earlier <= later

  about candidates.start_of(earlier), candidates.start_of(later)
  about candidates.end_of(earlier), candidates.end_of(later)
  claim candidates.start_of(earlier) <= candidates.start_of(later)
  claim candidates.end_of(earlier) <= candidates.end_of(later)
}

// How far on from places `i` and `j` both windows have a sample.
spec fn lining_up(i: Int, j: Int, first_stride: Int, second_stride: Int) -> Int {
  opaque

  require i >= 0, j >= 0, (first_stride, second_stride) is (7, 3) | (5, 2) | (5, 1)
  claim 0 <= result < first_stride * second_stride
  claim (i + result) % first_stride == 0, (j + result) % second_stride == 0

  least = (first_stride - i % first_stride) % first_stride
  if (j + least) % second_stride == 0 { return least }
  if (j + least + first_stride) % second_stride == 0 { return least + first_stride }
  least + 2 * first_stride
}

spec fn sample_hash(bytes: [u8], sample: Int, stride: Int, words: Int) -> u32 {
  opaque
  hash_of_words(bytes, sample * stride, words)
}

spec fn hash_of_words(bytes: [u8], at: Int, words: Int) -> u32 {
  if not (0 < words <= 5 and 0 <= at and at + 4 * words <= bytes.size) { return 0 }
  hash_of_words(bytes, at, words - 1)
    +% bytes.load_le32(at + 4 * (words - 1)) *% multipliers[words - 1]
}

proof fn equal_runs_hash_alike(
  first: [u8],
  i: Int,
  second: [u8],
  j: Int,
  size: Int,
  at: Int,
  words: Int,
) {
  require are_equal_runs(first, i, second, j, size), 0 <= at, at + 4 * words <= size
  claim hash_of_words(first, i + at, words) == hash_of_words(second, j + at, words)

  if words > 0 {
    equal_runs_hash_alike(first, i, second, j, size, at, words - 1)
  }
}
