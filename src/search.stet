// Finds the nearest point of agreement in two windows of bytes. Rolling fingerprints suggest the
// points, and the bytes themselves decide.
import masks
import cpu/simd512
import ./filter { Filter, row_size }
import ./rolling { Roller, fingerprint_of }
import ./ring { WindowSize }
import ./sieve { Candidates, Mesh, Sieve }

// A place in each of the two streams, or in each of two windows on them.
pub data Point { first: Size, second: Size }

// How many bytes are passed over, in both windows together, to get to this point.
pub fn Point.distance(self) -> Int { @first + @second }

// At equal distances, a change is a likelier story than a shift, and a loss than an addition.
fn Point.is_nearer_than(self, other: Point?) -> Bool {
  rival = other else return true
  (@distance(), (@first - @second).abs(), @second)
    < (rival.distance(), (rival.first - rival.second).abs(), rival.second)
}

pub spec fn agrees_at(first: [u8], second: [u8], point: Point, size: Size) -> Bool {
  point.first + size <= first.size
    and point.second + size <= second.size
    and first[point.first..point.first + size] == second[point.second..point.second + size]
}

// A *run* is `match_size` bytes in a row, and the windows agree where they have equal runs.
pub type Searcher { roller: Roller, slots: List<u32>, filter: Filter, sieve: Sieve }
  claim @sieve.match_size == @roller.run_size

const empty_slot = u32.max_value()

// The table is much smaller than a window, since the sieve seldom leaves many runs.
const window_bytes_per_slot = 8
const min_slots = 64

// So few candidates are quicker to fingerprint than to sift again.
const min_crowd = 2048

pub fn Searcher.new(window: WindowSize, match_size: WindowSize) -> Searcher {
  Searcher {
    roller: Roller.new(match_size),
    slots: List.filled(max(window / window_bytes_per_slot, min_slots), empty_slot),
    filter: sieve.filter_for(window),
    sieve: Sieve.new(window, match_size),
  }
}

pub fn Searcher.match_size(self) -> WindowSize { @roller.run_size }

// Returns where the nearest pair of equal runs starts, in time proportional to the windows' sizes.
// Neither may be larger than the window that the searcher was made for.
pub fn Searcher.nearest(edit self, first: [u8], second: [u8]) -> Point? {
  // Whatever the sieve and the fingerprints say, the bytes there are equal.
  claim if result is some(point) { agrees_at(first, second, point, @match_size()) }
  claim never allocates

  size = @match_size()
  if first.size < size or second.size < size { return none }

  // Past the point where the windows start to agree, nearly every run would be a candidate. So the
  // sieve stops there, and the point's distance then rules those runs out.
  @sift(first, second, may_stop: true)
  best = @match_candidates(first, second, 0, none)
  done = @sieve.second.run_count
  reach = if best is some(point) { point.distance() - done + 1 } else { first.size }
  if done + size > second.size or reach <= 0 { return best }

  run_bytes = reach + size - 1
  rest = if best is none { second[done..] } else { second[done..].first_items(run_bytes) }
  @sift(first.first_items(run_bytes), rest, may_stop: false)
  @match_candidates(first, second, done, best)
}

// If the quick way leaves over a quarter of the places, this tries again with longer samples.
fn Searcher.sift(edit self, first: [u8], second: [u8], may_stop: Bool) {
  mesh = Mesh.quickest_for(@match_size())
  @sieve.sift(edit @filter, mesh, first, second, may_stop)
  is_crowded = @sieve.second.rough_count() > max(second.size / 4, min_crowd)
  if mesh == :coarse and is_crowded { @sieve.sift(edit @filter, :fine, first, second, may_stop) }
}

// Returns the nearest pair among the sieve's candidates, or `known` if that's nearer. The sieve was
// given the second window from `offset` on. If its candidates there don't fit in the table, they
// take turns.
simd fn Searcher.match_candidates(
  edit self,
  first: [u8],
  second: [u8],
  offset: Size,
  known: Point?,
) -> Point? {
  claim result == known
    or (result is some(point) and agrees_at(first, second, point, @match_size()))

  rough_count = @sieve.second.rough_count()
  if rough_count == 0 { return known }

  // A short search only clears and uses the start of the table.
  edit slots = @slots[..min(max(4 * rough_count, min_slots), @slots.size)]
  var best = known, from = offset
  while from < offset + @sieve.second.run_count {
    if best is some(point) and from > point.distance() { break }
    slots.fill(empty_slot)
    @filter.reset(slots.size / 2)
    next = index_runs(edit slots, edit @filter, @roller, second, @sieve.second, offset, from)
    best = look_up_runs(slots, @filter, @roller, first, second, @sieve.first, from, best)
    from = next
  }

  best
}

// Puts the candidates from `from` on in the table and the filter, and returns where it stopped. Of
// equal runs, only the earliest can be the nearest.
inline fn index_runs(
  edit slots: [u32],
  edit filter: Filter,
  roller: Roller,
  second: [u8],
  candidates: Candidates,
  offset: Size,
  from: Size,
) -> Size {
  (size, start_mask) = (roller.run_size, start_mask_for(second))
  var room = slots.size - slots.size / 4

  // The latest run that repeats an earlier one, and that earlier one.
  var repeat: (Size, Size)? = none
  for range in candidates.ranges() {
    (begin, end) = (max(offset + range.start, from), offset + range.end)
    if begin >= end { continue }
    var fingerprint = fingerprint_of(second[begin..begin + size])
    for start in begin..end {
      if start > begin { fingerprint = roller.rolled(fingerprint, second, start) }

      // While a repeat goes on, its last byte is enough to check, however long a run is.
      if repeat is some((later, earlier))
          and start == later + 1
          and second[later + size] == second[earlier + size] {
        repeat = (start, earlier + 1)
        continue
      }

      if room == 0 { return start }
      run = second[start..start + size]
      match find_slot(slots, fingerprint, start_mask, other => second[other..other + size] == run) {
        :found(earlier) => repeat = (start, earlier)
        :free(slot) => {
          slots[slot] = (u32.wrap(fingerprint) & ~start_mask) | u32(start)
          filter.add(short_hash(fingerprint))
          room -= 1
        }
      }
    }
  }

  offset + candidates.run_count
}

// Looks up the first window's candidates in a table of runs that start at `from` or later.
inline fn look_up_runs(
  slots: [u32],
  filter: Filter,
  roller: Roller,
  first: [u8],
  second: [u8],
  candidates: Candidates,
  from: Size,
  known: Point?,
) -> Point? {
  claim result == known
    or (result is some(point) and agrees_at(first, second, point, roller.run_size))

  (size, start_mask) = (roller.run_size, start_mask_for(second))
  var best = known, batch = [u64(0); batch_size]
  for range in candidates.ranges() {
    batch[0] = fingerprint_of(first[range.start..range.start + size])
    for base in range.start..range.end by batch_size {
      if best is some(point) and base + from > point.distance() { return best }
      if base > range.start { batch[0] = roller.rolled(batch[batch_size - 1], first, base) }
      var likely = fill_batch(edit batch, filter, roller, first[base..range.end + size - 1])
      while likely != 0 {
        k = masks.first_set_bit(likely)
        likely = masks.clear_first_set_bit(likely)
        start = base + k
        probe = find_slot(slots, batch[k], start_mask, other => {
          Point { first: start, second: other }.is_nearer_than(best)
            and first[start..start + size] == second[other..other + size]
        })

        if probe is :found(other) { best = Point { first: start, second: other } }
      }
    }
  }

  best
}

const batch_size = 64

// Given the fingerprint of the first run in `bytes`, this adds those of the runs after it. It
// returns a bit for each one that the filter may have.
simd fn fill_batch(
  edit batch: [u64; batch_size],
  filter: Filter,
  roller: Roller,
  bytes: [u8],
) -> u64 {
  simd512.enable()
  count = min(bytes.size - roller.run_size + 1, batch_size)
  var fingerprint = batch[0], likely = u64(0)
  for k in 1..count {
    fingerprint = roller.rolled(fingerprint, bytes, k)
    batch[k] = fingerprint
  }

  for at in 0..batch_size by row_size {
    var hashes = [u32(0); row_size]
    for k in 0..row_size { hashes[k] = short_hash(batch[at + k]) }
    likely |= u64(filter.test_row(hashes)) << at
  }

  likely & (u64.max_value() >> (batch_size - count))
}

inline fn short_hash(fingerprint: u64) -> u32 { u32(fingerprint >> 32) }

inline fn home_slot(slots: [u32], fingerprint: u64) -> Size {
  Size(fingerprint.mul_high(u64(slots.size)))
}

// A slot has a run's start in these low bits, and part of its fingerprint in the others. A start
// is never all ones, so no run looks like an empty slot.
fn start_mask_for(bytes: [u8]) -> u32 { u32((1 << u64(bytes.size).bit_width()) - 1) }

type Probe = found(start: Size) | free(slot: Size)

// Offers `accepts` the start of each run that may have this fingerprint. The table is never more
// than three quarters full, so a free slot soon ends the probe.
inline fn find_slot(
  slots: [u32],
  fingerprint: u64,
  start_mask: u32,
  accepts: fn(Size) -> Bool,
) -> Probe {
  var slot = home_slot(slots, fingerprint)
  while slots[slot] != empty_slot {
    start = Size(slots[slot] & start_mask)
    if (slots[slot] ^ u32.wrap(fingerprint)) <= start_mask and accepts(start) {
      return :found(start)
    }

    slot = if slot + 1 == slots.size { 0 } else { slot + 1 }
  }

  :free(slot)
}
