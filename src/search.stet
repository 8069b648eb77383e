// Finds the nearest point of agreement in two windows of bytes. Rolling fingerprints suggest the
// points, and the bytes themselves decide.
import masks
import cpu/simd512
import ./bitmap
import ./filler
import ./filter { Filter, row_size }
import ./point { Point }
import ./rolling { Fingerprinted, Roller, fingerprint_at, is_true_of }
import ./ring { WindowSize }
import ./rules { agree, are_equal_runs, is_agreement, is_as_near, is_filler, is_nearest }
import ./run_table { Loader, Runs, empty_slot, is_earliest_varied, short_hash }
import ./sieve { Candidates, Mesh, Sieve }

part proofs/search

// At equal distances, a change is a likelier story than a shift, and a loss than an addition.
fn is_nearer(point: Point, other: Point?) -> Bool {
  claim result == not is_as_near(other, point.first, point.second)

  rival = other else return true
  (point.distance(), (point.first - point.second).abs(), point.second)
    < (rival.distance(), (rival.first - rival.second).abs(), rival.second)
}

pub spec fn have_equal_runs_at(first: [u8], second: [u8], point: Point, size: Size) -> Bool {
  point.first + size <= first.size
    and point.second + size <= second.size
    and first[point.first..point.first + size] == second[point.second..point.second + size]
}

// A *run* is `match_size` bytes in a row. It's *varied* if it isn't filler.
pub type Searcher { roller: Roller, slots: List<u32>, filter: Filter, sieve: Sieve }
  claim @sieve.match_size == @roller.run_size

// The table is much smaller than a window, since the sieve seldom leaves many runs.
const window_bytes_per_slot = 8
const min_slots = 64

// So few candidates are quicker to fingerprint than to sift again.
const min_crowd = 2048

pub fn Searcher.new(window: WindowSize, match_size: WindowSize) -> Searcher {
  claim result.match_size() == match_size

  Searcher {
    roller: Roller.new(match_size),
    slots: List.filled(max(window / window_bytes_per_slot, min_slots), empty_slot),
    filter: sieve.filter_for(window),
    sieve: Sieve.new(window, match_size),
  }
}

pub fn Searcher.match_size(self) -> WindowSize { @roller.run_size }

// Returns the nearest point of agreement, in time proportional to the windows' sizes. Neither may
// be larger than the window that the searcher was made for. Before them, the stretch has `lead`
// more bytes of the first stream than of the second.
pub fn Searcher.nearest(edit self, first: [u8], second: [u8], lead: Int) -> Point? {
  claim is_nearest(first, second, @match_size(), lead, result), @match_size() == old @match_size()
  claim if result is some(point) { have_equal_runs_at(first, second, point, @match_size()) }
  claim never allocates

  size = @match_size()
  if first.size < size or second.size < size { return none }

  // Past the point where the windows start to agree, nearly every run would be a candidate. So the
  // sieve stops there, and the point's distance then rules those runs out.
  @sift(first, second, may_stop: true)
  best = @nearest_varied_or_in_step(first, second, lead, 0, none)
  done = @sieve.second.run_count
  prove is_best_before(first, second, size, lead, done, best)
  reach = if best is some(point) { point.distance() - done + 1 } else { first.size }
  if done + size > second.size or reach <= 0 {
    proof earliest_runs_suffice(first, second, size, lead, best)
    return best
  }

  run_bytes = reach + size - 1
  near = first.first_items(run_bytes)
  rest = if best is none { second[done..] } else { second[done..].first_items(run_bytes) }
  @sift(near, rest, may_stop: false)
  prove every i in 0..first.size {
    every j in done..second.size {
      if are_equal_runs(first, i, second, j, size) and not is_as_near(best, i, j) {
        @sieve.keeps_pair(i, j - done)
      }
    }
  } by {
    prove are_equal_runs(near, i, rest, j - done, size)
  }

  found = @nearest_varied_or_in_step(first, second, lead, done, best)
  proof earliest_runs_suffice(first, second, size, lead, found)
  found
}

// If the quick way leaves over a quarter of the places, this tries again with longer samples.
fn Searcher.sift(edit self, first: [u8], second: [u8], may_stop: Bool) {
  claim @sieve.keeps_equal_runs(first, second), @match_size() == old @match_size()
  claim may_stop or @sieve.second.run_count == second.size - @match_size() + 1

  mesh = Mesh.quickest_for(@match_size())
  @sieve.sift(edit @filter, mesh, first, second, may_stop)
  is_crowded = @sieve.second.rough_count() > max(second.size / 4, min_crowd)
  if mesh == :coarse and is_crowded { @sieve.sift(edit @filter, :fine, first, second, may_stop) }
}

// Returns the nearest agreement among the sieve's candidates, or `rival` if that's nearer. Runs are
// *in step* if they make the stretch's sizes equal. The sieve was given the second window from
// `offset` on.
fn Searcher.nearest_varied_or_in_step(
  edit self,
  first: [u8],
  second: [u8],
  lead: Int,
  offset: Size,
  rival: Point?,
) -> Point? {
  spec size = old @match_size()
  proved require is_agreement(first, second, @match_size(), lead, rival)
  claim is_agreement(first, second, size, lead, result), @sieve == old @sieve, @match_size() == size
  claim if rival is some(point) { is_as_near(result, point.first, point.second) }
  claim every i in 0..first.size {
    every j in offset..second.size {
      if @sieve.keeps_pair(i, j - offset) and may_be_nearest(first, i, second, j, size, lead) {
        is_as_near(result, i, j)
      }
    }
  }

  if @sieve.second.rough_count() == 0 { return rival }
  best = @nearest_varied(first, second, offset, rival)

  // Filler needs a second search. The table only keeps the earliest of equal runs, but the run of
  // filler that counts is the one that's in step, which may be a later one.
  in_step = filler.earliest_in_step(first, second, @match_size(), lead, @sieve.second, offset)
    else return best
  if is_nearer(in_step, best) { in_step } else { best }
}

// The same for varied runs alone. If the second window's don't fit in the table, they take turns.
simd fn Searcher.nearest_varied(
  edit self,
  first: [u8],
  second: [u8],
  offset: Size,
  rival: Point?,
) -> Point? {
  spec size = old @match_size()
  claim is_improvement(first, second, size, result, rival),
    @sieve == old @sieve,
    @match_size() == size
  claim every i in 0..first.size {
    every j in offset..second.size {
      if @sieve.keeps_pair(i, j - offset)
          and are_equal_runs(first, i, second, j, size)
          and is_earliest_varied(second, j, size) {
        is_as_near(result, i, j)
      }
    }
  }

  // A short search only clears and uses the start of the table.
  edit slots = @slots[..min(max(4 * @sieve.second.rough_count(), min_slots), @slots.size)]
  runs = Runs.new(second, @roller.run_size)
  var best = rival, from = offset
  while from < offset + @sieve.second.run_count {
    invariant every i in 0..first.size {
      every j in offset..from {
        if @sieve.keeps_pair(i, j - offset)
            and are_equal_runs(first, i, second, j, size)
            and is_earliest_varied(second, j, size) {
          is_as_near(best, i, j)
        }
      }
    }

    if best is some(point) and from > point.distance() { break }
    slots.fill(empty_slot)
    @filter.reset(slots.size / 2)
    next = index_runs(edit slots, edit @filter, @roller, runs, @sieve.second, offset, from)
    best = look_up_runs(slots, @filter, @roller, first, runs, @sieve.first, from, best)
    from = next
  }

  best
}

// Puts the varied candidates from `from` on in the table and the filter, and returns where it
// stopped. Of equal runs, only the earliest can be the nearest.
inline fn index_runs(
  edit slots: [u32],
  edit filter: Filter,
  roller: Roller,
  runs: Runs,
  candidates: Candidates,
  offset: Size,
  from: Size,
) -> Size {
  proved require roller.run_size == runs.size, runs.are_all_before(slots, 0)
  claim has_candidates(slots, filter, runs, candidates, offset, from, result),
    runs.are_all_varied(slots)

  (second, size) = (runs.bytes, roller.run_size)
  var loader = Loader.new(slots.size), scanner = filler.Scanner {}, latest: Fingerprinted? = none
  for range in candidates.ranges() {
    invariant runs.are_all_before(slots, offset + _rest.done), runs.are_all_varied(slots)
    invariant loader.is_for(runs), scanner.may_go_on_from(second, offset + _rest.done)
    invariant has_candidates(slots, filter, runs, candidates, offset, from, offset + _rest.done)

    (begin, end) = (max(offset + range.start, from), offset + range.end)
    if begin >= end { continue }
    var fingerprint = roller.moved(latest, second, begin)
    for start in begin..end {
      invariant fingerprint == fingerprint_at(second, max(start - 1, begin), size)
      invariant has_candidates(slots, filter, runs, candidates, offset, from, start)

      if start > begin { fingerprint = roller.rolled(fingerprint, second, start) }
      if scanner.finds_filler(second, start, size) { continue }
      if not loader.load(edit slots, edit filter, runs, start, fingerprint) { return start }
    }

    latest = Fingerprinted { start: end - 1, fingerprint }
  }

  offset + candidates.run_count
}

// Looks up the first window's candidates in a table of runs that start at `from` or later.
inline fn look_up_runs(
  slots: [u32],
  filter: Filter,
  roller: Roller,
  first: [u8],
  runs: Runs,
  candidates: Candidates,
  from: Size,
  rival: Point?,
) -> Point? {
  proved require roller.run_size == runs.size, runs.are_all_varied(slots)
  claim is_improvement(first, runs.bytes, runs.size, result, rival)
  claim every i in 0..first.size {
    if candidates.keeps(i) { is_looked_up(slots, filter, first, runs, from, i, result) }
  }

  size = roller.run_size
  var best = rival, batch = [u64(0); batch_size], latest: Fingerprinted? = none
  for range in candidates.ranges() {
    invariant every i in 0.._rest.done {
      if candidates.keeps(i) { is_looked_up(slots, filter, first, runs, from, i, best) }
    }

    for base in range.start..range.end by batch_size {
      invariant every i in 0..base {
        if candidates.keeps(i) { is_looked_up(slots, filter, first, runs, from, i, best) }
      }

      if best is some(point) and base + from > point.distance() { return best }
      batch[0] = roller.moved(latest, first, base)
      count = min(range.end - base, batch_size)
      likely = fill_batch(edit batch, filter, roller, first, base, count)
      latest = Fingerprinted { start: base + count - 1, fingerprint: batch[count - 1] }
      best = look_up_batch(slots, first, runs, batch, base, likely, best)
      prove every i in base..base + count {
        is_looked_up(slots, filter, first, runs, from, i, best)
      } by {
        prove every j in from..runs.bytes.size {
          if are_equal_runs(first, i, runs.bytes, j, size) {
            fingerprint_at(first, i, size) == fingerprint_at(runs.bytes, j, size)
          }
        }
      }
    }
  }

  best
}

// Looks up the runs from `base` on that have a bit in `likely`.
inline fn look_up_batch(
  slots: [u32],
  first: [u8],
  runs: Runs,
  batch: [u64; batch_size],
  base: Size,
  likely: u64,
  rival: Point?,
) -> Point? {
  proved require runs.are_all_varied(slots)
  proved require every k in 0..batch_size {
    if has_bit(likely, k) { batch[k] == fingerprint_at(first, base + k, runs.size) }
  }

  claim is_improvement(first, runs.bytes, runs.size, result, rival)
  claim every i in base..base + batch_size {
    if has_bit(likely, i - base) { is_probed(slots, first, runs, i, result) }
  }

  var best = rival, left = likely
  while left != 0 {
    invariant every k in 0..batch_size {
      if has_bit(left, k) { has_bit(likely, k) }
    }

    invariant every i in base..base + batch_size {
      if has_bit(likely, i - base) {
        has_bit(left, i - base) or is_probed(slots, first, runs, i, best)
      }
    }

    k = masks.first_set_bit(left)
    left = masks.clear_first_set_bit(left)
    best = look_up_run(slots, first, runs, base + k, batch[k], best)
  }

  best
}

inline fn look_up_run(
  slots: [u32],
  first: [u8],
  runs: Runs,
  start: Size,
  fingerprint: u64,
  rival: Point?,
) -> Point? {
  proved require fingerprint == fingerprint_at(first, start, runs.size), runs.are_all_varied(slots)
  claim is_improvement(first, runs.bytes, runs.size, result, rival)
  claim is_probed(slots, first, runs, start, result)

  second = runs.look_up(slots, first, start, fingerprint, other => {
    is_nearer(Point { first: start, second: other }, rival)
  }) else return rival

  Point { first: start, second }
}

const batch_size = 64

// Given the fingerprint of the run at `base`, this adds those after it, up to `count` in all. It
// returns a bit for each one that the filter may have.
simd fn fill_batch(
  edit batch: [u64; batch_size],
  filter: Filter,
  roller: Roller,
  bytes: [u8],
  base: Size,
  count: Size,
) -> u64 {
  require 1 <= count <= batch_size
  proved require batch[0] == fingerprint_at(bytes, base, roller.run_size)
  claim every i in base..base + count {
    batch[i - base] == fingerprint_at(bytes, i, roller.run_size)
  }

  claim every k in 0..batch_size {
    has_bit(result, k) == (k < count and filter.may_have(short_hash(batch[k])))
  }

  simd512.enable()
  var fingerprint = batch[0], likely = u64(0)
  for k in 1..count {
    fingerprint = roller.rolled(fingerprint, bytes, base + k)
    batch[k] = fingerprint
  }

  for row in 0..batch_size / row_size {
    invariant every k in 0..batch_size {
      has_bit(likely, k) == (k < row * row_size and filter.may_have(short_hash(batch[k])))
    }

    var hashes = [u32(0); row_size]
    for k in 0..row_size { hashes[k] = short_hash(batch[row * row_size + k]) }
    likely = bitmap.with_row(likely, row, filter.test_row(hashes))
  }

  bitmap.first_bits(likely, count)
}
