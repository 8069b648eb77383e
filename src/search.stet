// Finds the nearest point of agreement in two windows of bytes. Rolling fingerprints suggest the
// points, and the bytes themselves decide.
import ./rolling { Roller, fingerprint_of }
import ./ring { WindowSize }
import ./sieve { Candidates, Sieve }

// A place in each of the two streams, or in each of two windows on them.
pub data Point { first: Size, second: Size }

// How many bytes are passed over, in both windows together, to get to this point.
pub fn Point.distance(self) -> Int { @first + @second }

// At equal distances, a change is a likelier story than a shift, and a loss than an addition.
fn Point.is_nearer_than(self, other: Point?) -> Bool {
  rival = other else return true
  (@distance(), (@first - @second).abs(), @second)
    < (rival.distance(), (rival.first - rival.second).abs(), rival.second)
}

pub spec fn agrees_at(first: [u8], second: [u8], point: Point, size: Size) -> Bool {
  point.first + size <= first.size
    and point.second + size <= second.size
    and first[point.first..point.first + size] == second[point.second..point.second + size]
}

// A *run* is `match_size` bytes in a row, and the windows agree where they have equal runs.
pub type Searcher { roller: Roller, slots: List<u32>, sieve: Sieve }

const empty_slot = u32.max_value()

pub fn Searcher.new(window: WindowSize, match_size: WindowSize) -> Searcher {
  slots = List.filled(2 * window, empty_slot)
  Searcher { roller: Roller.new(match_size), slots, sieve: Sieve.new(window, match_size) }
}

pub fn Searcher.match_size(self) -> WindowSize { @roller.run_size }

// Returns where the nearest pair of equal runs starts, in time proportional to the windows' sizes.
pub fn Searcher.nearest(edit self, first: [u8], second: [u8]) -> Point? {
  require 2 * max(first.size, second.size) <= @slots.size

  // Whatever the sieve and the fingerprints say, the bytes there are equal.
  claim if result is some(point) { agrees_at(first, second, point, @match_size()) }
  claim never allocates

  if first.size < @match_size() or second.size < @match_size() { return none }

  @sieve.sift(first, second)
  run_count = @sieve.first.ranges().sum(range => range.end - range.start)
  if run_count == 0 { return none }

  // A short search only clears and uses the start of the table. Most probes of a sparse table end
  // at their first slot, which the processor can predict.
  edit slots = @slots[..min(8 * run_count, @slots.size)]
  slots.fill(empty_slot)
  index_runs(edit slots, @roller, first, @sieve.first)
  look_up_runs(edit slots, @roller, first, second, @sieve.second)
}

// Puts the candidates of `first` in the table. Of equal runs, only the earliest can be the nearest.
fn index_runs(edit all_slots: [u32], roller: Roller, first: [u8], candidates: Candidates) {
  (size, start_mask) = (roller.run_size, start_mask_for(first))

  // The latest run that repeats an earlier one, and that earlier one.
  var repeat: (Size, Size)? = none
  each_run(edit all_slots, roller, first, candidates, (edit slots, start, fingerprint) => {
    // While a repeat goes on, its last byte is enough to check, however long a run is.
    if repeat is some((later, earlier))
        and start == later + 1
        and first[later + size] == first[earlier + size] {
      repeat = (start, earlier + 1)
      return true
    }

    run = first[start..start + size]
    match find_slot(slots, fingerprint, start_mask, other => first[other..other + size] == run) {
      :found(earlier) => repeat = (start, earlier)
      :free(slot) => slots[slot] = (u32.wrap(fingerprint) & ~start_mask) | u32(start)
    }

    true
  })
}

fn look_up_runs(
  edit all_slots: [u32],
  roller: Roller,
  first: [u8],
  second: [u8],
  candidates: Candidates,
) -> Point? {
  claim if result is some(point) { agrees_at(first, second, point, roller.run_size) }

  (size, start_mask) = (roller.run_size, start_mask_for(first))
  var best: Point? = none
  each_run(edit all_slots, roller, second, candidates, (edit slots, start, fingerprint) => {
    if best is some(point) and start > point.distance() { return false }
    probe = find_slot(slots, fingerprint, start_mask, other => {
      Point { first: other, second: start }.is_nearer_than(best)
        and first[other..other + size] == second[start..start + size]
    })

    if probe is :found(other) { best = Point { first: other, second: start } }
    true
  })

  best
}

const batch_size = 32

// Calls `visit` with each candidate's start and fingerprint, until it returns false. A large table
// isn't in the cache, so the slots for a batch of runs are fetched together first.
inline fn each_run(
  edit slots: [u32],
  roller: Roller,
  bytes: [u8],
  candidates: Candidates,
  visit: fn(edit [u32], Size, u64) -> Bool,
) {
  var batch = [u64(0); batch_size]
  for range in candidates.ranges() {
    var fingerprint = fingerprint_of(bytes[range.start..range.start + roller.run_size])
    for base in range.start..range.end by batch_size {
      count = min(batch_size, range.end - base)
      for i in 0..count {
        if base + i > range.start { fingerprint = roller.rolled(fingerprint, bytes, base + i) }
        batch[i] = fingerprint
        slots.prefetch(home_slot(slots, fingerprint))
      }

      for i in 0..count {
        if not visit(edit slots, base + i, batch[i]) { return }
      }
    }
  }
}

inline fn home_slot(slots: [u32], fingerprint: u64) -> Size {
  Size(fingerprint.mul_high(u64(slots.size)))
}

// A slot has a run's start in these low bits, and part of its fingerprint in the others. A start
// is never all ones, so no run looks like an empty slot.
fn start_mask_for(first: [u8]) -> u32 { u32((1 << u64(first.size).bit_width()) - 1) }

type Probe = found(start: Size) | free(slot: Size)

// Offers `accepts` the start of each run that may have this fingerprint. The table is never more
// than half full, so a free slot soon ends the probe.
inline fn find_slot(
  slots: [u32],
  fingerprint: u64,
  start_mask: u32,
  accepts: fn(Size) -> Bool,
) -> Probe {
  var slot = home_slot(slots, fingerprint)
  while slots[slot] != empty_slot {
    start = Size(slots[slot] & start_mask)
    if (slots[slot] ^ u32.wrap(fingerprint)) <= start_mask and accepts(start) {
      return :found(start)
    }

    slot = if slot + 1 == slots.size { 0 } else { slot + 1 }
  }

  :free(slot)
}
