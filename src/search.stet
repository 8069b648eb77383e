// Finds the nearest point of agreement in two windows of bytes. Rolling fingerprints suggest the
// points, and the bytes themselves decide.
import ./ring { WindowSize }
import ./sieve { Sieve }

// A place in each of the two streams, or in each of two windows on them.
pub data Point { first: Size, second: Size }

// How many bytes are passed over, in both windows together, to get to this point.
pub fn Point.distance(self) -> Int { @first + @second }

// At equal distances, a change is a likelier story than a shift, and a loss than an addition.
fn Point.is_nearer_than(self, other: Point?) -> Bool {
  rival = other else return true
  (@distance(), (@first - @second).abs(), @second)
    < (rival.distance(), (rival.first - rival.second).abs(), rival.second)
}

// A *run* is `match_size` bytes in a row, and the windows agree where they have equal runs.
pub type Searcher {
  pub readonly match_size: WindowSize,
  leaving_weight: u64,  // The weight of a run's first byte in its fingerprint.
  slots: List<u32>,
  sieve: Sieve,
}

const multiplier: u64 = 0x9e37_79b9_7f4a_7c15
const empty_slot = u32.max_value()

pub fn Searcher.new(window: WindowSize, match_size: WindowSize) -> Searcher {
  var leaving_weight = u64(1)
  for _ in 0..match_size { leaving_weight = leaving_weight *% multiplier }
  slots = List.filled(2 * window, empty_slot)
  Searcher { match_size, leaving_weight, slots, sieve: Sieve.new(window, match_size) }
}

// Returns where the nearest pair of equal runs starts, in time proportional to the windows' sizes.
pub fn Searcher.nearest(edit self, first: [u8], second: [u8]) -> Point? {
  require 2 * max(first.size, second.size) <= @slots.size

  if first.size < @match_size or second.size < @match_size { return none }

  @sieve.sift(first, second)
  run_count = @sieve.first.ranges().sum(range => range.end - range.start)
  if run_count == 0 { return none }

  // A short search only clears and uses the start of the table. Most probes of a sparse table end
  // at their first slot, which the processor can predict.
  slot_count = min(8 * run_count, @slots.size)
  @slots[..slot_count].fill(empty_slot)
  @index_runs(slot_count, first)
  @look_up_runs(slot_count, first, second)
}

// Puts the candidates of `first` in the table. Of equal runs, only the earliest can be the nearest.
fn Searcher.index_runs(edit self, slot_count: Size, first: [u8]) {
  start_mask = start_mask_for(first)
  for range in @sieve.first.ranges() {
    var fingerprint = fingerprint_of(first[range.start..range.start + @match_size])
    for start in range.start..range.end {
      if start > range.start { fingerprint = @rolled(fingerprint, first, start) }
      run = first[start..start + @match_size]
      probe = find_slot(@slots[..slot_count], fingerprint, start_mask, earlier => {
        first[earlier..earlier + @match_size] == run
      })

      if probe is :free(slot) {
        @slots[slot] = (u32.wrap(fingerprint) & ~start_mask) | u32(start)
      }
    }
  }
}

fn Searcher.look_up_runs(self, slot_count: Size, first: [u8], second: [u8]) -> Point? {
  start_mask = start_mask_for(first)
  var best: Point? = none
  for range in @sieve.second.ranges() {
    var fingerprint = fingerprint_of(second[range.start..range.start + @match_size])
    for start in range.start..range.end {
      if best is some(point) and start > point.distance() { return best }
      if start > range.start { fingerprint = @rolled(fingerprint, second, start) }
      run = second[start..start + @match_size]
      probe = find_slot(@slots[..slot_count], fingerprint, start_mask, other => {
        Point { first: other, second: start }.is_nearer_than(best)
          and first[other..other + @match_size] == run
      })

      if probe is :found(other) { best = Point { first: other, second: start } }
    }
  }

  best
}

fn fingerprint_of(run: [u8]) -> u64 {
  var fingerprint = u64(0)
  for byte in run { fingerprint = (fingerprint +% u64(byte)) *% multiplier }
  fingerprint
}

// Returns the fingerprint of the run at `start`, given that of the run one byte before it.
fn Searcher.rolled(self, fingerprint: u64, bytes: [u8], start: Size) -> u64 {
  leaving = u64(bytes[start - 1]) *% @leaving_weight
  entering = u64(bytes[start + @match_size - 1])
  (fingerprint +% (entering -% leaving)) *% multiplier
}

// A slot has a run's start in these low bits, and part of its fingerprint in the others. A start
// is never all ones, so no run looks like an empty slot.
fn start_mask_for(first: [u8]) -> u32 { u32((1 << u64(first.size).bit_width()) - 1) }

type Probe = found(start: Size) | free(slot: Size)

// Offers `accepts` the start of each run that may have this fingerprint. The table is never more
// than half full, so a free slot soon ends the probe.
inline fn find_slot(
  slots: [u32],
  fingerprint: u64,
  start_mask: u32,
  accepts: fn(Size) -> Bool,
) -> Probe {
  var slot = Size(fingerprint.mul_high(u64(slots.size)))
  while slots[slot] != empty_slot {
    start = Size(slots[slot] & start_mask)
    if (slots[slot] ^ u32.wrap(fingerprint)) <= start_mask and accepts(start) {
      return :found(start)
    }

    slot = if slot + 1 == slots.size { 0 } else { slot + 1 }
  }

  :free(slot)
}
