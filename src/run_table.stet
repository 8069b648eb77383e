// A hash table of the runs in one window, which holds only the earliest of equal ones. A slot has a
// run's start in its low bits, and part of its fingerprint in the others.
import ./filter { Filter }
import ./ring { WindowSize }
import ./rolling { fingerprint_at }
import ./rules { are_equal_runs, is_filler }

pub const empty_slot = u32.max_value()

// The window. A start is never all ones, so no run looks like an empty slot.
pub type Runs { pub readonly bytes: [u8], pub readonly size: WindowSize, start_mask: u32 }
  claim @bytes.size <= @start_mask, (@start_mask & (@start_mask +% 1)) == 0

pub inline fn Runs.new(bytes: [u8], size: WindowSize) -> Runs {
  claim result.bytes == bytes, result.size == size

  Runs { bytes, size, start_mask: mask_for(u64(bytes.size)) }
}

inline fn mask_for(size: u64) -> u32 {
  claim size <= result, (result & (result +% 1)) == 0

  u32((1 << size.bit_width()) - 1)
}

pub inline fn short_hash(fingerprint: u64) -> u32 { u32(fingerprint >> 32) }

inline fn home_slot(slot_count: Size, fingerprint: u64) -> Size {
  claim result < slot_count or slot_count == 0

  Size(fingerprint.mul_high(u64(slot_count)))
}

inline fn Runs.entry(self, fingerprint: u64, start: u32) -> u32 {
  claim if start < @start_mask {
    result != empty_slot and @start_in(result) == start and @has_tag(result, fingerprint)
  }

  (u32.wrap(fingerprint) & ~@start_mask) | start
}

inline fn Runs.start_in(self, entry: u32) -> Size { Size(entry & @start_mask) }

inline fn Runs.has_tag(self, entry: u32, fingerprint: u64) -> Bool {
  (entry ^ u32.wrap(fingerprint)) <= @start_mask
}

// A probe from `home` comes to `slot` before `end`.
spec fn is_on_way(home: Int, slot: Int, end: Int) -> Bool {
  if home <= end { home <= slot < end } else { slot >= home or slot < end }
}

// A probe for the run at `start` goes on past this entry.
spec fn Runs.is_other(self, entry: u32, start: Int) -> Bool {
  opaque
  entry != empty_slot and not @is_match(entry, @bytes, start, fingerprint_at(@bytes, start, @size))
}

spec fn Runs.is_in_slot(self, slots: [u32], start: Int, end: Int) -> Bool {
  opaque
  fingerprint = fingerprint_at(@bytes, start, @size)
  0 <= end < slots.size
    and slots.size <= 1 << 48
    and slots[end] != empty_slot
    and @start_in(slots[end]) == start
    and @has_tag(slots[end], fingerprint)
    and every slot in 0..slots.size {
      if is_on_way(home_slot(slots.size, fingerprint), slot, end) { @is_other(slots[slot], start) }
    }
}

// A lookup finds the run at `start`, and no other that's equal to it.
pub spec fn Runs.is_in_a_slot(self, slots: [u32], start: Int) -> Bool {
  opaque
  any slot in 0..slots.size { @is_in_slot(slots, start, slot) }
}

pub spec fn Runs.has(self, slots: [u32], filter: Filter, start: Int) -> Bool {
  @is_in_a_slot(slots, start) and filter.may_have(short_hash(fingerprint_at(@bytes, start, @size)))
}

pub spec fn Runs.are_all_before(self, slots: [u32], end: Int) -> Bool {
  every slot in 0..slots.size { slots[slot] == empty_slot or @start_in(slots[slot]) < end }
}

pub spec fn Runs.are_all_varied(self, slots: [u32]) -> Bool {
  opaque
  every slot in 0..slots.size {
    slots[slot] == empty_slot or not is_filler(@bytes, @start_in(slots[slot]), @size)
  }
}

// This run isn't filler, and no earlier one in the window is equal to it.
pub spec fn is_earliest_varied(bytes: [u8], start: Int, size: Int) -> Bool {
  opaque
  not is_filler(bytes, start, size)
    and every earlier in 0..start { not are_equal_runs(bytes, start, bytes, earlier, size) }
}

// Fills an empty table with runs in rising order. `repeat` is the latest that it has met.
pub type Loader { room: Size, repeat: Repeat? = none }

pub inline fn Loader.new(slot_count: Size) -> Loader {
  Loader { room: slot_count - slot_count / 4 }
}

pub spec fn Loader.is_for(self, runs: Runs) -> Bool {
  repeat = @repeat else return true
  repeat.is_in(runs)
}

// Adds the run at `start`, unless it repeats an earlier one. Returns false if the table is full.
pub inline fn Loader.load(
  edit self,
  edit slots: [u32],
  edit filter: Filter,
  runs: Runs,
  start: Size,
  fingerprint: u64,
) -> Bool {
  proved require fingerprint == fingerprint_at(runs.bytes, start, runs.size)
  proved require @is_for(runs), runs.are_all_before(slots, start)
  proved require runs.are_all_varied(slots), not is_filler(runs.bytes, start, runs.size)
  claim @is_for(runs), runs.are_all_before(slots, start + 1), runs.are_all_varied(slots)
  claim if result and is_earliest_varied(runs.bytes, start, runs.size) {
    runs.has(slots, filter, start)
  }

  claim every other in 0..start {
    if runs.has(old slots, old filter, other) { runs.has(slots, filter, other) }
  }

  if @repeat is some(repeat) and repeat.moved_to(runs, start) is some(moved) {
    @repeat = moved
    return true
  }

  if @room == 0 { return false }
  if runs.add(edit slots, edit filter, start, fingerprint) is some(earlier) {
    @repeat = Repeat { later: start, earlier }
  } else {
    @room -= 1
  }

  true
}

// The starts of two equal runs.
type Repeat { later: Size, earlier: Size }

spec fn Repeat.is_in(self, runs: Runs) -> Bool {
  @earlier < @later and are_equal_runs(runs.bytes, @later, runs.bytes, @earlier, runs.size)
}

// Returns none unless the repeat goes on with the run at `start`. Its last byte is enough to check,
// however long a run is.
inline fn Repeat.moved_to(self, runs: Runs, start: Size) -> Repeat? {
  proved require @is_in(runs)
  claim if result is some(moved) { moved.later == start and moved.is_in(runs) }

  (bytes, size) = (runs.bytes, runs.size)
  if start != @later + 1 or bytes[@later + size] != bytes[@earlier + size] { return none }
  Repeat { later: start, earlier: @earlier + 1 }
}

// Adds the run at `start`, unless the table has an equal one. Then it returns where that starts.
inline fn Runs.add(
  self,
  edit slots: [u32],
  edit filter: Filter,
  start: Size,
  fingerprint: u64,
) -> Size? {
  proved require fingerprint == fingerprint_at(@bytes, start, @size), @are_all_before(slots, start)
  claim @are_all_before(slots, start + 1)
  claim if @are_all_varied(old slots) and not is_filler(@bytes, start, @size) {
    @are_all_varied(slots)
  }

  claim if result is some(earlier) {
    earlier < start and are_equal_runs(@bytes, start, @bytes, earlier, @size)
  } else {
    @has(slots, filter, start)
  }

  claim every other in 0..start {
    if @has(old slots, old filter, other) { @has(slots, filter, other) }
  }

  slot = @probe(slots, @bytes, start, fingerprint, _ => true)
  if slots[slot] != empty_slot { return @start_in(slots[slot]) }
  slots[slot] = @entry(fingerprint, u32(start))
  filter.add(short_hash(fingerprint))
  prove @is_in_slot(slots, start, slot)
  prove every other in 0..start {
    every end in 0..slots.size {
      if @is_in_slot(old slots, other, end) { @is_in_slot(slots, other, end) }
    }
  }

  none
}

// Returns where the table has the run at `at` in `bytes`, if that start is wanted.
pub inline fn Runs.look_up(
  self,
  slots: [u32],
  bytes: [u8],
  at: Size,
  fingerprint: u64,
  is_wanted: fn(Size) -> Bool,
) -> Size? {
  proved require fingerprint == fingerprint_at(bytes, at, @size)
  claim if result is some(start) {
    is_wanted(start) and are_equal_runs(bytes, at, @bytes, start, @size)
  }

  claim if result is some(start) and @are_all_varied(slots) { not is_filler(@bytes, start, @size) }
  claim every start in 0..@bytes.size {
    if @is_in_a_slot(slots, start)
        and are_equal_runs(bytes, at, @bytes, start, @size)
        and is_wanted(start) {
      result == start
    }
  }

  slot = @probe(slots, bytes, at, fingerprint, is_wanted)
  prove every start in 0..@bytes.size {
    every end in 0..slots.size {
      if @is_in_slot(slots, start, end)
          and are_equal_runs(bytes, at, @bytes, start, @size)
          and is_wanted(start) {
        slot == end
      }
    }
  } by {
    prove fingerprint == fingerprint_at(@bytes, start, @size)
  }

  if slots[slot] == empty_slot { none } else { @start_in(slots[slot]) }
}

// Returns the first slot from the run's home that's free, or has an equal run whose start is
// wanted. The table is never more than three quarters full, so that's soon.
inline fn Runs.probe(
  self,
  slots: [u32],
  bytes: [u8],
  at: Size,
  fingerprint: u64,
  is_wanted: fn(Size) -> Bool,
) -> Size {
  spec home = home_slot(slots.size, fingerprint)
  claim at + @size <= bytes.size, result < slots.size
  claim slots[result] == empty_slot
    or (@is_match(slots[result], bytes, at, fingerprint) and is_wanted(@start_in(slots[result])))
  claim every slot in 0..slots.size {
    if is_on_way(home, slot, result) {
      slots[slot] != empty_slot
        and not (@is_match(slots[slot], bytes, at, fingerprint)
          and is_wanted(@start_in(slots[slot])))
    }
  }

  run = bytes[at..at + @size]
  var slot = home_slot(slots.size, fingerprint)
  while slots[slot] != empty_slot {
    invariant every passed in 0..slots.size {
      if is_on_way(home, passed, slot) {
        slots[passed] != empty_slot
          and not (@is_match(slots[passed], bytes, at, fingerprint)
            and is_wanted(@start_in(slots[passed])))
      }
    }

    start = @start_in(slots[slot])
    if @has_tag(slots[slot], fingerprint)
        and is_wanted(start)
        and @bytes[start..start + @size] == run {
      break
    }

    slot = if slot + 1 == slots.size { 0 } else { slot + 1 }
  }

  slot
}

spec fn Runs.is_match(self, entry: u32, bytes: [u8], at: Int, fingerprint: u64) -> Bool {
  @has_tag(entry, fingerprint) and are_equal_runs(bytes, at, @bytes, @start_in(entry), @size)
}
