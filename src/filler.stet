// *Filler* is a run of two or more bytes that all have one value. It agrees with itself at any
// shift, so it only counts as agreement where it makes a stretch's two sizes equal.
import ./point { Point }
import ./rules { are_equal_runs, is_filler }
import ./sieve { Candidates }

// Tests runs for filler in rising order. The bytes from the latest run's start to `level_end` have
// one value, so none is looked at twice.
pub data Scanner { level_end: Size = 0 }

pub spec fn Scanner.may_go_on_from(self, bytes: [u8], from: Int) -> Bool {
  every start in from..@level_end { is_level_until(bytes, start, @level_end) }
}

pub inline fn Scanner.finds_filler(edit self, bytes: [u8], start: Size, size: Size) -> Bool {
  proved require @may_go_on_from(bytes, start)
  claim result == is_filler(bytes, start, size), @may_go_on_from(bytes, start)

  if start >= @level_end { @level_end = level_end(bytes, start) }
  size > 1 and start + size <= @level_end
}

pub inline fn is_at_start(bytes: [u8], size: Size) -> Bool {
  claim result == is_filler(bytes, 0, size)

  var scanner = Scanner {}
  scanner.finds_filler(bytes[..size], 0, size)
}

// The bytes from `start` have one value as far as `end`, and no further.
spec fn is_level_until(bytes: [u8], start: Int, end: Int) -> Bool {
  0 <= start < end <= bytes.size
    and (end == bytes.size or bytes[end] != bytes[start])
    and every k in start..end { bytes[k] == bytes[start] }
}

inline fn level_end(bytes: [u8], start: Size) -> Size {
  claim is_level_until(bytes, start, result)

  value = bytes[start]
  var end = start + 1
  while end < bytes.size and bytes[end] == value { end += 1 }

  end
}

// Returns the earliest equal runs, filler or not, that start `lead` bytes further into the second
// window than into the first. It only tries the candidates, which are the second's from `offset`
// on.
pub fn earliest_in_step(
  first: [u8],
  second: [u8],
  size: Size,
  lead: Int,
  candidates: Candidates,
  offset: Size,
) -> Point? {
  require size > 0
  claim if result is some(point) {
    point.first + lead == point.second
      and are_equal_runs(first, point.first, second, point.second, size)
  }

  claim every j in 0..(result?.second else second.size) {
    not (candidates.keeps(j - offset) and are_equal_runs(first, j - lead, second, j, size))
  }

  var start = max(lead, 0)
  end = min(first.size + lead, second.size) - size + 1
  for range in candidates.ranges() {
    invariant every j in 0..max(start, offset + _rest.done) {
      not (candidates.keeps(j - offset) and are_equal_runs(first, j - lead, second, j, size))
    }

    start = max(start, offset + range.start)
    while start < min(offset + range.end, end) {
      invariant every j in 0..start {
        not (candidates.keeps(j - offset) and are_equal_runs(first, j - lead, second, j, size))
      }

      // Going backward, one difference rules out all the runs that start before it.
      var next = start + size
      while next > start and first[next - 1 - lead] == second[next - 1] { next -= 1 }
      if next == start { return Point { first: start - lead, second: start } }
      start = next
    }
  }

  none
}
