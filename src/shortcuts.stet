// Quick looks for the commonest differences, which spare most of the work of a full search.
import ./search { Point, agrees_at }

// Returns the nearest agreement in windows that differ at their first bytes, if it comes straight
// after a byte that was lost, added or changed. No other point is as near as these.
pub inline fn after_one_byte(first: [u8], second: [u8], match_size: Size) -> Point? {
  tested claim if result is some(point) { agrees_at(first, second, point, match_size) }

  if first.size <= match_size or second.size <= match_size { return none }
  if is_same_run(first[1..], second, match_size) { return Point { first: 1, second: 0 } }
  if is_same_run(first, second[1..], match_size) { return Point { first: 0, second: 1 } }
  if is_same_run(first[1..], second[1..], match_size) {
    Point { first: 1, second: 1 }
  } else {
    none
  }
}

inline fn is_same_run(first: [u8], second: [u8], size: Size) -> Bool {
  first.first_items(1) == second.first_items(1) and first[..size] == second[..size]
}

// Returns the size of a plain loss or addition, after which the start of one window turns up in the
// other. The first `skipped` places aren't tried. It's only a guess at how far to search, since a
// nearer point may lie inside both windows.
pub fn likely_shift(first: [u8], second: [u8], match_size: Size, skipped: Size) -> Size? {
  if min(first.size, second.size) - skipped < match_size { return none }
  if first[skipped..].find_bytes(second[..match_size]) is some(at) { return skipped + at }
  skipped + (try second[skipped..].find_bytes(first[..match_size]))
}
