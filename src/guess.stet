// Guesses where two files are in step, far ahead of where they've been compared. Nothing in a
// report depends on a guess being right.
import ./input { Sources }
import ./point { Point }
import ./ring { Ring }
import ./source { Source, read_size }

const needle_size = 32

// The bytes to look for may have been lost or damaged, so each try takes some from further back.
const steps_back: [Size; 3] = [16 << 10, 512 << 10, 4 << 20]

// The first try looks to each side by this much of the distance from the known point.
const distance_per_radius = 64
const min_radius = 1 << 20

// Returns a point shortly before `target` in the first file where the second has the same bytes. It
// gives up once `is_wanted` is false. The ring is only scratch space.
pub fn point_before(
  sources: Sources,
  edit ring: Ring,
  known: Point,
  target: Size,
  is_wanted: fn() -> Bool,
) -> Point? {
  for attempt, step_back in steps_back {
    at = target - step_back
    if at <= known.first { return known }
    read_from(sources.first, edit ring, at)
    needle = copy ring.front().first_items(needle_size)
    if needle.size < needle_size { continue }

    // The second file is expected to go on gaining or losing as it has so far.
    distance = at - known.first
    gain = distance.mul_div(known.second - known.first, max(known.first, 1), :half_even)
    expected = Size.of(known.second + distance + (try gain)) else return none
    radius = max(distance / distance_per_radius, min_radius) << attempt
    if find_near(sources.second, edit ring, needle, expected, radius, is_wanted) is some(second) {
      return Point { first: at, second }
    }
  }

  none
}

// Looks from `center` on, and then outward by turns. It misses a needle that's split between reads.
fn find_near(
  source: Source,
  edit ring: Ring,
  needle: [u8],
  center: Size,
  radius: Size,
  is_wanted: fn() -> Bool,
) -> Size? {
  block = center - center % read_size
  for turn in 0..=2 * (radius / read_size) + 1 {
    if not is_wanted() { return none }
    blocks_away = if turn % 2 == 1 { turn / 2 } else { -turn / 2 }
    at = Size.of(if turn == 0 { center } else { block + blocks_away * read_size }) else continue
    read_from(source, edit ring, at)
    if ring.front().find_bytes(needle) is some(index) { return at + index }
  }

  none
}

// The ring is left empty if the read fails. If those bytes are really needed, they'll be read
// again.
fn read_from(source: Source, edit ring: Ring, at: Size) {
  ring.restart(at)
  source.read_once(edit ring)
}
