// Warns when one stream's silence holds up the other. If one source feeds both, it's then stalled.
import system
import tasks
import ./comparer { Side }
import ./ring { Ring }
import ./source { Source }
import ./tank { Pumped }

// How long one stream may be held up by the other's silence before there's a warning.
const stall_time = 5s

// A wait for more of the stream on this side, of which `at` bytes have come.
pub data Silence { side: Side, at: Size }

// Warns once if the other stream is held up for `stall_time`, and goes on until it's canceled.
// Nothing leaves that stream's ring meanwhile, so a full ring or tank stays full.
pub fn Silence.watch(self, other_ring: Ring, other: Source) {
  claim Log.line.calls.size <= 1

  if other is :pumped(side) { tank.wait_until_held_up(side) }
  if is_held_up(other, other_ring)
      and tasks.sleep(stall_time) is :woke
      and is_held_up(other, other_ring) {
    Log.line(system.unquoted_line(@warning()))
  }

  _ = tasks.sleep(forever)
}

fn Silence.warning(self) -> Text {
  other_side = if @side is :first { Side.second } else { :first }
  "streamcmp: waiting for {@side.name} at byte {@at} with no room for more of "
    + "{other_side.name}; if one source feeds both, try a larger --window"
}

// Whether this stream's writer may be waiting for room. A file has no writer that waits.
pub fn is_held_up(source: Source, ring: Ring) -> Bool {
  if source.is_file() or ring.room() >= source.least_room() or not ring.may_get_more() {
    return false
  }

  if source is :pumped(side) { Pumped.is_held_up(side) } else { true }
}
