// Holds the bytes of a stream that one task has read, until another takes them.
import io
import tasks
import ./comparer { Side }
import ./ring { Ring }

pub locked port Pumped = Tanks

// This only stands in where nothing is pumped.
default Pumped = Tanks.new(1, 1)

// Each ring also says whether its stream ended or failed after its bytes.
pub port type Tanks { first: Ring, second: Ring }

const has_bytes = tasks.Notify.new()
const has_room = tasks.Notify.new()

pub fn Tanks.new(first_capacity: Size, second_capacity: Size) -> Tanks {
  require first_capacity > 0, second_capacity > 0

  Tanks { first: Ring.new(first_capacity), second: Ring.new(second_capacity) }
}

fn Tanks.ring(self, side: Side) -> edit Ring {
  if side is :first { @first } else { @second }
}

// Adds as many of the bytes as fit in one piece, and returns how many that was, or none if it's
// full.
pub fn Tanks.put(edit self, side: Side, bytes: [u8]) -> Size? uses tasks {
  edit ring = @ring(side)
  if ring.room() == 0 { return none }
  count = min(bytes.size, ring.space().size)
  ring.space()[..count].copy_from(bytes[..count])
  ring.accept(count)
  has_bytes.wake_all()
  count
}

pub fn Tanks.end(edit self, side: Side, take failure: io.Error?) uses tasks {
  edit ring = @ring(side)
  if failure is none { ring.close() } else { ring.failure = failure }
  has_bytes.wake_all()
}

// Returns how many bytes it moved, which is 0 at the stream's end, or none if there are none yet.
pub fn Tanks.take_into(edit self, side: Side, edit into: [u8]) -> Size? fails io.Error uses tasks {
  edit ring = @ring(side)
  if ring.size == 0 {
    if ring.failure is some(failure) { fail failure }
    return if ring.is_closed { 0 } else { none }
  }

  count = min(into.size, ring.front().size)
  into[..count].copy_from(ring.front()[..count])
  ring.skip(count)
  has_room.wake_all()
  count
}

// Waits until all of the bytes are in the tank. Returns false if it was canceled first.
pub fn write(side: Side, bytes: [u8]) -> Bool {
  var done: Size = 0
  while done < bytes.size {
    :ok(count) = has_room.wait_for_item(() => Pumped.put(side, bytes[done..])) else return false
    done += count
  }

  true
}

// Reads from the tank as from a pipe. Returns none if the wait was canceled or ran out of time.
pub fn read_into(side: Side, edit into: [u8]) -> Size? {
  :ok(count) = has_bytes.wait_for_item(() => Pumped.take_into(side, edit into)) else return none
  count
}
