// Holds the bytes of a stream that one task has read, until another takes them.
import io
import tasks
import ./comparer { Side }
import ./ring { Ring }

pub locked port Pumped = Tanks

// This only stands in where nothing is pumped.
default Pumped = Tanks.new(1, 1)

// Each ring also says whether its stream ended or failed after its bytes.
pub port type Tanks { first: Ring, second: Ring }

const has_bytes = tasks.Notify.new()
const has_room = tasks.Notify.new()

pub fn Tanks.new(first_capacity: Size, second_capacity: Size) -> Tanks {
  require first_capacity > 0, second_capacity > 0

  Tanks { first: Ring.new(first_capacity), second: Ring.new(second_capacity) }
}

fn Tanks.ring(self, side: Side) -> edit Ring {
  if side is :first { @first } else { @second }
}

spec fn Tanks.queued(self, side: Side) -> [u8] { @ring(side).contents() }

// Only this side's tank differs.
spec fn Tanks.differs_only_in(self, before: Tanks, side: Side) -> Bool {
  if side is :first { @second == before.second } else { @first == before.first }
}

// Adds as many of the bytes as fit in one piece, and returns how many that was, or none if it's
// full.
pub fn Tanks.put(edit self, side: Side, bytes: [u8]) -> Size? uses tasks {
  claim (result else 0) <= bytes.size, @differs_only_in(old self, side)
  claim @queued(side) == (old self).queued(side) + bytes[..result else 0]
  claim not @ring(side).is_closed or (old self).ring(side).is_closed

  edit ring = @ring(side)
  if ring.room() == 0 { return none }
  count = ring.push(bytes)
  has_bytes.wake_all()
  count
}

pub fn Tanks.end(edit self, side: Side, take failure: io.Error?) uses tasks {
  claim @queued(side) == (old self).queued(side), @differs_only_in(old self, side)
  claim failure is none or @ring(side).is_closed == (old self).ring(side).is_closed

  // The reader is always told, or it would wait for ever.
  claim if failure is none { @ring(side).is_closed } else { @ring(side).failure is not none }

  edit ring = @ring(side)
  if failure is none { ring.close() } else { ring.failure = failure }
  has_bytes.wake_all()
}

// Returns how many bytes it moved, which is 0 at the stream's end, or none if there are none yet.
pub fn Tanks.take_into(edit self, side: Side, edit into: [u8]) -> Size? fails io.Error uses tasks {
  // Bytes come out once and in order, and the end only comes after them all.
  claim if succeeds {
    count = result else 0
    count <= into.size and (old self).queued(side) == into[..count] + @queued(side)
  }

  claim if succeeds and result == 0 and into.size > 0 {
    @queued(side).size == 0 and @ring(side).is_closed and @ring(side).failure is none
  }

  claim if fails { (old self).queued(side).size == 0 }
  claim @differs_only_in(old self, side)

  edit ring = @ring(side)
  if ring.size == 0 {
    if ring.failure is some(failure) { fail failure }
    return if ring.is_closed { 0 } else { none }
  }

  count = min(into.size, ring.front().size)
  into[..count].copy_from(ring.front()[..count])
  ring.skip(count)
  has_room.wake_all()
  count
}

// Whether the tank is full, and its stream may have more.
pub fn Tanks.is_held_up(self, side: Side) -> Bool {
  @ring(side).room() == 0 and @ring(side).may_get_more()
}

// It also returns if it's canceled.
pub fn wait_until_held_up(side: Side) { _ = has_bytes.wait_until(() => Pumped.is_held_up(side)) }

// Waits until all of the bytes are in the tank. Returns false if it was canceled first.
pub fn write(side: Side, bytes: [u8]) -> Bool {
  var done: Size = 0
  while done < bytes.size {
    :ok(count) = has_room.wait_for_item(() => Pumped.put(side, bytes[done..])) else return false
    done += count
  }

  true
}

// Reads from the tank as from a pipe. Returns none if the wait was canceled or ran out of time.
pub fn read_into(side: Side, edit into: [u8]) -> Size? {
  :ok(count) = has_bytes.wait_for_item(() => Pumped.take_into(side, edit into)) else return none
  count
}
