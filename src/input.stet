// Keeps a comparer's two rings filled from their sources.
import tasks
import ./comparer { Comparer, Options, Side }
import ./ring { Ring }
import ./rules { Streams }
import ./source { Source, read_size }
import ./stall { Silence, is_held_up }

pub data Sources { first: Source, second: Source }

// A busy pipe has more within this time, which is cheaper to wait out than to watch both pipes.
const short_wait = 200us

// Two pipes each get room for a second window, so that one can run ahead while the other is
// awaited. A pumped one has that in its tank.
pub fn Sources.comparer(self, options: Options) -> Comparer {
  Comparer.new(options, @ring_size(@first, options.window), @ring_size(@second, options.window))
}

fn Sources.ring_size(self, source: Source, window: Size) -> Size {
  lookahead = if @are_both_streams() and source is not :pumped(_) { 2 * window } else { window }

  // There's room for a read as long as any of the lookahead is missing.
  max(lookahead, read_size) - 1 + source.least_room()
}

pub fn Sources.are_both_streams(self) -> Bool { not @first.is_file() and not @second.is_file() }

pub spec fn Sources.are_files_with(self, streams: Streams) -> Bool {
  @first.is_file_with(streams.first) and @second.is_file_with(streams.second)
}

// Waits for more of the stream on this side, and queues what fits, or closes its ring at its end.
pub fn Sources.refill(self, edit comparer: Comparer, side: Side) {
  proved require comparer.has_room(side)
  claim comparer.is_where(old comparer)
  claim every streams: Streams {
    if @are_files_with(streams) and (old comparer).is_reading(streams) {
      comparer.is_reading(streams)
    }
  }

  match side {
    :first => @refill_ring(side, edit comparer.first, @first, edit comparer.second, @second)
    :second => @refill_ring(side, edit comparer.second, @second, edit comparer.first, @first)
  }
}

// Refills for a comparer that can do without, and returns false if that fails or would wait too
// long. A file is worth waiting for, since its bytes are sure to come. A device is never given a
// time limit, since a read that's under way there may not be able to give its bytes back.
pub fn Sources.try_refill(self, edit comparer: Comparer, side: Side, patience: Duration) -> Bool {
  proved require comparer.has_room(side)

  source = if side is :first { @first } else { @second }
  if source is :device(_) { return false }
  limit = if source.is_file() { forever } else { patience }
  tasks.limit_waits(limit, () => @refill(edit comparer, side)) catch _ { return false }
  true
}

fn Sources.refill_ring(
  self,
  side: Side,
  edit ring: Ring,
  source: Source,
  edit other_ring: Ring,
  other: Source,
) {
  proved require ring.room() > 0
  claim ring.offset == old ring.offset, other_ring.offset == old other_ring.offset
  claim every stream: List<u8> {
    if not @are_both_streams() and source.is_file_with(stream) and (old ring).holds(stream) {
      ring.holds(stream)
    }
  }

  claim @are_both_streams() or other_ring == old other_ring

  silence = Silence { side, at: ring.offset + ring.size }
  if @are_both_streams() {
    // One program may feed both, and would stall if the other's pipe were left full.
    read_with_other(silence, edit ring, source, edit other_ring, other)
  } else if is_held_up(other, other_ring) {
    // This is a file, and the other stream's writer is kept waiting for as long as its read takes.
    tasks.cancel_when(() => source.read_once(edit ring), () => silence.watch(other_ring, other))
  } else {
    // The other is a file, has room or has ended, so there's nothing to warn of.
    source.read_once(edit ring)
  }

  failure = copy ring.failure else return
  _ = forget_cancel(edit ring)
  fail failure
}

// Until `source` has something, this reads the other stream as far as its ring allows, and then
// watches for a stall. Whichever read is left waiting gets canceled.
fn read_with_other(
  silence: Silence,
  edit ring: Ring,
  source: Source,
  edit other_ring: Ring,
  other: Source,
) {
  proved require ring.room() > 0
  claim ring.offset == old ring.offset, other_ring.offset == old other_ring.offset

  if source is :device(_) or other is :device(_) {
    panic("a device beside another stream needs a pump, since its reads can't be canceled")
  }

  tasks.limit_waits(short_wait, () => source.read_once(edit ring))
  if not forget_cancel(edit ring) { return }

  tasks.cancel_when_with(
    edit ring,
    () => {
      while other_ring.room() >= other.least_room() and other_ring.may_get_more() {
        other.read_once(edit other_ring)
      }

      _ = forget_cancel(edit other_ring)
      silence.watch(other_ring, other)
    },
    (edit awaited) => source.read_once(edit awaited),
  )
}

// A read that was canceled, or ran out of the time that it was given, took nothing and can be
// repeated. Returns whether there was one.
fn forget_cancel(edit ring: Ring) -> Bool {
  was_canceled = ring.failure?.reason == :canceled
  if was_canceled { ring.failure = none }
  was_canceled
}
