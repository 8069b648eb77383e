// Moves bytes from files and pipes into the rings.
import exec { Exec }
import io
import net { Net }
import system { Disk, FsError, Stdin }
import tasks
import ./comparer { Comparer, Options, Side }
import ./ring { Ring }
import ./rules { Streams }
import ./tank { Pumped }

pub type Source =
  | regular(file: io.File, size: Size)  // with the size that it had when it was opened
  | stdin_file(size: Size)  // likewise, but partly read or open for writing, so it can't seek
  | pipe(io.File)
  | device(io.File)  // or anything else that has no size
  | piped_stdin
  | pumped(Side)  // another task reads it into this tank

pub data Sources { first: Source, second: Source }

// A read takes at most this much, so that its bytes are still in the cache when they're compared.
pub const read_size = 128 << 10

// A socket, a device or a pipe in packet mode may give a *record* at a time, and drop whatever part
// of it a read has no room for. This is twice the largest UDP datagram.
pub const max_record_size = 128 << 10

// A busy pipe has more within this time, which is cheaper to wait out than to watch both pipes.
const short_wait = 200us

// How long one stream may be held up by the other's silence before there's a warning.
const stall_time = 5s

pub fn standard_input() -> Path { "/dev/stdin" }

// Opens a file, or standard input if there's no path.
pub fn Source.open(path: Path?) -> Source {
  file = (if path is some(name) { some(io.open(name)) } else { io.open_stdin() }) else {
    return if stdin_file_size() is some(size) { :stdin_file(size) } else { :piped_stdin }
  }

  if file.reader().size() is some(size) { return :regular(file, size) }
  if file.stat().kind is :pipe { :pipe(file) } else { :device(file) }
}

// Returns none unless standard input is a regular file.
fn stdin_file_size() -> Size? {
  stat = try io.stat(standard_input())
  if stat.kind is :file { Size(stat.size) } else { none }
}

fn Source.is_file(self) -> Bool { self is :regular(_, _) | :stdin_file(_) }

// Fails with `changed` if this is a file whose size isn't what it was when it was opened.
pub fn Source.check_size(self) {
  claim if succeeds and self is :regular(file, size) {
    last io.File.size(measured) returned size and measured.name == file.name
  }

  claim if succeeds and self is :stdin_file(size) { last stdin_file_size returned some(size) }

  match self {
    :regular(file, size) => if file.size() != size { fail file.error(:changed) }
    :stdin_file(size) => if stdin_file_size() != size { fail stdin_error(:changed) }
    :pipe(_) | :device(_) | :piped_stdin | :pumped(_) => {}
  }
}

fn Source.may_give_records(self) -> Bool { self is :pipe(_) | :device(_) | :piped_stdin }

// The least room that it's safe to read this into.
fn Source.least_room(self) -> Size {
  if @may_give_records() { max_record_size } else { 1 }
}

// Two pipes each get room for a second window, so that one can run ahead while the other is
// awaited. A pumped one has that in its tank.
pub fn Sources.comparer(self, options: Options) -> Comparer {
  Comparer.new(options, @ring_size(@first, options.window), @ring_size(@second, options.window))
}

fn Sources.ring_size(self, source: Source, window: Size) -> Size {
  lookahead = if @are_both_streams() and source is not :pumped(_) { 2 * window } else { window }

  // There's room for a read as long as any of the lookahead is missing.
  max(lookahead, read_size) - 1 + source.least_room()
}

pub fn Sources.are_both_streams(self) -> Bool { not @first.is_file() and not @second.is_file() }

// This is a regular file, whose size and reads so far agree with these contents.
pub spec fn Source.is_file_with(self, contents: [u8]) -> Bool {
  self is :regular(file, size) and size == contents.size and io.holds(file.name, contents)
}

pub spec fn Sources.are_files_with(self, streams: Streams) -> Bool {
  @first.is_file_with(streams.first) and @second.is_file_with(streams.second)
}

// Waits for more of the stream on this side, and queues what fits, or closes its ring at its end.
pub fn Sources.refill(self, edit comparer: Comparer, side: Side) {
  proved require comparer.has_room(side)
  claim comparer.is_where(old comparer)
  claim every streams: Streams {
    if @are_files_with(streams) and (old comparer).is_reading(streams) {
      comparer.is_reading(streams)
    }
  }

  match side {
    :first => @refill_ring(side, edit comparer.first, @first, edit comparer.second, @second)
    :second => @refill_ring(side, edit comparer.second, @second, edit comparer.first, @first)
  }
}

// Refills for a comparer that can do without, and returns false if that fails or would wait too
// long. A file is worth waiting for, since its bytes are sure to come. A device is never given a
// time limit, since a read that's under way there may not be able to give its bytes back.
pub fn Sources.try_refill(self, edit comparer: Comparer, side: Side, patience: Duration) -> Bool {
  proved require comparer.has_room(side)

  source = if side is :first { @first } else { @second }
  if source is :device(_) { return false }
  limit = if source.is_file() { forever } else { patience }
  tasks.limit_waits(limit, () => @refill(edit comparer, side)) catch _ { return false }
  true
}

fn Sources.refill_ring(
  self,
  side: Side,
  edit ring: Ring,
  source: Source,
  edit other_ring: Ring,
  other: Source,
) {
  proved require ring.room() > 0
  claim ring.offset == old ring.offset, other_ring.offset == old other_ring.offset
  claim every stream: List<u8> {
    if not @are_both_streams() and source.is_file_with(stream) and (old ring).holds(stream) {
      ring.holds(stream)
    }
  }

  claim @are_both_streams() or other_ring == old other_ring

  silence = Silence { side, at: ring.offset + ring.size }
  if not @are_both_streams() {
    if other.is_held_up(other_ring) {
      tasks.cancel_when(() => source.read_once(edit ring), () => silence.watch(other_ring, other))
    } else {
      source.read_once(edit ring)
    }
  } else if source is :device(_) or other is :device(_) {
    panic("a device beside another stream needs a pump, since its reads can't be canceled")
  } else {
    tasks.limit_waits(short_wait, () => source.read_once(edit ring))
    if forget_cancel(edit ring) {
      read_either(silence, edit ring, source, edit other_ring, other)
    }
  }

  failure = copy ring.failure else return
  _ = forget_cancel(edit ring)
  fail failure
}

// Until `source` has something, this reads the other stream as far as its ring allows. One program
// may feed both pipes, and would stall if either were left full.
fn read_either(
  silence: Silence,
  edit ring: Ring,
  source: Source,
  edit other_ring: Ring,
  other: Source,
) {
  proved require ring.room() > 0
  claim ring.offset == old ring.offset, other_ring.offset == old other_ring.offset

  tasks.cancel_when_with(
    edit ring,
    () => {
      while other_ring.room() >= other.least_room() and other_ring.may_get_more() {
        other.read_once(edit other_ring)
      }

      _ = forget_cancel(edit other_ring)
      silence.watch(other_ring, other)
    },
    (edit awaited) => source.read_once(edit awaited),
  )
}

// A wait for more of the stream on this side, of which `at` bytes have come.
type Silence { side: Side, at: Size }

// Warns once if the other stream is held up for `stall_time`, and goes on until it's canceled.
// Nothing leaves that stream's ring meanwhile, so a full ring or tank stays full.
fn Silence.watch(self, other_ring: Ring, other: Source) {
  claim Log.line.calls.size <= 1

  if other is :pumped(side) { tank.wait_until_held_up(side) }
  if other.is_held_up(other_ring)
      and tasks.sleep(stall_time) is :woke
      and other.is_held_up(other_ring) {
    other_side = if @side is :first { Side.second } else { :first }
    warning = "streamcmp: waiting for {@side.name} at byte {@at} with no room for more of "
      + "{other_side.name}; if one source feeds both, try a larger --window"
    Log.line(system.unquoted_line(warning))
  }

  _ = tasks.sleep(forever)
}

// Whether this stream's writer may be waiting for room. A file has no writer that waits.
fn Source.is_held_up(self, ring: Ring) -> Bool {
  if @is_file() or ring.room() >= @least_room() or not ring.may_get_more() { return false }
  if self is :pumped(side) { Pumped.is_held_up(side) } else { true }
}

// A read that was canceled, or ran out of the time that it was given, took nothing and can be
// repeated. Returns whether there was one.
fn forget_cancel(edit ring: Ring) -> Bool {
  was_canceled = ring.failure?.reason == :canceled
  if was_canceled { ring.failure = none }
  was_canceled
}

// A failure stays with the ring, and only counts when the bytes are really needed. The read isn't
// tried again, since a terminal that has hung up fails once and then seems to end.
pub fn Source.read_once(self, edit ring: Ring) {
  // A read into no room would look like the stream's end, and one into too little may lose bytes.
  proved require ring.room() > 0
  require ring.room() >= @least_room()

  // The ring gets just the bytes that were read, and is only closed by a read that finds the end.
  claim every stream: List<u8> {
    if (old ring).holds(stream) and (reads_agree(stream) or @is_file_with(stream)) {
      ring.holds(stream)
    }
  }

  claim Source.read_at.calls.size <= 1
  claim every Source.read_at(_, at, _) returned count {
    at == old ring.offset + old ring.size and ring.size == old ring.size + count
  }

  claim ring.offset == old ring.offset, ring.failure is none or ring.room() == (old ring).room()

  if ring.failure is not none { return }
  at = ring.offset + ring.size
  size = if @may_give_records() {
    max_record_size
  } else {
    min(ring.space().size, read_size - at % read_size)
  }

  {
    if size <= ring.space().size {
      count = @read_at(at, edit ring.space()[..size])
      if count == 0 { ring.close() } else { ring.accept(count) }
    } else {
      // The room is in two pieces, where the ring wraps around.
      var record = List.filled(size, u8(0))
      count = @read_at(at, edit record)
      if count == 0 { ring.close() } else { ring.push_all(record[..count]) }
    }
  } catch e {
    ring.failure = e
  }
}

// Each read so far has given the stream's bytes from where it was asked to.
spec fn reads_agree(stream: [u8]) -> Bool {
  every Source.read_at(_, at, into) returned count { is_read_of(stream, at, into, count) }
}

spec fn is_read_of(stream: [u8], at: Int, into: [u8], count: Int) -> Bool {
  0 <= at
    and 0 <= count <= into.size
    and at + count <= stream.size
    and into[..count] == stream[at..at + count]
    and (count > 0 or at == stream.size)
}

// Returns how many bytes it read, which is 0 at the stream's end.
fn Source.read_at(self, at: Size, edit into: [u8]) -> Size {
  proved require into.size >= max_record_size
    or self is :regular(_, _) | :stdin_file(_) | :pumped(_)
  claim every stream: List<u8> {
    if succeeds and @is_file_with(stream) and at <= stream.size and into.size > 0 {
      is_read_of(stream, at, into, result)
    }
  }

  match self {
    :regular(file, size) => read_regular(file, size, at, edit into)
    :pipe(file) => read_stream(file, at, edit into)
    :device(file) => read_device(file, at, edit into)
    :piped_stdin | :stdin_file(_) => match Stdin.read_into(edit into) {
      :ok(count) => count
      :closed => {
        if self is :stdin_file(size) and stdin_file_size() is some(now) and now < size {
          fail stdin_error(:changed)
        }

        0
      }
      :failed(reason) => fail stdin_error(reason)
      :timed_out | :canceled => fail stdin_error(:canceled)
      :malformed => fail stdin_error(:other)
    }
    :pumped(side) => tank.read_into(side, edit into)
      else fail io.Error { path: "the {side.name} stream", reason: :canceled }
  }
}

fn read_stream(file: io.File, at: Size, edit into: [u8]) -> Size {
  match Disk.read_at_yielding(file.handle, at, edit into) {
    :ok(count) => count
    :failed(reason) => fail file.error(reason)
    :timed_out => fail file.error(if tasks.is_canceled() { :canceled } else { :busy })
    :canceled => fail file.error(:canceled)
    :malformed => fail file.error(:other)
  }
}

// A raw port has no end, and a read fails if it has hung up. So one that gives no bytes is only
// quiet, and set not to wait, as by `stty min 0 time 0`.
fn read_device(file: io.File, at: Size, edit into: [u8]) -> Size {
  loop {
    count = read_stream(file, at, edit into)
    if count > 0 { return count }
    line = as_raw_port(file, at) else return 0
    match Net.wait_for_any([line.id()], []) {
      :ready(_) => {}
      :timed_out | :canceled => fail file.error(:canceled)
      :malformed => fail file.error(:other)
    }
  }
}

// Returns none unless the device is a terminal that gives its bytes as they come, and not by lines.
fn as_raw_port(file: io.File, at: Size) -> net.Conn? {
  terminal = match Exec.from_file(file.handle, at) {
    :ok(conn) => conn
    :failed(:invalid) => return none
    :failed(reason) => fail file.error(reason)
  }

  match Exec.modes(terminal) {
    :ok(modes) => if modes.has(:icanon) { none } else { terminal }
    :failed(:invalid) => none
    :failed(reason) => fail file.error(reason)
  }
}

fn stdin_error(reason: FsError) -> io.Error { io.Error { path: "standard input", reason } }

// Leaves out what the file has grown by, and fails if it has shrunk. The files in /proc and /sys
// give a size that never changes and isn't their real one, so those are read to their ends.
fn read_regular(file: io.File, size: Size, at: Size, edit into: [u8]) -> Size {
  if at >= size {
    count = file.read_at(at, edit into)
    return if count > 0 and file.size() == size { count } else { 0 }
  }

  count = file.read_at(at, edit into[..min(into.size, size - at)])
  if count == 0 and file.size() < size { fail file.error(:changed) }
  count
}
