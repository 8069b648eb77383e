// Opens one stream, of whatever kind, and reads it into a ring.
import io
import system { Disk, FsError, Stdin }
import tasks
import ./comparer { Side }
import ./raw_port
import ./ring { Ring }
import ./tank

pub type Source =
  | regular(file: io.File, size: Size)  // with the size that it had when it was opened
  | stdin_file(size: Size)  // likewise, but partly read or open for writing, so it can't seek
  | pipe(io.File)
  | device(io.File)  // or anything else that has no size
  | piped_stdin
  | pumped(Side)  // another task reads it into this tank

// A read takes at most this much, so that its bytes are still in the cache when they're compared.
pub const read_size = 128 << 10

// A socket, a device or a pipe in packet mode may give a *record* at a time, and drop whatever part
// of it a read has no room for. This is twice the largest UDP datagram.
pub const max_record_size = 128 << 10

pub fn standard_input() -> Path { "/dev/stdin" }

// Opens a file, or standard input if there's no path.
pub fn Source.open(path: Path?) -> Source {
  file = (if path is some(name) { some(io.open(name)) } else { io.open_stdin() }) else {
    return if stdin_file_size() is some(size) { :stdin_file(size) } else { :piped_stdin }
  }

  if file.reader().size() is some(size) { return :regular(file, size) }
  if file.stat().kind is :pipe { :pipe(file) } else { :device(file) }
}

// Returns none unless standard input is a regular file.
fn stdin_file_size() -> Size? {
  stat = try io.stat(standard_input())
  if stat.kind is :file { Size(stat.size) } else { none }
}

pub fn Source.is_file(self) -> Bool { self is :regular(_, _) | :stdin_file(_) }

// Fails with `changed` if this is a file whose size isn't what it was when it was opened.
pub fn Source.check_size(self) {
  claim if succeeds and self is :regular(file, size) {
    last io.File.size(measured) returned size and measured.name == file.name
  }

  claim if succeeds and self is :stdin_file(size) { last stdin_file_size returned some(size) }

  match self {
    :regular(file, size) => if file.size() != size { fail file.error(:changed) }
    :stdin_file(size) => if stdin_file_size() != size { fail stdin_error(:changed) }
    :pipe(_) | :device(_) | :piped_stdin | :pumped(_) => {}
  }
}

fn Source.may_give_records(self) -> Bool { self is :pipe(_) | :device(_) | :piped_stdin }

// The least room that it's safe to read this into.
pub fn Source.least_room(self) -> Size {
  if @may_give_records() { max_record_size } else { 1 }
}

// This is a regular file, whose size and reads so far agree with these contents.
pub spec fn Source.is_file_with(self, contents: [u8]) -> Bool {
  self is :regular(file, size) and size == contents.size and io.holds(file.name, contents)
}

// A failure stays with the ring, and only counts when the bytes are really needed. The read isn't
// tried again, since a terminal that has hung up fails once and then seems to end.
pub fn Source.read_once(self, edit ring: Ring) {
  // A read into no room would look like the stream's end, and one into too little may lose bytes.
  proved require ring.room() > 0
  require ring.room() >= @least_room()

  // The ring gets just the bytes that were read, and is only closed by a read that finds the end.
  claim every stream: List<u8> {
    if (old ring).holds(stream) and (reads_agree(stream) or @is_file_with(stream)) {
      ring.holds(stream)
    }
  }

  claim Source.read_at.calls.size <= 1
  claim every Source.read_at(_, at, _) returned count {
    at == old ring.offset + old ring.size and ring.size == old ring.size + count
  }

  claim ring.offset == old ring.offset, ring.failure is none or ring.room() == (old ring).room()

  if ring.failure is not none { return }
  at = ring.offset + ring.size
  size = if @may_give_records() {
    max_record_size
  } else {
    min(ring.space().size, read_size - at % read_size)
  }

  {
    if size <= ring.space().size {
      count = @read_at(at, edit ring.space()[..size])
      if count == 0 { ring.close() } else { ring.accept(count) }
    } else {
      // The room is in two pieces, where the ring wraps around.
      var record = List.filled(size, u8(0))
      count = @read_at(at, edit record)
      if count == 0 { ring.close() } else { ring.push_all(record[..count]) }
    }
  } catch e {
    ring.failure = e
  }
}

// Each read so far has given the stream's bytes from where it was asked to.
spec fn reads_agree(stream: [u8]) -> Bool {
  every Source.read_at(_, at, into) returned count { is_read_of(stream, at, into, count) }
}

spec fn is_read_of(stream: [u8], at: Int, into: [u8], count: Int) -> Bool {
  0 <= at
    and 0 <= count <= into.size
    and at + count <= stream.size
    and into[..count] == stream[at..at + count]
    and (count > 0 or at == stream.size)
}

// Returns how many bytes it read, which is 0 at the stream's end.
fn Source.read_at(self, at: Size, edit into: [u8]) -> Size {
  proved require into.size >= max_record_size
    or self is :regular(_, _) | :stdin_file(_) | :pumped(_)
  claim every stream: List<u8> {
    if succeeds and @is_file_with(stream) and at <= stream.size and into.size > 0 {
      is_read_of(stream, at, into, result)
    }
  }

  match self {
    :regular(file, size) => read_regular(file, size, at, edit into)
    :pipe(file) => read_stream(file, at, edit into)
    :device(file) => read_device(file, at, edit into)
    :piped_stdin => read_stdin(edit into) else 0
    :stdin_file(size) => read_stdin_file(size, edit into)
    :pumped(side) => read_tank(side, edit into)
  }
}

// Leaves out what the file has grown by, and fails if it has shrunk. The files in /proc and /sys
// give a size that never changes and isn't their real one, so those are read to their ends.
fn read_regular(file: io.File, size: Size, at: Size, edit into: [u8]) -> Size {
  if at >= size {
    count = file.read_at(at, edit into)
    return if count > 0 and file.size() == size { count } else { 0 }
  }

  count = file.read_at(at, edit into[..min(into.size, size - at)])
  if count == 0 and file.size() < size { fail file.error(:changed) }
  count
}

fn read_stream(file: io.File, at: Size, edit into: [u8]) -> Size {
  match Disk.read_at_yielding(file.handle, at, edit into) {
    :ok(count) => count
    :failed(reason) => fail file.error(reason)
    :timed_out => fail file.error(if tasks.is_canceled() { :canceled } else { :busy })
    :canceled => fail file.error(:canceled)
    :malformed => fail file.error(:other)
  }
}

fn read_device(file: io.File, at: Size, edit into: [u8]) -> Size {
  loop {
    count = read_stream(file, at, edit into)
    if count > 0 or not raw_port.wait_through_pause(file, at) { return count }
  }
}

// Returns none once standard input is closed.
fn read_stdin(edit into: [u8]) -> Size? {
  match Stdin.read_into(edit into) {
    :ok(count) => count
    :closed => none
    :failed(reason) => fail stdin_error(reason)
    :timed_out | :canceled => fail stdin_error(:canceled)
    :malformed => fail stdin_error(:other)
  }
}

// Fails at the end of a file that has shrunk.
fn read_stdin_file(size: Size, edit into: [u8]) -> Size {
  if read_stdin(edit into) is some(count) { return count }
  if stdin_file_size() is some(now) and now < size { fail stdin_error(:changed) }
  0
}

fn stdin_error(reason: FsError) -> io.Error { io.Error { path: "standard input", reason } }

fn read_tank(side: Side, edit into: [u8]) -> Size {
  tank.read_into(side, edit into)
    else fail io.Error { path: "the {side.name} stream", reason: :canceled }
}
