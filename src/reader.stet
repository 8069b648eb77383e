// Reads a stream in order, a block at a time. Unlike `io.Reader`, it always has room for a record.
import ./ring { Ring }
import ./source { Source, max_record_size }

pub type Reader { source: Source, block: Ring }

// Opens a file, or standard input if there's no path.
pub fn Reader.open(path: Path?) -> Reader {
  Reader { source: Source.open(path), block: Ring.new(max_record_size) }
}

// Reads a block if the last is used up. Returns how many bytes are buffered, which is 0 at the end.
pub fn Reader.fill(edit self) -> Size {
  if @block.size == 0 and not @block.is_closed { @source.read_once(edit @block) }
  if @block.failure is some(failure) { fail failure }
  @block.size
}

pub fn Reader.buffered(self) -> [u8] { @block.front() }

pub fn Reader.skip(edit self, count: Size) { @block.skip(count) }

// Takes the next block, as a source for std/streams.
pub fn Reader.next(edit self) -> List<u8>? {
  if @fill() == 0 { return none }
  bytes = copy @buffered()
  @skip(bytes.size)
  bytes
}
