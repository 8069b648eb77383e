// The lookahead of one stream: a queue of bytes in memory that's allocated once.

// The most bytes that can be examined in one piece. A position among them has to fit in a u32.
pub type WindowSize = Int where 1 <= it <= 1 << 30

// The ring holds two windows, so that one stream can run ahead while the other is awaited. The
// storage has a third after them, which mirrors the bytes that have wrapped around, so that the
// oldest window is always in one piece.
pub type Ring {
  storage: List<u8>,
  start: Size = 0,
  pub readonly window: WindowSize,
  pub readonly size: Size = 0,
  pub readonly offset: Size = 0,         // Where the oldest byte is in the stream.
  pub readonly is_closed: Bool = false,  // The stream has ended, though bytes may still be queued.
} where storage.size == 3 * window, start < 2 * window, size <= 2 * window
  claim every i in 2 * @window..min(@start + @size, 3 * @window) {
    @storage[i] == @storage[i - 2 * @window]
  }

pub fn Ring.new(window: WindowSize) -> Ring {
  claim result.contents().size == 0, result.offset == 0

  // Filling with zeros would leave the pages untouched, and memory use would grow later.
  Ring { storage: List.filled(3 * window, u8(0xff)), window }
}

// The queued bytes, oldest first.
pub spec fn Ring.contents(self) -> [u8] {
  claim result.size == @size

  end = @start + @size
  if end <= 2 * @window {
    @storage[@start..end]
  } else {
    @storage[@start..2 * @window] + @storage[..end - 2 * @window]
  }
}

fn Ring.capacity(self) -> Size { 2 * @window }

pub fn Ring.room(self) -> Size { @capacity() - @size }

// Queues as many of the bytes as fit, and returns how many that was.
pub fn Ring.push(edit self, bytes: [u8]) -> Size {
  require not @is_closed
  claim result == min(bytes.size, 2 * @window - old @size)
  claim @contents() == (old self).contents() + bytes[..result]
  claim @offset == old @offset
  claim never allocates

  count = min(bytes.size, @room())
  end = @start + @size
  straight = bytes[..count].first_items(max(@storage.size - end, 0))
  if not straight.is_empty() { @storage[end..end + straight.size].copy_from(straight) }
  wrapped = bytes[..count].last_items(max(end + count - @capacity(), 0))
  if not wrapped.is_empty() {
    wrapped_end = end + count - @capacity()
    @storage[wrapped_end - wrapped.size..wrapped_end].copy_from(wrapped)
  }

  @size += count
  count
}

pub fn Ring.close(edit self) { @is_closed = true }

// Returns the oldest bytes: `limit` of them, or all if there are fewer.
pub fn Ring.peek(self, limit: Size) -> [u8] {
  require limit <= @window
  claim result == @contents()[..min(limit, @size)]

  @storage[@start..@start + min(limit, @size)]
}

// Removes the oldest bytes.
pub fn Ring.skip(edit self, count: Size) {
  require count <= @size
  claim @contents() == (old self).contents()[count..]
  claim @offset == old @offset + count
  claim never allocates

  // An empty ring starts over, so that streams that keep in step reuse memory that's in the cache.
  @start = if count == @size { 0 } else { (@start + count) % @capacity() }
  @size -= count
  @offset += count
}
