// The lookahead of one stream: a queue of bytes in memory that's allocated once.
import io

// The most bytes that can be examined in one piece. A position among them has to fit in a u32.
pub type WindowSize = Int where 1 <= it <= 1 << 30

// Bytes are read straight into the ring's `space`, and compared where they land.
pub type Ring {
  storage: List<u8>,
  start: Size = 0,
  pub readonly size: Size = 0,
  pub readonly offset: Size = 0,         // Where the oldest byte is in the stream.
  pub readonly is_closed: Bool = false,  // The stream has ended, though bytes may still be queued.
  pub failure: io.Error? = none,         // Why the stream can't be read any further.
} where start < storage.size, size <= storage.size

pub fn Ring.new(capacity: Size) -> Ring {
  require capacity > 0
  claim result.contents().size == 0, result.offset == 0, result.capacity() == capacity
  claim not result.is_closed

  // Filling with zeros would leave the pages untouched, and memory use would grow later.
  Ring { storage: List.filled(capacity, u8(0xff)) }
}

// Empties the ring, to read the stream from this offset.
pub fn Ring.restart(edit self, offset: Size) {
  claim @contents().size == 0, @offset == offset, not @is_closed

  (@start, @size, @offset, @is_closed, @failure) = (0, 0, offset, false, none)
}

// The queued bytes, oldest first.
pub spec fn Ring.contents(self) -> [u8] {
  claim result.size == @size

  end = @start + @size
  if end <= @storage.size {
    @storage[@start..end]
  } else {
    @storage[@start..] + @storage[..end - @storage.size]
  }
}

// The queued bytes are this stream's, from `offset` on, and the ring is only closed at its end.
pub spec fn Ring.holds(self, stream: [u8]) -> Bool {
  end = @offset + @size
  end <= stream.size
    and @contents() == stream[@offset..end]
    and (end == stream.size or not @is_closed)
}

pub fn Ring.capacity(self) -> Size { @storage.size }

pub fn Ring.room(self) -> Size { @capacity() - @size }

// Where the next bytes go. It's only empty if the ring is full.
pub fn Ring.space(self) -> edit [u8] {
  end = @start + @size
  if end < @storage.size { @storage[end..] } else { @storage[end - @storage.size..@start] }
}

claim every ring: Ring { ring.space().size <= ring.room() }
claim every ring: Ring { ring.space().size > 0 or ring.room() == 0 }

// Queues the first bytes of the space.
pub fn Ring.accept(edit self, count: Size) {
  require not @is_closed, count <= @space().size
  claim @contents() == (old self).contents() + (old self).space()[..count]
  claim @offset == old @offset
  claim never allocates

  @size += count
}

// Queues as many of the bytes as fit in one piece, and returns how many that was.
pub fn Ring.push(edit self, bytes: [u8]) -> Size {
  require not @is_closed
  claim result <= bytes.size, @contents() == (old self).contents() + bytes[..result]
  claim result > 0 or bytes.size == 0 or (old self).room() == 0
  claim @offset == old @offset, not @is_closed, @failure == old @failure

  count = min(bytes.size, @space().size)
  @space()[..count].copy_from(bytes[..count])
  @accept(count)
  count
}

// Queues all of the bytes, in two pieces if the ring wraps around among them.
pub fn Ring.push_all(edit self, bytes: [u8]) {
  require not @is_closed, bytes.size <= @room()
  claim @contents() == (old self).contents() + bytes
  claim @offset == old @offset, not @is_closed, @failure == old @failure

  var done: Size = 0
  while done < bytes.size { done += @push(bytes[done..]) }
}

pub fn Ring.close(edit self) { @is_closed = true }

pub fn Ring.may_get_more(self) -> Bool { not @is_closed and @failure is none }

// The oldest bytes, up to where the ring wraps around.
pub fn Ring.front(self) -> [u8] {
  claim result == @contents()[..result.size], result.size == min(@size, @straight_size())

  @storage[@start..min(@start + @size, @storage.size)]
}

// The queued bytes after the oldest `count`, up to where the ring wraps around.
pub fn Ring.piece_from(self, count: Size) -> [u8] {
  require count < @size
  claim 0 < result.size <= @size - count, result == @contents()[count..count + result.size]

  straight = @straight_size()
  if count < straight { @front()[count..] } else { @storage[count - straight..@size - straight] }
}

// How many bytes the front can grow to.
pub fn Ring.straight_size(self) -> Size { @storage.size - @start }

// Turns the ring, if need be, so that its oldest `size` bytes are in one piece, or will be once
// they've come. That's needed at most once in a lap, and is cheapest before they have.
pub fn Ring.straighten(edit self, size: Size) {
  require size <= @capacity()
  claim @contents() == (old self).contents(), @straight_size() >= size
  claim @offset == old @offset
  claim never allocates

  if size <= @straight_size() { return }
  if @size <= @straight_size() {
    @storage.copy_items(@start, 0, @size)
  } else {
    @storage.rotate_left(@start)
  }

  @start = 0
}

pub spec fn Ring.has_skipped(self, before: Ring, count: Int) -> Bool {
  0 <= count <= before.size
    and @contents() == before.contents()[count..]
    and @offset == before.offset + count
    and @is_closed == before.is_closed
}

// Removes the oldest bytes.
pub fn Ring.skip(edit self, count: Size) {
  require count <= @size
  claim @contents() == (old self).contents()[count..]
  claim @offset == old @offset + count
  claim never allocates

  // An empty ring starts over, so that streams that keep in step reuse memory that's in the cache.
  end = @start + count
  @start = if count == @size { 0 } else if end < @storage.size { end } else { end - @storage.size }
  @size -= count
  @offset += count
}
