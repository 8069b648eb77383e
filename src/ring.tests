type Count = Int where 0 <= it <= 9
type SmallCapacity = Int where 1 <= it <= 8
type Step = push(Count) | skip(Count) | straighten(Count)

// Queues as many of the bytes as fit, and returns how many that was.
fn Ring.push_fitting(edit self, bytes: [u8]) -> Size {
  count = @push(bytes)
  count + @push(bytes[count..])
}

test "a ring agrees with a plain list" (capacity: SmallCapacity, steps: List<Step>) {
  var ring = Ring.new(capacity), stream = List<u8>(), offset = 0
  for step in steps {
    match step {
      :push(count) => {
        bytes = List.filled_by(count, i => u8.wrap(stream.size + i))
        fitting = min(count, capacity - (stream.size - offset))
        expect ring.push_fitting(bytes) == fitting
        stream.extend(bytes[..fitting])
      }
      :skip(count) => if count <= ring.size {
        ring.skip(count)
        offset += count
      }
      :straighten(count) => if count <= capacity {
        ring.straighten(count)
        expect ring.front().size >= min(count, ring.size)
      }
    }

    expect ring.offset == offset and ring.size == stream.size - offset
    expect stream[offset..].starts_with(ring.front())
    expect ring.front().is_empty() == (ring.size == 0)
  }

  ring.straighten(capacity)
  expect ring.front() == stream[offset..]
}

test "bytes that wrap around are seen in one piece once the ring is straightened" {
  var ring = Ring.new(6)
  expect ring.push_fitting("abcdefgh") == 6
  ring.skip(5)
  expect ring.push_fitting("gh") == 2
  expect ring.front() == "f".bytes
  ring.straighten(3)
  expect ring.front() == "fgh".bytes
}
