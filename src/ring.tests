type Count = Int where 0 <= it <= 9
type SmallWindow = Int where 1 <= it <= 4
type Step = push(Count) | skip(Count)

test "a ring agrees with a plain list" (window: SmallWindow, steps: List<Step>) {
  var ring = Ring.new(window), stream = List<u8>(), offset = 0
  for step in steps {
    match step {
      :push(count) => {
        bytes = List.filled_by(count, i => u8.wrap(stream.size + i))
        fitting = min(count, 2 * window - (stream.size - offset))
        expect ring.push(bytes) == fitting
        stream.extend(bytes[..fitting])
      }
      :skip(count) => if count <= ring.size {
        ring.skip(count)
        offset += count
      }
    }

    expect ring.offset == offset and ring.size == stream.size - offset
    expect ring.peek(window) == stream[offset..].first_items(window)
  }
}

test "bytes that wrap around are seen in one piece" {
  var ring = Ring.new(3)
  expect ring.push("abcdefgh") == 6
  ring.skip(5)
  expect ring.push("gh") == 2
  expect ring.peek(3) == "fgh".bytes
}
