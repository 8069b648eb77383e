import system { FakeDisk, FakeStdin }

// The first stream is a slow pipe, and the second is a device that has all of its bytes ready.
with Stdin = FakeStdin { input: [], scheduled: [(1000, copy "abcdefgh".bytes)] },
  Fs, Disk, FileInfo, FileControl = FakeDisk.new()

fn open_readers() -> Readers {
  Fs.files["/dev/link"] = copy "abcdefghijklmnop".bytes
  Readers { first: io.stdin(), second: io.reader("/dev/link") }
}

test "while one stream is awaited, the other is read as far as its ring allows" {
  var readers = open_readers(), comparer = Comparer.new(5, 2, false)
  readers.refill(edit comparer, :first)
  expect comparer.first.size == 8 and comparer.second.size == 10
}

test "a read that fails is never taken for the stream's end, even if it was only reading ahead" {
  var readers = open_readers(), comparer = Comparer.new(5, 2, false)
  Disk.read_at_yielding.answer_next(:failed(:other))
  if each(true, false) { readers.refill(edit comparer, :first) }
  expect readers.refill(edit comparer, :second) fails io.Error { reason: :other, .. }
  expect not comparer.second.is_closed
}
