import system { FakeDisk, FakeStdin }

// The first stream is a slow pipe, and the second stands for one that has all of its bytes ready.
with Stdin = FakeStdin { input: [], scheduled: [(1000, copy "abcdefgh".bytes)] },
  Fs, Disk, FileInfo, FileControl = FakeDisk.new()

fn open_sources() -> Sources {
  Fs.files["/dev/link"] = copy "abcdefghijklmnop".bytes
  Sources { first: Source.open(none), second: :pipe(io.open("/dev/link")) }
}

fn small_comparer() -> Comparer {
  Comparer.new(Options { window: 5, match_size: 2, reports_bytes: false }, 10, 10)
}

test "while one stream is awaited, the other is read as far as its ring allows" {
  sources = open_sources()
  var comparer = small_comparer()
  sources.refill(edit comparer, :first)
  expect comparer.first.size == 8 and comparer.second.size == 10
}

test "running out of patience loses nothing" {
  sources = open_sources()
  var comparer = small_comparer()
  expect not sources.try_refill(edit comparer, :first, each(1us, 1ms))
  sources.refill(edit comparer, :first)
  expect comparer.first.front() == "abcdefgh".bytes
}

test "a read that fails is never taken for the stream's end, even if it was only reading ahead" {
  sources = open_sources()
  var comparer = small_comparer()
  Disk.read_at_yielding.answer_next(:failed(:other))
  if each(true, false) { sources.refill(edit comparer, :first) }
  expect sources.refill(edit comparer, :second) fails io.Error { reason: :other, .. }
  expect not comparer.second.is_closed
}

// Reads a file that has "abcd" when it's opened, and `later` from then on.
fn read_changed_file(later: Str) -> List<u8> {
  Fs.files["file"] = copy "abcd".bytes
  sources = Sources { first: Source.open("file"), second: :piped_stdin }
  Fs.files["file"] = copy later.bytes
  var comparer = small_comparer()
  while not comparer.first.is_closed { sources.refill(edit comparer, :first) }
  copy comparer.first.front()
}

test "a file is read up to the size that it was opened with, and may not shrink" {
  expect read_changed_file("abcdefg") == "abcd".bytes
  expect read_changed_file("ab") fails io.Error { reason: :busy, .. }
}
