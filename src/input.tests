import io
import system { FakeDisk, FakeLog, FakeStdin }
import ./tank { Pumped }

// The first stream is a slow pipe, and the second stands for one that has all of its bytes ready.
with Stdin = FakeStdin { input: [], scheduled: [(1000, copy "abcdefgh".bytes)] },
  Log = FakeLog.new(),
  Fs, Disk, FileInfo, FileControl = FakeDisk.new()

fn open_sources() -> Sources {
  Fs.files["/dev/link"] = List.filled(4 * options.window, u8(0))
  Sources { first: Source.open(none), second: :pipe(io.open("/dev/link")) }
}

const options = Options { window: read_size, match_size: 2, reports_bytes: false }

test "while one stream is awaited, the other is read two windows ahead" {
  sources = open_sources()
  var comparer = sources.comparer(options)
  sources.refill(edit comparer, :first)
  expect comparer.first.size == 8 and comparer.second.size == 2 * options.window
}

test "running out of patience loses nothing" {
  sources = open_sources()
  var comparer = sources.comparer(options)
  expect not sources.try_refill(edit comparer, :first, each(1us, 1ms))
  sources.refill(edit comparer, :first)
  expect comparer.first.front() == "abcdefgh".bytes
}

test "a read that fails is never taken for the stream's end, even if it was only reading ahead" {
  sources = open_sources()
  var comparer = sources.comparer(options)
  Disk.read_at_yielding.answer_next(:failed(:other))
  if each(true, false) { sources.refill(edit comparer, :first) }
  expect sources.refill(edit comparer, :second) fails io.Error { reason: :other, .. }
  expect not comparer.second.is_closed
}

test "the five seconds before a warning start when the other stream's room runs out"
    with Pumped = tank.Tanks.new(1, read_size) {
  is_pumped = each(false, true)
  sources = Sources {
    first: :pumped(:first),
    second: if is_pumped { :pumped(:second) } else { :piped_stdin },
  }

  (early, last) = (List.filled(2 * options.window - 1, u8(0)), "!".bytes)
  Stdin.scheduled = [(0, early), (10_000, copy last)]
  var comparer = sources.comparer(options)
  _ = tasks.all(
    () => sources.refill(edit comparer, :first),
    () => {
      if is_pumped { expect tank.write(:second, early) }
      _ = tasks.sleep(10s)
      if is_pumped { expect tank.write(:second, last) }
      _ = tasks.sleep(4900ms)
      expect Log.lines.size == 0
      _ = tasks.sleep(200ms)
      expect Log.lines.size == 1 and tank.write(:first, "a")
    },
  )

  expect comparer.first.front() == "a".bytes
}

test "a file that's slow to read gets a warning too, if a stream is held up" {
  Stdin.scheduled = [(6000, copy "abcdefgh".bytes)]
  sources = Sources { ..open_sources(), first: :stdin_file(8) }
  var comparer = sources.comparer(options)
  is_held_up = each(true, false)
  if is_held_up { sources.refill(edit comparer, :second) }
  sources.refill(edit comparer, :first)
  expect comparer.first.front() == "abcdefgh".bytes and Log.lines.size == Int(is_held_up)
}

// Reads a file that has "abcd" when it's opened, and `later` from then on.
fn read_changed_file(later: Str) -> List<u8> {
  Fs.files["file"] = copy "abcd".bytes
  sources = Sources { first: Source.open("file"), second: :piped_stdin }
  Fs.files["file"] = copy later.bytes
  var comparer = sources.comparer(options)
  while not comparer.first.is_closed { sources.refill(edit comparer, :first) }
  copy comparer.first.front()
}

test "a file is read up to the size that it was opened with, and may not shrink" {
  expect read_changed_file("abcdefg") == "abcd".bytes
  expect read_changed_file("ab") fails io.Error { reason: :changed, .. }
}
