import exec { FakeExec }
import io
import random
import system { FakeDisk, FakeLog, FakeStdin, FakeStdout }
import ./model { noise }

with Stdin = FakeStdin { input: [] },
  Stdout, Console = FakeStdout.new(),
  Log = FakeLog.new(),
  Exec = FakeExec.new(),
  Fs, Disk, FileInfo, FileControl = FakeDisk.new()

const options = Options { window: 512, match_size: 32, reports_bytes: true }

// Returns the report that two regular files with these bytes get.
fn report_on_files(first: [u8], second: [u8]) -> List<u8> {
  Fs.files["first"] = copy first
  Fs.files["second"] = copy second
  files = Sources { first: Source.open("first"), second: Source.open("second") }
  _ = printing.print_report(files, options)
  replace(edit Stdout.out, [])
}

test "cores in any order print what one core does" (seed: u64) {
  var rng = random.new(seed)
  first = noise(1000).repeat(rng.below(400))
  second = model.damaged(edit rng, :noise, first, 200)
  expected = report_on_files(first, second)
  Stdin.input = first
  Fs.files["/dev/link"] = second
  progress = simulate(only: [], () => {
    print_report(Sources { first: :piped_stdin, second: Source.open("/dev/link") }, options, true)
  })

  expect progress.status == :ended(:no_marks) and progress.has_differences() == (first != second)
  expect Stdout.out == expected
}

test "a read that fails in the pump is never taken for the stream's end" {
  Fs.files["/dev/first"] = noise(1000)
  Fs.folders["folder"] = true
  sources = Sources { first: Source.open("/dev/first"), second: Source.open("folder") }
  expect print_report(sources, options, each(false, true)) fails io.Error { reason: :is_folder, .. }
  expect Stdout.out.is_empty()
}

test "a comparison that fails doesn't wait for a pump whose tank is full" {
  Fs.files["/dev/second"] = List.filled(4 * read_size, u8(0))
  Fs.folders["folder"] = true
  sources = Sources { first: Source.open("folder"), second: Source.open("/dev/second") }
  expect print_report(sources, options, each(false, true)) fails io.Error { reason: :is_folder, .. }
}

fn open_device(path: Path, bytes: [u8]) -> Source {
  Fs.files[path.display()] = copy bytes
  Source.open(path)
}

// A pipe that gets its bytes in bursts, at about the pace of a device's reads.
fn open_bursty_pipe(bytes: [u8], edit rng: random.Rng) -> Source {
  var time = 0ms
  for burst in bytes.chunks(1 + bytes.size / 30) {
    time += 1ms * rng.below(3)
    Stdin.after(time, burst)
  }

  :piped_stdin
}

type Devices = first | second | both

test "a device loses nothing, however its reads fall among the other stream's" (
  seed: u64,
  devices: Devices,
  uses_spare_core: Bool,
) {
  var rng = random.new(seed)
  first = noise(3000)
  second = model.damaged(edit rng, :noise, first, 200)
  expected = report_on_files(first, second)
  _ = simulate(only: [], () => {
    sources = match devices {
      :first => Sources {
        first: open_device("/dev/a", first),
        second: open_bursty_pipe(second, edit rng),
      }
      :second => Sources {
        first: open_bursty_pipe(first, edit rng),
        second: open_device("/dev/b", second),
      }
      :both => Sources {
        first: open_device("/dev/a", first),
        second: open_device("/dev/b", second),
      }
    }

    print_report(sources, options, uses_spare_core)
  })

  expect Stdout.out == expected
}

test "whatever read fails, only true lines are printed, and no end line" (
  seed: u64,
  uses_spare_core: Bool,
) {
  var rng = random.new(seed)
  first = noise(3000)
  second = model.damaged(edit rng, :noise, first, 200)
  expected = report_on_files(first, second)
  var sources: Sources? = Sources {
    first: open_device("/dev/a", first),
    second: open_device("/dev/b", second),
  }

  simulate(() => {
    _ = print_report(sources.take() else panic("it runs once"), options, uses_spare_core) catch e {
      expect expected.starts_with(Stdout.out)

      // The last flush can fail although its bytes got through.
      if e.path != "standard output" { expect not Stdout.out.contains("end ") }
      return
    }

    expect Stdout.out == expected
  })
}

type Ready = pipe | device | file

// A stream of this kind that has all of its bytes from the start.
fn open_ready(kind: Ready, bytes: [u8]) -> Source {
  match kind {
    :pipe => {
      // A fake device loses the bytes of a canceled read. A fake file doesn't, and nor does a pipe.
      Fs.files["pipe"] = copy bytes
      :pipe(io.open("pipe"))
    }
    :device => open_device("/dev/a", bytes)
    :file => open_device("file", bytes)
  }
}

fn warning(awaited: Side, count: Size) -> Text {
  other = if awaited is :first { "second" } else { "first" }
  "streamcmp: waiting for {awaited.name} at byte {count} with no room for more of {other}; "
    + "if one source feeds both, try a larger --window"
}

test "each long silence that holds up the other stream gets one warning, and nothing else changes" (
  seed: u64,
  awaited: Side,
  kind: Ready,
  uses_spare_core: Bool,
) {
  var rng = random.new(seed)
  is_long = rng.below(4) > 0
  (head, tail) = (noise(3000), noise(if is_long { 4 * read_size } else { read_size / 2 }))
  slow_head = model.damaged(edit rng, :noise, head, 200)
  (slow, ready) = (slow_head + tail, head + tail)
  expected = if awaited is :first {
    report_on_files(slow, ready)
  } else {
    report_on_files(ready, slow)
  }

  var time = 0ms, count = 0, warnings = List<Text>()
  for burst in slow_head.chunks(1 + rng.below(1000) + slow_head.size / 8) {
    silence = [0ms, 2ms, 3s, 4900ms, 5100ms, 11s, 1h][rng.below(7)]
    if silence > 5s and is_long and kind is not :file { warnings.push(warning(awaited, count)) }
    (time, count) = (time + silence, count + burst.size)
    Stdin.after(time, burst)
  }

  Stdin.after(time, tail)
  sources = match awaited {
    :first => Sources { first: :piped_stdin, second: open_ready(kind, ready) }
    :second => Sources { first: open_ready(kind, ready), second: :piped_stdin }
  }

  progress = if sources.are_both_streams() {
    print_report(sources, options, uses_spare_core)
  } else {
    printing.print_report(sources, options)
  }

  expect progress.status == :ended(:no_marks) and progress.has_differences() == (slow != ready)
  expect Stdout.out == expected
  expect Log.lines == warnings
}

test "a stream that ends just as its ring and its tank are full gets no warning" {
  extra = each(0, 1)
  Stdin.after(1m, "late")
  second = open_device("/dev/a", noise(2 * read_size + extra))
  _ = print_report(Sources { first: :piped_stdin, second }, options, each(false, true))
  expect Log.lines.size == extra
}
