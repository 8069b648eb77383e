import io
import random
import system { FakeDisk, FakeStdin, FakeStdout }
import ./model

with Stdin = FakeStdin { input: [] },
  Stdout, Console = FakeStdout.new(),
  Fs, Disk, FileInfo, FileControl = FakeDisk.new()

const options = Options { window: 512, match_size: 32, reports_bytes: true }

fn noise(size: Size) -> List<u8> {
  var rng = random.new(1)
  rng.bytes(size)
}

test "cores in any order print what one core does" (seed: u64) {
  var rng = random.new(seed)
  first = noise(1000).repeat(rng.below(400))
  second = model.damaged(edit rng, :noise, first, 200)
  Fs.files["first"] = copy first
  Fs.files["second"] = copy second
  files = Sources { first: Source.open("first"), second: Source.open("second") }
  var comparer = files.comparer(options)
  outcome = printing.print_until(edit comparer, files, to_the_end)
  expected = replace(edit Stdout.out, [])

  Stdin.input = first
  Fs.files["/dev/link"] = second
  pumped_outcome = simulate(only: [], () => {
    print_report(Sources { first: :piped_stdin, second: Source.open("/dev/link") }, options)
  })

  expect pumped_outcome == outcome and Stdout.out == expected
}

test "a read that fails in the pump is never taken for the stream's end" {
  Fs.files["/dev/first"] = noise(1000)
  Fs.folders["folder"] = true
  sources = Sources { first: Source.open("/dev/first"), second: Source.open("folder") }
  expect print_report(sources, options) fails io.Error { reason: :is_folder, .. }
  expect Stdout.out.is_empty()
}

test "a comparison that fails doesn't wait for a pump whose tank is full" {
  Fs.files["/dev/second"] = List.filled(4 * read_size, u8(0))
  Fs.folders["folder"] = true
  sources = Sources { first: Source.open("folder"), second: Source.open("/dev/second") }
  expect print_report(sources, options) fails io.Error { reason: :is_folder, .. }
}
