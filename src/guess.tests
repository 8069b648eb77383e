import system { FakeDisk }
import ./model { noise }
import ./point { origin }

with Fs, Disk, FileInfo, FileControl = FakeDisk.new()

fn guess_in(first: [u8], second: [u8]) -> Point? {
  Fs.files["first"] = copy first
  Fs.files["second"] = copy second
  sources = Sources { first: Source.open("first"), second: Source.open("second") }
  var ring = Ring.new(read_size)
  point_before(sources, edit ring, origin, target, () => true)
}

const target = 700_000
const near = target - (16 << 10)
const far = target - (512 << 10)

test "the place is found after a loss or an addition" {
  first = noise(target)
  expect guess_in(first, first[300_000..]) == Point { first: near, second: near - 300_000 }
  expect guess_in(first, noise(300_000, seed: 2) + first)
    == Point { first: near, second: near + 300_000 }
}

test "if the bytes there are gone, earlier ones are tried, and then the known point" {
  first = noise(target)
  expect guess_in(first, first[5..near]) == Point { first: far, second: far - 5 }
  expect guess_in(first, noise(1000, seed: 2)) == origin
}

test "where any place would match, the expected one is taken" {
  zeros = List.filled(target, u8(0))
  expect guess_in(zeros, zeros) == Point { first: near, second: near }
}
