// A run's fingerprint is a polynomial in its bytes, so the next run's takes only one more step.
import ./ring { WindowSize }

const multiplier: u64 = 0x9e37_79b9_7f4a_7c15

spec fn polynomial(run: [u8]) -> u64 {
  last = run.last() else return 0
  (polynomial(run[..run.size - 1]) +% u64(last)) *% multiplier
}

pub spec fn fingerprint_at(bytes: [u8], start: Int, size: Int) -> u64 {
  opaque
  if 0 <= start and 0 <= size and start + size <= bytes.size {
    polynomial(bytes[start..start + size])
  } else {
    0
  }
}

// The weight of the first byte in a run of this size.
spec fn weight(size: Int) -> u64 {
  if size <= 0 { 1 } else { weight(size - 1) *% multiplier }
}

pub fn fingerprint_of(run: [u8]) -> u64 {
  claim result == polynomial(run)

  var fingerprint = u64(0)
  for byte in run { fingerprint = (fingerprint +% u64(byte)) *% multiplier }

  fingerprint
}

pub type Roller { pub readonly run_size: WindowSize, leaving_weight: u64 }
  claim @leaving_weight == weight(@run_size)

pub fn Roller.new(run_size: WindowSize) -> Roller {
  claim result.run_size == run_size

  var leaving_weight = u64(1)
  for size in 0..run_size {
    invariant leaving_weight == weight(size)

    leaving_weight = leaving_weight *% multiplier
  }

  Roller { run_size, leaving_weight }
}

// A run whose fingerprint has been worked out.
pub data Fingerprinted { start: Size, fingerprint: u64 }

pub spec fn is_true_of(bytes: [u8], size: Int, latest: Fingerprinted?) -> Bool {
  run = latest else return true
  run.fingerprint == fingerprint_at(bytes, run.start, size)
}

// Returns the fingerprint of the run at `start`. It rolls on from the latest one if they overlap,
// so that going through a window takes at most a step for each byte, however long the runs are.
pub inline fn Roller.moved(self, latest: Fingerprinted?, bytes: [u8], start: Size) -> u64 {
  proved require is_true_of(bytes, @run_size, latest)
  claim result == fingerprint_at(bytes, start, @run_size)

  if latest is some(run) and run.start <= start < run.start + @run_size {
    var fingerprint = run.fingerprint
    for at in run.start..start { fingerprint = @rolled(fingerprint, bytes, at + 1) }

    fingerprint
  } else {
    fingerprint_of(bytes[start..start + @run_size])
  }
}

// Returns the fingerprint of the run at `start`, given that of the run one byte before it.
pub inline fn Roller.rolled(self, fingerprint: u64, bytes: [u8], start: Size) -> u64 {
  claim 1 <= start, start + @run_size <= bytes.size
  claim if fingerprint == fingerprint_at(bytes, start - 1, @run_size) {
    result == fingerprint_at(bytes, start, @run_size)
  }

  leaving = u64(bytes[start - 1]) *% @leaving_weight
  entering = u64(bytes[start + @run_size - 1])
  proof first_byte_leaves(bytes[start - 1..start - 1 + @run_size])
  (fingerprint +% (entering -% leaving)) *% multiplier
}

proof fn first_byte_leaves(run: [u8]) {
  require run.size > 0
  claim polynomial(run) == polynomial(run[1..]) +% u64(run[0]) *% weight(run.size)

  if run.size > 1 { first_byte_leaves(run[..run.size - 1]) }
}

test "rolling gives the next run's fingerprint" (leaving: u8, middle: List<u8>, entering: u8) {
  bytes = concat([[leaving], middle, [entering]])
  size = middle.size + 1
  expect Roller.new(size).rolled(fingerprint_of(bytes[..size]), bytes, 1)
    == fingerprint_of(bytes[1..])
}
