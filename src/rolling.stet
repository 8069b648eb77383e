// A run's fingerprint is a polynomial in its bytes, so the next run's takes only one more step.
import ./ring { WindowSize }

const multiplier: u64 = 0x9e37_79b9_7f4a_7c15

pub fn fingerprint_of(run: [u8]) -> u64 {
  var fingerprint = u64(0)
  for byte in run { fingerprint = (fingerprint +% u64(byte)) *% multiplier }
  fingerprint
}

// `leaving_weight` is the weight of a run's first byte in its fingerprint.
pub type Roller { pub readonly run_size: WindowSize, leaving_weight: u64 }

pub fn Roller.new(run_size: WindowSize) -> Roller {
  var leaving_weight = u64(1)
  for _ in 0..run_size { leaving_weight = leaving_weight *% multiplier }
  Roller { run_size, leaving_weight }
}

// Returns the fingerprint of the run at `start`, given that of the run one byte before it.
pub inline fn Roller.rolled(self, fingerprint: u64, bytes: [u8], start: Size) -> u64 {
  leaving = u64(bytes[start - 1]) *% @leaving_weight
  entering = u64(bytes[start + @run_size - 1])
  (fingerprint +% (entering -% leaving)) *% multiplier
}

test "rolling gives the next run's fingerprint" (leaving: u8, middle: List<u8>, entering: u8) {
  bytes = concat([[leaving], middle, [entering]])
  size = middle.size + 1
  expect Roller.new(size).rolled(fingerprint_of(bytes[..size]), bytes, 1)
    == fingerprint_of(bytes[1..])
}
