import random
import ./model

fn Candidates.has(self, start: Int) -> Bool {
  @ranges().any(range => range.start <= start < range.end)
}

fn Sieve.sift_all(edit self, first: [u8], second: [u8], is_fine: Bool = false) {
  var filter = filter_for(max(first.size, second.size))
  mesh = if is_fine and Mesh.fine.fits(@match_size) {
    :fine
  } else {
    Mesh.quickest_for(@match_size)
  }

  @sift(edit filter, mesh, first, second, may_stop: false)
}

test "a run that's in both windows is kept, wherever it lies" {
  match_size = each(1, 15, 16, 17, 28, 29, 30, 31, 32, 33, 47, 48)
  is_fine = each(false, true)
  var rng = random.new(1), sieve = Sieve.new(100, match_size)
  first = rng.bytes(100)
  last_start = 100 - match_size
  for i in 0..=last_start {
    for j in [0, 1, 37, last_start] {
      var second = rng.bytes(100)
      second[j..j + match_size].copy_from(first[i..i + match_size])
      sieve.sift_all(first, second, is_fine)
      expect sieve.first.has(i) and sieve.second.has(j)
    }
  }
}

test "no agreeing pair is dropped" (seed: u64, texture: model.Texture) {
  var rng = random.new(seed)
  match_size = 16 + rng.below(40)
  first = model.sample(edit rng, texture, 300)
  second = model.damaged(edit rng, texture, first, 50).first_items(300).list()
  var sieve = Sieve.new(300, match_size)
  sieve.sift_all(first, second, is_fine: rng.chance(0.5))
  for i in 0..=first.size - match_size {
    if second.contains(first[i..i + match_size]) { expect sieve.first.has(i) }
  }

  for j in 0..=second.size - match_size {
    if first.contains(second[j..j + match_size]) { expect sieve.second.has(j) }
  }
}

test "little is left of unrelated noise" {
  var rng = random.new(1), sieve = Sieve.new(50_000, each(32, 10_000))
  sieve.sift_all(rng.bytes(50_000), rng.bytes(50_000))
  for candidates in [sieve.first, sieve.second] {
    expect candidates.ranges().list().sum(range => range.end - range.start) < 1000
  }
}

test "it may stop soon after the windows start to agree, and keeps what it has passed" {
  var rng = random.new(1), sieve = Sieve.new(20_000, 32), filter = filter_for(20_000)
  shared = rng.bytes(15_000)
  sieve.sift(
    edit filter,
    :coarse,
    rng.bytes(3000) + shared,
    rng.bytes(5000) + shared,
    may_stop: true,
  )
  expect 5000 < sieve.second.run_count < 15_000
  for j in 5000..sieve.second.run_count by 7 {
    expect sieve.second.has(j) and sieve.first.has(j - 2000)
  }
}
