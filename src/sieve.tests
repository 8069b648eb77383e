import random
import ./model

fn Candidates.has(self, start: Int) -> Bool {
  @ranges().any(range => range.start <= start < range.end)
}

test "a run that's in both windows is kept, wherever it lies" {
  match_size = each(1, 15, 16, 17, 31, 32, 33, 47, 48)
  var rng = random.new(1), sieve = Sieve.new(100, match_size)
  first = rng.bytes(100)
  last_start = 100 - match_size
  for i in 0..=last_start {
    for j in [0, 1, 37, last_start] {
      var second = rng.bytes(100)
      second[j..j + match_size].copy_from(first[i..i + match_size])
      sieve.sift(first, second)
      expect sieve.first.has(i) and sieve.second.has(j)
    }
  }
}

test "no agreeing pair is dropped" (seed: u64, texture: model.Texture) {
  var rng = random.new(seed)
  match_size = 16 + rng.below(40)
  first = model.sample(edit rng, texture, 300)
  second = model.damaged(edit rng, texture, first, 50).first_items(300).list()
  var sieve = Sieve.new(300, match_size)
  sieve.sift(first, second)
  for i in 0..=first.size - match_size {
    if second.contains(first[i..i + match_size]) { expect sieve.first.has(i) }
  }

  for j in 0..=second.size - match_size {
    if first.contains(second[j..j + match_size]) { expect sieve.second.has(j) }
  }
}

test "little is left of unrelated noise" {
  var rng = random.new(1), sieve = Sieve.new(50_000, 32)
  sieve.sift(rng.bytes(50_000), rng.bytes(50_000))
  for candidates in [sieve.first, sieve.second] {
    expect candidates.ranges().sum(range => range.end - range.start) < 1000
  }
}
