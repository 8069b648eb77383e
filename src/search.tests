import random
import ./model
import ./rolling { fingerprint_of }

fn nearest_in(first: [u8], second: [u8], match_size: WindowSize) -> (Int, Int)? {
  var searcher = Searcher.new(max(first.size + second.size, 1), match_size)
  searcher.nearest(first, second, 0).map(point => (Int(point.first), Int(point.second)))
}

test nearest_in {
  "xyabc", "abc", 3    => (2, 0)
  "abc", "xyabc", 3    => (0, 2)
  "xabc", "yabc", 3    => (1, 1)
  "xabc", "yabc", 4    => none
  "", "abc", 1         => none
  "xababab", "abab", 2 => (1, 0)
  "xaaaaaa", "aaaa", 2 => (1, 1)
  "xyzaa", "aa", 2     => none
  "xyzaa", "aa", 1     => (3, 0)
}

test "the nearest point wins, and not the first that a scan of either window meets" {
  expect nearest_in(".cd...ab", "ab,cd", 2) == (1, 3)
  expect nearest_in("ab.cd", ",cd,,,ab", 2) == (3, 1)
}

test "a tie goes to a change, and then to a loss" {
  expect nearest_in("abc", "cba", 1) == (1, 1)
  expect nearest_in("ab", "ba", 1) == (1, 0)
}

test "runs with equal fingerprints and different bytes don't agree" {
  // The Thue-Morse sequence collides with its complement under any odd multiplier.
  first = List.filled_by(2048, i => u8(u64(i).count_ones() % 2))
  second = first.map(bit => 1 - bit)
  expect fingerprint_of(first) == fingerprint_of(second)
  expect nearest_in(first, second, 2048) is none

  // Nor may the earlier of the two hide the later one in the table.
  expect nearest_in(concat([first, [7], second]), second, 2048) == (2049, 0)
}

fn binary_strings(longest: Int) -> List<List<u8>> {
  List.filled_by((2 << longest) - 1, n => copy (n + 1).to_radix(2).bytes[1..])
}

test "every pair of short binary strings gets the model's answer" {
  strings = binary_strings(5)
  match_size = each(1, 2, 3)
  for first in strings {
    for second in strings {
      expect nearest_in(first, second, match_size) == model.nearest(first, second, match_size)
    }
  }
}

test "one searcher gets the model's answer time after time" (seed: u64, texture: model.Texture) {
  var rng = random.new(seed)
  match_size = 1 + rng.below(40)
  var searcher = Searcher.new(220, match_size)
  for _ in 0..3 {
    shared = model.sample(edit rng, texture, rng.below(100))
    first = model.sample(edit rng, texture, rng.below(100)) + shared
    second =
      model.sample(edit rng, texture, rng.below(100)) + model.damaged(edit rng, texture, shared, 5)
    passed = [(0, 0), (rng.below(30), rng.below(30))][rng.below(2)]
    found = searcher.nearest(first, second, passed.0 - passed.1)
      .map(point => (Int(point.first), Int(point.second)))
    expect found == model.nearest(first, second, match_size, passed)
  }
}

test "large windows get the model's answer" (seed: u64, texture: model.Texture) {
  var rng = random.new(seed)
  match_size = [32, 8 + rng.below(70)][rng.below(2)]
  shared = model.sample(edit rng, texture, rng.below(1000))
  first = model.sample(edit rng, texture, rng.below(1000)) + shared
  second =
    model.sample(edit rng, texture, rng.below(1000)) + model.damaged(edit rng, texture, shared, 50)
  expect nearest_in(first, second, match_size) == model.nearest_by_map(first, second, match_size)
}
