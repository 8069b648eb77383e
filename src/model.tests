// Slow and obvious versions of the rules, and inputs to try them on. The model calls none of the
// program's code.
import random

// Tries every pair of starts: by their sum, then the most even pair, then the larger loss.
pub fn nearest(first: [u8], second: [u8], match_size: Int) -> (Int, Int)? {
  for sum in 0..=first.size + second.size {
    for gap in sum % 2..=sum by 2 {
      (larger, smaller) = ((sum + gap) / 2, (sum - gap) / 2)
      for (i, j) in [(larger, smaller), (smaller, larger)] {
        fits = i + match_size <= first.size and j + match_size <= second.size
        if fits and first[i..i + match_size] == second[j..j + match_size] { return (i, j) }
      }
    }
  }

  none
}

// Few letters make chance agreement and ties common, and a repeat makes many runs equal.
pub type Texture = noise | two_letters | mostly_zeros | repeating

pub fn sample(edit rng: random.Rng, texture: Texture, size: Size) -> List<u8> {
  match texture {
    :noise => rng.bytes(size)
    :two_letters => List.filled_by(size, _ => u8('a' + rng.below(2)))
    :mostly_zeros => List.filled_by(size, _ => if rng.below(20) == 0 { u8(1) } else { 0 })
    :repeating => rng.bytes(1 + rng.below(9)).repeat(size).first_items(size).list()
  }
}

// Returns a copy with a few stretches lost, added or changed, each of at most `longest` bytes.
pub fn damaged(edit rng: random.Rng, texture: Texture, original: [u8], longest: Size) -> List<u8> {
  var bytes = copy original
  for _ in 0..1 + rng.below(4) {
    start = rng.below(bytes.size + 1)
    size = 1 + rng.below(longest)
    (removed, added) = [(size, 0), (0, size), (size, size)][rng.below(3)]
    end = min(start + removed, bytes.size)
    bytes = concat([bytes[..start], sample(edit rng, texture, added), bytes[end..]])
  }

  bytes
}
