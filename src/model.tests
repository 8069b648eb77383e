// Slow and obvious versions of the rules, and inputs to try them on. The model calls none of the
// program's code.
import random

fn is_filler(run: [u8]) -> Bool { run.size != 1 and run.all(byte => byte == run[0]) }

// Tries every pair of starts: by their sum, then the most even pair, then the larger loss. `passed`
// has the stretch's sizes before these windows.
pub fn nearest(
  first: [u8],
  second: [u8],
  match_size: Int,
  passed: (Int, Int) = (0, 0),
) -> (Int, Int)? {
  for sum in 0..=first.size + second.size {
    for gap in sum % 2..=sum by 2 {
      (larger, smaller) = ((sum + gap) / 2, (sum - gap) / 2)
      for (i, j) in [(larger, smaller), (smaller, larger)] {
        fits = i + match_size <= first.size and j + match_size <= second.size
        if not fits or first[i..i + match_size] != second[j..j + match_size] { continue }
        if passed.0 + i == passed.1 + j or not is_filler(first[i..i + match_size]) { return (i, j) }
      }
    }
  }

  none
}

// The same answer for windows that are too large for that, from a map of all the first one's runs.
pub fn nearest_by_map(
  first: [u8],
  second: [u8],
  match_size: Int,
  passed: (Int, Int) = (0, 0),
) -> (Int, Int)? {
  var earliest = Map<List<u8>, Int>(), pairs = List<(Int, Int)>()
  for i in 0..=first.size - match_size { _ = earliest.get_or_insert(first[i..i + match_size], i) }
  for j in 0..=second.size - match_size {
    run = second[j..j + match_size]
    if is_filler(run) {
      i = passed.1 + j - passed.0
      if first.slice(i, i + match_size) == run { pairs.push((i, j)) }
    } else if earliest.get(run) is some(i) {
      pairs.push((i, j))
    }
  }

  pairs.min_by(((i, j)) => (i + j, (i - j).abs(), j))
}

// Returns each stretch as its start and end in the first stream, and then in the second. It has
// both streams whole, and always searches the full window.
pub fn stretches(first: [u8], second: [u8], window: Int, match_size: Int) -> List<[Int; 4]> {
  var found = List<[Int; 4]>(), i = 0, j = 0
  while i < first.size or j < second.size {
    if first.get(i) == second.get(j) {
      (i, j) = (i + 1, j + 1)
      continue
    }

    (end_i, end_j) = stretch_end(first[i..], second[j..], window, match_size)
    found.push([i, i + end_i, j, j + end_j])
    (i, j) = (i + end_i, j + end_j)
  }

  found
}

fn stretch_end(first: [u8], second: [u8], window: Int, match_size: Int) -> (Int, Int) {
  var i = 0, j = 0
  loop {
    (a, b) = (first[i..].first_items(window), second[j..].first_items(window))
    found = if window < 100 {
      nearest(a, b, match_size, (i, j))
    } else {
      nearest_by_map(a, b, match_size, (i, j))
    }

    if found is some(point) { return (i + point.0, j + point.1) }
    if a.size < window and b.size < window { break }
    half = (window - match_size + 2) / 2
    if a.size == window { i += half }
    if b.size == window { j += half }
  }

  var end_i = first.size, end_j = second.size
  while end_i > i and end_j > j and first[end_i - 1] == second[end_j - 1] {
    (end_i, end_j) = (end_i - 1, end_j - 1)
  }

  (end_i, end_j)
}

// Tries each bit of each pair of bytes.
pub fn flipped_bits(first: [u8], second: [u8]) -> Int {
  var bits = 0
  for at, byte in first {
    for weight in [1, 2, 4, 8, 16, 32, 64, 128] {
      if Int(byte) / weight % 2 != Int(second[at]) / weight % 2 { bits += 1 }
    }
  }

  bits
}

// Divides a digit at a time until there are four figures, the last of which decides the rounding.
pub fn rate(part: Int, whole: Int) -> Text {
  if part == 0 { return "0.00e+00" }
  var figures = 0, exponent = 4, left = part
  while figures < 1000 {
    (figures, left, exponent) = (10 * figures + left / whole, 10 * (left % whole), exponent - 1)
  }

  rounded = "{(figures + 5) / 10}"
  if rounded.size == 4 { exponent += 1 }
  "{rounded[..1]}.{rounded[1..3]}e{if exponent < 0 { "-" } else { "+" }}{exponent.abs().zero_pad(2)}"
}

// The figures for the streams up to `i` and `j`, which are outside any stretch. Every kind of byte
// is counted for itself.
pub fn figures(first: [u8], second: [u8], found: [[Int; 4]], i: Int, j: Int) -> Text {
  var paired = 0, lost = 0, added = 0, garbled = 0, bits = 0, done = 0
  for [start_i, end_i, start_j, end_j] in found {
    (was, became) = (first[start_i..end_i], second[start_j..end_j])
    paired += start_i - done
    if was.size == became.size {
      (paired, bits) = (paired + was.size, bits + flipped_bits(was, became))
    } else if was.size > became.size {
      (garbled, lost) = (garbled + became.size, lost + was.size - became.size)
    } else {
      (garbled, added) = (garbled + was.size, added + became.size - was.size)
    }

    done = end_i
  }

  paired += i - done
  expect paired + garbled + lost == i and paired + garbled + added == j
  bad = lost + added + garbled
  "stretches={found.size} paired={paired} lost={lost} added={added} garbled={garbled} bits={bits}"
    + " ber={rate(bits, 8 * paired)} loss={rate(bad, paired + bad)}"
}

// The lines of a report with totals, without adrift lines or the end line. It goes a byte at a
// time, and has a sofar line for each multiple of the interval, if there's one.
pub fn measured(first: [u8], second: [u8], found: [[Int; 4]], interval: Int?) -> Text {
  var text = "", i = 0, j = 0, count = 0
  while i < first.size or j < second.size {
    from = i
    if found.get(count) is some([start_i, end_i, start_j, end_j]) and start_i == i {
      (was, became) = (first[i..end_i], second[j..end_j])
      kind = if was.is_empty() { "added" } else if became.is_empty() { "lost" } else { "changed" }
      bits = if was.size == became.size { " bits={flipped_bits(was, became)}" } else { "" }
      text.add("{kind} first={i}+{was.size} second={start_j}+{became.size}{bits}\n")
      (i, j, count) = (end_i, end_j, count + 1)
    } else {
      (i, j) = (i + 1, j + 1)
    }

    for offset in from + 1..=i {
      if interval is some(size) and offset % size == 0 {
        text.add("sofar first={i} second={j} {figures(first, second, found[..count], i, j)}\n")
        break
      }
    }
  }

  text + "total {figures(first, second, found, i, j)}\n"
}

// The report with --min-size, from the text of the one without it.
pub fn without_small(report: Str, min_size: Int) -> Text {
  var text = "", hidden = 0, is_adrift = false
  for line in report.lines() {
    words = line.split(' ').list()
    if words[0] is "lost" | "added" | "changed" {
      sizes = words[1..3].map(word => word.cut('+').1?.to_int() else panic("it has no size"))
      is_listed = is_adrift or sizes.any(size => size >= min_size)
      is_adrift = false
      if not is_listed {
        hidden += 1
        continue
      }
    } else if words[0] == "adrift" {
      is_adrift = true
    } else if words[0] is "total" | "end" and hidden > 0 {
      text.add("hidden stretches={hidden}\n")
      hidden = 0
    }

    text.add("{line}\n")
  }

  text
}

// The CRC-32 of RFC 1952, a bit at a time.
pub fn crc32(bytes: [u8]) -> u32 {
  var register: u32 = 0xffff_ffff
  for byte in bytes {
    register ^= u32(byte)
    for _ in 0..8 {
      register = (register >> 1) ^ (if register % 2 == 1 { 0xedb8_8320 } else { 0 })
    }
  }

  ~register
}

pub fn noise(size: Size, seed: Int = 1) -> List<u8> {
  var rng = random.new(seed)
  rng.bytes(size)
}

// Few letters make chance agreement and ties common, and a repeat makes many runs equal.
pub type Texture = noise | two_letters | mostly_zeros | repeating | padded

pub fn sample(edit rng: random.Rng, texture: Texture, size: Size) -> List<u8> {
  match texture {
    :noise => rng.bytes(size)
    :two_letters => List.filled_by(size, _ => u8('a' + rng.below(2)))
    :mostly_zeros => List.filled_by(size, _ => if rng.below(20) == 0 { u8(1) } else { 0 })
    :repeating => rng.bytes(1 + rng.below(9)).repeat(size).first_items(size).list()
    :padded => {
      var bytes = List<u8>()
      while bytes.size < size {
        bytes.grow_by(rng.below(80), u8(rng.below(2)))
        bytes.append(rng.bytes(rng.below(40)))
      }

      bytes.first_items(size).list()
    }
  }
}

// Returns a copy with a few stretches lost, added or changed, each of at most `longest` bytes.
pub fn damaged(edit rng: random.Rng, texture: Texture, original: [u8], longest: Size) -> List<u8> {
  var bytes = copy original
  for _ in 0..1 + rng.below(4) {
    start = rng.below(bytes.size + 1)
    size = 1 + rng.below(longest)
    (removed, added) = [(size, 0), (0, size), (size, size)][rng.below(3)]
    end = min(start + removed, bytes.size)
    bytes = concat([bytes[..start], sample(edit rng, texture, added), bytes[end..]])
  }

  bytes
}
