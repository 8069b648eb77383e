import random
import ./model

type Recorder { taken: List<Event> = [] }

Recorder is Sink {
  spec fn events(self) -> [Event] { @taken }
  fn put(edit self, event: Event) { @taken.push(event) }
}

data Case {
  first: List<u8>,
  second: List<u8>,
  window: WindowSize,
  match_size: WindowSize,
  reports_totals: Bool = false,
  interval: WindowSize? = none,
}

fn Case.events(self, longest_read: Size, seed: u64 = 0) -> List<Event> {
  var rng = random.new(seed), comparer = @comparer(edit rng)
  @events_until(edit comparer, to_the_end, longest_read, edit rng)
}

fn Case.comparer(self, edit rng: random.Rng) -> Comparer {
  capacities = [@window, @window + rng.below(2 * @window)]
  options = Options {
    window: @window,
    match_size: @match_size,
    reports_bytes: true,
    reports_totals: @reports_totals,
    interval: @interval,
  }

  Comparer.new(options, capacities[rng.below(2)], capacities[rng.below(2)])
}

// Feeds the streams in reads of random sizes up to `longest_read`. Sometimes it feeds the one that
// wasn't asked for, as a caller that reads ahead would.
fn Case.events_until(
  self,
  edit comparer: Comparer,
  until: Size,
  longest_read: Size,
  edit rng: random.Rng,
) -> List<Event> {
  var recorder = Recorder {}
  while comparer.advance(until, edit recorder) is some(side) {
    needed_room = if side is :first { comparer.first.room() } else { comparer.second.room() }
    expect needed_room > 0
    if comparer.is_looking_ahead() and rng.below(8) == 0 { comparer.hurry() }
    if side is :first or rng.below(3) == 0 {
      feed(edit comparer.first, @first, 1 + rng.below(longest_read))
    }

    if side is :second or rng.below(3) == 0 {
      feed(edit comparer.second, @second, 1 + rng.below(longest_read))
    }
  }

  recorder.taken
}

fn feed(edit ring: Ring, stream: [u8], size: Size) {
  unread = stream[ring.offset + ring.size..]
  if unread.is_empty() { return ring.close() }
  _ = ring.push(unread.first_items(size))
}

fn Case.stretches(self, longest_read: Size = 7, seed: u64 = 0) -> List<[Int; 4]> {
  @events(longest_read, seed).filter_map(event => {
    :differs(stretch) = event else return none
    [stretch.start.first, stretch.end.first, stretch.start.second, stretch.end.second]
  })
}

fn stretches_of(first: [u8], second: [u8], window: WindowSize) -> List<[Int; 4]> {
  Case { first, second, window, match_size: 3 }.stretches()
}

test stretches_of {
  "", "", 8                     => []
  "abcdefgh", "abcdefgh", 3     => []
  "abcdefgh", "abfgh", 8        => [[2, 5, 2, 2]]
  "abfgh", "abcdefgh", 8        => [[2, 2, 2, 5]]
  "abcdefghij", "aXcdeYZhij", 8 => [[1, 2, 1, 2], [5, 7, 5, 7]]
  "abcdefghij", "aXcdYfghij", 8 => [[1, 5, 1, 5]]
  "abcdefgh", "abcdefXh", 8     => [[6, 7, 6, 7]]
  "abcdefghijklmnop", "ab", 4   => [[2, 16, 2, 2]]
  "", "abcdefghijklmnop", 4     => [[0, 0, 0, 16]]
}

test "a wider search finds a point that's nearer than the one that the first search found" {
  // The first span has only "xyz" in common, at 3 + 3. Dropping five bytes is nearer.
  expect stretches_of("123xyzABxyz", "zABxyz", 64) == [[0, 5, 0, 0]]
}

test "damage that's longer than the window is one stretch, with its exact ends" {
  var rng = random.new(1)
  shared = rng.bytes(100)
  for size in 40..80 {
    for shift in 0..=7 {
      first = concat([".".repeat(size + shift), shared])
      second = concat([",".repeat(size), shared])
      expect stretches_of(first, second, 16) == [[0, size + shift, 0, size]]
    }
  }
}

test "the last bytes of one stream are found however far on they are in the other" {
  first = concat([".".repeat(100), "abcde", ".".repeat(100)])
  expect stretches_of(first, "abcde", 8) == [[0, 100, 0, 0], [105, 205, 5, 5]]
}

test "being adrift is reported once, before the stretch" {
  (start, end) = (Point { first: 1, second: 1 }, Point { first: 11, second: 11 })
  case = Case { first: "a..........".bytes, second: "a,,,,,,,,,,".bytes, window: 4, match_size: 2 }
  expect case.events(1).filter(event => event is not :new_bytes(_, _))
    == [:adrift(start), :differs(Stretch { start, end }), :ended(end)]
}

// Runs `check` on streams with damage that's sometimes within the window, and sometimes beyond it.
fn for_random_cases(seed: u64, texture: model.Texture, check: fn(Case)) {
  var rng = random.new(seed)
  for _ in 0..8 {
    match_size = 1 + rng.below([4, 24][rng.below(2)])
    window = match_size + rng.below(40)
    first = model.sample(edit rng, texture, rng.below(200))
    second = model.damaged(edit rng, texture, first, 1 + rng.below(60))
    reports_totals = rng.below(2) == 0
    interval = if reports_totals { WindowSize.of(rng.below(30)) } else { none }
    check(Case { first, second, window, match_size, reports_totals, interval })
  }
}

test "the stretches are the model's" (seed: u64, texture: model.Texture) {
  for_random_cases(seed, texture, case => {
    expect case.stretches()
      == model.stretches(case.first, case.second, case.window, case.match_size)
  })
}

test "so are those of longer damage in a larger window" (seed: u64, texture: model.Texture) {
  var rng = random.new(seed)
  first = model.sample(edit rng, texture, 2000)
  second = model.damaged(edit rng, texture, first, 1 + rng.below(800))
  (window, match_size) = (100 + rng.below(600), [32, 8 + rng.below(40)][rng.below(2)])
  expect Case { first, second, window, match_size }.stretches([7, 5000][rng.below(2)], seed)
    == model.stretches(first, second, window, match_size)
}

test "bytes that are overwritten in or with filler are never called lost or added" (seed: u64) {
  var rng = random.new(seed)

  // Apart from the filler, which is 0 or 1, no value is at two offsets.
  filler = u8(rng.below(2))
  var first = List.filled_by(120, at => u8(2 + at))
  for _ in 0..2 { overwrite_some(edit first, edit rng, _ => filler) }
  var second = copy first
  overwrite_some(edit second, edit rng, _ => filler)
  overwrite_some(edit second, edit rng, at => u8(128 + at))

  match_size = 2 + rng.below(20)
  case = Case { first, second, window: match_size + rng.below(120), match_size }
  for [start_i, end_i, start_j, end_j] in case.stretches(1 + rng.below(120), seed) {
    expect (start_i, end_i) == (start_j, end_j)
  }
}

fn overwrite_some(edit bytes: [u8], edit rng: random.Rng, byte_at: fn(Int) -> u8) {
  for _ in 0..rng.below(4) {
    start = rng.below(bytes.size)
    for at in start..min(start + 1 + rng.below(40), bytes.size) { bytes[at] = byte_at(at) }
  }
}

fn Case.expect_true_bits(self, longest_read: Size, seed: u64) {
  for event in @events(longest_read, seed) {
    :differs(Stretch { start, end, bits, .. }) = event else continue
    (was, became) = (@first[start.first..end.first], @second[start.second..end.second])
    if @reports_totals and was.size == became.size {
      expect bits is some(count) and count == model.flipped_bits(was, became)
    } else {
      expect bits is none
    }
  }
}

test "with totals, just the stretches of equal sizes have bits, which are the model's" (
  seed: u64,
  texture: model.Texture,
) {
  for_random_cases(seed, texture, case => case.expect_true_bits(20, seed))
}

test "bits are counted through many windows, up to an agreement or the streams' ends" {
  var rng = random.new(1)
  for size in 1..100 {
    tail = rng.bytes(size % 7)
    (first, second) = (rng.bytes(size) + tail, rng.bytes(size) + tail)
    Case { first, second, window: 16, match_size: 4, reports_totals: true }.expect_true_bits(5, 0)
  }
}

test "all that's outside the stretches is equal" (seed: u64, texture: model.Texture) {
  for_random_cases(seed, texture, case => {
    var i = 0, j = 0
    for stretch in case.stretches() {
      expect case.first[i..stretch[0]] == case.second[j..stretch[2]]
      expect stretch[0] < stretch[1] or stretch[2] < stretch[3]
      (i, j) = (stretch[1], stretch[3])
    }

    expect case.first[i..] == case.second[j..]
  })
}

test "each stretch comes after exactly its new bytes" (seed: u64, texture: model.Texture) {
  for_random_cases(seed, texture, case => {
    var pending = List<u8>()
    for event in case.events(7) {
      if event is :new_bytes(offset, bytes) {
        expect case.second[offset..].starts_with(bytes)
        pending.extend(bytes)
      } else if event is :differs(stretch) {
        expect pending == case.second[stretch.start.second..stretch.end.second]
        pending.clear()
      }
    }

    expect pending.is_empty()
  })
}

test "the sizes of the reads don't change the events" (seed: u64, texture: model.Texture) {
  for_random_cases(seed, texture, case => {
    expected = case.events(1)
    expect expected.last() == :ended(Point { first: case.first.size, second: case.second.size })
    for longest_read in [3, 20, 1000] { expect case.events(longest_read, seed) == expected }
  })
}

test "stopping, and starting again from there, doesn't change the events" (
  seed: u64,
  texture: model.Texture,
) {
  for_random_cases(seed, texture, case => {
    var rng = random.new(seed)
    var comparer = case.comparer(edit rng)
    var events = List<Event>()
    var until = 0
    while events.last() is not some(:ended(_)) {
      until += 1 + rng.below(50)
      events.append(case.events_until(edit comparer, until, 20, edit rng))
      comparer.restart(comparer.position())
    }

    expect events == case.events(7)
  })
}
