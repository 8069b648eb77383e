// What a comparison is to find, said as plainly as possible. The code is proved against this.
import ./comparer { Event, Options, max_bytes_per_event }
import ./flips { flipped_bits }
import ./point { Point, origin }
import ./stretch { Stretch }
import ./totals { Tally, tally_of }

part proofs/rules

pub spec fn are_equal_runs(first: [u8], i: Int, second: [u8], j: Int, size: Int) -> Bool {
  opaque
  0 <= i
    and 0 <= j
    and 0 <= size
    and i + size <= first.size
    and j + size <= second.size
    and first[i..i + size] == second[j..j + size]
}

// A run is filler if its bytes all have one value, unless there's only one of them.
pub spec fn is_filler(bytes: [u8], start: Int, size: Int) -> Bool {
  opaque
  size > 1
    and 0 <= start
    and start + size <= bytes.size
    and every k in start..start + size { bytes[k] == bytes[start] }
}

// The windows agree where they have equal runs, but filler only counts where it makes the stretch's
// sizes equal. Before the windows, the stretch has `lead` more bytes of the first stream.
pub spec fn agree(first: [u8], i: Int, second: [u8], j: Int, size: Int, lead: Int) -> Bool {
  are_equal_runs(first, i, second, j, size) and (lead + i == j or not is_filler(second, j, size))
}

// Whether `found` is at least as near as place `i` of the first window and `j` of the second. It
// passes over fewer bytes, or else splits them more evenly, or else loses no fewer.
pub spec fn is_as_near(found: Point?, i: Int, j: Int) -> Bool {
  point = found else return false
  (sum, gap) = (point.first + point.second, (point.first - point.second).abs())
  if sum != i + j { return sum < i + j }
  if gap != (i - j).abs() { gap < (i - j).abs() } else { point.first >= i }
}

pub spec fn is_agreement(first: [u8], second: [u8], size: Int, lead: Int, found: Point?) -> Bool {
  if found is some(point) {
    agree(first, point.first, second, point.second, size, lead)
  } else {
    true
  }
}

// `found` is the nearest place where the windows agree, or none if there's none.
pub spec fn is_nearest(first: [u8], second: [u8], size: Int, lead: Int, found: Point?) -> Bool {
  opaque
  is_agreement(first, second, size, lead, found) and every i in 0..first.size {
    every j in 0..second.size {
      if agree(first, i, second, j, size, lead) { is_as_near(found, i, j) }
    }
  }
}

// Tries every pair of places.
pub spec fn nearest(first: [u8], second: [u8], size: Size, lead: Int) -> Point? {
  opaque

  require first.size <= 1 << 48, second.size <= 1 << 48
  claim is_nearest(first, second, size, lead, result)

  var best: Point? = none
  for i in 0..first.size {
    invariant is_agreement(first, second, size, lead, best)
    invariant every a in 0..i {
      every b in 0..second.size {
        if agree(first, a, second, b, size, lead) { is_as_near(best, a, b) }
      }
    }

    for j in 0..second.size {
      invariant is_agreement(first, second, size, lead, best)
      invariant every a in 0..i + 1 {
        every b in 0..second.size {
          if (a < i or b < j) and agree(first, a, second, b, size, lead) { is_as_near(best, a, b) }
        }
      }

      if agree(first, i, second, j, size, lead) and not is_as_near(best, i, j) {
        best = Point { first: i, second: j }
      }
    }
  }

  best
}

// Both streams from start to end, which the program never has at once.
pub data Streams { first: List<u8>, second: List<u8> }

pub spec fn Streams.has(self, at: Point) -> Bool {
  at.first <= @first.size and at.second <= @second.size
}

pub spec fn Streams.have_ended(self, at: Point) -> Bool {
  at.first == @first.size and at.second == @second.size
}

pub spec fn Streams.have_equal_bytes(self, at: Point) -> Bool {
  at.first < @first.size and at.second < @second.size and @first[at.first] == @second[at.second]
}

pub spec fn window_at(stream: [u8], at: Int, size: Int) -> [u8] {
  require 0 <= at <= stream.size, size >= 0

  stream[at..min(at + size, stream.size)]
}

// Where one look at the windows gets to, and whether the stretch ends there.
pub data Look { to: Point, ends: Bool }

// A stretch ends at the nearest agreement in the windows, or else where the streams are equal to
// their ends. Failing that, each stream that fills its window moves on by half of it.
pub spec fn Streams.look(self, options: Options, start: Point, at: Point) -> Look {
  opaque

  require @has(at)
  claim @has(result.to), result.to.first >= at.first, result.to.second >= at.second
  claim if result.ends {
    @have_ended(result.to) or @have_equal_bytes(result.to)
  } else {
    result.to != at
  }

  (first, second) =
    (window_at(@first, at.first, options.window), window_at(@second, at.second, options.window))
  lead = (at.first - start.first) - (at.second - start.second)
  if nearest(first, second, options.match_size, lead) is some(point) {
    return Look {
      to: Point { first: at.first + point.first, second: at.second + point.second },
      ends: true,
    }
  }

  if first.size < options.window and second.size < options.window {
    tail = first.common_suffix(second).size
    return Look { to: Point { first: @first.size - tail, second: @second.size - tail }, ends: true }
  }

  half = (options.window - options.match_size + 2) / 2
  to = Point {
    first: if first.size < options.window { at.first } else { at.first + half },
    second: if second.size < options.window { at.second } else { at.second + half },
  }

  Look { to, ends: false }
}

// Where a stretch that began at `start`, and has got to `at`, ends.
pub spec fn Streams.stretch_end(self, options: Options, start: Point, at: Point) -> Point {
  require @has(at)
  decreases @first.size + @second.size - at.first - at.second
  claim @has(result), result.first >= at.first, result.second >= at.second
  claim @have_ended(result) or @have_equal_bytes(result)

  look = @look(options, start, at)
  if look.ends { look.to } else { @stretch_end(options, start, look.to) }
}

// The events that give these bytes of the second stream, which start at `offset`.
pub spec fn bytes_events(offset: Int, bytes: [u8]) -> [Event] {
  require 0 <= offset, offset + bytes.size <= 1 << 56
  decreases bytes.size
  claim every event in result { event is :new_bytes(_, _) }

  if bytes.size == 0 { return [] }
  size = min(bytes.size, max_bytes_per_event)
  [Event.new_bytes(offset, bytes[..size])] + bytes_events(offset + size, bytes[size..])
}

pub spec fn Streams.new_bytes(self, options: Options, from: Int, to: Int) -> [Event] {
  require 0 <= from <= to <= @second.size

  if options.reports_bytes { bytes_events(from, @second[from..to]) } else { [] }
}

// There are as many bytes between these points in one stream as in the other.
pub spec fn is_even(start: Point, end: Point) -> Bool {
  end.first - start.first == end.second - start.second
}

// In a report with totals, a stretch whose sizes are equal says how many bits differ.
pub spec fn Streams.stretch(self, options: Options, start: Point, end: Point) -> Stretch {
  require @has(end), start.first <= end.first, start.second <= end.second

  if not options.reports_totals or not is_even(start, end) { return Stretch { start, end } }
  size = end.first - start.first
  Stretch { start, end, bits: flipped_bits(@first, start.first, @second, start.second, size) }
}

// The stretch as it's reported. It's hidden if it's smaller than the least size in both streams,
// unless it's adrift or the report has bytes.
pub spec fn as_reported(options: Options, stretch: Stretch, is_adrift: Bool) -> Stretch {
  Stretch { start, end, .. } = stretch
  is_small = options.min_size is some(size)
    and end.first - start.first < size
    and end.second - start.second < size
  Stretch { ..stretch, is_hidden: is_small and not is_adrift and not options.reports_bytes }
}

// Whether there's a multiple of the interval after offset `from`, and no later than `to`.
pub spec fn reaches_multiple(options: Options, from: Int, to: Int) -> Bool {
  opaque
  options.interval is some(interval) and from / interval < to / interval
}

// What follows one equal byte, or one stretch, that goes between these points.
pub spec fn progress(options: Options, from: Point, to: Point) -> [Event] {
  if reaches_multiple(options, from.first, to.first) { [Event.reached(to)] } else { [] }
}

// The rest of the events of a stretch that began at `start`, and has got to `at`.
pub spec fn Streams.stretch_events(self, options: Options, start: Point, at: Point) -> [Event] {
  opaque

  require @has(at), start.first <= at.first, start.second <= at.second
  decreases @first.size + @second.size - at.first - at.second

  look = @look(options, start, at)
  new_bytes = @new_bytes(options, at.second, look.to.second)
  if look.ends {
    return new_bytes
      + [Event.differs(as_reported(options, @stretch(options, start, look.to), at != start))]
      + progress(options, start, look.to)
  }

  warning: [Event] = if at == start { [Event.adrift(start)] } else { [] }
  warning + new_bytes + @stretch_events(options, start, look.to)
}

// The report from a point outside any stretch. It depends on nothing but the streams' bytes.
pub spec fn Streams.report_from(self, options: Options, at: Point) -> [Event] {
  opaque

  require @has(at)
  decreases @first.size + @second.size - at.first - at.second

  if @have_ended(at) { return [Event.ended(at)] }
  if @have_equal_bytes(at) {
    next = Point { first: at.first + 1, second: at.second + 1 }
    return progress(options, at, next) + @report_from(options, next)
  }

  @stretch_events(options, at, at) + @report_from(options, @stretch_end(options, at, at))
}

// The rest of the report from `at`, which is in a stretch that began at `start`, if there's one.
pub spec fn Streams.report_within(self, options: Options, start: Point?, at: Point) -> [Event] {
  opaque

  require @has(at), (start?.first else 0) <= at.first, (start?.second else 0) <= at.second

  began = start else return @report_from(options, at)
  @stretch_events(options, began, at) + @report_from(options, @stretch_end(options, began, at))
}

// Applies events to the first stream, of which `used` bytes have become `built`. `added` has the
// new bytes of the next stretch. It's none if the report isn't whole, hides a stretch, or has
// offsets that don't add up.
pub spec fn applied(first: [u8], events: [Event], used: Int, built: [u8], added: [u8]) -> [u8]? {
  opaque

  require 0 <= used <= first.size
  decreases events.size

  if events.size == 0 { return none }
  match events[0] {
    :adrift(_) | :reached(_) => applied(first, events[1..], used, built, added)
    :new_bytes(_, bytes) => applied(first, events[1..], used, built, added + bytes)
    :differs(stretch) => {
      (start, end) = (stretch.start, stretch.end)
      if stretch.is_hidden or not (used <= start.first <= end.first <= first.size) { return none }
      kept = built + first[used..start.first]
      if start.second != kept.size or end.second != kept.size + added.size { return none }
      applied(first, events[1..], end.first, kept + added, [])
    }
    :ended(sizes) => {
      whole = built + first[used..]
      if events.size > 1 or added.size > 0 { return none }
      if sizes.first == first.size and sizes.second == whole.size { whole } else { none }
    }
  }
}

// Applying the report to the first stream gives exactly the second.
pub proof fn report_rebuilds_second(streams: Streams, options: Options) {
  require options.reports_bytes
  claim applied(streams.first, streams.report_from(options, origin), 0, [], []) == streams.second

  rest_rebuilds_second(streams, options, origin, 0, [])
}

// Streams that differ are never called equal, and equal ones are never said to differ.
pub proof fn only_equal_streams_pass(streams: Streams, options: Options) {
  spec report = streams.report_from(options, origin)
  claim (streams.first == streams.second) == not report.any(event => event is :differs(_))

  only_equal_rests_pass(streams, options, origin)
}

// Filler never puts the streams out of step.
pub proof fn filler_never_shifts(streams: Streams, options: Options) {
  require options.match_size > 1
  claim every event in streams.report_from(options, origin) {
    if event is :differs(Stretch { start, end, .. }) and not is_even(start, end) {
      streams.shows_shift(end, options.match_size)
    }
  }

  rest_shows_shifts(streams, options, origin)
}

// The streams are equal from here to their ends, or for `size` bytes of more than one value.
spec fn Streams.shows_shift(self, at: Point, size: Int) -> Bool {
  opaque
  if not @has(at) { return false }
  if @first[at.first..] == @second[at.second..] { return true }
  are_equal_runs(@first, at.first, @second, at.second, size)
    and any k in at.first..at.first + size { @first[k] != @first[at.first] }
}

// Every byte is counted once. Wherever a report has totals, the stretches before leave as many
// bytes to be paired in one stream as in the other, and those have no more bits than there are.
pub proof fn totals_add_up(streams: Streams, options: Options, head: [Event], at: Point) {
  require head.is_prefix_of(streams.report_from(options, origin))
  require head.last() is some(:reached(point) | :ended(point)) and point == at
  claim accounts_for(tally_of(head), origin, at)

  rest_adds_up(streams, options, origin, head, at)
}

spec fn accounts_for(tally: Tally, from: Point, to: Point) -> Bool {
  paired = to.first - from.first - tally.garbled - tally.lost
  paired + tally.garbled + tally.added == to.second - from.second and 0 <= tally.bits <= 8 * paired
}

// `events` is `all` with its small stretches hidden, apart from any that an adrift line announces.
// `is_adrift` says that such a line came just before them.
spec fn only_hides(events: [Event], all: [Event], options: Options, is_adrift: Bool) -> Bool {
  opaque
  events.size == all.size and every k in 0..all.size {
    if all[k] is :differs(stretch) {
      follows_adrift = if k == 0 { is_adrift } else { all[k - 1] is :adrift(_) }
      not stretch.is_hidden and events[k] == :differs(as_reported(options, stretch, follows_adrift))
    } else {
      events[k] == all[k]
    }
  }
}

// A least size changes nothing in a report but which stretches are hidden.
pub proof fn hiding_keeps_events(streams: Streams, options: Options) {
  spec events = streams.report_from(options, origin)
  spec all = streams.report_from(Options { ..options, min_size: none }, origin)
  claim only_hides(events, all, options, false)

  // No large stretch is lost, moved or changed, and none at all if the report has bytes.
  claim every k in 0..all.size {
    if all[k] is :differs(Stretch { start, end, .. }) {
      size = max(end.first - start.first, end.second - start.second)
      if options.reports_bytes or size >= (options.min_size else 0) {
        events[k] == all[k] and events[k] is :differs(listed) and not listed.is_hidden
      }
    }
  }

  rest_only_hides(streams, options, origin)
}

// Nor does it change any figure, at any point in the report.
pub proof fn hiding_keeps_figures(streams: Streams, options: Options, count: Int) {
  spec events = streams.report_from(options, origin)
  spec all = streams.report_from(Options { ..options, min_size: none }, origin)

  require 0 <= count <= events.size, count <= all.size

  claim Tally { ..tally_of(events[..count]), hidden: 0 } == tally_of(all[..count])

  rest_only_hides(streams, options, origin)
  hiding_keeps_tally(events, all, options, count)
}

// The event is the last of those for all that's before `at`.
pub spec fn resumes_at(options: Options, event: Event, at: Point) -> Bool {
  match event {
    :reached(point) => point == at
    :differs(stretch) =>
      stretch.end == at and not reaches_multiple(options, stretch.start.first, at.first)
    else => false
  }
}

// After any of its stretches or running totals, a report goes on as one that started there would.
pub proof fn report_resumes(
  streams: Streams,
  options: Options,
  at: Point,
  head: [Event],
  end: Point,
) {
  require streams.has(at), head.is_prefix_of(streams.report_from(options, at))
  require head.last() is some(event) and resumes_at(options, event, end)
  decreases streams.first.size + streams.second.size - at.first - at.second
  claim streams.has(end),
    streams.report_from(options, at) == head + streams.report_from(options, end)

  if streams.have_equal_bytes(at) {
    next = Point { first: at.first + 1, second: at.second + 1 }
    events = progress(options, at, next)
    if head.size > events.size {
      report_resumes(streams, options, next, head[events.size..], end)
    }
  } else if not streams.have_ended(at) {
    stretch_is_reported(streams, options, at, at)
    events = streams.stretch_events(options, at, at)
    if head.size > events.size {
      report_resumes(
        streams,
        options,
        streams.stretch_end(options, at, at),
        head[events.size..],
        end,
      )
    }
  }
}
