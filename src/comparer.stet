// Walks two streams in step, and finds its place again after each difference. It reads nothing
// itself: its caller fills the rings, and is told which stream it's waiting for.
//
// The events don't depend on how the input arrives. What's buffered can change the spans that are
// searched, but a stretch only ends at the point that a search of the whole window would find.
import ./flips { BitCount }
import ./point { Point, origin }
import ./rate { Marks }
import ./ring { Ring, WindowSize }
import ./rules { Streams, bytes_events, is_nearest, window_at }
import ./search { Searcher, have_equal_runs_at }
import ./shortcuts
import ./stretch { Stretch }

part proofs/comparer

pub type Side = first | second

pub type Event =
  | differs(Stretch)
  | adrift(Point)  // The stretch that starts here doesn't end within the window.
  | new_bytes(offset: Size, bytes: List<u8>)  // Part of the second stream in the next stretch.
  | reached(Point)  // The first stream has come to a multiple of the interval, or just passed some.
  | ended(sizes: Point)

// Where events go. `events` is all that it has accepted.
pub trait Sink {
  type Failure
  spec events(self) -> [Event]
  put(edit self, event: Event) fails Self.Failure
    claim @events() == (old self).events() + if succeeds { [event] } else { [] }
}

pub data Options {
  window: WindowSize,
  match_size: WindowSize,
  reports_bytes: Bool,
  reports_totals: Bool = false,
  interval: WindowSize? = none,  // How much of the first stream there is between running totals.
  pass_marks: Marks? = none,
  min_size: WindowSize? = none,  // A stretch that's smaller in both streams may be hidden.
} where match_size <= window, reports_totals or (interval is none and pass_marks is none)

// The next multiple of the interval after this offset. If there's no interval, it's never reached.
pub fn Options.next_multiple(self, offset: Size) -> Int {
  claim result > offset
  claim every to: Size { (to >= result) == rules.reaches_multiple(self, offset, to) }

  interval = @interval else return Int.max_value()
  offset - offset % interval + interval
}

// Whether the stretch is hidden, unless it's adrift. A report with bytes hides nothing, since it
// has to rebuild the second stream.
fn Options.hides(self, stretch: Stretch) -> Bool {
  min_size = @min_size else return false
  not @reports_bytes and max(stretch.first_size(), stretch.second_size()) < min_size
}

pub type Comparer {
  pub first: Ring,
  pub second: Ring,
  pub readonly options: Options,
  searcher: Searcher,
  open: OpenStretch? = none,
} where (open?.span else 0) <= options.window
  claim @searcher.match_size() == @options.match_size

// The rings hold parts of these streams.
pub spec fn Comparer.is_reading(self, streams: Streams) -> Bool {
  @first.holds(streams.first)
    and @second.holds(streams.second)
    and if @open is some(open) {
      open.start.first <= @first.offset
        and open.start.second <= @second.offset
        and has_counted(streams, @options, open.start, @position(), open.bits)
    } else {
      true
    }
}

// If the stretch from `start` is going to have bits, these are the ones before `at`.
spec fn has_counted(
  streams: Streams,
  options: Options,
  start: Point,
  at: Point,
  bits: Int,
) -> Bool {
  opaque
  if not streams.has(at) or at.first < start.first or at.second < start.second { return false }
  if options.reports_totals and rules.is_even(start, streams.stretch_end(options, start, at)) {
    streams.stretch(options, start, at).bits is some(count) and count == bits
  } else {
    true
  }
}

// Nothing has changed but what the rings have buffered.
pub spec fn Comparer.is_where(self, before: Comparer) -> Bool {
  @position() == before.position() and @open == before.open and @options == before.options
}

pub spec fn Comparer.is_outside_stretch(self) -> Bool { @open is none }

pub spec fn Comparer.has_room(self, side: Side) -> Bool {
  if side is :first { @first.room() > 0 } else { @second.room() > 0 }
}

// What the rules say is still to be reported.
pub spec fn Comparer.rest_of_report(self, streams: Streams) -> [Event] {
  require @is_reading(streams)

  streams.report_within(@options, @open?.start, @position())
}

// The claim on each step: the events have grown by the next ones of the report, and the comparer
// has moved on past them. It's about any streams that the rings may hold parts of.
spec fn Comparer.follows(self, before: Comparer, earlier: [Event], events: [Event]) -> Bool {
  @options == before.options
    and @first.offset >= before.first.offset
    and @second.offset >= before.second.offset
    and every streams: Streams {
      if before.is_reading(streams) {
        @is_reading(streams)
          and events + @rest_of_report(streams) == earlier + before.rest_of_report(streams)
      }
    }
}

// A step that was cut short has still only given the next events.
spec fn Comparer.leads_to(self, earlier: [Event], events: [Event]) -> Bool {
  every streams: Streams {
    if @is_reading(streams) { events.is_prefix_of(earlier + @rest_of_report(streams)) }
  }
}

// A stretch whose end hasn't been found yet. The next search takes `span` bytes of each stream. The
// first `scanned` places have been tried as the end of a plain loss or addition. `bits` has
// those that differ in the bytes that have been dropped.
type OpenStretch {
  start: Point,
  span: Size,
  scanned: Size = 0,
  is_hurried: Bool = false,
  bits: BitCount = 0,
}

// A search starts by trying only a few places in each stream, since most damage is short. It takes
// the larger number if their bytes are already there.
const least_first_reach = 4
const most_first_reach = 32

// Scanning for a plain loss or addition is about this many times quicker than searching.
const scan_ratio = 16
const min_scan_size = 2048

pub const max_bytes_per_event = 32

pub fn Comparer.new(options: Options, first_capacity: Size, second_capacity: Size) -> Comparer {
  require first_capacity >= options.window, second_capacity >= options.window
  claim result.searcher.match_size() == options.match_size, result.options == options
  claim every streams: Streams {
    result.is_reading(streams)
      and result.rest_of_report(streams) == streams.report_from(options, origin)
  }

  Comparer {
    first: Ring.new(first_capacity),
    second: Ring.new(second_capacity),
    options,
    searcher: Searcher.new(options.window, options.match_size),
  }
}

// Starts again at these offsets, outside any stretch. What follows depends on nothing but them.
pub fn Comparer.restart(edit self, at: Point) {
  claim @position() == at, @is_outside_stretch(), @options == old @options
  claim every streams: Streams {
    if streams.has(at) {
      @is_reading(streams) and @rest_of_report(streams) == streams.report_from(@options, at)
    }
  }

  @first.restart(at.first)
  @second.restart(at.second)
  @open = none
}

// An `until` that no stream reaches.
pub const to_the_end: Size = Size.largest()

// Compares as far as the buffered bytes allow. Returns the stream that it needs more of, whose ring
// then has room. It returns none once it has reported the end, or as soon as it's outside a stretch
// and has come to `until` in the first stream.
pub fn Comparer.advance<S: Sink>(edit self, until: Size, edit sink: S) -> Side? {
  // Whatever is buffered, it reports the next events of the one report that the rules give.
  claim every streams: Streams {
    if (old self).is_reading(streams) {
      whole = (old sink).events() + (old self).rest_of_report(streams)
      if fails {
        sink.events().is_prefix_of(whole)
      } else if result is none and @first.offset < until {
        @is_reading(streams) and streams.have_ended(@position()) and sink.events() == whole
      } else {
        @is_reading(streams) and sink.events() + @rest_of_report(streams) == whole
      }
    }
  }

  claim if succeeds {
    @first.offset >= old @first.offset and @second.offset >= old @second.offset
  }

  claim if succeeds and result is none { @is_outside_stretch() }
  claim if succeeds and result is some(side) { @has_room(side) }
  claim @options == old @options

  loop {
    invariant @follows(old self, (old sink).events(), sink.events())

    if @open is some(open) {
      wanted = if open.is_hurried { open.span } else { @scan_size(open.span) }
      @straighten(wanted)
      if @short_side(wanted) is some(side) { return side }
      @search(open, edit sink)
    } else if @first.offset >= until {
      return none
    } else if @short_side(1) is some(side) {
      return side
    } else if @first.size == 0 and @second.size == 0 {
      sink.put(:ended(@position()))
      return none
    } else if not @skip_equal_bytes(until - @first.offset, edit sink) {
      @open_stretch(edit sink)
    }
  }
}

inline fn Comparer.straighten(edit self, size: Size) {
  claim @follows(old self, [], []), @open == old @open
  claim @first.straight_size() >= size, @second.straight_size() >= size

  @first.straighten(size)
  @second.straighten(size)
}

// Whether the bytes that it's waiting for are only to scan, which may show a quicker way to search.
pub fn Comparer.is_looking_ahead(self) -> Bool {
  @open is some(open) and @short_side(open.span) is none
}

// Has it ask for no more than it needs, until this stretch ends.
pub fn Comparer.hurry(edit self) {
  claim @follows(old self, [], [])

  if edit @open is some(open) { open.is_hurried = true }
}

pub fn Comparer.position(self) -> Point { Point { first: @first.offset, second: @second.offset } }

// How much further the first stream has moved on than the second.
fn Comparer.lead_since(self, start: Point) -> Int {
  (@first.offset - start.first) - (@second.offset - start.second)
}

// Returns a stream that has fewer than `size` bytes buffered and may have more to come. If both do,
// it's the one that's further behind.
fn Comparer.short_side(self, size: Size) -> Side? {
  is_first_short = @first.size < size and not @first.is_closed
  is_second_short = @second.size < size and not @second.is_closed
  if is_first_short and not (is_second_short and @second.size < @first.size) { return :first }
  if is_second_short { :second } else { none }
}

// Stops at a multiple of the interval, and reports that. Returns false if there were none.
fn Comparer.skip_equal_bytes<S: Sink>(edit self, limit: Size, edit sink: S) -> Bool {
  // Both streams move on by the same bytes.
  claim (old @first).contents()[..@first.offset - old @first.offset]
    == (old @second).contents()[..@second.offset - old @second.offset]
  claim if old @open is none {
    if succeeds {
      @follows(old self, (old sink).events(), sink.events())
    } else {
      (old self).leads_to((old sink).events(), sink.events())
    }
  }

  claim @open == old @open
  claim fails
    or result
    or limit == 0
    or @first.size == 0
    or @second.size == 0
    or @first.contents()[0] != @second.contents()[0]
  claim fails or result or (@first.size == old @first.size and @second.size == old @second.size)

  multiple = @options.next_multiple(@first.offset)
  first = @first.front().first_items(min(limit, multiple - @first.offset))
  count = shortcuts.equal_count(first, @second.front())
  prove every streams: Streams {
    if @is_reading(streams) {
      to = Point { first: @first.offset + count, second: @second.offset + count }
      streams.has(to)
        and streams.report_from(@options, @position())
          == rules.progress(@options, @position(), to) + streams.report_from(@options, to)
    }
  } by {
    equal_bytes_are_passed(streams, @options, @position(), count)
  }

  @first.skip(count)
  @second.skip(count)
  if @first.offset == multiple { sink.put(:reached(@position())) }
  count > 0
}

// How many bytes hold the runs that start at the first `reach` places, if the window allows.
fn Comparer.span_for(self, reach: Size) -> Size {
  min(reach + @searcher.match_size() - 1, @options.window)
}

// Both streams go on with an equal run, or are equal from here to their ends.
spec fn Comparer.is_at_equal_bytes(self) -> Bool {
  (first, second) = (@first.contents(), @second.contents())
  have_equal_runs_at(first, second, origin, @searcher.match_size())
    or (@first.is_closed and @second.is_closed and first == second)
}

spec fn Comparer.is_at_difference(self) -> Bool {
  if @first.size == 0 { return @first.is_closed and @second.size > 0 }
  if @second.size == 0 { @second.is_closed } else { @first.contents()[0] != @second.contents()[0] }
}

// By the rules, a look at the whole windows passes over this much, and does or doesn't end there.
spec fn Comparer.is_next_look(self, start: Point, counts: Point, ends: Bool) -> Bool {
  opaque
  every streams: Streams {
    if @is_reading(streams) {
      look = streams.look(@options, start, @position())
      look.ends == ends
        and look.to.first == @first.offset + counts.first
        and look.to.second == @second.offset + counts.second
    }
  }
}

// How many bytes can be examined in both streams without reading any more.
fn Comparer.ready_size(self) -> Size {
  min(min(@first.front().size, @second.front().size), @options.window)
}

// Starts a stretch at a difference, and ends it at once if it's only one byte.
fn Comparer.open_stretch<S: Sink>(edit self, edit sink: S) {
  proved require @open is none, @is_at_difference()
  claim if succeeds and @open is none { @is_at_equal_bytes() }
  claim if succeeds {
    @follows(old self, (old sink).events(), sink.events())
  } else {
    (old self).leads_to((old sink).events(), sink.events())
  }

  (start, ready) = (@position(), @ready_size())
  span = ready.clamp(@span_for(least_first_reach), @span_for(most_first_reach))
  open = OpenStretch { start, span }
  @open = open
  prove @follows(old self, [], [])
  (first, second) = (@first.front()[..ready], @second.front()[..ready])
  if shortcuts.after_one_byte(first, second, @searcher.match_size()) is some(point) {
    prove @is_next_look(start, point, true) by {
      nearest_in_span_is_next(self, start, first, second, ready, point)
    }

    @close_stretch(open, point, edit sink)
  }
}

fn Comparer.scan_size(self, span: Size) -> Size {
  min(max(scan_ratio * span, min_scan_size), @options.window)
}

// Chooses the next span, after a search has found nothing. Any larger one gives the same answer in
// the end. It's only more than doubled if the bytes are already there.
fn Comparer.widened(self, open: OpenStretch) -> OpenStretch {
  claim result.start == open.start, result.bits == open.bits

  match_size = @searcher.match_size()
  reach = open.span - match_size + 1
  size = min(@scan_size(open.span), @ready_size())
  (first, second) = (@first.front()[..size], @second.front()[..size])
  span = if shortcuts.likely_shift(first, second, match_size, open.scanned) is some(shift) {
    @span_for(shift + 1)
  } else if size == @options.window {
    @span_for(4 * reach)
  } else {
    @span_for(2 * reach)
  }

  OpenStretch { ..open, span, scanned: max(size - match_size + 1, open.scanned) }
}

// Searches one span, and then either ends the stretch or sets up the next search.
fn Comparer.search<S: Sink>(edit self, open: OpenStretch, edit sink: S) {
  proved require @open == open, @short_side(open.span) is none
  proved require @first.straight_size() >= open.span, @second.straight_size() >= open.span
  claim if succeeds and @open is none { @is_at_equal_bytes() }
  claim if succeeds {
    @follows(old self, (old sink).events(), sink.events())
  } else {
    (old self).leads_to((old sink).events(), sink.events())
  }

  (first, second) = (@first.front().first_items(open.span), @second.front().first_items(open.span))
  (has_first_ended, has_second_ended) = (first.size < open.span, second.size < open.span)
  have_both_ended = has_first_ended and has_second_ended
  can_widen = open.span < @options.window and not have_both_ended
  reach = open.span - @searcher.match_size() + 1

  if @searcher.nearest(first, second, @lead_since(open.start)) is some(point) {
    if can_widen and point.distance() >= reach {
      // A nearer point could lie beyond the span in one stream, and early in the other.
      @open = OpenStretch { ..open, span: @span_for(point.distance() + 1) }
    } else {
      proof nearest_in_span_is_next(self, open.start, first, second, open.span, point)
      @close_stretch(open, point, edit sink)
    }
  } else if have_both_ended {
    // Bytes that agree right to the end of both streams are convincing, however few they are.
    tail = first.common_suffix(second).size
    ending = Point { first: first.size - tail, second: second.size - tail }
    proof equal_tail_is_next(self, open.start, first, second, open.span, ending)
    @close_stretch(open, ending, edit sink)
  } else if can_widen {
    @open = @widened(open)
  } else {
    // Moving on by half keeps in view any agreement that's shifted by up to the other half. What's
    // left of a stream that has ended stays, since it may yet turn up in the other.
    step = reach.ceil_div(2)
    counts = Point {
      first: if has_first_ended { 0 } else { step },
      second: if has_second_ended { 0 } else { step },
    }

    proof half_window_is_next(self, open.start, first, second, counts)
    @drift(open, counts, edit sink)
  }
}

inline fn Comparer.close_stretch<S: Sink>(edit self, open: OpenStretch, rest: Point, edit sink: S) {
  proved require @open == open, @is_next_look(open.start, rest, true)
  claim if succeeds { @first.contents() == (old @first).contents()[rest.first..] }
  claim if succeeds {
    @second.contents() == (old @second).contents()[rest.second..]
  }

  claim if succeeds {
    @follows(old self, (old sink).events(), sink.events())
  } else {
    (old self).leads_to((old sink).events(), sink.events())
  }

  proof looks_are_reported(self, open.start)
  bits = open.bits + @bits_in(rest)
  proof bits_are_counted(self, open, rest, true, bits)
  is_adrift = @position() != open.start
  @pass_over(rest, edit sink)
  @open = none
  (start, end) = (open.start, @position())
  var stretch = Stretch { start, end }
  if @options.reports_totals and stretch.has_equal_sizes() { stretch.bits = bits }
  stretch.is_hidden = @options.hides(stretch) and not is_adrift
  sink.put(:differs(stretch))
  if end.first >= @options.next_multiple(start.first) { sink.put(:reached(end)) }
}

// Moves on through a stretch whose end isn't in the windows.
fn Comparer.drift<S: Sink>(edit self, open: OpenStretch, counts: Point, edit sink: S) {
  proved require @open == open, @is_next_look(open.start, counts, false)
  claim if succeeds { @open is not none }
  claim if succeeds {
    @follows(old self, (old sink).events(), sink.events())
  } else {
    (old self).leads_to((old sink).events(), sink.events())
  }

  proof looks_are_reported(self, open.start)
  if @position() == open.start { sink.put(:adrift(open.start)) }
  bits = open.bits + @bits_in(counts)
  proof bits_are_counted(self, open, counts, false, bits)
  @pass_over(counts, edit sink)
  @open = OpenStretch { ..open, bits }
}

// Counts the bits that differ in bytes that are about to be dropped. A stretch only ends with equal
// sizes if both streams have moved alike at every step, so no byte has to be kept for its partner.
fn Comparer.bits_in(self, counts: Point) -> BitCount {
  claim if @options.reports_totals and counts.first == counts.second {
    counts.first <= @first.size
      and counts.first <= @second.size
      and result == flips.flipped_bits(
        @first.contents()[..counts.first],
        0,
        @second.contents()[..counts.first],
        0,
        counts.first,
      )
  }

  if not @options.reports_totals or counts.first != counts.second { return 0 }
  flips.count(@first.front()[..counts.first], @second.front()[..counts.second])
}

// Drops bytes that belong to the open stretch. The new ones are reported now, ahead of the stretch
// itself, since there may be too many to keep until it ends.
fn Comparer.pass_over<S: Sink>(edit self, counts: Point, edit sink: S) {
  proved require @open is not none
  claim if succeeds {
    @first.has_skipped(old @first, counts.first) and @second.has_skipped(old @second, counts.second)
  }

  claim if succeeds { @open == old @open and @options == old @options }
  claim if fails { @options.reports_bytes }
  claim counts.second <= old @second.size or not @options.reports_bytes
  claim every streams: Streams {
    if (old self).is_reading(streams) and counts.second <= old @second.size {
      all = (old sink).events()
        + streams.new_bytes(old @options, old @second.offset, old @second.offset + counts.second)
      if succeeds { sink.events() == all } else { sink.events().is_prefix_of(all) }
    }
  }

  if @options.reports_bytes {
    put_bytes(@second.offset, @second.front()[..counts.second], edit sink)
  }

  @first.skip(counts.first)
  @second.skip(counts.second)
}

inline fn put_bytes<S: Sink>(offset: Size, added: [u8], edit sink: S) {
  spec all = (old sink).events() + bytes_events(offset, added)
  require offset + added.size <= Size.largest()
  claim if succeeds { sink.events() == all } else { sink.events().is_prefix_of(all) }

  var at: Size = 0
  while at < added.size {
    invariant at <= added.size, sink.events() + bytes_events(offset + at, added[at..]) == all

    piece = added[at..].first_items(max_bytes_per_event)
    sink.put(:new_bytes(offset + at, piece.list()))
    at += piece.size
  }
}
