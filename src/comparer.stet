// Walks two streams in step, and finds its place again after each difference. It reads nothing
// itself: its caller fills the rings, and is told which stream it's waiting for.
//
// The events don't depend on how the input arrives. What's buffered can change the spans that are
// searched, but a stretch only ends at the point that a search of the whole window would find.
import ./ring { Ring, WindowSize }
import ./search { Point, Searcher, agrees_at }
import ./shortcuts

pub type Side = first | second

// The bytes from `start` to `end` in the first stream became those in the second.
pub data Stretch { start: Point, end: Point }
  where start.first <= end.first, start.second <= end.second

pub type Event =
  | differs(Stretch)
  | adrift(Point)  // The stretch that starts here doesn't end within the window.
  | new_bytes(offset: Size, bytes: List<u8>)  // Part of the second stream in the next stretch.
  | ended(sizes: Point)

pub data Options { window: WindowSize, match_size: WindowSize, reports_bytes: Bool }
  where match_size <= window

pub type Comparer {
  pub first: Ring,
  pub second: Ring,
  options: Options,
  searcher: Searcher,
  open: OpenStretch? = none,
} where (open?.span else 0) <= options.window

// A stretch whose end hasn't been found yet. The next search takes `span` bytes of each stream. The
// first `scanned` places have been tried as the end of a plain loss or addition.
type OpenStretch { start: Point, span: Size, scanned: Size = 0, is_hurried: Bool = false }

// A search starts by trying only a few places in each stream, since most damage is short. It takes
// the larger number if their bytes are already there.
const least_first_reach = 4
const most_first_reach = 32

// Scanning for a plain loss or addition is about this many times quicker than searching.
const scan_ratio = 16
const min_scan_size = 2048

pub const max_bytes_per_event = 32

pub fn Comparer.new(options: Options, first_capacity: Size, second_capacity: Size) -> Comparer {
  require first_capacity >= options.window, second_capacity >= options.window
  claim result.searcher.match_size() == options.match_size

  Comparer {
    first: Ring.new(first_capacity),
    second: Ring.new(second_capacity),
    options,
    searcher: Searcher.new(options.window, options.match_size),
  }
}

// Starts again at these offsets, outside any stretch. What follows depends on nothing but them.
pub fn Comparer.restart(edit self, at: Point) {
  @first.restart(at.first)
  @second.restart(at.second)
  @open = none
}

// An `until` that no stream reaches.
pub const to_the_end: Size = Size.largest()

// Compares as far as the buffered bytes allow. Returns the stream that it needs more of, whose ring
// then has room. It returns none once it has reported the end, or as soon as it's outside a stretch
// and has come to `until` in the first stream.
pub fn Comparer.advance<E>(edit self, until: Size, report: fn(Event) fails E) -> Side? {
  loop {
    if @open is some(open) {
      wanted = if open.is_hurried { open.span } else { @scan_size(open.span) }
      @first.straighten(wanted)
      @second.straighten(wanted)
      if @short_side(wanted) is some(side) { return side }
      @search(open, report)
    } else if @first.offset >= until {
      return none
    } else if @short_side(1) is some(side) {
      return side
    } else if @first.size == 0 and @second.size == 0 {
      report(:ended(@position()))
      return none
    } else if not @skip_equal_bytes(until - @first.offset) {
      @open_stretch(report)
    }
  }
}

// Whether the bytes that it's waiting for are only to scan, which may show a quicker way to search.
pub fn Comparer.is_looking_ahead(self) -> Bool {
  @open is some(open) and @short_side(open.span) is none
}

// Has it ask for no more than it needs, until this stretch ends.
pub fn Comparer.hurry(edit self) {
  if edit @open is some(open) { open.is_hurried = true }
}

pub fn Comparer.position(self) -> Point { Point { first: @first.offset, second: @second.offset } }

// Returns a stream that has fewer than `size` bytes buffered and may have more to come. If both do,
// it's the one that's further behind.
fn Comparer.short_side(self, size: Size) -> Side? {
  is_first_short = @first.size < size and not @first.is_closed
  is_second_short = @second.size < size and not @second.is_closed
  if is_first_short and not (is_second_short and @second.size < @first.size) { return :first }
  if is_second_short { :second } else { none }
}

// Returns false if there were none.
fn Comparer.skip_equal_bytes(edit self, limit: Size) -> Bool {
  // Both streams move on by the same bytes.
  claim (old @first).contents()[..@first.offset - old @first.offset]
    == (old @second).contents()[..@second.offset - old @second.offset]

  count = shortcuts.equal_count(@first.front().first_items(limit), @second.front())
  @first.skip(count)
  @second.skip(count)
  count > 0
}

// How many bytes hold the runs that start at the first `reach` places, if the window allows.
fn Comparer.span_for(self, reach: Size) -> Size {
  min(reach + @searcher.match_size() - 1, @options.window)
}

// Both streams go on with an equal run, or are equal from here to their ends.
spec fn Comparer.is_at_agreement(self) -> Bool {
  (first, second) = (@first.contents(), @second.contents())
  agrees_at(first, second, Point { first: 0, second: 0 }, @searcher.match_size())
    or (@first.is_closed and @second.is_closed and first == second)
}

// How many bytes can be examined in both streams without reading any more.
fn Comparer.ready_size(self) -> Size {
  min(min(@first.front().size, @second.front().size), @options.window)
}

// Starts a stretch at a difference, and ends it at once if it's only one byte.
fn Comparer.open_stretch<E>(edit self, report: fn(Event) fails E) {
  claim if succeeds and @open is none { @is_at_agreement() }

  (start, ready) = (@position(), @ready_size())
  span = ready.clamp(@span_for(least_first_reach), @span_for(most_first_reach))
  @open = OpenStretch { start, span }
  (first, second) = (@first.front()[..ready], @second.front()[..ready])
  if shortcuts.after_one_byte(first, second, @searcher.match_size()) is some(point) {
    @close_stretch(start, point, report)
  }
}

fn Comparer.scan_size(self, span: Size) -> Size {
  min(max(scan_ratio * span, min_scan_size), @options.window)
}

// Chooses the next span, after a search has found nothing. Any larger one gives the same answer in
// the end. It's only more than doubled if the bytes are already there.
fn Comparer.widened(self, open: OpenStretch) -> OpenStretch {
  match_size = @searcher.match_size()
  reach = open.span - match_size + 1
  size = min(@scan_size(open.span), @ready_size())
  (first, second) = (@first.front()[..size], @second.front()[..size])
  span = if shortcuts.likely_shift(first, second, match_size, open.scanned) is some(shift) {
    @span_for(shift + 1)
  } else if size == @options.window {
    @span_for(4 * reach)
  } else {
    @span_for(2 * reach)
  }

  OpenStretch { ..open, span, scanned: max(size - match_size + 1, open.scanned) }
}

// Searches one span, and then either ends the stretch or sets up the next search.
fn Comparer.search<E>(edit self, open: OpenStretch, report: fn(Event) fails E) {
  proved require @open is not none, @short_side(open.span) is none
  proved require @first.straight_size() >= open.span, @second.straight_size() >= open.span
  claim if succeeds and @open is none { @is_at_agreement() }

  (first, second) = (@first.front().first_items(open.span), @second.front().first_items(open.span))
  (has_first_ended, has_second_ended) = (first.size < open.span, second.size < open.span)
  have_both_ended = has_first_ended and has_second_ended
  can_widen = open.span < @options.window and not have_both_ended
  reach = open.span - @searcher.match_size() + 1

  if @searcher.nearest(first, second) is some(point) {
    if can_widen and point.distance() >= reach {
      // A nearer point could lie beyond the span in one stream, and early in the other.
      @open = OpenStretch { ..open, span: @span_for(point.distance() + 1) }
    } else {
      @close_stretch(open.start, point, report)
    }
  } else if have_both_ended {
    // Bytes that agree right to the end of both streams are convincing, however few they are.
    tail = first.common_suffix(second).size
    ending = Point { first: first.size - tail, second: second.size - tail }
    @close_stretch(open.start, ending, report)
  } else if can_widen {
    @open = @widened(open)
  } else {
    if @position() == open.start { report(:adrift(open.start)) }

    // Moving on by half keeps in view any agreement that's shifted by up to the other half. What's
    // left of a stream that has ended stays, since it may yet turn up in the other.
    step = reach.ceil_div(2)
    counts = Point {
      first: if has_first_ended { 0 } else { step },
      second: if has_second_ended { 0 } else { step },
    }

    @pass_over(counts, report)
  }
}

fn Comparer.close_stretch<E>(edit self, start: Point, rest: Point, report: fn(Event) fails E) {
  proved require @open is not none
  claim if succeeds { @first.contents() == (old @first).contents()[rest.first..] }
  claim if succeeds {
    @second.contents() == (old @second).contents()[rest.second..]
  }

  @pass_over(rest, report)
  @open = none
  report(:differs(Stretch { start, end: @position() }))
}

// Drops bytes that belong to the open stretch. The new ones are reported now, ahead of the stretch
// itself, since there may be too many to keep until it ends.
fn Comparer.pass_over<E>(edit self, counts: Point, report: fn(Event) fails E) {
  proved require @open is not none

  if @options.reports_bytes {
    added = @second.front()[..counts.second]
    for at in 0..added.size by max_bytes_per_event {
      report(:new_bytes(@second.offset + at, added[at..].first_items(max_bytes_per_event).list()))
    }
  }

  @first.skip(counts.first)
  @second.skip(counts.second)
}
