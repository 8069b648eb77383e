// Why each of the comparer's steps is the one that the rules give.
part of comparer

proof fn equal_bytes_are_passed(streams: Streams, options: Options, at: Point, count: Int) {
  require rules.are_equal_runs(streams.first, at.first, streams.second, at.second, count)
  require count == 0 or not rules.reaches_multiple(options, at.first, at.first + count - 1)

  spec to = Point { first: at.first + count, second: at.second + count }

  decreases count

  claim streams.report_from(options, at)
    == rules.progress(options, at, to) + streams.report_from(options, to)

  if count > 0 { equal_bytes_are_passed(streams, options, at, count - 1) }
}

proof fn bits_are_counted(
  comparer: Comparer,
  open: OpenStretch,
  counts: Point,
  ends: Bool,
  bits: Int,
) {
  spec options = comparer.options

  require comparer.open == open, comparer.is_next_look(open.start, counts, ends)
  require if options.reports_totals and counts.first == counts.second {
    counts.first <= comparer.first.size
      and counts.first <= comparer.second.size
      and bits
        == open.bits + flips.flipped_bits(
          comparer.first.contents()[..counts.first],
          0,
          comparer.second.contents()[..counts.first],
          0,
          counts.first,
        )
  }

  claim every streams: Streams {
    if comparer.is_reading(streams) {
      to = streams.look(options, open.start, comparer.position()).to
      if ends {
        streams.stretch(options, open.start, to).bits is none
          or streams.stretch(options, open.start, to).bits is some(count) and count == bits
      } else {
        has_counted(streams, options, open.start, to, bits)
      }
    }
  } by {
    rules.only_even_steps_end_even(streams, options, open.start, comparer.position())
    if options.reports_totals
        and counts.first == counts.second
        and rules.is_even(open.start, comparer.position()) {
      flips.flips_join(
        streams.first,
        open.start.first,
        streams.second,
        open.start.second,
        comparer.first.offset - open.start.first,
        comparer.first.contents()[..counts.first],
        comparer.second.contents()[..counts.first],
        counts.first,
      )
    }
  }
}

proof fn looks_are_reported(comparer: Comparer, start: Point) {
  require comparer.open?.start == start
  claim every streams: Streams {
    if comparer.is_reading(streams) {
      starts_with_look(streams, comparer.options, start, comparer.position())
    }
  }
}

// The rest of the report from inside a stretch is the events of one look, and then the rest again.
spec fn starts_with_look(streams: Streams, options: Options, start: Point, at: Point) -> Bool {
  require streams.has(at), start.first <= at.first, start.second <= at.second

  look = streams.look(options, start, at)
  new_bytes = streams.new_bytes(options, at.second, look.to.second)
  rest = streams.report_within(options, start, at)
  if look.ends {
    rest
      == new_bytes
        + [
          Event.differs(
            rules.as_reported(options, streams.stretch(options, start, look.to), at != start)
          ),
        ]
        + rules.progress(options, start, look.to)
        + streams.report_within(options, none, look.to)
  } else if at == start {
    rest == [Event.adrift(start)] + new_bytes + streams.report_within(options, start, look.to)
  } else {
    rest == new_bytes + streams.report_within(options, start, look.to)
  }
}

// These are the next `span` bytes of each stream, or all that's left of one that ends sooner.
spec fn Comparer.has_spans(self, first: [u8], second: [u8], span: Size) -> Bool {
  span <= @options.window and is_span(@first, first, span) and is_span(@second, second, span)
}

spec fn is_span(ring: Ring, bytes: [u8], span: Size) -> Bool {
  bytes == ring.contents()[..min(span, ring.size)] and (ring.size >= span or ring.is_closed)
}

proof fn span_is_window(ring: Ring, stream: [u8], bytes: [u8], span: Size) {
  require ring.holds(stream), is_span(ring, bytes, span)
  claim bytes == window_at(stream, ring.offset, span)
}

// Any nearer pair of runs would lie within the span.
spec fn is_certain(point: Point, size: Int, span: Int) -> Bool {
  point.first + point.second + size <= span
    or (point.first <= 1 and point.second <= 1 and size < span)
}

// The nearest point in a span is the nearest in the whole windows.
proof fn nearest_in_span_is_next(
  comparer: Comparer,
  start: Point,
  first: [u8],
  second: [u8],
  span: Size,
  point: Point,
) {
  spec options = comparer.options

  require comparer.has_spans(first, second, span),
    is_nearest(first, second, options.match_size, comparer.lead_since(start), point)
  require is_certain(point, options.match_size, span)
    or span == options.window
    or (first.size < span and second.size < span)

  claim comparer.is_next_look(start, point, true)

  prove every streams: Streams {
    if comparer.is_reading(streams) {
      look = streams.look(options, start, comparer.position())
      look.ends
        and look.to.first == comparer.first.offset + point.first
        and look.to.second == comparer.second.offset + point.second
    }
  } by {
    span_is_window(comparer.first, streams.first, first, span)
    span_is_window(comparer.second, streams.second, second, span)
    whole_first = window_at(streams.first, comparer.first.offset, options.window)
    whole_second = window_at(streams.second, comparer.second.offset, options.window)
    if is_certain(point, options.match_size, span) {
      certain_point_stays_nearest(
        whole_first,
        whole_second,
        first,
        second,
        options.match_size,
        comparer.lead_since(start),
        span,
        point,
      )
    }
  }
}

proof fn certain_point_stays_nearest(
  whole_first: [u8],
  whole_second: [u8],
  first: [u8],
  second: [u8],
  size: Size,
  lead: Int,
  span: Size,
  point: Point,
) {
  require first == whole_first[..min(span, whole_first.size)],
    second == whole_second[..min(span, whole_second.size)]
  require size > 0, is_nearest(first, second, size, lead, point), is_certain(point, size, span)
  claim is_nearest(whole_first, whole_second, size, lead, point)
}

proof fn equal_tail_is_next(
  comparer: Comparer,
  start: Point,
  first: [u8],
  second: [u8],
  span: Size,
  ending: Point,
) {
  spec options = comparer.options
  spec tail = first.common_suffix(second).size

  require comparer.has_spans(first, second, span),
    is_nearest(first, second, options.match_size, comparer.lead_since(start), none)
  require first.size < span, second.size < span
  require ending.first == first.size - tail, ending.second == second.size - tail

  claim comparer.is_next_look(start, ending, true)

  prove every streams: Streams {
    if comparer.is_reading(streams) {
      look = streams.look(options, start, comparer.position())
      look.ends
        and look.to.first == comparer.first.offset + ending.first
        and look.to.second == comparer.second.offset + ending.second
    }
  } by {
    span_is_window(comparer.first, streams.first, first, options.window)
    span_is_window(comparer.second, streams.second, second, options.window)
  }
}

proof fn half_window_is_next(
  comparer: Comparer,
  start: Point,
  first: [u8],
  second: [u8],
  counts: Point,
) {
  spec options = comparer.options
  spec half = (options.window - options.match_size + 2) / 2

  require comparer.has_spans(first, second, options.window),
    is_nearest(first, second, options.match_size, comparer.lead_since(start), none)
  require first.size == options.window or second.size == options.window
  require counts.first == if first.size < options.window { 0 } else { half }
  require counts.second == if second.size < options.window { 0 } else { half }

  claim comparer.is_next_look(start, counts, false)

  prove every streams: Streams {
    if comparer.is_reading(streams) {
      look = streams.look(options, start, comparer.position())
      not look.ends
        and look.to.first == comparer.first.offset + counts.first
        and look.to.second == comparer.second.offset + counts.second
    }
  } by {
    // The spans are the whole windows.
    span_is_window(comparer.first, streams.first, first, options.window)
    span_is_window(comparer.second, streams.second, second, options.window)
  }
}
