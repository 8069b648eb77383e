// The inductions behind the lemmas in rules.stet.
part of rules

proof fn rest_rebuilds_second(
  streams: Streams,
  options: Options,
  at: Point,
  used: Int,
  built: [u8],
) {
  require options.reports_bytes, streams.has(at), 0 <= used <= at.first
  require built + streams.first[used..at.first] == streams.second[..at.second]
  decreases streams.first.size + streams.second.size - at.first - at.second
  claim applied(streams.first, streams.report_from(options, at), used, built, []) == streams.second

  if streams.have_equal_bytes(at) {
    rest_rebuilds_second(
      streams,
      options,
      Point { first: at.first + 1, second: at.second + 1 },
      used,
      built,
    )
  } else if not streams.have_ended(at) {
    end = streams.stretch_end(options, at)
    stretch_applies(streams, options, at, at, used, built, streams.report_from(options, end))
    rest_rebuilds_second(streams, options, end, end.first, streams.second[..end.second])
  }
}

proof fn stretch_applies(
  streams: Streams,
  options: Options,
  start: Point,
  at: Point,
  used: Int,
  built: [u8],
  rest: [Event],
) {
  require options.reports_bytes,
    streams.has(at),
    0 <= used <= start.first <= at.first,
    start.second <= at.second
  require built + streams.first[used..start.first] == streams.second[..start.second]

  spec end = streams.stretch_end(options, at)

  decreases streams.first.size + streams.second.size - at.first - at.second

  claim applied(
    streams.first,
    streams.stretch_events(options, start, at) + rest,
    used,
    built,
    streams.second[start.second..at.second],
  ) == applied(streams.first, rest, end.first, streams.second[..end.second], [])

  look = streams.look(options, at)
  (added, more) =
    (streams.second[start.second..at.second], streams.second[at.second..look.to.second])
  if look.ends {
    tail = [Event.differs(streams.stretch(options, start, look.to))] + rest
    bytes_apply(streams.first, at.second, more, tail, used, built, added)
    prove built + streams.first[used..start.first] + (added + more) == streams.second[..end.second]
  } else {
    tail = streams.stretch_events(options, start, look.to) + rest
    bytes_apply(streams.first, at.second, more, tail, used, built, added)
    stretch_applies(streams, options, start, look.to, used, built, rest)
  }
}

proof fn bytes_apply(
  first: [u8],
  offset: Int,
  bytes: [u8],
  rest: [Event],
  used: Int,
  built: [u8],
  added: [u8],
) {
  require 0 <= used <= first.size, 0 <= offset, offset + bytes.size <= 1 << 56
  decreases bytes.size
  claim applied(first, bytes_events(offset, bytes) + rest, used, built, added)
    == applied(first, rest, used, built, added + bytes)

  if bytes.size > 0 {
    size = min(bytes.size, max_bytes_per_event)
    bytes_apply(first, offset + size, bytes[size..], rest, used, built, added + bytes[..size])
  }
}

proof fn only_equal_rests_pass(streams: Streams, options: Options, at: Point) {
  require streams.has(at)
  decreases streams.first.size + streams.second.size - at.first - at.second
  claim (streams.first[at.first..] == streams.second[at.second..])
    == not streams.report_from(options, at).any(event => event is :differs(_))

  if streams.have_equal_bytes(at) {
    only_equal_rests_pass(streams, options, Point { first: at.first + 1, second: at.second + 1 })
  } else if not streams.have_ended(at) {
    stretch_is_reported(streams, options, at, at)
  }
}

proof fn stretch_is_reported(streams: Streams, options: Options, start: Point, at: Point) {
  require streams.has(at), start.first <= at.first, start.second <= at.second

  spec events = streams.stretch_events(options, start, at)

  decreases streams.first.size + streams.second.size - at.first - at.second

  claim events.size > 0,
    events[events.size - 1] is :differs(stretch) and stretch.end == streams.stretch_end(options, at)
  claim every k in 0..events.size - 1 { events[k] is not :differs(_) }

  look = streams.look(options, at)
  if not look.ends { stretch_is_reported(streams, options, start, look.to) }
}
