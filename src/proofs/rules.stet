// The inductions behind the lemmas in rules.stet.
part of rules

proof fn rest_rebuilds_second(
  streams: Streams,
  options: Options,
  at: Point,
  used: Int,
  built: [u8],
) {
  require options.reports_bytes, streams.has(at), 0 <= used <= at.first
  require built + streams.first[used..at.first] == streams.second[..at.second]
  decreases streams.first.size + streams.second.size - at.first - at.second
  claim applied(streams.first, streams.report_from(options, at), used, built, []) == streams.second

  if streams.have_equal_bytes(at) {
    rest_rebuilds_second(
      streams,
      options,
      Point { first: at.first + 1, second: at.second + 1 },
      used,
      built,
    )
  } else if not streams.have_ended(at) {
    end = streams.stretch_end(options, at, at)
    stretch_applies(streams, options, at, at, used, built, streams.report_from(options, end))
    rest_rebuilds_second(streams, options, end, end.first, streams.second[..end.second])
  }
}

proof fn stretch_applies(
  streams: Streams,
  options: Options,
  start: Point,
  at: Point,
  used: Int,
  built: [u8],
  rest: [Event],
) {
  require options.reports_bytes,
    streams.has(at),
    0 <= used <= start.first <= at.first,
    start.second <= at.second
  require built + streams.first[used..start.first] == streams.second[..start.second]

  spec end = streams.stretch_end(options, start, at)

  decreases streams.first.size + streams.second.size - at.first - at.second

  claim applied(
    streams.first,
    streams.stretch_events(options, start, at) + rest,
    used,
    built,
    streams.second[start.second..at.second],
  ) == applied(streams.first, rest, end.first, streams.second[..end.second], [])

  look = streams.look(options, start, at)
  (added, more) =
    (streams.second[start.second..at.second], streams.second[at.second..look.to.second])
  if look.ends {
    tail = [
      Event.differs(as_reported(options, streams.stretch(options, start, look.to), at != start)),
    ]
      + progress(options, start, look.to)
      + rest
    bytes_apply(streams.first, at.second, more, tail, used, built, added)
    prove built + streams.first[used..start.first] + (added + more) == streams.second[..end.second]
  } else {
    tail = streams.stretch_events(options, start, look.to) + rest
    bytes_apply(streams.first, at.second, more, tail, used, built, added)
    stretch_applies(streams, options, start, look.to, used, built, rest)
  }
}

proof fn bytes_apply(
  first: [u8],
  offset: Int,
  bytes: [u8],
  rest: [Event],
  used: Int,
  built: [u8],
  added: [u8],
) {
  require 0 <= used <= first.size, 0 <= offset, offset + bytes.size <= 1 << 56
  decreases bytes.size
  claim applied(first, bytes_events(offset, bytes) + rest, used, built, added)
    == applied(first, rest, used, built, added + bytes)

  if bytes.size > 0 {
    size = min(bytes.size, max_bytes_per_event)
    bytes_apply(first, offset + size, bytes[size..], rest, used, built, added + bytes[..size])
  }
}

proof fn only_equal_rests_pass(streams: Streams, options: Options, at: Point) {
  require streams.has(at)
  decreases streams.first.size + streams.second.size - at.first - at.second
  claim (streams.first[at.first..] == streams.second[at.second..])
    == not streams.report_from(options, at).any(event => event is :differs(_))

  if streams.have_equal_bytes(at) {
    only_equal_rests_pass(streams, options, Point { first: at.first + 1, second: at.second + 1 })
  } else if not streams.have_ended(at) {
    stretch_is_reported(streams, options, at, at)
  }
}

// What a stretch that began at `start`, and has got to `at`, has after any adrift line and bytes.
spec fn last_events(streams: Streams, options: Options, start: Point, at: Point) -> [Event] {
  require streams.has(at), start.first <= at.first, start.second <= at.second

  end = streams.stretch_end(options, start, at)
  is_adrift = at != start or not streams.look(options, start, at).ends
  [Event.differs(as_reported(options, streams.stretch(options, start, end), is_adrift))]
    + progress(options, start, end)
}

proof fn stretch_is_reported(streams: Streams, options: Options, start: Point, at: Point) {
  require streams.has(at), start.first <= at.first, start.second <= at.second

  spec events = streams.stretch_events(options, start, at)
  spec last = last_events(streams, options, start, at)

  decreases streams.first.size + streams.second.size - at.first - at.second

  claim events.size >= last.size, events[events.size - last.size..] == last
  claim every k in 0..events.size - last.size { events[k] is :adrift(_) | :new_bytes(_, _) }

  look = streams.look(options, start, at)
  if not look.ends { stretch_is_reported(streams, options, start, look.to) }
}

// A stretch that has moved on in only one stream never ends with equal sizes. Such an end would
// have been in the windows already.
pub proof fn only_even_steps_end_even(streams: Streams, options: Options, start: Point, at: Point) {
  require streams.has(at)

  spec look = streams.look(options, start, at)
  spec end = streams.stretch_end(options, start, at)

  claim if is_even(start, at) and is_even(at, end) { is_even(at, look.to) }

  stretch_ends_in_agreement(streams, options, start, at)
  if is_even(start, at) and is_even(at, end) and not look.ends {
    (first, second) = (
      window_at(streams.first, at.first, options.window),
      window_at(streams.second, at.second, options.window),
    )
    size = end.first - at.first
    prove not are_equal_runs(first, size, second, size, options.match_size)
  }
}

proof fn stretch_ends_in_agreement(streams: Streams, options: Options, start: Point, at: Point) {
  require streams.has(at)

  spec end = streams.stretch_end(options, start, at)

  decreases streams.first.size + streams.second.size - at.first - at.second

  claim are_equal_runs(streams.first, end.first, streams.second, end.second, options.match_size)
    or streams.first.size - end.first == streams.second.size - end.second

  look = streams.look(options, start, at)
  if not look.ends { stretch_ends_in_agreement(streams, options, start, look.to) }
}

proof fn rest_shows_shifts(streams: Streams, options: Options, at: Point) {
  require streams.has(at), options.match_size > 1
  decreases streams.first.size + streams.second.size - at.first - at.second
  claim every event in streams.report_from(options, at) {
    if event is :differs(Stretch { start, end, .. }) and not is_even(start, end) {
      streams.shows_shift(end, options.match_size)
    }
  }

  if streams.have_equal_bytes(at) {
    rest_shows_shifts(streams, options, Point { first: at.first + 1, second: at.second + 1 })
  } else if not streams.have_ended(at) {
    stretch_is_reported(streams, options, at, at)
    stretch_shows_shift(streams, options, at, at)
    rest_shows_shifts(streams, options, streams.stretch_end(options, at, at))
  }
}

proof fn stretch_shows_shift(streams: Streams, options: Options, start: Point, at: Point) {
  require streams.has(at), options.match_size > 1

  spec end = streams.stretch_end(options, start, at)

  decreases streams.first.size + streams.second.size - at.first - at.second

  claim is_even(start, end) or streams.shows_shift(end, options.match_size)

  look = streams.look(options, start, at)
  if not look.ends { stretch_shows_shift(streams, options, start, look.to) }
}

proof fn rest_adds_up(streams: Streams, options: Options, at: Point, head: [Event], end: Point) {
  require streams.has(at), head.is_prefix_of(streams.report_from(options, at))
  require head.last() is some(:reached(point) | :ended(point)) and point == end
  decreases streams.first.size + streams.second.size - at.first - at.second
  claim accounts_for(tally_of(head), at, end)

  if streams.have_equal_bytes(at) {
    next = Point { first: at.first + 1, second: at.second + 1 }
    events = progress(options, at, next)
    if head.size > events.size {
      rest_adds_up(streams, options, next, head[events.size..], end)
    }
  } else if not streams.have_ended(at) {
    stretch_is_reported(streams, options, at, at)
    next = streams.stretch_end(options, at, at)
    events = streams.stretch_events(options, at, at)
    last = last_events(streams, options, at, at)
    only_stretches_count(events[..events.size - last.size])
    prove accounts_for(tally_of(events), at, next)
    totals.tallies_join(events, head[events.size..])
    if head.size > events.size {
      rest_adds_up(streams, options, next, head[events.size..], end)
    }
  }
}

proof fn only_stretches_count(events: [Event]) {
  require every event in events { event is not :differs(_) }
  decreases events.size
  claim tally_of(events) == tally_of([])

  if events.size > 0 { only_stretches_count(events[..events.size - 1]) }
}

proof fn rest_only_hides(streams: Streams, options: Options, at: Point) {
  spec plain = Options { ..options, min_size: none }

  require streams.has(at)
  decreases streams.first.size + streams.second.size - at.first - at.second

  claim only_hides(streams.report_from(options, at), streams.report_from(plain, at), options, false)

  if streams.have_equal_bytes(at) {
    next = Point { first: at.first + 1, second: at.second + 1 }
    rest_only_hides(streams, options, next)
  } else if not streams.have_ended(at) {
    end = streams.stretch_end(options, at, at)
    stretch_only_hides(streams, options, at, at)
    stretch_is_reported(streams, plain, at, at)
    rest_only_hides(streams, options, end)
  }
}

proof fn stretch_only_hides(streams: Streams, options: Options, start: Point, at: Point) {
  spec plain = Options { ..options, min_size: none }

  require streams.has(at), start.first <= at.first, start.second <= at.second
  decreases streams.first.size + streams.second.size - at.first - at.second

  claim streams.stretch_end(options, start, at) == streams.stretch_end(plain, start, at)
  claim only_hides(
    streams.stretch_events(options, start, at),
    streams.stretch_events(plain, start, at),
    options,
    at != start,
  )

  look = streams.look(options, start, at)
  if not look.ends {
    stretch_only_hides(streams, options, start, look.to)
    warning: [Event] = if at == start { [Event.adrift(start)] } else { [] }
    head = warning + streams.new_bytes(options, at.second, look.to.second)
    hiding_joins(
      head,
      head,
      streams.stretch_events(options, start, look.to),
      streams.stretch_events(plain, start, look.to),
      options,
      at != start,
      true,
    )
  }
}

proof fn hiding_joins(
  events: [Event],
  all: [Event],
  more: [Event],
  all_more: [Event],
  options: Options,
  is_adrift: Bool,
  is_more_adrift: Bool,
) {
  require only_hides(events, all, options, is_adrift)
  require only_hides(more, all_more, options, is_more_adrift)
  require options.reports_bytes
    or is_more_adrift == if all.last() is some(event) { event is :adrift(_) } else { is_adrift }
  claim only_hides(events + more, all + all_more, options, is_adrift)
}

proof fn hiding_keeps_tally(events: [Event], all: [Event], options: Options, count: Int) {
  require only_hides(events, all, options, false), 0 <= count <= events.size, count <= all.size
  decreases count
  claim Tally { ..tally_of(events[..count]), hidden: 0 } == tally_of(all[..count])

  if count > 0 { hiding_keeps_tally(events, all, options, count - 1) }
}
