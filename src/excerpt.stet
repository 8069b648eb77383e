// Some of a report's lines, from a comparison that didn't know what came before them. A sofar line
// depends on that, so a *gap* is left for each.
import ./comparer { Event, Options }
import ./point { Point, origin }
import ./report { lines_of }
import ./rules { Streams }
import ./totals { Damage, Tally, tally_of }

// This much of the text covers the streams as far as `at`, and its stretches come to this damage.
pub data Place { text_size: Size, at: Point, damage: Damage }

// The text has no end line.
pub data Excerpt { text: Text, gaps: List<Place> = [], damage: Damage = Damage {} }

// Scratch space for an excerpt of up to this size. It's written to now, so that memory use doesn't
// grow later.
pub fn Excerpt.scratch(size: Size, has_gaps: Bool) -> Excerpt {
  gap = Place { text_size: size, at: origin, damage: Damage {} }
  gap_count = if has_gaps { size / report.max_line_size } else { 0 }
  Excerpt { text: " ".repeat(size), gaps: List.filled(gap_count, gap) }
}

// The text with a sofar line in each gap, if the stretches before it come to `before`.
spec fn filled_text(text: [u8], gaps: [Place], before: Tally) -> [u8] {
  decreases gaps.size

  gap = gaps.last() else return text
  size = min(gap.text_size, text.size)
  filled_text(text[..size], gaps[..gaps.size - 1], before)
    + report.line_of(:reached(gap.at), before.plus(gap.damage.tally()))
    + text[size..]
}

// Whatever came before, these are the lines of these events, and their damage.
pub spec fn are_lines_of(text: [u8], gaps: [Place], damage: Damage, events: [Event]) -> Bool {
  opaque
  damage.tally() == tally_of(events)
    and (gaps.last()?.text_size else 0) <= text.size
    and every before: Tally { filled_text(text, gaps, before) == lines_of(events, before) }
}

pub spec fn Excerpt.is_of(self, events: [Event]) -> Bool {
  are_lines_of(@text, @gaps, @damage, events)
}

// The text has just the lines that the report has between these points, and its stretches take the
// totals from `before` to `after`.
pub spec fn is_part_of_report(
  text: [u8],
  before: Tally,
  after: Tally,
  streams: Streams,
  options: Options,
  start: Point,
  end: Point,
) -> Bool {
  opaque
  if not streams.has(start) or not streams.has(end) { return false }
  (whole, rest) = (streams.report_from(options, start), streams.report_from(options, end))
  text + lines_of(rest, after) == lines_of(whole, before)
    and after.plus(tally_of(rest)) == before.plus(tally_of(whole))
}

// The same for an excerpt, whatever came before it.
pub spec fn Excerpt.is_between(
  self,
  streams: Streams,
  options: Options,
  start: Point,
  end: Point,
) -> Bool {
  every before: Tally {
    is_part_of_report(
      filled_text(@text, @gaps, before),
      before,
      before.plus(@damage.tally()),
      streams,
      options,
      start,
      end,
    )
  }
}

// These are the report's events between these points, with or without its end.
pub spec fn are_events_between(
  events: [Event],
  streams: Streams,
  options: Options,
  start: Point,
  end: Point,
) -> Bool {
  if not streams.has(start) or not streams.has(end) { return false }
  whole = streams.report_from(options, start)
  events + streams.report_from(options, end) == whole
    or (events == whole and streams.have_ended(end))
}

pub proof fn lines_are_between(
  lines: Excerpt,
  events: [Event],
  streams: Streams,
  options: Options,
  start: Point,
  end: Point,
) {
  require lines.is_of(events), are_events_between(events, streams, options, start, end)
  claim lines.is_between(streams, options, start, end)

  rest = streams.report_from(options, end)
  totals.tallies_join(events, rest)
  prove every before: Tally {
    is_part_of_report(
      filled_text(lines.text, lines.gaps, before),
      before,
      before.plus(lines.damage.tally()),
      streams,
      options,
      start,
      end,
    )
  } by {
    report.lines_join(events, rest, before)
  }
}

// The text is never larger than this once its gaps are filled. Hidden stretches count too.
pub fn Excerpt.size(self) -> Size {
  @text.size + @gaps.size * report.max_line_size + @damage.hidden * report.hidden_line_size
}

pub fn Excerpt.place(self, at: Point) -> Place {
  Place { text_size: @text.size, at, damage: @damage }
}

pub inline fn Excerpt.add(edit self, event: Event) {
  claim every events: List<Event> {
    if (old self).is_of(events) { @is_of(events + [event]) }
  }

  if event is :reached(at) {
    @gaps.push(@place(at))
  } else if event is not :ended(_) {
    report.add_event(edit @text, event, @damage)
    if event is :differs(stretch) { @damage.add(stretch) }
  }
}

// Replaces `text` with the excerpt and its sofar lines, given the damage before it.
pub fn Excerpt.fill(self, edit text: Text, before: Damage) {
  claim text == filled_text(@text, @gaps, before.tally())

  text.clear()
  var done: Size = 0
  for gap in @gaps {
    text.add(@text[done..gap.text_size])
    report.add_event(edit text, :reached(gap.at), before.plus(gap.damage))
    done = gap.text_size
  }

  text.add(@text[done..])
}
