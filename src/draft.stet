// Keeps a leg's lines until it's known whether they're wanted.
import ./comparer { Event, Options, Sink }
import ./excerpt { Excerpt, Place, are_lines_of }
import ./point { Point }
import ./report
import ./rules { Streams }
import ./totals { Damage }

// The lines never outgrow `most_size`. As far as `whole`, they're all that the report has from
// `start` on.
pub type Draft {
  lines: Excerpt,
  most_size: Size,
  pub readonly options: Options,
  pub readonly start: Point,
  whole: Place,
  taken: ProofOnly<List<Event>> = proof_only([]),
  whole_taken: ProofOnly<List<Event>> = proof_only([]),
}
  claim @lines.is_of(@taken), @whole_taken.is_prefix_of(@taken)
  claim @whole.text_size <= @lines.text.size
  claim are_lines_of(@lines.text[..@whole.text_size], @lines.gaps, @whole.damage, @whole_taken)
  claim if @whole_taken.last() is some(event) {
    rules.resumes_at(@options, event, @whole.at)
  } else {
    @whole.at == @start
  }

pub type Full {}

// Reuses the memory of `lines`.
pub fn Draft.new(take lines: Excerpt, most_size: Size, options: Options, start: Point) -> Draft {
  claim result.start == start, result.options == options, result.events().size == 0

  lines.text.clear()
  lines.gaps.clear()
  lines.damage = Damage {}
  Draft {
    lines,
    most_size,
    options,
    start,
    whole: Place { text_size: 0, at: start, damage: Damage {} },
  }
}

pub Draft is Sink {
  spec fn events(self) -> [Event] { @taken }

  inline fn put(edit self, event: Event) fails Full {
    if event is not :ended(_) and @lines.size() > @most_size - report.max_line_size { fail Full {} }
    @lines.add(event)
    @taken = proof_only(@taken + [event])
    if resume_point(@options, event) is some(at) {
      (@whole, @whole_taken) = (@lines.place(at), proof_only(@taken))
    }
  }
}

// Where a comparer could start again after this event. One that started at the end of a stretch
// wouldn't know that the stretch has reached a multiple of the interval.
fn resume_point(options: Options, event: Event) -> Point? {
  claim if result is some(at) { rules.resumes_at(options, event, at) }

  match event {
    :reached(at) => at
    :differs(stretch) if stretch.end.first < options.next_multiple(stretch.start.first) =>
      stretch.end
    else => none
  }
}

pub fn Draft.into_excerpt(take self) -> Excerpt {
  claim result.is_of((old self).events())

  take @lines
}

// Drops the lines of a stretch that isn't whole. Returns the rest, and the point that they reach.
pub fn Draft.cut_short(take self) -> (Excerpt, Point) {
  claim every streams: Streams {
    if streams.has(old @start)
        and (old self).events().is_prefix_of(streams.report_from(old @options, old @start)) {
      result.0.is_between(streams, old @options, old @start, result.1)
    }
  }

  spec (options, start, events) = (@options, @start, @whole_taken)
  Draft { lines, whole, .. } = take self
  var whole_lines = lines
  whole_lines.text.truncate(whole.text_size)
  whole_lines.damage = whole.damage
  prove every streams: Streams {
    if streams.has(start) and events.is_prefix_of(streams.report_from(options, start)) {
      whole_lines.is_between(streams, options, start, whole.at)
    }
  } by {
    if events.size > 0 {
      rules.report_resumes(streams, options, start, events, whole.at)
    }

    excerpt.lines_are_between(whole_lines, events, streams, options, start, whole.at)
  }

  (whole_lines, whole.at)
}

// Takes the events on the way to a leg, which nobody wants.
pub type Discard { taken: ProofOnly<List<Event>> = proof_only([]) }

pub fn Discard.new() -> Discard { Discard {} }

pub Discard is Sink {
  spec fn events(self) -> [Event] { @taken }
  fn put(edit self, event: Event) { @taken = proof_only(@taken + [event]) }
}
