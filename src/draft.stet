// Keeps a leg's lines until it's known whether they're wanted.
import ./comparer { Event, Options, Sink }
import ./report { lines_of }
import ./rules { Streams }
import ./search { Point }
import ./totals { Damage }

// Some of a report's lines, with no end line, and what their stretches come to.
pub data Excerpt { text: Text, damage: Damage = Damage {} }

// The text never outgrows `most_size`. Its first `whole_size` bytes are whole stretches, which
// reach from `start` to `whole_end`.
pub type Draft {
  text: Text,
  damage: Damage = Damage {},
  most_size: Size,
  pub readonly start: Point,
  whole_end: Point,
  whole_size: Size = 0,
  taken: ProofOnly<List<Event>> = proof_only([]),
  whole: ProofOnly<List<Event>> = proof_only([]),
}
  claim @text == lines_of(@taken), @whole.is_prefix_of(@taken)
  claim @whole_size == lines_of(@whole).size, lines_of(@whole).is_prefix_of(@text)
  claim if @whole.last() is some(event) {
    event is :differs(stretch) and stretch.end == @whole_end
  } else {
    @whole_end == @start
  }

pub type Full {}

// Reuses the memory of `text`.
pub fn Draft.new(take text: Text, most_size: Size, start: Point) -> Draft {
  claim result.start == start, result.events().size == 0

  text.clear()
  Draft { text, most_size, start, whole_end: start }
}

pub Draft is Sink {
  spec fn events(self) -> [Event] { @taken }

  fn put(edit self, event: Event) fails Full {
    if event is not :ended(_) {
      if @text.size > @most_size - report.max_line_size { fail Full {} }
      report.add_event(edit @text, event)
    }

    proof report.lines_join(@taken, [event])
    @taken = proof_only(@taken + [event])
    if event is :differs(stretch) {
      @damage.add(stretch)
      (@whole_end, @whole_size, @whole) = (stretch.end, @text.size, proof_only(@taken))
    }
  }
}

// The text has just the lines that the report has between these points.
pub spec fn is_part_of_report(
  text: [u8],
  streams: Streams,
  options: Options,
  start: Point,
  end: Point,
) -> Bool {
  opaque
  streams.has(start)
    and streams.has(end)
    and text + lines_of(streams.report_from(options, end))
      == lines_of(streams.report_from(options, start))
}

pub fn Draft.into_excerpt(take self) -> Excerpt {
  claim result.text == lines_of((old self).events())

  Excerpt { text: take @text, damage: @damage }
}

// Drops the lines of a stretch that hasn't ended. Returns the rest, and the point that they reach.
pub fn Draft.cut_short(take self) -> (Excerpt, Point) {
  claim every streams: Streams {
    every options: Options {
      if streams.has(old @start)
          and (old self).events().is_prefix_of(streams.report_from(options, old @start)) {
        is_part_of_report(result.0.text, streams, options, old @start, result.1)
      }
    }
  }

  prove every streams: Streams {
    every options: Options {
      if streams.has(@start) and @taken.is_prefix_of(streams.report_from(options, @start)) {
        is_part_of_report(lines_of(@whole), streams, options, @start, @whole_end)
      }
    }
  } by {
    if @whole.size > 0 {
      rules.report_resumes(streams, options, @start, @whole, @whole_end)
    }
  }

  Draft { text, damage, whole_size, whole_end, .. } = take self
  var whole_text = text
  whole_text.truncate(whole_size)
  (Excerpt { text: whole_text, damage }, whole_end)
}

// Takes the events on the way to a leg, which nobody wants.
pub type Discard { taken: ProofOnly<List<Event>> = proof_only([]) }

pub fn Discard.new() -> Discard { Discard {} }

pub Discard is Sink {
  spec fn events(self) -> [Event] { @taken }
  fn put(edit self, event: Event) { @taken = proof_only(@taken + [event]) }
}
