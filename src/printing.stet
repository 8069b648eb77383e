// Feeds a comparer from its sources, and prints what it finds.
import io
import ./checksum { Checksum }
import ./comparer { Comparer, Event, Options, Sink, to_the_end }
import ./input { Source, Sources }
import ./report
import ./totals { Damage }

// `has_passed` is none unless there are pass marks, and the comparison has finished.
pub data Outcome {
  has_differences: Bool = false,
  has_ended: Bool = false,
  has_passed: Bool? = none,
}

// Lines are handed over together, before each read or once there are this many bytes of them.
const batch_size = 16 << 10

// How long a stretch may be held up for bytes that would only make its search quicker.
const patience = 3ms

// The end line isn't put in the text, but left to `print_ending`.
type Printer {
  text: Text = "",
  hidden_size: Size = 0,  // What hidden stretches have counted toward this batch.
  outcome: Outcome = Outcome {},
  damage: Damage,
  before: ProofOnly<Damage>,
  taken: ProofOnly<List<Event>> = proof_only([]),
}
  claim @outcome.has_differences == @taken.any(event => event is :differs(_))
  claim @outcome.has_ended == @taken.any(event => event is :ended(_))
  claim @damage.tally() == @before.tally().plus(totals.tally_of(@taken))

Printer is Sink {
  spec fn events(self) -> [Event] { @taken }

  inline fn put(edit self, event: Event) fails io.Error {
    claim before report.add_event(_, written, _) { written is not :ended(_) }

    if @text.size + @hidden_size >= batch_size {
      print_text(edit @text)
      @hidden_size = 0
    }

    if event is :differs(stretch) {
      @outcome.has_differences = true
      @damage.add(stretch)
      if stretch.is_hidden { @hidden_size += report.hidden_line_size }
    }

    if event is :ended(_) {
      @outcome.has_ended = true
    } else {
      report.add_event(edit @text, event, @damage)
    }

    @taken = proof_only(@taken + [event])
  }
}

fn print_text(edit text: Text) {
  if not text.is_empty() { io.with_stdout(print => print(text)) }
  text.clear()
}

// Prints the whole report on this core.
pub fn print_report(sources: Sources, options: Options) -> Outcome {
  var comparer = sources.comparer(options), checksum = Checksum.new(), damage = Damage {}
  print_until(edit comparer, sources, to_the_end, edit checksum, edit damage)
}

// Prints the report from where the comparer is, as far as `Comparer.advance` goes for `until`. The
// damage has to have got as far as the comparer, and is kept up with it. So is the checksum, if the
// report has bytes.
pub fn print_until(
  edit comparer: Comparer,
  sources: Sources,
  until: Size,
  edit checksum: Checksum,
  edit damage: Damage,
) -> Outcome {
  // An end line can only come from `print_ending`, which checks the sizes of these sources.
  claim never uses report.add_event except [Printer.put, print_ending]
  claim before print_ending(_, checked, _, _) { checked == sources }

  // Only a comparison that has printed its end line passes, and just if it meets both marks.
  claim if succeeds {
    (result.has_passed == true) == (result.has_ended and meets_marks(comparer, damage))
  }

  // One that has paired no bytes has measured nothing, and never passes.
  claim if succeeds and result.has_passed == true {
    comparer.first.offset > damage.lost + damage.garbled
  }

  claim if succeeds and result.has_ended { print_ending returned _ }

  var printer = Printer { damage, before: proof_only(damage) }
  var deadline: MonotonicTime? = none
  loop {
    if comparer.options.reports_bytes { checksum.add_from(comparer.second) }
    awaited = comparer.advance(until, edit printer)
    print_text(edit printer.text)
    side = awaited else break
    if comparer.is_looking_ahead() {
      ends = deadline else (Clock.monotonic() + patience)
      deadline = ends
      left = ends - Clock.monotonic()
      if left <= 0s or not sources.try_refill(edit comparer, side, left) { comparer.hurry() }
    } else {
      deadline = none
      sources.refill(edit comparer, side)
    }
  }

  damage = printer.damage
  if not printer.outcome.has_ended { return printer.outcome }
  Outcome { ..printer.outcome, has_passed: print_ending(comparer, sources, checksum, damage) }
}

spec fn has_kept_size(source: Source) -> Bool {
  any Source.check_size(checked) returned _ { checked == source }
}

spec fn have_kept_sizes(sources: Sources) -> Bool {
  has_kept_size(sources.first) and has_kept_size(sources.second)
}

spec fn meets_marks(comparer: Comparer, damage: Damage) -> Bool {
  comparer.options.pass_marks is some(marks) and damage.tally().passes(comparer.first.offset, marks)
}

// The sizes are checked once all else has been printed, since that can wait long for its reader.
// Returns whether the totals pass, if there are marks.
fn print_ending(comparer: Comparer, sources: Sources, checksum: Checksum, damage: Damage) -> Bool? {
  // No end line, total or hidden line is written unless each file has been found to have the size
  // that it was opened with.
  claim before report.add_event(_, _, _) { have_kept_sizes(sources) }
  claim before report.add_total_line(_, _, _) { have_kept_sizes(sources) }
  claim before report.add_hidden_line(_, _) { have_kept_sizes(sources) }

  claim if succeeds { (result == true) == meets_marks(comparer, damage) }

  sources.first.check_size()
  sources.second.check_size()
  var text = "", has_passed: Bool? = none
  report.add_hidden_line(edit text, damage)
  if comparer.options.reports_totals {
    whole = damage.totals_at(comparer.position())
    has_passed = comparer.options.pass_marks.map(marks => whole.passes(marks))
    report.add_total_line(edit text, whole, has_passed)
  }

  if comparer.options.reports_bytes { text.add("{report.check_line(checksum.crc32)}\n") }
  report.add_event(edit text, :ended(comparer.position()), damage)
  print_text(edit text)
  has_passed
}
