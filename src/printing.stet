// Feeds a comparer from its sources, and prints what it finds.
import io
import ./comparer { Comparer, Event, Options, Sink, to_the_end }
import ./input { Sources }
import ./progress { Progress }
import ./report
import ./source { Source }
import ./totals { Damage, Verdict }

// Lines are handed over together, before each read or once there are this many bytes of them.
const batch_size = 16 << 10

// How long a stretch may be held up for bytes that would only make its search quicker.
const patience = 3ms

// The end line isn't put in the text, but left to `print_ending`.
type Printer {
  text: Text = "",
  hidden_size: Size = 0,  // What hidden stretches have counted toward this batch.
  is_at_end: Bool = false,
  damage: Damage,
  before: ProofOnly<Damage>,
  taken: ProofOnly<List<Event>> = proof_only([]),
}
  claim @damage.stretches >= @before.stretches
  claim (@damage.stretches > @before.stretches) == @taken.any(event => event is :differs(_))
  claim @is_at_end == @taken.any(event => event is :ended(_))
  claim @damage.tally() == @before.tally().plus(totals.tally_of(@taken))

Printer is Sink {
  spec fn events(self) -> [Event] { @taken }

  inline fn put(edit self, event: Event) fails io.Error {
    claim before report.add_event(_, written, _) { written is not :ended(_) }

    if @text.size + @hidden_size >= batch_size {
      print_text(edit @text)
      @hidden_size = 0
    }

    if event is :differs(stretch) {
      @damage.add(stretch)
      if stretch.is_hidden { @hidden_size += report.hidden_line_size }
    }

    if event is :ended(_) {
      @is_at_end = true
    } else {
      report.add_event(edit @text, event, @damage)
    }

    @taken = proof_only(@taken + [event])
  }
}

fn print_text(edit text: Text) {
  if not text.is_empty() { io.with_stdout(print => print(text)) }
  text.clear()
}

// Prints the whole report on this core.
pub fn print_report(sources: Sources, options: Options) -> Progress {
  var comparer = sources.comparer(options), progress = Progress {}
  print_until(edit comparer, sources, to_the_end, edit progress)
  progress
}

// Prints the report from where the comparer is, as far as `Comparer.advance` goes for `until`. The
// progress has to have got as far as the comparer, and is kept up with it.
pub fn print_until(
  edit comparer: Comparer,
  sources: Sources,
  until: Size,
  edit progress: Progress,
) {
  // An end line can only come from `print_ending`, which checks the sizes of these sources.
  claim never uses report.add_event except [Printer.put, print_ending]
  claim before print_ending(checked, _, _) { checked == sources }

  // Only a comparison that has printed its end line passes, and just if it meets both marks.
  claim if succeeds {
    (progress.status == :ended(:passed))
      == (progress.has_ended() and meets_marks(comparer.options, progress))
  }

  // One that has paired no bytes has measured nothing, and never passes.
  claim if succeeds and progress.status == :ended(:passed) {
    progress.position.first > progress.damage.lost + progress.damage.garbled
  }

  claim if succeeds and progress.has_ended() { print_ending returned _ }
  claim if succeeds { progress.position == comparer.position() }

  var printer = Printer { damage: progress.damage, before: proof_only(progress.damage) }
  var deadline: MonotonicTime? = none
  loop {
    if comparer.options.reports_bytes { progress.checksum.add_from(comparer.second) }
    awaited = comparer.advance(until, edit printer)
    print_text(edit printer.text)
    side = awaited else break
    if comparer.is_looking_ahead() {
      ends = deadline else (Clock.monotonic() + patience)
      deadline = ends
      left = ends - Clock.monotonic()
      if left <= 0s or not sources.try_refill(edit comparer, side, left) { comparer.hurry() }
    } else {
      deadline = none
      sources.refill(edit comparer, side)
    }
  }

  (progress.position, progress.damage) = (comparer.position(), printer.damage)
  progress.status = if printer.is_at_end {
    :ended(print_ending(sources, comparer.options, progress))
  } else {
    :unfinished
  }
}

spec fn has_kept_size(source: Source) -> Bool {
  any Source.check_size(checked) returned _ { checked == source }
}

spec fn have_kept_sizes(sources: Sources) -> Bool {
  has_kept_size(sources.first) and has_kept_size(sources.second)
}

spec fn meets_marks(options: Options, progress: Progress) -> Bool {
  options.pass_marks is some(marks)
    and progress.damage.tally().passes(progress.position.first, marks)
}

// The sizes are checked once all else has been printed, since that can wait long for its reader.
fn print_ending(sources: Sources, options: Options, progress: Progress) -> Verdict {
  // No end line, total or hidden line is written unless each file has been found to have the size
  // that it was opened with.
  claim before report.add_event(_, _, _) { have_kept_sizes(sources) }
  claim before report.add_total_line(_, _, _) { have_kept_sizes(sources) }
  claim before report.add_hidden_line(_, _) { have_kept_sizes(sources) }

  claim if succeeds { (result == :passed) == meets_marks(options, progress) }
  claim if succeeds { (result == :no_marks) == (options.pass_marks is none) }

  sources.first.check_size()
  sources.second.check_size()
  Progress { position, damage, checksum, .. } = progress
  var text = "", verdict = Verdict.no_marks
  report.add_hidden_line(edit text, damage)
  if options.reports_totals {
    whole = damage.totals_at(position)
    verdict = whole.verdict(options.pass_marks)
    report.add_total_line(edit text, whole, verdict)
  }

  if options.reports_bytes { text.add("{report.check_line(checksum.crc32)}\n") }
  report.add_event(edit text, :ended(position), damage)
  print_text(edit text)
  verdict
}
