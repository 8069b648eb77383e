// Compares two large files on several cores, and prints just what one core would.
//
// The first file is cut into *legs*. A core *scouts* a leg: it guesses where the files are in step
// shortly before it, compares from there, and keeps the leg's lines. The legs are then printed in
// order. Outside a stretch, what a comparer goes on to find depends only on its two offsets. So the
// kept lines are the true ones if the leg starts at the point where the one before it ended.
// Otherwise they're dropped, and whoever is printing compares that leg again.
import cores
import io
import tasks
import ./comparer { Comparer, Options, to_the_end }
import ./draft { Discard, Draft }
import ./excerpt { Excerpt, are_events_between, is_part_of_report }
import ./guess
import ./input { Sources }
import ./point { Point }
import ./printing
import ./progress { Progress }
import ./rules { Streams }
import ./source { read_size }

// Legs start at the least size, and grow while their lines have room to spare in `text_size` bytes.
pub data Plan { cores: Size, ring_size: Size, least_leg: Size, most_leg: Size, text_size: Size }

// Each core has its own rings, so more would take too much memory for what they gain.
const max_cores = 4

// Returns none unless both streams are files that are large enough to be worth it.
pub fn plan_for(sources: Sources, window: Size) -> Plan? {
  least_leg = 512 << 10
  (:regular(_, first_size), :regular(_, second_size)) =
    (sources.first, sources.second) else return none
  if min(first_size, second_size) < least_leg or cores.count() == 1 { return none }
  Plan {
    cores: min(cores.count(), max_cores),
    ring_size: max(window, read_size),
    least_leg,
    most_leg: 64 << 20,
    text_size: 400 << 10,
  }
}

// A leg covers the first file from `from` to `until`, and any stretch that's open there.
type Leg { number: Size, from: Size, until: Size, lines: Excerpt, scouted: Scouted? = none }

// A stretch that goes on far past the leg is left to whoever prints, who can say that it's adrift.
fn Leg.is_overrun(self, position: Point) -> Bool { position.first - @until > @until - @from }

// The leg has all of the lines between these points. The end may fall short of the leg's.
type Scouted { start: Point, end: Point }

// Each leg comes with how far printing has got.
type Job = scout(Leg, Point) | print(Leg, Progress) | quit

locked port Legs = Board

port type Board {
  plan: Plan,
  first_size: Size,
  changed: tasks.Notify,
  spare_lines: List<Excerpt>,
  leg_size: Size,
  arrived_count: Size = 0,  // How many cores have made their comparers.
  next_number: Size = 0,
  next_from: Size = 0,
  ready: List<Leg> = [],
  printed_count: Size = 0,
  is_printing: Bool = false,
  progress: Progress = Progress {},
}
  // Only printing a leg moves the report on.
  claim every pub method except [put_printed] {
    @progress == old @progress and @printed_count == old @printed_count
  }

// A few more texts than cores let a core go on while an earlier leg is still being scouted.
const extra_texts = 2

fn Board.new(plan: Plan, first_size: Size, changed: tasks.Notify, has_gaps: Bool = false) -> Board {
  spare_lines =
    List.filled_by(plan.cores + extra_texts, _ => Excerpt.scratch(plan.text_size, has_gaps))
  Board { plan, first_size, changed, spare_lines, leg_size: plan.least_leg }
}

pub fn Board.arrive(edit self) uses tasks {
  @arrived_count += 1
  @changed.wake_all()
}

pub fn Board.take_job(edit self) -> Job? {
  // Legs are printed one at a time and in order, each as it was handed in, from where the last
  // ended.
  claim if result is some(:print(leg, progress)) {
    not old @is_printing
      and @is_printing
      and not @progress.has_ended()
      and leg.number == @printed_count
      and progress == @progress
      and (old @ready).has(leg)
  } else {
    @is_printing == old @is_printing
  }

  // No core quits before the end line is printed.
  claim if result is some(:quit) { @progress.has_ended() }

  // No core leaves before all have come, so that short files take the same memory as long ones.
  if @progress.has_ended() {
    return if @arrived_count == @plan.cores { :quit } else { none }
  }

  if not @is_printing and @ready.find_where(leg => leg.number == @printed_count) is some(index) {
    @is_printing = true
    return :print(@ready.swap_remove(index), @progress)
  }

  if @next_from == to_the_end { return none }
  lines = try @spare_lines.pop()
  until = if @first_size - @next_from > @leg_size { @next_from + @leg_size } else { to_the_end }
  leg = Leg { number: @next_number, from: @next_from, until, lines }
  (@next_number, @next_from) = (@next_number + 1, until)
  :scout(leg, @progress.position)
}

// Whether it may still pay to scout the leg from `from`, whose start is none until it's known. Once
// printing has got there, only the right start does. A wrong one can be far slower to compare from.
pub fn Board.is_wanted(self, from: Size, start: Point?) -> Bool {
  @progress.position.first < from or start == @progress.position
}

pub fn Board.put_scouted(edit self, take leg: Leg) {
  claim @ready == old @ready + [old leg], @is_printing == old @is_printing

  if leg.scouted is some(scouted) {
    covered = min(scouted.end.first - scouted.start.first, @plan.most_leg)
    fitting = covered * (3 * @plan.text_size / 4) / max(leg.lines.size(), 1)
    @leg_size = min(fitting, 4 * @leg_size).clamp(@plan.least_leg, @plan.most_leg)
  }

  @ready.push(leg)
}

pub fn Board.put_printed(edit self, take leg: Leg, progress: Progress) uses tasks {
  claim @progress == progress, @printed_count == old @printed_count + 1

  @spare_lines.push(take leg.lines)
  (@printed_count, @is_printing, @progress) = (@printed_count + 1, false, progress)
  @changed.wake_all()
}

pub fn Board.progress(self) -> Progress { @progress }

// Prints the whole report on two regular files.
pub fn print_report(plan: Plan, sources: Sources, options: Options) -> Progress {
  :regular(_, first_size) = sources.first else panic("only files have a plan")
  changed = tasks.Notify.new()
  has_gaps = options.interval is not none
  with Legs = Board.new(plan, first_size, changed, has_gaps) {
    cores.each(plan.cores, _ => {
      var comparer = Comparer.new(options, plan.ring_size, plan.ring_size)
      var scratch = " ".repeat(if has_gaps { plan.text_size } else { 0 })
      Legs.arrive()
      while changed.wait_for_item(() => Legs.take_job()) is :ok(job) {
        match take job {
          :scout(leg, known) =>
            Legs.put_scouted(scout(edit comparer, sources, leg, known, plan.text_size))
          :print(leg, so_far) => {
            var progress = copy so_far
            print_leg(edit comparer, sources, leg, edit progress, edit scratch)
            Legs.put_printed(leg, progress)
          }
          :quit => break
        }
      }
    })

    Legs.progress()
  }
}

// Whatever was guessed, a leg that starts within the files has the report's lines from there.
spec fn Leg.is_true(self, streams: Streams, options: Options) -> Bool {
  if @scouted is some(scouted) and streams.has(scouted.start) {
    @lines.is_between(streams, options, scouted.start, scouted.end)
  } else {
    true
  }
}

// Returns the leg with as many of its lines as could be found. A read that fails only cuts that
// short, since it may not be one that the true comparison makes.
fn scout(
  edit comparer: Comparer,
  sources: Sources,
  take leg: Leg,
  known: Point,
  text_size: Size,
) -> Leg {
  claim every streams: Streams {
    if sources.are_files_with(streams) { result.is_true(streams, comparer.options) }
  }

  if not find_start(edit comparer, sources, leg, known) { return Leg { ..leg, scouted: none } }
  start = comparer.position()
  var draft =
    Draft.new(replace(edit leg.lines, Excerpt { text: "" }), text_size, comparer.options, start)
  if draft_leg(edit comparer, sources, leg, edit draft) {
    spec events = draft.events()
    (lines, end) = (draft.into_excerpt(), comparer.position())
    prove every streams: Streams {
      if are_events_between(events, streams, comparer.options, start, end) {
        lines.is_between(streams, comparer.options, start, end)
      }
    } by {
      excerpt.lines_are_between(lines, events, streams, comparer.options, start, end)
    }

    Leg { ..leg, lines, scouted: Scouted { start, end } }
  } else {
    (lines, end) = draft.cut_short()
    Leg { ..leg, lines, scouted: Scouted { start, end } }
  }
}

// Compares from a guess until it's at the leg and outside a stretch. Returns false if it gave up.
fn find_start(edit comparer: Comparer, sources: Sources, leg: Leg, known: Point) -> Bool {
  claim comparer.options == old comparer.options
  claim if result {
    comparer.is_outside_stretch() and is_reading_files(comparer, sources)
  }

  guessed = guess.point_before(
    sources,
    edit comparer.second,
    known,
    leg.from,
    () => Legs.is_wanted(leg.from, none),
  ) else return false
  comparer.restart(guessed)
  var discard = Discard.new()
  loop {
    invariant is_reading_files(comparer, sources), comparer.options == old comparer.options

    side = comparer.advance(leg.from, edit discard) else return true
    if leg.is_overrun(comparer.position()) or not Legs.is_wanted(leg.from, none) { return false }
    sources.refill(edit comparer, side) catch _ { return false }
  }
}

// The rings hold the files' bytes, unless a wrong guess has put the comparer beyond them.
spec fn is_reading_files(comparer: Comparer, sources: Sources) -> Bool {
  every streams: Streams {
    if sources.are_files_with(streams) and streams.has(comparer.position()) {
      comparer.is_reading(streams)
    }
  }
}

// Compares to the end of the leg. Returns false if it gave up on the way.
fn draft_leg(edit comparer: Comparer, sources: Sources, leg: Leg, edit draft: Draft) -> Bool {
  spec start = (old comparer).position()
  spec options = old comparer.options
  proved require draft.events().size == 0, comparer.is_outside_stretch()
  claim comparer.options == options,
    draft.start == old draft.start,
    draft.options == old draft.options
  claim every streams: Streams {
    if sources.are_files_with(streams) and (old comparer).is_reading(streams) {
      if result {
        are_events_between(draft.events(), streams, options, start, comparer.position())
      } else {
        draft.events().is_prefix_of(streams.report_from(options, start))
      }
    }
  }

  loop {
    invariant every streams: Streams {
      if sources.are_files_with(streams) and (old comparer).is_reading(streams) {
        comparer.is_reading(streams)
          and draft.events() + comparer.rest_of_report(streams)
            == streams.report_from(options, start)
      }
    }

    awaited = comparer.advance(leg.until, edit draft) catch _ { return false }
    side = awaited else break
    if leg.is_overrun(comparer.position()) or not Legs.is_wanted(leg.from, draft.start) {
      return false
    }

    sources.refill(edit comparer, side) catch _ { return false }
  }

  true
}

// Prints the leg from where the one before it ended, and moves the progress on to its end.
fn print_leg(
  edit comparer: Comparer,
  sources: Sources,
  leg: Leg,
  edit progress: Progress,
  edit scratch: Text,
) {
  spec start = old progress.position

  // What's printed from the leg's text is the report from the start to where the comparer goes on.
  claim before printing.print_until(resumed, _, _, so_far) {
    resumed.is_outside_stretch() and every streams: Streams {
      if streams.has(start) and leg.is_true(streams, resumed.options) {
        resumed.is_reading(streams)
          and io.printed() is some(text)
          and is_part_of_report(
            text,
            (old progress).damage.tally(),
            so_far.damage.tally(),
            streams,
            resumed.options,
            start,
            resumed.position(),
          )
      }
    }
  }

  // A stretch that was scouted is a difference, whether or not it has a line.
  claim if succeeds and leg.scouted?.start == start and leg.lines.damage.stretches > 0 {
    progress.has_differences()
  }

  // No earlier difference is forgotten.
  claim if succeeds and (old progress).has_differences() { progress.has_differences() }

  if leg.scouted is some(scouted) and scouted.start == progress.position {
    if leg.lines.gaps.is_empty() {
      io.with_stdout(print => print(leg.lines.text))
    } else {
      leg.lines.fill(edit scratch, progress.damage)
      io.with_stdout(print => print(scratch))
    }

    (progress.position, progress.damage) = (scouted.end, progress.damage.plus(leg.lines.damage))
    if comparer.options.reports_bytes {
      progress.checksum.read_up_to(scouted.end.second, sources.second, edit comparer.second)
    }
  }

  comparer.restart(progress.position)
  printing.print_until(edit comparer, sources, leg.until, edit progress)
}
