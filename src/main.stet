// streamcmp: compares two byte streams that are too long to store.
import cli
import io
import settings
import system
import ./comparer { Options }
import ./input { Sources }
import ./patch
import ./printing
import ./progress { Progress }
import ./pump
import ./rate { Mark, Marks }
import ./reader { Reader }
import ./relay
import ./ring { Ring, WindowSize }
import ./source { Source, standard_input }
import ./tank { Tanks }

// The claims about what a file holds would say nothing if the program could change one.
claim never uses files except [files.read]

// Every read of an input is one that has room for a whole record.
claim never uses Stdin except [Source.open, Source.read_once]

claim never uses files except [
  refuse_shared_stream,
  Source.open,
  Source.read_once,
  io.File.size,
  io.stat,
]

// Bytes only get into a ring, and a stream only ends, by way of functions with claims about that.
claim never uses Ring.accept except [Source.read_once, Ring.push]
claim never uses Ring.push except [Source.read_once, Tanks.put]
claim never uses Ring.close except [Source.read_once, Tanks.end]

// Compares two byte streams in fixed memory. Exits with 1 if they differ, or 2 on trouble. With a
// pass mark, it only exits with 1 if a rate is above its mark, or no bytes were paired. If it
// runs out of memory or can't start a thread, it exits with 102.
type Command =
  | compare(Compare)  // print the stretches that were lost, added and changed
  | apply(Apply)      // rebuild the second stream from the first and a report

// A search that finds nothing reads the whole window, and moves on by half of what's left after a
// match. With a match near the window's size, it would crawl.
data Compare {
  first: cli.FileOrDash,
  second: cli.FileOrDash,
  window: ByteCount = ByteCount { bytes: 1 << 20 },  // how far to look ahead in each stream
  match_size: ByteCount = ByteCount { bytes: 32 },  // how many equal bytes end a difference
  min_size: ByteCount?,  // only list stretches of at least this size, unless --bytes is given
  bytes: Bool,  // print the new bytes too, which apply needs
  totals: Bool,  // count flipped bits, and print the totals
  interval: ByteCount?,  // print running totals at each multiple of this in FIRST
  max_ber: Mark?,  // the highest bit error rate that passes
  max_loss: Mark?,  // the highest loss that passes. A mark that's left out is 0
} where 2 * match_size.bytes <= window.bytes, "--window has to be at least twice --match"

data Apply { first: cli.FileOrDash, report: cli.FileOrDash }

Command is cli.Cli
Apply is cli.Cli { first as "FIRST", report as "REPORT" }

Compare is cli.Cli {
  first as "FIRST",
  second as "SECOND",
  window as "-w --window SIZE",
  match_size as "-m --match SIZE",
  min_size as "--min-size SIZE",
  bytes as "-b --bytes",
  totals as "-t --totals",
  interval as "--every SIZE",
  max_ber as "--max-ber RATE",
  max_loss as "--max-loss RATE"
}

data ByteCount { bytes: WindowSize }

ByteCount is Shown {
  fn text(self) -> Text { "{@bytes}" }
}

ByteCount is FromText {
  misfit = "has to be a size from 1 to 1G, such as 512 or 64K"

  fn read(text: Str) -> ByteCount? {
    ByteCount { bytes: try WindowSize.of(try settings.SizeBase.binary.parse_size(text)) }
  }
}

// These are the exit codes of cmp and diff.
const exit_ok: u8 = 0
const exit_different: u8 = 1
const exit_trouble: u8 = 2

type SharedStream {}

SharedStream is Shown {
  fn text(self) -> Text {
    "both inputs are the same stream, which can only be read once"
  }
}

// Two readers of one pipe, socket or terminal would each get some of its bytes. Other character
// devices can't be told from a terminal, so they're refused too, apart from the empty one.
fn refuse_shared_stream(first: Path?, second: Path?) {
  if first is none and second is none { fail SharedStream {} }
  (one, other) = (first else standard_input(), second else standard_input())
  if not io.is_same_file(one, other) or io.is_same_file(one, "/dev/null") { return }
  if io.stat(one)?.kind is some(:pipe | :socket | :char_device) { fail SharedStream {} }
}

fn Compare.pass_marks(self) -> Marks? {
  if @max_ber is none and @max_loss is none { return none }
  Marks { ber: @max_ber else Mark { units: 0 }, loss: @max_loss else Mark { units: 0 } }
}

fn compare(options: Compare) -> Progress {
  (first, second) = (options.first.path(), options.second.path())
  refuse_shared_stream(first, second)
  sources = Sources { first: Source.open(first), second: Source.open(second) }
  (interval, pass_marks) = (options.interval?.bytes, options.pass_marks())
  comparing = Options {
    window: options.window.bytes,
    match_size: options.match_size.bytes,
    reports_bytes: options.bytes,
    reports_totals: options.totals or interval is not none or pass_marks is not none,
    interval,
    pass_marks,
    min_size: options.min_size?.bytes,
  }

  if relay.plan_for(sources, comparing.window) is some(plan) {
    relay.print_report(plan, sources, comparing)
  } else if sources.are_both_streams() {
    pump.print_report(sources, comparing, uses_spare_core: pump.has_spare_core())
  } else {
    printing.print_report(sources, comparing)
  }
}

fn exit_code(progress: Progress) -> u8 {
  match progress.status {
    :ended(:no_marks) => if progress.has_differences() { exit_different } else { exit_ok }
    :ended(:passed) => exit_ok
    :ended(:failed) => exit_different
    :unfinished => panic("a comparison only stops early by failing")
  }
}

fn apply(options: Apply) -> u8 {
  io.with_stdout(write => {
    (first, lines) = (options.first.path(), options.report.path())
    refuse_shared_stream(first, lines)
    patch.apply(Reader.open(first), Reader.open(lines), write)
  })

  exit_ok
}

fn main() -> u8 {
  command = cli.read<Command>("streamcmp") catch e { return cli.report(e) }
  match command {
    :compare(options) => exit_code(compare(options))
    :apply(options) => apply(options)
  } catch e {
    message = if e is io.Error { path, reason: :changed, .. } {
      "{quoted_line(path)}: its size changed while it was being read"
    } else {
      "{e}"
    }

    io.report(exit_trouble, "streamcmp: {system.unquoted_line(message)}")
  }
}
