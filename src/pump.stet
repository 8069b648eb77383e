// Compares two streams, and has a *pump* read either of them into a tank where that helps.
//
// A device always gets one, as a task. Watching two streams cancels reads, and a device's read that
// is canceled may lose its bytes. A pump's reads are never canceled while they matter.
//
// The second stream gets one on another core if there's one to spare, since reading a pipe costs
// more than comparing its bytes. A core for each pipe turned out slower than none: with their
// writers, that's five threads.
import cores
import tasks
import ./comparer { Options, Side }
import ./input { Sources }
import ./printing
import ./progress { Progress }
import ./ring { Ring }
import ./source { Source, max_record_size, read_size }
import ./tank { Pumped, Tanks }

// The two writers need cores too.
const min_cores = 4

pub fn has_spare_core() -> Bool { cores.count() >= min_cores }

locked port Helpers = cores.Crew<()>

// Prints the whole report on two streams. A tank is its stream's window for running ahead.
pub fn print_report(take sources: Sources, options: Options, uses_spare_core: Bool) -> Progress {
  Sources { first, second } = take sources
  (is_first_pumped, is_second_pumped) =
    (first is :device(_), uses_spare_core or second is :device(_))
  (near_first, far_first) = divert(first, :first, is_first_pumped)
  (near_second, far_second) = divert(second, :second, is_second_pumped)
  near = Sources { first: near_first, second: near_second }
  with Pumped = Tanks.new(tank_size(far_first, options), tank_size(far_second, options)) {
    if not uses_spare_core { return print_pumping(near, options, far_first, far_second) }
    with Helpers = cores.Crew<()>.new(1) {
      cores.with_threads(
        Helpers,
        () => {
          if not Helpers.start(()) { panic("a new crew has no thread") }
          print_pumping(near, options, far_first, none)
        },
        _ => fill_tank(:second, far_second),
      )
    }
  }
}

// Returns what the comparer is to read, and what a pump is to, if anything.
fn divert(take source: Source, side: Side, is_pumped: Bool) -> (Source, Source?) {
  if is_pumped { (:pumped(side), source) } else { (source, none) }
}

fn tank_size(pumped: Source?, options: Options) -> Size {
  if pumped is none { 1 } else { max(options.window, read_size) }
}

// Prints the report, while tasks on this core pump `first` and `second`.
fn print_pumping(near: Sources, options: Options, first: Source?, second: Source?) -> Progress {
  if first is none and second is none { return printing.print_report(near, options) }

  tasks.cancel_when(
    () => printing.print_report(near, options),
    () => {
      _ = tasks.all(() => fill_tank(:first, first), () => fill_tank(:second, second))
      _ = tasks.sleep(forever)
    },
  )
}

// Goes on until the stream ends or fails, or this is canceled.
fn fill_tank(side: Side, pumped: Source?) {
  source = pumped else return
  var block = Ring.new(max_record_size)
  while block.may_get_more() {
    source.read_once(edit block)
    if not tank.write(side, block.front()) { return }
    block.skip(block.size)
  }

  Pumped.end(side, block.failure)
}
