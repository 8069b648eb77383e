// Reads the second of two pipes on another core, since reading a pipe costs more than comparing its
// bytes. A pump for each pipe turned out slower than none: with their writers, that's five threads.
import cores
import ./comparer { Options, to_the_end }
import ./input { Source, Sources, read_size }
import ./printing { Outcome }
import ./ring { Ring }
import ./tank { Pumped, Tank }

// The two writers need cores too.
const min_cores = 4

pub fn is_worthwhile(sources: Sources) -> Bool {
  sources.are_both_streams() and cores.count() >= min_cores
}

locked port Helpers = cores.Crew<()>

// Prints the whole report on two streams. The tank is the second one's window for running ahead.
pub fn print_report(take sources: Sources, options: Options) -> Outcome {
  Sources { first, second } = take sources
  pumped = Sources { first, second: :pumped }
  with Pumped = Tank.new(max(options.window, read_size)), Helpers = cores.Crew<()>.new(1) {
    cores.with_threads(
      Helpers,
      () => {
        if not Helpers.start(()) { panic("a new crew has no thread") }
        var comparer = pumped.comparer(options)
        printing.print_until(edit comparer, pumped, to_the_end)
      },
      _ => fill_tank(second),
    )
  }
}

// Goes on until the stream ends or fails, or this is canceled.
fn fill_tank(source: Source) {
  var block = Ring.new(read_size)
  while not block.is_closed and block.failure is none {
    source.read_once(edit block)
    if not tank.write(block.front()) { return }
    block.skip(block.size)
  }

  Pumped.end(block.failure)
}
