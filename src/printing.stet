// Feeds a comparer from its sources, and prints what it finds.
import io
import ./comparer { Comparer }
import ./input { Sources }
import ./report

pub data Outcome { has_differences: Bool = false, has_ended: Bool = false }

// Lines are handed over together, before each read or once there are this many bytes of them.
const batch_size = 16 << 10

// Prints the report from where the comparer is, as far as `Comparer.advance` goes for `until`.
pub fn print_until(edit comparer: Comparer, sources: Sources, until: Size) -> Outcome {
  var outcome = Outcome {}, text = ""
  io.with_stdout(print => {
    loop {
      awaited = comparer.advance(until, event => {
        if event is :differs(_) { outcome.has_differences = true }
        if event is :ended(_) { outcome.has_ended = true }
        report.add_event(edit text, event)
        if text.size >= batch_size {
          print(text)
          text.clear()
        }
      })

      if not text.is_empty() { print(text) }
      text.clear()
      sources.refill(edit comparer, awaited else break)
    }
  })

  outcome
}
