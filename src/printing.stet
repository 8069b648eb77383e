// Feeds a comparer from its sources, and prints what it finds.
import io
import ./comparer { Comparer }
import ./input { Sources }
import ./report

pub data Outcome { has_differences: Bool = false, has_ended: Bool = false }

// Lines are handed over together, before each read or once there are this many bytes of them.
const batch_size = 16 << 10

// How long a stretch may be held up for bytes that would only make its search quicker.
const patience = 3ms

// Prints the report from where the comparer is, as far as `Comparer.advance` goes for `until`.
pub fn print_until(edit comparer: Comparer, sources: Sources, until: Size) -> Outcome {
  var outcome = Outcome {}, text = ""
  var deadline: MonotonicTime? = none
  io.with_stdout(print => {
    loop {
      awaited = comparer.advance(until, event => {
        if event is :differs(_) { outcome.has_differences = true }
        if event is :ended(_) { outcome.has_ended = true }
        report.add_event(edit text, event)
        if text.size >= batch_size {
          print(text)
          text.clear()
        }
      })

      if not text.is_empty() { print(text) }
      text.clear()
      side = awaited else break
      if comparer.is_looking_ahead() {
        ends = deadline else (Clock.monotonic() + patience)
        deadline = ends
        left = ends - Clock.monotonic()
        if left <= 0s or not sources.try_refill(edit comparer, side, left) { comparer.hurry() }
      } else {
        deadline = none
        sources.refill(edit comparer, side)
      }
    }
  })

  outcome
}
