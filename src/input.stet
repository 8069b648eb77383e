// Moves bytes from files and pipes into the rings.
import io
import tasks
import ./comparer { Comparer, Side }
import ./ring { Ring }

pub data Readers { first: io.Reader, second: io.Reader }

// Waits for more of the stream on this side, and queues what fits, or closes its ring at its end.
pub fn Readers.refill(edit self, edit comparer: Comparer, side: Side) {
  match side {
    :first => {
      read_ahead_while_waiting(edit @first, edit comparer.second, edit @second)
      read_once(edit comparer.first, edit @first)
    }
    :second => {
      read_ahead_while_waiting(edit @second, edit comparer.first, edit @first)
      read_once(edit comparer.second, edit @second)
    }
  }
}

// Until `awaited` has something, reads the other stream as far as its ring allows. One source may
// feed both pipes, and would stall if either were left full.
//
// No failure is lost here. A canceled read can be repeated, and after any other failure a reader
// fails the same way again, when its bytes are really needed.
fn read_ahead_while_waiting(edit awaited: io.Reader, edit ring: Ring, edit other: io.Reader) {
  if is_regular_file(awaited) or is_regular_file(other) { return }
  tasks.cancel_when_with(
    edit awaited,
    () => {
      while ring.room() > 0 and not ring.is_closed {
        read_once(edit ring, edit other) catch _ { break }
      }

      _ = tasks.sleep(forever)
    },
    (edit reader) => {
      _ = reader.fill(1) catch _ { return }
    },
  )
}

fn is_regular_file(reader: io.Reader) -> Bool { reader.size() is not none }

fn read_once(edit ring: Ring, edit reader: io.Reader) {
  if reader.fill(1) == 0 { ring.close() } else { reader.skip(ring.push(reader.buffered())) }
}
