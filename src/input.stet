// Moves bytes from files and pipes into the rings.
import io
import ./ring { Ring }

// Waits for more of the stream, and queues what fits. Closes the ring at the stream's end.
pub fn refill(edit ring: Ring, edit reader: io.Reader) {
  if reader.fill(1) == 0 { ring.close() } else { reader.skip(ring.push(reader.buffered())) }
}
