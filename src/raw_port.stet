// A *raw port* is a terminal that gives its bytes as they come, and not by lines. It has no end,
// and a read fails if it has hung up. So one that gives no bytes is only quiet, and set not to
// wait, as by `stty min 0 time 0`.
import exec { Exec }
import io
import net { Net }

// Waits until there's more to read. Returns false at once if the device isn't a raw port.
pub fn wait_through_pause(file: io.File, at: Size) -> Bool {
  line = as_raw_port(file, at) else return false
  match Net.wait_for_any([line.id()], []) {
    :ready(_) => true
    :timed_out | :canceled => fail file.error(:canceled)
    :malformed => fail file.error(:other)
  }
}

fn as_raw_port(file: io.File, at: Size) -> net.Conn? {
  terminal = match Exec.from_file(file.handle, at) {
    :ok(conn) => conn
    :failed(:invalid) => return none
    :failed(reason) => fail file.error(reason)
  }

  match Exec.modes(terminal) {
    :ok(modes) => if modes.has(:icanon) { none } else { terminal }
    :failed(:invalid) => none
    :failed(reason) => fail file.error(reason)
  }
}
