// Wakes a queued caller, through a named pipe, when its call leaves the queue or may be hopeless. A
// thousand callers that polled for that would take all of the machine's time.
//
// A ring may be lost, as when a process is killed, so a caller still looks now and then.
import exec
import file_details
import io
import net

pub type Pager { pipe: net.Conn }

// Call this before the call is queued. Returns none if the folder can't have named pipes.
pub fn Pager.install(path: Path) -> Pager? {
  file_details.make_pipe(path, 0o666) catch _ { return none }
  :ok(pipe) = Exec.open_stream(path, :both) else return none
  Pager { pipe }
}

// Returns whether it has rung, which it waits for until the task is canceled.
pub fn Pager.wait(self) -> Bool {
  var bytes = List<u8>()
  Net.read(@pipe, edit bytes, 1 << 16) is :ok(_)
}

// This never waits, and does nothing if no caller is listening.
pub fn ring(path: Path) {
  is_installed = io.exists(path) catch _ { false }
  if is_installed and Exec.open_stream(path, :both) is :ok(pipe) { _ = Net.write_some(pipe, "\n") }
}
