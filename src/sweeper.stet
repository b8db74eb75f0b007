// Starts `fcall sweep`, which removes large chains so that no caller or worker has to.
import error
import exec
import io

// A worker couldn't wait for the sweeper's exit, which would leave a zombie. So it's started by a
// process in between, which exits at once.
pub fn start(top: Path) {
  options = exec.Start { env: [exec.Variable { name: "FCALL_FOLDER", value: io.real_path(top) }] }
  command = exec.any_program("/proc/self/exe", ["sweep", "--detach"])
  if not (exec.start(command, options) is :started(between)
      and exec.wait_for_end(between) is :exited(0)) {
    fail error.other("the sweeper didn't start")
  }
}

// This is what that process does. The sweeper holds none of the streams of whoever asked for it.
pub fn detach() -> Bool {
  command = exec.any_program("/proc/self/exe", ["sweep"])
  exec.start_detached(command, exec.Start { group: :new_session }) is :started(_)
}
