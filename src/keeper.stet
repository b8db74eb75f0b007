// A keeper is a process between a worker and the script of one call. It's the root of the script's
// process tree, so when it exits, the script and all that it started are stopped. It exits once the
// call is over, which stops abandoned work even if the worker is frozen.
import exec
import sockets
import tasks
import ./calls { Outcome }
import ./chains { Chain }
import ./names { Address }
import ./worker

pub fn keep(top: Path, address: Address, command: Command) {
  // A script may signal its whole process group, as `kill 0` does, and the keeper is in it.
  sockets.receive_signals([:term, :int, :hup, :quit, :usr1, :usr2], _ => {
    joined = Chain.join(top, address.root) else return
    joined.visit(chain => {
      if run(chain, address, command) is some(status) { chain.leave_status(address.call, status) }
    })
  })
}

// Returns how the script ended, or none if its call ended first.
fn run(chain: Chain, address: Address, command: Command) -> Outcome? {
  request = try chain.request_of(address.call)
  options = exec.Start {
    input: :file(chain.path(address.call, :input), :read),
    output: :inherit,
    error: :inherit,
  }

  // It's detached so that the keeper's exit doesn't kill it before its grace period.
  script = match exec.start_detached(command, options) {
    :started(started) => started
    :not_runnable => return :worker_failed("the script has no #! line, or isn't a program")
    :failed(reason) => return :worker_failed("the script didn't start: {reason}")
  }

  loop {
    match tasks.limit_waits(worker.review_interval, () => exec.wait_for_end(script)) {
      :exited(0) => return :answered
      :exited(code) => return :failed(code)
      :killed(signal) => return :crashed(signal)
      :timed_out => if chain.review(request) is not none { return none }
      :gone => panic("a script isn't followed after it has ended")
    }
  }
}
