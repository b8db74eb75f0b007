// Starts and stops the script that serves a call.
import error
import exec
import io
import ./calls { Outcome, Request }
import ./chains { Chain }

// How long a script has to clean up, between SIGTERM and SIGKILL.
const grace = 2s

// How long the processes that a script leaves behind have to finish, as `tee` in `> >(tee log)`
// does.
const linger = 250ms

fn variables(top: Path, request: Request) -> List<exec.Variable> {
  ancestry = request.ancestors.map(ancestor => Text(ancestor.service)).join(" ")
  remaining = max(request.deadline - chains.now(), 0s)
  [
    // The path is absolute, since the script may change its working folder.
    exec.Variable { name: "FCALL_FOLDER", value: io.real_path(top) },
    exec.Variable { name: "FCALL_CALL", value: request.address.text() },
    exec.Variable { name: "FCALL_SERVICE", value: request.service },
    exec.Variable { name: "FCALL_ANCESTRY", value: ancestry },
    exec.Variable { name: "FCALL_REMAINING_MS", value: "{remaining.ms()}" },
  ]
}

// The script reads and writes this call's own files, so nothing that it prints can reach another.
pub fn start(script: Command, top: Path, chain: Chain, request: Request) -> exec.Child {
  call = request.address.call
  options = exec.Start {
    input: :file(chain.path(call, :input), :read),
    output: :file(chain.path(call, :output), :truncate),
    error: :file(chain.path(call, :errors), :truncate),
    env: variables(top, request),
    // Whatever the script starts ends with it, even if this worker is killed.
    group: :tree(linger),
    ends_group: :after(grace),
    parent_death_signal: :term,
  }

  match exec.start(script, options) {
    :started(child) => child
    :not_runnable => fail error.other("the script has no #! line, or isn't a program")
    :failed(reason) => fail error.other("the script didn't start: {reason}")
  }
}

// Returns none if the script is still running.
pub fn outcome_of(result: exec.StopResult) -> Outcome? {
  match result {
    :exited(0) => :answered
    :exited(code) => :failed(code)
    :killed(signal) => :crashed(signal)
    :timed_out => none
    :gone => panic("a script isn't waited for after it has ended")
  }
}

pub fn stop(child: exec.Child) { _ = exec.stop(child, :term, grace) }
