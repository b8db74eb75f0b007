// A keeper is a process between a worker and the script of one call. It's the root of the script's
// process tree, so when it exits, the script and all that it started are stopped. It exits once the
// call is over, which stops abandoned work even if the worker is frozen.
import error
import exec
import sockets
import tasks
import ./answer_end { AnswerEnd }
import ./calls { Request }
import ./chains { Chain, Status }
import ./names { Address }

pub fn keep(top: Path, address: Address, command: Command) {
  claim before Chain.leave_status(_, call, status) {
    call == address.call and last run(_, address, _) returned some(status)
  }

  claim before Chain.settle(_, _, proposed) { proposed is not :answered }

  // A script may signal its whole process group, as `kill 0` does, and the keeper is in it.
  sockets.receive_signals([:term, :int, :hup, :quit, :usr1, :usr2], _ => {
    joined = Chain.join(top, address.root) else return
    joined.visit(chain => {
      if run(chain, address, command) is some(status) { chain.leave_status(address.call, status) }
    })
  })
}

// Returns how the script ended, or none if its call ended first.
fn run(chain: Chain, address: Address, command: Command) -> Status? {
  // The script starts once, on its own call's input, and after that call was found still open.
  claim exec.start_detached.calls.size <= 1
  claim before exec.start_detached(_, options) {
    options.input is :file(input, :read)
      and input == chain.path(address.call, :input)
      and last Chain.request_of(_, address.call) returned some(request)
      and last Chain.review(_, request) returned none
  }

  // It only counts as having exited with 0 if it did, and its output came to an end by itself.
  claim if succeeds and result is some(:exited(0)) {
    exec.wait_for_end returned :exited(0) and AnswerEnd.wait returned :reached
  }

  claim before Chain.leave_mark(_, call, which) {
    call == address.call and which is :exited and exec.wait_for_end returned :exited(0)
  }

  request = try chain.request_of(address.call)

  // The worker's SIGTERM may have come while the keeper was starting, and the script would miss it.
  if chain.review(request) is not none { return none }
  options = exec.Start {
    input: :file(chain.path(address.call, :input), :read),
    output: :inherit,
    error: :inherit,
  }

  // It's detached so that the keeper's exit doesn't kill it before its grace period.
  script = match exec.start_detached(command, options) {
    :started(started) => started
    :not_runnable => return :not_started("the script has no #! line, or isn't a program")
    :failed(reason) => return :not_started("the script didn't start: {reason}")
  }

  if AnswerEnd.let_go() is :failed { fail error.other("the keeper couldn't close its output") }
  status = try while_open(chain, request, () => wait_for_script(script))

  // Exiting would stop the processes that the script left behind, which may still be printing.
  if status is :exited(0) {
    chain.leave_mark(address.call, :exited)
    _ = try while_open(chain, request, () => wait_for_end_of_answer())
  }

  status
}

// Calls `wait` until it returns something. Returns none if the call ends first.
fn while_open<T: Owned, E>(chain: Chain, request: Request, wait: fn() -> T? fails E) -> T? {
  loop {
    if tasks.limit_waits(chains.review_interval, () => wait()) is some(value) { return value }
    if chain.review(request) is not none { return none }
  }
}

fn wait_for_script(script: exec.ChildId) -> Status? {
  match exec.wait_for_end(script) {
    :exited(code) => :exited(code)
    :killed(signal) => :killed(signal)
    :timed_out => none
    :gone => panic("a script isn't followed after it has ended")
  }
}

fn wait_for_end_of_answer() -> Bool? {
  match AnswerEnd.wait() {
    :reached => true
    :timed_out | :canceled => none
    :failed | :malformed => fail error.other("the keeper couldn't read its input")
  }
}
