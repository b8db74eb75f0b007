// Starts, follows and stops the script that serves a call, which runs under a keeper (keeper.stet).
import error
import exec
import io
import net
import tasks
import unix
import ./calls { Outcome, Request }
import ./chains { Chain, Status }
import ./names { CallId }

// How long a script has to clean up, between SIGTERM and SIGKILL.
const grace = 2s

// How long the processes that a script leaves behind have to finish once it has failed or its
// answer is whole, as `tee` in `2> >(tee log)` does.
const linger = 250ms

// How long it should take at most until they've all gone, with a second to spare.
pub const leftovers_limit = linger + grace + 1s

// How much of a call's standard error is kept.
const max_error_bytes = 1 << 20

fn variables(top: Path, request: Request, checked_time_left: Duration?) -> List<exec.Variable> {
  ancestry = request.ancestors.map(ancestor => Text(ancestor.service)).join(" ")
  remaining = checked_time_left else max(request.deadline - chains.now(), 0s)
  [
    // The path is absolute, since the script may change its working folder.
    exec.Variable { name: "FCALL_FOLDER", value: io.real_path(top) },
    exec.Variable { name: "FCALL_CALL", value: request.address.text() },
    exec.Variable { name: "FCALL_SERVICE", value: request.service },
    exec.Variable { name: "FCALL_ANCESTRY", value: ancestry },
    exec.Variable { name: "FCALL_REMAINING_MS", value: "{remaining.ms()}" },
  ]
}

// A script writes to pipes and not straight to files. With a file, `> /dev/stdout` would erase what
// it had written, and a script that ignored a full disk would pass part of an answer for the whole.
type Recorder { pipe: net.ConnId, file: io.File }

// The same for standard error, of which only the start is kept.
type ErrorRecorder { pipe: net.ConnId, file: io.File }

// The keeper's parent, stet-exec, which tracks the script's processes.
type Tracker { pid: Pid, start_time: Int }

type Pid = Int where it > 1

// Returns none if the keeper has already gone.
fn tracker_of(keeper: exec.Child) -> Tracker? {
  :ok(kept) = Machine.process(try Pid.of(Exec.pid(keeper))) else return none
  pid = try Pid.of(kept.parent)
  :ok(parent) = Machine.process(pid) else return none
  if parent.parent != unix.Process.pid() { return none }
  Tracker { pid, start_time: try parent.start_time }
}

// `hold` is the keeper's input. Until this side of it is shut, the keeper waits for the rest of the
// answer. The other side closes when the keeper exits, whatever the script has left running.
pub type Script {
  keeper: exec.Child,
  tracker: Tracker?,
  hold: net.ConnId,
  output: Recorder,
  errors: ErrorRecorder,
}

// Each call has its own process, pipes and files, so nothing that's printed can reach another.
// `checked_time_left` is what the call had left when it was checked against a need, if it was.
pub fn Script.start(
  command: Command,
  top: Path,
  chain: Chain,
  request: Request,
  checked_time_left: Duration?,
) -> Script {
  claim before exec.start(_, options) {
    if checked_time_left is some(left) {
      options.env.last() is some(told)
        and told.name == "FCALL_REMAINING_MS"
        and told.value == "{left.ms()}"
    }
  }

  claim if succeeds {
    any io.create_new(path, _) returned file {
      path == chain.path(request.address.call, :output) and file.name == result.output.file.name
    }
  }

  call = request.address.call
  output = io.create_new(chain.path(call, :output), replacing: none)
  errors = io.create_new(chain.path(call, :errors), replacing: none)
  words: List<Text> = ["keep", "--"] + command.words()
  options = exec.Start {
    input: :socket_pair,
    output: :pipe,
    error: :pipe,
    env: variables(top, request, checked_time_left),
    // Whatever the script starts ends with it, even if this worker is killed.
    group: :tree(linger),
    ends_group: :after(grace),
    parent_death_signal: :term,
  }

  keeper = match exec.start(exec.any_program("/proc/self/exe", words), options) {
    :started(started) => started
    :not_runnable => fail error.other("the script's keeper didn't start")
    :failed(reason) => fail error.other("the script's keeper didn't start: {reason}")
  }

  hold = Exec.stream(keeper, :input) else panic("the input is a socket")
  output_pipe = Exec.stream(keeper, :output) else panic("the output is a pipe")
  errors_pipe = Exec.stream(keeper, :error) else panic("the errors are a pipe")
  tracker = tracker_of(keeper)
  Script {
    keeper,
    tracker,
    hold,
    output: Recorder { pipe: output_pipe, file: output },
    errors: ErrorRecorder { pipe: errors_pipe, file: errors },
  }
}

// Returns true at the end of the stream, and false if the task's time runs out first.
fn Recorder.record(self) -> Bool {
  claim if succeeds and result { last Net.read(@pipe) returned :closed }

  // All that's read is saved, once and in order.
  claim before Net.read(_, _, _) {
    io.File.add.calls.size == Net.read.calls.size and io.File.add never failed
  }

  claim before io.File.add(file, bytes) {
    file.name == @file.name
      and last Net.read(@pipe, chunk) returned :ok(size)
      and bytes == chunk
      and size == chunk.size
  }

  var chunk = List<u8>()
  while tasks.yield_now() {
    chunk.clear()
    match Net.read(@pipe, edit chunk, 1 << 16) {
      :ok(_) => @file.add(chunk)
      :closed => return true
      :timed_out | :canceled => break
      :malformed => fail error.other("the script's output couldn't be read")
    }
  }

  false
}

// Returns at the end of the stream, or when the task's time runs out.
fn ErrorRecorder.record(self, chain: Chain, call: CallId) {
  // The file never grows past 1 MiB.
  claim before io.File.add(file, bytes) {
    last io.File.size(measured) returned size
      and measured.name == file.name
      and (bytes.is_empty() or size + bytes.size <= 1_048_576)
  }

  // Each piece is kept whole, or else as much of its start as fits.
  claim before io.File.add(_, bytes) {
    last Net.read(@pipe, chunk) returned :ok(_)
      and last io.File.size returned size
      and chunk.starts_with(bytes)
      and (bytes == chunk or size + bytes.size >= 1_048_576)
  }

  // The errors only count as cut if a piece didn't fit.
  claim before Chain.leave_mark(_, marked, which) {
    marked == call
      and which is :cut
      and last Net.read(@pipe, chunk) returned :ok(_)
      and last io.File.add(_, bytes) returned _
      and bytes.size < chunk.size
  }

  var chunk = List<u8>()
  while tasks.yield_now() {
    chunk.clear()
    match Net.read(@pipe, edit chunk, 1 << 16) {
      :ok(_) => {}
      :closed | :timed_out | :canceled => return
      :malformed => fail error.other("the script's errors couldn't be read")
    }

    room = max(max_error_bytes - @file.size(), 0)
    @file.add(chunk.first_items(room))
    if chunk.size > room {
      as_cleanup(() => chain.leave_mark(call, :cut))
      return drain(@pipe, forever)
    }
  }
}

fn Script.record_answer(self) -> Bool {
  claim before Net.shutdown(_) { Recorder.record(@output) returned true }

  is_whole = @output.record()
  if is_whole { Net.shutdown(@hold) }
  is_whole
}

// Saves what the script prints for up to `limit`. Returns how it ended once it has failed or its
// whole answer is saved, and none before then.
pub fn Script.follow(self, chain: Chain, call: CallId, limit: Duration) -> Outcome? {
  claim if succeeds and result is some(:answered) {
    Recorder.record(@output) returned true and Chain.status_of(_, call) returned some(:exited(0))
  }

  claim if succeeds and result is some(outcome) {
    outcome is :answered | :failed(_) | :crashed(_) | :worker_failed(_)
  }

  (found, _, _) = tasks.limit_waits(
    limit,
    () => tasks.all(
      () => {
        outcome = @wait_for_keeper(chain, call)
        if outcome is not none { tasks.cancel_siblings() }
        outcome
      },
      () => @record_answer(),
      () => @errors.record(chain, call),
    ),
  )

  // The keeper's word alone doesn't show that the answer is all saved.
  if found is some(:answered) and not tasks.limit_waits(limit, () => @output.record()) {
    return none
  }

  found
}

// Returns how the script ended once its keeper has gone, or none if the task's time runs out first.
fn Script.wait_for_keeper(self, chain: Chain, call: CallId) -> Outcome? {
  if Net.wait_for_close(@hold) is :timed_out | :canceled { return none }
  if as_cleanup(() => chain.status_of(call)) is some(status) { return outcome_of(status) }

  // How the keeper itself ended is only known once all of the script's processes have gone.
  match exec.wait_for_end(@keeper) {
    :exited(0) => outcome_of(as_cleanup(() => chain.status_of(call)))
    :exited(code) => :worker_failed("the script's keeper exited with {code}")
    :killed(signal) => :crashed(signal)
    :timed_out => none
    :gone => panic("a script isn't followed after it has ended")
  }
}

fn outcome_of(status: Status?) -> Outcome {
  match status {
    some(:exited(0)) => :answered
    some(:exited(code)) => :failed(code)
    some(:killed(signal)) => :crashed(signal)
    some(:not_started(reason)) => :worker_failed(reason)
    none => :worker_failed("the script's keeper left no status")
  }
}

// Whether the script has exited with 0, and a process that it left is keeping its output open.
pub fn Script.is_output_held(self, chain: Chain, call: CallId) -> Bool {
  chain.has(call, :exited) and not tasks.limit_waits(1ms, () => @record_answer())
}

// Drops what's printed for up to `limit`, since a full pipe would hold up the process that prints.
fn drain(pipe: net.ConnId, limit: Duration) {
  var chunk = List<u8>()
  tasks.limit_waits(limit, () => {
    while tasks.yield_now() and Net.read(pipe, edit chunk, 1 << 16) is :ok(_) { chunk.clear() }
  })
}

// Saves the last of a finished script's errors, while its leftovers have their time to finish.
pub fn Script.record_leftovers(self, chain: Chain, call: CallId) {
  _ = tasks.limit_waits(
    linger,
    () => tasks.all(
      () => if Net.is_open(@errors.pipe) { @errors.record(chain, call) },
      () => drain(@output.pipe, linger),
      () => Exec.wait_without_reaping(@keeper),
    ),
  )
}

// Returns whether a finished script's leftovers have gone within `limit`. Their tree stops them.
pub fn Script.wait_for_leftovers(self, limit: Duration) -> Bool {
  (end, _, _) = tasks.all(
    () => tasks.limit_waits(limit, () => exec.wait_for_end(@keeper)),
    () => drain(@output.pipe, limit),
    () => drain(@errors.pipe, limit),
  )

  end is not :timed_out
}

pub fn Script.stop(self) {
  // The runtime waits for the tracker to pass each signal on, and holds up every thread meanwhile.
  // So it mustn't be left frozen. This fails if it has gone, which holds up nothing.
  if @tracker is some(tracker) {
    _ = ProcessControl.signal_exact(tracker.pid, tracker.start_time, :cont)
  }

  Net.close(@hold)
  _ = tasks.all(
    () => exec.stop(@keeper, :term, grace),
    () => drain(@output.pipe, grace),
    () => drain(@errors.pipe, grace),
  )
}
