// What a caller gives its user once the call has ended: the script's errors, the answer, the tree,
// a message and an exit code.
import io
import json
import system
import unix { SignalKind }
import ./calls { Outcome, Request }
import ./chains { Chain }
import ./input { Input }
import ./names { Service }
import ./timings { Span }

// After a signal the answer isn't printed, so the input is left for whatever reads it next.
pub fn pass_on_streams(
  chain: Chain,
  request: Request,
  outcome: Outcome,
  signal: SignalKind?,
  input: Input,
) {
  pass_on_errors(chain, request)
  if outcome is :answered and signal is none {
    input.use_up()
    print_answer(chain, request)
  }

  chain.discard_streams(request.address.call)
}

// Copies what the script has written to standard error, if it was ever started.
fn pass_on_errors(chain: Chain, request: Request) {
  errors = io.open(
    chain.path(request.address.call, :errors)
  ) catch io.Error { reason: :missing, .. } {
    return
  }

  // This comes first, since the worker may still be adding to the file until it leaves the mark.
  is_cut = chain.has(request.address.call, :cut)

  // If standard error can't be written, there's nowhere to say so.
  var is_mid_line = false
  errors.read_with(chunk => {
    _ = Stderr.write(chunk)
    is_mid_line = not chunk.ends_with("\n")
  })

  if is_cut {
    if is_mid_line { _ = Stderr.write("\n") }
    Log.line("fcall: {request.service}: standard error was cut after 1 MiB")
  }
}

fn print_answer(chain: Chain, request: Request) {
  // It prints all of this call's output file, and nothing else.
  claim never uses files except [files.read]
  claim every contents: List<u8> {
    if succeeds and io.holds(chain.path(request.address.call, :output).display(), contents) {
      io.printed() == contents
    }
  }

  path = chain.path(request.address.call, :output)
  var output = io.reader(path)
  while output.fill(1) > 0 {
    invariant output.name == path.display() and output.end == system.no_limit
    invariant every contents: List<u8> {
      if io.holds(path.display(), contents) {
        output.position() <= contents.size and io.printed() == contents[..output.position()]
      }
    }

    io.write_stdout(output.buffered())
    output.skip(output.buffered().size)
  }
}

// `report` is where to save the tree.
pub data TreeOptions { is_printed: Bool, report: Path? }

pub fn TreeOptions.is_wanted(self) -> Bool { @is_printed or @report is not none }

pub fn present_tree(options: TreeOptions, tree: List<Span>) {
  if options.is_printed { io.print_error(timings.table_of(tree).trim_end()) }
  if options.report is some(path) { io.save_or_print(path, add => add("{json.encode(tree)}\n")) }
}

// Announces the outcome, and returns the exit code. That's the signal's own after SIGINT, and after
// any signal that came too late to cancel an answered call.
pub fn conclude(chain: Chain, request: Request, outcome: Outcome, signal: SignalKind?) -> u8 {
  is_held = outcome is :timed_out and chain.has(request.address.call, :held)
  code = announce(request.service, outcome, is_held)
  match signal {
    some(kind) if kind is :int or code == 0 => kind.exit_code()
    else => code
  }
}

// Says what went wrong, if anything did, and returns the exit code.
pub fn announce(service: Service, outcome: Outcome, is_output_held: Bool = false) -> u8 {
  if is_output_held {
    Log.line(
      "fcall: {service}: {outcome}: the script exited, but a process that it left still holds its output"
    )
  } else if outcome is not :answered {
    Log.line("fcall: {service}: {outcome}")
  }

  calls.exit_code(outcome)
}
