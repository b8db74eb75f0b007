// The caller's side of a call: write the request, wait for the outcome, and pass on the answer.
import io
import json
import sockets { SignalQueue }
import system
import unix { SignalKind }
import ./admission
import ./calls { Outcome, Request, Uptime }
import ./chains { Chain, Ending }
import ./input { Input }
import ./names { Address, CallId, Service }
import ./tickets { Ticket }
import ./timings { Span, Times }
import ./trees { Tree }
import ./waiting

// `parent` is the call whose script is making this one, and `report` is where to save the tree.
pub data Order {
  service: Service,
  timeout: Duration?,
  spare: Duration?,
  parent: Address?,
  shows_tree: Bool,
  report: Path?,
}

spec fn is_child_of(request: Request, parent: CallId, spare: Duration) -> Bool {
  any Chain.request_of(_, call) returned some(above) {
    call == parent
      and request.deadline <= above.deadline
      and request.deadline <= above.deadline - spare
      and request.ancestors.last() is some(nearest)
      and request.ancestors == above.ancestors + [nearest]
      and nearest.call == above.address.call
      and last Chain.claim_of(_, parent) returned some(claimed)
      and nearest.worker == claimed.worker
  }
}

// Makes a call, and returns the exit code for its outcome. It's the signal's own code after SIGINT,
// and after any signal that came too late to cancel an answered call.
pub fn call(top: Path, order: Order) -> u8 {
  // A script's call has the ancestry in its parent's files, and a deadline that's no later, less
  // any time that it's to spare.
  claim before Chain.open_call(_, request) {
    if order.parent is some(parent) {
      is_child_of(request, parent.call, order.spare else 0s)
    } else {
      request.ancestors.is_empty()
    }
  }

  // It's for the service that its caller named, and has no longer than that asked for.
  claim before Chain.open_call(_, request) {
    request.service == order.service
      and (last chains.now() returned now and request.made == now)
      and if order.timeout is some(limit) { request.deadline <= request.made + limit }
  }

  claim if succeeds and result == 0 { make_call returned 0 }
  claim if succeeds {
    every make_call(_, _, _, _) returned code { result == code }
  }

  claim before Chain.settle(_, _, proposed) { proposed is not :answered }

  // One call is queued at most, and it's the one that was opened.
  claim Ticket.add.calls.size <= 1
  claim before Ticket.add(ticket, _) {
    any Chain.open_call(_, request) returned _ { ticket == Ticket.of(request) }
  }

  parent = order.parent else return Chain.create(top).visit(chain => {
    request = Request.outermost(chain.root, order.service, chains.now(), order.timeout)
    make_call(top, chain, request, order)
  })

  joined = Chain.join(top, parent.root) else return reject_orphan(order)
  joined.visit(chain => {
    request = child_request(chain, parent.call, order) else return reject_orphan(order)

    make_call(top, chain, request, order)
  })
}

// The ancestry and the deadline come from the parent's files, and not from the environment, so a
// script can't change them. Returns none if the parent isn't running.
fn child_request(chain: Chain, parent: CallId, order: Order) -> Request? {
  if chain.has_ended(parent) { return none }
  request = try chain.request_of(parent)
  claimed = try chain.claim_of(parent)
  request.child(
    claimed.worker,
    chains.new_call_id(),
    order.service,
    chains.now(),
    order.timeout,
    order.spare else 0s,
  )
}

// Ends a call whose parent is already over. It leaves no files, since its chain may be gone.
fn reject_orphan(order: Order) -> u8 {
  present_tree(order, [
    Span {
      call: chains.new_call_id(),
      service: order.service,
      depth: 0,
      worker: none,
      outcome: :parent_ended,
      start: 0s,
      limit: 0s,
      times: Times { total: 0s, queued: 0s, own: 0s, below: 0s },
    },
  ])

  announce(order.service, :parent_ended)
}

fn make_call(top: Path, chain: Chain, request: Request, order: Order) -> u8 {
  // Nothing is printed as an answer, and the exit code isn't 0, unless this call was answered.
  claim before io.write_stdout(_) {
    last Chain.ending_of(_, request.address.call) returned some(found)
      and found.outcome is :answered
  }

  claim if succeeds and result == 0 { print_answer(chain, request) returned _ }

  // The exit code is that of the outcome in this call's file, which is what everyone else reads.
  claim before announce(_, outcome, _) {
    any Chain.ending_of(_, call) returned some(found) {
      call == request.address.call and found.outcome == outcome
    }
  }

  // It's this call's answer that's printed, once.
  claim print_answer.calls.size <= 1
  claim before print_answer(from, answered) { from.root == chain.root and answered == request }
  claim never uses io.write_stdout except [print_answer]

  // Nor is a file on standard input used up unless this call was answered.
  claim before Input.use_up(_) {
    last Chain.ending_of(_, request.address.call) returned some(found)
      and found.outcome is :answered
  }

  claim if succeeds and result == 0 { Input.use_up returned _ }

  // A signal that's caught isn't forgotten, whatever the outcome.
  claim if succeeds {
    every SignalQueue.next(_, _) returned caught {
      if caught is some(kind) {
        result != 0 and if kind is :int { result == 130 }
      }
    }
  }

  // A call that's turned away never has a ticket, so no worker can run it.
  claim before Chain.turn_away(_, _) { Ticket.add never called }
  claim before Ticket.add(_, _) { Chain.turn_away never called }

  _presence = chain.open_call(request)
  (input, unqueued) = admission.admit(top, chain, request, order.spare)
  var tree: Tree? = if order.shows_tree or order.report is not none {
    Tree.below(request)
  } else {
    none
  }

  (ending, signal) = if unqueued is some(early) {
    (early, none)
  } else {
    waiting.queue_and_wait(top, chain, request, edit tree)
  }

  pass_on_errors(chain, request)
  if ending.outcome is :answered and signal is none {
    input.use_up()
    print_answer(chain, request)
  }

  chain.discard_streams(request.address.call)
  if edit tree is some(wanted) { present_tree(order, wanted.finish(chain, request, ending)) }

  is_held = ending.outcome is :timed_out and chain.has(request.address.call, :held)
  code = announce(request.service, ending.outcome, is_held)
  match signal {
    some(kind) if kind is :int or code == 0 => kind.exit_code()
    else => code
  }
}

fn present_tree(order: Order, tree: List<Span>) {
  if order.shows_tree { io.print_error(timings.table_of(tree).trim_end()) }
  if order.report is some(path) { io.save_or_print(path, add => add("{json.encode(tree)}\n")) }
}

// Says what went wrong, if anything did, and returns the exit code.
fn announce(service: Service, outcome: Outcome, is_output_held: Bool = false) -> u8 {
  if is_output_held {
    Log.line(
      "fcall: {service}: {outcome}: the script exited, but a process that it left still holds its output"
    )
  } else if outcome is not :answered {
    Log.line("fcall: {service}: {outcome}")
  }

  calls.exit_code(outcome)
}

// Copies what the script has written to standard error, if it was ever started.
fn pass_on_errors(chain: Chain, request: Request) {
  errors = io.open(
    chain.path(request.address.call, :errors)
  ) catch io.Error { reason: :missing, .. } {
    return
  }

  // This comes first, since the worker may still be adding to the file until it leaves the mark.
  is_cut = chain.has(request.address.call, :cut)

  // If standard error can't be written, there's nowhere to say so.
  var is_mid_line = false
  errors.read_with(chunk => {
    _ = Stderr.write(chunk)
    is_mid_line = not chunk.ends_with("\n")
  })

  if is_cut {
    if is_mid_line { _ = Stderr.write("\n") }
    Log.line("fcall: {request.service}: standard error was cut after 1 MiB")
  }
}

fn print_answer(chain: Chain, request: Request) {
  // It prints all of this call's output file, and nothing else.
  claim never uses files except [files.read]
  claim every contents: List<u8> {
    if succeeds and io.holds(chain.path(request.address.call, :output).display(), contents) {
      io.printed() == contents
    }
  }

  path = chain.path(request.address.call, :output)
  var output = io.reader(path)
  while output.fill(1) > 0 {
    invariant output.name == path.display() and output.end == system.no_limit
    invariant every contents: List<u8> {
      if io.holds(path.display(), contents) {
        output.position() <= contents.size and io.printed() == contents[..output.position()]
      }
    }

    io.write_stdout(output.buffered())
    output.skip(output.buffered().size)
  }
}
