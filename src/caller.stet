// The caller's side of a call. It makes the request, and takes it through the steps in
// admission.stet, waiting.stet and delivery.stet. The claims here are about those steps together.
import io
import sockets { SignalQueue }
import ./admission
import ./calls { Request }
import ./chains { Chain }
import ./delivery { TreeOptions }
import ./input { Input }
import ./names { Address, CallId, Service }
import ./tickets { Ticket }
import ./timings { Span, Times }
import ./trees { Tree }
import ./waiting

// `parent` is the call whose script is making this one.
pub data Order {
  service: Service,
  timeout: Duration?,
  spare: Duration?,
  parent: Address?,
  tree: TreeOptions,
}

spec fn is_child_of(request: Request, parent: CallId, spare: Duration) -> Bool {
  any Chain.request_of(_, call) returned some(above) {
    call == parent
      and request.deadline <= above.deadline
      and request.deadline <= above.deadline - spare
      and request.ancestors.last() is some(nearest)
      and request.ancestors == above.ancestors + [nearest]
      and nearest.call == above.address.call
      and last Chain.claim_of(_, parent) returned some(claimed)
      and nearest.worker == claimed.worker
  }
}

// Makes a call, and returns the exit code.
pub fn call(top: Path, order: Order) -> u8 {
  // A script's call has the ancestry in its parent's files, and a deadline that's no later, less
  // any time that it's to spare.
  claim before Chain.open_call(_, request) {
    if order.parent is some(parent) {
      is_child_of(request, parent.call, order.spare else 0s)
    } else {
      request.ancestors.is_empty()
    }
  }

  // It's for the service that its caller named, and has no longer than that asked for.
  claim before Chain.open_call(_, request) {
    request.service == order.service
      and (last chains.now() returned now and request.made == now)
      and if order.timeout is some(limit) { request.deadline <= request.made + limit }
  }

  claim if succeeds and result == 0 { make_call returned 0 }
  claim if succeeds {
    every make_call(_, _, _, _) returned code { result == code }
  }

  claim before Chain.settle(_, _, proposed) { proposed is not :answered }

  // One call is queued at most, and it's the one that was opened.
  claim Ticket.add.calls.size <= 1
  claim before Ticket.add(ticket, _) {
    any Chain.open_call(_, request) returned _ { ticket == Ticket.of(request) }
  }

  parent = order.parent else return Chain.create(top).visit(chain => {
    request = Request.outermost(chain.root, order.service, chains.now(), order.timeout)
    make_call(top, chain, request, order)
  })

  joined = Chain.join(top, parent.root) else return reject_orphan(order)
  joined.visit(chain => {
    request = child_request(chain, parent.call, order) else return reject_orphan(order)

    make_call(top, chain, request, order)
  })
}

// The ancestry and the deadline come from the parent's files, and not from the environment, so a
// script can't change them. Returns none if the parent isn't running.
fn child_request(chain: Chain, parent: CallId, order: Order) -> Request? {
  if chain.has_ended(parent) { return none }
  request = try chain.request_of(parent)
  claimed = try chain.claim_of(parent)
  request.child(
    claimed.worker,
    chains.new_call_id(),
    order.service,
    chains.now(),
    order.timeout,
    order.spare else 0s,
  )
}

// Ends a call whose parent is already over. It leaves no files, since its chain may be gone.
fn reject_orphan(order: Order) -> u8 {
  delivery.present_tree(order.tree, [
    Span {
      call: chains.new_call_id(),
      service: order.service,
      depth: 0,
      worker: none,
      outcome: :parent_ended,
      start: 0s,
      limit: 0s,
      times: Times { total: 0s, queued: 0s, own: 0s, below: 0s },
    },
  ])

  delivery.announce(order.service, :parent_ended)
}

fn make_call(top: Path, chain: Chain, request: Request, order: Order) -> u8 {
  // Nothing is printed as an answer, and the exit code isn't 0, unless this call was answered.
  claim before io.write_stdout(_) {
    last Chain.ending_of(_, request.address.call) returned some(found)
      and found.outcome is :answered
  }

  claim if succeeds and result == 0 { delivery.print_answer(chain, request) returned _ }

  // The exit code is that of the outcome in this call's file, which is what everyone else reads.
  claim before delivery.announce(_, outcome, _) {
    any Chain.ending_of(_, call) returned some(found) {
      call == request.address.call and found.outcome == outcome
    }
  }

  // It's this call's answer that's printed, once.
  claim delivery.print_answer.calls.size <= 1
  claim before delivery.print_answer(from, answered) {
    from.root == chain.root and answered == request
  }

  claim never uses io.write_stdout except [delivery.print_answer]

  // Nor is a file on standard input used up unless this call was answered.
  claim before Input.use_up(_) {
    last Chain.ending_of(_, request.address.call) returned some(found)
      and found.outcome is :answered
  }

  claim if succeeds and result == 0 { Input.use_up returned _ }

  // A signal that's caught isn't forgotten, whatever the outcome.
  claim if succeeds {
    every SignalQueue.next(_, _) returned caught {
      if caught is some(kind) {
        result != 0 and if kind is :int { result == 130 }
      }
    }
  }

  // A call that's turned away never has a ticket, so no worker can run it.
  claim before Chain.turn_away(_, _) { Ticket.add never called }
  claim before Ticket.add(_, _) { Chain.turn_away never called }

  _presence = chain.open_call(request)
  (input, unqueued) = admission.admit(top, chain, request, order.spare)
  var tree: Tree? = if order.tree.is_wanted() { Tree.below(request) } else { none }
  (ending, signal) = if unqueued is some(early) {
    (early, none)
  } else {
    waiting.queue_and_wait(top, chain, request, edit tree)
  }

  delivery.pass_on_streams(chain, request, ending.outcome, signal, input)
  if edit tree is some(wanted) {
    delivery.present_tree(order.tree, wanted.finish(chain, request, ending))
  }

  delivery.conclude(chain, request, ending.outcome, signal)
}
