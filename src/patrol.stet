// What workers do for the whole folder, beside serving calls.
import io
import ./calls { Request }
import ./chains { Chain }
import ./deadlocks
import ./offers
import ./tickets { Ticket }

// Removes what killed processes, or a power cut, have left behind.
pub fn sweep(top: Path) {
  offers.remove_dead(top)
  chains.remove_abandoned(top)
}

// Refuses the calls that have left workers waiting on each other.
//
// The folder can't be read in one instant. But a call never returns to the queue, so those that are
// queued both before and after the workers are listed were all waiting together.
pub fn break_deadlocks(top: Path) {
  // A call is only refused if it's stuck among calls that were all seen to be still waiting, with
  // workers that two looks agreed on.
  claim before Chain.refuse(_, refused, outcome) {
    outcome is :deadlock
      and offers.roster.calls.size >= 2
      and any deadlocks.victims(waiting, workers, time) returned victims {
        victims.any(victim => refused == Ticket.of(victim))
          and chains.now() returned time
          and (every request in waiting { is_still_waiting(top, request) returned true })
          and every offers.roster(_) returned seen {
            seen.living == workers and every offers.roster(_) returned again { again == seen }
          }
      }
  }

  queued = tickets.list(top).filter_map(ticket => nested_request(top, ticket))
  if queued.is_empty() { return }

  // With a later time, a worker that had since taken a call could seem too slow for it.
  now = chains.now()
  workers = offers.roster(top)
  stuck = deadlocks.stuck_calls(queued, workers.living, now)
  if stuck.is_empty() or offers.roster(top) != workers { return }

  var confirmed = List<Request>()
  for request in stuck {
    invariant every kept in confirmed { is_still_waiting(top, kept) returned true }

    if is_still_waiting(top, request) { confirmed.push(request) }
  }

  for victim in deadlocks.victims(confirmed, workers.living, now) {
    joined = Chain.join(top, victim.address.root) else continue
    _ = joined.visit(chain => chain.refuse(Ticket.of(victim), :deadlock))
  }
}

// An outermost call has no worker waiting for it, so it can't be part of a deadlock.
fn nested_request(top: Path, ticket: Ticket) -> Request? {
  call = ticket.address.call
  if call == ticket.address.root { return none }
  joined = try Chain.join(top, ticket.address.root)
  joined.visit(chain => if chain.is_caller_lost(call) { none } else { chain.request_of(call) })
}

// If any call above it has ended, that call's worker is about to be free.
fn is_still_waiting(top: Path, request: Request) -> Bool {
  claim if succeeds and result {
    io.exists(Ticket.of(request).path(top)) returned true
      and (any chains.now() returned now { now < request.deadline })
      and Chain.has_ended(_, request.address.call) returned false
      and every ancestor in request.ancestors { Chain.has_ended(_, ancestor.call) returned false }
  }

  joined = Chain.join(top, request.address.root) else return false
  joined.visit(chain => {
    io.exists(Ticket.of(request).path(top))
      and chains.now() < request.deadline
      and not chain.has_ended(request.address.call)
      and not request.ancestors.any(ancestor => chain.has_ended(ancestor.call))
  })
}
