// What workers do for the whole folder, beside serving calls.
import io
import ./calls { Request }
import ./chains { Chain }
import ./deadlocks
import ./offers
import ./tickets { Ticket }

// Removes what killed processes, or a power cut, have left behind.
pub fn sweep(top: Path) {
  offers.remove_dead(top)
  chains.remove_abandoned(top)
}

// Refuses the calls that have left workers waiting on each other.
//
// The folder can't be read in one instant. But a call never returns to the queue, so those that are
// queued both before and after the workers are listed were all waiting together.
pub fn break_deadlocks(top: Path) {
  queued = tickets.list(top).filter_map(ticket => nested_request(top, ticket))
  if queued.is_empty() { return }
  workers = offers.living_workers(top)
  stuck = deadlocks.stuck_calls(queued, workers)
  if stuck.is_empty() or offers.living_workers(top) != workers { return }

  confirmed = stuck.filter(request => is_still_waiting(top, request))
  for victim in deadlocks.victims(confirmed, workers) {
    joined = Chain.join(top, victim.address.root) else continue
    _ = joined.visit(chain => chain.refuse(Ticket.of(victim), :deadlock))
  }
}

// An outermost call has no worker waiting for it, so it can't be part of a deadlock.
fn nested_request(top: Path, ticket: Ticket) -> Request? {
  call = ticket.address.call
  if call == ticket.address.root { return none }
  joined = try Chain.join(top, ticket.address.root)
  joined.visit(chain => if chain.is_caller_lost(call) { none } else { chain.request_of(call) })
}

// If any call above it has ended, that call's worker is about to be free.
fn is_still_waiting(top: Path, request: Request) -> Bool {
  joined = Chain.join(top, request.address.root) else return false
  joined.visit(chain => {
    io.exists(Ticket.of(request).path(top))
      and chains.now() < request.deadline
      and not chain.has_ended(request.address.call)
      and not request.ancestors.any(ancestor => chain.has_ended(ancestor.call))
  })
}
