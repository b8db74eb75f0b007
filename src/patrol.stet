// What workers do for the whole folder, beside serving calls.
import io
import ./calls { Request }
import ./chains { Chain }
import ./deadlocks
import ./desk { Desk }
import ./names { CallId }
import ./offers
import ./tickets { Ticket }
import ./turns

// Removes what killed processes, or a power cut, have left behind.
pub fn sweep(top: Path) {
  offers.remove_dead(top)
  chains.remove_abandoned(top)
  turns.remove_past(top, chains.now())
}

// Once in each round, reviews the calls that this worker's scripts have made, and if there are any,
// sees that someone looks for deadlocks. It returns when all of the worker's places have.
pub fn make_rounds(top: Path) {
  claim before Chain.settle(_, _, proposed) { proposed is not :answered }

  // This has an entry for each running call whose script has made any.
  var ended_children = Map<CallId, Set<CallId>>()
  while desk.stays_staffed(turns.until_next_round(chains.now())) {
    running = Desk.running()
    ended_children.retain((call, _) => running.any(address => address.call == call))
    for address in running {
      {
        joined = Chain.join(top, address.root) else continue
        joined.visit(chain => if chain.has_children(address.call) {
          chain.review_children(
            address.call,
            edit ended_children.get_or_insert(address.call, Set()),
          )
        })
      } catch e {
        Log.line("fcall: couldn't review a script's calls: {e}")
      }
    }

    if ended_children.is_empty() { continue }
    {
      if turns.take_turn(top, chains.now()) { break_deadlocks(top) }
    } catch e {
      Log.line("fcall: couldn't look for deadlocks: {e}")
    }
  }
}

// Refuses the calls that have left workers waiting on each other.
//
// The folder can't be read in one instant. But a call never returns to the queue, so those that are
// queued both before and after the workers are listed were all waiting together.
pub fn break_deadlocks(top: Path) {
  // A call is only refused if it's stuck among calls that were all seen to be still waiting, with
  // workers that two looks agreed on.
  claim before Chain.refuse(_, refused, outcome) {
    outcome is :deadlock
      and offers.roster.calls.size >= 2
      and any deadlocks.victims(waiting, workers, time) returned victims {
        victims.any(victim => refused == Ticket.of(victim))
          and chains.now() returned time
          and (every request in waiting { is_still_waiting(top, request) returned true })
          and every offers.roster(_) returned seen {
            seen.living == workers and every offers.roster(_) returned again { again == seen }
          }
      }
  }

  queued = tickets.list(top).filter_map(ticket => nested_request(top, ticket))
  if queued.is_empty() { return }

  // With a later time, a worker that had since taken a call could seem too slow for it.
  now = chains.now()
  workers = offers.roster(top)
  stuck = deadlocks.stuck_calls(queued, workers.living, now)
  if stuck.is_empty() or offers.roster(top) != workers { return }

  var confirmed = List<Request>()
  for request in stuck {
    invariant every kept in confirmed { is_still_waiting(top, kept) returned true }

    if is_still_waiting(top, request) { confirmed.push(request) }
  }

  for victim in deadlocks.victims(confirmed, workers.living, now) {
    joined = Chain.join(top, victim.address.root) else continue
    _ = joined.visit(chain => chain.refuse(Ticket.of(victim), :deadlock))
  }
}

// An outermost call has no worker waiting for it, so it can't be part of a deadlock.
fn nested_request(top: Path, ticket: Ticket) -> Request? {
  call = ticket.address.call
  if call == ticket.address.root { return none }
  joined = try Chain.join(top, ticket.address.root)
  joined.visit(chain => if chain.is_caller_lost(call) { none } else { chain.request_of(call) })
}

// If any call above it has ended, that call's worker is about to be free.
fn is_still_waiting(top: Path, request: Request) -> Bool {
  claim if succeeds and result {
    io.exists(Ticket.of(request).path(top)) returned true
      and (any chains.now() returned now { now < request.deadline })
      and Chain.has_ended(_, request.address.call) returned false
      and every ancestor in request.ancestors { Chain.has_ended(_, ancestor.call) returned false }
  }

  joined = Chain.join(top, request.address.root) else return false
  joined.visit(chain => {
    io.exists(Ticket.of(request).path(top))
      and chains.now() < request.deadline
      and not chain.has_ended(request.address.call)
      and not request.ancestors.any(ancestor => chain.has_ended(ancestor.call))
  })
}
