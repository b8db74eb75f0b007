// What workers do for the whole folder, beside serving calls.
import io
import ./calls { Request, Uptime }
import ./chains { Chain }
import ./deadlocks { Deadlock }
import ./desk { Desk }
import ./names { CallId }
import ./offers { Worker }
import ./tickets { Ticket }
import ./turns
import ./refusals

// How long a deadlock that's been seen may be acted on. No call may be refused over 250ms after
// it's over, and the rest of that is for the refusal itself.
const look_life = 200ms

// Once in each round, reviews the calls that this worker's scripts have made, and if there are any,
// sees that someone looks for deadlocks. It returns when all of the worker's places have.
pub fn make_rounds(top: Path) {
  claim before Chain.settle(_, _, proposed) { proposed is not :answered }

  // This has an entry for each running call whose script has made any.
  var ended_children = Map<CallId, Set<CallId>>()
  while desk.stays_staffed(turns.until_next_round(chains.now())) {
    running = Desk.running()
    ended_children.retain((call, _) => running.any(address => address.call == call))
    for address in running {
      {
        joined = Chain.join(top, address.root) else continue
        joined.visit(chain => if chain.has_children(address.call) {
          chain.review_children(
            address.call,
            edit ended_children.get_or_insert(address.call, Set()),
          )
        })
      } catch e {
        Log.line("fcall: couldn't review a script's calls: {e}")
      }
    }

    if ended_children.is_empty() { continue }
    {
      if turns.take_turn(top, chains.now()) { inspect_queue(top) }
    } catch e {
      Log.line("fcall: couldn't look for deadlocks: {e}")
    }
  }
}

// One look at the queue and the workers does for both of the jobs of whoever has the turn.
fn inspect_queue(top: Path) {
  queued = queued_children(top)
  if queued.is_empty() { return }

  now = chains.now()
  workers = offers.roster(top).living
  break_deadlocks(top, queued, workers, now)
  wake_hopeless_callers(top, queued, workers, now)
}

// Refuses the calls that have left workers waiting on each other.
fn break_deadlocks(top: Path, queued: [Request], workers: [Worker], now: Uptime) {
  for deadlock in deadlocks.find(queued, workers, now) { refuse_if_stuck(top, deadlock, workers) }
}

// A call that's hopeless whatever else is queued is for its own caller to refuse.
fn wake_hopeless_callers(top: Path, queued: [Request], workers: [Worker], now: Uptime) {
  for request in queued {
    if refusals.refusal(request, workers, now) is none { continue }
    joined = Chain.join(top, request.address.root) else continue
    joined.visit(chain => chain.page(request.address.call))
  }
}

// Looks again at just the calls of one deadlock, since the search may have taken long, and refuses
// as many as it can while that look is fresh. The next search finds any that are left.
//
// The folder can't be read in one instant. But a call never returns to the queue, so those that are
// queued both before and after the workers are listed were all waiting together.
fn refuse_if_stuck(top: Path, deadlock: Deadlock, expected: [Worker]) {
  // A call is only refused if it's stuck among calls that were all seen to be still queued, with
  // workers that two looks agreed on.
  claim before Chain.refuse(_, refused, outcome, _) {
    outcome is :deadlock
      and offers.roster.calls.size >= 2
      and any deadlocks.stuck_calls(waiting, workers, time) returned stuck {
        stuck.any(victim => refused == Ticket.of(victim))
          and chains.now() returned time
          and (every request in waiting { is_still_queued(top, request) returned true })
          and every offers.roster(_) returned seen {
            seen.living == workers and every offers.roster(_) returned again { again == seen }
          }
      }
  }

  // And only within 200ms of a moment that came before any of that was seen.
  claim before offers.roster(_) { chains.now.calls.size >= 1 }
  claim before is_still_queued(_, _) { chains.now.calls.size >= 1 }
  claim before Chain.refuse(_, _, _, until) {
    until is some(limit) and chains.now.calls[0].result is some(began) and limit <= began + 200ms
  }

  // With a later time, a worker that had since taken a call could also seem too slow for it.
  began = chains.now()
  workers = offers.roster(top)
  if workers.living != expected or offers.roster(top) != workers { return }

  var others = List<Request>()
  for request in deadlock.others {
    invariant every kept in others { is_still_queued(top, kept) returned true }

    if is_still_queued(top, request) { others.push(request) }
  }

  for request in deadlock.completing {
    if chains.now() >= began + look_life { return }
    if not is_still_queued(top, request) { continue }
    stuck = deadlocks.stuck_calls(copy others + [request], workers.living, began)
    if not stuck.has(request) { continue }
    joined = Chain.join(top, request.address.root) else continue
    _ = joined.visit(chain => chain.refuse(Ticket.of(request), :deadlock, began + look_life))
  }
}

// Returns the queued calls that seem to be keeping scripts waiting, in the order that they were
// queued. An outermost call has no worker waiting for it, so it can't be part of a deadlock.
//
// This is a rough `is_still_queued` for a whole queue. It joins each chain and looks at each
// ancestor only once, which is quick, but by the end what it found may be out of date.
fn queued_children(top: Path) -> List<Request> {
  nested = tickets.list_as_queued(top)
    .map(ticket => ticket.address)
    .filter(address => address.call != address.root)
  var found = Map<CallId, Request>(), is_over = Map<CallId, Bool>()
  for root, addresses in nested.group_by(address => address.root) {
    joined = Chain.join(top, root) else continue
    joined.visit(chain => {
      for address in addresses {
        if chain.has_ended(address.call) { continue }
        request = chain.request_of(address.call) else continue
        is_abandoned = request.ancestors.any(ancestor => {
          is_over.get_or_insert_by(ancestor.call, () => chain.has_ended(ancestor.call))
        })

        if chains.now() < request.deadline and not is_abandoned { found[address.call] = request }
      }
    })
  }

  nested.filter_map(address => found.swap_remove(address.call))
}

// Reads all of a call's state afresh, as a refusal needs. It doesn't count as queued if any call
// above it has ended, since that call's worker is about to be free.
fn is_still_queued(top: Path, request: Request) -> Bool {
  claim if succeeds and result {
    io.exists(Ticket.of(request).path(top)) returned true
      and (any chains.now() returned now { now < request.deadline })
      and Chain.has_ended(_, request.address.call) returned false
      and every ancestor in request.ancestors { Chain.has_ended(_, ancestor.call) returned false }
  }

  joined = Chain.join(top, request.address.root) else return false
  joined.visit(chain => {
    io.exists(Ticket.of(request).path(top))
      and chains.now() < request.deadline
      and not chain.has_ended(request.address.call)
      and not request.ancestors.any(ancestor => chain.has_ended(ancestor.call))
  })
}
