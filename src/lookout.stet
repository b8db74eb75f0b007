// Until a worker takes a call, its caller looks at the workers now and then, and refuses it once
// it's hopeless.
import io
import ./calls { Outcome, Request, Uptime }
import ./chains { Chain, Ending }
import ./names { WorkerId }
import ./offers { Worker }
import ./refusals
import ./tickets { Ticket }

const look_interval = 250ms

// The patrol rings the pager of a script's call if that's hopeless or over. So this only matters
// while the script's worker is frozen.
const patrolled_look_interval = 1s

// For a call that seemed hopeless, when the workers then changed or its ticket was in use.
const retry_interval = 25ms

// Each look that doesn't refuse the call sets `next_look`.
pub type Lookout {
  interval: Duration,
  able_worker: WorkerId? = none,  // the last that was found to be able to start the call
  pub readonly next_look: Uptime = 0s,
  pub readonly is_urgent: Bool = true,  // whether a queued call is to have a look at once
}

pub fn Lookout.new(is_patrolled: Bool = false) -> Lookout {
  Lookout { interval: if is_patrolled { patrolled_look_interval } else { look_interval } }
}

pub fn Lookout.is_due(self) -> Bool { @is_urgent or chains.now() >= @next_look }
pub fn Lookout.make_urgent(edit self) { @is_urgent = true }

// Every worker that offers the call's service, if there's any, has all of its places among its
// ancestors or needs more time than it has left.
spec fn is_hopeless(request: Request, workers: [Worker], now: Uptime) -> Bool {
  every worker in workers {
    if refusals.is_candidate(worker, request) { refusals.needs_too_much(worker, request, now) }
  }
}

// Two equal looks found no worker that could get to the call and start it in time.
spec fn was_found_hopeless(top: Path, request: Request) -> Bool {
  offers.roster.calls.size >= 2
    and last chains.now() returned now
    and every offers.roster(folder) returned seen {
      folder == top
        and is_hopeless(request, seen.living, now)
        and every offers.roster(_) returned again { again == seen }
    }
}

// Refuses a call that isn't queued yet, if it's too late. Other refusals wait until it's queued.
pub fn Lookout.turn_away_if_late(edit self, top: Path, chain: Chain, request: Request) -> Ending? {
  claim before Chain.turn_away(_, call) {
    call == request.address.call
      and was_found_hopeless(top, request)
      and last refusals.refusal(request, _, _) returned some(:too_late)
  }

  reason = try @look(top, request)
  if reason is :too_late { return chain.turn_away(request.address.call) }
  @next_look = chains.now() + look_interval
  none
}

// Returns whether it refused the queued call.
pub fn Lookout.refuse_if_hopeless(edit self, top: Path, chain: Chain, request: Request) -> Bool {
  // Only this call is refused, only if it's hopeless, and for the reason that was found.
  claim before Chain.refuse(_, refused, outcome, _) {
    refused == Ticket.of(request)
      and was_found_hopeless(top, request)
      and last refusals.refusal(request, workers, _) returned some(outcome)
      and every offers.roster(_) returned seen { seen.living == workers }
  }

  // And it is refused, unless it has left the queue, or the workers changed or one could start it.
  claim if succeeds {
    Chain.refuse(_, Ticket.of(request), _, none) called
      or io.exists(Ticket.of(request).path(top)) returned false
      or any offers.find(_, _, _) returned some(worker) {
        any chains.now() returned now { not is_hopeless(request, [worker], now) }
      }
      or any offers.roster(_) returned seen {
        (any chains.now() returned now { not is_hopeless(request, seen.living, now) })
          or any offers.roster(_) returned again { again != seen }
      }
  }

  @is_urgent = false
  ticket = Ticket.of(request)
  if not io.exists(ticket.path(top)) {
    @next_look = chains.now() + look_interval
    return false
  }

  reason = @look(top, request) else return false
  if chain.refuse(ticket, reason) { return true }
  @next_look = chains.now() + retry_interval
  false
}

// Returns the reason to refuse the call, or else sets when to look again.
fn Lookout.look(edit self, top: Path, request: Request) -> Outcome? {
  // The clock is read first, so the call has no more time than this when the workers are seen.
  now = chains.now()

  // One worker that could start the call is enough. If every queued caller looked at every worker,
  // a long queue would take all of the machine's time.
  found = offers.find(top, @able_worker, worker => refusals.refusal(request, [worker], now) is none)
  if found is some(worker) {
    @able_worker = worker.id
    @next_look = min(now + @interval, too_late_at(request, [worker]))
    return none
  }

  workers = offers.roster(top)
  reason = refusals.refusal(request, workers.living, now) else {
    @next_look = min(now + @interval, too_late_at(request, workers.living))
    return none
  }

  if offers.roster(top) == workers { return reason }
  @next_look = now + retry_interval
  none
}

fn too_late_at(request: Request, workers: [Worker]) -> Uptime {
  (refusals.last_start(request, workers) else panic("a worker could start it")) + 1us
}
