// Finds the queued calls that leave workers waiting on each other. Nothing here touches the system.
import ./calls { Request, Uptime }
import ./names { CallId, Service }
import ./offers { Worker }
import ./refusals { can_start, needs_too_much, refusal }

// Returns the ancestors of `queued` that this worker is running. Each holds one of its places.
fn waiting_ancestors(worker: Worker, queued: [Request]) -> Set<CallId> {
  claim every call: CallId {
    result.has(call) == any request in queued {
      any ancestor in request.ancestors { ancestor.worker == worker.id and ancestor.call == call }
    }
  }

  var waiting = Set<CallId>()
  for request in queued {
    for ancestor in request.ancestors {
      if ancestor.worker == worker.id { waiting.add(ancestor.call) }
    }
  }

  waiting
}

// Every worker that could start one of these calls in time is waiting for them in all of its
// places, so none can ever be served.
spec fn is_deadlocked(queued: [Request], workers: [Worker], now: Uptime) -> Bool {
  every request in queued {
    every worker in workers {
      if worker.services.has(request.service) and not needs_too_much(worker, request, now) {
        waiting_ancestors(worker, queued).size >= worker.jobs
      }
    }
  }
}

// Returns the calls that are in a deadlock, or queued behind one. It keeps dropping those that some
// worker could get to, which may free the places above them in turn.
pub fn stuck_calls(queued: [Request], workers: [Worker], now: Uptime) -> List<Request> {
  claim is_deadlocked(result, workers, now)
  claim every request in result { queued.has(request) }

  // A call that has a refusal of its own is about to go, so it holds up nobody.
  var stuck = queued.filter(request => refusal(request, workers, now) is none)
  loop {
    free = workers.filter(worker => waiting_ancestors(worker, stuck).size < worker.jobs)
    if stuck.all(request => not free.any(worker => can_start(worker, request, now))) {
      return stuck
    }

    stuck.retain(request => not free.any(worker => can_start(worker, request, now)))
  }
}

// Returns the calls to refuse so that all the others can go on. `queued` is in the order of
// arrival, and a call is refused if it completes a deadlock with earlier ones that aren't.
pub fn victims(queued: [Request], workers: [Worker], now: Uptime) -> List<Request> {
  claim every victim in result { stuck_calls(queued, workers, now).has(victim) }

  var kept = List<Request>(), refused = List<Request>()
  for request in stuck_calls(queued, workers, now) {
    kept.push(request)
    if not stuck_calls(kept, workers, now).is_empty() {
      _ = kept.pop()
      refused.push(request)
    }
  }

  refused
}

// Calls are alike if they hold up the same places, and the same workers could start them. Workers
// drop out in the order of their needs, so for one service it's enough to count them.
fn kind_of(request: Request, workers: [Worker], now: Uptime) -> (CallId?, Service, Int) {
  able = workers.count(worker => can_start(worker, request, now))
  (request.ancestors.last()?.call, request.service, able)
}

// Each of `completing` would be stuck if only it and `others` were queued.
pub data Deadlock { others: List<Request>, completing: List<Request> }

// Returns the `victims`, with what holds them up. Calls that are alike share the fate of the
// first, so the time that this takes depends on the number of scripts far more than on that of
// their calls.
pub fn find(queued: [Request], workers: [Worker], now: Uptime) -> List<Deadlock> {
  kinds = queued.group_by(request => kind_of(request, workers, now))
  firsts = kinds.map((_, alike) => alike[0])
  refused = victims(firsts, workers, now)
  refused.map(victim => {
    beside = firsts.filter(request => request == victim or not refused.has(request))
    Deadlock {
      others: stuck_calls(beside, workers, now).filter(request => request != victim),
      completing: kinds.get(kind_of(victim, workers, now)) else panic("it's the first of its kind"),
    }
  })
}
