// Decides whether any worker could start one call, whatever else is queued. Nothing here touches
// the system.
import ./calls { Outcome, Request, Uptime }
import ./offers { Worker }

fn can_serve(worker: Worker, request: Request) -> Bool { worker.services.has(request.service) }

// A place runs one script at a time, so it's of no use to others while it waits for a call.
fn has_place_outside(worker: Worker, request: Request) -> Bool {
  request.ancestors.count(ancestor => ancestor.worker == worker.id) < worker.jobs
}

pub fn can_start(worker: Worker, request: Request, now: Uptime) -> Bool {
  can_serve(worker, request) and request.has_time_for(worker.need_for(request.service), now)
}

// Whether a worker offers a call's service, and has a place that none of its ancestors holds.
pub spec fn is_candidate(worker: Worker, request: Request) -> Bool {
  worker.services.has(request.service)
    and worker.jobs > request.ancestors.count(ancestor => ancestor.worker == worker.id)
}

pub spec fn needs_too_much(worker: Worker, request: Request, now: Uptime) -> Bool {
  need = worker.need_for(request.service)
  need > 0s and need > request.deadline - now
}

// Returns the reason to refuse a call whatever else is queued, given the living workers.
pub fn refusal(request: Request, workers: [Worker], now: Uptime) -> Outcome? {
  // It's let in exactly when some place outside its ancestors could start it in time.
  claim (result is none) == any worker in workers {
    is_candidate(worker, request) and not needs_too_much(worker, request, now)
  }

  // The needs have no part in `no_worker` or `cycle`.
  claim (result is some(:no_worker))
    == every worker in workers { not worker.services.has(request.service) }
  claim (result is some(:no_worker) | some(:cycle))
    == every worker in workers { not is_candidate(worker, request) }
  claim result is none | some(:no_worker) | some(:cycle) | some(:too_late)

  // A worker with more jobs than the call has ancestors can always take it, if it needs no time.
  claim every worker in workers {
    if worker.services.has(request.service) and worker.needs.is_empty() {
      result is none or worker.jobs <= request.ancestors.size
    }
  }

  if not workers.any(worker => can_serve(worker, request)) { return :no_worker }
  if not workers.any(worker => can_serve(worker, request) and has_place_outside(worker, request)) {
    return :cycle
  }

  is_startable =
    workers.any(worker => can_start(worker, request, now) and has_place_outside(worker, request))
  if is_startable { none } else { :too_late }
}

// Returns the last moment at which one of these workers could start a call, if any could.
pub fn last_start(request: Request, workers: [Worker]) -> Uptime? {
  candidates =
    workers.filter(worker => can_serve(worker, request) and has_place_outside(worker, request))
  needs = candidates.map(worker => worker.need_for(request.service))
  request.deadline - try needs.min()
}
