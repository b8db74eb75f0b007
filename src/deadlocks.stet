// Decides which queued calls can never be served. Nothing here touches the system.
import ./calls { Outcome, Request }
import ./offers { Worker }

fn can_serve(worker: Worker, request: Request) -> Bool { worker.services.has(request.service) }

// A worker runs one script at a time, so it's of no use to others while it waits for a call.
fn is_waiting_for(worker: Worker, request: Request) -> Bool {
  request.ancestors.any(ancestor => ancestor.worker == worker.id)
}

// Returns the reason to refuse a call whatever else is queued, given the living workers.
pub fn refusal(request: Request, workers: [Worker]) -> Outcome? {
  // It's let in exactly when some worker offers the service and isn't among its ancestors.
  claim (result is none) == any worker in workers {
    worker.services.has(request.service)
      and every ancestor in request.ancestors { ancestor.worker != worker.id }
  }

  claim (result is some(:no_worker))
    == every worker in workers { not worker.services.has(request.service) }
  claim result is none | some(:no_worker) | some(:cycle)

  if not workers.any(worker => can_serve(worker, request)) { return :no_worker }
  if workers.any(worker => can_serve(worker, request) and not is_waiting_for(worker, request)) {
    return none
  }

  :cycle
}
