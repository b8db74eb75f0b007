import ./names { CallId, Service, WorkerId }
import ./offers { Need }

// In these tests a worker's id and a service are each one letter.
fn worker_of(id: Str, services: Str) -> Worker {
  Worker { id: WorkerId(id), services: services.char_list().map(letter => Service("{letter}")) }
}

fn Worker.needing(self, service: Service, time: Duration) -> Worker {
  Worker { ..self, needs: @needs + [Need { service, time }] }
}

// Returns a call to `service`, made below scripts that the workers in `above` are running. Its
// deadline is 60s.
fn call_below(above: Str, service: Service, number: Int = 0) -> Request {
  var request = Request.outermost(CallId("{number}"), service, 0s, none)
  for id in above.chars {
    request = request.child(WorkerId("{id}"), CallId("{number}{id}"), service, 0s, none)
  }

  request
}

test "a call is refused when every worker for it is among its ancestors" {
  workers = [worker_of("A", "xy"), worker_of("B", "y"), worker_of("C", "z")]
  expect refusal(call_below("", "x"), workers, 0s) is none
  expect refusal(call_below("A", "x"), workers, 0s) == :cycle
  expect refusal(call_below("AC", "y"), workers, 0s) is none
  expect refusal(call_below("ACB", "y"), workers, 0s) == :cycle
  expect refusal(call_below("A", "w"), workers, 0s) == :no_worker
  expect refusal(call_below("", "x"), [], 0s) == :no_worker
}

test "a call is too late once every worker outside its ancestors needs more than it has" {
  quick = worker_of("A", "xy").needing("x", 10s)
  workers = [quick, worker_of("B", "x").needing("x", 30s)]
  for (above, last) in [("", 50s), ("B", 50s), ("A", 30s)] {
    request = call_below(above, "x")
    expect last_start(request, workers) == last
    expect refusal(request, workers, last) is none
    expect refusal(request, workers, last + 1us) == :too_late
  }

  now = each(0s, 55s, 60s, forever)
  expect refusal(call_below("AB", "x"), workers, now) == :cycle
  expect refusal(call_below("", "w"), workers, now) == :no_worker
  expect refusal(call_below("", "y"), workers, now) is none
  expect refusal(call_below("", "x"), [worker_of("A", "x").needing("x", forever)], now) == :too_late
}

test "only whole milliseconds count toward a need" {
  workers = [worker_of("A", "x").needing("x", 1500us)]
  expect refusal(call_below("", "x"), workers, 60s - 2ms) is none
  expect refusal(call_below("", "x"), workers, 60s - 1999us) == :too_late
}

test "of two workers that call each other, the later call is refused, and not one behind them" {
  workers = [worker_of("A", "x"), worker_of("B", "y"), worker_of("C", "z")]
  (first, second, behind) =
    (call_below("A", "y", 1), call_below("B", "x", 2), call_below("C", "x", 3))
  expect victims([first, second, behind], workers, 0s) == [second]
  expect victims([behind, second, first], workers, 0s) == [first]
  expect victims([first, behind], workers, 0s) == []
  expect victims([first, second], workers + [worker_of("D", "x")], 0s) == []
}

test "a worker that needs more than a call has left is no way out of a deadlock" {
  workers = [worker_of("A", "x"), worker_of("B", "y"), worker_of("C", "x").needing("x", 30s)]
  (first, second) = (call_below("A", "y", 1), call_below("B", "x", 2))
  expect victims([first, second], workers, 30s) == []
  expect victims([first, second], workers, 31s) == [second]
}

test "a call that's too late anyway holds up nobody" {
  workers = [worker_of("A", "x"), worker_of("B", "y").needing("y", 30s)]
  (first, second) = (call_below("A", "y", 1), call_below("B", "x", 2))
  expect victims([first, second], workers, 30s) == [second]
  expect victims([first, second], workers, 31s) == []
}

type Letter = a | b | c | d
data DrawnCall { above: Letter, also_above: Letter?, service: Letter }

// Plays the queue out: any call that's left is served if a worker for it has no call left below.
// Only workers whose need it has left count. A call whose only such workers are its own ancestors,
// or that has none, is refused by its caller.
fn can_all_finish(queued: [Request], workers: [Worker], time_left: Duration) -> Bool {
  var left = copy queued
  while not left.is_empty() {
    at = left.find_where(request => {
      able = workers
        .filter(worker => {
          worker.services.has(request.service)
            and worker.needs.all(need => need.service != request.service or need.time <= time_left)
        })
        .map(worker => worker.id)

      own = request.ancestors.map(ancestor => ancestor.worker)
      waiting = left.flat_map(other => other.ancestors.map(ancestor => ancestor.worker))
      able.all(id => own.has(id)) or able.any(id => not waiting.has(id))
    }) else return false

    _ = left.remove(at)
  }

  true
}

test "every deadlock is broken, by refusing only calls that complete one" (
  offered: [(Letter, Letter?); 4],
  needy: [Letter?; 4],
  drawn: [DrawnCall?; 7],
) {
  workers = List.filled_by(4, at => {
    worker = worker_of(Letter.all[at].name, "{offered[at].0.name}{offered[at].1?.name else ""}")
    if needy[at] is some(service) { worker.needing(Service(service.name), 30s) } else { worker }
  })

  var queued = List<Request>()
  for number, slot in drawn {
    call = slot else continue
    above = "{call.above.name}{call.also_above?.name else ""}"
    queued.push(call_below(above, Service(call.service.name), number))
  }

  time_left = each(60s, 30s, 29s)
  refused = victims(queued, workers, 60s - time_left)
  expect can_all_finish(queued.filter(request => not refused.has(request)), workers, time_left)
  for at, request in queued {
    older = queued[..at].filter(other => not refused.has(other))
    expect refused.has(request) == not can_all_finish(older + [request], workers, time_left)
  }
}
