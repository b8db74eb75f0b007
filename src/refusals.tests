import ./names { CallId, Service, WorkerId }
import ./offers { Jobs, Need }

// In these tests a worker's id and a service are each one letter.
pub fn worker_of(id: Str, services: Str, jobs: Jobs = 1) -> Worker {
  offered = services.char_list().map(letter => Service("{letter}"))
  Worker { id: WorkerId(id), services: offered, jobs }
}

pub fn with_need(worker: Worker, service: Service, time: Duration) -> Worker {
  Worker { ..worker, needs: worker.needs + [Need { service, time }] }
}

// Returns a call to `service`, made below scripts that the workers in `above` are running. Its
// deadline is 60s.
pub fn call_below(above: Str, service: Service, number: Int = 0) -> Request {
  var request = Request.outermost(CallId("{number}"), service, 0s, none)
  for id in above.chars {
    call = CallId("{Text(request.address.call)}{id}")
    request = request.child(WorkerId("{id}"), call, service, 0s, none)
  }

  request
}

test "a call is refused when every worker for it is among its ancestors" {
  workers = [worker_of("A", "xy"), worker_of("B", "y"), worker_of("C", "z")]
  expect refusal(call_below("", "x"), workers, 0s) is none
  expect refusal(call_below("A", "x"), workers, 0s) == :cycle
  expect refusal(call_below("AC", "y"), workers, 0s) is none
  expect refusal(call_below("ACB", "y"), workers, 0s) == :cycle
  expect refusal(call_below("A", "w"), workers, 0s) == :no_worker
  expect refusal(call_below("", "x"), [], 0s) == :no_worker
}

test "a call is too late once every worker outside its ancestors needs more than it has" {
  quick = with_need(worker_of("A", "xy"), "x", 10s)
  workers = [quick, with_need(worker_of("B", "x"), "x", 30s)]
  for (above, last) in [("", 50s), ("B", 50s), ("A", 30s)] {
    request = call_below(above, "x")
    expect last_start(request, workers) == last
    expect refusal(request, workers, last) is none
    expect refusal(request, workers, last + 1us) == :too_late
  }

  now = each(0s, 55s, 60s, forever)
  expect refusal(call_below("AB", "x"), workers, now) == :cycle
  expect refusal(call_below("", "w"), workers, now) == :no_worker
  expect refusal(call_below("", "y"), workers, now) is none
  expect refusal(call_below("", "x"), [with_need(worker_of("A", "x"), "x", forever)], now)
    == :too_late
}

test "only whole milliseconds count toward a need" {
  workers = [with_need(worker_of("A", "x"), "x", 1500us)]
  expect refusal(call_below("", "x"), workers, 60s - 2ms) is none
  expect refusal(call_below("", "x"), workers, 60s - 1999us) == :too_late
}

test "a worker is only among a call's ancestors once all of its places are" {
  jobs: Jobs = each(1, 2, 3, 64)
  workers = [worker_of("A", "x", jobs), worker_of("B", "y")]
  expect refusal(call_below("A".repeat(jobs - 1) + "B", "x"), workers, 0s) is none
  expect refusal(call_below("A".repeat(jobs) + "B", "x"), workers, 0s) == :cycle
}

test "a place that's left on a call's own worker counts for its need" {
  workers = [with_need(worker_of("A", "x", 2), "x", 10s), with_need(worker_of("B", "x"), "x", 30s)]
  expect last_start(call_below("A", "x"), workers) == 50s
  expect last_start(call_below("AA", "x"), workers) == 30s
  expect refusal(call_below("AB", "x"), workers, 51s) == :too_late
}
