import ./names { CallId, Service, WorkerId }

// In these tests a worker's id and a service are each one letter.
fn worker_of(id: Str, services: Str) -> Worker {
  Worker { id: WorkerId(id), services: services.char_list().map(letter => Service("{letter}")) }
}

// Returns a call to `service`, made below scripts that the workers in `above` are running.
fn call_below(above: Str, service: Service, number: Int = 0) -> Request {
  var request = Request.outermost(CallId("{number}"), service, 0s, none)
  for id in above.chars {
    request = request.child(WorkerId("{id}"), CallId("{number}{id}"), service, 0s, none)
  }

  request
}

test "a call is refused when every worker for it is among its ancestors" {
  workers = [worker_of("A", "xy"), worker_of("B", "y"), worker_of("C", "z")]
  expect refusal(call_below("", "x"), workers) is none
  expect refusal(call_below("A", "x"), workers) == :cycle
  expect refusal(call_below("AC", "y"), workers) is none
  expect refusal(call_below("ACB", "y"), workers) == :cycle
  expect refusal(call_below("A", "w"), workers) == :no_worker
  expect refusal(call_below("", "x"), []) == :no_worker
}
