import ./names { WorkerId }
import ./refusals { call_below, with_need, worker_of }

test "of two workers that call each other, the later call is refused, and not one behind them" {
  workers = [worker_of("A", "x"), worker_of("B", "y"), worker_of("C", "z")]
  (first, second, behind) =
    (call_below("A", "y", 1), call_below("B", "x", 2), call_below("C", "x", 3))
  expect victims([first, second, behind], workers, 0s) == [second]
  expect victims([behind, second, first], workers, 0s) == [first]
  expect victims([first, behind], workers, 0s) == []
  expect victims([first, second], workers + [worker_of("D", "x")], 0s) == []
}

test "a worker that needs more than a call has left is no way out of a deadlock" {
  workers = [worker_of("A", "x"), worker_of("B", "y"), with_need(worker_of("C", "x"), "x", 30s)]
  (first, second) = (call_below("A", "y", 1), call_below("B", "x", 2))
  expect victims([first, second], workers, 30s) == []
  expect victims([first, second], workers, 31s) == [second]
}

test "a call that's too late anyway holds up nobody" {
  workers = [worker_of("A", "x"), with_need(worker_of("B", "y"), "y", 30s)]
  (first, second) = (call_below("A", "y", 1), call_below("B", "x", 2))
  expect victims([first, second], workers, 30s) == [second]
  expect victims([first, second], workers, 31s) == []
}

test "a worker's places can wait on each other, and a script with many calls holds only one" {
  (first, second) = (call_below("A", "x", 1), call_below("A", "x", 2))
  expect victims([first, second], [worker_of("A", "x", 2)], 0s) == [second]
  expect victims([first, second], [worker_of("A", "x", 3)], 0s) == []

  parent = Request.outermost(CallId("1"), "x", 0s, none)
  sibling = parent.child(WorkerId("A"), CallId("sibling"), "x", 0s, none)
  expect victims([first, sibling], [worker_of("A", "x", 2)], 0s) == []
  expect victims([first, sibling, second], [worker_of("A", "x", 2)], 0s) == [second]
}

type Letter = a | b | c | d
data DrawnCall { above: Letter, also_above: Letter?, service: Letter }

// Plays the queue out: any call that's left is served if a worker for it has no call left below.
// Only workers whose need it has left count. A call whose only such workers are its own ancestors,
// or that has none, is refused by its caller.
fn can_all_finish(queued: [Request], workers: [Worker], time_left: Duration) -> Bool {
  var left = copy queued
  while not left.is_empty() {
    at = left.find_where(request => {
      able = workers
        .filter(worker => {
          worker.services.has(request.service)
            and worker.needs.all(need => need.service != request.service or need.time <= time_left)
        })
        .map(worker => worker.id)

      own = request.ancestors.map(ancestor => ancestor.worker)
      waiting = left.flat_map(other => other.ancestors.map(ancestor => ancestor.worker))
      able.all(id => own.has(id)) or able.any(id => not waiting.has(id))
    }) else return false

    _ = left.remove(at)
  }

  true
}

test "every deadlock is broken, by refusing only calls that complete one" (
  offered: [(Letter, Letter?); 4],
  needy: [Letter?; 4],
  drawn: [DrawnCall?; 7],
) {
  workers = List.filled_by(4, at => {
    worker = worker_of(Letter.all[at].name, "{offered[at].0.name}{offered[at].1?.name else ""}")
    if needy[at] is some(service) { with_need(worker, Service(service.name), 30s) } else { worker }
  })

  var queued = List<Request>()
  for number, slot in drawn {
    call = slot else continue
    above = "{call.above.name}{call.also_above?.name else ""}"
    queued.push(call_below(above, Service(call.service.name), number))
  }

  time_left = each(60s, 30s, 29s)
  refused = victims(queued, workers, 60s - time_left)
  expect can_all_finish(queued.filter(request => not refused.has(request)), workers, time_left)
  for at, request in queued {
    older = queued[..at].filter(other => not refused.has(other))
    expect refused.has(request) == not can_all_finish(older + [request], workers, time_left)
  }
}

// A worker that offers two services, and may need 30s for the first.
data DrawnWorker { first: Letter, second: Letter, jobs: FewJobs, is_needy: Bool }

type DrawnWorkers = [DrawnWorker; 4]
type FewJobs = Int where 1 <= it <= 3

// Each has a letter as its id.
fn workers_from(offered: DrawnWorkers) -> List<Worker> {
  Letter.all.map(id => {
    drawn = offered[Int(id)]
    worker = worker_of(id.name, "{drawn.first.name}{drawn.second.name}", drawn.jobs)
    if drawn.is_needy { with_need(worker, Service(drawn.first.name), 30s) } else { worker }
  })
}

// A script that runs in one of a worker's places, and was called by the one at `parent`, if that's
// an earlier one. It may have calls queued.
data DrawnScript { worker: Letter, parent: Position, wants: [Letter?; 2] }

type Position = Int where 0 <= it < 8

// Returns the calls that the scripts have queued. With `are_apart`, each place is a worker.
fn queued_by(scripts: [DrawnScript], workers: [Worker], are_apart: Bool) -> List<Request> {
  var running = List<(Request, WorkerId)>(), taken = [0; 4], queued = List<Request>()
  for number, script in scripts {
    at = Int(script.worker)
    if taken[at] == workers[at].jobs { continue }
    id = if are_apart { WorkerId("{script.worker.name}{taken[at]}") } else { workers[at].id }
    taken[at] += 1

    call = CallId("{number}")
    request = match running.get(script.parent) {
      some((parent, above)) => parent.child(above, call, "any", 0s, none)
      none => Request.outermost(call, "any", 0s, none)
    }

    for n, wanted in script.wants {
      service = wanted else continue
      queued.push(request.child(id, CallId("{number}.{n}"), Service(service.name), 0s, none))
    }

    running.push((request, id))
  }

  queued
}

test "a worker with several jobs has the calls refused that as many workers would" (
  offered: DrawnWorkers,
  scripts: [DrawnScript; 12],
) {
  workers = workers_from(offered)
  singles = workers.flat_map(worker => {
    List.filled_by(worker.jobs, n => Worker {
      ..worker,
      id: WorkerId("{Text(worker.id)}{n}"),
      jobs: 1,
    })
  })

  time_left = each(60s, 29s)
  now = 60s - time_left
  (queued, apart) = (queued_by(scripts, workers, false), queued_by(scripts, workers, true))
  refused = victims(queued, workers, now).map(victim => victim.address)
  for at, request in apart {
    expect refusal(queued[at], workers, now) == refusal(request, singles, now)
    older = apart[..at].filter(other => not refused.has(other.address))
    expect refused.has(request.address) == not can_all_finish(older + [request], singles, time_left)
  }
}

type TimeLeft = long | short

test "a search that groups alike calls refuses the same ones, and says what holds each up" (
  offered: DrawnWorkers,
  scripts: [DrawnScript; 8],
  repeats: [(u8, TimeLeft); 12],
) {
  workers = workers_from(offered)

  // Scripts repeat their calls, with the same time left or with too little for a need.
  var queued = queued_by(scripts, workers, false)
  if queued.is_empty() { return }
  for number, (pick, left) in repeats {
    like = queued[Int(pick) % queued.size]
    var again = Request.outermost(like.ancestors[0].call, "any", 0s, none)
    for depth, ancestor in like.ancestors {
      again = match like.ancestors.get(depth + 1) {
        some(below) => again.child(ancestor.worker, below.call, "any", 0s, none)
        none => again.child(
          ancestor.worker,
          CallId("again{number}"),
          like.service,
          0s,
          if left is :short { 29s } else { 60s },
        )
      }
    }

    queued.insert(number % queued.size, again)
  }

  found = find(queued, workers, 0s)
  expect found.flat_map(deadlock => deadlock.completing).map(victim => victim.address.call).sorted()
    == victims(queued, workers, 0s).map(victim => victim.address.call).sorted()

  for deadlock in found {
    expect stuck_calls(deadlock.others, workers, 0s) == []
    for victim in deadlock.completing {
      expect stuck_calls(deadlock.others + [victim], workers, 0s).has(victim)
    }
  }
}
