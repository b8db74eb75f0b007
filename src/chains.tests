import tasks

with chains

test "of all who settle a call at once, one decides and the rest agree" {
  chain = Chain.create(top)
  request = first_call(chain)
  _caller = queue_call(chain, request)
  proposals: List<Outcome> = [:answered, :timed_out, :canceled]
  endings = simulate(only: [], () => {
    tasks.map(proposals, proposed => chain.settle(Ticket.of(request), proposed))
  })

  expect endings.all(ending => ending == endings[0]) and proposals.has(endings[0].outcome)
  expect chain.settle(Ticket.of(request), :worker_lost) == endings[0]
  expect tickets.list(top) == []
}

test "of all the workers who try, one claims a call" {
  chain = Chain.create(top)
  request = first_call(chain)
  _caller = queue_call(chain, request)
  claimed = simulate(only: [], () => tasks.map_index(3, number => {
    chain.claim_call(Ticket.of(request), WorkerId("{number}")) is not none
  }))

  expect claimed.count(is_winner => is_winner) == 1
  expect chain.claim_of(chain.root)?.worker == WorkerId("{claimed.find(true) else -1}")
}

test "a call is claimed or refused, and never both" {
  chain = Chain.create(top)
  request = first_call(chain)
  _caller = queue_call(chain, request)
  (is_claimed, is_refused) = simulate(
    only: [],
    () => tasks.all(
      () => chain.claim_call(Ticket.of(request), WorkerId("w")) is not none,
      () => chain.refuse(Ticket.of(request), :no_worker),
    ),
  )

  expect is_claimed != is_refused
  expect (chain.ending_of(chain.root)?.outcome == :no_worker) == is_refused
}

test "a call ends when its caller or its worker lets go, or its time is up" {
  chain = Chain.create(top)
  request = first_call(chain)
  caller = queue_call(chain, request)
  worker = chain.claim_call(Ticket.of(request), WorkerId("w"))
  expect chain.review(request) is none

  expected: Outcome = each(:caller_lost, :worker_lost, :timed_out)
  if expected is :caller_lost { caller.unlock() }
  if expected is :worker_lost and worker is some(file) { file.unlock() }
  if expected is :timed_out { _ = tasks.sleep(1h) }
  expect chain.review(request)?.outcome == expected
}

test "a reserved outcome stands however the call then ends, but doesn't replace one" {
  chain = Chain.create(top)
  request = first_call(chain)
  caller = queue_call(chain, request)
  worker = chain.claim_call(Ticket.of(request), WorkerId("w"))
  outcome: Outcome = each(:answered, :failed(3))
  is_late = each(false, true)
  if not is_late { chain.reserve(chain.root, outcome) }
  expect chain.review(request) is none

  cause: Outcome = each(:caller_lost, :worker_lost, :timed_out, :canceled)
  if cause is :caller_lost { caller.unlock() }
  if cause is :worker_lost and worker is some(file) { file.unlock() }
  if cause is :timed_out { _ = tasks.sleep(1h) }
  if cause is :canceled { _ = chain.settle(Ticket.of(request), :canceled) }
  ending = chain.review(request)
  expect ending?.outcome == if is_late { cause } else { outcome }

  chain.reserve(chain.root, :crashed(9))
  expect chain.settle(Ticket.of(request), :crashed(9)) == ending
}

// The claims name files by `Chain.path`, so they rely on this.
test "each part of each call has a file of its own" {
  chain = Chain.create(top)
  (call, which) = (new_call_id(), each(Part.all))
  expect chain.path(call, which).display()
    == "/shared/chains/{Text(chain.root)}/{Text(call)}/{which.name}"
}

test "a call can't have the id of an earlier one" {
  chain = Chain.create(top)
  request = first_call(chain)
  _caller = queue_call(chain, request)
  expect chain.open_call(request) fails io.Error { reason: :exists, .. }
}

test "the last to leave a chain removes it" {
  first = Chain.create(top)
  root = copy first.root
  second = Chain.join(top, root) else panic("the chain is in use")
  first.leave()
  expect io.list_names("{top}/chains").size == 1
  second.leave()
  expect io.list_names("{top}/chains") == [] and Chain.join(top, root) is none
}
