import tasks
import server/scenarios { run_command }
import ./calls { Outcome }
import ./chains { queue_call, top }
import ./locks
import ./names { Service }
import ./offers { Offer }
import ./races { Relay, during_relay, interrupt }

fn look_for_deadlocks() -> u8 {
  inspect_queue(top) catch e { panic("{e}") }
  0
}

// A worker whose script is waiting for a queued call, with the locks that those processes hold.
type Waiter {
  offer: Offer,
  chain: Chain,
  parent: Request,
  child: Request,
  parent_caller: io.File,
  parent_worker: io.File,
  child_caller: io.File,
}

fn Waiter.new(offered: Service, wanted: Service, timeout: Duration? = none) -> Waiter {
  offer = Offer.publish(top, [offered])
  chain = Chain.create(top)
  parent = Request.outermost(chain.root, offered, chains.now(), 1h)
  parent_caller = queue_call(chain, parent)
  parent_worker = chain.claim_call(Ticket.of(parent), offer.worker.id) else panic("it's queued")
  child = parent.child(offer.worker.id, chains.new_call_id(), wanted, chains.now(), timeout)
  child_caller = queue_call(chain, child)

  // The next call's id will sort after this one's.
  _ = tasks.sleep(1ms)
  Waiter { offer, chain, parent, child, parent_caller, parent_worker, child_caller }
}

fn Waiter.outcome(self) -> Outcome? { @chain.ending_of(@child.address.call)?.outcome }

// Whether a worker that came now could claim the call.
fn Waiter.is_there_to_take(self) -> Bool {
  ticket = Ticket.of(@child).path(top)
  io.exists(ticket) and not locks.is_held(ticket)
}

// What may have happened to a waiting worker's calls, while the lower one's ticket is still queued.
type Event =
  | nothing
  | parent_settled
  | parent_caller_lost
  | parent_worker_lost
  | child_caller_lost
  | child_out_of_time
  | child_settled

fn Waiter.undergo(self, event: Event) {
  match event {
    :nothing => {}
    :parent_settled => { _ = @chain.settle(Ticket.of(@parent), :canceled) }
    :parent_caller_lost => @parent_caller.unlock()
    :parent_worker_lost => @parent_worker.unlock()
    :child_caller_lost => @child_caller.unlock()
    :child_out_of_time => { _ = tasks.sleep(10s) }
    :child_settled => {
      _ = @chain.settle(Ticket.of(@child), :canceled)
      Ticket.of(@child).add(top)  // As it is just before `settle` removes it.
    }
  }
}

test "a call isn't refused for a deadlock with one that's about to go" with scenarios {
  scenarios.run(look_for_deadlocks, autostart: false, () => {
    first = Waiter("claim", "coverage", 10s)
    second = Waiter("coverage", "claim")
    event = each(Event.all)
    first.undergo(event)
    _ = run_command("")
    expect first.outcome() != :deadlock
    expect second.outcome() == if event is :nothing { some(Outcome.deadlock) } else { none }
  })
}

test "there's no deadlock while a spare worker is being replaced" with scenarios {
  scenarios.run(look_for_deadlocks, autostart: false, () => {
    (first, second) = (Waiter("claim", "coverage"), Waiter("coverage", "claim"))
    leaving = Offer.publish(top, ["coverage"])
    _ = interrupt("", 90, () => {
      arriving = Offer.publish(top, ["coverage"])
      leaving.withdraw()
      arriving
    })

    expect first.outcome() is none and second.outcome() is none
  })
}

test "there's no deadlock if a spare worker takes one of the calls as its last" with scenarios {
  scenarios.run(look_for_deadlocks, autostart: false, () => {
    (first, second) = (Waiter("claim", "coverage"), Waiter("coverage", "claim"))
    spare = Offer.publish(top, ["coverage"])
    _ = interrupt("", 90, () => {
      presence = first.chain.claim_call(Ticket.of(first.child), spare.worker.id)
      spare.withdraw()
      presence
    })

    expect first.outcome() is none and second.outcome() is none
  })
}

test "however workers come and go, there's no deadlock while one is spare" (runners: Relay)
    with chains {
  (first, second) = (Waiter("claim", "coverage"), Waiter("coverage", "claim"))
  during_relay("coverage", runners, () => inspect_queue(top))
  expect first.outcome() is none and second.outcome() is none
}

test "a search that's held up refuses nothing once a free worker has come" with scenarios {
  scenarios.run(look_for_deadlocks, autostart: false, () => {
    (first, second) = (Waiter("claim", "coverage"), Waiter("coverage", "claim"))
    (_, change) = interrupt("", 160, () => {
      spare = Offer.publish(top, ["claim"])
      _ = tasks.sleep(250ms)
      (spare, second.is_there_to_take())
    })

    if change is some((_, true)) { expect second.outcome() is none }
    expect first.outcome() is none
  })
}

test "a call that was slow to be queued doesn't cost a second script its calls" with scenarios {
  scenarios.run(look_for_deadlocks, autostart: false, () => {
    (first, second) = (Waiter("claim", "coverage"), Waiter("coverage", "claim"))

    // The first script's older call isn't queued until a later one of its calls has been refused.
    Ticket.of(first.child).remove(top)
    later = first.parent.child(
      first.offer.worker.id,
      chains.new_call_id(),
      "coverage",
      chains.now(),
      none,
    )
    _caller = queue_call(first.chain, later)
    _ = tasks.sleep(1s)
    _ = run_command("")
    expect first.chain.ending_of(later.address.call)?.outcome == :deadlock

    Ticket.of(first.child).add(top)
    _ = tasks.sleep(1s)
    _ = run_command("")
    expect second.outcome() is none and first.outcome() == :deadlock
  })
}

test "however a deadlock ends, and wherever a search has got to, it costs no call 250ms later"
    with scenarios {
  scenarios.run(look_for_deadlocks, autostart: false, () => {
    (first, second) = (Waiter("claim", "coverage", 10s), Waiter("coverage", "claim"))
    event = each(Event.all.filter(other => other is not :nothing))
    (_, was_queued) = interrupt("", 160, () => {
      first.undergo(event)
      _ = tasks.sleep(250ms)
      second.is_there_to_take()
    })

    if was_queued == true { expect second.outcome() is none }
    expect first.outcome() != :deadlock
  })
}

// One of three scripts has one of its three calls queued, and a search may follow.
data Arrival { script: Script, call: Script, is_searched: Bool }

type Script = Int where 0 <= it < 3

test "in whatever order calls are made and queued, only the script that closes a ring loses any" (
  arrivals: [Arrival; 9],
) with chains {
  ring = List.filled_by(3, n => Waiter(Service("s{n}"), Service("s{(n + 1) % 3}")))
  var unqueued = Map<(Script, Script), Request>(), callers = List<io.File>()
  for script, waiter in ring {
    Ticket.of(waiter.child).remove(top)
    for call in 0..3 {
      request = waiter.parent.child(
        waiter.offer.worker.id,
        chains.new_call_id(),
        waiter.child.service,
        chains.now(),
        none,
      )
      callers.push(waiter.chain.open_call(request))
      unqueued[(script, call)] = request
      _ = tasks.sleep(1ms)
    }
  }

  var queued = List<(Script, Request)>(), waiting = List<Script>()
  for arrival in arrivals {
    request = unqueued.swap_remove((arrival.script, arrival.call)) else continue
    Ticket.of(request).add(top)
    queued.push((arrival.script, request))
    waiting.push_unique(arrival.script)
    _ = tasks.sleep(1s)
    if arrival.is_searched { inspect_queue(top) }
  }

  inspect_queue(top)
  for (script, request) in queued {
    outcome = ring[script].chain.ending_of(request.address.call)?.outcome
    expect outcome == if waiting.get(2) == script { some(Outcome.deadlock) } else { none }
  }
}
