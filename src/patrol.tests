import clock { FakeRandom }
import system { FakeDisk }
import tasks
import unix { FakeProcess }
import server/scenarios { run_command }
import ./calls { Outcome }
import ./locks
import ./names { Service }
import ./offers { Offer }
import ./races { Relay, during_relay, interrupt, queue_call, top }

fn look_for_deadlocks() -> u8 {
  break_deadlocks(top) catch e { panic("{e}") }
  0
}

// A worker whose script is waiting for a queued call, with the locks that those processes hold.
type Waiter {
  offer: Offer,
  chain: Chain,
  parent: Request,
  child: Request,
  parent_caller: io.File,
  parent_worker: io.File,
  child_caller: io.File,
}

fn Waiter.new(offered: Service, wanted: Service, timeout: Duration? = none) -> Waiter {
  offer = Offer.publish(top, [offered])
  chain = Chain.create(top)
  parent = Request.outermost(chain.root, offered, chains.now(), 1h)
  parent_caller = queue_call(chain, parent)
  parent_worker = chain.claim_call(Ticket.of(parent), offer.worker.id) else panic("it's queued")
  child = parent.child(offer.worker.id, chains.new_call_id(), wanted, chains.now(), timeout)
  child_caller = queue_call(chain, child)

  // The next call's id will sort after this one's.
  _ = tasks.sleep(1ms)
  Waiter { offer, chain, parent, child, parent_caller, parent_worker, child_caller }
}

fn Waiter.outcome(self) -> Outcome? { @chain.ending_of(@child.address.call)?.outcome }

// Whether a worker that came now could claim the call.
fn Waiter.is_there_to_take(self) -> Bool {
  ticket = Ticket.of(@child).path(top)
  io.exists(ticket) and not locks.is_held(ticket)
}

// What may have happened to a waiting worker's calls, while the lower one's ticket is still queued.
type Event =
  | nothing
  | parent_settled
  | parent_caller_lost
  | parent_worker_lost
  | child_caller_lost
  | child_out_of_time
  | child_settled

test "a call isn't refused for a deadlock with one that's about to go" with scenarios {
  scenarios.run(look_for_deadlocks, autostart: false, () => {
    first = Waiter("claim", "coverage", 10s)
    second = Waiter("coverage", "claim")
    event = each(Event.all)
    match event {
      :nothing => {}
      :parent_settled => { _ = first.chain.settle(Ticket.of(first.parent), :canceled) }
      :parent_caller_lost => first.parent_caller.unlock()
      :parent_worker_lost => first.parent_worker.unlock()
      :child_caller_lost => first.child_caller.unlock()
      :child_out_of_time => { _ = tasks.sleep(10s) }
      :child_settled => {
        _ = first.chain.settle(Ticket.of(first.child), :canceled)
        Ticket.of(first.child).add(top)  // As it is just before `settle` removes it.
      }
    }

    _ = run_command("")
    expect first.outcome() != :deadlock
    expect second.outcome() == if event is :nothing { some(Outcome.deadlock) } else { none }
  })
}

test "there's no deadlock while a spare worker is being replaced" with scenarios {
  scenarios.run(look_for_deadlocks, autostart: false, () => {
    (first, second) = (Waiter("claim", "coverage"), Waiter("coverage", "claim"))
    leaving = Offer.publish(top, ["coverage"])
    _ = interrupt("", 90, () => {
      arriving = Offer.publish(top, ["coverage"])
      leaving.withdraw()
      arriving
    })

    expect first.outcome() is none and second.outcome() is none
  })
}

test "there's no deadlock if a spare worker takes one of the calls as its last" with scenarios {
  scenarios.run(look_for_deadlocks, autostart: false, () => {
    (first, second) = (Waiter("claim", "coverage"), Waiter("coverage", "claim"))
    spare = Offer.publish(top, ["coverage"])
    _ = interrupt("", 90, () => {
      presence = first.chain.claim_call(Ticket.of(first.child), spare.worker.id)
      spare.withdraw()
      presence
    })

    expect first.outcome() is none and second.outcome() is none
  })
}

test "however workers come and go, there's no deadlock while one is spare" (runners: Relay)
    with Fs, Disk, FileInfo, FileControl = FakeDisk.new(),
      Process = FakeProcess.new(),
      Random = FakeRandom.new() {
  (first, second) = (Waiter("claim", "coverage"), Waiter("coverage", "claim"))
  during_relay("coverage", runners, () => break_deadlocks(top))
  expect first.outcome() is none and second.outcome() is none
}

test "a search that's held up refuses nothing once a free worker has come" with scenarios {
  scenarios.run(look_for_deadlocks, autostart: false, () => {
    (first, second) = (Waiter("claim", "coverage"), Waiter("coverage", "claim"))
    (_, change) = interrupt("", 200, () => {
      spare = Offer.publish(top, ["claim"])
      _ = tasks.sleep(250ms)
      (spare, second.is_there_to_take())
    })

    if change is some((_, true)) { expect second.outcome() is none }
    expect first.outcome() is none
  })
}

test "a call that was slow to be queued doesn't cost a second script its calls" with scenarios {
  scenarios.run(look_for_deadlocks, autostart: false, () => {
    (first, second) = (Waiter("claim", "coverage"), Waiter("coverage", "claim"))

    // The first script's older call isn't queued until a later one of its calls has been refused.
    Ticket.of(first.child).remove(top)
    later = first.parent.child(
      first.offer.worker.id,
      chains.new_call_id(),
      "coverage",
      chains.now(),
      none,
    )
    _caller = queue_call(first.chain, later)
    _ = tasks.sleep(1s)
    _ = run_command("")
    expect first.chain.ending_of(later.address.call)?.outcome == :deadlock

    Ticket.of(first.child).add(top)
    _ = tasks.sleep(1s)
    _ = run_command("")
    expect second.outcome() is none and first.outcome() == :deadlock
  })
}
