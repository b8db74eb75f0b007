// How a caller waits for its call's outcome. No event tells of a lock's release, so it has to poll
// anyway, and it doesn't use up the user's inotify instances. While its call is queued it has the
// pager, and can sleep for longer.
import io
import sockets { SignalQueue }
import tasks
import unix { SignalKind }
import ./calls { Request, Uptime }
import ./chains { Chain, Ending }
import ./lookout { Lookout }
import ./pager { Pager }
import ./tickets { Ticket }
import ./trees { Tree }

// Returns how the call ended, and any signal that came meanwhile, which cancels it if it's still
// open. If there's a `tree`, the calls below are read into it as they end.
pub fn queue_and_wait(
  top: Path,
  chain: Chain,
  request: Request,
  edit tree: Tree?,
) -> (Ending, SignalKind?) {
  sockets.receive_signals([:term, :int, :hup], signals => {
    pager = Pager.install(chain.path(request.address.call, :pager))
    Ticket.of(request).add(top)
    (ending, caught) = wait_for_ending(top, chain, request, signals, pager, edit tree)

    // A signal that's still unread here would be dropped.
    (ending, caught else signals.next(wait: 0s))
  })
}

fn wait_for_ending(
  top: Path,
  chain: Chain,
  request: Request,
  signals: SignalQueue,
  take pager: Pager?,
  edit tree: Tree?,
) -> (Ending, SignalKind?) {
  // No wait goes past the deadline, and none begins once the call is over.
  claim before SignalQueue.next(_, wait) {
    last chains.now() returned now
      and now + wait <= request.deadline
      and last Chain.review(_, request) returned none
  }

  // A call that's hopeless from the start isn't kept waiting.
  claim before SignalQueue.next(_, _) { Lookout.refuse_if_hopeless(_, top, _, request) returned _ }
  claim if succeeds {
    last Chain.ending_of(_, request.address.call) returned some(found) and found == result.0
  }

  claim if succeeds {
    every SignalQueue.next(_, _) returned caught { caught is none or caught == result.1 }
  }

  is_patrolled = pager is not none and not request.ancestors.is_empty()
  var lookout = Lookout.new(is_patrolled), listening = pager, signal: SignalKind? = none
  loop {
    invariant lookout.is_urgent or Lookout.refuse_if_hopeless(_, top, _, request) returned _
    invariant every SignalQueue.next(_, _) returned caught { caught is none or caught == signal }

    if chain.review(request) is some(ending) { return (ending, signal) }
    if signal is not none { return (chain.settle(Ticket.of(request), :canceled), signal) }

    if listening is not none and not io.exists(Ticket.of(request).path(top)) { listening = none }
    if lookout.is_due() and lookout.refuse_if_hopeless(top, chain, request) { continue }
    signal = match listening {
      some(installed) => sleep_until_paged(request, signals, installed, edit lookout)
      none => sleep_until_next_poll(chain, request, signals, lookout, edit tree)
    }
  }
}

// Returns any signal that cuts the sleep short. A ring may mean that the call is hopeless.
fn sleep_until_paged(
  request: Request,
  signals: SignalQueue,
  pager: Pager,
  edit lookout: Lookout,
) -> SignalKind? {
  now = chains.now()
  wait = min(paged_pause(now - request.made), wake_time(request, lookout) - now)
  (signal, has_rung) = tasks.race(() => signals.next(wait), () => pager.wait())
  if has_rung { lookout.make_urgent() }
  signal
}

// Reads some of the tree first, if that's due. Returns any signal that cuts the sleep short.
fn sleep_until_next_poll(
  chain: Chain,
  request: Request,
  signals: SignalQueue,
  lookout: Lookout,
  edit tree: Tree?,
) -> SignalKind? {
  var due = wake_time(request, lookout)
  if edit tree is some(wanted) { due = min(due, wanted.catch_up(chain)) }
  now = chains.now()
  signals.next(min(polling_pause(now - request.made), due - now))
}

// A wait can end just short of its time. Without the 1ms, the caller would then spin until its look
// was due.
fn wake_time(request: Request, lookout: Lookout) -> Uptime {
  min(lookout.next_look + 1ms, request.deadline)
}

// Polling makes a call take at most about a sixteenth longer, so a short one stays quick and a long
// one takes little work.
fn polling_pause(age: Duration) -> Duration { (age / 16).clamp(1ms, 50ms) }

// A caller that has a pager only wakes by itself in case a ring was lost. It backs off quickly,
// since a long queue has many callers, and soon only wakes for its looks at the workers.
fn paged_pause(age: Duration) -> Duration { max(age * 4, 50ms) }
