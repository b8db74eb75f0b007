// The worker's side. Each of its places claims one call at a time, runs the script, and stops it if
// the call ends first.
import cores
import exec
import io
import sockets { SignalQueue }
import tasks
import ./calls { Outcome, Request }
import ./chains { Chain, Ending }
import ./desk { Desk }
import ./doorbell { Doorbell }
import ./names { CallId, Service }
import ./offers { Jobs, Need, Offer }
import ./patrol
import ./scripts { Script }
import ./sweeper
import ./tickets { Ticket }

// One of a worker's places, which runs one call at a time. `passed_over` has the queued calls that
// it found to have too little time for the worker. They never gain any, so they aren't read again
// each time that another arrives.
type Place { top: Path, command: Command, offer: read Offer, passed_over: Set<CallId> = Set() }

// Serves calls until a signal comes.
pub fn serve(top: Path, services: [Service], needs: [Need], jobs: Jobs, command: Command) {
  sockets.receive_signals([:term, :int, :hup], signals => {
    bell = Doorbell.install(top)
    offer = Offer.publish(top, services, needs, jobs)
    with Desk = desk.State.new(jobs) {
      tasks.cancel_when(
        // Starting a process or freeing a large file holds up a whole thread, so each place has its
        // own, and so does the patrol. Thread 0 is this one, which is left to listen.
        () => cores.each(jobs + 2, thread => match thread {
          0 => {}
          1 => patrol.make_rounds(top)
          else => serve_in_place(top, command, offer)
        }),
        () => {
          _ = tasks.all(
            () => bell.listen(() => Desk.ring()),
            () => listen_for_signals(signals, offer),
          )
        },
      )

      if Desk.failure() is some(problem) { fail problem }
    }
  })
}

fn listen_for_signals(signals: SignalQueue, offer: Offer) {
  while signals.next() is not none {
    Desk.add_signal(chains.now())
    stop_offering(offer)
  }
}

// Call this once the desk is closed. The last place may be leaving then, which cancels this task.
fn stop_offering(offer: Offer) {
  as_cleanup(() => offer.withdraw()) catch e { Desk.add_failure(e) }
}

// Serves one call after another, until the desk is closed.
fn serve_in_place(top: Path, command: Command, offer: Offer) {
  // A call is only answered by the place that has just seen its own script end well, and has saved
  // all of its output.
  claim before Chain.settle(_, _, proposed) {
    if proposed is :answered { last Script.follow returned some(:answered) }
  }

  var place = Place { top, command, offer }
  while desk.wait_for_turn() {
    {
      while place.serve_oldest() {}
    } catch e {
      Desk.add_failure(e)
      stop_offering(offer)
    }
  }

  Desk.remove_place()
}

// Returns false if there was no call to claim.
fn Place.serve_oldest(edit self) -> Bool {
  // The worker removes its own offer once the desk is closed.
  @offer.confirm() catch e {
    if Desk.is_closed() { return false } else { fail e }
  }

  if Desk.start_sweep(chains.now()) {
    sweeper.sweep_folder(@top) catch e { Log.line("fcall: couldn't clean up: {e}") }
  }

  queued = tickets.list(@top)
  queued_calls = queued.map(ticket => ticket.address.call)
  @passed_over = Set.of(queued_calls.filter(call => @passed_over.has(call)))
  for ticket in queued {
    // This comes after the listing, so no call that's made after the offer has gone is taken.
    if Desk.is_closed() { break }
    if not @offer.worker.services.has(ticket.service) { continue }
    if @passed_over.has(ticket.address.call) { continue }
    was_served = @try_to_serve(ticket) catch e {
      Log.line("fcall: {ticket.service} {ticket.address.text()}: {e}")
      false
    }

    if was_served { return true }
  }

  false
}

fn Place.try_to_serve(edit self, ticket: Ticket) -> Bool {
  joined = Chain.join(@top, ticket.address.root) else {
    ticket.remove(@top)
    return false
  }

  joined.visit(chain => @claim_and_run(chain, ticket))
}

fn Place.claim_and_run(edit self, chain: Chain, ticket: Ticket) -> Bool {
  // A script starts once, after this worker has won the ticket and found the call still open.
  claim Script.start.calls.size <= 1
  claim before Script.start(_, _, _, started, _) {
    Chain.claim_call(_, ticket, _) returned some(_)
      and last Chain.request_of(_, ticket.address.call) returned some(started)
      and last Chain.review(_, started) returned none
  }

  // A call is only claimed if it had the worker's need left at the last look at the clock.
  spec needed = (old @offer).worker.need_for(ticket.service)
  claim before Chain.claim_call(_, _, _) {
    if needed > 0s {
      last Chain.request_of(_, ticket.address.call) returned some(request)
        and last chains.now() returned now
        and request.deadline - now >= needed
    }
  }

  // The script is told of the time that was found then, which is no less than the need.
  claim before Script.start(_, _, _, _, checked_time_left) {
    if needed > 0s {
      checked_time_left is some(left)
        and left >= needed
        and any Chain.request_of(_, call) returned some(request) {
          call == ticket.address.call
            and any chains.now() returned now { left == request.deadline - now }
        }
    }
  }

  call = ticket.address.call
  if chain.is_caller_lost(call) {
    ticket.remove(@top)
    return false
  }

  // This comes before the claim, which can't be undone, so that the call stays in the queue.
  need = @offer.worker.need_for(ticket.service)
  checked_time_left: Duration? = match check_need(chain, call, need) {
    :no_need => none
    :met(left) => left
    :unmet => {
      @passed_over.add(call)
      return false
    }
  }

  _presence = chain.claim_call(ticket, @offer.worker.id) else return false
  Desk.ring()  // Another place may be free for the next call.
  @run_and_log(chain, ticket, checked_time_left)
  true
}

// `met` holds the time that the call had left.
type NeedCheck = no_need | met(Duration) | unmet

fn check_need(chain: Chain, call: CallId, need: Duration) -> NeedCheck {
  if need <= 0s { return :no_need }
  request = chain.known_request(call)
  now = chains.now()
  if request.has_time_for(need, now) { :met(request.deadline - now) } else { :unmet }
}

// Sees that a claimed call gets an outcome, even if this worker can't run its script.
fn Place.run_and_log(self, chain: Chain, ticket: Ticket, checked_time_left: Duration?) {
  ending = @run(chain, ticket, checked_time_left) catch e {
    chain.settle(ticket, :worker_failed("{e}"))
  }

  Log.line("fcall: {ticket.service} {ticket.address.text()}: {ending.outcome}")
}

fn Place.run(self, chain: Chain, ticket: Ticket, checked_time_left: Duration?) -> Ending {
  // A place doesn't go on to another call without stopping this one's script, whatever fails.
  claim after Script.start(_, _, _, _, _) returned _ { Script.stop called }

  // Nor does it list calls or workers meanwhile, so no number of them can hold up the answer.
  claim never uses io.list_names
  claim never uses io.list

  _running = desk.Running.new(ticket.address)
  request = chain.known_request(ticket.address.call)
  if chain.review(request) is some(ending) { return ending }

  script = Script.start(@command, @top, chain, request, checked_time_left)
  ending = @supervise(chain, request, script) catch e {
    script.stop()
    fail e
  }

  script.stop()
  ending
}

// Waits until the call has an outcome. The script may still be running then.
fn Place.supervise(self, chain: Chain, request: Request, script: Script) -> Ending {
  // The outcome that's reserved is the script's, and the call was still open after that was seen.
  claim before Chain.reserve(_, call, outcome) {
    call == request.address.call
      and last Script.follow(_, _, call) returned some(outcome)
      and after Script.follow returned some(_) { Chain.review(_, request) returned none }
  }

  // It's reserved before any of the script's leftovers is waited for.
  claim before Script.record_leftovers(_, _, _) { Chain.reserve returned _ }

  loop {
    result = script.follow(chain, request.address.call, chains.review_interval)

    // This comes first, so that a script that ends after its deadline has timed out.
    if chain.review(request) is some(ending) { return ending }
    if result is some(outcome) { return @finish(chain, request, script, outcome) }

    if Desk.is_giving_up() { return chain.settle(Ticket.of(request), :worker_lost) }

    // The caller may be the one to find that time is up, so it's told of this beforehand.
    if script.is_output_held(chain, request.address.call) {
      chain.leave_mark(request.address.call, :held)
    }
  }
}

// Ends the call of a script that has finished in time, and waits until its leftovers are stopped.
fn Place.finish(self, chain: Chain, request: Request, script: Script, outcome: Outcome) -> Ending {
  // The call stays open for a moment, for the leftovers' errors and for any calls that they make.
  chain.reserve(request.address.call, outcome)
  limit = chains.now() + scripts.leftovers_limit
  script.record_leftovers(chain, request.address.call) catch e {
    Log.line("fcall: couldn't save a script's last errors: {e}")
  }

  ending = chain.settle(Ticket.of(request), outcome)

  while not script.wait_for_leftovers(chains.review_interval) and chains.now() < limit {}

  ending
}
