// What the tasks of one worker share: news of the queue, its running calls, and whether it's to
// stop.
import io
import tasks
import ./calls { Uptime }
import ./names { Address }
import ./sweeper

// One hangup or Ctrl-C can bring several signals, so those this soon after the first count as it.
const signal_echo = 200ms

pub locked port Desk = State {
  ring,
  answer_bell,
  start_sweep,
  add_running,
  remove_running,
  running,
  remove_place,
  has_places,
  add_signal,
  is_giving_up,
  add_failure,
  failure,
  is_closed,
}

pub type State {
  places: Int,
  running_calls: List<Address> = [],
  is_rung: Bool = false,
  next_sweep: Uptime = 0s,
  first_signal: Uptime? = none,
  has_later_signal: Bool = false,
  first_failure: io.Error? = none,
}

const changed = tasks.Notify.new()
const emptied = tasks.Notify.new()

pub fn State.new(places: Int) -> State { State { places } }

// Has one free place look at the queue, now or as soon as there's one.
fn State.ring(edit self) {
  @is_rung = true
  changed.wake_one()
}

fn State.answer_bell(edit self) -> Bool { replace(edit @is_rung, false) }

// Returns whether a sweep is due. The next isn't until some time later.
fn State.start_sweep(edit self, now: Uptime) -> Bool {
  if now < @next_sweep { return false }
  @next_sweep = now + sweeper.interval
  true
}

fn State.add_running(edit self, take call: Address) { @running_calls.push(call) }
fn State.remove_running(edit self, call: Address) { @running_calls.retain(other => other != call) }
fn State.running(self) -> List<Address> { @running_calls }

// Call this when a place has finished its last call.
fn State.remove_place(edit self) {
  @places -= 1
  emptied.wake_all()
}

fn State.has_places(self) -> Bool { @places > 0 }

fn State.add_signal(edit self, now: Uptime) {
  first = @first_signal else now
  @first_signal = first
  if now - first > signal_echo { @has_later_signal = true }
  changed.wake_all()
}

// The first signal lets the running calls finish, and a later one doesn't.
fn State.is_giving_up(self) -> Bool { @has_later_signal }

fn State.add_failure(edit self, take problem: io.Error) {
  if @first_failure is none { @first_failure = problem }
  changed.wake_all()
}

fn State.failure(self) -> io.Error? { @first_failure }

// Whether the worker is to take no more calls.
fn State.is_closed(self) -> Bool { @first_signal is not none or @first_failure is not none }

// A call is on the desk, where the patrol finds it, until this is dropped.
pub unique type Running { call: Address } cleanup Desk.remove_running(call)

pub fn Running.new(call: Address) -> Running {
  Desk.add_running(call)
  Running { call }
}

// Returns true when it's this place's turn to look at the queue, or false once the desk is closed.
pub fn wait_for_turn() -> Bool {
  changed.wait_until(() => Desk.is_closed() or Desk.answer_bell()) and not Desk.is_closed()
}

// Returns true after `time`, or false as soon as every place has finished.
pub fn stays_staffed(time: Duration) -> Bool {
  not emptied.wait_until(time, () => not Desk.has_places())
}
