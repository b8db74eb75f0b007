// What a call carries, how it can end, and when it has to. Nothing here touches the system.
import json { Json }
import system
import time
import ./names { Address, CallId, Service, WorkerId }

// The time since the machine started, which is the same in every process and never jumps.
pub type Uptime = time.Milliseconds

// A call whose script is waiting for another, and the worker that runs that script.
pub data Ancestor { call: CallId, service: Service, worker: WorkerId, deadline: Uptime }

pub type Request {
  pub readonly address: Address,
  pub readonly service: Service,
  pub readonly made: Uptime,
  pub readonly deadline: Uptime,
  pub readonly ancestors: List<Ancestor>,  // from the root down to the parent
}
  // No call may go on for longer than any call above it. That's also tested when one is read.
  claim every ancestor in @ancestors { @deadline <= ancestor.deadline }

pub Request is Json { is_saved = true }

// The time limit of an outermost call that doesn't give one.
pub const default_timeout = 60s

pub fn Request.outermost(id: CallId, service: Service, now: Uptime, timeout: Duration?) -> Request {
  claim result.ancestors.is_empty() and result.deadline == now + (timeout else 60s)

  Request {
    address: Address { root: id, call: id },
    service,
    made: now,
    deadline: now + (timeout else default_timeout),
    ancestors: [],
  }
}

// Returns a call that's made by this one's script, which `worker` is running. The script keeps
// `spare` of its time for itself.
pub fn Request.child(
  self,
  worker: WorkerId,
  id: CallId,
  service: Service,
  now: Uptime,
  timeout: Duration?,
  spare: Duration = 0s,
) -> Request {
  require spare >= 0s
  claim result.deadline <= @deadline

  // It has all the time that's left and isn't spared, unless it asks for less.
  claim if timeout is some(limit) and now + limit < @deadline - spare {
    result.deadline == now + limit
  } else {
    result.deadline == @deadline - spare
  }

  claim result.ancestors
    == @ancestors
      + [Ancestor { call: @address.call, service: @service, worker, deadline: @deadline }]

  parent = Ancestor { call: @address.call, service: @service, worker, deadline: @deadline }
  latest = @deadline - spare
  Request {
    address: Address { root: @address.root, call: id },
    service,
    made: now,
    deadline: if timeout is some(limit) { min(now + limit, latest) } else { latest },
    ancestors: @ancestors + [parent],
  }
}

// Whether a worker with this need may still start the call. A need of 0s is none, and is always
// met.
pub fn Request.has_time_for(self, need: Duration, now: Uptime) -> Bool {
  need <= 0s or @deadline - now >= need
}

pub type Outcome =
  | answered  // The script exited with 0, and what it printed is the answer.
  | failed(Int)  // The script exited with this code.
  | crashed(Int)  // This signal killed the script.
  | worker_failed(Text)  // The worker couldn't start or follow the script, for this reason.
  | no_worker  // No living worker offers the service.
  | cycle  // Every worker that offers it is waiting among the call's own ancestors.
  | deadlock  // They're all waiting, in this chain or in others, on calls that can't go on.
  | timed_out
  | canceled      // The caller was told to stop.
  | parent_ended  // A call above it is over, so nobody needs its answer.
  | caller_lost
  | worker_lost
  | too_late  // It has too little time left for any worker to start it.

pub Outcome is Json

pub Outcome is Shown {
  fn text(self) -> LogLine {
    match self {
      :answered => "answered"
      :failed(code) => "failed with exit code {code}"
      :crashed(signal) => "killed by signal {signal}"
      :worker_failed(reason) => "its worker failed: {system.unquoted_line(reason)}"
      :no_worker => "no worker offers this service"
      :cycle => "refused, since every worker for it is waiting among its ancestors"
      :deadlock => "refused, since it would leave workers all waiting on each other"
      :too_late => "refused, since too little time is left"
      :timed_out => "timed out"
      :canceled => "canceled"
      :parent_ended => "canceled, since the call above it is over"
      :caller_lost => "its caller was lost"
      :worker_lost => "its worker was lost"
    }
  }
}

// The exit code of `fcall call`.
pub table exit_code(outcome: Outcome) -> u8 {
  :answered                                  => 0
  :failed(_) or :crashed(_)                  => 1
  :no_worker                                 => 3
  :cycle or :deadlock                        => 4
  :timed_out                                 => 5
  :canceled or :parent_ended or :caller_lost => 6
  :worker_lost or :worker_failed(_)          => 7
  :too_late                                  => 9
}

// What can be seen of a call that has no outcome yet.
pub data Signs { now: Uptime, has_parent_ended: Bool, is_caller_lost: Bool, is_worker_lost: Bool }

// Returns the outcome that a call has to be given now, or none if it may go on. Where there are
// several causes, the one that may have led to the others is named.
pub fn verdict(deadline: Uptime, signs: Signs) -> Outcome? {
  claim (result is none)
    == (signs.now < deadline
      and not (signs.has_parent_ended or signs.is_caller_lost or signs.is_worker_lost))
  claim (result is some(:timed_out)) == (signs.now >= deadline)
  claim result is not some(:answered)

  if signs.now >= deadline { return :timed_out }
  if signs.has_parent_ended { return :parent_ended }
  if signs.is_caller_lost { return :caller_lost }
  if signs.is_worker_lost { return :worker_lost }
  none
}
