// The files of a chain of calls, in chains/ROOT/CALL/, and the only code that decides between
// processes who serves a call and how it ended.
//
// Nothing is synced. After a power cut no lock is held, so every call counts as abandoned.
import codec
import file_details
import io
import json { Json }
import unix
import ./calls { Outcome, Request, Signs, Uptime }
import ./locks
import ./names { CallId, WorkerId }
import ./pager
import ./sweeper
import ./tickets { Ticket }

// The files in a call's folder.
pub type Part =
  | request   // the Request, which the caller keeps locked
  | input     // the script's standard input
  | pager     // a named pipe, which wakes the caller while it's queued
  | claim     // the ticket once a worker has renamed it, with a Claim in it, which it keeps locked
  | output    // the script's standard output
  | errors    // the script's standard error, up to a limit
  | cut       // a mark that it went over that limit
  | exited    // a mark, which its keeper leaves as soon as the script has exited with 0
  | held      // a mark, which its worker leaves if the output is still open after that
  | status    // the script's Status, which its keeper leaves for the worker
  | children  // a folder with an empty file for each call that the script made
  | reserved  // the Ending that it's going to have, once its script has finished in time
  | outcome   // the Ending, which is never replaced

pub data Claim { worker: WorkerId, at: Uptime }
pub data Ending { outcome: Outcome, at: Uptime }
pub type Status = exited(Int) | killed(Int) | not_started(Text)

pub Status is Json
pub Claim is Json { is_saved = true }
pub Ending is Json { is_saved = true }

// Everyone who uses a chain holds a shared lock on its folder, and the last to leave removes it. So
// an outcome can't vanish while anyone could still give the call another.
pub type Chain { top: Path, pub readonly root: CallId, lock: io.File }

pub fn now() -> Uptime { Process.read_clock(:since_boot) / 1000 * 1us }

pub fn new_call_id() -> CallId {
  CallId("{now().micros().hex(14)}{codec.hex(Random.bytes(8))}")
}

pub fn chain_folder(top: Path, root: CallId) -> Path { "{top}/chains/{Text(root)}" }

pub fn list_roots(top: Path) -> List<CallId> {
  folder_names = io.list_names("{top}/chains") catch io.Error { reason: :missing, .. } { [] }
  folder_names.filter_map(name => names.parse_call_id(name))
}

// Returns none if the chain is over.
pub fn Chain.join(top: Path, root: CallId) -> Chain? {
  folder = chain_folder(top, root)
  lock = io.open(folder) catch io.Error { reason: :missing, .. } { return none }
  if not locks.try_lock(lock, shared: true) { return none }

  // It may have been removed after it was opened, and before it was locked.
  if io.exists(folder) { Chain { top, root, lock } } else { none }
}

pub fn Chain.create(top: Path) -> Chain {
  io.make_folders("{top}/chains", durable: false)
  loop {
    root = new_call_id()
    file_details.make_folder(chain_folder(top, root), 0o777, durable: false)

    // Until it's locked, the folder looks unused, and others may remove it.
    if Chain.join(top, root) is some(chain) { return chain }
  }
}

// Calls `work`, and then leaves the chain, even if it failed.
pub fn Chain.visit<T: Owned, E>(take self, work: fn(Chain) -> T fails E) -> T {
  value = work(self) catch e {
    @leave()
    fail e
  }

  @leave()
  value
}

// A failure to clean up doesn't change how any call ended, so it's only logged.
fn Chain.leave(self) {
  {
    @lock.unlock()
    sweeper.sweep_chain(@top, @root)
  } catch e {
    Log.line("fcall: couldn't clean up: {e}")
  }
}

fn Chain.folder(self, call: CallId) -> Path { "{chain_folder(@top, @root)}/{Text(call)}" }
pub fn Chain.path(self, call: CallId, which: Part) -> Path { "{@folder(call)}/{which.name}" }

// A file in the folder doesn't hold what fcall would have written there.
pub data Damaged { path: Text }

pub Damaged is Shown {
  fn text(self) -> LogLine { "{@path} is damaged" }
}

fn Chain.load<T: Json + Owned>(self, call: CallId, which: Part) -> T? {
  path = @path(call, which)
  contents = io.read(path) catch io.Error { reason: :missing, .. } { return none }
  json.decode<T>(contents) catch _ { fail Damaged { path: path.display() } }
}

pub fn Chain.request_of(self, call: CallId) -> Request? { @load<Request>(call, :request) }
pub fn Chain.claim_of(self, call: CallId) -> Claim? { @load<Claim>(call, :claim) }
pub fn Chain.ending_of(self, call: CallId) -> Ending? { @load<Ending>(call, :outcome) }
fn Chain.reservation_of(self, call: CallId) -> Ending? { @load<Ending>(call, :reserved) }
pub fn Chain.status_of(self, call: CallId) -> Status? { @load<Status>(call, :status) }

// For a call that's known to have been opened.
pub fn Chain.known_request(self, call: CallId) -> Request {
  @request_of(call) else fail @missing(call, :request)
}

// Writes one of a call's files, unless it's there already.
fn Chain.put<T: Json>(self, call: CallId, which: Part, value: T) {
  // The file is written in full before it's put in place, and only a draft is ever removed.
  claim before io.rename_new(from, to, _) {
    to == @path(call, which)
      and any io.create_new(written, _) returned _ { written == from }
      and io.File.add returned _
      and io.File.close returned _
  }

  claim before io.remove(removed, _) {
    any io.create_new(written, _) returned _ { removed == written }
  }

  draft: Path = "{@folder(call)}/draft-{codec.hex(Random.bytes(8))}"
  file = io.create_new(draft, replacing: none)
  file.add(json.encode(value))
  file.close()
  io.rename_new(draft, @path(call, which), durable: false) catch io.Error { reason: :exists, .. } {
    io.remove(draft, durable: false)
  }
}

pub fn Chain.leave_status(self, call: CallId, status: Status) {
  claim before Chain.put<Status>(_, target, which, _) { target == call and which is :status }

  @put(call, :status, status)
}

// A mark is an empty file, which is never taken back.
pub fn Chain.leave_mark(self, call: CallId, which: Part) {
  if not @has(call, which) { io.create_new(@path(call, which), replacing: none).close() }
}

pub fn Chain.has(self, call: CallId, which: Part) -> Bool { io.exists(@path(call, which)) }

pub fn Chain.page(self, call: CallId) { pager.ring(@path(call, :pager)) }

fn Chain.missing(self, call: CallId, which: Part) -> io.Error {
  io.error(@path(call, which), :missing)
}

// Returns the calls that a call's script has made, oldest first.
pub fn Chain.children_of(self, call: CallId) -> List<CallId> {
  ids = io.list_names(@path(call, :children)) catch io.Error { reason: :missing, .. } { [] }
  ids.map(id => CallId(id))
}

pub fn Chain.has_children(self, call: CallId) -> Bool { io.exists(@path(call, :children)) }

// Frees the space of a call's input and output, since its chain may go on for long.
pub fn Chain.discard_streams(self, call: CallId) {
  claim before io.remove(removed, _) {
    removed == @path(call, :input)
      or removed == @path(call, :output)
      or removed == @path(call, :errors)
  }

  for which in [Part.input, Part.output, Part.errors] {
    io.remove(@path(call, which), durable: false)
  }
}

// Writes a new call's request. The call is abandoned when the file that's returned is dropped.
pub fn Chain.open_call(self, request: Request) -> io.File {
  // A call never takes over another's folder, and what may be in it, even if their ids are the
  // same.
  claim before io.create_new(_, _) {
    file_details.make_folder(@folder(request.address.call)) returned _
  }

  call = request.address.call
  file_details.make_folder(@folder(call), 0o777, durable: false)
  file = io.create_new(@path(call, :request), replacing: none)
  file.lock(0s)
  file.add(json.encode(request))
  file
}

// Puts a call in its parent's tree. Other processes may settle it from then on.
pub fn Chain.list_under_parent(self, request: Request) {
  parent = request.ancestors.last() else return
  siblings = @path(parent.call, :children)
  io.make_folders(siblings, durable: false)
  io.create_new("{siblings}/{Text(request.address.call)}", replacing: none).close()
}

spec fn is_locked_in_queue(name: Str, ticket: Path) -> Bool {
  name == ticket.display()
    and (any io.File.lock(file, _, is_shared) returned _ { file.name == name and not is_shared })
    and after io.File.lock(_, _, _) returned _ { io.exists(ticket) returned true }
}

// Moves a ticket into its call's folder, with `contents` in it. Only one process can, and any other
// gets none. The file is locked before it has its new name, and until the result is dropped. It
// stays in the queue if `until` comes first.
fn Chain.take_ticket(
  self,
  ticket: Ticket,
  to: Part,
  contents: Str,
  until: Uptime? = none,
) -> io.File? {
  // The clock is read last of all, once nobody else can take the ticket.
  claim before io.rename_new(_, _, _) {
    if until is some(limit) {
      after io.File.add(_, _) returned _ {
        any now() returned time { time < limit }
      }
    }
  }

  // It only changes a file that it has locked, and has then seen to be still in the queue.
  claim before io.File.resize(changed, _) { is_locked_in_queue(changed.name, ticket.path(@top)) }
  claim before io.File.add(changed, _) { is_locked_in_queue(changed.name, ticket.path(@top)) }

  // It wins exactly when its rename does, and that can't replace another's file.
  claim (succeeds and result is not none) == any io.rename_new(source, target, _) returned _ {
    source == ticket.path(@top) and target == @path(ticket.address.call, to)
  }

  from = ticket.path(@top)
  file = io.open_to_write(from, create: false) catch io.Error { reason: :missing, .. } {
    return none
  }

  // Someone else may have moved it since it was opened, and then it mustn't be overwritten.
  if not (locks.try_lock(file) and io.exists(from)) { return none }
  file.resize(0)
  file.add(contents)
  if until is some(limit) and now() >= limit { return none }
  io.rename_new(from, @path(ticket.address.call, to), durable: false) catch io.Error {
    reason: :missing | :exists,
    ..,
  } {
    return none
  }

  @page(ticket.address.call)
  file
}

// Claims a call by rename. The worker counts as lost when the file that's returned is dropped.
pub fn Chain.claim_call(self, ticket: Ticket, worker: WorkerId) -> io.File? {
  claim before Chain.take_ticket(_, taken, to, _, _) { taken == ticket and to is :claim }

  @take_ticket(ticket, :claim, json.encode(Claim { worker, at: now() }))
}

// Gives a call this outcome only if no worker has claimed it. The ticket itself becomes the
// outcome, so a call that's refused has never run, and never will. Returns whether it was refused,
// which it isn't from `until` on.
pub fn Chain.refuse(self, ticket: Ticket, outcome: Outcome, until: Uptime? = none) -> Bool {
  claim before Chain.take_ticket(_, taken, to, _, limit) {
    taken == ticket and to is :outcome and limit == until
  }

  @take_ticket(ticket, :outcome, json.encode(Ending { outcome, at: now() }), until) is not none
}

// Refuses a call as too late before it has a ticket, and returns the outcome that it then has.
pub fn Chain.turn_away(self, call: CallId) -> Ending {
  claim before Chain.put<Ending>(_, target, which, ending) {
    target == call and which is :outcome and ending.outcome is :too_late
  }

  @put(call, :outcome, Ending { outcome: :too_late, at: now() })
  @ending_of(call) else fail @missing(call, :outcome)
}

// Leaves a call open, but has whoever settles it give it this outcome, even at its deadline.
pub fn Chain.reserve(self, call: CallId, outcome: Outcome) {
  claim before Chain.put<Ending>(_, target, which, ending) {
    target == call and which is :reserved and ending.outcome == outcome
  }

  claim if succeeds { Chain.put<Ending> returned _ }

  @put(call, :reserved, Ending { outcome, at: now() })
}

// Gives a call this outcome, unless it has one or one is reserved, and returns the one that it has.
pub fn Chain.settle(self, ticket: Ticket, proposed: Outcome) -> Ending {
  claim before Chain.put<Ending>(_, call, which, ending) {
    call == ticket.address.call
      and which is :outcome
      and last Chain.reservation_of(_, call) returned found
      and ending.outcome == if found is some(reserved) { reserved.outcome } else { proposed }
  }

  claim before io.remove(removed, _) {
    removed == ticket.path(@top) or any io.create_new(written, _) returned _ { removed == written }
  }

  // The outcome that it returns is the one in the file, and not the one that it proposed.
  claim if succeeds {
    last Chain.ending_of(_, ticket.address.call) returned some(result)
  }

  call = ticket.address.call
  outcome = @reservation_of(call)?.outcome else proposed
  @put(call, :outcome, Ending { outcome, at: now() })
  ticket.remove(@top)
  @page(call)
  @ending_of(call) else fail @missing(call, :outcome)
}

pub fn Chain.is_caller_lost(self, call: CallId) -> Bool { not locks.is_held(@path(call, :request)) }

fn Chain.is_worker_lost(self, call: CallId) -> Bool {
  io.exists(@path(call, :claim)) and not locks.is_held(@path(call, :claim))
}

// Whether a call has an outcome, or will get one for the loss of a process.
pub fn Chain.has_ended(self, call: CallId) -> Bool {
  claim if succeeds {
    if result {
      io.exists(@path(call, :outcome)) returned true
        or Chain.is_caller_lost(_, call) returned true
        or Chain.is_worker_lost(_, call) returned true
    } else {
      io.exists(@path(call, :outcome)) returned false
        and Chain.is_caller_lost(_, call) returned false
        and Chain.is_worker_lost(_, call) returned false
    }
  }

  io.exists(@path(call, :outcome)) or @is_caller_lost(call) or @is_worker_lost(call)
}

// How often a worker or a keeper reviews the call whose script it's running.
pub const review_interval = 25ms

// Returns how a call ended, or none if it may go on. It's settled first if it has to end now. Both
// the caller and the worker keep asking, so either one is enough to pass an ending down the chain.
pub fn Chain.review(self, request: Request) -> Ending? {
  // A call only goes on while it has no outcome, time left, a caller, and a parent that goes on.
  claim if succeeds and result is none {
    Chain.ending_of(_, request.address.call) returned none
      and (last now() returned time and time < request.deadline)
      and Chain.is_caller_lost(_, request.address.call) returned false
      and Chain.is_worker_lost(_, request.address.call) returned false
      and if request.ancestors.last() is some(parent) {
        Chain.has_ended(_, parent.call) returned false
      }
  }

  claim if succeeds and result is some(ending) {
    last Chain.ending_of(_, request.address.call) returned some(ending)
  }

  // It's only cut short for one of those reasons.
  claim before Chain.settle(_, ticket, proposed) {
    ticket == Ticket.of(request) and match proposed {
      :timed_out => last now() returned time and time >= request.deadline
      :parent_ended =>
        request.ancestors.last() is some(parent) and Chain.has_ended(_, parent.call) returned true
      :caller_lost => Chain.is_caller_lost(_, request.address.call) returned true
      :worker_lost => Chain.is_worker_lost(_, request.address.call) returned true
      else => false
    }
  }

  call = request.address.call
  if @ending_of(call) is some(ending) { return ending }
  has_parent_ended = request.ancestors.last() is some(parent) and @has_ended(parent.call)
  is_caller_lost = @is_caller_lost(call)
  is_worker_lost = @is_worker_lost(call)
  signs = Signs { now: now(), has_parent_ended, is_caller_lost, is_worker_lost }
  @settle(Ticket.of(request), try calls.verdict(request.deadline, signs))
}

// Reviews the calls that a call's script has made, and adds those that are over to `ended`, which
// are skipped. Until a worker claims one, nobody else would notice that its caller has dropped out.
pub fn Chain.review_children(self, call: CallId, edit ended: Set<CallId>) {
  for id in @children_of(call) {
    if ended.has(id) { continue }
    if @review(@known_request(id)) is not none { ended.add(id) }
  }
}
