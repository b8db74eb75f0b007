// Removes the files that nobody is using any more. That's done at three times:
// - Whoever leaves a chain calls `sweep_chain`, so the last to leave removes it.
// - Each worker calls `sweep_folder` now and then, for what killed processes didn't remove.
// - Neither has time for a large chain. They start `fcall sweep`, which calls `sweep_large_chains`.
import error
import exec
import io
import ./chains
import ./names { CallId }
import ./offers
import ./tickets
import ./turns

// How often a worker that has room for a call sweeps the folder.
pub const interval = 5s

// The most calls that a chain can have for a caller or a worker to remove it, in about 15ms.
const small_chain = 100

pub fn sweep_chain(top: Path, root: CallId) {
  if remove_if_unused(chains.chain_folder(top, root), small_chain) is :too_large {
    start_in_background(top)
  }
}

pub fn sweep_folder(top: Path) {
  offers.remove_dead(top)
  for root in chains.list_roots(top) { sweep_chain(top, root) }
  remove_stray_tickets(top)
  turns.remove_past(top, chains.now())
}

// Removes the small ones too, however long it all takes.
pub fn sweep_large_chains(top: Path) {
  for root in chains.list_roots(top) {
    _ = remove_if_unused(chains.chain_folder(top, root), most_calls: none)
  }

  remove_stray_tickets(top)
}

// A ticket is stray if its chain has gone.
fn remove_stray_tickets(top: Path) {
  for ticket in tickets.list(top) {
    if not io.exists(chains.chain_folder(top, ticket.address.root)) { ticket.remove(top) }
  }
}

// Without the slash, locking a folder that's gone would make a file of its name.
fn lock_name(folder: Path) -> Path { "{folder}/" }

type Removal = removed | already_gone | in_use | too_large

fn remove_if_unused(folder: Path, most_calls: Size?) -> Removal {
  // A chain's outcomes are only removed under an exclusive lock, so nobody is using it.
  claim before io.remove_tree(removed, _) {
    removed == folder and any io.lock(locked, _, is_shared) returned _ {
      locked == lock_name(folder) and not is_shared
    }
  }

  _lock = io.lock(lock_name(folder), 0s) catch e {
    match e.reason {
      :busy => return :in_use
      :missing => return :already_gone
      else => fail e
    }
  }

  if most_calls is some(most) and io.list_names(folder).size > most { return :too_large }
  io.remove_tree(folder, durable: false)
  :removed
}

// A worker couldn't wait for `fcall sweep` to exit, which would leave a zombie. So it's started by
// a process in between, which exits at once.
fn start_in_background(top: Path) {
  options = exec.Start { env: [exec.Variable { name: "FCALL_FOLDER", value: io.real_path(top) }] }
  command = exec.any_program("/proc/self/exe", ["sweep", "--detach"])
  if not (exec.start(command, options) is :started(between)
      and exec.wait_for_end(between) is :exited(0)) {
    fail error.other("the sweeper didn't start")
  }
}

// This is what that process does. The sweep holds none of the streams of whoever asked for it.
pub fn detach() -> Bool {
  command = exec.any_program("/proc/self/exe", ["sweep"])
  exec.start_detached(command, exec.Start { group: :new_session }) is :started(_)
}
