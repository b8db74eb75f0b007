// Wakes an idle worker when a ticket arrives. It uses the Watch port and not file_watch, which
// holds back the changes to a folder that has just been emptied, as the queue usually has.
import io
import tasks
import unix { Watcher }
import ./tickets

// A ticket that another worker locked and then let go of raises no event, so the queue is looked at
// this often even with a watch.
const longest_wait = 1s

// A user has only so many inotify instances. Without one, the queue is polled.
const poll_interval = 25ms

pub type Doorbell { watcher: Watcher? }

// Call this before the queue is first listed, so that no ticket can arrive unseen.
pub fn Doorbell.install(top: Path) -> Doorbell {
  io.make_folders(tickets.folder(top), durable: false)
  :ok(watcher) = Watch.open() else return without_watch()
  if Watch.add(watcher, tickets.folder(top)) is not :ok(_) { return without_watch() }
  Doorbell { watcher }
}

fn without_watch() -> Doorbell {
  Log.line("fcall: polling the queue, since it can't be watched")
  Doorbell { watcher: none }
}

// Calls `ring` at once, and then whenever there may be a new ticket, until the task is canceled.
pub fn Doorbell.listen(self, ring: fn()) {
  while not tasks.is_canceled() {
    ring()
    if @watcher is some(watcher) {
      if not tasks.limit_waits(longest_wait, () => wait_for_ticket(watcher)) {
        return without_watch().listen(ring)
      }
    } else {
      _ = tasks.sleep(poll_interval)
    }
  }
}

// Returns false if the watch has broken.
fn wait_for_ticket(watcher: Watcher) -> Bool {
  loop {
    match Watch.read(watcher) {
      // Other changes are ignored, since a worker's own try at a ticket would wake it again.
      :ok(changes) => if changes.any(change => change.kind is :created | :events_lost) {
        return true
      }
      :timed_out | :canceled => return true
      :failed(_) | :malformed => return false
    }
  }
}
