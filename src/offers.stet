// A worker offers its services by holding a lock on workers/ID, a file that lists them.
import codec
import io
import json { Json }
import unix
import ./locks
import ./names { Service, WorkerId }

pub data Worker { id: WorkerId, services: List<Service> }

pub Worker is Json { is_saved = true }

// The offer stands until this is dropped.
pub type Offer { pub readonly worker: Worker, path: Path, file: io.File }

pub fn Offer.publish(top: Path, services: [Service]) -> Offer {
  io.make_folders("{top}/workers", durable: false)
  loop {
    id = WorkerId("{Process.pid()}-{codec.hex(Random.bytes(4))}")
    path = offer_path(top, id)
    file = io.create_new(path, replacing: none)

    // Until it's locked, the file looks like a dead worker's, and others may lock or remove it.
    if locks.try_lock(file) and io.exists(path) {
      worker = Worker { id, services: copy services }
      file.add(json.encode(worker))
      return Offer { worker, path, file }
    }
  }
}

// Fails if someone has removed the offer, since no caller can then see this worker.
pub fn Offer.confirm(self) {
  if not io.exists(@path) { fail io.error(@path, :missing) }
}

pub fn Offer.withdraw(self) { io.remove(@path, durable: false) }

fn offer_path(top: Path, id: WorkerId) -> Path { "{top}/workers/{Text(id)}" }

fn listed_ids(top: Path) -> List<WorkerId> {
  file_names = io.list_names("{top}/workers") catch io.Error { reason: :missing, .. } { [] }
  file_names.filter_map(name => names.parse_worker_id(name))
}

pub fn remove_dead(top: Path) {
  for id in listed_ids(top) {
    file = io.open(offer_path(top, id)) catch io.Error { reason: :missing, .. } { continue }

    // It's removed under the lock, so a worker that's just starting finds out.
    if locks.try_lock(file, shared: true) { io.remove(offer_path(top, id), durable: false) }
  }
}

pub fn living_workers(top: Path) -> List<Worker> {
  var living = List<Worker>()
  for id in listed_ids(top) {
    path = offer_path(top, id)
    if not locks.is_held(path) { continue }
    contents = io.read_text(path) catch io.Error { reason: :missing, .. } { continue }

    // A worker that's still writing its file doesn't offer anything yet.
    if json.try_decode<Worker>(contents) is some(worker) { living.push(worker) }
  }

  living
}
