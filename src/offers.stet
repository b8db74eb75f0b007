// A worker offers its services by holding a lock on workers/ID, a file that lists them.
import codec
import io
import json { Json }
import unix
import ./locks
import ./names { Service, WorkerId }

pub data Worker { id: WorkerId, services: List<Service> }

pub Worker is Json

// The offer stands until this is dropped.
pub type Offer { pub readonly worker: Worker, path: Path, file: io.File }

pub fn Offer.publish(top: Path, services: [Service]) -> Offer {
  io.make_folders("{top}/workers", durable: false)
  loop {
    id = WorkerId("{Process.pid()}-{codec.hex(Random.bytes(4))}")
    path: Path = "{top}/workers/{Text(id)}"
    file = io.create_new(path, replacing: none)

    // Until it's locked, the file looks like a dead worker's, and others may lock or remove it.
    if locks.try_lock(file) and io.exists(path) {
      worker = Worker { id, services: copy services }
      file.add(json.encode(worker))
      return Offer { worker, path, file }
    }
  }
}

pub fn Offer.withdraw(self) { io.remove(@path, durable: false) }

fn file_names(top: Path) -> List<Text> {
  io.list_names("{top}/workers") catch io.Error { reason: :missing, .. } { [] }
}

pub fn living_workers(top: Path) -> List<Worker> {
  var living = List<Worker>()
  for name in file_names(top) {
    path: Path = "{top}/workers/{name}"
    if not locks.is_held(path) { continue }
    contents = io.read_text(path) catch io.Error { reason: :missing, .. } { continue }

    // A worker that's still writing its file doesn't offer anything yet.
    if json.try_decode<Worker>(contents) is some(worker) { living.push(worker) }
  }

  living
}
