// A worker offers its services by holding a lock on workers/ID, a file that lists them.
import codec
import io
import json { Json }
import time
import unix
import ./locks
import ./names { Service, WorkerId }

// The time that a call to `service` has to have left for a worker to take it.
pub data Need { service: Service, time: time.Milliseconds }

// How many places a worker has. Each runs one call at a time.
pub type Jobs = Int where 1 <= it <= 64

pub data Worker { id: WorkerId, services: List<Service>, needs: List<Need> = [], jobs: Jobs = 1 }

pub Worker is Json { is_saved = true }

// Returns 0s if it needs none. It's rounded up, since a script is told of whole milliseconds.
pub fn Worker.need_for(self, service: Service) -> Duration {
  claim if @needs.any(need => need.service == service) {
    any need in @needs {
      need.service == service and need.time <= result <= need.time + 999us
    }
  } else {
    result == 0s
  }

  need = @needs.first_where(need => need.service == service) else return 0s
  need.time.round_up(1ms)
}

// The offer stands until this is dropped.
pub type Offer { pub readonly worker: Worker, path: Path, file: io.File }

pub fn Offer.publish(top: Path, services: [Service], needs: [Need] = [], jobs: Jobs = 1) -> Offer {
  io.make_folders("{top}/workers", durable: false)
  loop {
    id = WorkerId("{Process.pid()}-{codec.hex(Random.bytes(4))}")
    path = offer_path(top, id)
    file = io.create_new(path, replacing: none)

    // Until it's locked, the file looks like a dead worker's, and others may lock or remove it.
    if locks.try_lock(file) and io.exists(path) {
      worker = Worker { id, services: copy services, needs: copy needs, jobs }
      file.add(json.encode(worker))
      return Offer { worker, path, file }
    }
  }
}

// Fails if someone has removed the offer, since no caller can then see this worker.
pub fn Offer.confirm(self) {
  if not io.exists(@path) { fail io.error(@path, :missing) }
}

pub fn Offer.withdraw(self) { io.remove(@path, durable: false) }

fn offer_path(top: Path, id: WorkerId) -> Path { "{top}/workers/{Text(id)}" }

fn listed_ids(top: Path) -> List<WorkerId> {
  file_names = io.list_names("{top}/workers") catch io.Error { reason: :missing, .. } { [] }
  file_names.filter_map(name => names.parse_worker_id(name))
}

pub fn remove_dead(top: Path) {
  for id in listed_ids(top) {
    file = io.open(offer_path(top, id)) catch io.Error { reason: :missing, .. } { continue }

    // It's removed under the lock, so a worker that's just starting finds out.
    if locks.try_lock(file, shared: true) { io.remove(offer_path(top, id), durable: false) }
  }
}

type OfferFile = unfinished | written(Worker) | removed

fn read_offer(top: Path, id: WorkerId) -> OfferFile {
  contents = io.read(offer_path(top, id)) catch io.Error { reason: :missing, .. } {
    return :removed
  }

  worker = json.decode<Worker>(contents) catch _ { return :unfinished }
  :written(worker)
}

// Ask this once the offer has been seen to be written. It was locked before that, so it's only
// unlocked now if its worker is gone.
fn is_alive(top: Path, id: WorkerId) -> Bool { locks.is_held(offer_path(top, id)) }

// What a look found of each worker that was listed. A worker only moves on, from starting to living
// to gone, and its id isn't used again. So although a look takes time, two that are equal show the
// workers as they all were at one instant. Equal `living` alone doesn't, since each look can miss
// both a worker that's leaving and the one that replaces it.
pub data Roster { starting: List<WorkerId>, living: List<Worker>, gone: List<WorkerId> }

pub fn roster(top: Path) -> Roster {
  var found = Roster { starting: [], living: [], gone: [] }
  for id in listed_ids(top) {
    match read_offer(top, id) {
      :unfinished => found.starting.push(id)
      :written(worker) if is_alive(top, id) => found.living.push(worker)
      :written(_) | :removed => found.gone.push(id)
    }
  }

  found
}

// Returns a living worker that's `wanted`, if it comes across one. That's quick if `likely` still
// is.
pub fn find(top: Path, likely: WorkerId?, is_wanted: fn(Worker) -> Bool) -> Worker? {
  if likely is some(id) and wanted_worker(top, id, is_wanted) is some(worker) { return worker }
  for id in listed_ids(top) {
    if wanted_worker(top, id, is_wanted) is some(worker) { return worker }
  }

  none
}

// The lock is tried last, since that takes another opening of the file.
fn wanted_worker(top: Path, id: WorkerId, is_wanted: fn(Worker) -> Bool) -> Worker? {
  :written(worker) = read_offer(top, id) else return none
  if is_wanted(worker) and is_alive(top, id) { worker } else { none }
}
