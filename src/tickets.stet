// A call that's waiting for a worker has a ticket: an empty file in queue/, whose name says all
// that a worker needs to choose it and find it.
import io
import ./calls { Request }
import ./names { Address, Service }

pub data Ticket { address: Address, service: Service }

pub fn Ticket.of(request: Request) -> Ticket {
  Ticket { address: request.address, service: request.service }
}

// The call's id comes first, so that the oldest is listed first.
fn Ticket.name(self) -> Text { "{Text(@address.call)}.{Text(@address.root)}.{@service}" }

fn Ticket.parse(name: Str) -> Ticket? {
  (call, some(rest)) = name.cut('.') else return none
  (root, some(service)) = rest.cut('.') else return none
  Ticket { address: try Address.parse("{root}.{call}"), service: try Service.of(Text(service)) }
}

pub fn folder(top: Path) -> Path { "{top}/queue" }
pub fn Ticket.path(self, top: Path) -> Path { "{folder(top)}/{@name()}" }

pub fn Ticket.add(self, top: Path) {
  io.make_folders(folder(top), durable: false)
  io.create_new(@path(top), replacing: none).close()
}

pub fn Ticket.remove(self, top: Path) { io.remove(@path(top), durable: false) }

// Returns the tickets, oldest first.
pub fn list(top: Path) -> List<Ticket> {
  file_names = io.list_names(folder(top)) catch io.Error { reason: :missing, .. } { [] }
  file_names.filter_map(name => Ticket.parse(name))
}

// Returns the tickets in the order that they were queued, which on a busy machine isn't the order
// in which their calls were made. A listing can miss a ticket that comes during it, and yet have a
// later one. So this stops at the first that an earlier listing didn't have.
pub fn list_as_queued(top: Path) -> List<Ticket> {
  earlier = Set.of(list(top).map(ticket => ticket.name()))
  entries = io.list(folder(top)) catch io.Error { reason: :missing, .. } { [] }
  queued =
    entries.sorted_by(entry => entry.stat.modified).filter_map(entry => Ticket.parse(entry.name))
  copy queued[..queued.find_where(ticket => not earlier.has(ticket.name())) else queued.size]
}

test "a ticket's name reads back, and nothing else is taken for one" {
  ids = "{"1b".repeat(15)}.{"0a".repeat(15)}"
  expect Ticket.parse("{ids}.estimate.v2")?.name() == "{ids}.estimate.v2"
  expect Ticket.parse(each("", ids, "{ids}.", "notes.for.ann")) is none
}
