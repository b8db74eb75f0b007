// A shared folder on a fake disk, which any module's test gets by saying `with chains`.
import clock { FakeRandom }
import system { FakeDisk }
import unix { FakeProcess }

with Fs, Disk, FileInfo, FileControl = FakeDisk.new(),
  Process = FakeProcess.new(),
  Random = FakeRandom.new()

pub const top: Path = "/shared"

// Returns the outermost call of a chain. It's to `coverage`, and has an hour.
pub fn first_call(chain: Chain) -> Request { Request.outermost(chain.root, "coverage", now(), 1h) }

// Makes and queues a call, and returns its caller's lock.
pub fn queue_call(chain: Chain, request: Request) -> io.File {
  caller = chain.open_call(request)
  Ticket.of(request).add(top)
  caller
}
