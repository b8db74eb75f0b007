import io
import json
import tasks
import ./chains { queue_call, top }
import ./names { WorkerId }
import ./tickets { Ticket }

with chains

// What happens next in a chain, to one of its calls, or to the tree that's being read.
type Step = call_from(u8) | claim(u8) | answer(u8) | catch_up

test "a tree that's read as it grows is the one that would be read at the end" (steps: [Step; 24]) {
  chain = Chain.create(top)
  var made: List<Request> = [Request.outermost(chain.root, "batch", chains.now(), 1h)]
  var callers: List<io.File> = [queue_call(chain, made[0])], tree = Tree.below(made[0])
  for step in steps {
    _ = tasks.sleep(200ms)
    match step {
      :call_from(n) => {
        parent = made[Int(n) % made.size]
        if chain.ending_of(parent.address.call) is not none { continue }
        child = parent.child(WorkerId("w"), chains.new_call_id(), "item", chains.now(), none)
        callers.push(queue_call(chain, child))
        chain.list_under_parent(child)
        made.push(child)
      }
      :claim(n) => {
        _ = chain.claim_call(Ticket.of(made[Int(n) % made.size]), WorkerId("{n}"))
      }
      :answer(n) => if Int(n) % made.size > 0 {
        _ = chain.settle(Ticket.of(made[Int(n) % made.size]), :answered)
      }
      :catch_up => { _ = tree.catch_up(chain) }
    }
  }

  ending = chain.settle(Ticket.of(made[0]), :canceled)
  spans = tree.finish(chain, made[0], ending)
  var unread = Tree.below(made[0])
  expect spans == unread.finish(chain, made[0], ending)
  expect spans.map(span => span.call).sorted() == made.map(request => request.address.call).sorted()
}

test "a call whose request doesn't name its parent is damaged" {
  chain = Chain.create(top)
  parent = Request.outermost(chain.root, "batch", chains.now(), 1h)
  child = parent.child(WorkerId("w"), chains.new_call_id(), "item", chains.now(), none)
  _callers = [parent, child].map(request => queue_call(chain, request))
  chain.list_under_parent(child)
  stray = Request.outermost(child.address.call, "item", chains.now(), 1h)
  io.open_to_write(chain.path(child.address.call, :request)).resize(0)
  io.open_to_write(chain.path(child.address.call, :request)).add(json.encode(stray))

  var tree = Tree.below(parent)
  ending = chain.settle(Ticket.of(parent), :canceled)
  expect tree.finish(chain, parent, ending) fails chains.Damaged { .. }
}
