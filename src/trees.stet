// Reads the tree of a call that has ended from its chain's files.
import ./calls { Request }
import ./chains { Chain, Ending }
import ./timings { Interval, Span }

data EndedCall { request: Request, ending: Ending }

fn EndedCall.life(self) -> Interval { Interval { from: @request.made, to: @ending.at } }

// Any call below `request` that's still open is settled here, since its parent has ended.
pub fn read_tree(chain: Chain, request: Request, ending: Ending) -> List<Span> {
  var tree = List<Span>(), unvisited: List<EndedCall> = [EndedCall { request, ending }]
  while unvisited.pop() is some(ended) {
    call = ended.request.address.call
    children = chain.children_of(call).map(id => {
      child = chain.request_of(id) else fail chain.missing(id, :request)
      EndedCall { request: child, ending: chain.review(child) else panic("its parent has ended") }
    })

    // A worker may claim a call just after it has ended, and then doesn't run it.
    var claimed = chain.claim_of(call)
    if claimed is some(late) and late.at > ended.ending.at { claimed = none }
    tree.push(Span {
      call,
      service: ended.request.service,
      depth: ended.request.ancestors.size - request.ancestors.size,
      worker: claimed?.worker,
      outcome: ended.ending.outcome,
      start: ended.request.made - request.made,
      limit: max(ended.request.deadline - ended.request.made, 0s),
      times: timings.split(ended.life(), claimed?.at, children.map(child => child.life())),
    })

    unvisited.append(children.reversed())
  }

  tree
}
