// Reads the tree of a call from its chain's files. A large one takes seconds, so the calls that
// have ended are read while the caller waits.
import ./calls { Outcome, Request, Uptime }
import ./chains { Chain, Claim, Ending }
import ./names { CallId, Service }
import ./timings { Interval, Span }

// How often a waiting caller looks for calls that have ended, and for how long at a time.
const read_interval = 250ms
const longest_read = 10ms

data EndedCall {
  service: Service,
  life: Interval,
  outcome: Outcome,
  deadline: Uptime,
  claimed: Claim?,
  children: List<CallId>,
}

// What has been read of the calls below one. Each that's been `seen` is either `ended`, or in line
// to be read in this round or the next.
pub type Tree {
  first: CallId,
  seen: Set<CallId> = Set(),
  ended: Map<CallId, EndedCall> = Map(),
  this_round: List<CallId> = [],
  next_round: List<CallId>,
  due: Uptime,
}

pub fn Tree.below(request: Request) -> Tree {
  first = request.address.call
  Tree { first, next_round: [first], due: request.made + read_interval }
}

// Reads for a moment if that's due, and returns when it is next. It settles nothing.
pub fn Tree.catch_up(edit self, chain: Chain) -> Uptime {
  began = chains.now()
  if began < @due { return @due }
  if @this_round.is_empty() { swap(edit @this_round, edit @next_round) }
  while chains.now() < began + longest_read {
    call = @this_round.pop() else {
      @due = chains.now() + read_interval
      break
    }

    // A file that can't be read is no reason to stop waiting. If that lasts, `finish` fails.
    has_ended = @read(chain, call) catch _ { false }
    if not has_ended { @next_round.push(call) }
  }

  @due
}

// Returns whether the call has ended, and puts its new children in line.
fn Tree.read(edit self, chain: Chain, call: CallId) -> Bool {
  ending = if call == @first { none } else { chain.ending_of(call) }
  children = chain.children_of(call)
  for child in children {
    if not @seen.has(child) {
      @seen.add(child)
      @this_round.push(child)
    }
  }

  found = ending else return false
  @ended[call] = ended_call(chain, chain.known_request(call), found, children)
  true
}

// List `children` after reading `ending`. Any call that's added later finds its parent over.
fn ended_call(
  chain: Chain,
  request: Request,
  ending: Ending,
  take children: List<CallId>,
) -> EndedCall {
  // A worker may claim a call just after it has ended, and then doesn't run it.
  var claimed = chain.claim_of(request.address.call)
  if claimed is some(late) and late.at > ending.at { claimed = none }
  EndedCall {
    service: request.service,
    life: Interval { from: request.made, to: ending.at },
    outcome: ending.outcome,
    deadline: request.deadline,
    claimed,
    children,
  }
}

// Returns the whole tree, once its first call has ended. Any call below that's still open is
// settled here, since its parent has ended.
pub fn Tree.finish(edit self, chain: Chain, request: Request, ending: Ending) -> List<Span> {
  @ended[@first] = ended_call(chain, request, ending, chain.children_of(@first))
  var spans = List<Span>(), unvisited: List<(CallId, Size)> = [(@first, 0)]
  while unvisited.pop() is some((call, depth)) {
    children = copy @entry(call).children
    for id in children {
      if @ended.has(id) { continue }
      child = chain.known_request(id)

      // Its parent has ended, so it can only go on if its request doesn't name that parent.
      settled = chain.review(child)
        else fail chains.Damaged { path: chain.path(id, :request).display() }
      @ended[id] = ended_call(chain, child, settled, chain.children_of(id))
    }

    ended = @entry(call)
    spans.push(Span {
      call,
      service: ended.service,
      depth,
      worker: ended.claimed?.worker,
      outcome: ended.outcome,
      start: ended.life.from - request.made,
      limit: max(ended.deadline - ended.life.from, 0s),
      times: timings.split(ended.life, ended.claimed?.at, children.map(id => @entry(id).life)),
    })

    for id in reverse children { unvisited.push((id, depth + 1)) }
  }

  spans
}

fn Tree.entry(self, call: CallId) -> read EndedCall {
  @ended.get(call) else panic("a call is read before it's visited")
}
