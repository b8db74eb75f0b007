// What happens to a call before it's queued. Its input is saved, unless it's too late for that.
import io
import tasks
import ./calls { Request, Uptime }
import ./chains { Chain, Ending }
import ./input { Input }
import ./lookout { Lookout }
import ./tickets { Ticket }

// Returns the call's input, and its ending if it's over before it can be queued.
pub fn admit(top: Path, chain: Chain, request: Request, spare: Duration?) -> (Input, Ending?) {
  claim if succeeds and is_spent(request, spare) {
    result.1 is not none and Chain.turn_away returned _
  }

  // This comes first, or its parent's worker could time out a call that's too late from the start.
  var lookout = Lookout.new()
  refused =
    turn_away_if_spent(chain, request, spare) else lookout.turn_away_if_late(top, chain, request)
  chain.list_under_parent(request)

  var input = Input.open()
  ending = refused else save_input(top, chain, request, edit input, edit lookout)
  (input, ending)
}

spec fn is_spent(request: Request, spare: Duration?) -> Bool {
  spare is not none and request.deadline <= request.made
}

// Refuses a new call if --spare has left it no time, whoever offers its service.
fn turn_away_if_spent(chain: Chain, request: Request, spare: Duration?) -> Ending? {
  claim before Chain.turn_away(_, call) {
    call == request.address.call and is_spent(request, spare)
  }

  if spare is none or request.deadline > request.made { return none }
  chain.turn_away(request.address.call)
}

// Returns how the call ended, if it did before the end of its input.
fn save_input(
  top: Path,
  chain: Chain,
  request: Request,
  edit input: Input,
  edit lookout: Lookout,
) -> Ending? {
  file = io.create_new(chain.path(request.address.call, :input), replacing: none)
  while not copy_input(edit input, file, min(lookout.next_look, request.deadline)) {
    if lookout.next_look >= request.deadline { return chain.settle(Ticket.of(request), :timed_out) }
    if lookout.turn_away_if_late(top, chain, request) is some(refused) { return refused }
  }

  file.close()
  none
}

// Returns false if `until` comes before the end of the input. Nothing is lost then.
fn copy_input(edit input: Input, file: io.File, until: Uptime) -> Bool {
  loop {
    chunk = tasks.limit_waits(until - chains.now(), () => input.next()) catch io.Error {
      reason: :busy | :canceled,
      ..,
    } {
      return false
    }

    file.add(chunk else return true)
  }
}
