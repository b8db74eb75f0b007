// One search for deadlocks does for the whole folder, so workers take turns at it. Time is cut into
// rounds, and whoever first makes a round's file in turns/ has that round's turn. A lock wouldn't
// do, since its holder may be frozen.
import io
import ./calls { Uptime }

const round_length = 250ms

fn name_of(now: Uptime) -> Text { "round-{now.ms() / round_length.ms()}" }

pub fn until_next_round(now: Uptime) -> Duration { (now + 1us).round_up(round_length) - now }

// Returns whether this process has the turn.
pub fn take_turn(top: Path, now: Uptime) -> Bool {
  io.make_folders("{top}/turns", durable: false)
  file = io.create_new(
    "{top}/turns/{name_of(now)}",
    replacing: none,
  ) catch io.Error { reason: :exists, .. } {
    return false
  }

  file.close()
  remove_past(top, now)
  true
}

pub fn remove_past(top: Path, now: Uptime) {
  file_names = io.list_names("{top}/turns") catch io.Error { reason: :missing, .. } { [] }
  for name in file_names {
    is_turn = name.strip_prefix("round-")?.to_u64() is not none
    if is_turn and name != name_of(now) { io.remove("{top}/turns/{name}", durable: false) }
  }
}
