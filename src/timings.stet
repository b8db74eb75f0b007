// Works out where a call's time went, and lays that out as a tree. Nothing here touches the system.
import json { Json }
import time { Milliseconds }
import unicode
import ./calls { Outcome, Uptime }
import ./names { CallId, Service, WorkerId }

pub data Interval { from: Uptime, to: Uptime }

// `own` is the time that the script ran with no call of its own open, and `below` is the rest.
pub data Times { total: Milliseconds, queued: Milliseconds, own: Milliseconds, below: Milliseconds }

// One call in a tree. A tree is a list of these, in which each is followed by those below it.
pub data Span {
  call: CallId,
  service: Service,
  depth: Size,
  worker: WorkerId?,
  outcome: Outcome,
  start: Milliseconds,  // since the start of the tree's first call
  limit: Milliseconds,  // from when it was made to its deadline, or 0 if it had no time left
  times: Times,
}

pub Span is Json {
  start as "start_ms"
  limit as "limit_ms"
  times as "times_ms"
}

// Returns how much of `whole` is in at least one of `parts`.
fn covered(whole: Interval, parts: [Interval]) -> Duration {
  var total = 0s, reached = whole.from
  for part in parts.sorted_by(part => part.from) {
    from = max(part.from, reached)
    to = min(part.to, whole.to)
    if from < to { (total, reached) = (total + (to - from), to) }
  }

  total
}

// `claimed` is when a worker took the call, if one did before it ended.
pub fn split(life: Interval, claimed: Uptime?, children: [Interval]) -> Times {
  running = Interval { from: claimed else life.to, to: life.to }
  below = covered(running, children)
  Times {
    total: life.to - life.from,
    queued: running.from - life.from,
    own: running.to - running.from - below,
    below,
  }
}

pub fn table_of(tree: [Span]) -> Text {
  var rows: List<List<Text>> = [
    ["call", "start", "total", "queued", "own", "below", "worker", "outcome"],
  ]
  for span in tree {
    times = [span.start, span.times.total, span.times.queued, span.times.own, span.times.below]
    worker = span.worker.map(id => Text(id)) else "-"
    name = "  ".repeat(span.depth) + span.service
    rows.push([name] + times.map(each => "{each.ms()}ms") + [worker, "{span.outcome}"])
  }

  unicode.format_table(rows, [:left, :right, :right, :right, :right, :right])
}
