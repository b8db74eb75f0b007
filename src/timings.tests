fn between(from: Int, to: Int) -> Interval { Interval { from: 1ms * from, to: 1ms * to } }

test "calls that overlap are counted once, and only while their parent ran" {
  children = [between(50, 120), between(20, 40), between(30, 45)]
  expect split(between(0, 100), 10ms, children)
    == Times { total: 100ms, queued: 10ms, own: 15ms, below: 75ms }
}

test "a call that nobody claimed was queued throughout" {
  expect split(between(5, 30), none, [])
    == Times { total: 25ms, queued: 25ms, own: 0ms, below: 0ms }
}

test "matches a count of each millisecond" (marks: [u8; 3], children: List<(u8, u8)>) {
  [made, claimed, ended] = marks.sorted().map(mark => Int(mark)) else panic("there are three")
  var expected = Times { total: 0ms, queued: 0ms, own: 0ms, below: 0ms }
  for tick in made..ended {
    expected.total += 1ms
    if tick < claimed {
      expected.queued += 1ms
    } else if children.any(((from, to)) => from <= tick < to) {
      expected.below += 1ms
    } else {
      expected.own += 1ms
    }
  }

  intervals = children.map(((from, to)) => between(from, to))
  expect split(between(made, ended), 1ms * claimed, intervals) == expected
}

test "a tree is a table, with each call indented under its parent" {
  top = Span {
    call: CallId("1"),
    service: "claim",
    depth: 0,
    worker: WorkerId("71-ab"),
    outcome: :failed(3),
    start: 0ms,
    limit: 5s,
    times: split(between(0, 1200), 2ms, [between(20, 25)]),
  }

  times = split(between(20, 25), none, [])
  child = Span {
    ..top,
    service: "x",
    depth: 1,
    worker: none,
    outcome: :timed_out,
    start: 20ms,
    times,
  }

  expect table_of([top, child]).lines() == [
    "call   start   total  queued     own  below  worker  outcome",
    "claim    0ms  1200ms     2ms  1193ms    5ms  71-ab   failed with exit code 3",
    "  x     20ms     5ms     5ms     0ms    0ms  -       timed out",
  ]
}
