import json

fn child_of(parent: Request, now: Uptime, timeout: Duration?) -> Request {
  parent.child(WorkerId("w"), CallId("{parent.ancestors.size + 1}"), "estimate", now, timeout)
}

test "a child gets its own limit or what its parent has left, whichever is less" {
  parent = Request.outermost(CallId("0"), "claim", 100s, 10s)
  expect child_of(parent, 104s, 1s).deadline == 105s
  expect child_of(parent, 104s, each(none, 6s, 7s, forever)).deadline == 110s
  expect child_of(parent, 200s, 1s).deadline == 110s
}

test "a child that spares time ends that long before its parent, and so do those below it" {
  parent = Request.outermost(CallId("0"), "claim", 100s, 10s)
  (timeout, spare, deadline): (Duration?, Duration, Duration) =
    each((none, 2s, 108s), (1h, 2s, 108s), (4s, 2s, 108s), (1s, 2s, 105s), (1s, 200s, -90s))

  child = parent.child(WorkerId("w"), CallId("1"), "estimate", 104s, timeout, spare)
  expect child.deadline == deadline and child_of(child, 104s, 1h).deadline == deadline
  expect json.try_decode<Request>(json.encode(child)) == child
}

test "a request reads back with its ancestry" {
  root = Request.outermost(CallId("0"), "claim", 1234ms, each(none, 1500us, forever))
  grandchild = child_of(child_of(root, 2s, none), 3s, none)
  expect grandchild.address == Address { root: CallId("0"), call: CallId("2") }
  expect grandchild.ancestors.map(ancestor => Text(ancestor.call)) == ["0", "1"]
  expect json.try_decode<Request>(json.encode(grandchild)) == grandchild
}

test "a request that would outlast its parent can't be read" {
  saved = json.encode(child_of(Request.outermost(CallId("0"), "claim", 0s, 10s), 0s, 7s))
  expect json.try_decode<Request>(saved.replace("7000", "10000")) is not none
  expect json.try_decode<Request>(saved.replace("7000", "10001")) is none
}

test "the cause that may have led to the others is named" {
  all = Signs { now: 5s, has_parent_ended: true, is_caller_lost: true, is_worker_lost: true }
  expect verdict(5s, all) == :timed_out
  expect verdict(6s, all) == :parent_ended
  expect verdict(6s, Signs { ..all, has_parent_ended: false }) == :caller_lost
  expect verdict(6s, Signs { ..all, has_parent_ended: false, is_caller_lost: false })
    == :worker_lost
}
