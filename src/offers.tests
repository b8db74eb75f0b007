import ./chains { top }

with chains

test "a worker is starting until its file is whole, and gone once that's unlocked" {
  io.make_folders("{top}/workers")
  worker = Worker { id: WorkerId("1-0a1b2c3d"), services: ["coverage"] }
  contents = json.encode(worker)
  file = io.create_new(offer_path(top, worker.id), replacing: none)
  starting = Roster { starting: [worker.id], living: [], gone: [] }
  expect roster(top) == starting

  file.lock()
  file.add(contents[..5])
  expect roster(top) == starting

  file.add(contents[5..])
  expect roster(top) == Roster { starting: [], living: [worker], gone: [] }

  file.unlock()
  expect roster(top) == Roster { starting: [], living: [], gone: [worker.id] }
}

test "a worker from before there were needs has none" {
  worker = json.decode<Worker>(`{"id":"1-0a1b2c3d","services":["coverage"]}`)
  expect worker.need_for("coverage") == 0s
}

test "a worker from before there were jobs has one" {
  expect json.decode<Worker>(`{"id":"1-0a1b2c3d","services":["coverage"],"needs":[]}`).jobs == 1
}
