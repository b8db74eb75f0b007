// How a worker offers its services, finds its calls and stops.
import unix
import server/scenarios { remove_file, wait }
import ../main { Marks, ask, files_in, offered, saved_tree, start_call, start_worker, with_folder }

with main

test "a service is offered for as long as its worker lives" with scenarios {
  with_folder(() => {
    expect offered() == []
    first = start_worker("-o coverage -o estimate")
    _ = start_worker("-o coverage")
    expect offered() == ["coverage", "coverage estimate"]

    first.signal(each(:term, :kill))
    wait(1s)
    expect offered() == ["coverage"]
  })
}

test "a worker runs as many calls as it has jobs, over all of its services, oldest first"
    with scenarios {
  with_folder(() => {
    jobs = each(1, 2, 3)
    _ = start_worker("-o s0 -o s1 --jobs {jobs}")
    callers = List.filled_by(5, n => start_call("s{n % 2}", "mark=begin{n} sleep=5 mark=end {n}"))
    for n, process in callers {
      expect process.wait_for_exit(1m) == 0 and process.stdout() == "{n}\n"
    }

    marks = Marks.all()
    running = List.filled_by(marks.size, at => at - 2 * marks[..at].count(mark => mark == "end"))
    expect running.max() == jobs
    expect marks.filter(mark => mark != "end") == List.filled_by(5, n => "begin{n}")
  })
}

test "an idle worker doesn't wait for its timer to see a call" with scenarios {
  with_folder(() => {
    _ = start_worker("-o claim")
    for _ in 0..5 {
      wait(300ms)
      _ = ask("claim --report tree.json")
      expect saved_tree()[0].times.queued < 100ms
    }
  })
}

test "a worker whose watch breaks polls the queue" with scenarios {
  with_folder(() => {
    server = start_worker("-o claim")
    unix.Watch.read.answer_next(:failed(:other))
    wait(2s)
    expect ask("claim -t 500ms", "polled").stdout == "polled\n"
    expect server.stderr().starts_with("fcall: polling the queue")
  })
}

test "a worker that can't have a watch polls the queue" with scenarios {
  with_folder(() => {
    unix.Watch.open.answer_next(:failed(:too_many))
    server = start_worker("-o claim")
    expect ask("claim -t 500ms", "polled").stdout == "polled\n"
    expect server.stderr().starts_with("fcall: polling the queue")
  })
}

test "a worker finishes its calls after one signal, and gives them all up at a second"
    with scenarios {
  with_folder(() => {
    (jobs, running) = each((1, 1), (3, 2))
    server = start_worker("-o claim --jobs {jobs}")
    callers = List.filled_by(running, n => start_call("claim", "sleep={5 + 4 * n}"))
    server.signal(:term)
    wait(1s)
    expect offered() == [] and ask("claim").exit_code == 3

    is_repeated = each(false, true)
    if is_repeated { server.signal(:term) }
    for process in callers {
      expect process.wait_for_exit(1m) == if is_repeated { 7 } else { 0 }
    }

    expect server.wait_for_exit(5s) == 0
  })
}

type StopSignal = term | int | hup
type Gap = Int where 0 <= it <= 180

test "a worker only gives up for a signal that comes over 200ms after its first" (
  first: StopSignal,
  more: [(Gap, StopSignal)?; 4],
) with scenarios {
  with_folder(() => {
    server = start_worker("-o claim")
    process = start_call("claim", "sleep=3")
    var since_first = 0ms, is_given_up = false
    for (gap, signal) in [(0, first)] + more.filter_map(next => next) {
      // The simulated machine is too slow to tell which side of the limit such a signal is on.
      pause = if 190ms < since_first + 1ms * gap < 210ms { 1ms * gap + 20ms } else { 1ms * gap }
      wait(pause)
      since_first += pause
      if server.wait_for_exit(0s) is not none { break }
      server.signal(match signal {
        :term => :term
        :int => :int
        :hup => :hup
      })

      if since_first > 200ms { is_given_up = true }
    }

    expect process.wait_for_exit(1m) == if is_given_up { 7 } else { 0 }
    expect server.wait_for_exit(5s) == 0
  })
}

test "a worker whose offer is removed finishes any calls that it's running, says so and exits"
    with scenarios {
  with_folder(() => {
    (jobs, running) = each((1, 0), (3, 2))
    server = start_worker("-o claim --jobs {jobs}")
    callers = List.filled_by(running, n => start_call("claim", "sleep={5 + 4 * n}"))
    for path in files_in("workers") { remove_file(path) }
    for process in callers { expect process.wait_for_exit(1m) == 0 }
    expect server.wait_for_exit(5s) == 8 and server.stderr().contains("no such file")
  })
}
