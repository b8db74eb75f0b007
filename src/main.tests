// These tests run the real main, as several processes on a simulated machine.
import exec
import io
import json
import tasks
import unix
import server/scenarios {
  CommandResult, HostProcess, main_host, read_file, remove_file, run_command, start_command, wait,
  write_file,
}
import ./answer_end { AnswerEnd }
import ./calls
import ./timings { Span }

with main

test "a service is offered for as long as its worker lives" with scenarios {
  with_folder(() => {
    expect offered() == []
    first = start_worker("-o coverage -o estimate")
    _ = start_worker("-o coverage")
    expect offered() == ["coverage", "coverage estimate"]

    first.signal(each(:term, :kill))
    wait(1s)
    expect offered() == ["coverage"]
  })
}

test "a wrong command line exits with 2" with scenarios {
  with_folder(() => {
    arguments = each("", "serve play", "serve -o a", "serve -o a/b play", "call", "call a -t 0s")
    expect run_command(arguments).exit_code == 2
    expect run_command("call a --spare={each("0s", "-1s", "soon", "")}").exit_code == 2
  })
}

test "a worker's needs are listed in milliseconds, rounded up" with scenarios {
  with_folder(() => {
    _ = start_worker("-o a=0.5s -o b -o c=1us -o d=1001us -o e=1h30m")
    _ = start_worker("-o a=1s -o a=1000ms -o b -o b")
    expect offered() == ["a=1000ms a=1000ms b b", "a=500ms b c=1ms d=2ms e=5400000ms"]
  })
}

test "a need is a time of more than 0s, and a worker has one for each service" with scenarios {
  with_folder(() => {
    offer = each(
      "s=",
      "s=0s",
      "s=-1s",
      "s=soon",
      "s=300",
      "s=1500ns",
      "s=1s=1s",
      "=1s",
      "a/b=1s",
      "s=1s --offer s=2s",
      "s --offer s=1s",
      "s=1s --offer t --offer s",
      "s=1100us --offer s=1200us",
    )

    expect run_command("serve --offer {offer} play").exit_code == 2
  })
}

test "a caller gets the answer, or the script's failure and none of its output" with scenarios {
  with_folder(() => {
    _ = start_worker("-o coverage")
    expect ask("coverage", "covered") == CommandResult { stdout: "covered\n" }
    expect ask("coverage", "half warn=lapsed exit=3") == CommandResult {
      exit_code: 1,
      stderr: "lapsed\nfcall: coverage: failed with exit code 3\n",
    }
  })
}

test "an answer isn't passed on if its keeper can't tell that it's whole" with scenarios {
  with_folder(() => {
    _ = start_worker("-o coverage")
    if each(false, true) {
      AnswerEnd.let_go.answer_next(:failed)
    } else {
      AnswerEnd.wait.answer_next(:failed)
    }

    result = ask("coverage", "covered")
    expect result.exit_code == 7 and result.stdout == ""
  })
}

test "a late reply doesn't answer the next call" with scenarios {
  with_folder(() => {
    _ = start_worker("-o coverage")
    expect ask("coverage -t 1s", "early sleep=2 late")
      == CommandResult { exit_code: 5, stderr: "fcall: coverage: timed out\n" }
    expect ask("coverage", "sleep=2 next") == CommandResult { stdout: "next\n" }
  })
}

test "a call carries its ancestry and no more time than its parent has" with scenarios {
  with_folder(() => {
    _ = start_office()
    steps = "sleep=4 call=coverage,-t,1h call=estimate show=FCALL_ANCESTRY show=FCALL_REMAINING_MS"
    result = ask("claim -t 10s", steps)
    [ancestry, remaining] = result.stdout.lines() else panic("{result.stderr}")
    expect ancestry == "claim coverage"
    expect remaining.to_int() is some(ms) and 4000 < ms <= 6000
  })
}

test "a child that runs out of time leaves its parent to answer for it" with scenarios {
  with_folder(() => {
    _ = start_office()
    expect ask("claim", "call=coverage,-t,1s sleep=5") == CommandResult {
      exit_code: 1,
      stderr: "fcall: coverage: timed out\nfcall: claim: failed with exit code 5\n",
    }
  })
}

test "abandoned work is stopped all the way down" with scenarios {
  with_folder(() => {
    workers = start_office()
    steps = "call=coverage call=estimate sleep=600"
    process = start_command("call claim -t 1h", piped_input: steps.bytes)
    wait(3s)
    (victim, signal, code) = each(
      (process, unix.SignalKind.int, 130),
      (process, unix.SignalKind.term, 6),
      (process, unix.SignalKind.kill, 137),
      (workers[0], unix.SignalKind.kill, 7),
      (workers[1], unix.SignalKind.kill, 1),
    )

    victim.signal(signal)
    expect process.wait_for_exit(5s) == code
    expect ask("estimate -t 5s", "free").stdout == "free\n"
  })
}

test "whenever a signal comes, a caller doesn't succeed, and Ctrl-C ends it" with scenarios {
  with_folder(() => {
    _ = start_worker("-o claim")
    process = start_command("call claim", piped_input: "sleep=1 exit={each(0, 3)}".bytes)
    step = each(0..=60)
    if process.wait_for_exit(step * 20ms) is not none { return }
    expect step < 60  // So no time was left out.

    signal: unix.SignalKind = each(:int, :term, :hup)
    process.signal(signal)
    code = process.wait_for_exit(5s) else panic("the caller is still running")
    expect if signal is :int { code == 130 } else { code != 0 }
  })
}

test "a script whose call is over can't make another" with scenarios {
  with_folder(() => {
    _ = start_office()
    stale = ask("claim", "show=FCALL_CALL").stdout.trim()
    expect run_command("FCALL_CALL={stale} call estimate", "late") == CommandResult {
      exit_code: 6,
      stderr: "fcall: estimate: canceled, since the call above it is over\n",
    }

    expect run_command("FCALL_CALL={stale} call estimate --spare 1h").exit_code == 6
    expect run_command("FCALL_CALL={stale} call estimate -d /elsewhere").exit_code == 2
    expect run_command("FCALL_CALL=nonsense call estimate").exit_code == 2
  })
}

test "a worker finishes its calls after one signal, and gives them all up at a second"
    with scenarios {
  with_folder(() => {
    (jobs, running) = each((1, 1), (3, 2))
    server = start_worker("-o claim --jobs {jobs}")
    callers = List.filled_by(running, n => start_call("claim", "sleep={5 + 4 * n}"))
    server.signal(:term)
    wait(1s)
    expect offered() == [] and ask("claim").exit_code == 3

    is_repeated = each(false, true)
    if is_repeated { server.signal(:term) }
    for process in callers {
      expect process.wait_for_exit(1m) == if is_repeated { 7 } else { 0 }
    }

    expect server.wait_for_exit(5s) == 0
  })
}

type StopSignal = term | int | hup
type Gap = Int where 0 <= it <= 180

test "a worker only gives up for a signal that comes over 200ms after its first" (
  first: StopSignal,
  more: [(Gap, StopSignal)?; 4],
) with scenarios {
  with_folder(() => {
    server = start_worker("-o claim")
    process = start_call("claim", "sleep=3")
    var since_first = 0ms, is_given_up = false
    for (gap, signal) in [(0, first)] + more.filter_map(next => next) {
      // The simulated machine is too slow to tell which side of the limit such a signal is on.
      pause = if 190ms < since_first + 1ms * gap < 210ms { 1ms * gap + 20ms } else { 1ms * gap }
      wait(pause)
      since_first += pause
      if server.wait_for_exit(0s) is not none { break }
      server.signal(match signal {
        :term => :term
        :int => :int
        :hup => :hup
      })

      if since_first > 200ms { is_given_up = true }
    }

    expect process.wait_for_exit(1m) == if is_given_up { 7 } else { 0 }
    expect server.wait_for_exit(5s) == 0
  })
}

test "a call fails at once if nobody offers its service, or when the last worker goes"
    with scenarios {
  with_folder(() => {
    unoffered = CommandResult {
      exit_code: 3,
      stderr: "fcall: claim: no worker offers this service\n",
    }

    expect ask("claim") == unoffered

    server = start_worker("-o claim")
    _ = start_command("call claim", piped_input: "sleep=50".bytes)
    wait(1s)
    queued = start_command("call claim", piped_input: [])
    expect queued.wait_for_exit(2s) is none
    server.signal(each(:term, :kill))
    expect queued.wait_for_exit(2s) == 3
  })
}

test "calls that a worker passes over keep their places for one that needs less" with scenarios {
  with_folder(() => {
    _ = start_worker("-o claim=30s -o coverage")
    _ = start_worker("-o claim={each("1s", "1us")}")
    short = List.filled_by(3, n => start_call("claim -t 20s", "mark=short{n} sleep=5"))
    expect ask("claim -t 50s", "mark=long").exit_code == 0
    expect ask("coverage -t 1s", "mark=other").exit_code == 0
    for process in short { expect process.wait_for_exit(20s) == 0 }
    expect Marks.all() == ["short0", "long", "other", "short1", "short2"]
  })
}

test "a script is told of at least its worker's need, and may use all of its call's time"
    with scenarios {
  with_folder(() => {
    _ = start_worker("-o claim=1s")
    result = ask("claim -t 5s", "show=FCALL_REMAINING_MS sleep=4")
    expect result.exit_code == 0 and result.stdout.trim().to_int() is some(ms) and 4500 < ms < 5000
  })
}

const too_late = CommandResult {
  exit_code: 9,
  stderr: "fcall: claim: refused, since too little time is left\n",
}

test "a call that's too short from the start is refused at once, and never runs" with scenarios {
  with_folder(() => {
    _ = start_worker("-o claim=5s")
    expect ask("claim -t 4s --report tree.json", "mark=ran") == too_late
    [span] = saved_tree() else panic("the tree has one call")
    expect span.outcome == :too_late and span.worker is none and span.limit == 4s
    expect span.times.total < 50ms and Marks.all() == []
    expect timings.table_of([span]).ends_with("refused, since too little time is left\n")
  })
}

test "a call is too late, and not timed out, however short its limit" with scenarios {
  with_folder(() => {
    _ = start_worker("-o claim=5s")
    expect ask("claim -t {each("1us", "1ms", "10ms")}") == too_late
  })
}

test "a call that's too late doesn't wait for the end of its input" with scenarios {
  with_folder(() => {
    _ = start_worker("-o claim=5s")
    (limit, life): (Duration, Duration) = each((4s, 0s), (6100ms, 1100ms))
    expect start_command("call claim -t {limit} --report tree.json").wait_for_exit(2s) == 9
    expect life <= saved_tree()[0].times.total < life + 50ms
  })
}

test "slow input arrives whole, and times out as ever if no need is in the way" with scenarios {
  with_folder(() => {
    _ = start_worker("-o claim=5s -o coverage")
    process = start_command("call claim")
    for word in ["a ", "b ", "c"] {
      process.type_text(word)
      wait(600ms)
    }

    process.close_input()
    expect process.wait_for_exit(1s) == 0 and process.stdout() == "a\nb\nc\n"
    expect start_command("call {each("coverage", "unoffered")} -t 1s").wait_for_exit(2s) == 5
  })
}

test "a queued call is refused as soon as it runs too short, however small the need"
    with scenarios {
  with_folder(() => {
    need = each(20ms, 1s, 1130ms)
    _ = start_worker("-o claim={need}")
    _ = start_call("claim", "sleep=50")
    expect ask("claim -t 3s --report tree.json") == too_late
    expect 3s - need < saved_tree()[0].times.total < 3s - need + 50ms
  })
}

test "a call waits for a quick worker that's busy, and is too late once that's lost"
    with scenarios {
  with_folder(() => {
    quick = start_worker("-o claim")
    _ = start_call("claim", "sleep=50")
    _ = start_worker("-o claim=30s")
    process = start_call("claim -t 20s", "mark=ran")
    expect process.wait_for_exit(3s) is none
    quick.signal(each(:term, :kill))
    expect process.wait_for_exit(350ms) == 9 and Marks.all() == []
  })
}

test "a cycle is still a cycle, until a slow worker outside it offers the service" with scenarios {
  with_folder(() => {
    _ = start_worker("-o a -o b{each("", "=30s")}")
    expect ask("a -t 2s", "call=b").stderr.ends_with("failed with exit code 4\n")
    _ = start_worker("-o b=30s")
    expect ask("a -t 2s", "call=b").stderr.ends_with("failed with exit code 9\n")
  })
}

test "a script has the time that it spared, once the calls below it have timed out" with scenarios {
  with_folder(() => {
    _ = start_office()
    result =
      ask("claim -t 10s --report tree.json", "call=coverage,--spare,3s call=estimate sleep=60")
    expect result.stderr.ends_with("fcall: claim: failed with exit code 5\n")
    expect saved_tree().map(span => span.start + span.limit) == [10s, 7s, 7s]
    expect 7s < saved_tree()[0].times.total < 7500ms
  })
}

test "a call that --spare leaves no time is refused, whoever offers its service" with scenarios {
  with_folder(() => {
    _ = start_office()
    (service, spare) = (each("estimate", "claim", "unoffered"), each("10s", "30000y"))
    result = ask("claim -t 10s --report tree.json", "call={service},--spare,{spare} mark=ran")
    expect result.stderr.lines() == [
      "fcall: {service}: refused, since too little time is left",
      "fcall: claim: failed with exit code 9",
    ]

    [_, span] = saved_tree() else panic("the tree has two calls")
    expect (span.depth, span.outcome, span.limit) == (1, :too_late, 0s) and span.worker is none
    expect span.times.total < 50ms and Marks.all() == []
  })
}

test "--spare does nothing in an outermost call" with scenarios {
  with_folder(() => {
    _ = start_worker("-o claim")
    expect ask("claim -t 5s --spare 1h --report tree.json", "ok")
      == CommandResult { stdout: "ok\n" }
    expect saved_tree()[0].limit == 5s
  })
}

test "a service can call itself as deep as it has places, and is then refused" with scenarios {
  with_folder(() => {
    places = each(2, 3)
    start_places("-o claim", places, each(Staffing.all))
    expect ask("claim", "call=claim ".repeat(places - 1) + "bottom").stdout == "bottom\n"

    result = ask("claim", "call=claim ".repeat(places) + "bottom")
    expect result.exit_code == 1
    expect result.stderr.lines()[..2] == [
      "fcall: claim: refused, since every worker for it is waiting among its ancestors",
      "fcall: claim: failed with exit code 4",
    ]
  })
}

test "a call waits for a worker that's only busy, unless that one dies" with scenarios {
  with_folder(() => {
    other = start_worker("-o claim")
    _ = start_command("call claim", piped_input: "sleep=10".bytes)
    wait(1s)
    _ = start_worker("-o claim")
    process = start_command("call claim", piped_input: "call=claim bottom".bytes)
    expect process.wait_for_exit(3s) is none

    if each(false, true) {
      other.signal(:kill)
      expect process.wait_for_exit(2s) == 1 and process.stderr().contains("among its ancestors")
    } else {
      expect process.wait_for_exit(10s) == 0 and process.stdout() == "bottom\n"
    }
  })
}

test "the tree says where the time went" with scenarios {
  with_folder(() => {
    _ = start_office()
    _ = start_command("call estimate", piped_input: "sleep=10".bytes)
    steps = "sleep=1 call=coverage sleep=2 call=estimate sleep=4 done"
    result = run_command("call claim --report tree.json", steps)
    expect result.stdout == "done\n" and result.stderr == timings.table_of(saved_tree())

    // The simulated machine is slow, so these are rounded to seconds.
    rows = saved_tree().map(span => {
      times = [span.start, span.times.queued, span.times.own, span.times.total]
      "{span.depth} {span.service} {times.map(each => (each + 500ms).seconds())} {span.outcome}"
    })

    expect rows == [
      "0 claim [0, 0, 1, 14] answered",
      "1 coverage [1, 0, 2, 13] answered",
      "2 estimate [3, 7, 4, 11] answered",
    ]
  })
}

test "the report gives each call's limit" with scenarios {
  with_folder(() => {
    _ = start_office()
    steps = "sleep=1 call=coverage call=estimate,-t,2500us"
    _ = ask("claim -t 10s --report tree.json", steps)
    [own, inherited, short] = saved_tree() else panic("the tree has three calls")
    expect (own.limit, inherited.limit, short.limit) == (10s, 10s - inherited.start, 2500us)
    expect (read_file("tree.json") else "").contains(`"limit_ms":10000,`)

    stale = ask("claim", "show=FCALL_CALL").stdout.trim()
    _ = run_command("FCALL_CALL={stale} call estimate --report tree.json")
    expect saved_tree().map(span => span.limit) == [0s]
  })
}

test "the tree of a call that's cut short has the calls that were still open" with scenarios {
  with_folder(() => {
    _ = start_office()
    steps = "call=coverage call=estimate sleep=600"
    process = start_command("call claim -t 5s --report tree.json", piped_input: steps.bytes)
    wait(3s)
    is_canceled = each(false, true)
    if is_canceled { process.signal(:term) }
    _ = process.wait_for_exit(3s)
    expect saved_tree().map(span => span.outcome)
      == if is_canceled {
        [:canceled, :parent_ended, :parent_ended]
      } else {
        [:timed_out, :timed_out, :timed_out]
      }
  })
}

// How far a call has got, and what can keep its caller from ending it.
type Stage = reading_input | queued | running
type Mishap = killed | frozen

test "a call ends in the tree when it was abandoned, however far it had got" with scenarios {
  with_folder(() => {
    _ = start_office()
    (stage, mishap) = (each(Stage.all), each(Mishap.all))
    if stage is :queued {
      _ = start_command("call estimate", piped_input: "sleep=7".bytes)
    }

    parent = start_command("call claim --report tree.json", piped_input: "mark_call sleep=10".bytes)
    wait(1s)
    arguments = "FCALL_CALL={Marks.all()[0]} call estimate -t 3s"
    child = start_command(arguments)
    child.type_text("sleep=60")
    if stage is not :reading_input { child.close_input() }
    wait(2s)
    child.signal(if mishap is :killed { :kill } else { :stop })

    expect parent.wait_for_exit(20s) == 0
    [above, below] = saved_tree() else panic("the tree has two calls")
    (outcome, life): (calls.Outcome, Duration) = match mishap {
      :killed => (:caller_lost, 2s)
      :frozen => (:timed_out, 3s)
    }

    expect below.outcome == outcome and life - 100ms < below.times.total < life + 500ms
    expect above.times.below == below.times.total
  })
}

test "when two chains wait on each other, the later call is refused and the other goes on"
    with scenarios {
  with_folder(() => {
    _ = start_office()
    first = start_command("call claim", piped_input: "sleep=2 call=coverage first".bytes)
    second = start_command("call coverage", piped_input: "sleep=3 call=claim second".bytes)
    behind = start_command("call estimate", piped_input: "sleep=3 call=claim behind".bytes)
    expect second.wait_for_exit(6s) == 1
    expect second.stderr().starts_with(
      "fcall: claim: refused, since it would leave workers all waiting on each other\n"
    )
    expect first.wait_for_exit(5s) == 0 and first.stdout() == "first\n"
    expect behind.wait_for_exit(5s) == 0 and behind.stdout() == "behind\n"
  })
}

test "an idle worker that needs too much doesn't keep a deadlock from being broken" with scenarios {
  with_folder(() => {
    for offers in ["-o a -o x", "-o b -o y"] { _ = start_worker(offers) }
    slow = start_worker("-o x=30s -o y=30s")
    first = start_call("a -t 20s", "sleep=1 call=y ok")
    second = start_call("b -t 20s", "sleep=2 call=x ok")
    expect second.wait_for_exit(3s) == 1 and second.stderr().ends_with("failed with exit code 4\n")
    expect first.wait_for_exit(1s) == 0 and first.stdout() == "ok\n"
    expect slow.stderr() == ""
  })
}

test "a worker has 1 to 64 jobs, and is listed with them if it has several" with scenarios {
  with_folder(() => {
    for jobs in [1, 2, 64] { _ = start_worker("-o a=1s -o b --jobs {jobs}") }
    expect offered() == ["a=1000ms b", "a=1000ms b (2 jobs)", "a=1000ms b (64 jobs)"]
    expect run_command("serve -o a --jobs={each("0", "-1", "65", "1.5", "two", "")} play").exit_code
      == 2
  })
}

test "a worker runs as many calls as it has jobs, over all of its services, oldest first"
    with scenarios {
  with_folder(() => {
    jobs = each(1, 2, 3)
    _ = start_worker("-o s0 -o s1 --jobs {jobs}")
    callers = List.filled_by(5, n => start_call("s{n % 2}", "mark=begin{n} sleep=5 mark=end {n}"))
    for n, process in callers {
      expect process.wait_for_exit(1m) == 0 and process.stdout() == "{n}\n"
    }

    marks = Marks.all()
    running = List.filled_by(marks.size, at => at - 2 * marks[..at].count(mark => mark == "end"))
    expect running.max() == jobs
    expect marks.filter(mark => mark != "end") == List.filled_by(5, n => "begin{n}")
  })
}

test "when a worker's places all wait for it, the last call is refused and the others go on"
    with scenarios {
  with_folder(() => {
    _ = start_worker("-o claim -o estimate --jobs 3")
    callers = List.filled_by(3, n => start_call("claim", "sleep={2 + n} call=estimate ok"))
    expect callers.map(process => process.wait_for_exit(10s)) == [some(0), some(0), some(1)]
    expect callers[2].stderr().starts_with("fcall: estimate: refused, since it would leave workers")
  })
}

test "what killed processes leave is swept up, and nobody's own files are" with scenarios {
  with_folder(() => {
    folders: List<Text> = ["workers", "chains", "queue"]
    for folder in folders { write_file("/shared/{folder}/notes.txt", "mine") }
    server = start_worker("-o claim")
    callers = List.filled_by(2, _ => start_command("call claim", piped_input: "sleep=50".bytes))
    wait(1s)
    for process in callers + [server] { process.signal(:kill) }
    wait(1s)
    expect folders.all(folder => files_in(folder).size > 1)

    _ = start_worker("-o estimate")
    expect folders.map(folder => files_in(folder).size) == [2, 1, 1]
    expect folders.all(folder => read_file("/shared/{folder}/notes.txt") == "mine")
  })
}

test "a deadlock is broken whichever worker is frozen, and the turns are swept up" with scenarios {
  with_folder(() => {
    write_file("/shared/turns/notes.txt", "mine")
    workers = start_office()
    _ = start_call("claim", "sleep=2 call=coverage")
    _ = start_call("coverage", "mark_call sleep=9")
    wait(each(2s, 2125ms))
    workers[each(0, 1)].signal(:stop)
    expect run_command("FCALL_CALL={Marks.all()[0]} call claim -t 2s").exit_code == 4

    for server in workers { server.signal(:kill) }
    wait(250ms)  // A turn is kept until its round is over.
    _ = start_worker("-o claim")
    expect files_in("turns").size == 1 and read_file("/shared/turns/notes.txt") == "mine"
  })
}

test "a worker whose offer is removed finishes any calls that it's running, says so and exits"
    with scenarios {
  with_folder(() => {
    (jobs, running) = each((1, 0), (3, 2))
    server = start_worker("-o claim --jobs {jobs}")
    callers = List.filled_by(running, n => start_call("claim", "sleep={5 + 4 * n}"))
    for path in files_in("workers") { remove_file(path) }
    for process in callers { expect process.wait_for_exit(1m) == 0 }
    expect server.wait_for_exit(5s) == 8 and server.stderr().contains("no such file")
  })
}

test "a worker whose watch breaks polls the queue" with scenarios {
  with_folder(() => {
    server = start_worker("-o claim")
    unix.Watch.read.answer_next(:failed(:other))
    wait(2s)
    expect ask("claim -t 500ms", "polled").stdout == "polled\n"
    expect server.stderr().starts_with("fcall: polling the queue")
  })
}

test "an idle worker doesn't wait for its timer to see a call" with scenarios {
  with_folder(() => {
    _ = start_worker("-o claim")
    for _ in 0..5 {
      wait(300ms)
      _ = ask("claim --report tree.json")
      expect saved_tree()[0].times.queued < 100ms
    }
  })
}

test "whatever fails, nothing runs twice, no answer is wrong and the folder recovers"
    with scenarios {
  set_time_limit(240s)
  with_folder(() => {
    start_places("-o claim -o estimate", 2, each(Staffing.all))
    result = simulate(() => ask("claim -t 5s", "mark=claim a call=estimate mark=estimate b"))
    if result.exit_code == 0 { expect result.stdout == "a\nb\n" }

    // A caller that's killed, by SIGKILL or SIGTERM, or can't use the disk may have printed its
    // answer first.
    if result.stdout != "" {
      expect result.stdout == "a\nb\n" and result.exit_code is 0 | 8 | 137 | 143
    }

    _ = start_worker("-o claim")
    expect ask("claim", "next") == CommandResult { stdout: "next\n" }
    wait(10s)
    expect Marks.all().size == Set.of(Marks.all()).size
    expect files_in("chains") == [] and files_in("queue") == []
  })
}

test "callers and places at once, in any order, each get their own answer once" with scenarios {
  with_folder(() => {
    start_places("-o claim", 2, each(Staffing.all))
    answers = simulate(only: [], () => tasks.map_index(3, n => ask("claim", "mark={n} {n}")))
    expect answers == List.filled_by(3, n => CommandResult { stdout: "{n}\n" })
    expect Marks.all().sorted() == ["0", "1", "2"]
  })
}

test "a worker that can't have a watch polls the queue" with scenarios {
  with_folder(() => {
    unix.Watch.open.answer_next(:failed(:too_many))
    server = start_worker("-o claim")
    expect ask("claim -t 500ms", "polled").stdout == "polled\n"
    expect server.stderr().starts_with("fcall: polling the queue")
  })
}
