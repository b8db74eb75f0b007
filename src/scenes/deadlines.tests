// Deadlines and cancellation pass down a chain, and a script can keep time for itself.
import unix
import server/scenarios { CommandResult, run_command, start_command, wait }
import ../main { Marks, ask, saved_tree, start_office, start_worker, with_folder }

with main

test "a call carries its ancestry and no more time than its parent has" with scenarios {
  with_folder(() => {
    _ = start_office()
    steps = "sleep=4 call=coverage,-t,1h call=estimate show=FCALL_ANCESTRY show=FCALL_REMAINING_MS"
    result = ask("claim -t 10s", steps)
    [ancestry, remaining] = result.stdout.lines() else panic("{result.stderr}")
    expect ancestry == "claim coverage"
    expect remaining.to_int() is some(ms) and 4000 < ms <= 6000
  })
}

test "a child that runs out of time leaves its parent to answer for it" with scenarios {
  with_folder(() => {
    _ = start_office()
    expect ask("claim", "call=coverage,-t,1s sleep=5") == CommandResult {
      exit_code: 1,
      stderr: "fcall: coverage: timed out\nfcall: claim: failed with exit code 5\n",
    }
  })
}

test "abandoned work is stopped all the way down" with scenarios {
  with_folder(() => {
    workers = start_office()
    steps = "call=coverage call=estimate sleep=600"
    process = start_command("call claim -t 1h", piped_input: steps.bytes)
    wait(3s)
    (victim, signal, code) = each(
      (process, unix.SignalKind.int, 130),
      (process, unix.SignalKind.term, 6),
      (process, unix.SignalKind.kill, 137),
      (workers[0], unix.SignalKind.kill, 7),
      (workers[1], unix.SignalKind.kill, 1),
    )

    victim.signal(signal)
    expect process.wait_for_exit(5s) == code
    expect ask("estimate -t 5s", "free").stdout == "free\n"
  })
}

test "whenever a signal comes, a caller doesn't succeed, and Ctrl-C ends it" with scenarios {
  with_folder(() => {
    _ = start_worker("-o claim")
    process = start_command("call claim", piped_input: "sleep=1 exit={each(0, 3)}".bytes)
    step = each(0..=60)
    if process.wait_for_exit(step * 20ms) is not none { return }
    expect step < 60  // So no time was left out.

    signal: unix.SignalKind = each(:int, :term, :hup)
    process.signal(signal)
    code = process.wait_for_exit(5s) else panic("the caller is still running")
    expect if signal is :int { code == 130 } else { code != 0 }
  })
}

test "a script whose call is over can't make another" with scenarios {
  with_folder(() => {
    _ = start_office()
    stale = ask("claim", "show=FCALL_CALL").stdout.trim()
    expect run_command("FCALL_CALL={stale} call estimate", "late") == CommandResult {
      exit_code: 6,
      stderr: "fcall: estimate: canceled, since the call above it is over\n",
    }

    expect run_command("FCALL_CALL={stale} call estimate --spare 1h").exit_code == 6
    expect run_command("FCALL_CALL={stale} call estimate -d /elsewhere").exit_code == 2
    expect run_command("FCALL_CALL=nonsense call estimate").exit_code == 2
  })
}

test "a script has the time that it spared, once the calls below it have timed out" with scenarios {
  with_folder(() => {
    _ = start_office()
    result =
      ask("claim -t 10s --report tree.json", "call=coverage,--spare,3s call=estimate sleep=60")
    expect result.stderr.ends_with("fcall: claim: failed with exit code 5\n")
    expect saved_tree().map(span => span.start + span.limit) == [10s, 7s, 7s]
    expect 7s < saved_tree()[0].times.total < 7500ms
  })
}

test "a call that --spare leaves no time is refused, whoever offers its service" with scenarios {
  with_folder(() => {
    _ = start_office()
    (service, spare) = (each("estimate", "claim", "unoffered"), each("10s", "30000y"))
    result = ask("claim -t 10s --report tree.json", "call={service},--spare,{spare} mark=ran")
    expect result.stderr.lines() == [
      "fcall: {service}: refused, since too little time is left",
      "fcall: claim: failed with exit code 9",
    ]

    [_, span] = saved_tree() else panic("the tree has two calls")
    expect (span.depth, span.outcome, span.limit) == (1, :too_late, 0s) and span.worker is none
    expect span.times.total < 50ms and Marks.all() == []
  })
}

test "--spare does nothing in an outermost call" with scenarios {
  with_folder(() => {
    _ = start_worker("-o claim")
    expect ask("claim -t 5s --spare 1h --report tree.json", "ok")
      == CommandResult { stdout: "ok\n" }
    expect saved_tree()[0].limit == 5s
  })
}
