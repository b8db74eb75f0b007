// A call is refused if no worker offers its service, or if they are all waiting.
import server/scenarios { CommandResult, start_command, wait }
import ../main { Staffing, ask, start_call, start_office, start_places, start_worker, with_folder }

with main

test "a call fails at once if nobody offers its service, or when the last worker goes"
    with scenarios {
  with_folder(() => {
    unoffered = CommandResult {
      exit_code: 3,
      stderr: "fcall: claim: no worker offers this service\n",
    }

    expect ask("claim") == unoffered

    server = start_worker("-o claim")
    _ = start_command("call claim", piped_input: "sleep=50".bytes)
    wait(1s)
    queued = start_command("call claim", piped_input: [])
    expect queued.wait_for_exit(2s) is none
    server.signal(each(:term, :kill))
    expect queued.wait_for_exit(2s) == 3
  })
}

test "a service can call itself as deep as it has places, and is then refused" with scenarios {
  with_folder(() => {
    places = each(2, 3)
    start_places("-o claim", places, each(Staffing.all))
    expect ask("claim", "call=claim ".repeat(places - 1) + "bottom").stdout == "bottom\n"

    result = ask("claim", "call=claim ".repeat(places) + "bottom")
    expect result.exit_code == 1
    expect result.stderr.lines()[..2] == [
      "fcall: claim: refused, since every worker for it is waiting among its ancestors",
      "fcall: claim: failed with exit code 4",
    ]
  })
}

test "a call waits for a worker that's only busy, unless that one dies" with scenarios {
  with_folder(() => {
    other = start_worker("-o claim")
    _ = start_command("call claim", piped_input: "sleep=10".bytes)
    wait(1s)
    _ = start_worker("-o claim")
    process = start_command("call claim", piped_input: "call=claim bottom".bytes)
    expect process.wait_for_exit(3s) is none

    if each(false, true) {
      other.signal(:kill)
      expect process.wait_for_exit(2s) == 1 and process.stderr().contains("among its ancestors")
    } else {
      expect process.wait_for_exit(10s) == 0 and process.stdout() == "bottom\n"
    }
  })
}

test "a cycle is still a cycle, until a slow worker outside it offers the service" with scenarios {
  with_folder(() => {
    _ = start_worker("-o a -o b{each("", "=30s")}")
    expect ask("a -t 2s", "call=b").stderr.ends_with("failed with exit code 4\n")
    _ = start_worker("-o b=30s")
    expect ask("a -t 2s", "call=b").stderr.ends_with("failed with exit code 9\n")
  })
}

test "when two chains wait on each other, the later call is refused and the other goes on"
    with scenarios {
  with_folder(() => {
    _ = start_office()
    first = start_command("call claim", piped_input: "sleep=2 call=coverage first".bytes)
    second = start_command("call coverage", piped_input: "sleep=3 call=claim second".bytes)
    behind = start_command("call estimate", piped_input: "sleep=3 call=claim behind".bytes)
    expect second.wait_for_exit(6s) == 1
    expect second.stderr().starts_with(
      "fcall: claim: refused, since it would leave workers all waiting on each other\n"
    )
    expect first.wait_for_exit(5s) == 0 and first.stdout() == "first\n"
    expect behind.wait_for_exit(5s) == 0 and behind.stdout() == "behind\n"
  })
}

test "an idle worker that needs too much doesn't keep a deadlock from being broken" with scenarios {
  with_folder(() => {
    for offers in ["-o a -o x", "-o b -o y"] { _ = start_worker(offers) }
    slow = start_worker("-o x=30s -o y=30s")
    first = start_call("a -t 20s", "sleep=1 call=y ok")
    second = start_call("b -t 20s", "sleep=2 call=x ok")
    expect second.wait_for_exit(3s) == 1 and second.stderr().ends_with("failed with exit code 4\n")
    expect first.wait_for_exit(1s) == 0 and first.stdout() == "ok\n"
    expect slow.stderr() == ""
  })
}

test "when a worker's places all wait for it, the last call is refused and the others go on"
    with scenarios {
  with_folder(() => {
    _ = start_worker("-o claim -o estimate --jobs 3")
    callers = List.filled_by(3, n => start_call("claim", "sleep={2 + n} call=estimate ok"))
    expect callers.map(process => process.wait_for_exit(10s)) == [some(0), some(0), some(1)]
    expect callers[2].stderr().starts_with("fcall: estimate: refused, since it would leave workers")
  })
}
