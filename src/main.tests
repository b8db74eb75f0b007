// These tests run the real main, as several processes on a simulated machine.
import io
import tasks
import server/scenarios { CommandResult, HostProcess, run_command, start_command, wait }

// Stands in for a worker's script. Its input is a list of steps, and it prints those it doesn't
// know.
fn play() -> u8 {
  steps = io.read_stdin().utf8_lossy() catch _ { return 99 }
  for step in steps.words() {
    match step.cut('=') {
      ("sleep", some(seconds)) => { _ = tasks.sleep(1s * (seconds.to_int() else return 99)) }
      ("exit", some(code)) => return u8(code.to_int() else return 99)
      ("warn", some(message)) => io.print_error(message)
      else => Console.print(step)
    }
  }

  0
}

fn with_folder(scene: fn()) {
  scenarios.run(
    main,
    autostart: false,
    settings: ["FCALL_FOLDER=/shared"],
    other_programs: _ => play(),
    scene,
  )
}

fn start_worker(arguments: Str) -> HostProcess {
  process = start_command("serve {arguments} play")
  wait(1s)
  process
}

fn offered() -> List<Text> {
  run_command("workers").stdout.lines().map(line => Text(line.cut(' ').1 else "")).sorted()
}

test "a service is offered for as long as its worker lives" with scenarios {
  with_folder(() => {
    expect offered() == []
    first = start_worker("-o coverage -o estimate")
    _ = start_worker("-o coverage")
    expect offered() == ["coverage", "coverage estimate"]

    first.signal(each(:term, :kill))
    wait(1s)
    expect offered() == ["coverage"]
  })
}

test "a wrong command line exits with 2" with scenarios {
  with_folder(() => {
    arguments = each("", "serve play", "serve -o a", "serve -o a/b play", "call", "call a -t 0s")
    expect run_command(arguments).exit_code == 2
  })
}

test "a caller gets the answer, or the script's failure and none of its output" with scenarios {
  with_folder(() => {
    _ = start_worker("-o coverage")
    expect run_command("call coverage", "covered") == CommandResult { stdout: "covered\n" }
    expect run_command("call coverage", "half warn=lapsed exit=3") == CommandResult {
      exit_code: 1,
      stderr: "lapsed\nfcall: coverage: failed with exit code 3\n",
    }
  })
}

test "a late reply doesn't answer the next call" with scenarios {
  with_folder(() => {
    _ = start_worker("-o coverage")
    expect run_command("call coverage -t 1s", "early sleep=2 late")
      == CommandResult { exit_code: 5, stderr: "fcall: coverage: timed out\n" }
    expect run_command("call coverage", "sleep=2 next") == CommandResult { stdout: "next\n" }
  })
}
