// These tests run the real main, as several processes on a simulated machine.
import server/scenarios { HostProcess, run_command, start_command, wait }

fn with_folder(scene: fn()) {
  scenarios.run(main, autostart: false, settings: ["FCALL_FOLDER=/shared"], scene)
}

fn start_worker(arguments: Str) -> HostProcess {
  worker = start_command("serve {arguments}")
  wait(1s)
  worker
}

fn offered() -> List<Text> {
  run_command("workers").stdout.lines().map(line => Text(line.cut(' ').1 else "")).sorted()
}

test "a service is offered for as long as its worker lives" with scenarios {
  with_folder(() => {
    expect offered() == []
    first = start_worker("-o coverage -o estimate")
    _ = start_worker("-o coverage")
    expect offered() == ["coverage", "coverage estimate"]

    first.signal(each(:term, :kill))
    wait(1s)
    expect offered() == ["coverage"]
  })
}

test "a wrong command line exits with 2" with scenarios {
  with_folder(() => {
    expect run_command(each("", "serve", "serve -o a/b")).exit_code == 2
  })
}
