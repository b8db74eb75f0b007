// The command line. The tests in scenes/ have the rest of what the whole program does.
import server/scenarios { run_command }

with main

test "a wrong command line exits with 2" with scenarios {
  with_folder(() => {
    arguments = each("", "serve play", "serve -o a", "serve -o a/b play", "call", "call a -t 0s")
    expect run_command(arguments).exit_code == 2
    expect run_command("call a --spare={each("0s", "-1s", "soon", "")}").exit_code == 2
  })
}

test "a worker's needs are listed in milliseconds, rounded up" with scenarios {
  with_folder(() => {
    _ = start_worker("-o a=0.5s -o b -o c=1us -o d=1001us -o e=1h30m")
    _ = start_worker("-o a=1s -o a=1000ms -o b -o b")
    expect offered() == ["a=1000ms a=1000ms b b", "a=500ms b c=1ms d=2ms e=5400000ms"]
  })
}

test "a need is a time of more than 0s, and a worker has one for each service" with scenarios {
  with_folder(() => {
    offer = each(
      "s=",
      "s=0s",
      "s=-1s",
      "s=soon",
      "s=300",
      "s=1500ns",
      "s=1s=1s",
      "=1s",
      "a/b=1s",
      "s=1s --offer s=2s",
      "s --offer s=1s",
      "s=1s --offer t --offer s",
      "s=1100us --offer s=1200us",
    )

    expect run_command("serve --offer {offer} play").exit_code == 2
  })
}

test "a worker has 1 to 64 jobs, and is listed with them if it has several" with scenarios {
  with_folder(() => {
    for jobs in [1, 2, 64] { _ = start_worker("-o a=1s -o b --jobs {jobs}") }
    expect offered() == ["a=1000ms b", "a=1000ms b (2 jobs)", "a=1000ms b (64 jobs)"]
    expect run_command("serve -o a --jobs={each("0", "-1", "65", "1.5", "two", "")} play").exit_code
      == 2
  })
}
