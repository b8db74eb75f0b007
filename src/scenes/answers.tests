// Each caller gets its own call's answer, whole and once, or a failure.
import tasks
import server/scenarios { CommandResult, wait }
import ../answer_end { AnswerEnd }
import ../main { Marks, Staffing, ask, files_in, start_places, start_worker, with_folder }

with main

test "a caller gets the answer, or the script's failure and none of its output" with scenarios {
  with_folder(() => {
    _ = start_worker("-o coverage")
    expect ask("coverage", "covered") == CommandResult { stdout: "covered\n" }
    expect ask("coverage", "half warn=lapsed exit=3") == CommandResult {
      exit_code: 1,
      stderr: "lapsed\nfcall: coverage: failed with exit code 3\n",
    }
  })
}

test "an answer isn't passed on if its keeper can't tell that it's whole" with scenarios {
  with_folder(() => {
    _ = start_worker("-o coverage")
    if each(false, true) {
      AnswerEnd.let_go.answer_next(:failed)
    } else {
      AnswerEnd.wait.answer_next(:failed)
    }

    result = ask("coverage", "covered")
    expect result.exit_code == 7 and result.stdout == ""
  })
}

test "a late reply doesn't answer the next call" with scenarios {
  with_folder(() => {
    _ = start_worker("-o coverage")
    expect ask("coverage -t 1s", "early sleep=2 late")
      == CommandResult { exit_code: 5, stderr: "fcall: coverage: timed out\n" }
    expect ask("coverage", "sleep=2 next") == CommandResult { stdout: "next\n" }
  })
}

test "callers and places at once, in any order, each get their own answer once" with scenarios {
  with_folder(() => {
    start_places("-o claim", 2, each(Staffing.all))
    answers = simulate(only: [], () => tasks.map_index(3, n => ask("claim", "mark={n} {n}")))
    expect answers == List.filled_by(3, n => CommandResult { stdout: "{n}\n" })
    expect Marks.all().sorted() == ["0", "1", "2"]
  })
}

test "whatever fails, nothing runs twice, no answer is wrong and the folder recovers"
    with scenarios {
  set_time_limit(240s)
  with_folder(() => {
    start_places("-o claim -o estimate", 2, each(Staffing.all))
    result = simulate(() => ask("claim -t 5s", "mark=claim a call=estimate mark=estimate b"))
    if result.exit_code == 0 { expect result.stdout == "a\nb\n" }

    // A caller that's killed, by SIGKILL or SIGTERM, or can't use the disk may have printed its
    // answer first.
    if result.stdout != "" {
      expect result.stdout == "a\nb\n" and result.exit_code is 0 | 8 | 137 | 143
    }

    _ = start_worker("-o claim")
    expect ask("claim", "next") == CommandResult { stdout: "next\n" }
    wait(10s)
    expect Marks.all().size == Set.of(Marks.all()).size
    expect files_in("chains") == [] and files_in("queue") == []
  })
}
