// A worker only starts a call that has its need left, and one that none can start is too late.
import server/scenarios { CommandResult, start_command, wait }
import ../main { Marks, ask, saved_tree, start_call, start_worker, with_folder }
import ../timings

with main

test "calls that a worker passes over keep their places for one that needs less" with scenarios {
  with_folder(() => {
    _ = start_worker("-o claim=30s -o coverage")
    _ = start_worker("-o claim={each("1s", "1us")}")
    short = List.filled_by(3, n => start_call("claim -t 20s", "mark=short{n} sleep=5"))
    expect ask("claim -t 50s", "mark=long").exit_code == 0
    expect ask("coverage -t 1s", "mark=other").exit_code == 0
    for process in short { expect process.wait_for_exit(20s) == 0 }
    expect Marks.all() == ["short0", "long", "other", "short1", "short2"]
  })
}

test "a script is told of at least its worker's need, and may use all of its call's time"
    with scenarios {
  with_folder(() => {
    _ = start_worker("-o claim=1s")
    result = ask("claim -t 5s", "show=FCALL_REMAINING_MS sleep=4")
    expect result.exit_code == 0 and result.stdout.trim().to_int() is some(ms) and 4500 < ms < 5000
  })
}

const too_late = CommandResult {
  exit_code: 9,
  stderr: "fcall: claim: refused, since too little time is left\n",
}

test "a call that's too short from the start is refused at once, and never runs" with scenarios {
  with_folder(() => {
    _ = start_worker("-o claim=5s")
    expect ask("claim -t 4s --report tree.json", "mark=ran") == too_late
    [span] = saved_tree() else panic("the tree has one call")
    expect span.outcome == :too_late and span.worker is none and span.limit == 4s
    expect span.times.total < 50ms and Marks.all() == []
    expect timings.table_of([span]).ends_with("refused, since too little time is left\n")
  })
}

test "a call is too late, and not timed out, however short its limit" with scenarios {
  with_folder(() => {
    _ = start_worker("-o claim=5s")
    expect ask("claim -t {each("1us", "1ms", "10ms")}") == too_late
  })
}

test "a call that's too late doesn't wait for the end of its input" with scenarios {
  with_folder(() => {
    _ = start_worker("-o claim=5s")
    (limit, life): (Duration, Duration) = each((4s, 0s), (6100ms, 1100ms))
    expect start_command("call claim -t {limit} --report tree.json").wait_for_exit(2s) == 9
    expect life <= saved_tree()[0].times.total < life + 50ms
  })
}

test "slow input arrives whole, and times out as ever if no need is in the way" with scenarios {
  with_folder(() => {
    _ = start_worker("-o claim=5s -o coverage")
    process = start_command("call claim")
    for word in ["a ", "b ", "c"] {
      process.type_text(word)
      wait(600ms)
    }

    process.close_input()
    expect process.wait_for_exit(1s) == 0 and process.stdout() == "a\nb\nc\n"
    expect start_command("call {each("coverage", "unoffered")} -t 1s").wait_for_exit(2s) == 5
  })
}

test "a queued call is refused as soon as it runs too short, however small the need"
    with scenarios {
  with_folder(() => {
    need = each(20ms, 1s, 1130ms)
    _ = start_worker("-o claim={need}")
    _ = start_call("claim", "sleep=50")
    expect ask("claim -t 3s --report tree.json") == too_late
    expect 3s - need < saved_tree()[0].times.total < 3s - need + 50ms
  })
}

test "a call waits for a quick worker that's busy, and is too late once that's lost"
    with scenarios {
  with_folder(() => {
    quick = start_worker("-o claim")
    _ = start_call("claim", "sleep=50")
    _ = start_worker("-o claim=30s")
    process = start_call("claim -t 20s", "mark=ran")
    expect process.wait_for_exit(3s) is none
    quick.signal(each(:term, :kill))
    expect process.wait_for_exit(350ms) == 9 and Marks.all() == []
  })
}
