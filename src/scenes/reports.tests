// What a call's tree and report say.
import server/scenarios { read_file, run_command, start_command, wait }
import ../calls
import ../main { Marks, ask, saved_tree, start_office, with_folder }
import ../timings

with main

test "the tree says where the time went" with scenarios {
  with_folder(() => {
    _ = start_office()
    _ = start_command("call estimate", piped_input: "sleep=10".bytes)
    steps = "sleep=1 call=coverage sleep=2 call=estimate sleep=4 done"
    result = run_command("call claim --report tree.json", steps)
    expect result.stdout == "done\n" and result.stderr == timings.table_of(saved_tree())

    // The simulated machine is slow, so these are rounded to seconds.
    rows = saved_tree().map(span => {
      times = [span.start, span.times.queued, span.times.own, span.times.total]
      "{span.depth} {span.service} {times.map(each => (each + 500ms).seconds())} {span.outcome}"
    })

    expect rows == [
      "0 claim [0, 0, 1, 14] answered",
      "1 coverage [1, 0, 2, 13] answered",
      "2 estimate [3, 7, 4, 11] answered",
    ]
  })
}

test "the report gives each call's limit" with scenarios {
  with_folder(() => {
    _ = start_office()
    steps = "sleep=1 call=coverage call=estimate,-t,2500us"
    _ = ask("claim -t 10s --report tree.json", steps)
    [own, inherited, short] = saved_tree() else panic("the tree has three calls")
    expect (own.limit, inherited.limit, short.limit) == (10s, 10s - inherited.start, 2500us)
    expect (read_file("tree.json") else "").contains(`"limit_ms":10000,`)

    stale = ask("claim", "show=FCALL_CALL").stdout.trim()
    _ = run_command("FCALL_CALL={stale} call estimate --report tree.json")
    expect saved_tree().map(span => span.limit) == [0s]
  })
}

test "the tree of a call that's cut short has the calls that were still open" with scenarios {
  with_folder(() => {
    _ = start_office()
    steps = "call=coverage call=estimate sleep=600"
    process = start_command("call claim -t 5s --report tree.json", piped_input: steps.bytes)
    wait(3s)
    is_canceled = each(false, true)
    if is_canceled { process.signal(:term) }
    _ = process.wait_for_exit(3s)
    expect saved_tree().map(span => span.outcome)
      == if is_canceled {
        [:canceled, :parent_ended, :parent_ended]
      } else {
        [:timed_out, :timed_out, :timed_out]
      }
  })
}

// How far a call has got, and what can keep its caller from ending it.
type Stage = reading_input | queued | running
type Mishap = killed | frozen

test "a call ends in the tree when it was abandoned, however far it had got" with scenarios {
  with_folder(() => {
    _ = start_office()
    (stage, mishap) = (each(Stage.all), each(Mishap.all))
    if stage is :queued {
      _ = start_command("call estimate", piped_input: "sleep=7".bytes)
    }

    parent = start_command("call claim --report tree.json", piped_input: "mark_call sleep=10".bytes)
    wait(1s)
    arguments = "FCALL_CALL={Marks.all()[0]} call estimate -t 3s"
    child = start_command(arguments)
    child.type_text("sleep=60")
    if stage is not :reading_input { child.close_input() }
    wait(2s)
    child.signal(if mishap is :killed { :kill } else { :stop })

    expect parent.wait_for_exit(20s) == 0
    [above, below] = saved_tree() else panic("the tree has two calls")
    (outcome, life): (calls.Outcome, Duration) = match mishap {
      :killed => (:caller_lost, 2s)
      :frozen => (:timed_out, 3s)
    }

    expect below.outcome == outcome and life - 100ms < below.times.total < life + 500ms
    expect above.times.below == below.times.total
  })
}
