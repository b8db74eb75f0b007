#!/usr/bin/env python3
"""Tests what the simulated machine can't show: real locks, signals and process trees."""
import os
import resource
import signal
import subprocess

from harness import eventually, expect, finish, is_running, test


@test
def any_bytes_go_there_and_back(office):
    office.serve("echo", "cat")
    request = os.urandom(1 << 20)
    result = office.run("call", "echo", input=request)
    expect(result, 0)
    assert result.stdout == request
    eventually(lambda: not office.chains_and_tickets())


@test
def a_script_that_crashes_is_named(office):
    office.serve("crash", "kill -9 $$")
    expect(office.run("call", "crash"), 1, "killed by signal 9")


@test
def a_script_that_cannot_start_is_named(office):
    expect(office.run("serve", "-o", "a", "./missing"), 2, "can't run")
    with open(office.path("plain"), "w") as script:
        script.write("echo no first line\n")
    os.chmod(office.path("plain"), 0o755)
    office.start("serve", "-o", "plain", "./plain")
    eventually(lambda: office.run("workers").stdout)
    expect(office.run("call", "plain"), 7, "no #! line")


@test
def input_that_never_ends_times_out(office):
    office.serve("echo", "touch ran")
    caller = office.start("call", "echo", "-t", "200ms", stdin=subprocess.PIPE)
    assert caller.wait(20) == 5
    assert not os.path.exists(office.path("ran"))


@test
def a_script_that_ignores_sigterm_is_killed_with_all_that_it_started(office):
    office.serve("stubborn", "trap '' TERM; setsid sleep 100 & echo $! > pid; wait")
    caller = office.start("call", "stubborn")
    daemon = office.wait_for_pid("pid")
    caller.terminate()
    expect(finish(caller), 6, "canceled")
    eventually(lambda: not is_running(daemon))


@test
def a_killed_worker_is_reported_and_takes_its_script_with_it(office):
    worker = office.serve("slow", "sleep 100 & echo $! > pid; wait")
    caller = office.start("call", "slow")
    sleeper = office.wait_for_pid("pid")
    worker.kill()
    expect(finish(caller), 7, "its worker was lost")
    eventually(lambda: not is_running(sleeper))


@test
def a_frozen_worker_holds_nobody_past_the_deadline_and_its_late_reply_is_dropped(office):
    worker = office.serve("echo", "echo $$ > pid; until [ -e go ]; do sleep 0.01; done; cat")
    first = office.start("call", "echo", "-t", "3s", stdin=subprocess.PIPE)
    first.stdin.write(b"first")
    first.stdin.close()
    office.wait_for_pid("pid")
    worker.send_signal(signal.SIGSTOP)
    open(office.path("go"), "w").close()
    assert first.wait(20) == 5 and first.stdout.read() == b""

    worker.send_signal(signal.SIGCONT)
    assert office.run("call", "echo", input=b"second").stdout == b"second"
    assert "timed out" in office.read("log").splitlines()[0]


@test
def cancellation_reaches_the_bottom_past_frozen_workers(office):
    upper = office.serve("claim", "cd /; fcall call coverage")
    middle = office.serve("coverage", "fcall call estimate")
    bottom = office.serve("estimate", "sleep 100 & echo $! > pid; wait")
    caller = office.start("call", "claim")
    sleeper = office.wait_for_pid("pid")
    for worker in upper, middle, bottom:
        worker.send_signal(signal.SIGSTOP)
    caller.kill()
    eventually(lambda: not is_running(sleeper))

    for worker in upper, middle, bottom:
        worker.send_signal(signal.SIGCONT)
    eventually(lambda: not office.chains_and_tickets())


# Logs each SIGTERM and goes on, with a process outside its group that ignores them.
STUBBORN = """
    (trap '' TERM; exec setsid sleep 100) &
    trap 'echo cleaning; echo >> terms' TERM
    echo $! > daemon; echo $$ > pid
    while :; do sleep 0.05; done"""


def expect_stopped_after_one_sigterm(office):
    pids = [office.wait_for_pid("pid"), office.wait_for_pid("daemon")]
    eventually(lambda: not any(map(is_running, pids)))
    assert office.read("terms") == "\n"


def abandon_with_frozen_worker(office, timeout, caller_signal):
    worker = office.serve("stubborn", STUBBORN)
    caller = office.start("call", "stubborn", "-t", timeout)
    office.wait_for_pid("pid")
    worker.send_signal(signal.SIGSTOP)
    if caller_signal:
        caller.send_signal(caller_signal)
    expect_stopped_after_one_sigterm(office)
    caller.send_signal(signal.SIGCONT)
    result = finish(caller)
    worker.send_signal(signal.SIGCONT)
    eventually(lambda: not office.chains_and_tickets())
    return result


@test
def a_frozen_workers_script_is_stopped_at_the_deadline(office):
    expect(abandon_with_frozen_worker(office, "3s", None), 5, "timed out")


@test
def a_frozen_workers_script_is_stopped_at_the_deadline_of_a_frozen_caller(office):
    expect(abandon_with_frozen_worker(office, "3s", signal.SIGSTOP), 5, "timed out")


@test
def a_frozen_workers_script_is_stopped_when_its_caller_dies(office):
    expect(abandon_with_frozen_worker(office, "60s", signal.SIGKILL), -signal.SIGKILL)


@test
def a_frozen_keepers_script_is_stopped_by_its_worker(office):
    office.serve("stubborn", "echo $PPID > keeper\n" + STUBBORN)
    caller = office.start("call", "stubborn")
    office.wait_for_pid("pid")
    os.kill(office.wait_for_pid("keeper"), signal.SIGSTOP)
    caller.terminate()
    expect_stopped_after_one_sigterm(office)
    eventually(lambda: not office.chains_and_tickets())


@test
def a_script_may_signal_its_own_group(office):
    office.serve("tidy", "sleep 100 & trap '' TERM; kill 0; wait; echo tidied")
    assert office.run("call", "tidy").stdout == b"tidied\n"


@test
def a_script_gets_its_arguments_as_they_were_given(office):
    arguments = [b"--", b"-d", b"--help", b"", b"a b", b"\xff"]
    office.start("serve", "-o", "show", "printf", "[%s]", *arguments)
    eventually(lambda: office.run("workers").stdout)
    assert office.run("call", "show").stdout == b"".join(b"[%s]" % each for each in arguments)


@test
def a_call_left_in_the_background_ends_with_its_parent(office):
    office.serve("claim", """
        fcall call estimate > /dev/null &
        until [ -s pid ]; do sleep 0.01; done; echo done""")
    office.serve("estimate", "sleep 100 & echo $! > pid; wait")
    assert office.run("call", "claim").stdout == b"done\n"
    eventually(lambda: not is_running(office.wait_for_pid("pid")))


@test
def a_call_that_is_killed_in_the_queue_is_not_charged_with_its_parents_time(office):
    office.serve("estimate", "true").send_signal(signal.SIGSTOP)
    office.serve("claim", """
        fcall call estimate &
        until ls "$FCALL_FOLDER/queue" | grep -q estimate; do sleep 0.01; done
        kill -9 $!; sleep 3""")
    result, [claim, estimate] = office.call_with_report("claim")
    expect(result, 0)
    assert estimate["outcome"] == "caller_lost" and claim["times_ms"]["own"] > 1500, claim


@test
def a_background_call_that_prints_to_the_answer_is_waited_for(office):
    office.serve("claim", "fcall call estimate & echo done; touch go")
    office.serve("estimate", "until [ -e go ]; do sleep 0.01; done; sleep 0.5; echo 640")
    assert office.run("call", "claim").stdout == b"done\n640\n"


@test
def an_answer_is_whole_though_it_goes_on_after_the_script_exits(office):
    script = 'exec > >(while read l; do sleep 0.05; echo "$l"; done); seq 20'
    office.serve("slow", script, shell="bash")
    office.serve("detached", "setsid sh -c 'sleep 0.5; echo late' & echo early")
    result = office.run("call", "slow")
    expect(result, 0)
    assert result.stdout == b"".join(b"%d\n" % n for n in range(1, 21)), result
    assert office.run("call", "detached").stdout == b"early\nlate\n"


@test
def an_answer_that_never_ends_is_not_an_answer(office):
    office.serve("open", "sleep 100 & echo $! > pid; echo part; exit $(cat)")
    result = office.run("call", "open", "-t", "3s", input=b"0")
    expect(result, 5, "timed out")
    assert result.stdout == b""
    eventually(lambda: not is_running(office.wait_for_pid("pid")))

    # A script that fails has no answer to wait for.
    expect(office.run("call", "open", input=b"9"), 1, "exit code 9")


@test
def an_answer_that_is_cut_off_by_its_keepers_death_is_not_an_answer(office):
    office.serve("open", "echo part; (sleep 0.2; kill -9 $PPID; sleep 100; echo rest) &")
    result = office.run("call", "open")
    expect(result, 1, "killed by signal 9")
    assert result.stdout == b""


@test
def reopening_a_stream_loses_nothing(office):
    office.serve("chatty", "for n in 1 2; do echo $n > /dev/stdout; echo note $n > /dev/stderr; done")
    result = office.run("call", "chatty", "--tree", "off")
    assert (result.stdout, result.stderr) == (b"1\n2\n", "note 1\nnote 2\n"), result


@test
def a_script_that_never_stops_printing_is_stopped_on_time(office):
    office.serve("flood", "echo $$ > pid; exec yes")
    result = office.run("call", "flood", "-t", "300ms")
    expect(result, 5, "timed out")
    assert result.stdout == b""
    eventually(lambda: not office.read("pid") or not is_running(office.wait_for_pid("pid")))
    eventually(lambda: not office.chains_and_tickets())


@test
def a_script_may_close_its_output_early(office):
    office.serve("brief", "echo all; exec >&- 2>&-; sleep 0.2; exit $(cat)")
    assert office.run("call", "brief", input=b"0").stdout == b"all\n"
    expect(office.run("call", "brief", input=b"9"), 1, "exit code 9")


@test
def ctrl_c_reports_the_outcome_and_then_ends_the_caller_by_its_signal(office):
    office.serve("slow", "echo $$ > pid; sleep 100")
    caller = office.start("call", "slow", "--report", "tree.json")
    office.wait_for_pid("pid")
    caller.send_signal(signal.SIGINT)
    expect(finish(caller), -signal.SIGINT, "fcall: slow: canceled")
    assert '"outcome":"canceled"' in office.read("tree.json")


@test
def ctrl_c_ends_a_caller_whose_answer_has_just_come(office):
    office.serve("brief", "echo $$ > pid; until [ -e go ]; do sleep 0.01; done; echo done")
    caller = office.start("call", "brief")
    office.wait_for_pid("pid")
    caller.send_signal(signal.SIGSTOP)
    open(office.path("go"), "w").close()
    eventually(lambda: "answered" in office.read("log"))
    caller.send_signal(signal.SIGINT)
    caller.send_signal(signal.SIGCONT)
    expect(finish(caller), -signal.SIGINT)


@test
def an_answer_that_cannot_be_saved_whole_is_a_failure(office):
    worker = office.serve("long", "head -c $(cat) /dev/zero; exit 0")
    resource.prlimit(worker.pid, resource.RLIMIT_FSIZE, (100_000, 100_000))
    result = office.run("call", "long", input=b"200000")
    expect(result, 7, "its worker failed")
    assert result.stdout == b""
    assert office.run("call", "long", input=b"3").stdout == bytes(3)
