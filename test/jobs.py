#!/usr/bin/env python3
"""Tests workers that have several jobs with real processes, and times them."""
import concurrent.futures
import fcntl
import os
import random
import re
import signal
import time

from harness import (
    ask_together, eventually, expect, expect_endings, finish, is_running, keep_load_apart, test
)

keep_load_apart()


def echo_three(office, jobs, listed, times):
    office.serve("s", "sleep 1; cat", jobs=jobs)
    name, rest = office.run("workers").stdout.decode().split(" ", 1)
    assert rest == listed, rest
    started = time.monotonic()

    def ask(word):
        request = word.encode()
        result, tree = office.call_with_report("s", "--tree", "off", report=word, input=request)
        assert (result.returncode, result.stdout) == (0, request), result
        assert [span["worker"] for span in tree] == [name]
        return time.monotonic() - started

    with concurrent.futures.ThreadPoolExecutor(3) as pool:
        ended = sorted(pool.map(ask, "abc"))
    assert all(due <= at < due + 0.3 for due, at in zip(times, ended)), ended


@test
def three_jobs_run_three_calls_at_once_as_one_worker(office):
    echo_three(office, 3, "s (3 jobs)\n", [1, 1, 1])


@test
def one_job_runs_three_calls_in_turn(office):
    echo_three(office, 1, "s\n", [1, 2, 3])


@test
def calls_are_counted_over_all_services_and_taken_oldest_first(office):
    office.serve("s t", "read n; echo $n >> began; sleep 1; echo ok", jobs=2)
    calls = [(n / 10, service, "60s", b"%d\n" % (n + 1)) for n, service in enumerate("ststs")]
    expect_endings(ask_together(office, *calls), [(0, b"ok\n", at) for at in (1, 1.1, 2, 2.1, 3)])
    assert office.read("began").split() == list("12345")


@test
def a_call_that_times_out_leaves_the_other_alone(office):
    office.serve("slow quick", """
        echo $FCALL_SERVICE >&2
        case $FCALL_SERVICE in
            slow) sh -c 'echo $$ > pid; exec sleep 100';; quick) sleep 1; echo ok;;
        esac""", jobs=2)
    results = ask_together(office, (0, "slow", "500ms"), (0, "quick", "60s"))
    expect_endings(results, [(5, b"", 0.5), (0, b"ok\n", 1)])
    assert [result[2] for result in results] == ["slow\nfcall: slow: timed out\n", "quick\n"]
    assert not is_running(office.wait_for_pid("pid"))


@test
def leftovers_keep_their_own_place_and_no_other(office):
    office.serve("s", "(trap '' TERM; sleep 100) > /dev/null & echo ok", jobs=2)
    started = time.monotonic()
    results = [(*office.ask("s", "60s", within=5), time.monotonic() - started) for _ in range(3)]
    expect_endings(results, [(0, b"ok\n", at) for at in (0.25, 0.5, 2.5)])


@test
def each_place_only_takes_a_call_that_has_the_need_left(office):
    office.serve("s=1200ms", "echo ran >> runs; sleep 1; echo ok", jobs=2)
    endings = [(0, b"ok\n", 1)] * 2 + [(9, b"", 1.5)] * 2 + [(0, b"ok\n", 2)] * 2
    expect_endings(ask_together(office, *[(0, "s", "2700ms")] * 6), endings)
    assert office.read("runs") == "ran\n" * 4


def stop_during_two_calls(office, second_signal):
    """Returns the worker, which is told to stop at 0.3s, and how its calls ended."""
    worker = office.serve("s", "echo $$ >> pids; sleep 1; echo >> finished; echo ok", jobs=3)
    with concurrent.futures.ThreadPoolExecutor() as pool:
        results = pool.submit(ask_together, office, (0, "s", "60s"), (0, "s", "60s"))
        time.sleep(0.3)
        worker.terminate()
        time.sleep(0.2)
        assert office.run("workers").stdout == b""
        expect(office.run("call", "s"), 3)
        if second_signal:
            time.sleep(0.1)
            worker.send_signal(second_signal)
        return worker, results.result()


@test
def at_one_signal_a_worker_finishes_every_call(office):
    worker, results = stop_during_two_calls(office, None)
    expect_endings(results, [(0, b"ok\n", 1)] * 2)
    assert worker.wait(1) == 0


@test
def at_a_second_signal_or_a_kill_all_of_a_workers_scripts_are_stopped(office):
    for second_signal, code in (signal.SIGTERM, 0), (signal.SIGKILL, -signal.SIGKILL):
        worker, results = stop_during_two_calls(office, second_signal)
        expect_endings(results, [(7, b"", 0.6)] * 2)
        assert worker.wait(1) == code
        eventually(lambda: not any(map(is_running, office.read("pids").split())))
    assert len(office.read("pids").split()) == 4 and office.read("finished") == ""


@test
def a_worker_that_is_finishing_takes_no_call_from_its_own_script(office):
    worker = office.serve("inner outer", """
        [ $FCALL_SERVICE = inner ] && exec echo ok
        sleep 0.6; fcall call inner; echo $?""", jobs=4)
    caller = office.start("call", "outer")
    time.sleep(0.3)
    worker.terminate()
    result = finish(caller)
    assert (result.returncode, result.stdout) == (0, b"3\n"), result
    assert worker.wait(1) == 0


@test
def jobs_are_a_whole_number_from_1_to_64(office):
    for jobs in "0", "-1", "65", "1.5", "two":
        expect(office.run("serve", "--offer", "s", "--jobs", jobs, "true"), 2, "--jobs")


@test
def sixty_four_calls_run_at_once_and_each_has_its_line_in_the_log(office):
    office.serve("s", "sleep 1; echo ok", jobs=64)
    results = ask_together(office, *[(0, "s", "60s")] * 64)
    assert all(result[:3] == (0, b"ok\n", "") and result[3] < 2 for result in results), results
    eventually(lambda: office.read("log").count("\n") == 64)
    lines = set(office.read("log").splitlines())
    assert len(lines) == 64
    assert all(re.fullmatch(r"fcall: s [0-9a-f.]{61}: answered", line) for line in lines), lines


@test
def however_calls_end_no_more_scripts_run_than_there_are_jobs(office):
    # A script's lock lasts until all of its processes have gone, and there are only four.
    office.serve("s", """
        read number ending
        for n in 1 2 3 4 none; do exec 9> lock$n; flock -n 9 && break; done
        echo $n >> locks
        trap '' TERM
        case $ending in
            slow) sleep 0.1;; leftover) sleep 0.3 > /dev/null & ;; fail) exit 1;;
        esac
        echo $number; echo $number >&2""", jobs=4)

    def call(number):
        ending = random.choice(["quick", "slow", "leftover", "fail"])
        limit = "60s" if number % 2 else f"{random.randint(1, 300)}ms"
        code, answer, errors = office.ask("s", limit, 60, f"{number} {ending}\n".encode())
        if code == 5 and number % 2 == 0:
            assert answer == b"" and errors.removeprefix(f"{number}\n") == "fcall: s: timed out\n"
        elif ending == "fail":
            assert (code, answer, errors) == (1, b"", "fcall: s: failed with exit code 1\n")
        else:
            assert (code, answer, errors) == (0, b"%d\n" % number, f"{number}\n")

    with concurrent.futures.ThreadPoolExecutor(8) as pool:
        list(pool.map(call, range(200)))
    assert set(office.read("locks").split()) == set("1234")
    eventually(lambda: not office.chains_and_tickets())


@test
def scripts_that_are_hard_to_stop_hold_up_no_other_call(office):
    office.serve("hard quick", """
        [ $FCALL_SERVICE = quick ] && exec echo ok
        trap '' TERM; echo $$ >> pids; eval "$(cat)"; exec sleep 100""", jobs=6)
    ways = [b"head -c 500M /dev/zero", b"yes >&2", b"kill -STOP 0", b"kill 0", b"setsid sleep 100"]
    with concurrent.futures.ThreadPoolExecutor() as pool:
        results = pool.submit(ask_together, office, *[(0, "hard", "1s", way) for way in ways])
        pids = eventually(lambda: len(found := office.read("pids").split()) == 5 and found)
        while any(map(is_running, pids)) or office.chains_and_tickets():
            assert office.ask("quick", "500ms", within=1) == (0, b"ok\n", "")
    assert [result[0] for result in results.result()] == [5] * 5


@test
def a_script_whose_tracker_is_frozen_holds_up_no_other_call(office):
    office.serve("hard quick", """
        [ $FCALL_SERVICE = quick ] && exec echo ok
        cut -d ' ' -f 4 /proc/$PPID/stat > tracker; echo $$ > pid; exec sleep 100""", jobs=2)
    caller = office.start("call", "hard")
    pid = office.wait_for_pid("pid")
    os.kill(office.wait_for_pid("tracker"), signal.SIGSTOP)
    caller.terminate()
    while is_running(pid) or office.chains_and_tickets():
        assert office.ask("quick", "500ms", within=1) == (0, b"ok\n", "")


@test
def a_script_holds_nothing_of_a_call_that_started_beside_it(office):
    office.serve("long quick", """
        [ $FCALL_SERVICE = quick ] && exec echo ok
        echo $$ >> pids; exec sleep 100""", jobs=64)
    callers = [office.start("call", service) for service in ["long", "quick"] * 32]
    assert all(finish(caller).stdout == b"ok\n" for caller in callers[1::2])
    pids = eventually(lambda: len(found := office.read("pids").split()) == 32 and found)
    eventually(lambda: all(sorted(os.listdir(f"/proc/{pid}/fd")) == list("012") for pid in pids))
    eventually(lambda: len(office.chains_and_tickets()) == 32, seconds=2)


@test
def each_call_of_a_frozen_worker_is_stopped_at_its_own_deadline(office):
    worker = office.serve("a b", "echo $$ > $FCALL_SERVICE; exec sleep 100", jobs=2)
    callers = [office.start("call", "a", "-t", "1s"), office.start("call", "b", "-t", "2s")]
    a, b = office.wait_for_pid("a"), office.wait_for_pid("b")
    worker.send_signal(signal.SIGSTOP)
    eventually(lambda: not is_running(a), seconds=2)
    assert is_running(b)
    eventually(lambda: not is_running(b), seconds=2)
    assert [caller.wait(1) for caller in callers] == [5, 5]
    worker.send_signal(signal.SIGCONT)
    eventually(lambda: not office.chains_and_tickets())


@test
def a_chain_goes_as_deep_as_its_worker_has_jobs(office):
    office.serve("dig", "fcall call dig", jobs=64)
    result, tree = office.call_with_report("dig")
    expect(result, 1, "waiting among its ancestors")
    outcomes = [span["outcome"] for span in tree]
    assert len(outcomes) == 65 and outcomes[-1] == "cycle", outcomes


@test
def sixty_four_places_that_wait_for_each_other_are_freed_by_one_refusal(office):
    office.serve("outer inner", """
        [ $FCALL_SERVICE = inner ] && exit
        echo >> ready
        flock -s gate true
        fcall call inner""", jobs=64)
    with open(office.path("gate"), "w") as gate:
        fcntl.flock(gate, fcntl.LOCK_EX)
        callers = [office.start("call", "outer") for _ in range(64)]
        eventually(lambda: len(office.read("ready")) == 64)
    results = sorted((finish(caller) for caller in callers), key=lambda result: result.returncode)
    assert [result.returncode for result in results] == [0] * 63 + [1], results
    expect(results[-1], 1, "workers all waiting on each other")


@test
def a_script_that_makes_many_calls_to_its_own_worker_holds_one_place(office):
    office.serve("fan echo", """
        [ $FCALL_SERVICE = echo ] && sleep 0.05 && exec cat
        for n in $(seq 20); do echo $n | fcall call echo & done; wait""", jobs=2)
    assert sorted(map(int, office.run("call", "fan").stdout.split())) == list(range(1, 21))
