#!/usr/bin/env python3
"""Tests workers' needs and --spare with real processes, and times them."""
import concurrent.futures
import os
import signal
import subprocess
import time

from harness import (
    ask_together, count_reads, eventually, expect, expect_endings, finish, is_running,
    keep_load_apart, test
)

keep_load_apart()

TOO_LATE = "fcall: s: refused, since too little time is left\n"


@test
def a_call_with_less_than_the_need_is_refused_and_one_with_more_is_run(office):
    worker = office.serve("s=0.5s", "echo ran >> runs; echo $FCALL_REMAINING_MS")
    name, offer = office.run("workers").stdout.decode().split()
    assert name.startswith(f"{worker.pid}-") and offer == "s=500ms"

    assert office.ask("s", "400ms", within=0.3) == (9, b"", TOO_LATE)
    _, [span] = office.call_with_report("s", "--timeout", "400ms", "--tree", "off")
    assert (span["outcome"], span.get("worker"), span["limit_ms"]) == ("too_late", None, 400), span
    assert office.read("runs") == ""
    assert 500 <= int(office.ask("s", "2s", within=1)[1]) <= 2000


def make_four_calls(office, offer):
    office.serve(offer, "echo ran >> runs; sleep 1; echo ok")
    return ask_together(office, *[(0, "s", "2700ms")] * 4)


@test
def queued_calls_are_refused_when_they_run_too_short(office):
    endings = [(0, b"ok\n", 1), (9, b"", 1.5), (9, b"", 1.5), (0, b"ok\n", 2)]
    expect_endings(make_four_calls(office, "s=1200ms"), endings)
    assert office.read("runs") == "ran\n" * 2


@test
def queued_calls_time_out_if_their_worker_has_no_need(office):
    endings = [(0, b"ok\n", 1), (0, b"ok\n", 2), (5, b"", 2.7), (5, b"", 2.7)]
    expect_endings(make_four_calls(office, "s"), endings)
    assert office.read("runs") == "ran\n" * 3


@test
def a_careful_worker_leaves_short_calls_to_a_rough_one(office):
    office.serve("s=3s", "echo careful")
    office.serve("s", "sleep 0.5; echo rough")
    results = ask_together(office, (0, "s", "2s"), (0, "s", "2s"), (0.1, "s", "5s"))
    expect_endings(results, [(0, b"careful\n", 0.1), (0, b"rough\n", 0.5), (0, b"rough\n", 1)])
    assert results[2][1] == b"careful\n"


FALLBACK = 'fcall call estimate --spare 300ms || echo "refer $?"'


@test
def a_claim_falls_back_when_its_estimate_hangs(office):
    office.serve("claim", FALLBACK)
    office.serve("estimate", "echo $$ > pid; exec sleep 100")
    expect_endings(ask_together(office, (0, "claim", "1s")), [(0, b"refer 5\n", 0.7)])
    eventually(lambda: not is_running(office.wait_for_pid("pid")), seconds=1)

    result, [_, span] = office.call_with_report("claim", "--timeout", "200ms", "--tree", "off")
    assert (result.returncode, result.stdout) == (0, b"refer 9\n"), result
    found = [span[field] for field in ("service", "depth", "outcome", "limit_ms")]
    assert found == ["estimate", 1, "too_late", 0], span


@test
def a_claim_falls_back_at_once_when_its_estimate_needs_too_much(office):
    office.serve("claim", FALLBACK)
    office.serve("estimate=800ms", "sleep 100")
    assert office.ask("claim", "1s", within=0.3)[:2] == (0, b"refer 9\n")


@test
def a_call_gets_what_is_not_spared_or_its_own_timeout(office):
    office.serve("left", "echo $FCALL_REMAINING_MS")
    office.serve("outer", "fcall call left --spare 1s $(cat)")
    for more, limit in (b"", 2000), (b"--timeout 10s", 2000), (b"--timeout 500ms", 500):
        left = int(office.run("call", "outer", "--timeout", "3s", input=more).stdout)
        assert limit - 200 < left < limit, (more, left)
    assert 300 < int(office.run("call", "left", "--spare", "1s", "--timeout", "500ms").stdout) < 500


@test
def a_cycle_is_too_late_once_a_slow_worker_is_outside_it(office):
    office.serve("a b", "fcall call b; echo $?")
    assert office.ask("a", "2s", within=0.3)[:2] == (0, b"4\n")
    office.serve("b=30s", "fcall call b; echo $?")
    assert office.ask("a", "2s", within=0.3)[:2] == (0, b"9\n")


@test
def a_slow_worker_is_no_way_out_of_a_deadlock(office):
    script = """case $FCALL_SERVICE in
        a) sleep 0.3; fcall call y;; b) sleep 0.6; fcall call x;; *) echo ok;; esac"""
    office.serve("a x", script)
    office.serve("b y", script)
    office.serve("x=30s y=30s", f"echo ran >> runs; {script}")
    a, b = ask_together(office, (0, "a", "5s"), (0, "b", "5s"))
    assert a[:2] == (0, b"ok\n") and b[:2] == (1, b"") and b[3] < 1.3, (a, b)
    assert b[2].startswith("fcall: x: refused, since it would leave workers all waiting"), b
    assert office.read("runs") == ""


@test
def a_wrong_need_or_spare_is_a_wrong_command_line(office):
    for offers in "s=", "s=0s", "s=soon", "=1s", "s=1s --offer s=2s", "s --offer s=1s":
        expect(office.run("serve", "--offer", *offers.split(), "true"), 2)
    expect(office.run("call", "s", "--spare", "0s"), 2)


@test
def on_a_busy_day_calls_are_answered_or_refused_and_not_killed_partway(office):
    for _ in range(2):
        office.serve("s=400ms", "echo $FCALL_REMAINING_MS >> runs; sleep 0.1")
    calls = [(n / 30, "s", "1s") for n in range(225)]
    codes = [result[0] for result in ask_together(office, *calls)]
    runs = [int(left) for left in office.read("runs").split()]
    assert set(codes) == {0, 9} and codes.count(0) == len(runs) >= 110, codes
    assert min(runs) >= 400, runs
    eventually(lambda: not office.chains_and_tickets())


def ask_around_the_need(office):
    """Makes calls whose time falls below 1s as a worker is looking at them."""
    limits = [f"{1_000_000 + 20 * n}us" for n in range(400)]
    with concurrent.futures.ThreadPoolExecutor(2) as pool:
        return list(pool.map(lambda limit: office.ask("s", limit, within=2), limits))


@test
def a_call_at_the_edge_of_the_need_has_all_of_it_or_never_runs(office):
    office.serve("s=1s", "echo ran >> runs; echo $FCALL_REMAINING_MS")
    results = ask_around_the_need(office)
    answers = [int(answer) for code, answer, _ in results if code == 0]
    assert all(result[0] == 0 or result == (9, b"", TOO_LATE) for result in results), results
    assert all(left >= 1000 for left in answers), answers
    assert office.read("runs") == "ran\n" * len(answers)


@test
def a_call_at_the_edge_of_the_need_is_not_refused_while_another_worker_needs_less(office):
    office.serve("s=1s", '[ "$FCALL_REMAINING_MS" -ge 1000 ]')
    office.serve("s=1ms", "true")
    assert set(ask_around_the_need(office)) == {(0, b"", "")}


@test
def calls_that_are_passed_over_do_not_keep_a_worker_busy(office):
    careful = office.serve("s=1h", "echo careful")
    rough = office.serve("s", "echo rough")
    rough.send_signal(signal.SIGSTOP)
    callers = []
    for _ in range(200):
        callers.append(office.start("call", "s"))
        time.sleep(0.005)
    eventually(lambda: len(os.listdir(office.path("shared/queue"))) == 200)
    time.sleep(2)

    # To read each request again whenever it woke would take tens of thousands.
    assert count_reads(careful.pid) < 3000, count_reads(careful.pid)
    assert office.ask("s", "2h", within=1) == (0, b"careful\n", "")
    rough.send_signal(signal.SIGCONT)
    assert all(finish(caller).stdout == b"rough\n" for caller in callers)


@test
def a_call_with_no_time_is_never_timed_out_by_its_parents_worker(office):
    office.serve("claim", """
        for _ in 1 2 3 4; do
            for _ in $(seq 250); do fcall call estimate --spare 1h 2> /dev/null; done &
        done; wait""")
    _, tree = office.call_with_report("claim", "--tree", "off")
    assert [span["outcome"] for span in tree] == ["answered"] + ["too_late"] * 1000


@test
def input_that_stalls_between_looks_at_the_workers_arrives_whole(office):
    office.serve("s=1s", "cat")
    pieces = [os.urandom(100_000) for _ in range(5)]
    caller = office.start("call", "s", stdin=subprocess.PIPE)
    for piece in pieces:
        caller.stdin.write(piece)
        caller.stdin.flush()
        time.sleep(0.25)
    assert finish(caller).stdout == b"".join(pieces)
