#!/usr/bin/env python3
"""Tests what a script can still do to clean up, once its call is over."""
import os
import resource
import signal
import time

from harness import eventually, expect, is_running, keep_load_apart, test

keep_load_apart()


@test
def a_script_may_clean_up_when_its_worker_fails(office):
    worker = office.serve("long", "trap 'echo yes > cleaned' TERM; head -c 9000000 /dev/zero")
    resource.prlimit(worker.pid, resource.RLIMIT_FSIZE, (100_000, 100_000))
    expect(office.run("call", "long"), 7, "its worker failed")
    assert office.read("cleaned") == "yes\n"


@test
def a_script_may_print_as_it_cleans_up(office):
    office.serve("tidy", """
        trap 'seq 50000 >&2 && echo yes > cleaned; exit' TERM
        echo $$ > pid; sleep 100 & wait""")
    caller = office.start("call", "tidy")
    pid = office.wait_for_pid("pid")
    caller.terminate()
    eventually(lambda: not is_running(pid))
    assert office.read("cleaned") == "yes\n"


# It prints more than a pipe holds to each stream as it cleans up, and without end once told to go.
CHATTY = """
    trap 'seq 50000 && seq 50000 >&2 && echo yes > cleaned; exit' TERM
    (echo $$ > pid; until [ -e go ]; do sleep 0.01; done; yes) & wait"""


def give_up(_, worker):
    worker.terminate()
    time.sleep(0.5)
    worker.send_signal(signal.SIGHUP)


@test
def a_script_that_prints_can_clean_up_however_its_call_ends(office):
    endings = {
        "canceled": lambda caller, _: caller.terminate(),
        "caller_lost": lambda caller, _: caller.kill(),
        "timed_out": lambda *_: None,
        "worker_lost": give_up,
        "worker_failed": lambda *_: open(office.path("go"), "w").close(),
    }
    for name, end in endings.items():
        worker = office.serve(name, CHATTY)
        resource.prlimit(worker.pid, resource.RLIMIT_FSIZE, (100_000, 100_000))
        limit = "3s" if name == "timed_out" else "60s"
        caller = office.start("call", name, "-t", limit)
        pid = office.wait_for_pid("pid")
        end(caller, worker)
        eventually(lambda: not is_running(pid))
        assert office.read("cleaned") == "yes\n", name
        for mark in "pid", "cleaned":
            os.remove(office.path(mark))


@test
def a_canceled_script_can_only_make_a_call_that_starts_a_new_chain(office):
    office.serve("undo", "echo ok")
    office.serve("s", """
        trap 'fcall call undo; echo $? >> codes
            env -u FCALL_CALL fcall call undo; echo $? >> codes; exit' TERM
        sleep 20""")
    assert office.ask("s", "300ms", within=1)[0] == 5
    eventually(lambda: office.read("codes") == "6\n0\n", seconds=1)
