#!/usr/bin/env python3
"""Times how a call ends when it has thousands of calls below it."""
import json
import time

from harness import eventually, keep_load_apart, test

keep_load_apart()


def start_batch_workers(office):
    office.serve("item", "echo ok", jobs=4)
    office.serve("other batch", """
        [ $FCALL_SERVICE = other ] && exec echo ok
        for i in 1 2 3 4; do (while fcall call item > /dev/null; do :; done) & done
        wait; sleep 100""")


def run_timed(office, *arguments):
    started = time.monotonic()
    return office.run(*arguments), time.monotonic() - started


def expect_every_call(office, report):
    """Each call that a worker ran is in the report, once."""
    calls = [span["call"] for span in json.loads(office.read(report))]
    ran = {line.split(".")[1][:30] for line in office.read("log").splitlines() if " item " in line}
    assert len(calls) == len(set(calls)) and ran and ran <= set(calls), (len(calls), len(ran))
    return len(calls)


def expect_free_worker_and_clean_folder(office):
    assert office.ask("other", "500ms", within=1) == (0, b"ok\n", "")
    eventually(lambda: not office.leftovers(), seconds=10)


@test
def a_batch_times_out_on_time_with_its_whole_tree(office):
    start_batch_workers(office)
    result, took = run_timed(office, "call", "batch", "--timeout", "8s", "--report", "r")
    assert result.returncode == 5 and took < 8.25, (result.returncode, took)
    expect_free_worker_and_clean_folder(office)
    assert result.stderr.count("\n  item ") + 1 == expect_every_call(office, "r")


@test
def without_a_tree_it_holds_up_no_worker_either(office):
    start_batch_workers(office)
    assert office.ask("batch", "8s", within=8.25)[0] == 5
    expect_free_worker_and_clean_folder(office)


@test
def a_script_has_the_time_that_it_spared_from_a_batch(office):
    start_batch_workers(office)
    office.serve("claim", "fcall call batch --spare 300ms --report r || echo fallback")
    assert office.ask("claim", "8s", within=8)[:2] == (0, b"fallback\n")
    expect_free_worker_and_clean_folder(office)
    expect_every_call(office, "r")
