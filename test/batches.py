#!/usr/bin/env python3
"""Times how a call ends when it has thousands of calls below it."""
import os
import signal
import time

from harness import ended, eventually, keep_load_apart, since_boot, test

keep_load_apart()

# slow/large_batches.sh sets this to the most that's promised.
SIZE = int(os.environ.get("BATCH_SIZE", 2400))


def start_batch_workers(office):
    office.serve("item", "echo ok", jobs=4)
    office.serve("other batch", """
        [ $FCALL_SERVICE = other ] && exec echo ok
        for i in 1 2 3 4; do (while fcall call item > /dev/null; do :; done) & done
        wait; sleep 100""")


def run_timed(office, *arguments):
    started = time.monotonic()
    return office.run(*arguments), time.monotonic() - started


def expect_every_call(office, report):
    """Each call that a worker ran is in the report, once."""
    calls = [span["call"] for span in office.read_report(report)]
    ran = {line.split(".")[1][:30] for line in office.read("log").splitlines() if " item " in line}
    assert len(calls) == len(set(calls)) and ran and ran <= set(calls), (len(calls), len(ran))
    return len(calls)


def expect_free_worker_and_clean_folder(office):
    assert office.ask("other", "500ms", within=1) == (0, b"ok\n", "")
    eventually(lambda: not office.chains_and_tickets(), seconds=10)


@test
def a_batch_times_out_on_time_with_its_whole_tree(office):
    start_batch_workers(office)
    result, took = run_timed(office, "call", "batch", "--timeout", "8s", "--report", "r")
    assert result.returncode == 5 and took < 8.25, (result.returncode, took)
    expect_free_worker_and_clean_folder(office)
    assert result.stderr.count("\n  item ") + 1 == expect_every_call(office, "r")


@test
def a_batch_with_no_tree_times_out_on_time_and_holds_up_no_worker(office):
    start_batch_workers(office)
    assert office.ask("batch", "8s", within=8.25)[0] == 5
    expect_free_worker_and_clean_folder(office)


@test
def a_script_has_the_time_that_it_spared_from_a_batch(office):
    start_batch_workers(office)
    office.serve("claim", "fcall call batch --spare 300ms --report r || echo fallback")
    assert office.ask("claim", "8s", within=8)[:2] == (0, b"fallback\n")
    expect_free_worker_and_clean_folder(office)
    expect_every_call(office, "r")


# Each is a script that makes SIZE calls in all.
SHAPES = {
    "flat": f"repeat {SIZE} item",
    "in_parts": f"for _ in $(seq 4); do echo repeat {SIZE // 4 - 1} item | fcall call part & done",
    "in_pairs": f"repeat {SIZE // 2} pair",
    "deep": f"echo 'echo repeat {SIZE - 2} item | fcall call part' | fcall call part",
    "partly_queued": f"""
        repeat {SIZE - 200} item
        for _ in $(seq 200); do fcall call stalled > /dev/null 2>&1 & done
        until [ $(ls $FCALL_FOLDER/queue | wc -l) = 200 ]; do sleep 0.1; done
        echo > ready; read code < go; exit $code""",
}

PRELUDE = """repeat() {
    seq $1 | xargs -P 4 -I {} fcall call $2 > /dev/null
}
"""


def expect_prompt_end(office, shape, outcome, end):
    """Has `end` end a batch, given its caller and worker. With no outcome, returns the worker."""
    helpers = [
        office.serve("item", "true", jobs=4),
        office.serve("pair", "exec fcall call item", jobs=4),
        office.serve("part", PRELUDE + 'eval "$(cat)"', jobs=4),
    ]
    office.serve("stalled", "true").send_signal(signal.SIGSTOP)
    worker = office.serve("other batch", PRELUDE + f"""
        [ $FCALL_SERVICE = other ] && exec echo ok
        {SHAPES[shape]}
        wait; echo > ready; read code < go; exit $code""")
    os.mkfifo(office.path("go"))
    with open(office.path("tree"), "w") as tree:
        caller = office.start("call", "batch", "-t", "10m", "--report", "r", stderr=tree)
    eventually(lambda: office.read("ready"), seconds=300)
    for helper in helpers:
        helper.kill()
    end(caller, worker)
    caller.wait()
    exited = since_boot()
    if outcome is None:
        return worker

    first = office.read_report("r")[0]
    late = exited - ended(first)
    assert first["outcome"] == outcome and late < 0.25, (first, late)
    if worker.poll() is None:
        assert office.ask("other", "500ms", within=1) == (0, b"ok\n", "")
    assert expect_every_call(office, "r") == SIZE + 1
    assert office.read("tree").count("ms  ") == 5 * (SIZE + 1)
    eventually(lambda: not office.chains_and_tickets(), seconds=10 + SIZE / 2000)
    print(f"{late * 1000:.0f}ms after its outcome:", end=" ")


@test
def a_flat_batch_ends_on_time_when_its_worker_answers_and_exits(office):
    def end(_, worker):
        worker.terminate()
        office.write("go", "0\n")
        assert worker.wait(1) == 0

    expect_prompt_end(office, "flat", "answered", end)


@test
def a_batch_in_parts_ends_on_time_when_it_fails(office):
    expect_prompt_end(office, "in_parts", {"failed": 3}, lambda *_: office.write("go", "3\n"))


@test
def a_batch_of_pairs_ends_on_time_when_its_worker_is_lost(office):
    expect_prompt_end(office, "in_pairs", "worker_lost", lambda _, worker: worker.kill())


@test
def a_batch_ends_on_time_when_it_is_canceled_with_calls_still_queued(office):
    expect_prompt_end(office, "partly_queued", "canceled", lambda caller, _: caller.terminate())


@test
def a_deep_batch_whose_caller_is_lost_is_swept_without_holding_up_its_worker(office):
    worker = expect_prompt_end(office, "deep", None, lambda caller, _: caller.kill())
    assert office.ask("other", "250ms", within=1) == (0, b"ok\n", "")
    eventually(lambda: not office.chains_and_tickets(), seconds=10 + SIZE / 2000)

    # The worker was the last to leave the chain, and it has no process left to wait for.
    assert office.shell(f"grep -l '^PPid:.{worker.pid}$' /proc/[0-9]*/status") == b""
