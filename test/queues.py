#!/usr/bin/env python3
"""Tests that queued calls take little work, and that their callers are still woken in time."""
import glob
import os
import signal
import time

from crowds import finish_calls, start_calls
from harness import count_reads, eventually, finish, keep_load_apart, test, test_each

keep_load_apart()


def expect_little_work(office, workers, jobs, calls_each):
    """Counts the reads of a second, while every script waits for calls to a frozen worker."""
    script = f"""for i in $(seq {calls_each}); do fcall call inner & echo $! >> pids; done; wait"""
    busy = [office.serve("outer", script, jobs=jobs).pid for _ in range(workers)]
    frozen = office.serve("inner", "true", jobs=4)
    frozen.send_signal(signal.SIGSTOP)
    callers = start_calls(office, workers * jobs)
    queued = workers * jobs * calls_each
    eventually(lambda: len(os.listdir(office.path("shared/queue"))) == queued)
    time.sleep(1)

    groups = busy, office.read("pids").split()
    started, before = time.monotonic(), [sum(map(count_reads, pids)) for pids in groups]
    time.sleep(1)
    reads = [sum(map(count_reads, pids)) - count for pids, count in zip(groups, before)]
    by_workers, by_callers = (count / (time.monotonic() - started) for count in reads)
    assert by_workers < 12 * queued + 150 * workers * jobs, by_workers
    assert by_callers < 10 * queued, by_callers
    frozen.send_signal(signal.SIGCONT)
    assert finish_calls(office, callers, calls_each)[1] == []


# However a queue is shared out, it causes a few reads for each call and each place, and not for
# each pair of them.
@test_each((1, 1, 400), (1, 20, 20), (5, 4, 20), (40, 1, 10))
def the_work_of_a_queue_is_in_proportion_to_its_length(office, shape):
    expect_little_work(office, *shape)


@test
def a_caller_that_has_queued_for_long_is_answered_soon_with_or_without_its_pager(office):
    worker = office.serve("s", "echo ok")
    for delay, is_lost in (0.55, False), (0.62, False), (0.69, False), (0.55, True):
        worker.send_signal(signal.SIGSTOP)
        caller = office.start("call", "s")
        time.sleep(delay)
        if is_lost:
            os.remove(*glob.glob(office.path("shared/chains/*/*/pager")))
        continued = time.monotonic()
        worker.send_signal(signal.SIGCONT)
        assert finish(caller).stdout == b"ok\n"
        assert time.monotonic() - continued < (0.35 if is_lost else 0.15)
        eventually(lambda: not office.chains_and_tickets())


@test
def a_scripts_queued_call_soon_learns_that_its_last_worker_has_gone(office):
    parent = office.serve("outer", "fcall call s; echo $? > code")
    for delay, is_frozen, within in (0.3, False, 0.4), (1.1, False, 0.4), (1.1, True, 1.15):
        worker = office.serve("s", "true")
        worker.send_signal(signal.SIGSTOP)
        office.write("code", "")
        caller = office.start("call", "outer")
        time.sleep(delay)
        if is_frozen:
            parent.send_signal(signal.SIGSTOP)
        worker.kill()
        assert eventually(lambda: office.read("code"), seconds=within) == "3\n"
        parent.send_signal(signal.SIGCONT)
        finish(caller)
