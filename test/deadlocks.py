#!/usr/bin/env python3
"""Times deadlocks of hundreds of calls, and the calls that are made beside them."""
import glob
import json
import os
import signal
import time

from harness import count_reads, eventually, finish, keep_load_apart, test

keep_load_apart()


def start_workers(office, workers, jobs, calls_each):
    script = f"""[ $FCALL_SERVICE = inner ] && exec echo ok
        sleep 1; for i in $(seq {calls_each}); do fcall call inner < /dev/null & done; wait"""
    for _ in range(workers):
        office.serve("outer inner", script, jobs=jobs)


def start_calls(office, count):
    return [
        office.start("call", "outer", "-t", "20s", "--tree", "off", "--report", f"r{number}")
        for number in range(count)
    ]


def made(span):
    """A call's id begins with when it was made, as the time since boot."""
    return int(span["call"][:14], 16) / 1e6


def ended(span):
    return made(span) + span["times_ms"]["total"] / 1e3


def finish_calls(office, callers, calls_each):
    """Returns the calls that each script made, and those that were refused, by script."""
    assert [finish(caller).returncode for caller in callers] == [0] * len(callers)
    scripts = [json.loads(office.read(f"r{number}"))[1:] for number in range(len(callers))]
    assert all(len(calls) == calls_each for calls in scripts)
    assert {span["outcome"] for calls in scripts for span in calls} <= {"answered", "deadlock"}
    refused = [[span for span in calls if span["outcome"] == "deadlock"] for calls in scripts]
    return scripts, [calls for calls in refused if calls]


def expect_broken(office, workers, jobs):
    start_workers(office, workers, jobs, 20)
    scripts, refused = finish_calls(office, start_calls(office, 64), 20)
    formed = max(min(map(made, calls)) for calls in scripts)
    assert [len(calls) for calls in refused] == [20]
    took = max(map(ended, refused[0])) - formed
    assert took < 2.5, took
    print(f"broken in {took:.1f}s:", end=" ")


def expect_served(office, workers, jobs):
    start_workers(office, workers, jobs, 20)
    assert finish_calls(office, start_calls(office, 63), 20)[1] == []


@test
def a_deadlock_of_64_workers_and_1280_calls_is_broken(office):
    expect_broken(office, 64, 1)


@test
def so_is_one_of_a_worker_with_64_jobs(office):
    expect_broken(office, 1, 64)


@test
def the_one_free_worker_serves_a_long_queue(office):
    expect_served(office, 64, 1)


@test
def so_does_the_one_free_place(office):
    expect_served(office, 1, 64)


@test
def an_unrelated_call_is_answered_beside_a_deadlock(office):
    start_workers(office, 64, 1, 10)
    office.serve("ping", "echo pong")
    office.serve("other", "fcall call ping; sleep 0.5; echo done")
    started = time.monotonic()
    callers = start_calls(office, 64)
    time.sleep(max(0, started + 2 - time.monotonic()))
    assert office.ask("other", "3s", within=3) == (0, b"pong\ndone\n", "")
    finish_calls(office, callers, 10)


for moment in 1.0, 1.25, 1.5, 1.75, 2.0, 3.0:

    @test
    def no_call_is_refused_once_a_free_worker_has_come(office):
        start_workers(office, 1, 64, 10)
        started = time.monotonic()
        callers = start_calls(office, 64)
        time.sleep(max(0, started + moment - time.monotonic()))
        office.serve("inner", "echo ok")
        listed = time.clock_gettime(time.CLOCK_BOOTTIME)
        _, refused = finish_calls(office, callers, 10)
        assert len(refused) <= 1, len(refused)
        assert all(ended(span) < listed + 0.25 for calls in refused for span in calls)


def expect_little_work(office, workers, jobs, calls_each):
    """Counts the reads of a second, while every script waits for calls to a frozen worker."""
    script = f"""for i in $(seq {calls_each}); do fcall call inner & echo $! >> pids; done; wait"""
    busy = [office.serve("outer", script, jobs=jobs).pid for _ in range(workers)]
    frozen = office.serve("inner", "true", jobs=4)
    frozen.send_signal(signal.SIGSTOP)
    callers = start_calls(office, workers * jobs)
    queued = workers * jobs * calls_each
    eventually(lambda: len(os.listdir(office.path("shared/queue"))) == queued)
    time.sleep(1)

    groups = busy, office.read("pids").split()
    started, before = time.monotonic(), [sum(map(count_reads, pids)) for pids in groups]
    time.sleep(1)
    reads = [sum(map(count_reads, pids)) - count for pids, count in zip(groups, before)]
    by_workers, by_callers = (count / (time.monotonic() - started) for count in reads)
    assert by_workers < 12 * queued + 150 * workers * jobs, by_workers
    assert by_callers < 10 * queued, by_callers
    frozen.send_signal(signal.SIGCONT)
    assert finish_calls(office, callers, calls_each)[1] == []


# However a queue is shared out, it causes a few reads for each call and each place, and not for
# each pair of them.
for shape in (1, 1, 400), (1, 20, 20), (5, 4, 20), (40, 1, 10):

    @test
    def the_work_of_a_queue_is_in_proportion_to_its_length(office):
        expect_little_work(office, *shape)


@test
def a_caller_that_has_queued_for_long_is_woken_and_does_not_rely_on_that(office):
    worker = office.serve("s", "echo ok")
    for delay, is_lost in (0.55, False), (0.62, False), (0.69, False), (0.55, True):
        worker.send_signal(signal.SIGSTOP)
        caller = office.start("call", "s")
        time.sleep(delay)
        if is_lost:
            os.remove(*glob.glob(office.path("shared/chains/*/*/pager")))
        continued = time.monotonic()
        worker.send_signal(signal.SIGCONT)
        assert finish(caller).stdout == b"ok\n"
        assert time.monotonic() - continued < (0.35 if is_lost else 0.15)
        eventually(lambda: not office.leftovers())


@test
def a_scripts_queued_call_soon_learns_that_its_last_worker_has_gone(office):
    parent = office.serve("outer", "fcall call s; echo $? > code")
    for delay, is_frozen, within in (0.3, False, 0.4), (1.1, False, 0.4), (1.1, True, 1.15):
        worker = office.serve("s", "true")
        worker.send_signal(signal.SIGSTOP)
        office.write("code", "")
        caller = office.start("call", "outer")
        time.sleep(delay)
        if is_frozen:
            parent.send_signal(signal.SIGSTOP)
        worker.kill()
        assert eventually(lambda: office.read("code"), seconds=within) == "3\n"
        parent.send_signal(signal.SIGCONT)
        finish(caller)
