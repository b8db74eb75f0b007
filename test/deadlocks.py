#!/usr/bin/env python3
"""Times deadlocks of up to hundreds of calls, and the calls that are made beside them."""
import time

from crowds import finish_calls, start_calls
from harness import ask_together, ended, keep_load_apart, made, since_boot, test, test_each

keep_load_apart()


def start_workers(office, workers, jobs, calls_each):
    script = f"""[ $FCALL_SERVICE = inner ] && exec echo ok
        sleep 1; for i in $(seq {calls_each}); do fcall call inner < /dev/null & done; wait"""
    for _ in range(workers):
        office.serve("outer inner", script, jobs=jobs)


def expect_broken(office, workers, jobs):
    start_workers(office, workers, jobs, 20)
    scripts, refused = finish_calls(office, start_calls(office, 64), 20)
    formed = max(min(map(made, calls)) for calls in scripts)
    assert [len(calls) for calls in refused] == [20]
    took = max(map(ended, refused[0])) - formed
    assert took < 2.5, took
    print(f"broken in {took:.1f}s:", end=" ")


def expect_served(office, workers, jobs):
    start_workers(office, workers, jobs, 20)
    assert finish_calls(office, start_calls(office, 63), 20)[1] == []


@test
def a_deadlock_is_broken_though_a_deadline_would_have_ended_it(office):
    script = """case $FCALL_SERVICE in
        a) sleep 0.2; fcall call y --timeout 2s;;
        b) sleep 0.4; fcall call x; echo $?;;
        *) echo ok;; esac"""
    office.serve("a x", script)
    office.serve("b y", script)
    a, b = ask_together(office, (0, "a", "60s"), (0, "b", "60s"))
    assert a[:2] == (0, b"ok\n") and b[:2] == (0, b"4\n") and max(a[3], b[3]) < 1, (a, b)


@test
def a_deadlock_of_64_workers_and_1280_calls_is_broken(office):
    expect_broken(office, 64, 1)


@test
def a_deadlock_of_64_places_and_1280_calls_is_broken(office):
    expect_broken(office, 1, 64)


@test
def the_one_free_worker_serves_a_long_queue(office):
    expect_served(office, 64, 1)


@test
def the_one_free_place_serves_a_long_queue(office):
    expect_served(office, 1, 64)


@test
def an_unrelated_call_is_answered_beside_a_deadlock(office):
    start_workers(office, 64, 1, 10)
    office.serve("ping", "echo pong")
    office.serve("other", "fcall call ping; sleep 0.5; echo done")
    started = time.monotonic()
    callers = start_calls(office, 64)
    time.sleep(max(0, started + 2 - time.monotonic()))
    assert office.ask("other", "3s", within=3) == (0, b"pong\ndone\n", "")
    finish_calls(office, callers, 10)


@test_each(1.0, 1.25, 1.5, 1.75, 2.0, 3.0)
def no_call_is_refused_once_a_free_worker_has_come(office, moment):
    start_workers(office, 1, 64, 10)
    started = time.monotonic()
    callers = start_calls(office, 64)
    time.sleep(max(0, started + moment - time.monotonic()))
    office.serve("inner", "echo ok")
    listed = since_boot()
    _, refused = finish_calls(office, callers, 10)
    assert len(refused) <= 1, len(refused)
    assert all(ended(span) < listed + 0.25 for calls in refused for span in calls)
