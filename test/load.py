#!/usr/bin/env python3
"""Runs many real callers and workers at once, and the largest inputs."""
import collections
import concurrent.futures
import os
import random
import re
import signal
import threading

from harness import eventually, expect, finish, keep_load_apart, test

keep_load_apart()


@test
def amid_timeouts_and_kills_each_call_has_one_outcome_and_its_own_answer(office):
    scripts = {
        "claim": 'echo "$FCALL_CALL" >> runs; fcall call estimate',
        "estimate": 'echo "$FCALL_CALL" >> runs; sleep 0.01; cat',
    }
    workers = [(service, office.serve(service, scripts[service])) for service in list(scripts) * 4]
    replacing = threading.Lock()

    def replace_a_worker():
        with replacing:
            at = random.randrange(len(workers))
            service, worker = workers[at]
            workers[at] = service, office.serve(service, scripts[service])
            worker.send_signal(random.choice([signal.SIGKILL, signal.SIGTERM]))

    def call(number):
        if number % 15 == 0:
            replace_a_worker()
        limit = "60s" if number % 2 else f"{random.randint(1, 300)}ms"
        request = b"%d" % number
        return office.call_with_report("claim", "-t", limit, report=f"r{number}", input=request)

    with concurrent.futures.ThreadPoolExecutor(12) as pool:
        results = list(pool.map(call, range(600)))

    runs = collections.Counter(line.split(".")[1] for line in office.read("runs").split())
    logged = dict(re.findall(r"\.([0-9a-f]{30}): (.*)", office.read("log")))
    assert max(runs.values()) == 1
    for number, (result, tree) in enumerate(results):
        assert result.stdout == (b"%d" % number if result.returncode == 0 else b""), result
        assert result.returncode in ((0, 1, 7) if number % 2 else (0, 1, 5, 7)), result
        rows = result.stderr.splitlines()
        for span in tree:
            # The worker, unless it was killed, saw the same outcome as the caller.
            if span["call"] in logged:
                row = next(row for row in rows if row.strip().startswith(span["service"]))
                assert row.endswith(logged[span["call"]]), (row, logged[span["call"]])

    # Of the 300 calls that had plenty of time, each of the 40 lost workers can spoil only one.
    assert sum(result.returncode == 0 for result, _ in results[1::2]) >= 260
    eventually(lambda: not office.chains_and_tickets())


@test
def a_chain_goes_as_deep_as_it_has_workers(office):
    for _ in range(50):
        office.serve("dig", "fcall call dig")
    result, tree = office.call_with_report("dig")
    expect(result, 1, "waiting among its ancestors")
    assert [span["depth"] for span in tree] == list(range(51))
    assert tree[-1]["outcome"] == "cycle"


@test
def a_script_makes_hundreds_of_calls_at_once(office):
    office.serve("fan", "for n in $(seq 300); do echo $n | fcall call echo & done; wait")
    for _ in range(4):
        office.serve("echo", "cat")
    result, tree = office.call_with_report("fan")
    assert sorted(map(int, result.stdout.split())) == list(range(1, 301))
    assert len(tree) == 301 and all(span["outcome"] == "answered" for span in tree)


@test
def a_ring_of_workers_is_broken_by_one_refusal(office):
    size = 8
    for n in range(size):
        office.serve(f"s{n}", f"""
            [ -n "$FCALL_ANCESTRY" ] && exit
            echo >> ready
            until [ $(wc -l < ready) = {size} ]; do sleep 0.01; done
            fcall call s{(n + 1) % size}""")
    callers = [office.start("call", f"s{n}") for n in range(size)]
    results = sorted((finish(caller) for caller in callers), key=lambda result: result.returncode)
    assert [result.returncode for result in results] == [0] * (size - 1) + [1], results
    expect(results[-1], 1, "workers all waiting on each other")


@test
def a_large_request_and_answer_arrive_whole(office):
    office.serve("echo", "cat")
    request = os.urandom(1 << 20) * 100
    assert office.run("call", "echo", input=request).stdout == request
