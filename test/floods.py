#!/usr/bin/env python3
"""Tests the limit on a script's standard error."""
import contextlib
import os
import time

from harness import keep_load_apart, test

keep_load_apart()

MIB = 1 << 20


def cut_line(service):
    return f"fcall: {service}: standard error was cut after 1 MiB\n"


def stored_bytes(office):
    total = 0
    for folder, _, names in os.walk(office.path("shared")):
        for name in names:
            with contextlib.suppress(FileNotFoundError):
                total += os.path.getsize(os.path.join(folder, name))
    return total


@test
def only_the_first_mib_is_passed_on(office):
    for size in MIB, MIB + 1, 50_000_000:
        office.serve(f"s{size}", f"head -c {size} /dev/zero | tr '\\0' x >&2; echo ok")
        ending = "" if size == MIB else "\n" + cut_line(f"s{size}")
        assert office.ask(f"s{size}", "60s", within=60) == (0, b"ok\n", "x" * MIB + ending), size


@test
def an_endless_flood_is_not_stored(office):
    office.serve("s", "yes retrying >&2")
    started = time.monotonic()
    with open(office.path("errors"), "wb") as errors:
        caller = office.start("call", "s", "--tree", "off", "-t", "1s", stderr=errors)
    while caller.poll() is None:
        assert stored_bytes(office) < 2 * MIB
        time.sleep(0.01)
    assert caller.returncode == 5 and time.monotonic() - started < 1.5
    kept = ("retrying\n" * MIB)[:MIB]
    assert office.read("errors") == f"{kept}\n{cut_line('s')}fcall: s: timed out\n"


@test
def a_caller_that_reads_a_megabyte_a_second_is_soon_back(office):
    office.serve("s", "while :; do echo retrying >&2; done")
    started = time.monotonic()
    caller = office.start("call", "s", "--tree", "off", "-t", "1s")
    while caller.stderr.read(50_000):
        time.sleep(0.05)
        assert time.monotonic() - started < 3
    assert caller.wait() == 5
