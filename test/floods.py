#!/usr/bin/env python3
"""Tests the limit on a script's standard error."""
import contextlib
import itertools
import os
import random
import time

from harness import keep_load_apart, test

keep_load_apart()

MIB = 1 << 20


def cut_line(service):
    return f"fcall: {service}: standard error was cut after 1 MiB\n"


def stored_bytes(office):
    total = 0
    for folder, _, names in os.walk(office.path("shared")):
        for name in names:
            with contextlib.suppress(FileNotFoundError):
                total += os.path.getsize(os.path.join(folder, name))
    return total


@test
def only_the_first_mib_of_errors_is_passed_on(office):
    for size in MIB, MIB + 1, 50_000_000:
        office.serve(f"s{size}", f"head -c {size} /dev/zero | tr '\\0' x >&2; echo ok")
        ending = "" if size == MIB else "\n" + cut_line(f"s{size}")
        assert office.ask(f"s{size}", "60s", within=60) == (0, b"ok\n", "x" * MIB + ending), size


@test
def an_endless_flood_is_not_stored(office):
    office.serve("s", "yes retrying >&2")
    started = time.monotonic()
    with open(office.path("errors"), "wb") as errors:
        caller = office.start("call", "s", "--tree", "off", "-t", "1s", stderr=errors)
    while caller.poll() is None:
        assert stored_bytes(office) < 2 * MIB
        time.sleep(0.01)
    assert caller.returncode == 5 and time.monotonic() - started < 1.5
    kept = ("retrying\n" * MIB)[:MIB]
    assert office.read("errors") == f"{kept}\n{cut_line('s')}fcall: s: timed out\n"


@test
def a_caller_that_reads_a_megabyte_a_second_is_soon_back(office):
    office.serve("s", "while :; do echo retrying >&2; done")
    started = time.monotonic()
    caller = office.start("call", "s", "--tree", "off", "-t", "1s")
    while caller.stderr.read(50_000):
        time.sleep(0.05)
        assert time.monotonic() - started < 3
    assert caller.wait() == 5


def passed_on(printed, service):
    """Returns what a caller prints of its script's errors."""
    if len(printed) <= MIB:
        return printed
    return printed[:MIB].removesuffix("\n") + "\n" + cut_line(service)


# Who prints the errors, and whether they first go through a call of their own.
SOURCES = {
    "cat text >&2": False,
    "dd if=text bs=$(cat piece) status=none >&2": False,
    "(sleep 0.02; cat text >&2) > /dev/null &": False,
    "fcall call inner": True,
}

# How the script then ends, and the exit code, answer and last words that its caller gets.
ENDINGS = {
    "echo ok": (0, b"ok\n", ""),
    "exit 3": (1, b"", "fcall: s: failed with exit code 3\n"),
    "sleep 100": (5, b"", "fcall: s: timed out\n"),
}


@test
def however_errors_come_the_first_mib_is_kept_and_nothing_else_changes(office):
    office.serve("s", ". ./script")
    office.serve("inner", "cat text >&2")
    draw = random.Random(1)
    sizes = [MIB - 1, MIB, MIB + 1, 5 * MIB]
    for source, size, last_kept in itertools.product(SOURCES, sizes, "x\n"):
        numbers = "".join(f"{draw.random()}\n" for _ in range(99))
        text = (numbers * (size // len(numbers) + 1))[:size]
        text = (text[: MIB - 1] + last_kept + text[MIB:])[:size]
        ending = draw.choice(list(ENDINGS))
        office.write("text", text)
        office.write("piece", str(draw.randint(100, 100_000)))
        office.write("script", f"{source}\n{ending}")

        code, answer, last_words = ENDINGS[ending]
        errors = passed_on(passed_on(text, "inner") if SOURCES[source] else text, "s")
        got = office.ask("s", "500ms" if code == 5 else "60s", within=5)
        assert got == (code, answer, errors + last_words), (source, size, last_kept, ending)


@test
def no_byte_past_the_limit_is_stored_and_an_answer_has_no_limit(office):
    office.serve("s", """
        head -c 9000000 /dev/zero >&2; head -c 9000000 /dev/zero
        wc -c < "$FCALL_FOLDER/chains/$(echo $FCALL_CALL | tr . /)/errors" """)
    assert office.ask("s", "60s", within=60)[:2] == (0, bytes(9_000_000) + b"%d\n" % MIB)
