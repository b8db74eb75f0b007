#!/usr/bin/env python3
"""Tests what becomes of a call whose script leaves processes running."""
from harness import eventually, is_running, keep_load_apart, test

keep_load_apart()

STUBBORN = "(trap '' TERM; exec sleep 100) > /dev/null & echo $! > pid"


def expect_gone(office, seconds):
    pid = office.wait_for_pid("pid")
    eventually(lambda: not is_running(pid), seconds)


@test
def an_answer_just_before_the_deadline_stands(office):
    office.serve("s", "sleep 100 > /dev/null & echo $! > pid; sleep 0.85; echo ok")
    assert office.ask("s", "1s", within=1.5) == (0, b"ok\n", "")
    expect_gone(office, 1)


@test
def an_answer_does_not_wait_for_a_leftover_that_ignores_sigterm(office):
    office.serve("s", f"{STUBBORN}; echo ok")
    for timeout in "1s", "5s":
        assert office.ask("s", timeout, within=0.9) == (0, b"ok\n", "")
        expect_gone(office, 3)


@test
def nor_does_a_failure(office):
    office.serve("s", f"{STUBBORN}; exit 3")
    assert office.ask("s", "1s", within=0.9) == (1, b"", "fcall: s: failed with exit code 3\n")


@test
def a_leftovers_prompt_errors_are_passed_on(office):
    office.serve("s", "(sleep 0.1; echo late >&2) > /dev/null & echo ok")
    assert office.ask("s", "5s", within=0.9) == (0, b"ok\n", "late\n")
