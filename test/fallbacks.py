#!/usr/bin/env python3
"""Tests what a call leaves of its input for whatever reads it next, which takes real files."""
from harness import ask_together, expect_endings, keep_load_apart, test

keep_load_apart()


def expect_fallback_with_request(office, seconds):
    office.serve("rough", "cat")
    office.serve("claim", "fcall call estimate --spare 300ms || fcall call rough")
    results = ask_together(office, (0, "claim", "1500ms", b"bumper"))
    expect_endings(results, [(0, b"bumper", seconds)])


@test
def a_fallback_gets_the_request_after_a_timeout(office):
    office.serve("estimate", "sleep 20")
    expect_fallback_with_request(office, 1.2)


@test
def and_after_a_failure(office):
    office.serve("estimate", "exit 1")
    expect_fallback_with_request(office, 0)


@test
def and_after_a_refusal_in_the_queue(office):
    office.serve("estimate=500ms busy", "echo $$ > pid; sleep 20")
    office.start("call", "busy")
    office.wait_for_pid("pid")
    expect_fallback_with_request(office, 0.7)


@test
def only_an_answer_or_a_pipe_uses_up_the_input(office):
    office.serve("bad", "exit 1")
    office.serve("good", "cat")
    answers = {
        "read x; fcall call bad || fcall call good": b"b\n",
        "fcall call good > /dev/null; cat": b"",
        "cat | { fcall call bad || fcall call good; }": b"",
    }
    for number, (script, answer) in enumerate(answers.items()):
        office.serve(f"s{number}", script)
        assert office.ask(f"s{number}", "10s", within=5, input=b"a\nb\n")[:2] == (0, answer), script

    office.write("in", "a\nb\n")
    assert office.shell("{ fcall call bad || fcall call good; } < in") == b"a\nb\n"
