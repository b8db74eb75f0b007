#!/usr/bin/env python3
"""Tests how a call reads real files and terminals, and what it leaves for their next reader."""
import itertools
import os
import pty
import signal
import tempfile

from harness import ask_together, eventually, expect_endings, finish, keep_load_apart, test

keep_load_apart()


def expect_fallback_with_request(office, seconds):
    office.serve("rough", "cat")
    office.serve("claim", "fcall call estimate --spare 300ms || fcall call rough")
    results = ask_together(office, (0, "claim", "1500ms", b"bumper"))
    expect_endings(results, [(0, b"bumper", seconds)])


@test
def a_fallback_gets_the_request_after_a_timeout(office):
    office.serve("estimate", "sleep 20")
    expect_fallback_with_request(office, 1.2)


@test
def a_fallback_gets_the_request_after_a_failure(office):
    office.serve("estimate", "exit 1")
    expect_fallback_with_request(office, 0)


@test
def a_fallback_gets_the_request_after_a_refusal_in_the_queue(office):
    office.serve("estimate=500ms busy", "echo $$ > pid; sleep 20")
    office.start("call", "busy")
    office.wait_for_pid("pid")
    expect_fallback_with_request(office, 0.7)


@test
def only_an_answer_or_a_pipe_uses_up_the_input(office):
    office.serve("bad", "exit 1")
    office.serve("good", "cat")
    answers = {
        "read x; fcall call bad || fcall call good": b"b\n",
        "fcall call good > /dev/null; cat": b"",
        "cat | { fcall call bad || fcall call good; }": b"",
    }
    for number, (script, answer) in enumerate(answers.items()):
        office.serve(f"s{number}", script)
        assert office.ask(f"s{number}", "10s", within=5, input=b"a\nb\n")[:2] == (0, answer), script

    office.write("in", "a\nb\n")
    assert office.shell("{ fcall call bad || fcall call good; } < in") == b"a\nb\n"


def inputs(office):
    """Yields each kind of file at each kind of position, with that position and what's after it."""

    def named(flags):
        return os.open(office.path("in"), flags)

    def removed():
        with tempfile.TemporaryFile(dir=office.home) as file:
            return os.dup(file.fileno())

    kinds = [lambda: named(os.O_RDONLY), lambda: named(os.O_RDWR | os.O_APPEND), removed]
    kinds.append(lambda: os.memfd_create("in"))
    office.write("in", "")
    for kind, (size, at) in itertools.product(kinds, [(9, 0), (9, 9), (200_000, 0), (200_000, 7)]):
        fd, contents = kind(), os.urandom(size)
        with open(f"/proc/self/fd/{fd}", "wb") as file:
            file.write(contents)
        os.lseek(fd, at, os.SEEK_SET)
        yield fd, at, contents[at:]
        os.close(fd)


def position(fd):
    return os.lseek(fd, 0, os.SEEK_CUR)


@test
def an_answered_call_gets_the_rest_of_any_file_and_uses_it_up(office):
    office.serve("echo", "cat")
    for fd, at, rest in inputs(office):
        assert finish(office.start("call", "echo", stdin=fd)).stdout == rest
        assert position(fd) == at + len(rest)


@test
def a_call_that_is_not_answered_leaves_any_file_where_it_was(office):
    office.serve("s slow=1h", """case $FCALL_SERVICE$(cat how) in
        sfail) exit 1;; scrash) kill -9 $$;; *) echo $FCALL_CALL > call; exec sleep 100;; esac""")

    def expect_left(code, *arguments, meanwhile=lambda _: None):
        for fd, at, _ in inputs(office):
            caller = office.start("call", *arguments, stdin=fd)
            meanwhile(caller)
            assert (finish(caller).returncode, position(fd)) == (code, at), (code, arguments, at)

    def signal_it(kind, process):
        eventually(lambda: office.read("call"))
        os.remove(office.path("call"))
        process.send_signal(kind)

    for how in "fail", "crash":
        office.write("how", how)
        expect_left(1, "s")
    office.write("how", "hang")
    expect_left(3, "unoffered")
    expect_left(9, "slow")
    for kind, code in (signal.SIGTERM, 6), (signal.SIGINT, -2), (signal.SIGKILL, -9):
        expect_left(code, "s", meanwhile=lambda caller: signal_it(kind, caller))

    def replace_worker(_):
        signal_it(signal.SIGKILL, workers.pop())
        workers.append(office.serve("lost", "echo > call; exec sleep 100"))

    workers = [office.serve("lost", "echo > call; exec sleep 100")]
    expect_left(7, "lost", meanwhile=replace_worker)

    # These are made as if by a script that's running, and then by one that has ended.
    parent = office.start("call", "s")
    office.env["FCALL_CALL"] = eventually(lambda: office.read("call").strip())
    expect_left(4, "s")
    expect_left(9, "lost", "--spare", "1h")
    for limit in "1us", "50ms":
        expect_left(5, "lost", "--timeout", limit)
    parent.terminate()
    parent.wait()
    expect_left(6, "lost")


@test
def what_is_added_to_a_file_during_a_call_is_left_for_the_next_reader(office):
    office.serve("s", "cat; echo later >> in")
    for skip, rest in ("", b"a\nb\n"), ("read x;", b"b\n"):
        office.write("in", "a\nb\n")
        assert office.shell(f"{{ {skip} fcall call s; echo; cat; }} < in") == rest + b"\nlater\n"


@test
def a_call_uses_up_its_input_file_once_it_has_begun_to_print(office):
    office.serve("good", "cat")
    office.serve("bad", "exit 1")
    office.write("in", "1\n2\n")
    unsaved_report = "{ fcall call good --report missing/r; echo $?; cat; } < in"
    assert office.shell(unsaved_report) == b"1\n2\n8\n"
    for service, printed in ("bad", b"got 1\ngot 2\n"), ("good", b"got 1\n2\n"):
        loop = f"while read n; do echo got $n; fcall call {service}; done < in"
        assert office.shell(loop) == printed, service


@test
def input_that_cannot_be_read_runs_no_script(office):
    office.serve("s", "echo >> ran; wc -c")
    for redirection in "<&-", "< .":
        assert office.shell(f"fcall call s {redirection}; echo $?") == b"8\n", redirection
    eventually(lambda: not office.chains_and_tickets())
    assert office.read("ran") == ""


@test
def a_terminal_is_an_empty_request(office):
    office.serve("s", "echo >> ran; wc -c")
    keyboard, terminal = pty.openpty()
    os.write(keyboard, b"typed\n")
    result = finish(office.start("call", "s", stdin=terminal))
    assert (result.returncode, result.stdout) == (0, b"0\n"), result
