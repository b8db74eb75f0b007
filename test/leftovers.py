#!/usr/bin/env python3
"""Tests what becomes of a call whose script leaves processes running."""
import concurrent.futures
import itertools

from harness import eventually, finish, is_running, keep_load_apart, test

keep_load_apart()

STUBBORN = "(trap '' TERM; exec sleep 100) > /dev/null & echo $! > pid"


def expect_gone(office, seconds, name="pid"):
    pid = office.wait_for_pid(name)
    eventually(lambda: not is_running(pid), seconds)


@test
def an_answer_just_before_the_deadline_stands(office):
    office.serve("s", "sleep 100 > /dev/null & echo $! > pid; sleep 0.85; echo ok")
    assert office.ask("s", "1s", within=1.5) == (0, b"ok\n", "")
    expect_gone(office, 1)


@test
def an_answer_does_not_wait_for_a_leftover_that_ignores_sigterm(office):
    office.serve("s", f"{STUBBORN}; echo ok")
    for timeout in "1s", "5s":
        assert office.ask("s", timeout, within=0.9) == (0, b"ok\n", "")
        expect_gone(office, 3)


@test
def a_failure_does_not_wait_for_a_leftover_that_ignores_sigterm(office):
    office.serve("s", f"{STUBBORN}; exit 3")
    assert office.ask("s", "1s", within=0.9) == (1, b"", "fcall: s: failed with exit code 3\n")


@test
def a_leftovers_prompt_errors_are_passed_on(office):
    office.serve("s", "(sleep 0.1; echo late >&2) > /dev/null & echo ok")
    assert office.ask("s", "5s", within=0.9) == (0, b"ok\n", "late\n")


# How a script can end, and the exit code, answer and last words that its caller then gets.
ENDINGS = {
    "exit 0": (0, b"ok\n", ""),
    "exit 3": (1, b"", "fcall: {}: failed with exit code 3\n"),
    "kill -9 $$": (1, b"", "fcall: {}: killed by signal 9\n"),
}

# These ignore SIGTERM or don't. They keep the errors open or not, leave the group, stop, or print.
LEFTOVERS = [
    f"({trap} {body})"
    for trap in ("", "trap '' TERM;")
    for body in (
        "exec sleep 100",
        "exec sleep 100 2>&-",
        "exec setsid sleep 100",
        "exec sh -c 'kill -STOP $$'",
        "while :; do echo more; echo more >&2; sleep 0.05 & wait; done",
    )
]

# A script ends at once, or with less time to spare than its leftovers get.
PACES = {":": ("5s", 0.9), "sleep $((FCALL_REMAINING_MS - 180))e-3": ("700ms", 1.2)}


@test
def whatever_a_script_leaves_running_its_caller_gets_its_outcome_in_time(office):
    cases = list(itertools.product(ENDINGS, LEFTOVERS, PACES))
    for n, (ending, leftover, pace) in enumerate(cases):
        # A script that fails has no answer, so its leftovers may keep the output too.
        redirect = "> /dev/null" if ending == "exit 0" else ""
        office.serve(f"s{n}", f"""
            {leftover} {redirect} & echo $! > pid{n}
            {pace}; echo ok; echo own >&2; {ending}""")

    def check(n):
        ending, _, pace = cases[n]
        code, answer, errors = office.ask(f"s{n}", *PACES[pace])
        right_code, right_answer, last_words = ENDINGS[ending]
        got = code, answer, errors.replace("more\n", "")
        assert got == (right_code, right_answer, "own\n" + last_words.format(f"s{n}")), cases[n]

    with concurrent.futures.ThreadPoolExecutor(4) as pool:
        list(pool.map(check, range(len(cases))))
    for n in range(len(cases)):
        expect_gone(office, 3, f"pid{n}")


@test
def nothing_that_happens_while_leftovers_are_waited_for_changes_the_outcome(office):
    mishaps = [("KILL", "worker"), ("STOP", "worker"), ("TERM", "caller")]
    for n, (kind, victim) in enumerate(mishaps):
        worker = office.serve(f"s{n}", f"""
            (sleep 0.15; kill -{kind} $(cat {victim}); sleep 100) > /dev/null & echo ok""")
        caller = office.start("call", f"s{n}", "-t", "1s", "--report", "tree.json")
        office.write("worker", str(worker.pid))
        office.write("caller", str(caller.pid))
        caller.wait(2)
        assert office.read_report()[0]["outcome"] == "answered", (kind, victim)


@test
def a_leftover_has_its_time_to_finish_and_to_clean_up_though_the_call_is_over(office):
    office.serve("s", """
        (
            trap 'echo term >> steps; sleep 1; seq 50000 >&2 && echo cleaned >> steps' TERM
            sleep 0.17; echo finished >> steps
            while :; do sleep 0.05 & wait; done
        ) > /dev/null &
        echo $! > pid; echo ok""")
    assert office.ask("s", "150ms", within=0.9) == (0, b"ok\n", "")
    expect_gone(office, 3)
    assert office.read("steps").split() == ["finished", "term", "cleaned"]


@test
def a_quick_call_that_is_left_in_the_background_is_still_served(office):
    office.serve("note", "echo noted")
    office.serve("s", "(sleep 0.05; fcall call note) >&2 & echo ok")
    assert office.ask("s", "5s", within=0.9) == (0, b"ok\n", "noted\n")


@test
def a_worker_that_is_told_to_stop_withdraws_at_once_but_sees_its_leftovers_out(office):
    worker = office.serve("s", f"{STUBBORN}; echo ok")
    assert office.ask("s", "5s", within=0.9) == (0, b"ok\n", "")
    worker.terminate()
    eventually(lambda: not office.run("workers").stdout, 1)
    assert is_running(office.wait_for_pid("pid"))
    assert worker.wait(5) == 0 and not is_running(office.wait_for_pid("pid"))


TIMED_OUT = "fcall: s: timed out\n"
HELD = "fcall: s: timed out: the script exited, but a process that it left still holds its output\n"


@test
def a_timeout_says_when_a_leftover_held_the_answer_open(office):
    office.serve("s", "sleep 100 & echo ok")
    assert office.ask("s", "1s", within=1.5) == (5, b"", HELD)


@test
def a_slow_scripts_timeout_is_not_put_down_to_a_leftover(office):
    office.serve("s", "sleep 100 & sleep 100")
    assert office.ask("s", "1s", within=1.5) == (5, b"", TIMED_OUT)


@test
def a_leftover_is_blamed_exactly_when_nothing_else_kept_the_answer_back(office):
    cases = {
        "yes & exit 0": HELD,
        "setsid sleep 100 2>&- & exit 0": HELD,
        "sleep 100 & sleep 0.35": HELD,
        "sleep 0.6 & echo ok": HELD,
        "exec >&-; sleep 100": TIMED_OUT,
        "trap 'exit 0' TERM; (trap '' TERM; sleep 100) & wait": TIMED_OUT,
        "sleep 100 & exit 3": "fcall: s: failed with exit code 3\n",
        "sleep 0.2 & exit 0": "",
        "(sleep 0.2; kill $(cat caller); sleep 100) & exit 0": "fcall: s: canceled\n",
        # Nothing holds the output here, but nobody is there to see it end.
        "kill -STOP $(cat worker); echo ok": TIMED_OUT,
    }
    for script, message in cases.items():
        worker = office.serve("s", script)
        office.write("worker", str(worker.pid))
        caller = office.start("call", "s", "-t", "500ms", "--tree", "off")
        office.write("caller", str(caller.pid))
        assert finish(caller).stderr == message, script
        worker.kill()
        worker.wait()


@test
def the_tree_and_the_report_only_say_timed_out_when_a_leftover_held_the_answer(office):
    office.serve("s", "sleep 100 & echo ok")
    result, tree = office.call_with_report("s", "-t", "500ms")
    assert result.stderr.endswith("  timed out\n" + HELD), result
    assert tree[0]["outcome"] == "timed_out"
