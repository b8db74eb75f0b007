#!/usr/bin/env python3
"""Tests that a worker which is asked once to stop finishes its calls, however many signals come."""
import os
import pty
import signal
import time

from harness import eventually, expect, finish, is_running, keep_load_apart, test

keep_load_apart()

SCRIPT = "echo $$ > pid; sleep 2; echo ok"


def start_call(office):
    caller = office.start("call", "s")
    office.wait_for_pid("pid")
    time.sleep(0.3)
    return caller


def terminate_twice(office, gap):
    worker = office.serve("s", SCRIPT)
    caller = start_call(office)
    worker.terminate()
    time.sleep(gap)
    worker.terminate()
    result = finish(caller)
    assert worker.wait(1) == 0
    return result


@test
def two_signals_at_almost_the_same_time_count_as_one(office):
    assert terminate_twice(office, 0.02).stdout == b"ok\n"


@test
def a_later_signal_makes_a_worker_give_its_call_up(office):
    expect(terminate_twice(office, 0.5), 7, "its worker was lost")


@test
def an_idle_worker_exits_with_0_however_many_signals_come_as_it_does(office):
    for _ in range(20):
        worker = office.serve("s", SCRIPT)
        started = time.monotonic()
        while worker.poll() is None and time.monotonic() < started + 0.1:
            worker.terminate()
        assert worker.wait(1) == 0


def stop_in_terminal(office, prefix, stop):
    """Runs a worker in the foreground of an interactive bash, and has `stop` use its terminal."""
    shell, terminal = pty.fork()
    if shell == 0:
        os.chdir(office.home)
        for kind in signal.SIGINT, signal.SIGHUP:
            signal.signal(kind, signal.SIG_DFL)
        os.execvpe("bash", ["bash", "--norc", "-i"], office.env | {"HISTFILE": "/dev/null"})

    try:
        os.write(terminal, f"{prefix} fcall serve --offer s sh -c '{SCRIPT}'\n".encode())
        worker = int(eventually(lambda: office.run("workers").stdout).split(b"-")[0])
        caller = start_call(office)
        stop(terminal)
        assert finish(caller).stdout == b"ok\n"
        eventually(lambda: not is_running(worker), seconds=1)
    finally:
        os.kill(shell, signal.SIGKILL)
        os.waitpid(shell, 0)


@test
def closing_a_workers_terminal_lets_it_finish(office):
    stop_in_terminal(office, "", os.close)


@test
def one_ctrl_c_lets_a_worker_under_timeout_finish(office):
    stop_in_terminal(office, "timeout 20", lambda terminal: os.write(terminal, b"\x03"))
