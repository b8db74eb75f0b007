#!/usr/bin/env python3
"""Takes over a minute. Run it as `stet build && PROGRAM=tmp/main slow/frozen_in_grace.py`."""
import os
import signal
import sys

sys.path.insert(0, os.path.join(os.path.dirname(__file__), "../test"))
from harness import eventually, is_running, test


# Once a worker has sent SIGTERM, it's the one that counts the grace period. Without it, the process
# tree's own limit of 60s applies.
@test
def a_script_is_killed_though_its_worker_freezes_in_the_grace_period(office):
    script = "trap 'echo > warned' TERM; echo $$ > pid; while :; do sleep 0.05; done"
    worker = office.serve("stubborn", script)
    caller = office.start("call", "stubborn")
    pid = office.wait_for_pid("pid")
    caller.terminate()
    eventually(lambda: office.read("warned"))
    worker.send_signal(signal.SIGSTOP)
    eventually(lambda: not is_running(pid), seconds=65)
