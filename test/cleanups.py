#!/usr/bin/env python3
"""Tests what a script can still do to clean up, once its call is over."""
from harness import eventually, keep_load_apart, test

keep_load_apart()


@test
def a_canceled_script_can_only_make_a_call_that_starts_a_new_chain(office):
    office.serve("undo", "echo ok")
    office.serve("s", """
        trap 'fcall call undo; echo $? >> codes
            env -u FCALL_CALL fcall call undo; echo $? >> codes; exit' TERM
        sleep 20""")
    assert office.ask("s", "300ms", within=1)[0] == 5
    eventually(lambda: office.read("codes") == "6\n0\n", seconds=1)
