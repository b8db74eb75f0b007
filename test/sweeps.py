#!/usr/bin/env python3
"""Tests `fcall sweep`. batches.py has the large chains that it's started for."""
import os
import time

from harness import finish, keep_load_apart, test

keep_load_apart()


@test
def a_sweep_only_removes_the_chains_that_nobody_is_using(office):
    office.serve("s", "sleep 1; echo ok")
    started = time.monotonic()
    caller = office.start("call", "s")
    time.sleep(0.3)
    mine, abandoned = office.path("shared/chains/mine"), office.path("shared/chains/" + "1" * 30)
    for folder in mine, abandoned:
        os.mkdir(folder)

    result = office.run("sweep")
    assert (result.returncode, result.stdout, result.stderr) == (0, b"", ""), result
    assert os.path.isdir(mine) and not os.path.exists(abandoned)
    assert finish(caller).stdout == b"ok\n" and 1 <= time.monotonic() - started < 1.3
