"""Helpers for the scripts that have many chains call `outer` at once."""
from harness import finish


def start_calls(office, count):
    return [
        office.start("call", "outer", "-t", "20s", "--tree", "off", "--report", f"r{number}")
        for number in range(count)
    ]


def finish_calls(office, callers, calls_each):
    """Returns the calls that each script made, and those that were refused, by script."""
    assert [finish(caller).returncode for caller in callers] == [0] * len(callers)
    scripts = [office.read_report(f"r{number}")[1:] for number in range(len(callers))]
    assert all(len(calls) == calls_each for calls in scripts)
    assert {span["outcome"] for calls in scripts for span in calls} <= {"answered", "deadlock"}
    refused = [[span for span in calls if span["outcome"] == "deadlock"] for calls in scripts]
    return scripts, [calls for calls in refused if calls]
