#!/usr/bin/env python3
"""Tests which calls print a tree and save a report."""
import os

from harness import test


@test
def an_answer_that_cannot_be_printed_has_no_tree_or_report(office):
    office.serve("s", "seq 100000")
    script = "{ fcall call s --report r 2> errors; echo $? > code; } | head -1"
    assert office.shell(script) == b"1\n" and office.read("code") == "8\n"
    [line] = office.read("errors").splitlines()
    assert line.startswith("fcall: ") and not os.path.exists(office.path("r")), line


@test
def a_scripts_call_has_its_own_part_of_the_tree(office):
    office.serve("a", "sleep 0.2; fcall call b --tree on --report inner")
    office.serve("b", "fcall call c")
    office.serve("c", "echo ok")
    result, outer = office.call_with_report("a", "--tree", "off", report="outer")
    assert result.stdout == b"ok\n", result
    assert [row[:4] for row in result.stderr.splitlines()] == ["call", "b   ", "  c "], result

    def fields(tree, *names):
        return [tuple(span[name] for name in names) for span in tree]

    inner = office.read_report("inner")
    assert fields(inner, "service", "depth") == [("b", 0), ("c", 1)], inner
    assert fields(outer, "service", "depth") == [("a", 0), ("b", 1), ("c", 2)], outer
    assert inner[0]["start_ms"] == 0 and outer[1]["start_ms"] >= 200, (inner, outer)
    assert fields(inner, "call", "times_ms") == fields(outer[1:], "call", "times_ms")
