#!/bin/sh
# Tests the command line of the built program, $PROGRAM. It runs in an empty folder.
set -eu

"$PROGRAM" --help | grep -q usage

code=0
"$PROGRAM" workers 2> err || code=$?
test "$code" = 2
grep -q FCALL_FOLDER err

workers=$("$PROGRAM" --folder shared workers)
test -z "$workers"
