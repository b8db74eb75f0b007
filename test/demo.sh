#!/bin/sh
# Runs the demo with the built program, $PROGRAM.
set -eu

mkdir bin
ln -s "$PROGRAM" bin/fcall
PATH="$PWD/bin:$PATH" "$(dirname "$0")/../demo/run" > out 2> err

diff - out <<END
== P-100 bumper
pay 690
== P-999 bumper
exit code 1
== P-200 bumper
exit code 1
== P-100 tailfin
refer to an adjuster
END

grep -q '^policy P-999 has lapsed$' err
grep -q '^    claim .* refused, since every worker for it is waiting among its ancestors$' err
grep -q '^    parts .* timed out$' err
