#!/bin/sh
# Runs README.md's example as it's shown there, with the built program, $PROGRAM.
set -eu

mkdir bin
ln -s "$PROGRAM" bin/fcall
sed -n '/^```sh$/,/^```$/p' "$(dirname "$0")/../README.md" | grep -v '^```' > example
TMPDIR=$PWD PATH="$PWD/bin:$PATH" sh -ec '. ./example; wait' > out 2> err

test "$(cat out)" = 940
test "$(wc -l < err)" = 3
grep -q '^estimate .* answered$' err
grep -q '^  price .* answered$' err
