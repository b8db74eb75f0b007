#!/bin/sh
# Takes minutes. Run it as `stet build && PROGRAM=tmp/main slow/large_batches.sh`.
BATCH_SIZE=20000 exec "$(dirname "$0")/../test/batches.py"
