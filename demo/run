#!/bin/sh
# Starts a worker for each of an insurer's scripts, and makes four claims. fcall has to be on PATH.
set -e
demo=$(dirname "$0")
FCALL_FOLDER=$(mktemp -d)
export FCALL_FOLDER

workers=
trap 'kill $workers; wait; rm -r "$FCALL_FOLDER"' EXIT
trap exit INT TERM
for offer in claim coverage estimate=400ms parts; do
  fcall serve --offer "$offer" "$demo/${offer%=*}" 2>> "$FCALL_FOLDER/log" &
  workers="$workers $!"
done

until [ "$(fcall workers | wc -l)" = 4 ]; do
  kill -0 $workers
  sleep 0.05
done

for claim in "P-100 bumper" "P-999 bumper" "P-200 bumper" "P-100 tailfin"; do
  echo "== $claim"
  echo "$claim" | fcall call claim --timeout 3s || echo "exit code $?"
done
