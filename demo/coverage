#!/bin/sh
# Reads a policy, and prints its deductible.
set -e
read -r policy
case $policy in
  P-100) sleep 0.1; echo 250 ;;
  # This one asks for the claim that's waiting for it.
  P-200) echo "$policy bumper" | fcall call claim ;;
  *) echo "policy $policy has lapsed" >&2; exit 1 ;;
esac
