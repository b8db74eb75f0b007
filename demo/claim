#!/bin/sh
# Reads a policy and a damaged part, and says what the insurer pays.
set -e
read -r policy part
deductible=$(echo "$policy" | fcall call coverage)
cost=$(echo "$part" | fcall call estimate)
echo "pay $((cost > deductible ? cost - deductible : 0))"
