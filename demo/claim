#!/bin/sh
# Reads a policy and a damaged part, and says what the insurer pays.
set -e
read -r policy part
deductible=$(echo "$policy" | fcall call coverage)

# If the estimate hangs (5), or there's no time to start it (9), there's still time to say so.
cost=$(echo "$part" | fcall call estimate --spare 300ms) || case $? in
  5 | 9) echo "refer to an adjuster"; exit 0 ;;
  *) exit 1 ;;
esac
echo "pay $((cost > deductible ? cost - deductible : 0))"
