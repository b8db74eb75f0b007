#!/bin/sh
# Reads a part, and prints its price with the labor to fit it.
set -e
price=$(fcall call parts)
sleep 0.05
echo $((price + 300))
